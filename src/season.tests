import ./habits { tradition }

type Entrants = List<Method> where 1 <= it.size <= 8

fn swum(methods: [Method], climate: Climate = :fair, seed: Int = 1) -> Season {
  var rng = random.new(seed)
  swim(methods, climate, edit rng)
}

test "a method that thrives alone fails in a crowd" {
  alone = swum([tradition])
  expect alone.diaries[0].harvest == alone.unshaded_harvest(0)
  crowd = swum(List.filled(20, tradition))
  expect crowd.diaries[crowd.winner()].harvest < alone.diaries[0].harvest * 2 / 3
}

test "an oddball beats a crowd" {
  oddball = Method { ..tradition, route: :middle }
  expect swum(List.filled(10, tradition) + [oddball]).winner() == 10
}

test "only the bold are stung, and only the surface is scorched" {
  careful = Method { ..tradition, depth: :deep }
  rash = Method { ..tradition, nerve: :bold }
  hungry = swum([careful, rash], :hungry)
  expect hungry.diaries.map(each => each.count_of(:stung) > 0) == [false, true]
  hot = swum([careful, rash], :hot)
  expect hot.diaries.map(each => each.count_of(:scorched) > 0) == [false, true]
}

test "a mishap costs the rest of the day and all of the next" {
  entries = swum([Method { ..tradition, nerve: :bold }], :hungry).diaries[0].entries
  for at, entry in entries {
    is_laid_up = entries[..at].any(past => past.deed is :hurt(_, _) and entry.day <= past.day + 1)
    if entry.deed != :asleep { expect (entry.deed == :mending) == is_laid_up }
  }
}

test "each catch is a share of what those above let through" (
  methods: Entrants,
  climate: Climate,
  seed: Int,
) {
  season = swum(methods, climate, seed)
  for lane, own in season.diaries {
    expect own.method == methods[lane]
    expect own.entries.size == 28 * 13
    expect own.harvest <= season.unshaded_harvest(lane)
    for at, entry in own.entries {
      :basked(below) = entry.deed else continue
      var light: Int = lake.light_on(below.patch, season.skies[at / 13], entry.hour), above = 0
      for rival in season.diaries {
        :basked(other) = rival.entries[at].deed else continue
        if other.patch != below.patch or other.above >= below.above { continue }
        expect not (other.depth == :deep and below.depth == :surface)
        light -= other.caught
        above += 1
      }

      expect below.above == above
      expect below.caught == light * (if below.depth == :deep { 11 } else { 12 }) / 100
    }
  }
}

test "a tie goes to the first lane, and no two growers share a place" {
  east = Method { rising: :steady, route: :eastern, nerve: :wary, depth: :deep }
  var tied = swum([east])
  crowded = swum(List.filled(5, east)).diaries[0]
  tied.diaries = [crowded, tied.diaries[0], tied.diaries[0]]
  expect tied.winner() == 1
  expect [0, 1, 2].map(lane => tied.place_of(lane)) == [3, 1, 2]
}
