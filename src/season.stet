// Swims one season, hour by hour. A grower is known here by her lane, which is her place in the
// list of entrants.
import random
import ./diary { Diary, Entry, Now }
import ./habits { Method }
import ./lake { Climate, Patch, Sky }
import ./sharing { are_shared_out, is_shared_out, is_under_way, stack_in }
import ./water { Water }

pub const days = 28
pub const hours = days * lake.hours_per_day

spec fn fits_skies(own: Diary, skies: [Sky]) -> Bool {
  every entry in own.entries {
    skies.get(entry.day - 1) is some(sky) and diary.fits_sky(entry, own.method.depth, sky)
  }
}

pub type Season {
  pub readonly climate: Climate,
  pub readonly skies: List<Sky>,
  pub readonly diaries: List<Diary>,
}
  // Every day has its sky, and everybody lives through all of them.
  claim @skies.size == days
  claim every each in @diaries { each.entries.size == hours }

  // Every catch and mishap fits that day's sky, and the light in each patch is shared out from the
  // top down.
  claim every each in @diaries { fits_skies(each, @skies) }
  claim are_shared_out(@diaries, hours, @skies)

// The lanes from the top down. Growers at the same depth jostle for position once a day.
fn pecking_order(diaries: [Diary], edit rng: random.Rng) -> List<Int> {
  claim is_permutation(result, range_list(0, diaries.size))

  var lanes = List.filled_by(diaries.size, lane => lane)
  rng.shuffle(edit lanes)
  lanes.sort_by(lane => Int(diaries[lane].method.depth))
  lanes
}

// The water and the diaries agree about a patch, partway through an hour.
spec fn is_in_step(water: Water, diaries: [Diary], patch: Patch, at: Int, now: Now) -> Bool {
  fell = lake.light_on(patch, now.sky, now.hour)
  is_under_way(stack_in(diaries, patch, at), fell, water.left[Int(patch)], water.heads[Int(patch)])
}

fn swim_hour(edit diaries: List<Diary>, order: [Int], now: Now, edit rng: random.Rng) {
  spec at = (now.day - 1) * lake.hours_per_day + now.hour - lake.first_hour
  proved require is_permutation(order, range_list(0, diaries.size))
  proved require now.day >= 1 and every each in diaries { each.entries.size == at }

  claim diaries.size == old diaries.size
  claim every lane, each in diaries {
    each.method == (old diaries)[lane].method
      and each.entries.size == at + 1
      and (old diaries)[lane].entries.is_prefix_of(each.entries)
      and diary.fits_sky(each.entries[at], each.method.depth, now.sky)
  }

  claim every patch: Patch {
    is_shared_out(stack_in(diaries, patch, at), lake.light_on(patch, now.sky, now.hour))
  }

  // All together, the growers gain no more than the light that falls on the lake.
  claim diaries.sum(each => each.harvest) - (old diaries).sum(each => each.harvest)
    <= Water(now.sky, now.hour).left.sum()

  var water = Water(now.sky, now.hour)
  prove every patch: Patch { is_in_step(water, diaries, patch, at, now) }

  for turn, lane in order {
    // The water holds just what those who have had their turn have left.
    invariant every patch: Patch { is_in_step(water, diaries, patch, at, now) }
    invariant diaries.sum(each => each.harvest) + water.left.sum()
      == (old diaries).sum(each => each.harvest) + Water(now.sky, now.hour).left.sum()
    invariant every other, each in diaries {
      each.method == (old diaries)[other].method
        and each.entries.size == at + order[..turn].count_of(other)
        and (old diaries)[other].entries.is_prefix_of(each.entries)
        and (each.entries.size == at
          or diary.fits_sky(each.entries[at], each.method.depth, now.sky))
    }

    spec before = diaries
    spec left = water.left
    prove diaries[lane].entries.size == at
    diaries[lane].live_hour(now, edit water, edit rng)
    prove every patch: Patch { is_in_step(water, diaries, patch, at, now) } by {
      stack = stack_in(before, patch, at)
      if diaries[lane].basking_in(patch, at) is some(basking) {
        prove stack_in(diaries, patch, at) == stack.with_item_at(lane, basking)
        sharing.one_more(
          stack,
          lake.light_on(patch, now.sky, now.hour),
          left[Int(patch)],
          lane,
          basking,
        )
      } else {
        prove stack_in(diaries, patch, at) == stack
      }
    }
  }
}

pub fn swim(methods: [Method], climate: Climate, edit rng: random.Rng) -> Season {
  // Each grower swims by her own method.
  claim result.diaries.size == methods.size
  claim every lane, each in result.diaries { each.method == methods[lane] }
  claim result.climate == climate

  var diaries = methods.map(method => Diary(method)), skies = List<Sky>()
  for day in 1..=days {
    invariant skies.size == day - 1 and diaries.size == methods.size
    invariant every each in diaries { fits_skies(each, skies) }

    sky = climate.draw_sky(edit rng)
    skies.push(sky)
    order = pecking_order(diaries, edit rng)
    for hour in lake.first_hour..=lake.last_hour {
      spec at = (day - 1) * lake.hours_per_day + hour - lake.first_hour

      invariant are_shared_out(diaries, at, skies)
      invariant every each in diaries { fits_skies(each, skies) }
      invariant every lane, each in diaries {
        each.method == methods[lane] and each.entries.size == at
      }

      spec before = diaries
      swim_hour(edit diaries, order, Now { day, hour, sky, climate }, edit rng)

      // What is written now changes nothing about an earlier hour.
      prove every past in 0..at {
        every patch: Patch {
          stack_in(diaries, patch, past) == stack_in(before, patch, past)
        }
      }
    }
  }

  Season { climate, skies, diaries }
}

// The champion's lane. A tie goes to the first.
pub fn Season.winner(self) -> Int {
  require not @diaries.is_empty()
  claim 0 <= result < @diaries.size
  claim every rival in @diaries { rival.harvest <= @diaries[result].harvest }
  claim every lane in 0..result { @diaries[lane].harvest < @diaries[result].harvest }

  @diaries.find_max_by(each => each.harvest) else panic("there is an entrant")
}

// A grower's place in the standings, from 1. A tie goes to the first lane.
pub fn Season.place_of(self, lane: Int) -> Int {
  harvest = @diaries[lane].harvest
  earlier = @diaries[..lane].count(rival => rival.harvest >= harvest)
  1 + earlier + @diaries[lane..].count(rival => rival.harvest > harvest)
}

spec fn caught_alone(entry: Entry, skies: [Sky]) -> Int {
  :basked(basking) = entry.deed else return 0
  sky = skies.get(entry.day - 1) else return 0
  lake.light_on(basking.patch, sky, entry.hour) * basking.depth.share / 100
}

// What a grower would have caught in the same hours and the same water, with nobody above her.
pub fn Season.unshaded_harvest(self, lane: Int) -> Int {
  claim result == @diaries[lane].entries.sum(entry => caught_alone(entry, @skies))

  // Crowding never helps, and costs nothing to a grower who is always on top.
  claim @diaries[lane].harvest <= result
  claim if every entry in @diaries[lane].entries {
    if entry.deed is :basked(basking) { basking.above == 0 }
  } {
    @diaries[lane].harvest == result
  }

  @diaries[lane].entries.sum(entry => {
    :basked(basking) = entry.deed else return 0
    light = lake.light_on(basking.patch, @skies[entry.day - 1], entry.hour)
    Int(water.catch_of(light, basking.depth))
  })
}

// What a grower would have caught by this method, never shaded and never hurt.
pub fn Season.light_offered(self, method: Method) -> Int {
  List
    .filled_by(hours, at => {
      offered_in(@skies[at / lake.hours_per_day], lake.first_hour + at % lake.hours_per_day, method)
    })
    .sum()
}

fn offered_in(sky: Sky, hour: lake.Hour, method: Method) -> Int {
  if not method.is_awake(hour) { return 0 }
  water.catch_of(lake.light_on(method.station(hour), sky, hour), method.depth)
}
