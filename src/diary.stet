// What one grower did in each hour of a season. Only `live_hour` writes in a diary, so its claims
// tie a method and a harvest to what happened in the water.
import random
import ./habits { Depth, Method }
import ./lake { Climate, Hour, Light, Patch, Sky }
import ./water { Water }

pub type Mishap = stung | scorched

// `above` counts the growers between her and the sun.
pub data Basking { patch: Patch, depth: Depth, above: Size, caught: Light }

pub type Deed = asleep | mending | basked(Basking) | hurt(Mishap, Patch)

pub data Entry { day: Int, hour: Hour, deed: Deed }

pub fn Entry.caught(self) -> Light {
  claim if @deed is :basked(basking) { result == basking.caught } else { result == 0 }

  if @deed is :basked(basking) { basking.caught } else { 0 }
}

// An hour of the season, and its weather.
pub data Now { day: Int, hour: Hour, sky: Sky, climate: Climate }

// The day and the hour of the entry at a position in a diary.
pub spec fn day_at(at: Int) -> Int { at / lake.hours_per_day + 1 }
pub spec fn hour_at(at: Int) -> Int { lake.first_hour + at % lake.hours_per_day }

// She sleeps just when her method says to. Awake, she's where it says, unless she's mending.
spec fn keeps_to(method: Method, entry: Entry) -> Bool {
  is_up = method.rising.wakes <= entry.hour < method.rising.sleeps
  match entry.deed {
    :asleep => not is_up
    :mending => is_up
    :basked(basking) =>
      is_up and basking.patch == method.station(entry.hour) and basking.depth == method.depth
    :hurt(_, patch) => is_up and patch == method.station(entry.hour)
  }
}

// Whether she was hurt on this day or the day before, in one of the entries before `at`.
spec fn is_laid_up(entries: [Entry], at: Int, day: Int) -> Bool {
  any past, entry in entries {
    past < at and entry.deed is :hurt(_, _) and day <= entry.day + 1
  }
}

// What this sky allows. Nobody catches more than she would with the patch to herself, which is
// just what she does catch if nobody is above her. Only anemones sting, and only a fierce sun
// scorches.
pub spec fn fits_sky(entry: Entry, depth: Depth, sky: Sky) -> Bool {
  match entry.deed {
    :asleep | :mending => true
    :basked(basking) => {
      alone = lake.light_on(basking.patch, sky, entry.hour) * depth.share / 100
      if basking.above == 0 { basking.caught == alone } else { basking.caught <= alone }
    }
    :hurt(:stung, patch) => patch.has_anemones
    :hurt(:scorched, _) => depth == :surface and sky == :blazing and 11 <= entry.hour <= 12
  }
}

pub type Diary {
  pub readonly method: Method,
  pub readonly entries: List<Entry> = [],
  pub readonly harvest: Int = 0,
  mends_through: Int = 0,
}
  claim every entry in @entries { keeps_to(@method, entry) }
  claim @harvest == @entries.sum(entry => Int(entry.caught()))

  // She skips no hour, and lives none twice.
  claim every at, entry in @entries { entry.day == day_at(at) and entry.hour == hour_at(at) }

  // She mends for the rest of the day of a mishap and all of the next, and at no other time.
  claim every at, entry in @entries {
    entry.deed == :asleep or (entry.deed == :mending) == is_laid_up(@entries, at, entry.day)
  }

  claim @mends_through == 0 or is_laid_up(@entries, @entries.size, @mends_through)
  claim every entry in @entries {
    if entry.deed is :hurt(_, _) { entry.day < @mends_through }
  }

// What she did in the hour at this position, if she has lived it and basked in this patch.
pub spec fn Diary.basking_in(self, patch: Patch, at: Int) -> Basking? {
  entry = try @entries.get(at)
  if entry.deed is :basked(basking) and basking.patch == patch { basking } else { none }
}

pub fn Diary.new(method: Method) -> Diary { Diary { method } }

fn draw_mishap(patch: Patch, depth: Depth, now: Now, edit rng: random.Rng) -> Mishap? {
  if patch.has_anemones and rng.chance(now.climate.sting_chance) { return :stung }
  if depth == :surface and lake.is_scorching(now.sky, now.hour) and rng.chance(0.15) {
    return :scorched
  }

  none
}

pub fn Diary.live_hour(edit self, now: Now, edit water: Water, edit rng: random.Rng) {
  proved require now.day == day_at(@entries.size) and now.hour == hour_at(@entries.size)
  proved require water.is_under(now.sky, now.hour)
  claim water.is_under(now.sky, now.hour)
  claim fits_sky(@entries[@entries.size - 1], @method.depth, now.sky)
  claim @method == old @method
  claim @entries.size == old @entries.size + 1 and (old @entries).is_prefix_of(@entries)

  // If she basks, it's below all who came before her, and she takes her share of what they left.
  claim every patch: Patch {
    (light, heads) = ((old water.left)[Int(patch)], (old water.heads)[Int(patch)])
    if @basking_in(patch, old @entries.size) is some(basking) {
      basking.above == heads
        and basking.caught == light * basking.depth.share / 100
        and water.heads[Int(patch)] == heads + 1
        and water.left[Int(patch)] == light - basking.caught
    } else {
      water.heads[Int(patch)] == heads and water.left[Int(patch)] == light
    }
  }

  // Her harvest grows by exactly the light that she takes out of the water.
  claim @harvest + water.left.sum() == old @harvest + (old water.left).sum()

  patch = @method.station(now.hour)
  deed: Deed = if not @method.is_awake(now.hour) {
    :asleep
  } else if now.day <= @mends_through {
    :mending
  } else if draw_mishap(patch, @method.depth, now, edit rng) is some(mishap) {
    @mends_through = now.day + 1  // She sinks for the rest of today, and all of tomorrow.
    :hurt(mishap, patch)
  } else {
    above = water.heads[Int(patch)]
    caught = water.absorb(patch, @method.depth)
    :basked(Basking { patch, depth: @method.depth, above, caught })
  }

  entry = Entry { day: now.day, hour: now.hour, deed }
  @entries.push(entry)
  @harvest += entry.caught()
}

pub fn Diary.count_of(self, mishap: Mishap) -> Int {
  @entries.count(entry => entry.deed is :hurt(kind, _) and kind == mishap)
}

// All that she had caught by the end of a day.
pub spec fn Diary.grown_by(self, day: Int) -> Int {
  @entries.sum(entry => if entry.day <= day { entry.caught() } else { 0 })
}

proof fn grown_up_to(own: Diary, day: Int) {
  spec end = day * lake.hours_per_day
  claim if 0 <= end <= own.entries.size {
    own.grown_by(day) == own.entries[..end].sum(entry => Int(entry.caught()))
  }

  if 0 <= end <= own.entries.size {
    prove every entry in own.entries[..end] { entry.day <= day }
    prove every entry in own.entries[end..] { entry.day > day }
  }
}

pub fn Diary.harvest_on(self, day: Int) -> Int {
  claim result == @grown_by(day) - @grown_by(day - 1)

  // A day's entries lie together, after all earlier ones.
  proof grown_up_to(self, day - 1)
  proof grown_up_to(self, day)
  @entries[(day - 1) * lake.hours_per_day..day * lake.hours_per_day].sum(
    entry => Int(entry.caught())
  )
}
