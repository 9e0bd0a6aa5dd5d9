// Things that happened in the lake, which the chronicle cites. An event's fields are private, so
// the only way to get one is to read it from a round's diaries.
import ./contest { Round }
import ./diary { Deed, Entry }
import ./lake { Hour }
import ./season

pub fn clock(hour: Hour) -> Text {
  if hour == 12 { "noon" } else if hour < 12 { "{hour} am" } else { "{hour - 12} pm" }
}

// One hour of one grower's diary. `at` is the entry's position, which is the same in every diary.
pub type Sighting {
  pub readonly season: Int,
  pub readonly grower: Text,
  pub readonly at: Int,
  pub readonly entry: Entry,
}

// Whether this is an hour in the diary of the grower in this lane.
pub spec fn Sighting.is_of(self, round: Round, lane: Int) -> Bool {
  0 <= lane < round.growers.size
    and @season == round.number
    and @grower == round.growers[lane].name
    and round.season.diaries[lane].entries.get(@at) == @entry
}

pub fn Sighting.new(round: Round, lane: Int, at: Int) -> Sighting {
  claim result.season == round.number and result.grower == round.growers[lane].name
  claim result.entry == round.season.diaries[lane].entries[at] and result.at == at

  entry = round.season.diaries[lane].entries[at]
  Sighting { season: round.number, grower: round.growers[lane].name, at, entry }
}

pub fn Sighting.note(self) -> Text {
  when = "Season {@season}, day {@entry.day}, {clock(@entry.hour)}"
  match @entry.deed {
    :asleep => "{when}: {@grower} is asleep."
    :mending => "{when}: {@grower} is laid up."
    :hurt(mishap, patch) => "{when}, {patch.title}: {@grower} is {mishap.name}."
    :basked(basking) => {
      shade = if basking.above == 0 { "open sky" } else { basking.above.with_noun("rival") }
      caught = basking.caught.with_noun("glint")
      "{when}, {basking.patch.title}: {@grower} catches {caught} under {shade}."
    }
  }
}

// The day on which one grower overtook another.
pub type Passing {
  season: Int,
  pub readonly day: Int,
  chaser: Text,
  pub readonly leader: Text,
  chaser_caught: Int,
  leader_caught: Int,
}

// Whether this has the names of the growers in these two lanes, and what each caught on its day.
pub spec fn Passing.is_of(self, round: Round, chaser: Int, leader: Int) -> Bool {
  diaries = round.season.diaries
  0 <= chaser < round.growers.size
    and 0 <= leader < round.growers.size
    and @season == round.number
    and @chaser == round.growers[chaser].name
    and @leader == round.growers[leader].name
    and @chaser_caught == diaries[chaser].grown_by(@day) - diaries[chaser].grown_by(@day - 1)
    and @leader_caught == diaries[leader].grown_by(@day) - diaries[leader].grown_by(@day - 1)
}

pub fn Passing.new(round: Round, day: Int, chaser: Int, leader: Int) -> Passing {
  claim result.day == day and result.is_of(round, chaser, leader)

  Passing {
    season: round.number,
    day,
    chaser: round.growers[chaser].name,
    leader: round.growers[leader].name,
    chaser_caught: round.season.diaries[chaser].harvest_on(day),
    leader_caught: round.season.diaries[leader].harvest_on(day),
  }
}

pub fn Passing.note(self) -> Text {
  caught = "{@chaser} catches {@chaser_caught.with_noun("glint")} to {@leader}'s {@leader_caught}"
  "Season {@season}, day {@day}: {caught}, and takes the lead."
}

// The hours of daylight in one season that one grower spent between another and the sun.
pub type Shading {
  pub readonly season: Int,
  pub readonly over: Text,
  pub readonly under: Text,
  pub readonly hours: Int,
  first: Entry,
}
  claim @hours > 0

// In the hour at this position, one grower lay above another, and took light that was on its way to
// her.
spec fn shades(round: Round, over: Int, under: Int, at: Int) -> Bool {
  upper = deed_of(round, over, at)
  lower = deed_of(round, under, at)
  upper is some(:basked(top))
    and lower is some(:basked(bottom))
    and top.patch == bottom.patch
    and top.above < bottom.above
    and top.caught > 0
}

spec fn deed_of(round: Round, lane: Int, at: Int) -> Deed? {
  (try (try round.season.diaries.get(lane)).entries.get(at)).deed
}

pub spec fn hours_shaded(round: Round, over: Int, under: Int) -> Int {
  range_list(0, season.hours).count(at => shades(round, over, under, at))
}

// Whether this has the names of the growers in these two lanes, all of the hours that the one
// shaded the other, and the first of them.
pub spec fn Shading.is_of(self, round: Round, over: Int, under: Int) -> Bool {
  0 <= over < round.growers.size
    and 0 <= under < round.growers.size
    and over != under
    and @season == round.number
    and @over == round.growers[over].name
    and @under == round.growers[under].name
    and @hours == hours_shaded(round, over, under)
    and any at, entry in round.season.diaries[over].entries {
      entry == @first
        and shades(round, over, under, at)
        and every earlier in 0..at { not shades(round, over, under, earlier) }
    }
}

pub spec fn Shading.happened_in(self, round: Round) -> Bool {
  any over in 0..round.growers.size {
    any under in 0..round.growers.size { @is_of(round, over, under) }
  }
}

fn is_shading(over: Entry, under: Entry) -> Bool {
  :basked(upper) = over.deed else return false
  :basked(lower) = under.deed else return false
  upper.patch == lower.patch and upper.above < lower.above and upper.caught > 0
}

// Returns none if it never happened.
pub fn shading(round: Round, over: Int, under: Int) -> Shading? {
  claim if result is some(found) { found.happened_in(round) }
  claim if result is some(found) {
    found.is_of(round, over, under)
  } else {
    hours_shaded(round, over, under) == 0
  }

  var hours = 0, first: Entry? = none
  for at, entry in round.season.diaries[over].entries {
    invariant hours == range_list(0, at).count(past => shades(round, over, under, past))
    invariant if first is some(start) {
      hours > 0 and any began in 0..at {
        round.season.diaries[over].entries[began] == start
          and shades(round, over, under, began)
          and every earlier in 0..began { not shades(round, over, under, earlier) }
      }
    } else {
      hours == 0 and every earlier in 0..at { not shades(round, over, under, earlier) }
    }

    if not is_shading(entry, round.season.diaries[under].entries[at]) { continue }
    hours += 1
    if first is none { first = entry }
  }

  Shading {
    season: round.number,
    over: round.growers[over].name,
    under: round.growers[under].name,
    hours,
    first: try first,
  }
}

pub fn Shading.note(self) -> Text {
  start = "day {@first.day}, {clock(@first.hour)}"
  "Season {@season}, from {start}: {@over} shades {@under} for {@hours.with_noun("hour")} in all."
}
