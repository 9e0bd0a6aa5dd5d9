// What became of a packet's method in the season after it was printed.
import ./contest { Round }
import ./event { Sighting }
import ./lake
import ./packet { Packet }
import ./season

// A method with no more followers than this is no craze.
const few_followers = 8

// How a packet sold, going by how many swim by its method.
pub type Sales =
  | slow       // Few do.
  | no_secret  // More than a few do, but at least as many did before.
  | brisk      // It has caught on.
  | sold_out   // It has caught on with half of the lake or more.

// What came of a packet's promise, and what was to blame if its followers fell short.
pub type Verdict =
  | held       // They grew 90 percent of it or more.
  | weathered  // A hard season cost them more than shade did.
  | split      // A hard season cost them just what shade did.
  | injured    // Shade wasn't the worst of it, and the season is no excuse.
  | sagged     // Shade cost them most, but left them two thirds of it.
  | collapsed  // Shade cost them most, and left them less.

pub data Fad {
  packet: Packet,
  was_soggy: Bool,
  margin: Int,

  // How many swam by the method in the packet's own season, and how many do now.
  followers_before: Int,
  followers: Int,

  // Their mean harvest, and what it would have been with nobody above them.
  harvest: Int,
  unshaded: Int,

  // Whether the season was hot, had hungry anemones, or offered less light than the packet's did.
  is_hard_season: Bool,

  // Whether most of those who lay above them in daylight were their own kind.
  shaded_one_another: Bool,

  author_place: Int,

  // The hour of daylight in which one of them lay under the most rivals, if any of them basked.
  crush: Sighting?,
}

fn worst_crush(round: Round, lanes: [Int]) -> Sighting? {
  var worst: Sighting? = none, most_above = -1
  for lane in lanes {
    for at, entry in round.season.diaries[lane].entries {
      if entry.hour < lake.sunrise { continue }
      if entry.deed is :basked(basking) and basking.above > most_above {
        most_above = basking.above
        worst = Sighting(round, lane, at)
      }
    }
  }

  worst
}

fn shaded_one_another(round: Round, lanes: [Int]) -> Bool {
  var overhead = 0, fellows_overhead = 0
  for at in 0..season.hours {
    // They swim together, so of any two who are basking, one is above the other.
    var fellows = 0
    for lane in lanes {
      entry = round.season.diaries[lane].entries[at]
      if entry.hour >= lake.sunrise and entry.deed is :basked(basking) {
        overhead += basking.above
        fellows_overhead += fellows
        fellows += 1
      }
    }
  }

  fellows_overhead * 2 > overhead
}

// Whether the season is blamed only if it was hot, had hungry anemones or offered less light.
pub spec fn Fad.blames_fairly(self, last: Round, round: Round) -> Bool {
  method = last.packet.method
  has_excuse = round.season.climate is :hot | :hungry
    or round.season.light_offered(method) < last.season.light_offered(method)
  if @verdict() is :weathered | :split { has_excuse }
}

pub fn Fad.new(last: Round, round: Round) -> Fad {
  // The last champion stays and keeps her method, so it has at least one follower.
  proved require round.is_defense_of(last)
  claim result.blames_fairly(last, round)

  method = last.packet.method
  lanes = round.lanes_using(method)
  is_dimmer = round.season.light_offered(method) < last.season.light_offered(method)
  Fad {
    packet: last.packet,
    was_soggy: last.season.climate == :wet,
    margin: last.packet.harvest - last.harvest(last.runner_up()),
    followers_before: last.lanes_using(method).size,
    followers: lanes.size,
    harvest: lanes.sum(lane => round.harvest(lane)) / lanes.size,
    unshaded: lanes.sum(lane => round.season.unshaded_harvest(lane)) / lanes.size,
    is_hard_season: round.season.climate is :hot | :hungry or is_dimmer,
    shaded_one_another: shaded_one_another(round, lanes),
    author_place: round.season.place_of(last.winner),
    crush: worst_crush(round, lanes),
  }
}

fn sales(followers_before: Int, followers: Int) -> Sales {
  if followers <= few_followers { return :slow }
  if followers <= followers_before { return :no_secret }
  if followers < contest.lanes / 2 { :brisk } else { :sold_out }
}

pub fn Fad.sales(self) -> Sales { sales(@followers_before, @followers) }

// Compares the followers' harvest with the promise, and blames shade only if it did the most harm.
pub fn verdict(promised: Size, harvest: Size, unshaded: Size, is_hard_season: Bool) -> Verdict {
  spec lost_to_shade = unshaded - harvest
  spec lost_otherwise = promised - unshaded
  claim (result == :held) == (harvest * 100 >= promised * 90)

  // Whatever is blamed really cost them something, and cost more than the other did.
  claim if result is :sagged | :collapsed { harvest < promised and harvest < unshaded }
  claim if result is :sagged | :collapsed { lost_to_shade > lost_otherwise }
  claim if result == :weathered { lost_otherwise > max(lost_to_shade, 0) }
  claim if result == :split { lost_otherwise == lost_to_shade }
  claim if result == :injured { lost_otherwise > 0 and lost_otherwise >= lost_to_shade }

  if harvest * 10 >= promised * 9 { return :held }

  // The claims work these out for themselves, so that a slip here can't change them too.
  cost_of_shade = unshaded - harvest
  cost_of_all_else = promised - unshaded
  if cost_of_shade > cost_of_all_else {
    if harvest * 3 >= promised * 2 { :sagged } else { :collapsed }
  } else if is_hard_season {
    if cost_of_shade == cost_of_all_else { :split } else { :weathered }
  } else {
    :injured
  }
}

pub fn Fad.verdict(self) -> Verdict {
  verdict(@packet.harvest, @harvest, @unshaded, @is_hard_season)
}

test sales {
  1, 8   => :slow
  20, 8  => :slow
  9, 9   => :no_secret
  36, 34 => :no_secret
  8, 9   => :brisk
  1, 17  => :brisk
  1, 18  => :sold_out
  35, 36 => :sold_out
}

test verdict {
  1000, 1200, 1300, true => :held
  1000, 900, 1000, true  => :held
  1000, 700, 750, true   => :weathered
  1000, 700, 1000, true  => :sagged
  1000, 600, 1000, true  => :collapsed
  1000, 500, 600, true   => :weathered
  1000, 500, 750, true   => :split
  0, 0, 0, true          => :held
  1000, 900, 900, false  => :held
  1000, 700, 750, false  => :injured
  1000, 500, 750, false  => :injured
  1000, 500, 751, false  => :collapsed
}
