// The lake itself: its patches of water, the sun's path over them, and the weather.
import random

// The hours at which anyone is up. Five o'clock is before dawn, and the sun sets at six.
pub const first_hour = 5
pub const sunrise = 6
pub const last_hour = 17
pub const hours_per_day = last_hour - first_hour + 1
pub type Hour = Int where first_hour <= it <= last_hour

// Light is counted in glints. A patch gets 1,000 in an hour of full sun.
pub type Light = Int where 0 <= it <= 1000
type Percent = Int where 0 <= it <= 100

// From west to east.
pub table Patch | title: Str    | has_anemones: Bool {
  west_roots    | "West Roots"  | true
  west_shelf    | "West Shelf"  | false
  west_basin    | "West Basin"  | false
  west_deep     | "West Deep"   | false
  sunken_tree   | "Sunken Tree" | true
  east_deep     | "East Deep"   | false
  east_basin    | "East Basin"  | false
  east_shelf    | "East Shelf"  | false
  east_roots    | "East Roots"  | true
}

// One day's weather, with the part of the sun that gets through before and after noon.
pub table Sky | morning: Percent | afternoon: Percent {
  clear       | 90               | 90
  blazing     | 100              | 100
  mist        | 50               | 90
  squall      | 90               | 45
  overcast    | 65               | 65
}

// One season's weather. Half of its days bring its usual sky, and the rest are pot luck. An hour
// among the anemones ends in a sting with the chance given.
pub table Climate | usual: Sky | sting_chance: F64 {
  fair            | :clear     | 0.012
  hot             | :blazing   | 0.012
  misty           | :mist      | 0.012
  wet             | :squall    | 0.012
  hungry          | :clear     | 0.05
}

pub fn Climate.draw_sky(self, edit rng: random.Rng) -> Sky {
  if rng.chance(0.5) { @usual } else { Sky.all[rng.below(Sky.all.size)] }
}

// Algae can only use so much, so a low sun is nearly as good as a high one.
table sunshine(hour: Hour) -> Light {
  5       => 0
  6 or 17 => 850
  7 or 16 => 950
  else    => 1000
}

// The easternmost patch that's clear of the eastern ridge's shadow, which shrinks as the sun
// climbs.
pub table eastern_edge(hour: Hour) -> Patch {
  5 or 6 => :east_deep
  7      => :east_basin
  8      => :east_shelf
  else   => :east_roots
}

// The westernmost patch that's clear of the western ridge's shadow, which grows toward evening.
pub table western_edge(hour: Hour) -> Patch {
  17   => :west_deep
  16   => :west_basin
  15   => :west_shelf
  else => :west_roots
}

// The light that falls on a patch in one hour. A ridge's shadow keeps out three quarters of it.
pub fn light_on(patch: Patch, sky: Sky, hour: Hour) -> Light {
  open_sun = sunshine(hour) * (if hour < 12 { sky.morning } else { sky.afternoon }) / 100
  is_lit = Int(western_edge(hour)) <= Int(patch) <= Int(eastern_edge(hour))
  if is_lit { open_sun } else { open_sun / 4 }
}

// Whether the sun is fierce enough to scorch a grower at the surface.
pub fn is_scorching(sky: Sky, hour: Hour) -> Bool { sky == :blazing and 11 <= hour <= 12 }
