// A growing method: four habits, the directions that describe them, and where they lead a grower.
import random
import ./lake { Hour, Patch }

// Every habit of rising gives eight hours of daylight.
pub table Rising | direction: Str      | wakes: Int | sleeps: Int {
  early          | "Rise before dawn." | 5          | 14
  steady         | "Rise at eight."    | 8          | 16
  late           | "Lie in until ten." | 10         | 18
}

pub type Route = sunward | backward | eastern | western | middle

// A grower who sleeps through a ridge's shadow knows that side of the lake only as a shore.
table Route.direction(self, rising: Rising) -> Str {
  :sunward  | _      => "Chase the sun east, then west."
  :backward | _      => "Turn your back on the sun."
  :eastern  | :late  => "Hug the eastern shore."
  :eastern  | _      => "Hug the eastern shadow."
  :western  | :early => "Hug the western shore."
  :western  | _      => "Hug the western shadow."
  :middle   | _      => "Hold the middle of the lake."
}

// Whether any packet words the route this way.
pub fn Route.is_worded(self, direction: Str) -> Bool {
  Rising.all.any(rising => @direction(rising) == direction)
}

pub table Nerve | direction: Str {
  wary          | "Shun the anemones."
  bold          | "Ignore the anemones."
}

type Share = Int where 1 <= it <= 100

// A grower catches `share` percent of the light that reaches her.
pub table Depth | direction: Str           | share: Share {
  surface       | "Ride the surface."      | 12
  deep          | "Plant one fathom deep." | 11
}

pub data Method { rising: Rising, route: Route, nerve: Nerve, depth: Depth }

// What golden jellyfish did before anyone sold them advice.
pub const tradition = Method { rising: :steady, route: :sunward, nerve: :wary, depth: :surface }

pub fn Method.directions(self) -> Text {
  "{@rising.direction} {@route.direction(@rising)} {@nerve.direction} {@depth.direction}"
}

pub fn Method.is_awake(self, hour: Hour) -> Bool { @rising.wakes <= hour < @rising.sleeps }

// Where the route leads, anemones or no. Those who cross the lake do it around noon.
table waypoint(route: Route, hour: Hour) -> Patch {
  :middle   | _      => :sunken_tree
  :eastern  | _      => lake.eastern_edge(hour)
  :western  | _      => lake.western_edge(hour)
  :sunward  | 5..=10 => lake.eastern_edge(hour)
  :sunward  | 11     => :east_basin
  :sunward  | 12     => :west_basin
  :sunward  | _      => lake.western_edge(hour)
  :backward | 5..=10 => lake.western_edge(hour)
  :backward | 11     => :west_basin
  :backward | 12     => :east_basin
  :backward | _      => lake.eastern_edge(hour)
}

// Where a grower who keeps this method swims at this hour, if she's awake.
pub fn Method.station(self, hour: Hour) -> Patch {
  // The wary never meet an anemone, and nobody strays more than a patch from her route.
  claim if @nerve == :wary { not result.has_anemones }
  claim -1 <= Int(result) - Int(waypoint(@route, hour)) <= 1

  patch = waypoint(@route, hour)
  if @nerve == :bold { return patch }
  match patch {
    :west_roots => :west_shelf
    :east_roots => :east_shelf
    :sunken_tree => if hour < 12 { :east_deep } else { :west_deep }
    else => patch
  }
}

pub fn all_methods() -> List<Method> {
  var methods = List<Method>()
  for rising in Rising.all {
    for route in Route.all {
      for nerve in Nerve.all {
        for depth in Depth.all { methods.push(Method { rising, route, nerve, depth }) }
      }
    }
  }

  methods
}

// This method's directions for the habits that `other` doesn't share. A route is the same habit
// however it's worded.
pub fn Method.departures_from(self, other: Method) -> List<Text> {
  var directions = List<Text>()
  if @rising != other.rising { directions.push(@rising.direction) }
  if @route != other.route { directions.push(@route.direction(@rising)) }
  if @nerve != other.nerve { directions.push(@nerve.direction) }
  if @depth != other.depth { directions.push(@depth.direction) }
  directions
}

pub fn draw_method(edit rng: random.Rng, is_wanted: fn(Method) -> Bool) -> Method {
  rng.choice(all_methods().filter(is_wanted)) else panic("callers leave some method to draw")
}
