const early_glory = Method { rising: :early, route: :eastern, nerve: :bold, depth: :surface }

// A method's day, with a digit for each patch from west to east, and a dot for an hour asleep.
fn day_of(method: Method) -> Text {
  var day = ""
  for hour in lake.first_hour..=lake.last_hour {
    day.add(if method.is_awake(hour) { "{Int(method.station(hour))}" } else { "." })
  }

  day
}

expect early_glory.directions()
  == "Rise before dawn. Hug the eastern shadow. Ignore the anemones. Ride the surface."

test day_of {
  early_glory                              => "556788888...."
  tradition                                => "...77762111.."
  Method { ..tradition, route: :backward, nerve: :bold } => "...00026888.."
  Method { ..tradition, route: :western, rising: :late } => ".....11111123"
  Method { ..tradition, route: :middle }   => "...55553333.."
  Method { ..early_glory, route: :middle } => "444444444...."
}

test "no two methods read alike, or swim alike" {
  methods = all_methods()
  expect methods.size == 60
  expect Set.of(methods.map(method => method.directions())).size == 60
  expect Set.of(methods.map(method => (day_of(method), method.depth))).size == 60
}

// Whether a shore is dimmer than the middle of the lake in one of a method's waking hours.
fn sees_shadow_on(shore: Patch, method: Method) -> Bool {
  for hour in lake.first_hour..=lake.last_hour {
    is_dim = lake.light_on(shore, :clear, hour) < lake.light_on(:sunken_tree, :clear, hour)
    if is_dim and method.is_awake(hour) { return true }
  }

  false
}

test "directions name a shadow if it falls while she's awake, and otherwise the shore" {
  method = each(all_methods())
  (route, shore) = each((Route.eastern, Patch.east_roots), (Route.western, Patch.west_roots))
  (hugs, sees) = (method.route == route, sees_shadow_on(shore, method))
  expect method.directions().contains("{route.name} shadow") == (hugs and sees)
  expect method.directions().contains("{route.name} shore") == (hugs and not sees)
}

test "a change is quoted in the packet's words, with one direction for each changed habit" {
  for method in all_methods() {
    for other in all_methods() {
      quoted = method.departures_from(other)
      are_kept = [
        method.rising == other.rising,
        method.route == other.route,
        method.nerve == other.nerve,
        method.depth == other.depth,
      ]

      expect quoted.size == are_kept.count(is_kept => not is_kept)
      expect quoted.all(direction => method.directions().contains(direction))
    }
  }
}

test "a method departs from another by the directions that differ" {
  expect tradition.departures_from(tradition).is_empty()
  expect early_glory.departures_from(tradition).join(" ")
    == "Rise before dawn. Hug the eastern shadow. Ignore the anemones."
}
