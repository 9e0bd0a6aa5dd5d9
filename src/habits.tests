const early_glory = Method { rising: :early, route: :eastern, nerve: :bold, depth: :surface }

// A method's day, with a digit for each patch from west to east, and a dot for an hour asleep.
fn day_of(method: Method) -> Text {
  var day = ""
  for hour in lake.first_hour..=lake.last_hour {
    day.add(if method.is_awake(hour) { "{Int(method.station(hour))}" } else { "." })
  }

  day
}

expect early_glory.directions()
  == "Rise before dawn. Hug the eastern shadow. Ignore the anemones. Ride the surface."

test day_of {
  early_glory                              => "556788888...."
  tradition                                => "...77762111.."
  Method { ..tradition, route: :backward, nerve: :bold } => "...00026888.."
  Method { ..tradition, route: :western, rising: :late } => ".....11111123"
  Method { ..tradition, route: :middle }   => "...55553333.."
  Method { ..early_glory, route: :middle } => "444444444...."
}

test "no two methods read alike, or swim alike" {
  methods = all_methods()
  expect methods.size == 60
  expect Set.of(methods.map(method => method.directions())).size == 60
  expect Set.of(methods.map(method => (day_of(method), method.depth))).size == 60
}

test "a method departs from another by the directions that differ" {
  expect tradition.departures_from(tradition).is_empty()
  expect early_glory.departures_from(tradition).join(" ")
    == "Rise before dawn. Hug the eastern shadow. Ignore the anemones."
}
