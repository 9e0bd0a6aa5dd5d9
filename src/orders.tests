import random
import ./habits { tradition }

fn only_order(file: Str, season: Int = 3) -> Order {
  given = Orders.parse(file).given_in(season)
  expect given.size == 1
  given[0]
}

const lie_in = Order { line: 1, season: 3, grower: "Mabel Parasol", rising: :late, route: :sunward }

test "an order is a season, a name and directions, with any spare spaces" {
  expect only_order(
    each(
      "3 Mabel Parasol: Lie in until ten. Chase the sun east, then west.",
      "3 Mabel Parasol: Chase the sun east, then west. Lie in until ten.\n",
      "  3 \t Mabel   Parasol :  Lie  in until ten .  Chase the sun east ,  then west.  ",
      "\u{FEFF}3 Mabel Parasol: Lie in until ten. Chase the sun east, then west.\r\n",
    )
  ) == lie_in
}

expect only_order("3 Mabel Parasol No. 2: Rise at eight.").grower == "Mabel Parasol No. 2"

test "blank lines and comments are skipped, but counted" {
  expect only_order("# 3 Enid: x\n\n \t\n  # Go on.\n3 Mabel Parasol: Rise at eight.").line == 5
}

type LineKind = empty | blank | comment | order

table LineEnd | text: Str {
  lf          | "\n"
  cr_lf       | "\r\n"
  cr          | "\r"
}

test "every order that's written is read, with its own line's number" (
  lines: List<(LineKind, LineEnd)>,
  has_mark: Bool,
) {
  var file: Text = if has_mark { "\u{FEFF}" } else { "" }, written = List<Order>()
  for at, (kind, end) in lines {
    match kind {
      // After a bare CR, an LF alone would finish that line end, and not make a line.
      :empty => if end == :lf and file.ends_with("\r") { file.add(" ") }
      :blank => file.add(" \t")
      :comment => file.add("# 3 Nobody: Rise at eight.")
      :order => {
        file.add("3 Grower {at}: Lie in until ten.")
        written.push(Order { line: at + 1, season: 3, grower: "Grower {at}", rising: :late })
      }
    }

    file.add(end.text)
  }

  expect Orders.parse(file).given_in(3) == written
  expect Orders.parse(file.trim_end()).given_in(3) == written
  _ = Orders.parse(file + "Nonsense.") catch refusal {
    expect refusal.line == lines.size + 1
    return
  }

  panic("the last line is no order")
}

test "orders may come in any order, for any number of growers" {
  orders = Orders.parse("4 A B: Rise at eight.\n3 C D: Rise at eight.\n3 A B: Rise at eight.")
  lines = [2, 3, 4].map(season => orders.given_in(season).map(order => order.line))
  expect lines == [[], [2, 3], [1]]
}

test "any packet's directions, in any order, are an order to swim by it" (seed: Int, from: Method) {
  var rng = random.new(seed)
  for method in habits.all_methods() {
    var directions = method.directions().trim_suffix(".").split('.').map(each => "{each}.")
    rng.shuffle(edit directions)
    expect only_order("3 A B: {directions.join(" ")}").applied_to(from) == method
  }
}

test "habits that are left out stay as they were" (from: Method, to: Method) {
  changes = to.departures_from(from)
  if changes.is_empty() { return }
  expect only_order("3 A B: {changes.join(" ")}").applied_to(from) == to
}

test "a shore and its shadow are one route, whenever she rises" {
  (rising, route) = (each(Rising.all), each(Route.eastern, Route.western))
  order = only_order("3 A B: {rising.direction} Hug the {route.name} {each("shore", "shadow")}.")
  expect order.applied_to(tradition) == Method { ..tradition, rising, route }
}

// Why a line is refused, when it follows a comment and a good order.
fn reason_against(text: Str) -> Text {
  _ = Orders.parse("# Mine.\n3 A B: Rise at eight.\n{text}\nNonsense.") catch refusal {
    expect refusal.line == 3
    return refusal.reason
  }

  panic("the last line is no order")
}

test "a line of another form is refused" {
  expect reason_against(
    each(
      "4 A B Rise at eight.",
      "A B: Rise at eight.",
      "4: Rise at eight.",
      "4.5 A B: Rise at eight.",
      "99999999999999999999 A B: Rise at eight.",
      "4 A B:",
      "4 A B: Rise at eight",
      "4 A B: Rise at eight. # Early enough",
    )
  ).starts_with("an order is written like")
}

test reason_against {
  "0 A B: Rise at eight."      => "the first season is 1"
  "-2 A B: Rise at eight."     => "the first season is 1"
  "4 A B: Rise at nine."       => `no packet says "Rise at nine."`
  "4 A B: rise at eight."      => `no packet says "rise at eight."`
  "4 A B: Rise at eight.."     => `no packet says "."`
  "3  A  B: Ride the surface." => "A B already has an order for season 3"
  "3 A B: Rise at eight."      => "A B already has an order for season 3"
}

test "two directions for one habit are refused, even if they agree" {
  (first, second) = each(
    ("Rise at eight.", "Lie in until ten."),
    ("Hug the eastern shore.", "Hug the eastern shadow."),
    ("Shun the anemones.", "Shun the anemones."),
    ("Ride the surface.", "Plant one fathom deep."),
  )

  expect reason_against("4 A B: {first} {second}")
    == "\"{second}\" is a second direction for one habit"
}

test "any text is read, or refused at one of its lines" (text: Text, directions: Text) {
  file = each(copy text, "3 {text}: {directions}.")
  lines = file.lines().sum(line => 1 + line.count("\r"))
  _ = Orders.parse(file) catch refusal { expect 1 <= refusal.line <= lines }
}
