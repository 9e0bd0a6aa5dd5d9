// The reader's orders, and the file that she writes them in.
import ./habits { Depth, Method, Nerve, Rising, Route }

// An order has only the habits that it names.
pub data Order {
  line: Int,
  season: Int,
  grower: Text,
  rising: Rising? = none,
  route: Route? = none,
  nerve: Nerve? = none,
  depth: Depth? = none,
}

// The habits that it leaves out stay as they are.
pub fn Order.applied_to(self, method: Method) -> Method {
  Method {
    rising: @rising else method.rising,
    route: @route else method.route,
    nerve: @nerve else method.nerve,
    depth: @depth else method.depth,
  }
}

pub data Refusal { line: Int, reason: Text }

pub fn Order.refusal(self, reason: Str) -> Refusal { Refusal { line: @line, reason } }

fn Order.add_direction(edit self, direction: Str) {
  is_second = if Rising.all.first_where(each => each.direction == direction) is some(rising) {
    replace(edit @rising, rising) is not none
  } else if Route.all.first_where(each => each.is_worded(direction)) is some(route) {
    replace(edit @route, route) is not none
  } else if Nerve.all.first_where(each => each.direction == direction) is some(nerve) {
    replace(edit @nerve, nerve) is not none
  } else if Depth.all.first_where(each => each.direction == direction) is some(depth) {
    replace(edit @depth, depth) is not none
  } else {
    fail @refusal("no packet says \"{direction}\"")
  }

  if is_second {
    fail @refusal("\"{direction}\" is a second direction for one habit")
  }
}

fn without_spare_spaces(text: Str) -> Text { text.words().list().join(" ").replace(" ,", ",") }

fn parse_order(line: Int, text: Str) -> Order {
  misshapen = Refusal {
    line,
    reason: "an order is written like \"3 Mabel Parasol: Lie in until ten. Ignore the anemones.\"",
  }

  (heading, some(rest)) = text.cut(':') else fail misshapen
  addressed = without_spare_spaces(heading)
  (number, some(grower)) = addressed.cut(' ') else fail misshapen
  season = number.to_int() else fail misshapen
  directions = rest.trim().strip_suffix(".") else fail misshapen

  var order = Order { line, season, grower }
  if season < 1 { fail order.refusal("the first season is 1") }
  for each in directions.split('.') { order.add_direction("{without_spare_spaces(each)}.") }
  order
}

// Each season's orders, by grower.
pub type Orders { seasons: Map<Int, Map<Text, Order>> = Map() }
  claim every season, given in @seasons {
    every name, order in given { order.season == season and order.grower == name }
  }

pub fn Orders.new() -> Orders { Orders {} }

pub fn Orders.parse(file: Str) -> Orders {
  // A bare CR ends a line too, which `lines` doesn't know.
  with_lf = file.replace("\r\n", "\n").replace("\r", "\n")
  var orders = Orders()
  for at, text in with_lf.lines() {
    if text.is_blank() or text.trim().starts_with("#") { continue }
    order = parse_order(at + 1, text)
    edit given = orders.seasons.get_or_insert(order.season, Map())
    if given.has(order.grower) {
      fail order.refusal("{order.grower} already has an order for season {order.season}")
    }

    given[order.grower] = order
  }

  orders
}

pub fn Orders.is_empty(self) -> Bool { @seasons.is_empty() }

pub fn Orders.season_of_last_order(self) -> Int? { @seasons.keys().max() }

// The orders for this season and all before it, from the earliest.
pub fn Orders.given_by(self, last: Int) -> List<Order> {
  @seasons.keys().filter(season => season <= last).sorted().flat_map(season => @given_in(season))
}

// The orders that are given in a season, as they come in the file.
pub fn Orders.given_in(self, season: Int) -> List<Order> {
  claim every order in result { order.season == season }

  given = @seasons.get(season) else return []
  given.values()
}
