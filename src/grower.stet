// A grower, and how she settles on a method between seasons.
import random
import ./habits { Method }
import ./orders { Order }
import ./packet { Packet }

// `credulity` is her chance of taking up a packet that promises far more than she grew. If she
// doesn't, `restlessness` is her chance of trying something of her own.
pub table Temper | credulity: F64 | restlessness: F64 {
  follower       | 0.9            | 0.1
  loyalist       | 0.15           | 0.0
  tinkerer       | 0.3            | 0.7
  antiquary      | 0.0            | 0.8
  contrarian     | 0.0            | 0.5
}

// How she came by her method.
pub type Origin =
  | raised
  | bought(variety: Text)
  | tinkered(from: Method)
  | defied(variety: Text)
  | rummaged(variety: Text)
  | pursued(quarry: Text)
  | persisted(quarry: Text)  // She had it already, and would have dropped it but for a grudge.
  | ordered

pub data Grower {
  name: Text,
  temper: Temper,

  // The last season of the lifespan that she hatched with. A title or an order can keep her longer.
  lifespan_end: Int,

  method: Method = habits.tradition,
  origin: Origin = :raised,
  since: Int,

  // The latest season that she won, before the one that she's swimming.
  last_win: Int? = none,

  // How the reader has told her to swim, from her first order until she dies.
  standing_orders: Method? = none,
}

// A grower whose first season is `season`.
pub fn hatch(name: Str, season: Int, edit rng: random.Rng) -> Grower {
  temper: Temper = match rng.below(20) {
    0..=11 => :follower
    12 => :loyalist
    13 | 14 => :tinkerer
    15..=17 => :antiquary
    else => :contrarian
  }

  Grower { name, temper, lifespan_end: season + rng.between(5, 11), since: season }
}

// One of the first season's growers. She's partway through her life, and may have a quirk already.
// An order for her amends tradition, and not the quirk.
pub fn founder(name: Str, orders: [Order], edit rng: random.Rng) -> Grower {
  var grower = hatch(name, 1, edit rng)
  grower.lifespan_end -= rng.below(5)
  if rng.chance(grower.temper.restlessness + 0.3) {
    quirk = grower.tinkering(edit rng)
    grower.adopt(quirk.method, quirk.origin, 1)
  }

  grower.take_order(orders, habits.tradition)
  grower.obey(1)
  grower
}

pub fn Grower.adopt(edit self, method: Method, take origin: Origin, season: Int) {
  if method == @method { return }
  @method = method
  @origin = origin
  @since = season
}

pub fn Grower.is_under_orders(self) -> Bool { @standing_orders is not none }

// Whether she has won an earlier season since she took up her method.
pub fn Grower.has_won_by_method(self) -> Bool { @last_win is some(season) and season >= @since }

pub spec fn Grower.is_named_in(self, orders: [Order]) -> Bool {
  any order in orders { order.grower == @name }
}

// Whether her standing orders are what a season's orders make them. `before` is herself in the
// season before, or none if she's new.
pub spec fn Grower.has_heard(self, orders: [Order], before: Grower?) -> Bool {
  previous = before?.standing_orders
  order = orders.first_where(each => each.grower == @name) else return @standing_orders == previous
  kept = previous else before?.method else habits.tradition
  @standing_orders is some(told)
    and told.rising == (order.rising else kept.rising)
    and told.route == (order.route else kept.route)
    and told.nerve == (order.nerve else kept.nerve)
    and told.depth == (order.depth else kept.depth)
}

// If she's under orders, she has their method, and didn't buy it or take it from a rival.
pub spec fn Grower.is_obedient(self) -> Bool {
  if @standing_orders is some(told) { @method == told and @origin == :ordered }
}

// Takes her order, if this season has one for her. A first order amends `swum`.
fn Grower.take_order(edit self, orders: [Order], swum: Method) {
  order = orders.first_where(each => each.grower == @name) else return
  @standing_orders = order.applied_to(@standing_orders else swum)
}

// The credit goes to her orders even if she swam that way already, so she's nobody's customer.
fn Grower.obey(edit self, season: Int) {
  method = @standing_orders else return
  @adopt(method, :ordered, season)
  @origin = :ordered
}

// A method that she has a mind to take up.
data Choice { method: Method, origin: Origin }

fn Grower.tinkering(self, edit rng: random.Rng) -> Choice {
  method = habits.draw_method(edit rng, each => each.departures_from(@method).size == 1)
  Choice { method, origin: :tinkered(@method) }
}

// What's on offer before a season. `runner_up` is the second best harvest of the packet's season.
// After a wet one, most copies of the packet are pulp. Old packets can be had for the digging.
pub data Market { packet: Packet, runner_up: Int, is_soggy: Bool, forgotten: List<Packet> = [] }

fn gain(from: Int, to: Int) -> F64 { F64(to - from) / F64(max(from, 1)) }

// A narrow win gets little talk, and one by 6 percent is all that anyone talks about.
fn Market.fame(self) -> F64 {
  if @is_soggy { 0.12 } else { min(0.1 + 15.0 * gain(@runner_up, @packet.harvest), 1.0) }
}

// A promise of half as much again as her own harvest is as tempting as any.
fn Market.temptation(self, harvest: Int) -> F64 {
  @fame() * min(2.0 * gain(harvest, @packet.harvest), 1.0)
}

// Whether a method that she bought has grown less than two thirds of the champion's harvest.
fn Grower.is_disillusioned(self, harvest: Int, packet: Packet) -> Bool {
  @origin is :bought(_) and harvest * 3 < packet.harvest * 2
}

// What she would take up if left to herself, given her last harvest, or none if she's content.
fn Grower.own_choice(self, harvest: Int, market: Market, edit rng: random.Rng) -> Choice? {
  packet = market.packet
  if rng.chance(@temper.credulity * market.temptation(harvest)) {
    return Choice { method: packet.method, origin: :bought(packet.variety) }
  }

  if @is_disillusioned(harvest, packet) { return @tinkering(edit rng) }
  if not rng.chance(@temper.restlessness) { return none }
  match @temper {
    :contrarian => {
      method = habits.draw_method(edit rng, each => each.departures_from(packet.method).size >= 3)
      Choice { method, origin: :defied(packet.variety) }
    }
    :antiquary => {
      find = try rng.choice(market.forgotten)
      Choice { method: find.method, origin: :rummaged(find.variety) }
    }
    :follower | :loyalist | :tinkerer => @tinkering(edit rng)
  }
}

// Settles her method for the season after the packet's, given her last harvest and its orders.
pub fn Grower.reconsider(
  edit self,
  harvest: Int,
  market: Market,
  edit rng: random.Rng,
  orders: [Order] = [],
) {
  claim @has_heard(orders, old self) and @is_obedient()

  season = market.packet.number + 1

  // She makes up her mind even under orders, or everyone after her would have different luck.
  choice = @own_choice(harvest, market, edit rng)
  @take_order(orders, @method)
  if @is_under_orders() {
    @obey(season)
  } else if choice is some(own) {
    @adopt(own.method, own.origin, season)
  }
}

// A champion doesn't reconsider. She keeps the method of her packet, and any order waits.
pub fn Grower.defend_title(edit self, won_in: Int, orders: [Order]) {
  claim @has_heard(orders, old self)

  @last_win = won_in
  @take_order(orders, @method)
}
