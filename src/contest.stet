// The contest from season to season: who enters, how they choose their methods, and who wins.
import random
import ./grower { Grower, Market }
import ./lake { Climate }
import ./names { Registry }
import ./orders { Order }
import ./packet { Packet }
import ./season { Season }
import ./habits

pub const lanes = 36

pub fn all_lanes() -> List<Int> { List.filled_by(lanes, lane => lane) }

// A season that has been swum and judged. A grower has the same lane as her diary.
pub type Round {
  pub readonly number: Int,
  pub readonly growers: List<Grower>,
  pub readonly season: Season,
  pub readonly winner: Int,
  pub readonly packet: Packet,
}
  // The packet has the winner's name, method and harvest, and nobody grew more.
  claim 0 <= @winner < @season.diaries.size and @winner < @growers.size
  claim @packet.champion == @growers[@winner].name
  claim @packet.method == @season.diaries[@winner].method
  claim @packet.harvest == @season.diaries[@winner].harvest
  claim every rival in @season.diaries { rival.harvest <= @packet.harvest }
  claim @packet.number == @number and @number >= 1

  // A tie went to whoever comes first in the register.
  claim every lane in 0..@winner { @season.diaries[lane].harvest < @packet.harvest }

  // Every lane has a grower, who swam by her own method.
  claim @growers.size == lanes and @season.diaries.size == lanes
  claim every lane, each in @growers { @season.diaries[lane].method == each.method }

  // Nobody is said to have done as she was told, unless she was.
  claim every each in @growers {
    if each.origin == :ordered { each.standing_orders is not none }
  }

pub fn Round.harvest(self, lane: Int) -> Int { @season.diaries[lane].harvest }

pub fn Round.runner_up(self) -> Int {
  all_lanes().first_where(lane => @season.place_of(lane) == 2) else panic("every place is taken")
}

pub fn Round.lane_of(self, name: Str) -> Int? {
  claim if result is some(lane) {
    0 <= lane < lanes and @growers[lane].name == name
  } else {
    every each in @growers { each.name != name }
  }

  @growers.find_where(each => each.name == name)
}

pub fn Round.has_under_orders(self, name: Str) -> Bool {
  @lane_of(name) is some(lane) and @growers[lane].is_under_orders()
}

pub fn Round.lanes_using(self, method: habits.Method) -> List<Int> {
  claim every lane in result { 0 <= lane < lanes and @season.diaries[lane].method == method }
  claim every lane, each in @season.diaries {
    if each.method == method { result.has(lane) }
  }

  all_lanes().filter(lane => @growers[lane].method == method)
}

// Whether a grower needs no order to swim next season. A champion always stays to defend her title.
pub fn Round.is_sure_to_stay(self, lane: Int) -> Bool {
  @growers[lane].lifespan_end > @number or lane == @winner
}

// Whether she does swim next season, given its orders. A later order can't keep her, since that
// would change the seasons before it.
pub fn Round.stays_on(self, lane: Int, orders: [Order]) -> Bool {
  @is_sure_to_stay(lane) or orders.any(order => order.grower == @growers[lane].name)
}

// Whether the last champion is still in her lane, and swims by her own packet.
pub spec fn Round.is_defense_of(self, last: Round) -> Bool {
  champion = @growers[last.winner]
  champion.name == last.packet.champion and champion.method == last.packet.method
}

// Whether each grower has her orders and swims by them, in the first season.
pub spec fn Round.opens_under(self, orders: [Order]) -> Bool {
  every each in @growers { each.has_heard(orders, none) and each.is_obedient() }
}

// The same for a later season, in which only the last champion is excused.
pub spec fn Round.goes_on_under(self, orders: [Order], last: Round) -> Bool {
  every lane, each in @growers {
    each.has_heard(orders, if last.stays_on(lane, orders) { last.growers[lane] } else { none })
      and (each.is_obedient() or lane == last.winner)
  }
}

// Whether everyone who has time left, a title or one of this season's orders is still in her lane,
// with her time as it was.
pub spec fn Round.keeps_the_living(self, orders: [Order], last: Round) -> Bool {
  every lane, each in last.growers {
    if each.lifespan_end >= @number or lane == last.winner or each.is_named_in(orders) {
      @growers[lane].name == each.name and @growers[lane].lifespan_end == each.lifespan_end
    }
  }
}

// Whether everyone who is past her time has a title or one of this season's orders. It isn't enough
// that she has standing orders.
pub spec fn Round.has_no_overstayer(self, orders: [Order], last: Round) -> Bool {
  every lane, each in @growers {
    if each.lifespan_end < @number {
      lane == last.winner or last.growers[lane].is_named_in(orders)
    }
  }
}

// A grower who means to take another's light.
pub data Pursuit { pursuer: Text, quarry: Text }

// If both are alive, the pursuer takes her quarry's method, but rides the surface. Orders come
// first.
fn Pursuit.begin(self, edit growers: List<Grower>, last: Round) {
  pursuer = growers.find_where(each => each.name == @pursuer) else return
  quarry = growers.find_where(each => each.name == @quarry) else return
  if growers[pursuer].is_under_orders() { return }
  method = habits.Method { ..growers[quarry].method, depth: :surface }
  before = last.growers[pursuer]
  if method == before.method and method != growers[pursuer].method {
    // She was about to change it, but never swam any other way.
    growers[pursuer].adopt(method, :persisted(@quarry), before.since)
  } else {
    growers[pursuer].adopt(method, :pursued(@quarry), last.number + 1)
  }
}

pub type Contest { rng: random.Rng, registry: Registry }

pub fn Contest.new(seed: Int) -> Contest {
  Contest { rng: random.stream(seed, 0), registry: Registry(random.stream(seed, 1)) }
}

// This and `round_after` get only the orders that are given in the season that they play.
pub fn Contest.first_round(edit self, orders: [Order] = []) -> Round {
  claim result.number == 1 and result.opens_under(orders)

  var growers = List<Grower>()
  for _ in 0..lanes {
    growers.push(grower.founder(@registry.name_grower(), orders, edit @rng))
  }

  @play(1, growers)
}

pub fn Contest.round_after(
  edit self,
  last: Round,
  pursuits: [Pursuit],
  forgotten: [Packet],
  orders: [Order] = [],
) -> Round {
  proved require every pursuit in pursuits { pursuit.pursuer != last.packet.champion }
  claim result.number == last.number + 1
  claim result.is_defense_of(last)
  claim result.goes_on_under(orders, last)
  claim result.keeps_the_living(orders, last) and result.has_no_overstayer(orders, last)

  number = last.number + 1
  runner_up = last.harvest(last.runner_up())
  market = Market {
    packet: last.packet,
    runner_up,
    is_soggy: last.season.climate == :wet,
    forgotten,
  }

  var growers = copy last.growers
  for lane, edit each in growers {
    if lane == last.winner {
      each.defend_title(last.number, orders)
    } else if last.stays_on(lane, orders) {
      each.reconsider(last.harvest(lane), market, edit @rng, orders)
    } else {
      // A hatchling takes the lane, with no harvest to her name.
      each = grower.hatch(@registry.name_grower(), number, edit @rng)
      each.reconsider(0, market, edit @rng, orders)
    }
  }

  for pursuit in pursuits { pursuit.begin(edit growers, last) }
  @play(number, growers)
}

fn Contest.play(edit self, number: Int, take growers: List<Grower>) -> Round {
  proved require growers.size == lanes and number >= 1
  proved require every each in growers {
    if each.origin == :ordered { each.standing_orders is not none }
  }

  claim result.number == number and result.growers == old growers

  climate = if @rng.chance(0.2) { Climate.fair } else { Climate.all[@rng.below(Climate.all.size)] }
  swum = season.swim(growers.map(each => each.method), climate, edit @rng)
  winner = swum.winner()
  variety = @registry.name_variety(growers[winner].method)
  packet = Packet(number, variety, growers[winner].name, swum.diaries[winner])
  Round { number, growers, season: swum, winner, packet }
}
