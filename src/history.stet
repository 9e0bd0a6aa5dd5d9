// The contest, and what the lake remembers of it from one season to the next.
import ./archive { Archive, Revival }
import ./contest { Contest, Round }
import ./fad { Fad }
import ./grudge { Development, Ledger }
import ./orders { Order }
import ./upset { Upset }

// All that there is to tell of a season, apart from the round itself.
pub data News {
  fad: Fad? = none,
  upset: Upset?,
  grudges: List<Development> = [],
  revival: Revival?,

  // The lanes of the growers who owe this season to an order.
  on_borrowed_time: List<Int> = [],

  // The growers under orders who have died since last season, by the lanes that they had.
  past_orders: Map<Int, Text> = Map(),
}

// Whether these are the lanes of just those who are past their time, and aren't defending a title.
spec fn is_borrowed_by(lanes: [Int], last: Round, round: Round) -> Bool {
  every lane, each in round.growers {
    lanes.has(lane) == (each.lifespan_end < round.number and lane != last.winner)
  }
}

fn on_borrowed_time(last: Round, orders: [Order]) -> List<Int> {
  claim every lane in 0..contest.lanes {
    result.has(lane) == (last.stays_on(lane, orders) and not last.is_sure_to_stay(lane))
  }

  contest.all_lanes().filter(lane => last.stays_on(lane, orders) and not last.is_sure_to_stay(lane))
}

// Whether none of the dead is still in the lake, and everyone under orders who has gone is one.
spec fn are_past_orders(dead: Map<Int, Text>, last: Round, round: Round) -> Bool {
  (every _, name in dead { round.lane_of(name) is none }) and every lane, each in last.growers {
    if each.standing_orders is not none and round.lane_of(each.name) is none {
      dead.get(lane) == each.name
    }
  }
}

fn past_orders(last: Round, round: Round) -> Map<Int, Text> {
  claim are_past_orders(result, last, round)

  var dead = Map<Int, Text>()
  for lane, each in last.growers {
    if each.is_under_orders() and round.lane_of(each.name) is none { dead[lane] = each.name }
  }

  dead
}

pub type History {
  contest: Contest,
  ledger: Ledger,
  archive: Archive,

  // The latest season.
  pub readonly round: Round,
  pub readonly news: News,
}
  // The archive has had every round, and the news is true of them.
  claim @archive.rounds.last() == @round
  claim upset.is_true_of(@news.upset, @round)
  claim archive.is_true_of(@news.revival, @archive.rounds)
  claim @ledger.is_true_of(@archive.rounds)
  claim every each in @news.grudges { each.is_true_of(@archive.rounds) }
  claim @ledger.open == grudge.left_open(@news.grudges)

  // A champion holds no grudge, which would take her off her own method.
  claim every each in @ledger.open { each.cause.under != @round.packet.champion }

  // Nor does a grower under orders, who couldn't follow her rival.
  claim every each in @ledger.open { not @round.has_under_orders(each.cause.under) }

// A history of one season, with the orders that are given in it.
pub fn History.new(seed: Int, orders: [Order] = []) -> History {
  proved require every order in orders { order.season == 1 }
  claim result.round.number == 1 and result.round.opens_under(orders)

  var contest = Contest(seed), archive = Archive()
  round = contest.first_round(orders)
  news = News { upset: upset.find(round), revival: archive.file(round) }
  History { contest, ledger: Ledger(), archive, round, news }
}

// Adds a season, with the orders that are given in it.
pub fn History.advance(edit self, orders: [Order] = []) {
  // No season is swum with any knowledge of a later order.
  proved require every order in orders { order.season == @round.number + 1 }
  claim @round.goes_on_under(orders, old @round)
  claim @round.keeps_the_living(orders, old @round) and @round.has_no_overstayer(orders, old @round)
  claim is_borrowed_by(@news.on_borrowed_time, old @round, @round)
  claim are_past_orders(@news.past_orders, old @round, @round)

  claim @archive.rounds == old @archive.rounds + [@round]
  claim @round.is_defense_of(old @round)
  claim @news.fad is some(craze) and craze.blames_fairly(old @round, @round)

  // No grudge drops out of the news before it has ended.
  claim grudge.follows_up(@news.grudges, grudge.left_open(old @news.grudges))

  forgotten = @archive.forgotten(@round.number)
  next = @contest.round_after(@round, @ledger.pursuits(), forgotten, orders)
  grudges = @ledger.review(@round, next, @archive.rounds)
  revival = @archive.file(next)
  @news = News {
    fad: Fad(@round, next),
    upset: upset.find(next),
    grudges,
    revival,
    on_borrowed_time: on_borrowed_time(@round, orders),
    past_orders: past_orders(@round, next),
  }

  @round = next
}
