// The contest, and what the lake remembers of it from one season to the next.
import ./archive { Archive, Revival }
import ./contest { Contest, Round }
import ./fad { Fad }
import ./grudge { Development, Ledger }
import ./orders { Order }
import ./roll_call { Notice }
import ./upset { Upset }

// All that there is to tell of a season, apart from the round itself.
pub data News {
  fad: Fad? = none,
  upset: Upset?,
  grudges: List<Development> = [],
  revival: Revival?,
  under_orders: List<Notice>,
}

pub type History {
  contest: Contest,
  ledger: Ledger,
  archive: Archive,

  // The latest season.
  pub readonly round: Round,
  pub readonly news: News,
}
  // The archive has had every round, and the news is true of them.
  claim @archive.rounds.last() == @round
  claim upset.is_true_of(@news.upset, @round)
  claim archive.is_true_of(@news.revival, @archive.rounds)
  claim @ledger.is_true_of(@archive.rounds)
  claim every each in @news.grudges { each.is_true_of(@archive.rounds) }
  claim @ledger.open == grudge.left_open(@news.grudges)

  // A champion holds no grudge, which would take her off her own method.
  claim every each in @ledger.open { each.cause.under != @round.packet.champion }

  // Nor does a grower under orders, who couldn't follow her rival.
  claim every each in @ledger.open { not @round.has_under_orders(each.cause.under) }

// A history of one season, with the orders that are given in it.
pub fn History.new(seed: Int, orders: [Order] = []) -> History {
  proved require every order in orders { order.season == 1 }
  claim result.round.number == 1 and result.round.opens_under(orders)

  var contest = Contest(seed), archive = Archive()
  round = contest.first_round(orders)
  news = News {
    upset: upset.find(round),
    revival: archive.file(round),
    under_orders: roll_call.first(round),
  }

  History { contest, ledger: Ledger(), archive, round, news }
}

// Adds a season, with the orders that are given in it.
pub fn History.advance(edit self, orders: [Order] = []) {
  // No season is swum with any knowledge of a later order.
  proved require every order in orders { order.season == @round.number + 1 }
  claim @round.goes_on_under(orders, old @round)
  claim @round.keeps_the_living(orders, old @round) and @round.has_no_overstayer(orders, old @round)
  claim roll_call.has_the_borrowers(@news.under_orders, old @round, @round)
  claim roll_call.has_the_dead(@news.under_orders, old @round, @round)

  claim @archive.rounds == old @archive.rounds + [@round]
  claim @round.is_defense_of(old @round)
  claim @news.fad is some(craze) and craze.blames_fairly(old @round, @round)

  // No grudge drops out of the news before it has ended.
  claim grudge.follows_up(@news.grudges, grudge.left_open(old @news.grudges))

  forgotten = @archive.forgotten(@round.number)
  next = @contest.round_after(@round, @ledger.pursuits(), forgotten, orders)
  grudges = @ledger.review(@round, next, @archive.rounds)
  revival = @archive.file(next)
  @news = News {
    fad: Fad(@round, next),
    upset: upset.find(next),
    grudges,
    revival,
    under_orders: roll_call.after(@round, next, orders),
  }

  @round = next
}
