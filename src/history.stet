// The contest, and what the lake remembers of it from one season to the next.
import ./contest { Contest, Round }
import ./fad { Fad }
import ./grudge { Development, Ledger }
import ./upset { Upset }

// All that there is to tell of a season, apart from the round itself.
pub data News { fad: Fad? = none, upset: Upset?, grudges: List<Development> = [] }

pub type History {
  contest: Contest,
  ledger: Ledger,

  // The latest season.
  pub readonly round: Round,
  pub readonly news: News,
}

// A history of one season.
pub fn History.new(seed: Int) -> History {
  var contest = Contest(seed)
  round = contest.first_round()
  History { contest, ledger: Ledger(), news: News { upset: upset.find(round) }, round }
}

pub fn History.advance(edit self) {
  next = @contest.round_after(@round, @ledger.pursuits())
  grudges = @ledger.review(@round, next)
  @news = News { fad: Fad(@round, next), upset: upset.find(next), grudges }
  @round = next
}
