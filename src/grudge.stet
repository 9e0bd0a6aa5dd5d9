// Grudges. Each begins with hours spent in a rival's shade. The injured party then follows that
// rival about, at the surface, until she has shaded her for as long.
import ./contest { Pursuit, Round }
import ./event { Shading }

// Less shade than this, three days' worth, is only bad manners.
const unforgivable_hours = 24
const most_open = 2

// Why it stung: it came from the champion, from a customer, or from someone getting even.
pub type Motive = robbed | betrayed | avenged

// The one who holds it is `cause.under`, and she holds it against `cause.over`.
pub data Grudge { motive: Motive, cause: Shading, hours_repaid: Int = 0 }

pub type Turn =
  | born
  | nursed
  | repaid(Shading)
  | forgiven      // The holder won the contest.
  | dropped       // The holder has come under orders.
  | buried(Text)  // This party has died.

pub data Development { grudge: Grudge, turn: Turn }

// In the terms below, `rounds` is every season so far, in order.

// The hours in this round that the injured party spent shading the one who had shaded her.
spec fn hours_returned(cause: Shading, round: Round) -> Int {
  holder = round.lane_of(cause.under) else return 0
  enemy = round.lane_of(cause.over) else return 0
  event.hours_shaded(round, holder, enemy)
}

// Whether its cause happened and was enough for a grudge, and its score is what has happened since.
spec fn Grudge.is_true_of(self, rounds: [Round]) -> Bool {
  rounds.get(@cause.season - 1) is some(round)
    and @cause.happened_in(round)
    and @cause.hours >= 24
    and @hours_repaid == rounds[@cause.season..].sum(later => hours_returned(@cause, later))
}

// Whether the grudge took this turn in this round.
spec fn is_turn_of(turn: Turn, grudge: Grudge, round: Round) -> Bool {
  (holder, enemy) = (grudge.cause.under, grudge.cause.over)
  is_even = grudge.hours_repaid >= grudge.cause.hours

  // Under orders, she can only drop a grudge or outlive it.
  if round.has_under_orders(holder) and turn is not :dropped | :buried(_) { return false }
  match turn {
    :born => grudge.cause.season == round.number
      and (grudge.motive != :robbed or enemy == round.packet.champion)
    :nursed => not is_even
      and holder != round.packet.champion
      and round.lane_of(holder) is not none
      and round.lane_of(enemy) is not none
    :repaid(revenge) =>
      is_even and revenge.happened_in(round) and revenge.over == holder and revenge.under == enemy
    :forgiven => not is_even and holder == round.packet.champion
    :dropped => round.has_under_orders(holder) and round.lane_of(enemy) is not none
    :buried(name) => (name == holder or name == enemy)
      and every each in round.growers { each.name != name }
  }
}

// Whether this is true news of the latest round.
pub spec fn Development.is_true_of(self, rounds: [Round]) -> Bool {
  rounds.last() is some(round) and @grudge.is_true_of(rounds) and is_turn_of(@turn, @grudge, round)
}

// Whether last season's champion lay in this shade, below someone who bought and swam by her
// packet.
spec fn is_betrayal(cause: Shading, last: Round, round: Round) -> Bool {
  any buyer, each in round.growers {
    each.origin == :bought(last.packet.variety)
      and each.method == last.packet.method
      and cause.is_of(round, buyer, last.winner)
  }
}

// Whether a new grudge's motive is true of its cause. `news` is of the season that it was born in.
spec fn Grudge.has_true_motive(self, last: Round, round: Round, news: [Development]) -> Bool {
  match @motive {
    :robbed => @cause.over == round.packet.champion
    :betrayed => is_betrayal(@cause, last, round)
    :avenged => any each in news { each.turn is :repaid(revenge) and revenge == @cause }
  }
}

// The grudges that a season's news leaves open.
pub spec fn left_open(news: [Development]) -> [Grudge] {
  news.filter(each => each.turn is :born | :nursed).map(each => each.grudge)
}

// Whether the news tells of every grudge that was open, and then of at most one new one.
pub spec fn follows_up(news: [Development], open: [Grudge]) -> Bool {
  open.size <= news.size <= open.size + 1 and every at, each in news {
    if at < open.size {
      each.grudge.cause == open[at].cause and each.turn != :born
    } else {
      each.turn == :born
    }
  }
}

pub type Ledger { pub readonly open: List<Grudge> = [] }
  claim @open.size <= 2
  claim every grudge in @open { grudge.hours_repaid < grudge.cause.hours }

pub spec fn Ledger.is_true_of(self, rounds: [Round]) -> Bool {
  every grudge in @open { grudge.is_true_of(rounds) }
}

pub fn Ledger.new() -> Ledger { Ledger {} }

pub fn Ledger.pursuits(self) -> List<Pursuit> {
  @open.map(grudge => Pursuit { pursuer: grudge.cause.under, quarry: grudge.cause.over })
}

fn Grudge.advance(edit self, round: Round) -> Turn {
  proved require @hours_repaid < @cause.hours
  claim @cause == old @cause and result != :born and is_turn_of(result, self, round)
  claim @hours_repaid == old @hours_repaid + hours_returned(@cause, round)

  holder = round.lane_of(@cause.under) else return :buried(@cause.under)
  enemy = round.lane_of(@cause.over) else return :buried(@cause.over)
  shading = event.shading(round, holder, enemy)
  @hours_repaid += shading?.hours else 0
  if round.has_under_orders(@cause.under) { return :dropped }
  if shading is some(revenge) and @hours_repaid >= @cause.hours { return :repaid(revenge) }
  if @cause.under == round.packet.champion { :forgiven } else { :nursed }
}

// The deposed champion's grievance against whichever buyer of her packet shaded her most.
fn betrayal(last: Round, round: Round) -> Shading? {
  claim if result is some(cause) { is_betrayal(cause, last, round) }

  // No buyer's shade is overlooked.
  claim every buyer, each in round.growers {
    if each.origin == :bought(last.packet.variety) and each.method == last.packet.method {
      event.hours_shaded(round, buyer, last.winner) <= (result?.hours else 0)
    }
  }

  buyers = round.lanes_using(last.packet.method)
    .filter(lane => round.growers[lane].origin == :bought(last.packet.variety))
  shadings = buyers.filter_map(lane => event.shading(round, lane, last.winner))
  shadings.max_by(each => each.hours).map(worst => copy worst)
}

// Nobody is party to two grudges at once, or starts one that either of them may not live to see.
// Next season's orders have no say in that, or they would change this season's report. Neither a
// champion nor a grower under orders starts one.
fn Ledger.has_room_for(self, cause: Shading, round: Round) -> Bool {
  is_free = [cause.over, cause.under].all(name => {
    lane = round.lane_of(name) else panic("a new grievance is between this round's growers")
    is_busy = @open.any(grudge => grudge.cause.over == name or grudge.cause.under == name)
    round.is_sure_to_stay(lane) and not is_busy
  })

  may_resent = cause.under != round.packet.champion and not round.has_under_orders(cause.under)
  is_free and @open.size < most_open and may_resent
}

// Moves each open grudge on by a season, and opens at most one more.
pub fn Ledger.review(
  edit self,
  last: Round,
  round: Round,
  before: ProofOnly<List<Round>>,
) -> List<Development> {
  spec rounds = before + [round]
  proved require @is_true_of(before) and round.number == before.size + 1
  claim @is_true_of(rounds) and every each in result { each.is_true_of(rounds) }

  // Every grudge that was open is heard of again, and stays open just if it was nursed.
  claim follows_up(result, old @open)
  claim @open == left_open(result)
  claim every grudge in @open { grudge.cause.under != round.packet.champion }
  claim every each in result {
    if each.turn == :born { each.grudge.has_true_motive(last, round, result) }
  }

  var news = List<Development>(), grievances = List<Grudge>()
  if event.shading(round, round.winner, round.runner_up()) is some(cause) {
    grievances.push(Grudge { motive: :robbed, cause })
  }

  for at, past in replace(edit @open, []) {
    invariant news.size == at and @open.size <= at
    invariant every earlier, each in news {
      each.grudge.cause == (old @open)[earlier].cause
        and each.turn != :born
        and each.is_true_of(rounds)
    }

    invariant @open == left_open(news)
    invariant every each in @open {
      each.is_true_of(rounds) and each.hours_repaid < each.cause.hours
    }

    invariant every each in grievances {
      each.hours_repaid == 0
        and each.cause.happened_in(round)
        and (round.has_under_orders(each.cause.under) or is_turn_of(:born, each, round))
    }

    invariant every each in grievances { each.has_true_motive(last, round, news) }

    var grudge = copy past
    turn = grudge.advance(round)
    if turn is :nursed { @open.push(grudge) }

    // A feud goes one round each way, or it would go on until somebody died.
    if turn is :repaid(cause) and grudge.motive == :robbed {
      grievances.push(Grudge { motive: :avenged, cause })
    }

    news.push(Development { grudge, turn })
  }

  if betrayal(last, round) is some(cause) { grievances.push(Grudge { motive: :betrayed, cause }) }
  for grudge in grievances {
    if grudge.cause.hours >= unforgivable_hours and @has_room_for(grudge.cause, round) {
      @open.push(grudge)
      news.push(Development { grudge, turn: :born })
      break
    }
  }

  news
}
