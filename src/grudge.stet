// Grudges. Each begins with hours spent in a rival's shade. The injured party then follows that
// rival about, at the surface, until she has shaded her for as long.
import ./contest { Pursuit, Round }
import ./event { Shading }

// Less shade than this, three days' worth, is only bad manners.
const unforgivable_hours = 24
const most_open = 2

// Why it stung: it came from the champion, from a customer, or from someone getting even.
pub type Motive = robbed | betrayed | avenged

// The one who holds it is `cause.under`, and she holds it against `cause.over`.
pub data Grudge { motive: Motive, cause: Shading, hours_repaid: Int = 0 }

pub type Turn =
  | born
  | nursed
  | repaid(Shading)
  | forgiven      // The holder won the contest.
  | buried(Text)  // This party has died.

pub data Development { grudge: Grudge, turn: Turn }

pub type Ledger { open: List<Grudge> = [] }

pub fn Ledger.new() -> Ledger { Ledger {} }

pub fn Ledger.pursuits(self) -> List<Pursuit> {
  @open.map(grudge => Pursuit { pursuer: grudge.cause.under, quarry: grudge.cause.over })
}

fn Grudge.advance(edit self, round: Round) -> Turn {
  holder = round.lane_of(@cause.under) else return :buried(@cause.under)
  enemy = round.lane_of(@cause.over) else return :buried(@cause.over)
  if event.shading(round, holder, enemy) is some(revenge) {
    @hours_repaid += revenge.hours
    if @hours_repaid >= @cause.hours { return :repaid(revenge) }
  }

  if holder == round.winner { :forgiven } else { :nursed }
}

// The deposed champion's grievance against whichever buyer of her packet shaded her most.
fn betrayal(last: Round, round: Round) -> Shading? {
  buyers = round.lanes_using(last.packet.method)
    .filter(lane => round.growers[lane].origin == :bought(last.packet.variety))
  shadings = buyers.filter_map(lane => event.shading(round, lane, last.winner))
  shadings.max_by(each => each.hours).map(worst => copy worst)
}

// Nobody is party to two grudges at once, or starts one that either of them won't live to see.
fn Ledger.has_room_for(self, cause: Shading, round: Round) -> Bool {
  is_free = [cause.over, cause.under].all(name => {
    lane = round.lane_of(name) else panic("a new grievance is between this round's growers")
    is_busy = @open.any(grudge => grudge.cause.over == name or grudge.cause.under == name)
    round.stays_on(lane) and not is_busy
  })

  is_free and @open.size < most_open and cause.under != round.packet.champion
}

// Moves each open grudge on by a season, and opens at most one more.
pub fn Ledger.review(edit self, last: Round, round: Round) -> List<Development> {
  var news = List<Development>(), grievances = List<Grudge>()
  if event.shading(round, round.winner, round.runner_up()) is some(cause) {
    grievances.push(Grudge { motive: :robbed, cause })
  }

  for past in replace(edit @open, []) {
    var grudge = copy past
    turn = grudge.advance(round)
    if turn is :nursed { @open.push(grudge) }

    // A feud goes one round each way, or it would go on until somebody died.
    if turn is :repaid(cause) and grudge.motive == :robbed {
      grievances.push(Grudge { motive: :avenged, cause })
    }

    news.push(Development { grudge, turn })
  }

  if betrayal(last, round) is some(cause) { grievances.push(Grudge { motive: :betrayed, cause }) }
  for grudge in grievances {
    if grudge.cause.hours >= unforgivable_hours and @has_room_for(grudge.cause, round) {
      @open.push(grudge)
      news.push(Development { grudge, turn: :born })
      break
    }
  }

  news
}
