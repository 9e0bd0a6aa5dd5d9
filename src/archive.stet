// The packets of past seasons, and whether anybody still swims by them.
import ./contest { Round }
import ./event { Sighting }
import ./habits { Method }
import ./packet { Packet }

// A method is forgotten once nobody has swum by it for this many seasons running.
const seasons_to_forget = 2

// A spell of disuse, which began after the season of `last_swim`.
pub data Lapse { last_swim: Sighting, seasons: Int }

// A champion's method had a packet before, and has been forgotten since.
pub data Revival { original: Packet, lapse: Lapse, finest_hour: Sighting }

// `last_swim` is the latest so far. `forgotten` is the latest lapse that was long enough.
type Shelf { packet: Packet, last_swim: Sighting, forgotten: Lapse? = none }

// It keeps the latest packet for each method.
pub type Archive { shelves: Map<Method, Shelf> = Map() }

pub fn Archive.new() -> Archive { Archive {} }

// The last hour in which anybody swam by the method this round.
fn last_swim(round: Round, method: Method) -> Sighting? {
  swims = round.lanes_using(method).filter_map(lane => {
    entries = round.season.diaries[lane].entries
    Sighting(
      round,
      lane,
      try entries.find_last_where(entry => entry.deed is :basked(_) | :hurt(_, _)),
    )
  })

  swims.max_by(swim => swim.at).map(swim => copy swim)
}

// The packets whose methods lie forgotten at the end of this season.
pub fn Archive.forgotten(self, season: Int) -> List<Packet> {
  @shelves.filter_map((_, shelf) => if season - shelf.last_swim.season >= seasons_to_forget {
    copy shelf.packet
  } else {
    none
  })
}

// Files the round's packet, and says whether it's a revival.
pub fn Archive.file(edit self, round: Round) -> Revival? {
  for method, edit shelf in @shelves {
    seasons = round.number - shelf.last_swim.season
    if last_swim(round, method) is some(swim) {
      shelf.last_swim = swim
    } else if seasons >= seasons_to_forget {
      shelf.forgotten = Lapse { last_swim: shelf.last_swim, seasons }
    }
  }

  method = round.packet.method
  earlier = @shelves.swap_remove(method)
  swim = last_swim(round, method) else panic("the champion swam")
  @shelves[method] = Shelf { packet: round.packet, last_swim: swim }

  shelf = try earlier
  entries = round.season.diaries[round.winner].entries
  best = entries.find_max_by(entry => entry.caught()) else panic("a season has hours")
  Revival {
    original: shelf.packet,
    lapse: try shelf.forgotten,
    finest_hour: Sighting(round, round.winner, best),
  }
}
