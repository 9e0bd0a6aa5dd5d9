// The packets of past seasons, and whether anybody still swims by them.
import ./contest { Round }
import ./event { Sighting }
import ./habits { Method }
import ./packet { Packet }

// A method is forgotten once nobody has swum by it for this many seasons running.
const seasons_to_forget = 2

// A spell of disuse, which began after the season of `last_swim`.
pub data Lapse { last_swim: Sighting, seasons: Int }

// A champion's method had a packet before, and has been forgotten since.
pub data Revival { original: Packet, lapse: Lapse, finest_hour: Sighting }

// `last_swim` is the latest so far. `forgotten` is the latest lapse that was long enough.
type Shelf { packet: Packet, last_swim: Sighting, forgotten: Lapse? = none }

// In the terms below, `rounds` is every season so far, in order.

spec fn is_swum(method: Method, rounds: [Round], season: Int) -> Bool {
  rounds.get(season - 1) is some(round)
    and any each in round.season.diaries { each.method == method }
}

// Whether this is an hour that somebody spent swimming by the method.
spec fn is_swim(swim: Sighting, method: Method, round: Round) -> Bool {
  swim.entry.deed is :basked(_) | :hurt(_, _)
    and any lane, each in round.season.diaries { each.method == method and swim.is_of(round, lane) }
}

// Whether this packet was printed, and no later one before season `until` had its method.
spec fn is_latest(packet: Packet, rounds: [Round], until: Int) -> Bool {
  packet.number < until
    and rounds.get(packet.number - 1) is some(round)
    and round.packet == packet
    and every later in rounds {
      if packet.number < later.number < until { later.packet.method != packet.method }
    }
}

// Whether nobody swam by the packet's method for two seasons running, at some time since it was
// printed.
spec fn has_lapsed(packet: Packet, rounds: [Round]) -> Bool {
  any season in packet.number + 1..rounds.size {
    not is_swum(packet.method, rounds, season) and not is_swum(packet.method, rounds, season + 1)
  }
}

// Whether this is the whole of a spell of two seasons or more, since the packet, in which nobody
// swam by it.
spec fn Lapse.is_of(self, packet: Packet, rounds: [Round]) -> Bool {
  given_up = @last_swim.season
  end = given_up + @seasons
  packet.number <= given_up
    and @seasons >= 2
    and end <= rounds.size
    and rounds.get(given_up - 1) is some(round)
    and is_swim(@last_swim, packet.method, round)
    and (every season in given_up + 1..=end { not is_swum(packet.method, rounds, season) })
    and (end == rounds.size or is_swum(packet.method, rounds, end + 1))
}

// A revival that is told of the latest season really happened, and one that happened is told.
pub spec fn is_true_of(told: Revival?, rounds: [Round]) -> Bool {
  round = rounds.last() else return false
  if told is some(revival) {
    revival.original.method == round.packet.method
      and is_latest(revival.original, rounds, round.number)
      and revival.lapse.is_of(revival.original, rounds)
      and revival.finest_hour.is_of(round, round.winner)
  } else {
    every earlier in rounds {
      if earlier.packet.method == round.packet.method
          and is_latest(earlier.packet, rounds, round.number) {
        not has_lapsed(earlier.packet, rounds)
      }
    }
  }
}

// Whether the shelf says what has become of its packet's method.
spec fn Shelf.is_up_to(self, rounds: [Round]) -> Bool {
  given_up = @last_swim.season
  @packet.number <= given_up
    and rounds.get(given_up - 1) is some(round)
    and is_swim(@last_swim, @packet.method, round)
    and (every season in given_up + 1..=rounds.size { not is_swum(@packet.method, rounds, season) })
    and if @forgotten is some(lapse) {
      lapse.is_of(@packet, rounds)
    } else {
      not has_lapsed(@packet, rounds)
    }
}

// It keeps the latest packet for each method. Only proofs have the rounds that were filed.
pub type Archive {
  shelves: Map<Method, Shelf> = Map(),
  pub readonly rounds: ProofOnly<List<Round>> = proof_only([]),
}
  claim every at, round in @rounds { round.number == at + 1 and @shelves.has(round.packet.method) }
  claim every method, shelf in @shelves {
    shelf.packet.method == method
      and is_latest(shelf.packet, @rounds, @rounds.size + 1)
      and shelf.is_up_to(@rounds)
  }

pub fn Archive.new() -> Archive {
  claim result.rounds.is_empty()

  Archive {}
}

// The last hour in which anybody swam by the method this round.
fn last_swim(round: Round, method: Method) -> Sighting? {
  claim if result is some(swim) {
    is_swim(swim, method, round)
  } else {
    every each in round.season.diaries { each.method != method }
  }

  // At ten on the first morning everyone is up, and can't be mending unless she has been out
  // already.
  prove every each in round.season.diaries {
    any entry in each.entries { entry.deed is :basked(_) | :hurt(_, _) }
  } by {
    prove each.entries[5].deed != :asleep
  }

  swims = round.lanes_using(method).filter_map(lane => {
    entries = round.season.diaries[lane].entries
    Sighting(
      round,
      lane,
      try entries.find_last_where(entry => entry.deed is :basked(_) | :hurt(_, _)),
    )
  })

  swims.max_by(swim => swim.at).map(swim => copy swim)
}

// The packets whose methods lie forgotten at the end of this season.
pub fn Archive.forgotten(self, season: Int) -> List<Packet> {
  @shelves.filter_map((_, shelf) => if season - shelf.last_swim.season >= seasons_to_forget {
    copy shelf.packet
  } else {
    none
  })
}

// Notes whether anybody swam by the packet's method in the round that follows `rounds`.
fn Shelf.update(edit self, round: Round, rounds: ProofOnly<List<Round>>) {
  proved require @is_up_to(rounds) and round.number == rounds.size + 1
  claim @packet == old @packet and @is_up_to(rounds + [round])

  seasons = round.number - @last_swim.season
  if last_swim(round, @packet.method) is some(swim) {
    @last_swim = swim
  } else if seasons >= seasons_to_forget {
    @forgotten = Lapse { last_swim: @last_swim, seasons }
  }
}

// Files the round's packet, and says whether it's a revival.
pub fn Archive.file(edit self, round: Round) -> Revival? {
  proved require round.number == @rounds.size + 1
  claim @rounds == old @rounds + [round]
  claim is_true_of(result, @rounds)

  spec before = @rounds
  for _, edit shelf in @shelves { shelf.update(round, @rounds) }
  @rounds = proof_only(@rounds + [round])
  prove every past in before { @shelves.has(past.packet.method) }
  prove every key, each in @shelves {
    each.packet.method == key and is_latest(each.packet, before, round.number)
  }

  prove every _, each in @shelves {
    is_latest(each.packet, @rounds, round.number) and each.is_up_to(@rounds)
  }

  method = round.packet.method
  earlier = @shelves.swap_remove(method)
  swim = last_swim(round, method) else panic("the champion swam")
  @shelves[method] = Shelf { packet: round.packet, last_swim: swim }
  prove @shelves[method].is_up_to(@rounds) and is_latest(round.packet, @rounds, round.number + 1)
  prove every key, each in @shelves {
    each.packet.method == key
      and is_latest(each.packet, @rounds, @rounds.size + 1)
      and each.is_up_to(@rounds)
  }

  shelf = try earlier
  entries = round.season.diaries[round.winner].entries
  best = entries.find_max_by(entry => entry.caught()) else panic("a season has hours")
  Revival {
    original: shelf.packet,
    lapse: try shelf.forgotten,
    finest_hour: Sighting(round, round.winner, best),
  }
}
