// Runs the contest, and writes it out a season at a time.
import random
import ./contest { Contest, Round }
import ./logbook
import ./voice { Voice }

pub type Seasons = Int where it >= 1, "must be at least 1"

fn each_round<E>(seed: Int, seasons: Seasons, tell: fn(Round) fails E) {
  var contest = Contest(seed)
  var round = contest.first_round()
  loop {
    tell(round)
    if round.number == seasons { return }
    round = contest.round_after(round)
  }
}

pub fn write<E>(seed: Int, seasons: Seasons, add: fn([u8]) fails E) {
  var speaker = Voice(random.stream(seed, 2))
  add("PRIZE GROWERS OF JELLYFISH LAKE\nSeed {seed}\n")
  each_round(seed, seasons, round => add("\n{round.packet.typed(edit speaker)}"))
}

pub fn write_log<E>(seed: Int, seasons: Seasons, add: fn([u8]) fails E) {
  add(logbook.heading)
  each_round(seed, seasons, round => add(logbook.rows(round)))
}
