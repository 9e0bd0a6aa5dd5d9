// An upset: a rival leads for days on end, and the champion passes her in the second half.
import ./contest { Round }
import ./event { Passing, Sighting }
import ./season

const shortest_reign = 5

pub data Upset {
  passing: Passing,
  days_in_front: Int,

  // The mishap that had the leader laid up on the day that she was passed, if she was.
  mishap: Sighting?,
}

// The lane that's in front at the end of each day.
fn leaders(round: Round) -> List<Int> {
  var totals = List.filled(round.growers.size, 0), in_front = List<Int>()
  for day in 1..=season.days {
    for lane, diary in round.season.diaries { totals[lane] += diary.harvest_on(day) }
    in_front.push(totals.find_max_by(total => total) else panic("there are entrants"))
  }

  in_front
}

data Reign { lane: Int, last_day: Int, days: Int }

// The last spell in front by anyone but the winner, if it was long and late enough to be a story.
fn toppled(in_front: [Int], winner: Int) -> Reign? {
  last = try in_front.find_last_where(lane => lane != winner)
  lane = in_front[last]
  before = in_front[..last].find_last_where(other => other != lane) else -1
  reign = Reign { lane, last_day: last + 1, days: last - before }
  if reign.days >= shortest_reign and reign.last_day * 2 >= in_front.size { reign } else { none }
}

pub fn find(round: Round) -> Upset? {
  reign = try toppled(leaders(round), round.winner)
  day = reign.last_day + 1
  hurt_at = round.season.diaries[reign.lane].entries.find_where(
    entry => entry.deed is :hurt(_, _) and day - 1 <= entry.day <= day
  )

  Upset {
    passing: Passing(round, day, round.winner, reign.lane),
    days_in_front: reign.days,
    mishap: hurt_at.map(at => Sighting(round, reign.lane, at)),
  }
}

test toppled {
  [0, 0, 0, 0, 0, 0], 0                   => none
  [1, 1, 1, 1, 1, 0], 0                   => Reign { lane: 1, last_day: 5, days: 5 }
  [0, 2, 1, 1, 1, 1, 1, 1, 0], 0          => Reign { lane: 1, last_day: 8, days: 6 }
  [2, 1, 1, 1, 1, 0], 0                   => none
  [1, 1, 1, 1, 1, 0, 0, 0, 0, 0, 0, 0], 0 => none
}
