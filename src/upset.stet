// An upset: a rival leads for days on end, and the champion passes her in the second half.
import ./contest { Round }
import ./diary { Entry }
import ./event { Passing, Sighting }
import ./season

const shortest_reign = 5

pub data Upset {
  passing: Passing,
  days_in_front: Int,

  // The leader's latest mishap, from the first of those days through the day that she was passed.
  mishap: Sighting?,
}

// Whether a grower had caught the most by the end of a day. A tie goes to the first lane.
spec fn leads(round: Round, lane: Int, day: Int) -> Bool {
  diaries = round.season.diaries
  0 <= lane < diaries.size and every other, rival in diaries {
    if other < lane {
      rival.grown_by(day) < diaries[lane].grown_by(day)
    } else {
      rival.grown_by(day) <= diaries[lane].grown_by(day)
    }
  }
}

// Whether the champion took the lead for good on `day`, in the second half, from a rival who had
// held it for the `days` before, and that was long enough.
spec fn is_upset(round: Round, rival: Int, day: Int, days: Int) -> Bool {
  rival != round.winner
    and 15 <= day <= 28
    and 5 <= days < day
    and (every past in day - days..day { leads(round, rival, past) })
    and every later in day..=28 { leads(round, round.winner, later) }
}

// Whether this is a sting or a scorching on either of these days, or between them.
spec fn is_mishap_in(entry: Entry, first_day: Int, last_day: Int) -> Bool {
  entry.deed is :hurt(_, _) and first_day <= entry.day <= last_day
}

// Whether this is an upset of the rival in this lane, with the whole of her time in front, and her
// latest mishap from taking that lead to being passed, if she had one.
spec fn Upset.is_of(self, round: Round, rival: Int) -> Bool {
  day = @passing.day
  began = day - @days_in_front
  entries = round.season.diaries[rival].entries
  is_upset(round, rival, day, @days_in_front)
    and (began == 1 or not leads(round, rival, began - 1))
    and @passing.is_of(round, round.winner, rival)
    and if @mishap is some(sighting) {
      sighting.is_of(round, rival)
        and is_mishap_in(sighting.entry, began, day)
        and every at, entry in entries { at <= sighting.at or not is_mishap_in(entry, began, day) }
    } else {
      every entry in entries { not is_mishap_in(entry, began, day) }
    }
}

// An upset that is told really happened, and one that happened is told.
pub spec fn is_true_of(told: Upset?, round: Round) -> Bool {
  if told is some(upset) {
    any rival in 0..round.growers.size { upset.is_of(round, rival) }
  } else {
    every rival in 0..round.growers.size {
      every day in 15..=28 { not is_upset(round, rival, day, 5) }
    }
  }
}

// The lane that's in front at the end of each day.
fn leaders(round: Round) -> List<Int> {
  claim result.size == season.days
  claim every at, lane in result { leads(round, lane, at + 1) }

  var totals = List.filled(round.growers.size, 0), in_front = List<Int>()
  for day in 1..=season.days {
    invariant totals.size == round.growers.size and in_front.size == day - 1
    invariant every lane, diary in round.season.diaries { totals[lane] == diary.grown_by(day - 1) }

    for lane, diary in round.season.diaries { totals[lane] += diary.harvest_on(day) }

    in_front.push(totals.find_max_by(total => total) else panic("there are entrants"))
  }

  in_front
}

data Reign { lane: Int, last_day: Int, days: Int }

// The last spell in front by anyone but the winner, if it was long and late enough to be a story.
fn toppled(in_front: [Int], winner: Int) -> Reign? {
  last = try in_front.find_last_where(lane => lane != winner)
  lane = in_front[last]
  before = in_front[..last].find_last_where(other => other != lane) else -1
  reign = Reign { lane, last_day: last + 1, days: last - before }
  if reign.days >= shortest_reign and reign.last_day * 2 >= in_front.size { reign } else { none }
}

pub fn find(round: Round) -> Upset? {
  claim is_true_of(result, round)

  // A leader who is simply outgrown basked in every waking hour, from her second day in front until
  // she was passed. On her first, she may still have been mending from the day before.
  claim if result is some(upset) and upset.mishap is none {
    every lane, each in round.season.diaries {
      if leads(round, lane, upset.passing.day - 1) {
        every entry in each.entries {
          if 0 <= upset.passing.day - entry.day < upset.days_in_front {
            entry.deed is :asleep | :basked(_)
          }
        }
      }
    }
  }

  in_front = leaders(round)
  prove every each in round.season.diaries { each.grown_by(season.days) == each.harvest }
  prove in_front[season.days - 1] == round.winner
  prove every lane in 0..round.growers.size {
    every day in 1..=season.days { leads(round, lane, day) == (in_front[day - 1] == lane) }
  }

  reign = try toppled(in_front, round.winner)
  day = reign.last_day + 1
  hurt_at = round.season.diaries[reign.lane].entries.find_last_where(
    entry => entry.deed is :hurt(_, _) and day - reign.days <= entry.day <= day
  )

  Upset {
    passing: Passing(round, day, round.winner, reign.lane),
    days_in_front: reign.days,
    mishap: hurt_at.map(at => Sighting(round, reign.lane, at)),
  }
}

test toppled {
  [0, 0, 0, 0, 0, 0], 0                   => none
  [1, 1, 1, 1, 1, 0], 0                   => Reign { lane: 1, last_day: 5, days: 5 }
  [0, 2, 1, 1, 1, 1, 1, 1, 0], 0          => Reign { lane: 1, last_day: 8, days: 6 }
  [2, 1, 1, 1, 1, 0], 0                   => none
  [1, 1, 1, 1, 1, 0, 0, 0, 0, 0, 0, 0], 0 => none
}
