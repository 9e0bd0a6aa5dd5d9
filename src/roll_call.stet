// The roll call that ends a report: what has become of each grower under orders.
import ./contest { Round }
import ./orders { Order }

pub type Status =
  | obeying
  | waiting           // She swam otherwise, to defend her title.
  | on_borrowed_time  // She owes this season to an order.
  | died(name: Text)  // She had the lane until this season.

pub data Notice { lane: Int, status: Status }

// Whether those on borrowed time are just those who are past their time, and aren't defending a
// title.
pub spec fn has_the_borrowers(notices: [Notice], last: Round, round: Round) -> Bool {
  every lane, each in round.growers {
    notices.has(Notice { lane, status: :on_borrowed_time })
      == (each.lifespan_end < round.number and lane != last.winner)
  }
}

// Whether none of the dead is still in the lake, and everyone under orders who has gone is one.
pub spec fn has_the_dead(notices: [Notice], last: Round, round: Round) -> Bool {
  are_gone = every notice in notices {
    if notice.status is :died(name) { round.lane_of(name) is none }
  }

  are_gone and every lane, each in last.growers {
    if each.standing_orders is not none and round.lane_of(each.name) is none {
      notices.has(Notice { lane, status: :died(each.name) })
    }
  }
}

// In the first season, nobody has a title or is past her time.
pub fn first(round: Round) -> List<Notice> {
  contest.all_lanes()
    .filter(lane => round.growers[lane].is_under_orders())
    .map(lane => Notice { lane, status: :obeying })
}

fn status_of(lane: Int, last: Round, round: Round, orders: [Order]) -> Status {
  if round.growers[lane].standing_orders != round.season.diaries[lane].method { return :waiting }
  is_kept = last.stays_on(lane, orders) and not last.is_sure_to_stay(lane)
  if is_kept { :on_borrowed_time } else { :obeying }
}

// A later season's, given its orders. It's in the register's order, and the dead come before the
// hatchlings who have their lanes.
pub fn after(last: Round, round: Round, orders: [Order]) -> List<Notice> {
  spec follows_last = round.number == last.number + 1
    and round.goes_on_under(orders, last)
    and round.keeps_the_living(orders, last)
    and round.has_no_overstayer(orders, last)
  claim if follows_last { has_the_borrowers(result, last, round) }
  claim has_the_dead(result, last, round)

  var notices = List<Notice>()
  for lane, before in last.growers {
    invariant if follows_last {
      every at, each in round.growers {
        notices.has(Notice { lane: at, status: :on_borrowed_time })
          == (at < lane and each.lifespan_end < round.number and at != last.winner)
      }
    }

    if before.is_under_orders() and round.lane_of(before.name) is none {
      notices.push(Notice { lane, status: :died(before.name) })
    }

    if round.growers[lane].is_under_orders() {
      notices.push(Notice { lane, status: status_of(lane, last, round, orders) })
    }
  }

  notices
}
