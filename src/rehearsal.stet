// Refuses an order for a grower who won't be in the lake. Who will be depends on the orders before
// it, so this swims the history unseen, as far as the last order that it would come to.
import ./chronicle { Seasons }
import ./contest { Round }
import ./orders { Order, Orders }

// `given` has the orders for this round.
fn refuse_the_absent(round: Round, given: [Order]) {
  for order in given {
    if round.lane_of(order.grower) is none {
      fail order.refusal("{order.grower} isn't in the lake in season {order.season}")
    }
  }
}

// No name is given twice, so there's no need to swim on to an order for a grower who dies after
// this round. `next` has the next season's orders, which may keep her.
fn refuse_the_dying(round: Round, next: [Order], by_grower: Map<Text, List<Order>>) {
  for lane, each in round.growers {
    if round.stays_on(lane, next) { continue }
    own = by_grower.get(each.name) else continue
    order = own.first_where(order => order.season > round.number) else continue
    fail order.refusal("{each.name} has died, and her last season was {round.number}")
  }
}

pub fn rehearse(seed: Int, seasons: Seasons?, orders: Orders) uses nothing {
  due = orders.given_by(seasons else Int.max_value())
  last = due.last() else return
  by_grower = due.group_by(order => copy order.grower)
  chronicle.each_round(seed, last.season, orders, (round, _) => {
    refuse_the_absent(round, orders.given_in(round.number))
    refuse_the_dying(round, orders.given_in(round.number + 1), by_grower)
  })
}
