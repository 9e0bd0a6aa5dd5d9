import ./event
import ./habits

test "a grudge's holder swims over her enemy's route until it ends, and it ends once" (seed: Int) {
  var history = History(seed), open = List<Text>()
  for _ in 0..5 {
    history.advance()
    round = history.round
    expect history.news.grudges.count(each => each.turn != :born) == open.size
    var still_open = List<Text>()
    for Development { grudge, turn } in history.news.grudges {
      cause = grudge.cause
      if turn is :born | :nursed { still_open.push(cause.note()) }
      if turn == :born {
        expect cause.season == round.number and cause.hours >= 24
        continue
      }

      expect open.has(cause.note())
      if turn is :buried(name) {
        expect round.lane_of(name) is none
        continue
      }

      holder = round.growers[round.lane_of(cause.under) else panic("she's alive")]
      enemy = round.growers[round.lane_of(cause.over) else panic("she's alive")]
      expect holder.method == habits.Method { ..enemy.method, depth: :surface }
      expect (turn is :repaid(_)) == (grudge.hours_repaid >= cause.hours)
    }

    open = still_open
  }
}

// The log doesn't show who bought a packet, so test/audit.py can't check this.
test "a betrayal goes untold only if there's no room for its grudge" (seed: Int) {
  var history = History(seed)
  for _ in 0..5 {
    last = copy history.round
    history.advance()
    (round, news) = (history.round, history.news.grudges)
    var worst = last.winner, most_hours = 0
    for lane, each in round.growers {
      hours = event.shading(round, lane, last.winner)?.hours else 0
      if each.origin == :bought(last.packet.variety) and hours > most_hours {
        worst = lane
        most_hours = hours
      }
    }

    nursed = news.filter(each => each.turn == :nursed).map(each => copy each.grudge.cause)
    are_free = [worst, last.winner].all(lane => {
      name = round.growers[lane].name
      round.stays_on(lane) and nursed.all(cause => cause.over != name and cause.under != name)
    })

    if most_hours >= 24 and are_free and nursed.size < 2 and round.winner != last.winner {
      expect news.any(each => each.turn == :born)
    }
  }
}

test "a revival is a win by an old packet's method that nobody swam for two seasons" {
  var history = History(each(1, 2, 3)), revivals = 0
  var winners = List<habits.Method>(), in_use = List<List<habits.Method>>()
  for _ in 0..20 {
    method = history.round.packet.method
    printed = winners.find_last_where(winner => winner == method) else winners.size
    is_unused = in_use[printed..].map(methods => not methods.has(method))
    was_forgotten = is_unused.size > 0
      and List.filled_by(is_unused.size - 1, at => is_unused[at] and is_unused[at + 1]).has(true)
    expect (history.news.revival is not none) == was_forgotten
    if history.news.revival is some(revival) {
      expect revival.original.number == printed + 1
      revivals += 1
    }

    winners.push(method)
    in_use.push(history.round.season.diaries.map(diary => diary.method))
    history.advance()
  }

  expect revivals > 0
}

// If this fails, a change has given every seed a new history.
test "a seed's history is the same from one build to the next" {
  var history = History(11)
  for _ in 0..9 { history.advance() }
  packet = history.round.packet
  expect packet.variety == "Imperial Heretic" and packet.champion == "Ida Brackish"
  expect packet.harvest == 20_530
}

// Before season 15 of seed 14, Lettice is about to change her method when a grudge puts her back on
// it.
test "a grudge isn't credited with a method that its holder had already" {
  var history = History(14)
  while history.round.number < 15 { history.advance() }
  champion = history.round.growers[history.round.winner]
  expect champion.name == "Lettice Bobbin"
  expect champion.origin == :persisted("Adelaide Lappet") and champion.since == 12
}

test "a grower dates her method from the season in which she began to swim by it" (seed: Int) {
  var history = History(seed)
  for _ in 0..5 {
    last = copy history.round
    history.advance()
    for lane, each in history.round.growers {
      before = last.growers[lane]
      if each.name == before.name and each.method == before.method {
        expect each.since == before.since
        expect each.origin == before.origin or each.origin is :persisted(_)
      } else {
        expect each.since == history.round.number and each.origin is not :persisted(_)
      }
    }
  }
}
