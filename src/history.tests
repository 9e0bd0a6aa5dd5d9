import ./habits

test "a grudge's holder swims over her enemy's route until it ends, and it ends once" (seed: Int) {
  var history = History(seed), open = List<Text>()
  for _ in 0..5 {
    history.advance()
    round = history.round
    expect history.news.grudges.count(each => each.turn != :born) == open.size
    var still_open = List<Text>()
    for Development { grudge, turn } in history.news.grudges {
      cause = grudge.cause
      if turn is :born | :nursed { still_open.push(cause.note()) }
      if turn == :born {
        expect cause.season == round.number and cause.hours >= 24
        continue
      }

      expect open.has(cause.note())
      if turn is :buried(name) {
        expect round.lane_of(name) is none
        continue
      }

      holder = round.growers[round.lane_of(cause.under) else panic("she's alive")]
      enemy = round.growers[round.lane_of(cause.over) else panic("she's alive")]
      expect holder.method == habits.Method { ..enemy.method, depth: :surface }
      expect (turn is :repaid(_)) == (grudge.hours_repaid >= cause.hours)
    }

    open = still_open
  }
}
