import ./event
import ./habits
import ./helpers { swum_to }
import ./orders { Orders }

// A season of seed 11, whose first two champions are Enid Custard and Dorcas Bobbin.
fn ordered(file: Str, season: Int) -> History { swum_to(11, season, file) }

fn History.method_of(self, name: Str) -> habits.Method {
  @round.season.diaries[@round.lane_of(name) else panic("she's alive")].method
}

// ## From season to season

// If this fails, a change has given every seed a new history.
test "a seed's history is the same from one build to the next" {
  packet = swum_to(11, 10).round.packet
  expect packet.variety == "Imperial Heretic" and packet.champion == "Ida Brackish"
  expect packet.harvest == 20_530
}

test "a grower dates her method from the season in which she began to swim by it" (seed: Int) {
  var history = History(seed)
  for _ in 0..5 {
    last = copy history.round
    history.advance()
    for lane, each in history.round.growers {
      before = last.growers[lane]
      if each.name == before.name and each.method == before.method {
        expect each.since == before.since
        expect each.origin == before.origin or each.origin is :persisted(_)
      } else {
        expect each.since == history.round.number and each.origin is not :persisted(_)
      }
    }
  }
}

test "a revival is a win by an old packet's method that nobody swam for two seasons" {
  var history = History(each(1, 2, 3)), revivals = 0
  var winners = List<habits.Method>(), in_use = List<List<habits.Method>>()
  for _ in 0..20 {
    method = history.round.packet.method
    printed = winners.find_last_where(winner => winner == method) else winners.size
    is_unused = in_use[printed..].map(methods => not methods.has(method))
    was_forgotten = is_unused.size > 0
      and List.filled_by(is_unused.size - 1, at => is_unused[at] and is_unused[at + 1]).has(true)
    expect (history.news.revival is not none) == was_forgotten
    if history.news.revival is some(revival) {
      expect revival.original.number == printed + 1
      revivals += 1
    }

    winners.push(method)
    in_use.push(history.round.season.diaries.map(diary => diary.method))
    history.advance()
  }

  expect revivals > 0
}

// ## Grudges

test "a grudge's holder swims over her enemy's route until it ends, and it ends once" (seed: Int) {
  var history = History(seed), open = List<Text>()
  for _ in 0..5 {
    history.advance()
    round = history.round
    expect history.news.grudges.count(each => each.turn != :born) == open.size
    var still_open = List<Text>()
    for Development { grudge, turn } in history.news.grudges {
      cause = grudge.cause
      if turn is :born | :nursed { still_open.push(cause.note()) }
      if turn == :born {
        expect cause.season == round.number and cause.hours >= 24
        continue
      }

      expect open.has(cause.note())
      if turn is :buried(name) {
        expect round.lane_of(name) is none
        continue
      }

      holder = round.growers[round.lane_of(cause.under) else panic("she's alive")]
      enemy = round.growers[round.lane_of(cause.over) else panic("she's alive")]
      expect holder.method == habits.Method { ..enemy.method, depth: :surface }
      expect (turn is :repaid(_)) == (grudge.hours_repaid >= cause.hours)
    }

    open = still_open
  }
}

// The log doesn't show who bought a packet, so test/audit.py can't check this.
test "a betrayal goes untold only if there's no room for its grudge" (seed: Int) {
  var history = History(seed)
  for _ in 0..5 {
    last = copy history.round
    history.advance()
    (round, news) = (history.round, history.news.grudges)
    var worst = last.winner, most_hours = 0
    for lane, each in round.growers {
      hours = event.shading(round, lane, last.winner)?.hours else 0
      if each.origin == :bought(last.packet.variety) and hours > most_hours {
        worst = lane
        most_hours = hours
      }
    }

    nursed = news.filter(each => each.turn == :nursed).map(each => copy each.grudge.cause)
    are_free = [worst, last.winner].all(lane => {
      name = round.growers[lane].name
      round.is_sure_to_stay(lane)
        and nursed.all(cause => cause.over != name and cause.under != name)
    })

    if most_hours >= 24 and are_free and nursed.size < 2 and round.winner != last.winner {
      expect news.any(each => each.turn == :born)
    }
  }
}

// Before season 15 of seed 14, Lettice is about to change her method when a grudge puts her back on
// it.
test "a grudge isn't credited with a method that its holder had already" {
  history = swum_to(14, 15)
  champion = history.round.growers[history.round.winner]
  expect champion.name == "Lettice Bobbin"
  expect champion.origin == :persisted("Adelaide Lappet") and champion.since == 12
}

// ## Orders

test "an order stands until the next, which changes only the habits that it names" {
  file = "1 Ruby Ruffle: Hug the western shore.\n3 Ruby Ruffle: Plant one fathom deep."
  western = habits.Method { ..habits.tradition, route: :western }
  expect ordered(file, each(1, 2)).method_of("Ruby Ruffle") == western
  expect ordered(file, each(3, 4)).method_of("Ruby Ruffle")
    == habits.Method { ..western, depth: :deep }
}

test "a first order amends last season's method, or tradition if she's new" {
  season = each(1, 2, 4)
  (last, free) = (ordered("", max(season - 1, 1)), ordered("", season))
  var file = ""
  for each in free.round.growers { file.add("{season} {each.name}: Plant one fathom deep.\n") }
  history = ordered(file, season)
  for each in history.round.growers {
    is_new = season == 1 or last.round.lane_of(each.name) is none
    swum = if is_new { habits.tradition } else { last.method_of(each.name) }
    is_defending = season > 1 and each.name == last.round.packet.champion
    expect history.method_of(each.name)
      == if is_defending { swum } else { habits.Method { ..swum, depth: :deep } }
  }
}

test "a champion's order waits while she defends, and her next one amends it" {
  file = "2 Enid Custard: Ignore the anemones.\n3 Enid Custard: Lie in until ten."
  packet = ordered(file, 1).round.packet
  expect ordered(file, 2).method_of("Enid Custard") == packet.method
  expect ordered(file, 3).method_of("Enid Custard")
    == habits.Method { ..packet.method, nerve: :bold, rising: :late }
}

test "first orders to swim as they would have anyway change no swimming, and buy no packet" (
  seed: Int,
  chosen: u64,
) {
  var free = History(seed)
  for number in 2..=4 {
    var history = copy free, file = ""
    free.advance()
    for lane, each in free.round.growers {
      if (chosen >> lane) & 1 == 1 {
        file.add("{number} {each.name}: {each.method.directions()}\n")
      }
    }

    defender = history.round.winner
    history.advance(Orders.parse(file).given_in(number))
    expect history.round.season == free.round.season
    for lane, each in history.round.growers {
      expect (each.origin == :ordered) == ((chosen >> lane) & 1 == 1 and lane != defender)
    }
  }
}

// ## Grudges and orders

// Mabel resents Dorcas from season 2, and is still following her in season 4.
test "a rival follows a grower where her orders take her" {
  history = ordered("4 Dorcas Bobbin: Hug the western shadow. Plant one fathom deep.", 4)
  quarry = history.method_of("Dorcas Bobbin")
  expect quarry.route == :western and quarry.depth == :deep
  expect history.method_of("Mabel Parasol") == habits.Method { ..quarry, depth: :surface }
}

test "a grower with a grudge obeys her orders, and doesn't follow her rival" {
  swum = ordered("", 2).method_of("Mabel Parasol")
  history = ordered("3 Mabel Parasol: Hug the western shadow.", 3)
  expect history.method_of("Mabel Parasol") == habits.Method { ..swum, route: :western }
}

fn History.turns_of(self, holder: Str) -> List<grudge.Turn> {
  @news.grudges.filter(each => each.grudge.cause.under == holder).map(each => copy each.turn)
}

test "a grower under orders starts no grudge, even while she defends her title" {
  expect ordered("", 2).turns_of("Mabel Parasol") == [:born]
  as_she_would = ordered("", 2).method_of("Mabel Parasol").directions()
  expect ordered("2 Mabel Parasol: {as_she_would}", 2).turns_of("Mabel Parasol").is_empty()

  expect ordered("", 4).turns_of("Josephine Fringe") == [:born]
  expect ordered("4 Josephine Fringe: Rise at eight.", 4).turns_of("Josephine Fringe").is_empty()
}

test "a grudge is dropped on orders, even by a holder who wins or gets even" {
  winner = ordered("3 Mabel Parasol: Lie in until ten. Hug the eastern shore.", 3)
  expect winner.round.packet.champion == "Mabel Parasol"
  expect winner.turns_of("Mabel Parasol") == [:dropped]

  free = ordered("", 4)
  expect free.turns_of("Mabel Parasol") is [:repaid(_)]
  file = "4 Mabel Parasol: {free.method_of("Mabel Parasol").directions()}"
  expect ordered(file, 4).turns_of("Mabel Parasol") == [:dropped]
  expect ordered(file, 5).turns_of("Mabel Parasol").is_empty()
}

test "when everyone comes under orders, each grudge is dropped unless a death has ended it" {
  var dead_rivals = 0
  for seed in 1..=4 {
    var free = History(seed)
    for number in 2..=20 {
      var history = copy free, file = ""
      free.advance()
      for each in free.round.growers { file.add("{number} {each.name}: Rise at eight.\n") }
      history.advance(Orders.parse(file).given_in(number))
      was_open = free.news.grudges.filter(each => each.turn != :born)
      expect history.news.grudges.size == was_open.size
      for at, each in was_open {
        expect history.news.grudges[at].turn
          == if each.turn is :buried(_) { copy each.turn } else { grudge.Turn.dropped }
        if each.turn == :buried(each.grudge.cause.over) { dead_rivals += 1 }
      }
    }
  }

  expect dead_rivals > 0
}

// Every grower of the latest season is told to rise at eight in the next.
fn History.orders_for_all(self) -> List<Order> {
  @round.growers.map(each => {
    Order { line: 1, season: @round.number + 1, grower: each.name, rising: :steady }
  })
}

test "a grudge goes on against a grower who is kept alive, and one that she holds is dropped" {
  var holders = 0, enemies = 0
  for seed in 1..=4 {
    var free = History(seed)
    for _ in 2..=20 {
      last = copy free
      free.advance()
      for at, Development { grudge, turn } in free.news.grudges {
        :buried(name) = turn else continue
        (holder, enemy) = (grudge.cause.under, grudge.cause.over)
        if [holder, enemy].all(party => free.round.lane_of(party) is none) { continue }
        var history = copy last
        history.advance(last.orders_for_all().filter(order => order.grower == name))
        if name == holder {
          expect history.news.grudges[at].turn == :dropped
          holders += 1
        } else {
          expect history.news.grudges[at].turn is :nursed | :repaid(_) | :forgiven
          expect history.method_of(holder)
            == habits.Method { ..history.method_of(enemy), depth: :surface }
          enemies += 1
        }
      }
    }
  }

  expect holders > 0 and enemies > 0
}
