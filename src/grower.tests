import ./season

const glory = Method { rising: :early, route: :eastern, nerve: :wary, depth: :surface }

fn market_for(is_soggy: Bool) -> Market {
  var rng = random.new(1)
  diary = season.swim([glory], :fair, edit rng).diaries[0]
  Market { packet: Packet(3, "Early Glory", "Mabel", diary), runner_up: 5000, is_soggy }
}

// A hundred growers of one temper, after they've seen the packet.
fn readers(temper: Temper, harvest: Int, market: Market) -> List<Grower> {
  var rng = random.new(2)
  List.filled_by(100, _ => {
    var reader = Grower { name: "Enid", temper, lifespan_end: 9, since: 1 }
    reader.reconsider(harvest, market, edit rng)
    reader
  })
}

fn buyers(growers: [Grower]) -> Int { growers.count(each => each.origin is :bought(_)) }

test "followers copy the packet exactly" {
  growers = readers(:follower, 5000, market_for(false))
  expect buyers(growers) > 80
  for each in growers {
    if each.origin is :bought(variety) {
      expect variety == "Early Glory" and each.method == glory and each.since == 4
    }
  }
}

test "a packet sells badly if it's soggy, and not at all if it promises no more" {
  expect buyers(readers(:follower, 5000, market_for(true))) < 25
  market = market_for(false)
  expect buyers(readers(:follower, market.packet.harvest, market)) == 0
}

test "a narrow win sells few packets" {
  market = market_for(false)
  narrow = Market { ..market, runner_up: market.packet.harvest - 1 }
  expect 0 < buyers(readers(:follower, 5000, narrow)) < 25
}

test "a tinkerer changes one habit, and a contrarian defies most of the packet" {
  market = market_for(false)
  tinkered = readers(:tinkerer, 5000, market).filter(each => each.origin is :tinkered(_))
  expect tinkered.size > 30
  expect tinkered.all(each => each.method.departures_from(habits.tradition).size == 1)
  defiant = readers(:contrarian, 5000, market).filter(each => each.origin != :raised)
  expect defiant.size > 30
  expect defiant.all(each => each.method.departures_from(glory).size >= 3)
}

test "an antiquary takes up a forgotten packet, if there is one" {
  market = market_for(false)
  expect not readers(:antiquary, 5000, market).any(each => each.origin is :rummaged(_))
  finders = readers(:antiquary, 5000, Market { ..market, forgotten: [market.packet] })
    .filter(each => each.origin == :rummaged("Early Glory"))
  expect finders.size > 30 and finders.all(each => each.method == glory)
}

test "a buyer who was badly let down doesn't stay with what she bought" (seed: Int) {
  var rng = random.new(seed)
  var buyer = Grower {
    name: "Enid",
    temper: :loyalist,
    lifespan_end: 9,
    origin: :bought("X"),
    since: 1,
  }

  buyer.reconsider(5000, market_for(false), edit rng)
  expect buyer.method != habits.tradition
}
