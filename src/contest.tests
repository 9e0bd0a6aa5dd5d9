test "growers keep their lanes until they retire, and a champion defends her title" (seed: Int) {
  var contest = Contest(seed)
  var last = contest.first_round()
  for _ in 0..3 {
    round = contest.round_after(last, [], [])
    expect round.growers.size == 36
    defender = Grower { ..last.growers[last.winner], last_win: last.number }
    expect round.growers[last.winner] == defender
    for lane, before in last.growers {
      has_stayed = round.lane_of(before.name) == lane
      expect has_stayed == (before.lifespan_end >= round.number or lane == last.winner)
      expect round.season.diaries[lane].method == round.growers[lane].method
    }

    last = round
  }
}

test "the champion changes nothing" {
  var contest = Contest(11)
  var last = contest.first_round()
  last.growers[last.winner].temper = each(grower.Temper.all)
  defender = Grower { ..last.growers[last.winner], last_win: 1 }
  for _ in 0..100 {
    expect contest.round_after(last, [], []).growers[last.winner] == defender
  }
}

test "an order keeps a grower in her lane for its season, and no hatchling is named for it" (
  seed: Int,
  chosen: List<u64>,
) {
  var contest = Contest(seed)
  var last = contest.first_round()
  for lanes_chosen in chosen.first_items(6) {
    orders = all_lanes()
      .filter(lane => (lanes_chosen >> lane) & 1 == 1)
      .map(lane => Order { line: 1, season: last.number + 1, grower: last.growers[lane].name })
    var registry = copy contest.registry
    round = contest.round_after(last, [], [], orders)
    for lane, before in last.growers {
      is_ordered = (lanes_chosen >> lane) & 1 == 1
      stays = before.lifespan_end >= round.number or lane == last.winner or is_ordered
      expect round.growers[lane].name == if stays { before.name } else { registry.name_grower() }
    }

    last = round
  }
}
