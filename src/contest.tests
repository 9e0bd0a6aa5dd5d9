test "growers keep their lanes until they retire, and a champion defends her title" (seed: Int) {
  var contest = Contest(seed)
  var last = contest.first_round()
  for _ in 0..3 {
    round = contest.round_after(last, [], [])
    expect round.growers.size == 36
    expect round.growers[last.winner] == last.growers[last.winner]
    for lane, before in last.growers {
      has_stayed = round.lane_of(before.name) == lane
      expect has_stayed == (before.last_season >= round.number or lane == last.winner)
      expect round.season.diaries[lane].method == round.growers[lane].method
    }

    last = round
  }
}
