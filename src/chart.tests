import ./contest { Contest }

test "the chart has one mark for each grower who is basking" (seed: Int, at: u8) {
  var contest = Contest(seed)
  round = contest.first_round()
  chart = draw(round, at, habits.tradition)
  basking = round.season.diaries.count(diary => diary.entries[at].deed is :basked(_))
  expect chart.count("O") + chart.count(".") + chart.count("@") == basking
  expect chart.contains("@") == (round.season.diaries[round.winner].entries[at].deed is :basked(_))
}

test "at eight on the first morning, the traditional crowd is on the East Shelf" {
  var contest = Contest(1)
  rows = draw(contest.first_round(), 3, habits.tradition)
  expect rows.lines()[2].find('O') is some(column) and (column - 5) / 7 == Int(Patch.east_shelf)
}

test key {
  ".@O  OO" => "O the fad   @ this season's champion   . others"
  "OOO  ."  => "O the fad   . others"
  "@OO"     => "O the fad   @ this season's champion"
  "..@"     => "@ this season's champion   . others"
  "OOO"     => "O the fad"
}
