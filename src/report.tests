import random
import ./history { History }

// A season's report, told over until each of its wordings has had a turn, all on one line.
fn tellings(seed: Int, season: Int) -> Text {
  var history = History(seed), speaker = Voice(random.new(1)), text = ""
  while history.round.number < season { history.advance() }
  for _ in 0..6 { text.add(typed(history.round, history.news, edit speaker)) }
  text.words().list().join(" ")
}

test "neither is blamed more when shade and the season cost the same" {
  told = tellings(28_187, 4)
  expect told.contains("equally to blame") and not told.contains("fault more than")
}

// The first has one follower, under twelve strangers. The second has three, under fourteen.
test "a packet's followers aren't blamed for the shade of strangers" {
  (seed, season) = each((1802, 6), (90, 14))
  told = tellings(seed, season)
  expect told.contains("Other methods wanted the same water")
  expect not told.contains(each("put out the sun", "They stacked up", "TOO MUCH"))
}
