import random
import ./history { History }

// A season's report, told over until each of its wordings has had a turn, all on one line.
fn tellings(seed: Int, season: Int) -> Text {
  var history = History(seed), speaker = Voice(random.new(1)), text = ""
  while history.round.number < season { history.advance() }
  for _ in 0..6 { text.add(typed(history.round, history.news, edit speaker)) }
  text.words().list().join(" ")
}

test "neither is blamed more when shade and the season cost the same" {
  told = tellings(28_187, 4)
  expect told.contains("equally to blame") and not told.contains("fault more than")
}

// The first has one follower, under twelve strangers. The second has three, under fourteen.
test "a packet's followers aren't blamed for the shade of strangers" {
  (seed, season) = each((1802, 6), (90, 14))
  told = tellings(seed, season)
  expect told.contains("Other methods wanted the same water")
  expect not told.contains(each("put out the sun", "They stacked up", "TOO MUCH"))
}

// Josephine leads from day 9, is scorched on day 14, and is back in the water when she's passed.
test "a leader who lost a day and a half isn't simply outgrown" {
  told = tellings(103, 2)
  expect told.contains("Then the sun cooked her [1], and on day 16 she was passed [2].")
  expect told.contains("[1] Season 2, day 14, noon, West Deep: Josephine Limpet is scorched.")
  expect not told.contains("simply outgrown")
}

fn can_say(seed: Int, season: Int, words: Str) -> Bool { tellings(seed, season).contains(words) }

test can_say {
  11, 7, "CRAZE"            => false  // Its sales are told as slow.
  22, 1, "bumper season"    => false  // Nobody was stung.
  23, 7, "its growers"      => false  // It had one.
  14, 7, "like the rest"    => false  // She was the only buyer.
  6, 7, "all her customers" => false  // She had one.
  635, 11, "finally paid"   => false  // She had won before.
  102, 4, "was over"        => false  // It's the method of the newest packet.
  3390, 9, "unfashionable"  => false  // So is this.
  0, 4, "doing whatever"    => false  // She shares a habit with it.
}
