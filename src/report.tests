import random
import ./helpers { swum_to }

fn on_one_line(text: Str) -> Text { text.words().list().join(" ") }

// A season's report, told over until each of its wordings has had a turn.
fn tellings(seed: Int, season: Int, file: Str = "") -> Text {
  history = swum_to(seed, season, file)
  var speaker = Voice(random.new(1)), text = ""
  for _ in 0..6 { text.add(typed(history.round, history.news, edit speaker)) }
  on_one_line(text)
}

// ## Blame

test "neither is blamed more when shade and the season cost the same" {
  told = tellings(28_187, 4)
  expect told.contains("equally to blame") and not told.contains("fault more than")
}

// Season 9 is fair, and brighter than wet season 8. The method's one grower has four mishaps.
test "a better season isn't blamed for injuries" {
  told = tellings(122, 9)
  expect not told.contains("the season's fault")
  expect told.contains("16,415. There was light enough, but too much time was lost to injury. Opal")
}

// The first has one follower, under twelve strangers. The second has three, under fourteen.
test "a packet's followers aren't blamed for the shade of strangers" {
  (seed, season) = each((1802, 6), (90, 14))
  told = tellings(seed, season)
  expect told.contains("Other methods wanted the same water")
  expect not told.contains(each("put out the sun", "They stacked up", "TOO MUCH"))
}

// ## Words that fit the facts

// Josephine leads from day 9, is scorched on day 14, and is back in the water when she's passed.
test "a leader who lost a day and a half isn't simply outgrown" {
  told = tellings(103, 2)
  expect told.contains("Then the sun cooked her [1], and on day 16 she was passed [2].")
  expect told.contains("[1] Season 2, day 14, noon, West Deep: Josephine Limpet is scorched.")
  expect not told.contains("simply outgrown")
}

// Fern bought packet 1, and won packet 4 with its method.
test "a champion has heard of her own packet" {
  told = tellings(228, 7)
  expect not told.contains("Nobody had told Fern Thimble")
  expect told.contains(
    "Fern Thimble had won with this method before, and saw no reason to change it."
  )
}

// Orders for season 1 of seed 6, by which all but `kept` of the traditional founders rise early.
fn early_risers(kept: Int) -> Text {
  round = swum_to(6, 1).round
  spared = round.lanes_using(habits.tradition).first_items(kept)
  contest.all_lanes()
    .filter(lane => not spared.has(lane))
    .map(lane => "1 {round.growers[lane].name}: Rise before dawn.")
    .join("\n")
}

test "trade isn't called slow in a method that most of the lake had already" {
  (season, words) = each(
    (2, "Cockcrow Express was no secret to begin with, and had 36 growers."),
    (3, "Dewy Voyager was no secret to begin with, and had 34 growers."),
  )

  told = tellings(6, season, early_risers(0))
  expect not told.contains(each("connoisseur's choice", "was slow", "the lake was unmoved"))
  expect told.count(words) == 6
}

test "the opening fits the number of traditional growers" {
  (kept, words) = each(
    (0, "not one chased the sun just as her mother had."),
    (1, "only one chased the sun just as her mother had."),
    (2, "2 chased the sun just as their mothers had, and in much the same spot."),
  )

  expect tellings(6, 1, early_risers(kept)).contains("Of 36 growers, {words}")
}

fn can_say(seed: Int, season: Int, words: Str) -> Bool { tellings(seed, season).contains(words) }

test can_say {
  11, 7, "CRAZE"         => false  // Its sales are told as slow.
  22, 1, "bumper season" => false  // Nobody was stung.
  23, 7, "its growers"   => false  // It had one.
}

// The program no longer has these phrases, so this keeps them from coming back. Each was false in
// the season beside it, and is followed by the words that replaced it.
test "a phrase that presumed too much has given way to one that's true" {
  (seed, season, retired, replacement) = each(
    (14, 7, "like the rest", "in good faith"),             // She was the only buyer.
    (6, 7, "all her customers", "a paying customer"),      // She had one.
    (635, 11, "finally paid", "this season it paid"),      // She had won before.
    (102, 4, "was over", "there had been packets since"),  // It's the method of the newest packet.
    (3390, 9, "unfashionable", "Then there was"),          // So is this.
    (0, 4, "doing whatever", "has been contradicting"),    // She shares a habit with it.
  )

  expect not can_say(seed, season, retired) and can_say(seed, season, replacement)
}

// ## Orders

// The paragraphs of a season's report in seed 11, each on one line. The last has the footnotes.
fn paragraphs(file: Str, season: Int) -> List<Text> {
  history = swum_to(11, season, file)
  var speaker = Voice(random.new(1))
  told = typed(history.round, history.news, edit speaker)
  told.split_text("\n\n").map(each => on_one_line(each))
}

fn on_orders(file: Str, season: Int) -> List<Text> {
  paragraphs(file, season).filter(each => each.contains(" orders: "))
}

test "a report tells how a grower under orders won, dropped her grudge and swam" {
  told = paragraphs("3 Mabel Parasol: Hug the eastern shadow. Lie in until ten.", 3)
  [.., story, gossip, orders, notes] = told else panic("a report has paragraphs")
  expect story.starts_with("Mabel Parasol only did as she was told. Just one other")
  expect gossip.starts_with("Mabel Parasol drops her grudge against Dorcas Bobbin [2], on orders.")
  expect notes.contains("[2] Season 2, from day 2, 8 am: Dorcas Bobbin shades Mabel Parasol")
  expect orders
    == "Under orders: Mabel Parasol. Lie in until ten. Hug the eastern shore. Shun the "
      + "anemones. Ride the surface. She came 1st with 17,904 grains, and unshaded would have had 22,479."
}

test "an order is said to wait only if the champion swam otherwise" {
  swum = "Under orders: Enid Custard. Rise at eight. Turn your back on the sun. Shun the anemones. "
    + "Ride the surface. She came 33rd with 8,488 grains, and unshaded would have had 20,808."
  expect on_orders("2 Enid Custard: Shun the anemones.", 2) == [swum]
  expect on_orders("2 Enid Custard: Ignore the anemones.", 2)
    == ["{swum} Her order waits while she defends her title."]
}

fn is_on_borrowed_time(file: Str, season: Int) -> Bool {
  [told] = on_orders(file, season) else panic("one grower is under orders")
  told.ends_with(". She is living on borrowed time.")
}

test "she is living on borrowed time in each season that she owes to an order, even her first" {
  file =
    "3 Jemima Eddy: Rise before dawn.\n4 Jemima Eddy: Rise at eight.\n5 Jemima Eddy: Rise at eight."
  expect [3, 4, 5].map(season => is_on_borrowed_time(file, season)) == [false, true, true]
  expect is_on_borrowed_time("4 Jemima Eddy: Rise at eight.", 4)
}

// Jemima wins season 3, which would have been her last.
test "she isn't living on borrowed time while she defends a title, whether or not her order waits" {
  file = "3 Jemima Eddy: Lie in until ten. Hug the eastern shore.\n"
    + each("", "4 Jemima Eddy: Lie in until ten.", "4 Jemima Eddy: Rise at eight.")
  expect not is_on_borrowed_time(file, 4)
  expect on_orders(file, 5) == ["Past all orders: Jemima Eddy has died."]
  expect is_on_borrowed_time("{file}\n5 Jemima Eddy: Rise at eight.", 5)
}

test "a death is told once" {
  file = "3 Jemima Eddy: Rise before dawn."
  expect on_orders(file, 4) == ["Past all orders: Jemima Eddy has died."]
  expect on_orders(file, each(2, 5)).is_empty()
}

test "a death is told in the first season that she's really gone" {
  file = "3 Jemima Eddy: Rise before dawn.\n4 Jemima Eddy: Rise at eight."
  expect on_orders(file, 4).map(each => copy each.cut('.').0) == ["Under orders: Jemima Eddy"]
  expect on_orders(file, 5) == ["Past all orders: Jemima Eddy has died."]
  expect on_orders(file, 6).is_empty()
}

test "the living and the dead come in the register's order, and a hatchling after her forerunner" {
  (last, round) = (swum_to(11, 3).round, swum_to(11, 4).round)
  var file = "", expected = List<Text>()
  for lane, each in round.growers {
    before = last.growers[lane]
    file = "3 {before.name}: {before.method.directions()}\n4 {each.name}: Rise at eight.\n{file}"
    if each.name != before.name { expected.push("Past all orders: {before.name} has died") }
    expected.push("Under orders: {each.name}")
  }

  expect expected.size > contest.lanes
  expect on_orders(file, 4).map(each => copy each.cut('.').0) == expected
}
