// Runs the contest, and writes it out a season at a time.
import random
import ./catalog { Catalog }
import ./contest { Round }
import ./history { History, News }
import ./layout { page_width }
import ./logbook
import ./orders { Orders }
import ./report
import ./season
import ./voice { Voice }

pub type Seasons = Int where it >= 1, "must be at least 1"

const shortest_story = 6

// Unless it's given a length, the story ends on a revival.
fn is_finished(told: Int, is_revival: Bool, seasons: Seasons?, last_order: Int?) -> Bool {
  if seasons is some(wanted) { return told == wanted }
  if last_order is some(season) and told < season { return false }
  is_revival and told >= shortest_story
}

test is_finished {
  5, true, none, none   => false
  6, true, none, none   => true
  40, false, none, none => false
  8, true, 9, none      => false
  2, false, 2, none     => true
  5, true, none, 3      => false
  8, true, none, 9      => false
  9, true, none, 9      => true
  9, false, none, 9     => false
  2, false, 2, 9        => true
}

pub fn each_round<E>(seed: Int, seasons: Seasons?, orders: Orders, tell: fn(Round, News) fails E) {
  last_order = orders.season_of_last_order()
  var history = History(seed, orders.given_in(1))
  loop {
    tell(history.round, history.news)
    told = history.round.number
    if is_finished(told, history.news.revival is not none, seasons, last_order) { return }
    history.advance(orders.given_in(told + 1))
  }
}

fn masthead(seed: Int, orders: Orders) -> Text {
  rule = "=".repeat(page_width)
  title = layout.center("PRIZE GROWERS OF JELLYFISH LAKE", page_width)
  proviso = if orders.is_empty() { "" } else { ", with orders" }
  edition = layout.center("A true record. Seed {seed}{proviso}", page_width)
  preface = layout.paragraph(
    "Every golden jellyfish keeps a garden of algae inside her, and swims wherever she thinks it "
      + "will get the most sun. A glint of light makes a grain of sugar. Each season lasts "
      + "{season.days} days, and whoever grows the most gets a seed packet, on which she tells "
      + "everyone how. Numbers in brackets refer to the lake's log."
  )

  "{rule}\n{title}\n{edition}\n{rule}\n\n{preface}"
}

// This and the log use no port, so no clock, file or fresh random number can get into a history.
pub fn write<E>(seed: Int, seasons: Seasons?, orders: Orders, add: fn([u8]) fails E) uses nothing {
  var speaker = Voice(random.stream(seed, 2)), catalog = Catalog()
  add(masthead(seed, orders))
  each_round(seed, seasons, orders, (round, news) => {
    add("\n\n{report.typed(round, news, edit speaker)}")
    original = news.revival.map(revival => copy revival.original)
    add("\n{round.packet.typed(original, edit speaker)}")
    catalog.add(round.packet, news.fad)
  })

  add("\n\n{catalog.typed()}")
}

pub fn write_log<E>(seed: Int, seasons: Seasons?, orders: Orders, add: fn([u8]) fails E)
    uses nothing {
  add(logbook.heading)
  each_round(seed, seasons, orders, (round, _) => add(logbook.rows(round)))
}
