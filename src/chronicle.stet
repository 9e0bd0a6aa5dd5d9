// Runs the contest, and writes it out a season at a time.
import random
import ./contest { Round }
import ./history { History, News }
import ./logbook
import ./report
import ./season
import ./voice { Voice }

pub type Seasons = Int where it >= 1, "must be at least 1"

fn each_round<E>(seed: Int, seasons: Seasons, tell: fn(Round, News) fails E) {
  var history = History(seed)
  loop {
    tell(history.round, history.news)
    if history.round.number == seasons { return }
    history.advance()
  }
}

fn masthead(seed: Int) -> Text {
  rule = "=".repeat(report.width)
  title = voice.center("PRIZE GROWERS OF JELLYFISH LAKE", report.width)
  edition = voice.center("A true record. Seed {seed}", report.width)
  preface = report.paragraph(
    "Every golden jellyfish keeps a garden of algae inside her, and swims wherever she thinks it "
      + "will get the most sun. A glint of light makes a grain of sugar. Each season lasts "
      + "{season.days} days, and whoever grows the most gets a seed packet, on which she tells "
      + "everyone how. Numbers in brackets refer to the lake's log."
  )

  "{rule}\n{title}\n{edition}\n{rule}\n\n{preface}"
}

pub fn write<E>(seed: Int, seasons: Seasons, add: fn([u8]) fails E) {
  var speaker = Voice(random.stream(seed, 2))
  add(masthead(seed))
  each_round(seed, seasons, (round, news) => {
    add("\n\n{report.typed(round, news, edit speaker)}")
    add("\n{round.packet.typed(edit speaker)}")
  })
}

pub fn write_log<E>(seed: Int, seasons: Seasons, add: fn([u8]) fails E) {
  add(logbook.heading)
  each_round(seed, seasons, (round, _) => add(logbook.rows(round)))
}
