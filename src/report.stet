// The report on a season, which comes before its packet. It words facts that other modules find.
import ./archive { Revival }
import ./chart
import ./contest { Round }
import ./event
import ./fad { Fad }
import ./grudge { Development }
import ./history { News }
import ./layout { Footnotes, paragraph }
import ./names { familiar }
import ./roll_call { Notice }
import ./upset { Upset }
import ./voice { Voice }
import ./habits

fn ordinal(number: Int) -> Text {
  suffix = match if 11 <= number % 100 <= 13 { 0 } else { number % 10 } {
    1 => "st"
    2 => "nd"
    3 => "rd"
    else => "th"
  }

  "{number}{suffix}"
}

// "No excuses" and "a bumper season" are jokes, so they may be said of a season that's then blamed,
// or that had one sting.
fn weather(round: Round, edit speaker: Voice) -> Text {
  climate = round.season.climate
  days = round.season.skies.count(sky => sky == climate.usual).with_noun("day")
  sting_count = round.season.diaries.sum(each => each.count_of(:stung))
  stings = sting_count.with_noun("sting")
  speaker.pick(climate.name, match climate {
    :fair => [
      "Fair weather, clear on {days}.",
      "Clear skies on {days}, and no excuses.",
      "A mild season, with {days} of clear sun.",
    ]
    :hot => ["A furnace of a season: {days} of blazing sun.", "Heat. The sun blazed for {days}."]
    :misty => ["Morning mist on {days}.", "Mist sat on the lake until noon on {days}."]
    :wet => ["Afternoon squalls on {days}.", "A wet season. It poured after lunch on {days}."]
    :hungry if sting_count == 0 => ["The anemones were hungry, and stayed so: {stings}."]
    :hungry => [
      "The anemones were hungry: {stings}.",
      "A bumper season for anemones, with {stings}.",
    ]
  })
}

fn opening(round: Round) -> Text {
  faithful = round.lanes_using(habits.tradition).size
  "Of {round.growers.size} growers, " + match faithful {
    0 => "not one chased the sun just as her mother had."
    1 => "only one chased the sun just as her mother had."
    else => "{faithful} chased the sun just as their mothers had, and in much the same spot."
  }
}

fn slow_trade(craze: Fad, edit speaker: Voice) -> Text {
  variety = craze.packet.variety
  now = craze.followers.with_noun("grower")
  margin = craze.margin.with_noun("grain")
  speaker.pick("few takers", [
    "{variety} had won by {margin}, and the lake was unmoved. It had {now}.",
    "Trade in {variety} was slow, with {now}.",
    "{variety} remained a connoisseur's choice, with {now}.",
  ])
}

fn uptake(craze: Fad, edit speaker: Voice) -> Text {
  variety = craze.packet.variety
  now = craze.followers.with_noun("grower")
  before = craze.followers_before
  if craze.was_soggy {
    return "Last season's rain pulped most of the {variety} packets, and the method had {now}."
  }

  match craze.sales() {
    :slow => slow_trade(craze, edit speaker)
    :no_secret => {
      // Slow trade takes its turn though it goes unsaid, so that later seasons keep their wordings.
      _ = slow_trade(craze, edit speaker)
      "{variety} was no secret to begin with, and had {now}."
    }
    :brisk => speaker.pick("some takers", [
      "{variety} caught on with {now}, up from {before}.",
      "The smart set took up {variety}, and the smart set was {now}.",
      "{variety} sold briskly, and went from {before} to {now}.",
    ])
    :sold_out => speaker.pick("uptake", [
      "Everybody had read about {variety}. It went from {before} to {now} overnight.",
      "{variety} sold out. Where there had been {before}, there were now {now}, each sure of an edge.",
      "{variety} was all the rage: {now} swore by it, up from {before}.",
      "The {variety} packet went from tentacle to tentacle, until {now} had the secret to themselves.",
      "No fewer than {now} decided, quite independently, on {variety}.",
    ])
  }
}

// The scene at the followers' worst crush, when shade is to blame.
fn crowding(craze: Fad, edit notes: Footnotes, edit speaker: Voice) -> Text {
  crush = craze.crush else panic("shade only costs a grower who basks")
  cited = notes.cite(crush.note())
  if craze.verdict() == :sagged {
    speaker.pick("sagged", ["It got snug {cited}.", "There was some jostling {cited}."])
  } else if not craze.shaded_one_another {
    "Other methods wanted the same water {cited}."
  } else {
    speaker.pick("collapsed", [
      "They stacked up like saucers {cited}.",
      "From below, it looked like an eclipse {cited}.",
      "Each found the spot exactly as described, under the others {cited}.",
      "They arrived together and put out the sun {cited}.",
      "The result was a sort of trifle {cited}.",
      "Those at the bottom heard that the weather was lovely {cited}.",
    ])
  }
}

fn outcome(craze: Fad, edit notes: Footnotes, edit speaker: Voice) -> Text {
  promised = craze.packet.harvest.with_commas()
  harvest = craze.harvest.with_commas()
  (grew, they) = if craze.followers == 1 {
    ("its one grower got", "she")
  } else {
    ("its growers averaged", "they")
  }

  figures = "Promised {promised} grains, {grew} {harvest}."
  match craze.verdict() {
    :held => "{figures} For once, the advice was sound."
    :weathered => "{figures} It was the season's fault more than the crowd's."
    :split => "{figures} The season and the crowd were equally to blame."
    :injured => "{figures} There was light enough, but too much time was lost to injury."
    :sagged | :collapsed => {
      scene = crowding(craze, edit notes, edit speaker)
      "{scene} {figures} Unshaded, {they} would have had {craze.unshaded.with_commas()}."
    }
  }
}

fn authors_fate(craze: Fad, edit speaker: Voice) -> Text {
  author = craze.packet.champion
  place = ordinal(craze.author_place)
  if craze.author_place == 1 { return "" }
  if craze.author_place <= 10 { return "{author} slipped to {place}." }
  speaker.pick("author", [
    "{author}, who wrote the packet, came {place}.",
    "{author} followed her own advice into {place} place.",
    "{author} finished {place}, and was asked for autographs.",
    "{author} came {place}, and blames the printer.",
  ])
}

fn crowd_chart(round: Round, craze: Fad) -> Text? {
  if craze.verdict() != :collapsed { return none }
  crush = craze.crush else panic("shade only costs a grower who basks")
  when = "Day {crush.entry.day}, {event.clock(crush.entry.hour)}."
  drawn = chart.draw(round, crush.at, craze.packet.method)
  "{drawn}    {when}  {chart.key(drawn)}\n"
}

// How the champion came by her method.
fn champions_story(round: Round, news: News, edit speaker: Voice) -> Text {
  champion = round.growers[round.winner]
  name = champion.name
  if news.fad is some(craze) and craze.author_place == 1 {
    return "{name} changed nothing and won again, which is thought to be in poor taste."
  }

  when = if champion.since == round.number { "this season" } else { "in season {champion.since}" }
  match champion.origin {
    :raised => speaker.pick("raised", [
      "{name} has never changed a habit in her life, and this season it paid.",
      "The prize went to {name}, who still swims as her mother did.",
    ])
    :bought(variety) if champion.since == round.number =>
      "{name} bought {variety} in good faith, and made it work."
    :bought(variety) => speaker.pick("bought", [
      "{name} took up {variety} {when}, and was too idle to give it up.",
      if champion.has_won_by_method() {
        "{name} had won with this method before, and saw no reason to change it."
      } else {
        "Nobody had told {name} that there had been packets since {variety}."
      },
      "{name} was still growing {variety}, to the embarrassment of her friends.",
    ])
    :tinkered(from) => {
      change = "\"{champion.method.departures_from(from).join(" ")}\""
      speaker.pick("tinkered", [
        "{name} changed one habit {when}, and was laughed at for it: {change}",
        "Meanwhile there was {name}, who {when} had an idea: {change}",
        "{name} can't leave a method alone. Her amendment {when}: {change}",
        "The prize went to {name}, for a whim that took her {when}: {change}",
      ])
    }
    :rummaged(variety) => speaker.pick("rummaged", [
      "{name} found an old {variety} packet in the mangrove roots {when}, and scraped off the label.",
      "{name} says that her method came in a dream. She was seen {when} with a muddy packet of {variety}.",
    ])
    :pursued(quarry) => "{name} only took up her method to annoy {quarry}, and it came up roses."
    :persisted(quarry) => "{name} only stuck to her method to annoy {quarry}, and it came up roses."
    :ordered => "{name} only did as she was told."
    :defied(variety) => speaker.pick("defied", [
      "{name} read the {variety} packet {when}, and did otherwise on principle.",
      "{name} has been contradicting {variety}, and calls it a philosophy.",
      "Then there was {name}, still making a point about {variety}.",
    ])
  }
}

fn champions_result(round: Round, edit speaker: Voice) -> Text {
  others = round.lanes_using(round.packet.method).size - 1
  company = match others {
    0 => speaker.pick("alone", [
      "Nobody else swam that way.",
      "She had the method to herself.",
      "She was a school of one.",
    ])
    1 => "Just one other swam that way."
    else => "{others} others swam that way."
  }

  entries = round.season.diaries[round.winner].entries
  sunny = entries.count(entry => entry.caught() > 0)
  open = entries.count(entry => entry.caught() > 0 and entry.deed is :basked(at) and at.above == 0)
  second = round.runner_up()
  margin = round.packet.harvest - round.harvest(second)
  rival = round.growers[second].name
  result = if margin == 0 {
    "tied with {rival}, but had signed the register first"
  } else {
    "beat {rival} by {margin.with_noun("grain")}"
  }

  "{company} She had open sky for {open} of her {sunny} hours in the sun, and {result}."
}

fn upset_story(turn: Upset, edit notes: Footnotes, edit speaker: Voice) -> Text {
  leader = turn.passing.leader
  reign = "{leader} had led for {turn.days_in_front} days"
  hopes = speaker.pick("upset", [
    "An upset! {reign}, and had sat for her portrait.",
    "It was an upset. {reign}, and had a variety name picked out.",
    "An upset, too: {reign}, and was rehearsing her modesty.",
  ])

  day = turn.passing.day
  if turn.mishap is some(sighting) and sighting.entry.deed is :hurt(mishap, _) {
    blow = if mishap == :stung { "an anemone had a word" } else { "the sun cooked her" }
    return "{hopes} Then {blow} {notes.cite(sighting.note())}, and on day {day} she was passed "
      + "{notes.cite(turn.passing.note())}."
  }

  "{hopes} On day {day} she was simply outgrown {notes.cite(turn.passing.note())}."
}

fn revival_story(
  round: Round,
  revival: Revival,
  edit notes: Footnotes,
  edit speaker: Voice,
) -> Text {
  variety = round.packet.variety
  cited = notes.cite(revival.finest_hour.note())
  acclaim = speaker.pick("revival", [
    "Nobody has ever seen anything like {variety} {cited}.",
    "{variety} is hailed as a complete break with the past {cited}.",
    "The judges call {variety} the first new idea in years {cited}.",
  ])

  original = revival.original
  lapse = revival.lapse
  author = if original.champion == round.packet.champion {
    "she herself"
  } else {
    original.champion
  }

  "{acclaim} It is, word for word, {original.variety}, with which {author} won season "
    + "{original.number}. That was given up in season {lapse.last_swim.season} "
    + "{notes.cite(lapse.last_swim.note())}, and lay forgotten for {lapse.seasons} seasons."
}

fn new_grudge(
  motive: grudge.Motive,
  cause: event.Shading,
  cited: Str,
  edit speaker: Voice,
) -> Text {
  (holder, enemy, hours) = (cause.under, cause.over, cause.hours)
  speaker.pick(motive.name, match motive {
    :robbed => [
      "{holder} spent {hours} hours in the champion's shade {cited}, and did not applaud.",
      "{holder} maintains that {enemy} won by lying on her for {hours} hours {cited}. They are not speaking.",
    ]
    :betrayed => [
      "{holder} will not forget {enemy}, who bought her packet and then sat on her for {hours} hours {cited}.",
      "{holder} blames {enemy}, a paying customer: {hours} hours, right overhead {cited}.",
      "{holder} has sworn vengeance on {enemy}, a reader whose underside she studied for {hours} hours {cited}.",
      "{enemy} says that {hours} hours on top of {holder} {cited} was a tribute. {familiar(holder)} has made a note.",
    ]
    :avenged => [
      "{holder} considers the revenge excessive {cited}, and it is now a feud.",
      "{holder} has kept her own count {cited}, and it is now her turn.",
    ]
  })
}

fn grudge_story(news: Development, edit notes: Footnotes, edit speaker: Voice) -> Text {
  cause = news.grudge.cause
  (holder, enemy) = (cause.under, cause.over)
  cited = notes.cite(cause.note())
  score = "{news.grudge.hours_repaid.with_noun("hour")} of shade for {cause.hours}"
  match news.turn {
    :born => new_grudge(news.grudge.motive, cause, cited, edit speaker)
    :nursed => speaker.pick("nursed", [
      "{holder} now goes wherever {enemy} goes {cited}, and has returned {score}.",
      "{holder} keeps happening to be above {enemy} {cited}: so far, {score}.",
      "In the matter of {holder} against {enemy} {cited}, it stands at {score}.",
    ])
    :repaid(revenge) => {
      paid = "{score} {notes.cite(revenge.note())}"
      speaker.pick("repaid", [
        "{holder} is even with {enemy} {cited}, at {paid}.",
        "{holder} has paid back {enemy} {cited}, with {paid}, and feels ten days younger.",
        "{holder} closed her account with {enemy} {cited}: {paid}.",
      ])
    }
    :forgiven => "As champion, {holder} can afford to forgive {enemy} {cited}, and does so loudly."
    :dropped => "{holder} drops her grudge against {enemy} {cited}, on orders."
    :buried(name) if name == holder =>
      "{holder} has died, and took her grudge against {enemy} {cited} to the bottom."
    :buried(_) => "{enemy} has died, which {holder} regards as cheating {cited}."
  }
}

fn orders_story(round: Round, notice: Notice) -> Text {
  remark = match notice.status {
    :died(name) => return "Past all orders: {name} has died."
    :obeying => ""
    :waiting => " Her order waits while she defends her title."
    :on_borrowed_time => " She is living on borrowed time."
  }

  lane = notice.lane
  directions = round.season.diaries[lane].method.directions()
  place = ordinal(round.season.place_of(lane))
  unshaded = round.season.unshaded_harvest(lane).with_commas()
  "Under orders: {round.growers[lane].name}. {directions} She came {place} with "
    + "{round.harvest(lane).with_commas()} grains, and unshaded would have had {unshaded}.{remark}"
}

fn headline(round: Round, news: News, edit speaker: Voice) -> Text {
  craze = news.fad else return "The contest opens"
  variety = craze.packet.variety
  if news.revival is not none { return "A sensational novelty" }
  if craze.author_place == 1 { return "{round.packet.champion} again" }
  if news.upset is some(turn) { return "{turn.passing.leader} pipped" }
  if craze.verdict() != :collapsed { return "{round.packet.champion} takes the prize" }
  if not craze.shaded_one_another { return "{variety} crowded out" }
  if craze.sales() is :slow | :no_secret { return "{variety} goes dark" }
  speaker.pick("headline", [
    "The {variety} craze",
    "Too much {variety}",
    "{variety} goes dark",
    "The {variety} bubble",
  ])
}

pub fn typed(round: Round, news: News, edit speaker: Voice) -> Text {
  var notes = Footnotes()
  title = "Season {round.number}: {headline(round, news, edit speaker)}"
  var blocks: List<Text> = [layout.heading(title)]
  var lead: List<Text> = [weather(round, edit speaker)]
  if news.fad is some(craze) {
    lead.push(uptake(craze, edit speaker))
    lead.push(outcome(craze, edit notes, edit speaker))
    lead.push(authors_fate(craze, edit speaker))
  } else {
    lead.push(opening(round))
  }

  blocks.push(paragraph(lead.join(" ")))
  if news.fad is some(craze) and crowd_chart(round, craze) is some(drawn) { blocks.push(drawn) }
  story = champions_story(round, news, edit speaker)
  blocks.push(paragraph("{story} {champions_result(round, edit speaker)}"))
  if news.upset is some(turn) {
    blocks.push(paragraph(upset_story(turn, edit notes, edit speaker)))
  }

  if news.revival is some(revival) {
    blocks.push(paragraph(revival_story(round, revival, edit notes, edit speaker)))
  }

  gossip = news.grudges.map(each => grudge_story(each, edit notes, edit speaker))
  if not gossip.is_empty() { blocks.push(paragraph(gossip.join(" "))) }
  for notice in news.under_orders { blocks.push(paragraph(orders_story(round, notice))) }
  if not notes.is_empty() { blocks.push(notes.typed()) }
  blocks.join("\n")
}

test ordinal {
  1  => "1st"
  2  => "2nd"
  11 => "11th"
  13 => "13th"
  23 => "23rd"
  30 => "30th"
}
