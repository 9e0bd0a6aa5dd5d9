// A champion's seed packet. All that it says of her growing is read from her diary.
import ./diary { Diary }
import ./habits { Method }
import ./layout
import ./picture
import ./voice { Voice }

pub type Packet {
  pub readonly number: Int,
  pub readonly variety: Text,
  pub readonly champion: Text,
  pub readonly method: Method,
  pub readonly harvest: Int,
  stings: Int,
  scorchings: Int,
}

pub fn Packet.new(number: Int, variety: Str, champion: Str, diary: Diary) -> Packet {
  claim result.method == diary.method
  claim result.harvest == diary.entries.sum(entry => Int(entry.caught()))

  Packet {
    number,
    variety,
    champion,
    method: diary.method,
    harvest: diary.harvest,
    stings: diary.count_of(:stung),
    scorchings: diary.count_of(:scorched),
  }
}

fn times(count: Int) -> Text {
  match count {
    1 => "once"
    2 => "twice"
    else => "{count} times"
  }
}

fn Packet.boast(self, edit speaker: Voice) -> Text {
  if @stings > 0 {
    return speaker.pick("stung", [
      "Stung {times(@stings)}, and I would call it bracing.",
      "The anemones had me {times(@stings)}. I had the season.",
      "Stung only {times(@stings)}, and never anywhere that shows.",
    ])
  }

  if @scorchings > 0 {
    return speaker.pick("scorched", [
      "Scorched {times(@scorchings)}. One must suffer for sugar.",
      "I was scorched {times(@scorchings)}, and the color suits me.",
      "The sun floored me {times(@scorchings)}. Envy, I expect.",
    ])
  }

  speaker.pick("unhurt", [
    "Not a day lost. I hardly know how I do it.",
    "I have no brain, and I still thought of it first.",
    "Never stung, never scorched, never modest.",
    "My algae would follow me anywhere.",
    "Some call it luck. They are mostly water.",
    "I could not have done it without me.",
  ])
}

const fanfares: List<Text> = [
  "*** NEW! *** SENSATIONAL NOVELTY! *** NEW! ***",
  "*** NEVER BEFORE OFFERED TO THE PUBLIC! ***",
  "*** NEW! THE DISCOVERY OF THE AGE! NEW! ***",
]

const small_print: List<Text> = [
  "Results obtained before this packet was printed.",
  "Sun not included.",
  "Keep in a warm, wet place. You have no choice.",
  "Guaranteed for as long as you tell nobody.",
  "Contains no seeds. The algae are already inside you.",
  "Fatal if planted below fifteen meters.",
  "The Company is not liable for other jellyfish.",
  "Complaints require a backbone.",
  "Turn counterclockwise for even browning.",
  "Every customer is assured of finishing first.",
  "Packed by weight. Contents are 95 percent water.",
  "Shade is an act of neighbor, and is not covered.",
  "Picture enlarged to show self-regard.",
]

// A border repeats `run` along the top and bottom, and takes the sides in turn.
table Border | run: Str | left: Str | right: Str {
  ripple     | "~-"     | "()"      | ")("
  stars      | "* "     | "**"      | "**"
  rope       | "=-"     | "||"      | "||"
  bubbles    | "oO"     | "Oo"      | "Oo"
  lattice    | "#:"     | ":#"      | ":#"
  shells     | "@."     | ".@"      | ".@"
}

fn Border.frame(self, lines: [Text]) -> Text {
  edge = "     " + @run.repeat(picture.width)[..picture.width + 6] + "\n"
  var framed = copy edge
  for at, line in lines {
    left = Char(@left[at % 2])
    right = Char(@right[at % 2])
    framed.add("     {left}  {line.pad_end(picture.width)}  {right}\n")
  }

  framed + edge
}

fn centered(text: Str) -> List<Text> {
  layout.wrap(text, picture.width).map(line => layout.center(line, picture.width))
}

// `original` is the forgotten packet that had the same directions, if there was one.
pub fn Packet.typed(self, original: Packet?, edit speaker: Voice) -> Text {
  issue = "Packet No. {@number}"
  var lines: List<Text> = ["MASTIGIAS SEED CO., PALAU".pad_end(picture.width - issue.size) + issue]
  lines.push("")
  if original is not none { lines.append(centered(speaker.pick("novelty", fanfares))) }
  lines.append(centered("-=  {@variety.upper_ascii()}  =-"))
  lines.append(centered("as grown by {@champion}"))
  lines.push("")
  lines.append(picture.draw(@method))
  lines.push("")
  lines.append(layout.wrap("DIRECTIONS: {@method.directions()}", picture.width))
  lines.push("YIELD: {@harvest.with_commas()} grains of sugar!")
  lines.push("")
  lines.append(centered("\"{@boast(edit speaker)}\""))
  disclaimer = if original is some(twin) {
    "Any resemblance to {twin.variety} is exact."
  } else {
    speaker.pick("small print", small_print)
  }

  lines.append(centered("({disclaimer})"))
  Border.all[@number % Border.all.size].frame(lines)
}
