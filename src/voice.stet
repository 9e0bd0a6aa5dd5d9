// Chooses among wordings. It has random numbers of its own, so rewording the chronicle never
// changes what happens in the lake.
import random

pub type Voice { rng: random.Rng, turns: Map<Text, Int> = Map() }

pub fn Voice.new(rng: random.Rng) -> Voice { Voice { rng } }

// Goes round a topic's wordings from a random start, so that none is repeated until all are used.
pub fn Voice.pick(edit self, topic: Str, wordings: [Text]) -> Text {
  require not wordings.is_empty()

  turn = (@turns.get(topic) else @rng.below(wordings.size)) % wordings.size
  @turns[topic] = turn + 1
  wordings[turn]
}

test "no wording comes twice before the rest have had a turn" (seed: Int) {
  var voice = Voice(random.new(seed))
  picked = List.filled_by(6, _ => voice.pick("topic", ["a", "b", "c"]))
  expect picked[..3].sorted().join("") == "abc"
  expect picked[..3] == picked[3..]
}
