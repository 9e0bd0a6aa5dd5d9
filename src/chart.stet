// A cross-section of the lake in one hour, with everyone who is basking stacked where she lies.
import ./contest { Round }
import ./habits { Method }
import ./lake { Patch }

const per_row = 5
const cell = per_row + 2

// In the order of the key.
table Mark | symbol: Char | meaning: Str {
  follower | 'O'          | "the fad"
  champion | '@'          | "this season's champion"
  other    | '.'          | "others"
}

// The marks of the growers in a patch, from the top down.
fn stack(round: Round, at: Int, patch: Patch, fashion: Method) -> Text {
  var marks = List<(Int, Char)>()
  for lane, diary in round.season.diaries {
    :basked(basking) = diary.entries[at].deed else continue
    mark: Mark = if lane == round.winner {
      :champion
    } else if diary.method == fashion {
      :follower
    } else {
      :other
    }

    if basking.patch == patch { marks.push((basking.above, mark.symbol)) }
  }

  var text = ""
  for (_, mark) in marks.sorted_by(each => each.0) { text.push_char(mark) }
  text
}

// `at` is a position in the diaries. Those who swim by `fashion` are marked apart from the rest.
pub fn draw(round: Round, at: Int, fashion: Method) -> Text {
  stacks = Patch.all.map(patch => stack(round, at, patch, fashion))
  var text = "  W {"~".repeat(cell * stacks.size)} E\n", done = 0
  while stacks.any(marks => marks.size > done) {
    var row = "     "
    for marks in stacks {
      rest = if marks.size > done { marks[done..] } else { "" }
      row.add(rest.first_bytes(per_row).pad_end(cell))
    }

    text.add("{row.trim_end()}\n")
    done += per_row
  }

  text
}

// Names the marks that a drawn chart shows.
pub fn key(drawn: Str) -> Text {
  shown = Mark.all.filter(mark => drawn.chars.has(mark.symbol))
  shown.map(mark => "{mark.symbol} {mark.meaning}").join("   ")
}
