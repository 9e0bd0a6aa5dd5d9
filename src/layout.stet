// Sets words on the page. All of the chronicle is ASCII, so a byte is a column.
import unicode/wrapping

pub const page_width = 72

pub fn wrap(text: Str, width: Int) -> List<Text> {
  wrapping.at_spaces(text, F64(width), word => F64(word.size))
}

// Pads the left side only.
pub fn center(text: Str, width: Int) -> Text {
  require text.size <= width

  " ".repeat((width - text.size) / 2) + text
}

pub fn heading(title: Str) -> Text { "{title.upper_ascii()}\n{"-".repeat(title.size)}\n" }

// A citation stays on the line of the word before it. Lines break at any space, so the one before a
// citation is swapped for an underscore while they're wrapped. No wording has a "_[" of its own.
pub fn paragraph(text: Str) -> Text {
  wrap(text.replace(" [", "_["), page_width).join("\n").replace("_[", " [") + "\n"
}

// Collects the events that a report cites, to print as its footnotes.
pub type Footnotes { notes: List<Text> = [] }

pub fn Footnotes.new() -> Footnotes { Footnotes {} }

pub fn Footnotes.is_empty(self) -> Bool { @notes.is_empty() }

pub fn Footnotes.cite(edit self, note: Str) -> Text {
  @notes.push_unique(note)
  "[{1 + (@notes.find_where(each => each == note) else panic("it was just added"))}]"
}

pub fn Footnotes.typed(self) -> Text {
  var text = ""
  for at, note in @notes {
    for row, line in wrap(note, page_width - 6) {
      text.add((if row == 0 { "[{at + 1}] " } else { "" }).pad_start(6) + line + "\n")
    }
  }

  text
}

expect wrap("one two three", 7).join("|") == "one two|three"
expect center("ab", 6) == "  ab"
expect heading("Season 1") == "SEASON 1\n--------\n"

test "a citation takes the word before it to the next line" {
  start = "x".repeat(page_width - " snug".size)
  expect paragraph("{start} snug again") == "{start} snug\nagain\n"
  expect paragraph("{start} snug [1].") == "{start}\nsnug [1].\n"
}

test "an event that's cited twice has one footnote" {
  var notes = Footnotes {}
  expect ["a", "b", "a"].map(note => notes.cite(note)).join("") == "[1][2][1]"
  expect notes.typed() == "  [1] a\n  [2] b\n"
}
