// The typed picture on a packet. It shows the lake from the south, with the champion where her
// method puts her at one o'clock, the way that she came, and the sun at her time of day.
import ./habits { Method }
import ./lake { Patch }

pub const width = 55

type Canvas { rows: List<List<u8>> }

// Spaces in the figure leave what's behind them.
fn Canvas.stamp(edit self, middle: Int, top: Int, figure: [Text]) {
  for down, line in figure {
    for across, mark in line.bytes {
      if mark != ' ' { @rows[top + down][middle - line.size / 2 + across] = mark }
    }
  }
}

fn column_of(patch: Patch) -> Int { 7 + 5 * Int(patch) }

pub fn draw(method: Method) -> List<Text> {
  var canvas = Canvas { rows: List.filled(9, List.filled(width, u8(' '))) }
  canvas.stamp(width / 2, 2, ["~".repeat(width)])
  for shore in [2, width - 3] { canvas.stamp(shore, 0, [" &&& ", "&&&&&", `/|||\`]) }
  match method.rising {
    :early => canvas.stamp(41, 1, [`\ _|_ /`, ` (___) `])
    :steady => canvas.stamp(27, 0, [`\ | /`, "--(_)--"])
    :late => canvas.stamp(12, 0, [`\ | /  z`, "--(_)--z "])
  }

  for patch in Patch.all {
    if patch.has_anemones { canvas.stamp(column_of(patch), 8, [`\\Y//`]) }
  }

  here = column_of(method.station(13))
  earlier = column_of(method.station(10))
  top = if method.depth == :surface { 3 } else { 4 }
  for column in min(here, earlier)..=max(here, earlier) by 2 {
    if (column - here).abs() > 5 {
      canvas.stamp(column, top + 1, [if here < earlier { "<" } else { ">" }])
    }
  }

  face: Text = if method.nerve == :bold { `/ ^ _ ^ \` } else { `/ o . o \` }
  canvas.stamp(here, top, [`.-"""-.`, face, `'-.___.-'`, ") ( ) ("])
  canvas.rows.map(row => row.utf8_lossy())
}
