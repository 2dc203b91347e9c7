// Draws the river in text. Each stream has a line of its own, which flows from right to left, and
// below it a line of captions.
import ./river { Ground, River, SiteId, Stream, mouth }

// A cell is a column for a fork, one for a pin, a framed label and a stretch of water.
const cell_width = 7

pub const legend = "Water runs left.  (A1) slow bend   [A1] ledge   ~A1~ rapids   A1 gravel bar"

fn framed(label: Str, ground: Ground) -> Text {
  match ground {
    :rapids => "~{label}~"
    :bar => " {label} "
    :ledge => "[{label}]"
    :bend => "({label})"
  }
}

// What's shown at a site. There's room for six characters of caption.
pub data Marks { pin: Char?, caption: Text }

pub fn draw(river: River, marks_at: fn(SiteId) -> Marks) -> Text {
  streams = top_to_bottom(river)
  rows =
    river.sites.map(site => 2 * (streams.find(site.stream) else panic("each stream has a row")))
  var canvas = Canvas { rows: List.filled(2 * streams.size, List<Char>()) }
  for id, site in river.sites {
    row = rows[id]
    column = site.distance * cell_width
    marks = marks_at(id)
    onward = if river.above(id).is_empty() { " {site.stream.title}" } else { "─" }
    canvas.write(row, column, "─{marks.pin else '─'}{framed(site.label(), site.ground)}{onward}")
    canvas.write(row + 1, column + 1, marks.caption)
    if site.below is some(fork) and rows[fork] != row { canvas.join(row, rows[fork], column) }
  }

  canvas.text()
}

// Creeks take turns above and below the main stem, and a gulch is on the far side of its creek.
// Each goes right beside its parent, which pushes outward the ones that join further downstream, so
// no lines cross.
fn top_to_bottom(river: River) -> List<Stream> {
  stem = river.sites[mouth].stream
  var streams: List<Stream> = [stem], is_on_top = false
  for site in river.sites.filter(site => site.number == 1) {
    parent = river.sites[site.below else continue].stream
    if parent == stem { is_on_top = not is_on_top }
    at = streams.find(parent) else panic("a stream comes after the one that it joins")
    streams.insert(if is_on_top { at } else { at + 1 }, site.stream)
  }

  streams
}

type Canvas { rows: List<List<Char>> }

fn Canvas.write(edit self, row: Int, column: Int, text: Str) {
  chars = text.char_list()
  @rows[row].grow_to(column + chars.size, ' ')
  for at, char in chars { @rows[row][column + at] = char }
}

fn Canvas.join(edit self, branch: Int, parent: Int, column: Int) {
  @write(branch, column, if branch < parent { "╭" } else { "╰" })
  @write(parent, column, if branch < parent { "┴" } else { "┬" })
  for row in min(branch, parent) + 1..max(branch, parent) { @write(row, column, "│") }
}

fn Canvas.text(self) -> Text {
  var text = ""
  for row in @rows {
    line = row.map(char => "{char}").join("")
    text.add("{line.trim_end()}\n")
  }

  text.trim_end()
}
