// Draws the screen, and reads back what's on it.
import extra/term_ui as ui
import extra/tui { Frame, Style }
import ./app { App }
import ./helpers { demo_depot }
import ./note { Note }
import ./status { Status }
import ./view

// Opens a note with this text, types the keys, and returns the screen.
pub fn frame_after(text: Str, keys: Str = "", size: (Int, Int) = (80, 24)) -> Frame {
  var app = App(Note(demo_depot(), text))
  render(edit app, keys, size)
}

pub fn render(edit app: App, keys: Str, size: (Int, Int)) -> Frame {
  var session = ui.Session.new(size)
  session.send_keys(keys)
  session.render((edit provider) => with ui.View = edit provider {
    page = view.show(app, "fault.txt")
    ui.intercept_keys(event => app.handle(event, page) is :carry_on)
  })
}

// The rows of two panels. `current` is the row of `list` that's pointed at.
pub data Panels { list: List<Text>, current: Size?, details: List<Text> }

// The screen has to be 80 by 24.
pub fn panels(frame: Frame) -> Panels {
  lines = frame.text().lines().map(line => copy line)
  list = rows_of_panel(lines[1..12], 3)
  Panels {
    current: list.find_where(row => row.starts_with("› ")),
    list: list.map(row => copy row.trim_prefix("› ")),
    details: rows_of_panel(lines[14..22], 1),
  }
}

// Returns what follows that many borders on each line, without any blank rows at the end.
fn rows_of_panel(lines: [Text], borders: Size) -> List<Text> {
  var rows = lines.map(line => copy line.split_text("│")[borders].trim())
  while rows.last() == "" { _ = rows.pop() }
  rows
}

fn pieces_where(frame: Frame, is_wanted: fn(Style) -> Bool) -> List<Text> {
  frame.runs().flat_map(row => row.filter(run => is_wanted(run.style))).map(run => run.text)
}

// Returns the pieces of the note that are drawn in this status's style.
pub fn pieces_marked(frame: Frame, status: Status) -> List<Text> {
  pieces = pieces_where(frame, style => style == status.style)
  pieces.filter(text => not text.starts_with(status.mark))
}

// Returns the pieces of the repairs that are picked out as changes.
pub fn changes_shown(frame: Frame) -> List<Text> {
  pieces_where(frame, style => style.color is :cyan)
}

// Returns the selected name, without its spaces, since those may have become line breaks.
pub fn highlighted(frame: Frame) -> Text {
  pieces_where(frame, style => style == Style { reverse: true }).join("").replace(" ", "")
}
