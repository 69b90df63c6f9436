// The screen. It only reads the state, so drawing can't change the note.
import extra/term_ui as ui
import extra/tui { Run, Style }
import ./app { App }
import ./code_view { code_list, details_at_cursor, repair_choices, rows_to_choose, tally }
import ./note { Page }
import ./note_view { draw_note }

// The details panel takes a share of the screen, but always has room to show one repair.
const details_percent = 45
const min_details_rows = 6
const max_details_rows = 14

// A panel's border takes this many rows, and as many columns.
const border = 2

// Returns the room that the note was given.
pub fn show(app: App, file_name: Str) -> Page {
  var page = Page { columns: 0, rows: 0 }
  ui.with_size((columns, rows) => {
    height = details_height(app, columns, rows)
    if height != rows or app.mode is not :choosing(_) {
      ui.row(height: :fill, () => {
        page = note_panel(app, file_name)
        codes_panel(app)
      })
    }

    details_panel(app, columns, height)
  })

  status_line(app)
  page
}

// While a repair is being chosen, the panel grows as far as it must to show the item's whole name.
fn details_height(app: App, columns: Size, rows: Size) -> Size {
  usual = (rows * details_percent / 100).clamp(min_details_rows, max_details_rows)
  :choosing(selected) = app.mode else return usual
  wanted = max(usual, rows_to_choose(app.note, selected, max(columns - border, 0)) + border)

  // It takes the whole screen if nothing but a border would be left of the note.
  if wanted + border < rows { wanted } else { rows }
}

fn note_panel(app: App, file_name: Str) -> Page {
  var page = Page { columns: 0, rows: 0 }
  title = if app.is_modified() { "{file_name} (modified)" } else { "{file_name}" }
  ui.panel(title, width: :fill, () => ui.with_size((columns, rows) => {
    page = Page { columns, rows }
    ui.canvas((edit frame) => draw_note(app.note, edit frame))
  }))

  page
}

fn codes_panel(app: App) {
  ui.panel("Codes: {tally(app.note)}", width: :percent(40), () => {
    ui.with_size((_, rows) => code_list(app.note, rows))
  })
}

fn details_panel(app: App, columns: Size, rows: Size) {
  selected: Size? = if app.mode is :choosing(index) { index } else { none }
  title = if selected is none { "At the cursor" } else { "Choose a repair" }
  border_style = Style { color: if selected is none { :usual } else { :cyan } }
  ui.panel(
    title,
    height: :fixed(rows),
    border_style: border_style,
    () => if selected is some(index) {
      repair_choices(app.note, index)
    } else {
      details_at_cursor(app.note, columns - border)
    },
  )
}

fn status_line(app: App) {
  if not app.notice.is_empty() { return ui.text(" {app.notice}", style: Style { bold: true }) }
  match app.mode {
    :editing => key_help([
      ("Tab", "next problem"),
      ("^R", "repair"),
      ("^Z", "undo"),
      ("^S", "save"),
      ("^Q", "quit"),
    ])
    :choosing(_) => key_help([("↑↓", "select"), ("Enter", "repair"), ("Esc", "leave it as typed")])
    :confirming_quit => {
      question("This note has changes that aren't saved.")
      key_help([("^S", "save and quit"), ("^D", "discard them and quit"), ("Esc", "keep editing")])
    }
    :confirming_overwrite(_) => {
      question("NOT SAVED: someone else has changed this file.")
      key_help([("^O", "overwrite their version"), ("Esc", "keep editing")])
    }
  }
}

fn question(text: Str) {
  ui.text(" {text}", style: Style { color: :magenta, bold: true })
}

fn key_help(keys: [(Str, Str)]) {
  var runs = List<Run>()
  for (key, action) in keys {
    runs.push(Run { text: " {key} ", style: Style { bold: true } })
    runs.push(Run { text: "{action}  ", style: Style { dim: true } })
  }

  ui.styled_text(runs)
}
