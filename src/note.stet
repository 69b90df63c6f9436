// A note that's being edited, and what the proofreader makes of it.
import extra/tui { Editor, Event }
import ./depot { Depot }
import ./finder { Finding, are_in_order, find_after_edit, find_codes, is_truthful }
import ./repairs { Repair, is_sound, rank_repairs, rewrite }

// `text` is the editor's text in one piece. `offers` are the repairs for the code at the cursor.
// The whole note is copied for each key, so the large parts are shared.
pub type Note {
  pub readonly depot: Frozen<Depot>,
  editor: Editor,
  pub readonly text: Text,
  pub readonly findings: Frozen<List<Finding>>,
  pub readonly offers: List<Repair> = [],
}
  // What's said about each code is true of the text as it is now.
  claim every finding in @findings.value { is_truthful(finding, @depot.value, @text) }
  claim are_in_order(@findings.value)

  // Every offered repair passes its check and is in the stock list.
  claim every repair in @offers { is_sound(repair, @depot.value) }

// How much of the note the screen has room for.
pub data Page { columns: Size, rows: Size }

// The cursor starts at the end.
pub fn Note.new(take depot: Depot, text: Str) -> Note {
  findings = Frozen.of(find_codes(depot, text))
  var note = Note { depot: Frozen.of(depot), editor: Editor.with_text(text, []), text, findings }
  note.proofread()
  note
}

pub fn Note.cursor(self) -> Size { @editor.before_cursor.size }

// Returns the position in `findings` of the code that the cursor is in, or just after.
pub fn Note.current(self) -> Size? {
  @findings.find_where(finding => finding.start <= @cursor() <= finding.end)
}

// Types, deletes or moves the cursor.
pub fn Note.handle(edit self, event: Event, page: Page) {
  match event {
    :key(:enter, :plain) => _ = @editor.handle_event(:paste("\n"))
    :key(:char('z'), :ctrl) => _ = @editor.undo()
    :key(:char('y'), :ctrl) => _ = @editor.redo()
    :key(:up, :plain) => move_rows(edit @editor, -1, page)
    :key(:down, :plain) => move_rows(edit @editor, 1, page)
    :key(:page_up, :plain) => move_rows(edit @editor, -page.rows, page)
    :key(:page_down, :plain) => move_rows(edit @editor, page.rows, page)
    :key(:home, :ctrl) => @editor.set_cursor(0)
    :key(:end, :ctrl) => @editor.set_cursor(@text.size)
    else => _ = @editor.handle_event(event)
  }

  @proofread()
}

fn move_rows(edit editor: Editor, rows: Int, page: Page) {
  for _ in 0..rows.abs() {
    if not editor.move_by_row(rows > 0, page.columns) { return }
  }
}

pub type Direction = forward | backward

// Moves to the nearest code that isn't stocked, going on past either end of the note. Returns false
// if there's none.
pub fn Note.go_to_problem(edit self, direction: Direction) -> Bool {
  problems = @findings.filter(finding => finding.verdict is not :stocked(_))
  nearest = match direction {
    :forward => problems.first_where(problem => problem.start > @cursor()) else problems.first()
    :backward => problems.last_where(problem => problem.end < @cursor()) else problems.last()
  }

  @editor.set_cursor(nearest?.start else return false)
  @proofread()
  true
}

// Replaces the code at the cursor with one of the offers, as an undo step of its own.
pub fn Note.apply_repair(edit self, choice: Size) {
  require choice < @offers.size

  finding = @findings[@current() else panic("repairs are only offered for a code")]
  repaired = rewrite(@text[finding.start..finding.end], @offers[choice].item.code)
  @editor.set_text(@text[..finding.start] + repaired, @text[finding.end..])
  @proofread()
}

// Catches up with the editor.
fn Note.proofread(edit self) {
  text = @editor.text()
  if text != @text {
    @findings = Frozen.of(find_after_edit(@depot.value, @text, @findings.value, text))
    @text = text
  }

  @offers = if @current() is some(index) {
    rank_repairs(@depot.value, @text, @findings.value, index)
  } else {
    []
  }
}
