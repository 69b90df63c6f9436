// A note that's being edited, and what the proofreader makes of it.
import extra/tui { Editor, Event }
import ./code { layout_of, spelled_by }
import ./depot { Depot }
import ./finder { Finding }
import ./marks { Mark }
import ./markup { Markup }
import ./repairs { Repair, are_for_code, code_to_write, is_sound, rank_repairs, rewrite }

// `text` is the editor's text in one piece. `offers` are the repairs for the code at the cursor.
// The whole note is copied for each key, so the large parts are shared.
pub type Note {
  pub readonly depot: Frozen<Depot>,
  editor: Editor,
  pub readonly text: Text,
  pub readonly markup: Markup,
  pub readonly offers: List<Repair> = [],
}
  claim @editor.is_valid() and @text.bytes == @editor.contents()

  // What's said about each code is true of the text as it is now.
  claim @markup.describes(@depot.value, @text)

  // Every offered repair passes its check and is in the stock list.
  claim every repair in @offers { is_sound(repair, @depot.value) }

  // The offers are for the code at the cursor, and never left over from another.
  claim if @markup.position_at(@editor.before_cursor.size) is some(index) {
    are_for_code(@offers, @depot.value, @markup.findings.value, index)
  } else {
    @offers.is_empty()
  }

// How much of the note the screen has room for.
pub data Page { columns: Size, rows: Size }

// The cursor starts at the end.
pub fn Note.new(take depot: Depot, text: Str) -> Note {
  claim result.text == text and identical(result.depot.value, old depot)

  markup = Markup(depot, text)
  offers = offers_at(depot, markup, text.size)
  Note { depot: Frozen.of(depot), editor: Editor.with_text(text, []), text, markup, offers }
}

pub fn Note.cursor(self) -> Size { @editor.before_cursor.size }

pub fn Note.findings(self) -> [Finding] { @markup.findings.value }

pub fn Note.marks(self) -> [Mark] { @markup.marks.value }

pub fn Note.current_mark(self) -> Mark? { @markup.mark_at(@cursor()) }

// Returns the position in `findings` of the code or product at the cursor.
pub fn Note.current(self) -> Size? { @markup.position_at(@cursor()) }

pub fn Note.code_to_repair(self) -> read Finding {
  @findings()[@current() else panic("repairs are only offered for a code")]
}

// Types, deletes or moves the cursor.
pub fn Note.handle(edit self, event: Event, page: Page) {
  claim (old self).may_become(@text, event)

  @update((edit editor) => apply_event(edit editor, event, page))
}

// Returns the text that `handle` would leave after these keys, without proofreading any of them.
pub fn Note.text_after(self, events: [Event], page: Page) -> Text {
  var editor = copy @editor
  for event in events { apply_event(edit editor, event, page) }
  editor.text()
}

pub spec fn Note.may_become(self, edited: [u8], event: Event) -> Bool {
  is_edit_for(event, @editor, edited)
}

// What a key may do to the text. Each makes its own edit, so nothing is corrected along the way.
spec fn is_edit_for(event: Event, editor: Editor, edited: [u8]) -> Bool {
  (text, cursor) = (editor.contents(), editor.before_cursor.size)
  match event {
    // The library specifies these: a character or a paste goes in, or one character comes out.
    :key(:char(_) | :backspace | :delete, :plain) | :paste(_) => {
      (from, to, added) = editor.splice_for(event) else return false
      edited == text[..from] + added + text[to..]
    }
    :key(:enter, :plain) => edited == text[..cursor] + ['\n'] + text[cursor..]
    :key(:char(_) | :enter | :backspace | :delete, _) =>
      edited == after_shortcut(editor, event).bytes
    else => edited == text
  }
}

// What an editor with no proofreader would hold after undo, redo or a key such as Ctrl-W.
fn after_shortcut(take editor: Editor, event: Event) -> Text {
  _ = match event {
    :key(:char('z'), :ctrl) => editor.undo()
    :key(:char('y'), :ctrl) => editor.redo()
    else => editor.handle_event(event)
  }

  editor.text()
}

fn apply_event(edit editor: Editor, event: Event, page: Page) {
  proved require editor.is_valid()
  claim editor.is_valid()
  claim is_edit_for(event, old editor, editor.contents())

  match event {
    // The editor ignores a plain Enter, and drops a pasted LF that follows a pasted CR.
    :key(:enter, :plain) => _ = editor.handle_event(:key(:enter, :shift))
    :key(:char('z'), :ctrl) => _ = editor.undo()
    :key(:char('y'), :ctrl) => _ = editor.redo()
    :key(:up, :plain) => move_rows(edit editor, -1, page)
    :key(:down, :plain) => move_rows(edit editor, 1, page)
    :key(:page_up, :plain) => move_rows(edit editor, -page.rows, page)
    :key(:page_down, :plain) => move_rows(edit editor, page.rows, page)
    :key(:home, :ctrl) => editor.set_cursor(0)
    :key(:end, :ctrl) => editor.set_cursor(editor.before_cursor.size + editor.after_cursor.size)
    else => _ = editor.handle_event(event)
  }
}

fn move_rows(edit editor: Editor, rows: Int, page: Page) {
  claim editor.contents() == (old editor).contents()
  claim if (old editor).is_valid() { editor.is_valid() }

  for _ in 0..rows.abs() {
    if not editor.move_by_row(rows > 0, page.columns) { return }
  }
}

pub type Direction = forward | backward

// Moves to the nearest invalid or unknown code, or impossible date, going on past either end of the
// note. Returns false if there's none.
pub fn Note.go_to_problem(edit self, direction: Direction) -> Bool {
  claim @text == old @text

  problems = @marks().filter(mark => mark.status is not :stocked)
  nearest = match direction {
    :forward => problems.first_where(problem => problem.start > @cursor()) else problems.first()
    :backward => problems.last_where(problem => problem.is_before(@cursor())) else problems.last()
  }

  start = nearest?.start else return false
  @update((edit editor) => editor.set_cursor(start))
  true
}

// Replaces the code at the cursor with one of the offers, as an undo step of its own.
pub fn Note.apply_repair(edit self, choice: Size) {
  require choice < @offers.size
  claim (old self).is_repaired_in(@text, choice)

  finding = @code_to_repair()
  prove finding.role is :product or finder.is_truthful(finding, @depot.value, @text)
  repaired = rewrite(@text[finding.start..finding.end], @offers[choice].item, finding.role)
  (before, after) = (@text[..finding.start] + repaired, copy @text[finding.end..])
  @update((edit editor) => set_text(edit editor, before, after))
  prove @text.bytes == before.bytes + after.bytes
}

// The library doesn't claim this itself.
fn set_text(edit editor: Editor, before_cursor: Str, after_cursor: Str) {
  claim editor.contents() == before_cursor.bytes + after_cursor.bytes

  editor.set_text(before_cursor, after_cursor)
}

// `edited` has the chosen code in place of the one at the cursor, with the same dividers, and is
// the same as this note on either side of it.
pub spec fn Note.is_repaired_in(self, edited: [u8], choice: Int) -> Bool {
  offer = @offers.get(choice) else return false
  index = @current() else return false
  finding = @markup.findings[index]
  text = @text.bytes
  end = finding.end + edited.size - text.size
  finding.start <= end
    and edited[..finding.start] == text[..finding.start]
    and edited[end..] == text[finding.end..]
    and spelled_by(edited[finding.start..end]) == code_to_write(offer.item, finding.role).bytes
    and layout_of(edited[finding.start..end]) == layout_of(text[finding.start..finding.end])
}

// Changes the editor, and then proofreads what it holds.
fn Note.update(edit self, change: fn(edit Editor)) {
  change(edit @editor)
  text = @editor.text()
  if text != @text {
    @markup = @markup.after_edit(@depot.value, @text, text)
    @text = text
  }

  @offers = offers_at(@depot.value, @markup, @editor.before_cursor.size)
}

// The nearby words come from the prose, so that a label's "(10)" isn't taken for a size.
fn offers_at(depot: Depot, markup: Markup, cursor: Size) -> List<Repair> {
  claim every repair in result { is_sound(repair, depot) }
  claim if markup.position_at(cursor) is some(index) {
    are_for_code(result, depot, markup.findings.value, index)
  } else {
    result.is_empty()
  }

  index = markup.position_at(cursor) else return []
  rank_repairs(depot, markup.prose.value, markup.findings.value, index)
}
