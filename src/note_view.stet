// Draws the note's text, with its codes highlighted.
import extra/tui { Editor, Frame, StyledRange }
import ./note { Note }
import ./scrolling { window_around }

// A long note scrolls to keep the cursor in the middle, so both sides of a code can be read.
pub fn draw_note(note: Note, edit frame: Frame) {
  // Only the lines that could be on the screen are laid out. An editor does that, so that the rows
  // are the ones that Up and Down move through.
  (start, end) = lines_around(note.text, note.cursor(), frame.rows)
  var excerpt = Editor.with_text(note.text[start..end], [])
  excerpt.set_cursor(note.cursor() - start)
  (rows, (column, row)) =
    excerpt.visible_rows(frame.columns, end - start + 1, highlights(note, start, end))

  (top, bottom) = window_around(row, rows.size, frame.rows)
  for at, runs in rows[top..bottom] { frame.put_row(0, at, runs) }
  frame.cursor = (column, row - top)
}

// Returns the byte range of the cursor's line, with at least `count` lines on each side if it has
// them.
fn lines_around(text: [u8], cursor: Size, count: Size) -> (Size, Size) {
  var start = cursor, end = cursor
  for _ in 0..=count {
    if start > 0 {
      start = text[..start - 1].find_last('\n').map(at => at + 1) else 0
    }

    if end < text.size { end += 1 + text[end + 1..].find_or_end('\n') }
  }

  (start, end)
}

// The ranges are counted from `start`.
fn highlights(note: Note, start: Size, end: Size) -> List<StyledRange> {
  note.marks().filter_map(mark => {
    if mark.end <= start or mark.start >= end { return none }
    StyledRange {
      start: max(mark.start, start) - start,
      end: min(mark.end, end) - start,
      style: mark.status.style,
    }
  })
}
