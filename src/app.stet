// What each key does. This module knows nothing about the screen or the disk.
import extra/tui { Event }
import ./note { Direction, Note, Page }

// `notice` is shown until the next key.
pub type App { pub readonly note: Note, pub readonly notice: Text = "" }

// What the caller has to do after a key.
pub type Request = carry_on | quit

pub fn App.new(take note: Note) -> App { App { note } }

pub fn App.handle(edit self, event: Event, page: Page) -> Request {
  // The note never changes without a key or a paste.
  claim if event is not :key(_, _) | :paste(_) { @note.text == old @note.text }

  if event is not :key(_, _) | :paste(_) { return :carry_on }

  @notice.clear()
  @handle_editing(event, page)
}

fn App.handle_editing(edit self, event: Event, page: Page) -> Request {
  match event {
    :key(:char('q' | 'c'), :ctrl) => return :quit
    :key(:tab, :plain) => @go_to_problem(:forward)
    :key(:tab, :shift) => @go_to_problem(:backward)
    else => @note.handle(event, page)
  }

  :carry_on
}

fn App.go_to_problem(edit self, direction: Direction) {
  if not @note.go_to_problem(direction) { @notice = "There are no invalid or unknown codes." }
}
