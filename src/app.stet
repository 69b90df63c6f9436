// What each key does. This module knows nothing about the screen or the disk.
import extra/tui { Event }
import ./note { Direction, Note, Page }

// `selected` is a position in the note's offers.
pub type Mode = editing | choosing(selected: Size)

// `notice` is shown until the next key.
pub type App {
  pub readonly note: Note,
  pub readonly mode: Mode = :editing,
  pub readonly notice: Text = "",
}
  claim if @mode is :choosing(selected) { selected < @note.offers.size }

// What the caller has to do after a key.
pub type Request = carry_on | quit

pub fn App.new(take note: Note) -> App { App { note } }

pub fn App.handle(edit self, event: Event, page: Page) -> Request {
  // The note never changes without a key or a paste.
  claim if event is not :key(_, _) | :paste(_) { @note.text == old @note.text }

  // The list of repairs opens only at Ctrl-R, and a repair is made only by Enter in that list.
  claim if @mode is :choosing(_) {
    old @mode is :choosing(_) or event is :key(:char('r'), :ctrl)
  }

  claim before Note.apply_repair(_, choice) {
    event is :key(:enter, :plain) and old @mode == :choosing(choice)
  }

  // Looking at the repairs changes nothing, even if there's only one.
  claim if @mode is :choosing(_)
      or (old @mode is :choosing(_) and event is not :key(:enter, :plain)) {
    @note.text == old @note.text
  }

  if event is not :key(_, _) | :paste(_) { return :carry_on }

  @notice.clear()
  match @mode {
    :editing => return @handle_editing(event, page)
    :choosing(selected) => @handle_choosing(event, selected)
  }

  :carry_on
}

fn App.handle_editing(edit self, event: Event, page: Page) -> Request {
  require @mode is :editing

  match event {
    :key(:char('q' | 'c'), :ctrl) => return :quit
    :key(:char('r'), :ctrl) => @start_choosing()
    :key(:tab, :plain) => @go_to_problem(:forward)
    :key(:tab, :shift) => @go_to_problem(:backward)
    else => @note.handle(event, page)
  }

  :carry_on
}

fn App.go_to_problem(edit self, direction: Direction) {
  require @mode is :editing

  if not @note.go_to_problem(direction) { @notice = "There are no invalid or unknown codes." }
}

fn App.start_choosing(edit self) {
  if not @note.offers.is_empty() {
    @mode = :choosing(0)
  } else if @note.current() is none {
    @notice = "The cursor isn't at a code. Tab goes to the next problem."
  } else {
    @notice = "There's no repair to offer for this code."
  }
}

// Digits don't choose a repair, since someone who is retyping the code would pick one by accident.
fn App.handle_choosing(edit self, event: Event, selected: Size) {
  require @mode == :choosing(selected)

  match event {
    :key(:up, :plain) if selected > 0 => @mode = :choosing(selected - 1)
    :key(:down, :plain) if selected + 1 < @note.offers.size => @mode = :choosing(selected + 1)
    :key(:enter, :plain) => {
      item = @note.offers[selected].item
      @notice = "Changed to {item.formatted_code()}, {item.name}. ^Z undoes it."
      @mode = :editing
      @note.apply_repair(selected)
    }
    :key(:escape, _) | :key(:char('c' | 'q'), :ctrl) => @mode = :editing
    else => {}
  }
}
