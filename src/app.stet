// What each key does. This module knows nothing about the screen or the disk.
import extra/tui { Event }
import ./note { Direction, Note, Page }
import ./repairs { code_to_show }

pub type Mode =
  | editing
  | choosing(selected: Size)  // This is a position in the note's offers.
  | confirming_quit
  | confirming_overwrite(theirs: List<u8>)

// `notice` is shown until the next key. `saved` is the text as it was last loaded or saved.
pub type App {
  pub readonly note: Note,
  pub readonly mode: Mode = :editing,
  pub readonly notice: Text = "",
  pub readonly saved: Text,
  pub readonly has_save_failed: Bool = false,
}
  claim if @mode is :choosing(selected) { selected < @note.offers.size }

// What the caller has to do after a key.
pub type Request = carry_on | save(replacing: List<u8>) | save_and_quit | quit

// What a key asks for while the note is being edited, if it isn't one for the editor itself.
type Command = save | quit | choose_repair | go_to_problem(Direction)

table command_for(event: Event) -> Command? {
  :key(:char('s'), :ctrl)       => :save
  :key(:char('q' | 'c'), :ctrl) => :quit
  :key(:char('r'), :ctrl)       => :choose_repair
  :key(:tab, :plain)            => :go_to_problem(:forward)
  :key(:tab, :shift)            => :go_to_problem(:backward)
  else                          => none
}

pub fn App.new(take note: Note, notice: Str = "") -> App { App { saved: note.text, note, notice } }

pub fn App.is_modified(self) -> Bool { @note.text != @saved }

pub fn App.handle(edit self, event: Event, page: Page) -> Request {
  // The note never changes without a key or a paste.
  claim if event is not :key(_, _) | :paste(_) { @note.text == old @note.text }

  // While editing, a key makes only its own edit, and a command makes none. Nor does an answer.
  spec is_command = event is :key(:char('s' | 'r' | 'q' | 'c'), :ctrl)
  claim if old @mode is :editing and not is_command { (old @note).may_become(@note.text, event) }
  claim if is_command or old @mode is :confirming_quit | :confirming_overwrite(_) {
    @note.text == old @note.text
  }

  // The list of repairs opens only at Ctrl-R, and a repair is made only by Enter in that list.
  claim if @mode is :choosing(_) {
    old @mode is :choosing(_) or event is :key(:char('r'), :ctrl)
  }

  claim before Note.apply_repair(_, choice) {
    event is :key(:enter, :plain) and old @mode == :choosing(choice)
  }

  // Enter always makes the repair that's selected.
  claim if old @mode is :choosing(choice) and event is :key(:enter, :plain) {
    (old @note).is_repaired_in(@note.text, choice)
  }

  // Looking at the repairs changes nothing, even if there's only one.
  claim if @mode is :choosing(_)
      or (old @mode is :choosing(_) and event is not :key(:enter, :plain)) {
    @note.text == old @note.text
  }

  // Unsaved work is dropped, or a colleague's replaced, only in answer to a question about it.
  claim if result is :quit and @note.text != @saved {
    old @mode is :confirming_quit and event is :key(:char('d'), :ctrl)
  }

  claim if result is :save(replacing) and replacing != @saved.bytes {
    old @mode == :confirming_overwrite(replacing) and event is :key(:char('o'), :ctrl)
  }

  claim @saved == old @saved

  if event is not :key(_, _) | :paste(_) { return :carry_on }

  @notice.clear()
  match @mode {
    :editing => return @handle_editing(event, page)
    :choosing(selected) => @handle_choosing(event, selected)
    :confirming_quit | :confirming_overwrite(_) => return @handle_answer(event)
  }

  :carry_on
}

fn App.handle_editing(edit self, event: Event, page: Page) -> Request {
  require @mode is :editing

  match command_for(event) {
    none => @note.handle(event, page)
    some(:save) => return :save(copy @saved.bytes)
    some(:quit) if @is_modified() => @mode = :confirming_quit
    some(:quit) => return :quit
    some(:choose_repair) => @start_choosing()
    some(:go_to_problem(direction)) => @go_to_problem(direction)
  }

  :carry_on
}

fn App.go_to_problem(edit self, direction: Direction) {
  require @mode is :editing

  if not @note.go_to_problem(direction) { @notice = "There are no invalid or unknown codes." }
}

fn App.start_choosing(edit self) {
  if not @note.offers.is_empty() {
    @mode = :choosing(0)
  } else if @note.current_mark() is none {
    @notice = "The cursor isn't at a code. Tab goes to the next problem."
  } else {
    @notice = "There's no repair to offer for this code."
  }
}

// Digits don't choose a repair, since someone who is retyping the code would pick one by accident.
fn App.handle_choosing(edit self, event: Event, selected: Size) {
  require @mode == :choosing(selected)

  match event {
    :key(:up, :plain) if selected > 0 => @mode = :choosing(selected - 1)
    :key(:down, :plain) if selected + 1 < @note.offers.size => @mode = :choosing(selected + 1)
    :key(:enter, :plain) => {
      item = @note.offers[selected].item
      code = code_to_show(item, @note.code_to_repair().role)
      @notice = "Changed to {code}, {item.name}. ^Z undoes it."
      @mode = :editing
      @note.apply_repair(selected)
    }
    :key(:escape, _) | :key(:char('c' | 'q'), :ctrl) => @mode = :editing
    else => {}
  }
}

// The answers are Ctrl keys, so that someone who carries on typing can't give one by accident.
fn App.handle_answer(edit self, event: Event) -> Request {
  request: Request = match (@mode, event) {
    (:confirming_quit, :key(:char('s'), :ctrl)) => :save_and_quit
    (:confirming_quit, :key(:char('d'), :ctrl)) => :quit
    (:confirming_overwrite(theirs), :key(:char('o'), :ctrl)) => :save(theirs)
    (_, :key(:escape, _)) => :carry_on
    else => return :carry_on
  }

  @mode = :editing
  request
}

// Returns the text after some keys that there's no time to proofread. It leaves out the first that
// depends on the proofreader or asks a question, and the rest, since they might edit the wrong
// place.
pub fn App.text_after(self, events: [Event], page: Page) -> Text {
  if @mode is not :editing { return @note.text }

  var edits = List<Event>()
  for event in events {
    match command_for(event) {
      none => edits.push(event)
      some(:save) => {}
      some(:quit | :choose_repair | :go_to_problem(_)) => break
    }
  }

  @note.text_after(edits, page)
}

pub fn App.report_failed_key(edit self) {
  @notice = "A bug stopped the last change. Details are shown when you quit."
}

pub fn App.mark_saved(edit self) {
  @saved = @note.text
  @has_save_failed = false
  @notice = "Saved."
}

pub fn App.report_failed_save(edit self, reason: Str) {
  @has_save_failed = true
  @notice = "NOT SAVED: {reason}"
}

pub fn App.ask_to_overwrite(edit self, take theirs: List<u8>) {
  @has_save_failed = true
  @mode = :confirming_overwrite(theirs)
}
