// proofread DEPOT NOTE
//
// A note editor that checks the product and shelf codes in what's typed.
import cli
import io
import screen_io { ScreenIo }
import sockets
import system
import tasks
import terminal
import extra/term_ui as ui
import extra/tui { Event }
import ./app { App, Request }
import ./depot { Depot }
import ./depot_csv { InvalidFile }
import ./desk { Desk, DeskState, app_changed, key_came }
import ./note { Note, Page }
import ./note_file
import ./rescue
import ./view

// Edits a note, checks the stock codes in it, and suggests repairs for the bad ones.
data Options {
  depot: cli.File,  // the folder that has patterns.csv and stock.csv
  note: cli.File,   // the note to edit or create
}

Options is cli.Cli { depot as "DEPOT", note as "NOTE" }

// Nothing goes around the claims about keys, or around the check for a colleague's changes.
claim never uses Note.update except [App.handle]
claim never uses files except [io.read_text, note_file.save, rescue.keep, rescue.reminder]

// After a signal or a hangup, the waiting keys are handled as usual for this long, or until there's
// a gap in them. The rest then have `time_to_type` to be typed in without proofreading.
const time_to_catch_up = 1s
const key_gap = 50ms
const time_to_type = 2s

// How long the program has to finish after a signal such as SIGTERM. It covers those times, and two
// saves that have to wait for a colleague's.
const time_to_stop = 10s

type Failure { message: LogLine }

fn load_depot(folder: Path) -> Depot {
  patterns = depot_csv.parse_patterns(io.read_text("{folder}/patterns.csv")) catch InvalidFile(e) {
    fail Failure { message: "patterns.csv: {system.unquoted_line(e.message)}" }
  }

  depot_csv.parse_stock(patterns, io.read_text("{folder}/stock.csv")) catch InvalidFile(e) {
    fail Failure { message: "stock.csv: {system.unquoted_line(e.message)}" }
  }
}

fn save(edit app: App, path: Path, replacing: [u8]) {
  // A note counts as saved only once its whole text has been written.
  claim before App.mark_saved(_) {
    any note_file.save(_, text, _) returned _ { text == old app.note.text }
  }

  note_file.save(path, app.note.text, replacing) catch e {
    return match e {
      note_file.Changed(changed) => app.ask_to_overwrite(changed.contents)
      io.Error(reason) => app.report_failed_save("{reason}")
    }
  }

  app.mark_saved()
}

// Draws the app and puts the keys on the desk, until it's canceled or the terminal closes.
fn run_screen(screen: terminal.Screen, file_name: Str) {
  // Without the mouse, the terminal's own selection works, so codes can be copied out.
  options = ui.Options { uses_mouse: false, redraw_on: app_changed, frame_interval: 2ms }
  var no_state = ()
  with ScreenIo = screen.io() {
    _ = ui.run(
      edit no_state,
      options,
      (edit _draft, edit provider) => with ui.View = edit provider {
        show_and_read_keys(file_name)
      },
    )
  }
}

fn show_and_read_keys(file_name: Str) {
  // Keys that come together are read without a wait, which would hold up the other task.
  _ = tasks.yield_now()

  ui.intercept_keys(event => {
    if event is :key(:char('l'), :ctrl) { return false }  // The library redraws the screen.

    Desk.add_key(event)
    true
  })

  app = Desk.shown_app() else return
  page = view.show(app.value, file_name)

  // The keys that need the page may be read while a list of repairs still covers it.
  if app.mode is :editing { Desk.set_page(page) }
}

// Handles the keys on the desk until one quits, none comes for `patience`, or it's canceled.
fn handle_keys(edit app: Frozen<App>, path: Path, patience: Duration) -> ui.Ending {
  while key_came.wait_until(patience, () => Desk.first_key() is not none) {
    event = Desk.first_key() else panic("only this task takes keys")
    (next, request) = after_key(app, event, Desk.page()) else break
    app = next

    // A save that has begun is finished, so that the app knows what's in the file.
    is_done = tasks.uncanceled(forever, () => carry_out(request, edit app, path))
    Desk.finish_key(app)
    if is_done { return :quit }
  }

  :interrupted
}

// Returns none as soon as it's canceled, however long the key would take. A key that panics is
// undone.
fn after_key(app: Frozen<App>, event: Event, page: Page) -> (Frozen<App>, Request)? {
  if not tasks.yield_now() { return none }
  tasks.isolated_yielding(tasks.Limits {}, forever, () => {
    var next = copy app.value
    request = next.handle(event, page)
    (Frozen.of(next), request)
  }) catch tasks.StopReport(_) {
    if not tasks.may_wait() { return none }
    var same = copy app.value
    same.report_failed_key()
    (Frozen.of(same), Request.carry_on)
  }
}

// Returns whether to quit.
fn carry_out(request: Request, edit app: Frozen<App>, path: Path) -> Bool {
  replacing = match request {
    :carry_on => return false
    :quit => return true
    :save(expected) => copy expected
    :save_and_quit => copy app.saved.bytes
  }

  var saving = copy app.value
  save(edit saving, path, replacing)
  app = Frozen.of(saving)
  request is :save_and_quit and not app.is_modified()
}

// A note that couldn't be saved, and how to end the message about it.
data Unsaved { text: Text, about_copy: Text = "" }

fn edit_note(edit app: Frozen<App>, path: Path, file_name: Str) -> Unsaved? {
  if handle_keys(edit app, path, forever) is :quit { return unsaved_at_quit(app.value) }

  // After a signal or a hangup, there's nobody to ask. A second SIGINT would end the program.
  Desk.stop_showing()
  sockets.ignore_signals([:int], () => tasks.uncanceled(forever, () => {
    ending = tasks.limit_waits(time_to_catch_up, () => handle_keys(edit app, path, key_gap))
    if ending is :quit { return unsaved_at_quit(app.value) }

    text = with_waiting_keys(app)
    if text == app.saved { return none }
    note_file.save(path, text, app.saved) catch _ {
      return Unsaved { about_copy: keep_copy(text, file_name), text }
    }

    none
  }))
}

fn unsaved_at_quit(app: App) -> Unsaved? {
  if app.has_save_failed and app.is_modified() { Unsaved { text: app.note.text } } else { none }
}

// If the waiting keys take too long or panic, what came before them is still saved.
fn with_waiting_keys(app: Frozen<App>) -> Text {
  (events, page) = (Desk.waiting_keys(), Desk.page())
  tasks.isolated_yielding(
    tasks.Limits {},
    time_to_type,
    () => app.text_after(events, page),
  ) catch tasks.StopReport(_) {
    copy app.note.text
  }
}

fn run(options: Options) {
  path = options.note.path()
  file_name = copy options.note.text()
  depot = load_depot(options.depot.path())
  var app = Frozen.of(App(Note(depot, note_file.load(path)), rescue.reminder() else ""))
  var unsaved: Unsaved? = none
  finished = tasks.Notify.new()

  // The screen stays until the note is safe, since leaving it waits for the terminal, and ends the
  // program if the terminal has gone.
  (_, received) = terminal.full_screen(time_to_stop, screen => with Desk = DeskState(app) {
    tasks.cancel_when(
      () => {
        unsaved = edit_note(edit app, path, file_name)
        finished.wake_all()
      },
      () => tasks.uncanceled(forever, () => {
        tasks.cancel_on_wake(finished, () => run_screen(screen, file_name))
      }),
    )
  }) catch e {
    fail Failure { message: "can't use the terminal: {e}" }
  }

  // If a signal stopped the program, it exits by that signal once main has returned.
  if received is some(signal) { Signals.exit_with_signal(signal) }

  Unsaved { text, about_copy } = unsaved else return
  Console.print(text)
  fail Failure {
    message: "the note couldn't be saved, so it's printed above{system.unquoted_line(about_copy)}",
  }
}

// Returns how to end the message about the unsaved note.
fn keep_copy(text: Str, file_name: Str) -> Text {
  path = rescue.keep(text, file_name) catch e { return ", and no copy could be kept: {e}" }
  ", and kept in {path.display()}"
}

fn main() -> u8 {
  options = cli.read<Options>("proofread") catch e { return cli.report(e) }
  run(options) catch e {
    return match e {
      Failure(failure) => io.report(1, "proofread: {failure.message}")
      io.Error(reason) => io.report(1, "proofread: {reason}")
    }
  }

  0
}
