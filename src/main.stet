// proofread DEPOT NOTE
//
// A note editor that checks the product and shelf codes in what's typed.
import cli
import io
import screen_io { ScreenIo }
import system
import terminal
import extra/term_ui as ui
import ./app { App }
import ./depot { Depot }
import ./depot_csv { InvalidFile }
import ./note { Note }
import ./note_file
import ./rescue
import ./view

// Edits a note, checks the stock codes in it, and suggests repairs for the bad ones.
data Options {
  depot: cli.File,  // the folder that has patterns.csv and stock.csv
  note: cli.File,   // the note to edit or create
}

Options is cli.Cli { depot as "DEPOT", note as "NOTE" }

// Nothing goes around the claims about keys, or around the check for a colleague's changes.
claim never uses Note.update except [App.handle]
claim never uses files except [io.read_text, note_file.save, rescue.keep, rescue.reminder]

// How long the program has to finish after a signal such as SIGTERM.
const time_to_stop = 5s

type Failure { message: LogLine }

fn load_depot(folder: Path) -> Depot {
  patterns = depot_csv.parse_patterns(io.read_text("{folder}/patterns.csv")) catch InvalidFile(e) {
    fail Failure { message: "patterns.csv: {system.unquoted_line(e.message)}" }
  }

  depot_csv.parse_stock(patterns, io.read_text("{folder}/stock.csv")) catch InvalidFile(e) {
    fail Failure { message: "stock.csv: {system.unquoted_line(e.message)}" }
  }
}

fn save(edit app: App, path: Path, replacing: [u8]) {
  // A note counts as saved only once its whole text has been written.
  claim before App.mark_saved(_) {
    any note_file.save(_, text, _) returned _ { text == old app.note.text }
  }

  note_file.save(path, app.note.text, replacing) catch e {
    return match e {
      note_file.Changed(changed) => app.ask_to_overwrite(changed.contents)
      io.Error(reason) => app.report_failed_save("{reason}")
    }
  }

  app.mark_saved()
}

fn show_and_handle_keys(edit app: App, path: Path, file_name: Str) {
  page = view.show(app, file_name)
  ui.intercept_keys(event => {
    if event is :key(:char('l'), :ctrl) { return false }  // The library redraws the screen.

    match app.handle(event, page) {
      :carry_on => {}
      :save(replacing) => save(edit app, path, replacing)
      :save_and_quit => {
        save(edit app, path, copy app.saved)
        if not app.is_modified() { ui.quit() }
      }
      :quit => ui.quit()
    }

    true
  })
}

fn run(options: Options) {
  path = options.note.path()
  file_name = copy options.note.text()
  depot = load_depot(options.depot.path())
  var app = App(Note(depot, note_file.load(path)), rescue.reminder() else "")

  // Without the mouse, the terminal's own selection works, so codes can be copied out.
  ui_options = ui.Options { uses_mouse: false }
  (ending, received) = terminal.full_screen(time_to_stop, screen => with ScreenIo = screen.io() {
    ui.run(edit app, ui_options, (edit draft, edit provider) => with ui.View = edit provider {
      show_and_handle_keys(edit draft, path, file_name)
    })
  }) catch e {
    fail Failure { message: "can't use the terminal: {e}" }
  }

  // If a signal stopped the program, it exits by that signal once main has returned.
  if received is some(signal) { Signals.exit_with_signal(signal) }

  // After a signal or a hangup, there's nobody to ask.
  if ending is :interrupted and app.is_modified() { save(edit app, path, copy app.saved) }
  if app.has_save_failed and app.is_modified() {
    // The copy comes first, since printing to a terminal that has gone ends the program.
    about_copy = if ending is :interrupted { keep_copy(app.note.text, file_name) } else { "" }
    Console.print(app.note.text)
    fail Failure {
      message: "the note couldn't be saved, so it's printed above{system.unquoted_line(about_copy)}",
    }
  }
}

// Returns how to end the message about the unsaved note.
fn keep_copy(text: Str, file_name: Str) -> Text {
  path = rescue.keep(text, file_name) catch e { return ", and no copy could be kept: {e}" }
  ", and kept in {path.display()}"
}

fn main() -> u8 {
  options = cli.read<Options>("proofread") catch e { return cli.report(e) }
  run(options) catch e {
    return match e {
      Failure(failure) => io.report(1, "proofread: {failure.message}")
      io.Error(reason) => io.report(1, "proofread: {reason}")
    }
  }

  0
}
