// proofread DEPOT NOTE
//
// A note editor that checks the product and shelf codes in what's typed.
import cli
import io
import system
import ./app { App }
import ./depot_files { InvalidDepot }
import ./ending { Unsaved }
import ./note { Note }
import ./note_file
import ./rescue
import ./session

// Edits a note, checks the stock codes in it, and suggests repairs for the bad ones.
data Options {
  depot: cli.File,  // the folder that has patterns.csv and stock.csv
  note: cli.File,   // the note to edit or create
}

Options is cli.Cli { depot as "DEPOT", note as "NOTE" }

// Nothing goes around the claims about keys, or around the check for a colleague's changes.
claim never uses Note.update except [App.handle]
claim never uses files except [io.read_text, note_file.save, rescue.keep, rescue.reminder]

type Failure { message: LogLine }

fn run(options: Options) {
  path = options.note.path()
  depot = depot_files.load(options.depot.path())
  app = App(Note(depot, note_file.load(path)), rescue.reminder() else "")
  unsaved = session.edit_note(Frozen.of(app), path, options.note.text()) catch e {
    fail Failure { message: "can't use the terminal: {e}" }
  }

  Unsaved { text, about_copy } = unsaved else return
  Console.print(text)
  fail Failure {
    message: "the note couldn't be saved, so it's printed above{system.unquoted_line(about_copy)}",
  }
}

fn main() -> u8 {
  options = cli.read<Options>("proofread") catch e { return cli.report(e) }
  run(options) catch e {
    return match e {
      Failure(failure) => io.report(1, "proofread: {failure.message}")
      InvalidDepot(invalid) => io.report(1, "proofread: {invalid.message}")
      io.Error(reason) => io.report(1, "proofread: {reason}")
    }
  }

  0
}
