// The task that handles the keys, and saves when one asks for that.
import io
import tasks
import extra/term_ui as ui
import ./app { App, Request }
import ./desk { Desk, key_came }
import ./note_file

// Handles the keys on the desk until one quits, none comes for `patience`, or it's canceled.
pub fn handle_keys(edit app: Frozen<App>, path: Path, patience: Duration) -> ui.Ending {
  while key_came.wait_until(patience, () => Desk.first_key() is not none) {
    event = Desk.first_key() else panic("only this task takes keys")
    page = Desk.page()
    (next, request) = after_key(app, (edit draft) => draft.handle(event, page)) else break
    app = next

    // A save that has begun is finished, so that the app knows what's in the file.
    is_done = tasks.uncanceled(forever, () => carry_out(request, edit app, path))
    Desk.finish_key(app)
    if is_done { return :quit }
  }

  :interrupted
}

// Handles a key on a copy of the app, so that one that panics is undone. Returns none as soon as
// it's canceled, however long the key would take.
fn after_key(
  app: Frozen<App>,
  handle: concurrent fn(edit App) -> Request,
) -> (Frozen<App>, Request)? {
  if not tasks.yield_now() { return none }
  tasks.isolated_yielding(tasks.Limits {}, forever, () => {
    var next = copy app.value
    request = handle(edit next)
    (Frozen.of(next), request)
  }) catch tasks.StopReport(_) {
    if not tasks.may_wait() { return none }
    var same = copy app.value
    same.report_failed_key()
    (Frozen.of(same), Request.carry_on)
  }
}

// Returns whether to quit.
fn carry_out(request: Request, edit app: Frozen<App>, path: Path) -> Bool {
  replacing = match request {
    :carry_on => return false
    :quit => return true
    :save(expected) => copy expected
    :save_and_quit => copy app.saved.bytes
  }

  var saving = copy app.value
  save(edit saving, path, replacing)
  app = Frozen.of(saving)
  request is :save_and_quit and not app.is_modified()
}

fn save(edit app: App, path: Path, replacing: [u8]) {
  // A note counts as saved only once its whole text has been written.
  claim before App.mark_saved(_) {
    any note_file.save(_, text, _) returned _ { text == old app.note.text }
  }

  note_file.save(path, app.note.text, replacing) catch e {
    return match e {
      note_file.Changed(changed) => app.ask_to_overwrite(changed.contents)
      io.Error(reason) => app.report_failed_save("{reason}")
    }
  }

  app.mark_saved()
}
