// What becomes of the note when the user quits, a signal comes or the terminal closes.
import sockets
import tasks
import ./app { App }
import ./desk { Desk }
import ./key_task { handle_keys }
import ./note_file
import ./rescue

// After a signal or a hangup, the waiting keys are handled as usual for this long, or until there's
// a gap in them. The rest then have `time_to_type` to be typed in without proofreading.
const time_to_catch_up = 1s
const key_gap = 50ms
const time_to_type = 2s

// How long the program has to finish after a signal such as SIGTERM. It covers those times, and two
// saves that have to wait for a colleague's.
pub const time_to_stop = 10s

// A note that couldn't be saved, and how to end the message about it.
pub data Unsaved { text: Text, about_copy: Text = "" }

pub fn after_quit(app: App) -> Unsaved? {
  if app.has_save_failed and app.is_modified() { Unsaved { text: app.note.text } } else { none }
}

// Saves the note after a signal or a hangup, when there's nobody to ask.
pub fn after_interruption(edit app: Frozen<App>, path: Path, file_name: Str) -> Unsaved? {
  Desk.stop_showing()

  // The task has been canceled, and a second SIGINT would end the program.
  sockets.ignore_signals([:int], () => {
    tasks.uncanceled(forever, () => catch_up_and_save(edit app, path, file_name))
  })
}

fn catch_up_and_save(edit app: Frozen<App>, path: Path, file_name: Str) -> Unsaved? {
  ending = tasks.limit_waits(time_to_catch_up, () => handle_keys(edit app, path, key_gap))
  if ending is :quit { return after_quit(app.value) }

  text = with_waiting_keys(app)
  if text == app.saved { return none }
  note_file.save(path, text, app.saved) catch _ {
    return Unsaved { about_copy: keep_copy(text, file_name), text }
  }

  none
}

// If the waiting keys take too long or panic, what came before them is still saved.
fn with_waiting_keys(app: Frozen<App>) -> Text {
  (events, page) = (Desk.waiting_keys(), Desk.page())
  tasks.isolated_yielding(
    tasks.Limits {},
    time_to_type,
    () => app.text_after(events, page),
  ) catch tasks.StopReport(_) {
    copy app.note.text
  }
}

// Returns how to end the message about the unsaved note.
fn keep_copy(text: Str, file_name: Str) -> Text {
  path = rescue.keep(text, file_name) catch e { return ", and no copy could be kept: {e}" }
  ", and kept in {path.display()}"
}
