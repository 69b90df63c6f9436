// Runs the editor's two tasks, from opening the screen until the note is safe.
import tasks
import terminal
import ./app { App }
import ./desk { Desk, DeskState }
import ./ending { Unsaved }
import ./key_task
import ./screen_task

// Returns the note if it couldn't be saved. Fails if the terminal can't be used.
pub fn edit_note(take app: Frozen<App>, path: Path, file_name: Str) -> Unsaved? {
  var unsaved: Unsaved? = none
  (_, received) = terminal.full_screen(ending.time_to_stop, screen => {
    with Desk = DeskState(app) { unsaved = run_tasks(edit app, screen, path, file_name) }
  })

  // If a signal stopped the program, it exits by that signal once main has returned.
  if received is some(signal) { Signals.exit_with_signal(signal) }
  unsaved
}

// The keys' task is canceled by a signal, or if the screen's ends because the terminal has gone.
fn run_tasks(
  edit app: Frozen<App>,
  screen: terminal.Screen,
  path: Path,
  file_name: Str,
) -> Unsaved? {
  finished = tasks.Notify.new()
  tasks.cancel_when(
    () => {
      unsaved = edit_until_safe(edit app, path, file_name)
      finished.wake_all()
      unsaved
    },
    () => show_until(finished, screen, file_name),
  )
}

fn edit_until_safe(edit app: Frozen<App>, path: Path, file_name: Str) -> Unsaved? {
  if key_task.handle_keys(edit app, path, forever) is :quit { return ending.after_quit(app.value) }
  ending.after_interruption(edit app, path, file_name)
}

// The screen stays even after a signal, since leaving it waits for the terminal, and ends the
// program if the terminal has gone.
fn show_until(finished: tasks.Notify, screen: terminal.Screen, file_name: Str) {
  tasks.uncanceled(forever, () => {
    tasks.cancel_on_wake(finished, () => screen_task.run(screen, file_name))
  })
}
