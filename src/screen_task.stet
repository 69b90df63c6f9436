// The task that reads the terminal and draws on it.
import screen_io { ScreenIo }
import tasks
import terminal
import extra/term_ui as ui
import ./desk { Desk, app_changed }
import ./view

// Draws the app and puts the keys on the desk, until it's canceled or the terminal closes.
pub fn run(screen: terminal.Screen, file_name: Str) {
  // Without the mouse, the terminal's own selection works, so codes can be copied out.
  options = ui.Options { uses_mouse: false, redraw_on: app_changed, frame_interval: 2ms }
  var no_state = ()
  with ScreenIo = screen.io() {
    _ = ui.run(
      edit no_state,
      options,
      (edit _draft, edit provider) => with ui.View = edit provider {
        show_and_read_keys(file_name)
      },
    )
  }
}

fn show_and_read_keys(file_name: Str) {
  // Keys that come together are read without a wait, which would hold up the other task.
  _ = tasks.yield_now()

  ui.intercept_keys(event => {
    if event is :key(:char('l'), :ctrl) { return false }  // The library redraws the screen.

    Desk.add_key(event)
    true
  })

  app = Desk.shown_app() else return
  page = view.show(app.value, file_name)

  // The keys that need the page may be read while a list of repairs still covers it.
  if app.mode is :editing { Desk.set_page(page) }
}
