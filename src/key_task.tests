import sim
import ./helpers { ctrl_r, ctrl_s, ctrl_z, demo_depot, press }
import ./note { Note }

fn pressed(app: Frozen<App>, keys: Str) -> (Frozen<App>, Request) {
  after_key(app, (edit draft) => press(edit draft, keys)) else panic("nothing canceled it")
}

// No key is known to panic, so this one is made to, after it has changed the note.
fn press_and_panic(edit app: App) -> Request {
  request = press(edit app, " DP-489213-1{ctrl_r}")
  if app.mode is :choosing(_) { panic("a bug") }
  request
}

test "a key that panics is undone and reported, and the note can still be edited and saved" {
  sim.allow_panics(1)
  (typed, _) = pressed(Frozen.of(App(Note(demo_depot(), "Wet"))), " masks")
  (undone, request) = after_key(typed, press_and_panic) else panic("nothing canceled it")
  expect request is :carry_on and undone.notice.starts_with("A bug stopped the last change")
  expect undone.note.text == "Wet masks" and undone.note.marks().is_empty()
  expect undone.mode is :editing and undone.is_modified()

  (next, save_request) = pressed(undone, "!{ctrl_s}")
  expect next.note.text == "Wet masks!" and next.notice.is_empty() and save_request is :save(_)
  expect pressed(undone, ctrl_z).0.note.text == pressed(typed, ctrl_z).0.note.text
}

test "a key that's canceled isn't reported as a bug" {
  app = Frozen.of(App(Note(demo_depot(), "Wet")))
  expect tasks.cancel_when(() => after_key(app, (edit draft) => press(edit draft, "!")), () => {})
    is none
}
