// Where two tasks meet. One reads the terminal and draws on it, and the other handles the keys and
// saves. So keys are read while earlier ones are proofread, and a save never waits for the screen.
import tasks { Notify }
import extra/tui { Event }
import ./app { App }
import ./note { Page }

pub shared port Desk = Tray {
  add_key,
  first_key,
  finish_key,
  waiting_keys,
  shown,
  stop_showing,
  page,
  set_page,
}

// A key stays in `waiting` until it has been handled. `app` is what to draw, if anything.
pub type Tray {
  waiting: Deque<Event> = Deque(),
  app: Frozen<App>?,
  room: Page = Page { columns: 0, rows: 0 },
}

pub fn Tray.new(app: Frozen<App>) -> Tray { Tray { app } }

pub fn Tray.add_key(edit self, take event: Event) { @waiting.push_back(event) }

pub fn Tray.first_key(self) -> Event? { @waiting.first() }

// `app` is what the first key has led to.
pub fn Tray.finish_key(edit self, take app: Frozen<App>) {
  _ = @waiting.pop_front()
  if @app is not none { @app = app }
}

pub fn Tray.waiting_keys(self) -> List<Event> { @waiting.map(event => copy event) }

pub fn Tray.shown(self) -> Frozen<App>? { @app }

pub fn Tray.stop_showing(edit self) { @app = none }

pub fn Tray.page(self) -> Page { @room }

pub fn Tray.set_page(edit self, page: Page) { @room = page }

// How the tasks wake each other.
pub data Bells { key_came: Notify, app_changed: Notify, finished: Notify }

pub fn Bells.new() -> Bells {
  Bells { key_came: Notify.new(), app_changed: Notify.new(), finished: Notify.new() }
}
