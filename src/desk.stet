// Where two tasks meet. One reads the terminal and draws on it, and the other handles the keys and
// saves. So keys are read while earlier ones are proofread, and a save never waits for the screen.
import tasks { Notify }
import extra/tui { Event }
import ./app { App }
import ./note { Page }

pub shared port Desk = DeskState {
  add_key,
  first_key,
  finish_key,
  waiting_keys,
  shown_app,
  stop_showing,
  page,
  set_page,
}

// Each task waits for one of these.
pub const key_came = Notify.new()
pub const app_changed = Notify.new()

// A key is waiting until it has been handled. `shown_app` is what to draw, if anything.
pub type DeskState {
  waiting_keys: Deque<Event> = Deque(),
  shown_app: Frozen<App>?,
  page: Page = Page { columns: 0, rows: 0 },
}

pub fn DeskState.new(app: Frozen<App>) -> DeskState { DeskState { shown_app: app } }

pub fn DeskState.add_key(edit self, take event: Event) {
  @waiting_keys.push_back(event)
  key_came.wake_all()
}

pub fn DeskState.first_key(self) -> Event? { @waiting_keys.first() }

// `app` is what the first key has led to.
pub fn DeskState.finish_key(edit self, take app: Frozen<App>) {
  _ = @waiting_keys.pop_front()
  if @shown_app is not none { @shown_app = app }
  app_changed.wake_all()
}

pub fn DeskState.waiting_keys(self) -> List<Event> { @waiting_keys.map(event => copy event) }

pub fn DeskState.shown_app(self) -> Frozen<App>? { @shown_app }

pub fn DeskState.stop_showing(edit self) { @shown_app = none }

pub fn DeskState.page(self) -> Page { @page }

pub fn DeskState.set_page(edit self, page: Page) { @page = page }
