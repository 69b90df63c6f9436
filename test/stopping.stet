// Whatever is holding the built program up, and however it's stopped, it saves all that was typed.
import io
import tasks
import ./editor { Editor, Stop, write_demo_depot }

type Holdup = slow_keys | one_endless_key | stalled_terminal

// Any of these words could be part of a code, so they're slow to proofread.
fn digits(count: Size) -> Text { "95 21234 1074\n".repeat(count) }

// Returns the open editor, and all that has been typed in it.
fn hold_up(holdup: Holdup) -> (Editor, Text) {
  original = if holdup is :slow_keys { digits(3000) } else { "" }
  var opened = Editor.open("{original}\n")
  opened.press("SHOWN", "SHOWN")

  waiting = match holdup {
    :slow_keys => " and waiting".repeat(20)
    :one_endless_key => " {digits(300_000)}"
    :stalled_terminal => ""
  }

  match holdup {
    :slow_keys => opened.send(waiting)
    :one_endless_key => opened.send("\x1b[200~{waiting}\x1b[201~")

    // Each Ctrl-L draws the whole screen, and nothing is reading it.
    :stalled_terminal => for _ in 0..200 {
      opened.send("\x0c")
      _ = tasks.sleep(5ms)
    }
  }

  _ = tasks.sleep(2s)
  (opened, "{original}\nSHOWN{waiting}")
}

fn expect_saved(holdup: Holdup, stop: Stop) {
  (opened, typed) = hold_up(holdup)
  opened.stop(stop)

  // The terminal isn't read until then.
  give_up_at = Clock.monotonic() + 15s
  while io.read_text("fault.txt") != typed {
    if Clock.monotonic() > give_up_at { panic("it isn't all saved: {holdup.name}, {stop.name}") }
    _ = tasks.sleep(50ms)
  }

  if stop is not :closed { _ = opened.wait_for_end() }
}

fn main() {
  write_demo_depot()
  for holdup in Holdup.all {
    for stop in Stop.all { expect_saved(holdup, stop) }
  }
}
