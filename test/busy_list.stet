// Stops the built program while it's behind the keys, in the long list with the large depot.
import io
import tasks
import ./editor { Editor, Stop, long_list, write_large_depot }

const scan = "01095212341074081727033110AB12\r"

fn expect_kept(keys: Str, stop: Stop, has_colleague_saved: Bool = false) {
  var opened = Editor.open(long_list())
  opened.press("EARLIER ", "EARLIER")
  if has_colleague_saved { io.save("fault.txt", "Theirs") }
  opened.send(keys)
  _ = tasks.sleep(1s)
  opened.stop(stop)
  if stop is not :closed { _ = opened.wait_for_end() }

  var kept = io.read_text("fault.txt")
  if has_colleague_saved {
    if kept != "Theirs" { panic("a colleague's note was replaced") }
    [name] = io.list_names(".local/state/proofread") else panic("there isn't just one copy")
    kept = io.read_text(".local/state/proofread/{name}")
    io.remove_tree(".local")
  }

  rest = kept.strip_prefix("{long_list()}EARLIER") else panic("{stop.name}: what was shown is lost")
  if not " {keys}".replace("\r", "\n").starts_with(rest) { panic("{stop.name}: it kept {rest}") }
}

fn main() {
  write_large_depot()
  for keys in [scan, "wet boxes ".repeat(2000)] {
    expect_kept(keys, :closed)
    expect_kept(keys, :terminated)
    expect_kept(keys, :closed, has_colleague_saved: true)
  }
}
