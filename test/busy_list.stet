// Stops the built program while it's behind the keys, in the long list with the large depot.
import io
import tasks
import ./editor { Editor, long_list, write_large_depot }

const scan = "01095212341074081727033110AB12\r"

type Stop = closed | terminated | closed_after_a_colleague

fn expect_kept(keys: Str, stop: Stop) {
  var opened = Editor.open(long_list())
  opened.press("EARLIER ", "EARLIER")
  if stop is :closed_after_a_colleague { io.save("fault.txt", "Theirs") }
  opened.send(keys)
  _ = tasks.sleep(1s)
  if stop is :terminated {
    opened.signal(:term)
    _ = opened.wait_for_end()
  } else {
    opened.close()
  }

  var kept = io.read_text("fault.txt")
  if stop is :closed_after_a_colleague {
    if kept != "Theirs" { panic("a colleague's note was replaced") }
    [name] = io.list_names(".local/state/proofread") else panic("there isn't just one copy")
    kept = io.read_text(".local/state/proofread/{name}")
    io.remove_tree(".local")
  }

  rest = kept.strip_prefix("{long_list()}EARLIER") else panic("{stop.name}: what was shown is lost")
  if not " {keys}".replace("\r", "\n").starts_with(rest) { panic("{stop.name}: it kept {rest}") }
}

fn main() {
  write_large_depot()
  for stop in Stop.all {
    expect_kept(scan, stop)
    expect_kept("wet boxes ".repeat(2000), stop)
  }
}
