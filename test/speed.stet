// Typing keeps up in a long list of codes, which is all one clause.
import ./editor { Editor, long_list, write_large_depot }

const sentence = "All of these were soaked by the leak and have to go back today"

fn main() {
  write_large_depot()
  var opened = Editor.open(long_list())
  started_at = Clock.monotonic()
  opened.press(sentence, "today")
  time = Clock.monotonic() - started_at
  if time > 5s { panic("the sentence took {time}") }

  opened.wait_for("Codes: 2000 ✓ ─")
  opened.close()
}
