// The built program, PROGRAM, on a terminal of its own. The scripts here type into it.
import exec
import io
import net
import settings
import tasks
import extra/tui
import /src/check_digit { Method }

// `screen` is a terminal emulator, which the program's output is played on.
pub type Editor { child: exec.Child, terminal: net.ConnId, screen: tui.Pane }

// Opens fault.txt with this text, and the depot in the current folder, which is also the home.
pub fn Editor.open(note: Str) -> Editor {
  io.save("fault.txt", note)
  program = settings.program("PROGRAM") else panic("PROGRAM isn't set")
  options = exec.Start {
    input: :terminal,
    output: :terminal,
    rows: 24,
    columns: 80,
    input_permit: exec.any_input(),
    settings: [exec.EnvVar { name: "HOME", value: "." }, exec.unset("XDG_STATE_HOME")],
  }

  :started(child) = exec.start("{program} . fault.txt", options) else panic("it didn't start")
  terminal = Exec.stream(child, :input) else panic("it has no terminal")
  var editor = Editor { child, terminal, screen: tui.Pane.new(80, 24, 0) }
  editor.wait_for("fault.txt")
  editor
}

pub fn Editor.send(self, keys: Str) { @terminal.add(keys.bytes) }

// Types the keys, and waits for the screen to show the text.
pub fn Editor.press(edit self, keys: Str, expected: Str) {
  @send(keys)
  @wait_for(expected)
}

pub fn Editor.wait_for(edit self, text: Str) {
  while not @screen.frame(0).text().contains(text) {
    output = tasks.limit_waits(60s, () => @terminal.next()) catch _ { none }
    _ = @screen.push(output else panic("it didn't show {text}, but {@screen.frame(0).text()}"))
  }
}

pub type Stop = closed | terminated | interrupted_twice

// Closes the terminal or sends the signals. After a signal, it doesn't read the terminal or wait.
pub fn Editor.stop(self, stop: Stop) {
  match stop {
    :closed => {
      Net.close(@terminal.into_owner())
      _ = exec.wait_for_end(@child)
    }
    :terminated => _ = Exec.signal(@child, :term, false)
    :interrupted_twice => {
      _ = Exec.signal(@child, :int, false)
      _ = tasks.sleep(300ms)
      _ = Exec.signal(@child, :int, false)
    }
  }
}

// This reads to the end, since the program can't end while the terminal's buffer is full.
pub fn Editor.wait_for_end(self) -> exec.StopResult {
  while tasks.limit_waits(60s, () => @terminal.next()) is not none {}
  exec.wait_for_end(@child)
}

pub fn with_check_digit(body: Str) -> Text { "{body}{Char(Method.gs1.digit_for(body))}" }

pub fn product(number: Int) -> Text { with_check_digit("9521234{number.zero_pad(5)}") }

pub fn carton(number: Int) -> Text { with_check_digit("19521234{number.zero_pad(5)}") }

pub fn printed_carton(code: Str) -> Text {
  "{code[..1]} {code[1..3]} {code[3..8]} {code[8..13]} {code[13..]}"
}

const demo_patterns: Str = embed "../demo/patterns.csv"
const demo_stock: Str = embed "../demo/stock.csv"

pub fn write_demo_depot() {
  io.save("patterns.csv", demo_patterns)
  io.save("stock.csv", demo_stock)
}

// It has the demo's patterns, 100,000 consecutive products, and the carton of each.
pub fn write_large_depot() {
  var stock = "code,name\n"
  for number in 0..100_000 {
    stock.add("{product(number)},Item {number}\n{carton(number)},Carton {number}\n")
  }

  io.save("patterns.csv", demo_patterns)
  io.save("stock.csv", stock)
}

// The large depot's first 2,000 cartons as they're printed, one on each line.
pub fn long_list() -> Text {
  List.filled_by(2000, number => "{printed_carton(carton(number))}\n").join("")
}
