// Types into the built program, PROGRAM, on a terminal of its own, and checks what it draws.
// The stock list and the note are far larger than a depot's are likely to be.
import exec
import io
import net
import settings
import tasks
import extra/tui
import /src/check_digit { Method }

// Plays the program's output on `screen`, which is a terminal emulator, until that shows `text`.
fn wait_for(terminal: net.Conn, edit screen: tui.Pane, text: Str) {
  while not screen.frame(0).text().contains(text) {
    output = tasks.limit_waits(60s, () => terminal.next()) catch _ { none }
    _ = screen.push(output else panic("it didn't show {text}, but {screen.frame(0).text()}"))
  }
}

// Writes a stock list of 100,000 consecutive codes, where every bad code has many neighbors.
fn write_depot() {
  var stock = "code,name\n9521234107408,Surgical masks\n"
  for number in 0..100_000 {
    body = "5000000{number.zero_pad(5)}"
    stock.add("{body}{Char(Method.gs1.digit_for(body))},Item {number}\n")
  }

  io.save("patterns.csv", "name,shape,check\nProduct code,#############,gs1\n")
  io.save("stock.csv", stock)
}

fn main() {
  program = settings.program("PROGRAM") else panic("PROGRAM isn't set")
  options = exec.Start {
    input: :terminal,
    output: :terminal,
    rows: 24,
    columns: 80,
    input_permit: exec.any_input(),
  }

  write_depot()
  earlier_faults =
    "Three boxes of 4 006381 333931 and one of 5 000000 012354 were crushed.\n".repeat(10_000)
      + "(01)05000000012354(17)270231(10)AB12 and 01095212341074081727033121A7\n".repeat(10_000)
  io.save("fault.txt", earlier_faults)

  :started(child) = exec.start("{program} . fault.txt", options) else panic("it didn't start")
  terminal = Exec.stream(child, :input) else panic("it has no terminal")
  var screen = tui.Pane.new(80, 24, 0)
  wait_for(terminal, edit screen, "fault.txt")
  terminal.add("Wet: 9521234\r107480".bytes)
  wait_for(terminal, edit screen, "8 and 0 swapped")
  terminal.add("\x12\r".bytes)  // Ctrl-R and Enter
  wait_for(terminal, edit screen, "Changed to 9521234107408, Surgical masks")
  terminal.add(", 01095212341074801728020010z9".bytes)
  wait_for(terminal, edit screen, "Expires 29 Feb 2028   Lot z9")
  terminal.add("\x12\r".bytes)
  wait_for(terminal, edit screen, "Changed to (01)09521234107408, Surgical masks")
  terminal.add("\x1b[1;5F, 9521234207405".bytes)  // Ctrl-End first
  wait_for(
    terminal,
    edit screen,
    "2 typed for 1, 5 typed for 8; \"surgical masks\" nearby; also in this note",
  )
  terminal.add("\x12\r".bytes)
  wait_for(terminal, edit screen, "Changed to 9521234107408, Surgical masks")
  terminal.add("\x13\x11".bytes)  // Ctrl-S and Ctrl-Q

  // Read to the end, since it can't end while the terminal's buffer is full.
  while tasks.limit_waits(60s, () => terminal.next()) is not none {}
  if not exec.wait_for_end(child) is :exited(0) { panic("it didn't end cleanly") }
  if io.read_text("fault.txt")
      != "{earlier_faults}Wet: 9521234\n107408, 01095212341074081728020010z9, 9521234107408" {
    panic("the repair wasn't saved")
  }
}
