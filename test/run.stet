// Types into the built program, and checks what it draws and saves.
// The stock list and the note are far larger than a depot's are likely to be.
import io
import ./editor { Editor, with_check_digit }

// Writes a stock list of 100,000 consecutive codes, where every bad code has many neighbors.
fn write_depot() {
  var stock = "code,name\n9521234107408,Surgical masks\n"
  for number in 0..100_000 {
    stock.add("{with_check_digit("5000000{number.zero_pad(5)}")},Item {number}\n")
  }

  io.save("patterns.csv", "name,shape,check\nProduct code,#############,gs1\n")
  io.save("stock.csv", stock)
}

fn main() {
  write_depot()
  earlier_faults =
    "Three boxes of 4 006381 333931 and one of 5 000000 012354 were crushed.\n".repeat(10_000)
      + "(01)05000000012354(17)270231(10)AB12 and 01095212341074081727033121A7\n".repeat(10_000)

  var opened = Editor.open(earlier_faults)
  opened.press("Wet: 9521234\r107480", "8 and 0 swapped")
  opened.press("\x12\r", "Changed to 9521234107408, Surgical masks")  // Ctrl-R and Enter
  opened.press(", 01095212341074801728020010z9", "Expires 29 Feb 2028   Lot z9")
  opened.press("\x12\r", "Changed to (01)09521234107408, Surgical masks")
  opened.press(
    "\x1b[1;5F, 9521234207405",  // Ctrl-End first
    "2 typed for 1, 5 typed for 8; \"surgical masks\" nearby; also in this note",
  )
  opened.press("\x12\r", "Changed to 9521234107408, Surgical masks")
  opened.send("\x13\x11")  // Ctrl-S and Ctrl-Q

  if not opened.wait_for_end() is :exited(0) { panic("it didn't end cleanly") }
  if io.read_text("fault.txt")
      != "{earlier_faults}Wet: 9521234\n107408, 01095212341074081728020010z9, 9521234107408" {
    panic("the repair wasn't saved")
  }
}
