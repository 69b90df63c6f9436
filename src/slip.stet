// The slips that a typist makes in copying a code, and how likely each is.

pub type Slip =
  | swapped(first: u8, second: u8)  // in the order that they were typed
  | mistyped(typed: u8, meant: u8)
  | missing(u8)
  | extra(u8)

// A slip can make a code this much longer or shorter.
pub const max_slip_growth = 1

// Each line is a row or a column of keys, on the keyboard or the number pad.
const key_lines = ["1234567890", "QWERTYUIOP", "ASDFGHJKL", "ZXCVBNM", "7410", "8520", "963"]
const look_alikes = ["0O", "08", "17", "1I", "1L", "2Z", "38", "56", "5S", "68", "6G", "8B"]

// A likelier slip costs less. Any one slip costs less than any two.
pub fn Slip.cost(self) -> Int {
  claim 3 <= result <= 5

  match self {
    :swapped(_, _) => 3
    :mistyped(typed, meant) if are_easily_confused(typed, meant) => 4
    :mistyped(_, _) | :missing(_) | :extra(_) => 5
  }
}

pub fn total_cost(slips: [Slip]) -> Int { slips.sum(slip => slip.cost()) }

fn are_easily_confused(a: u8, b: u8) -> Bool {
  key_lines.any(line => has_pair(line, a, b)) or look_alikes.any(pair => has_pair(pair, a, b))
}

fn has_pair(line: [u8], a: u8, b: u8) -> Bool { line.contains([a, b]) or line.contains([b, a]) }

pub fn Slip.describe(self) -> Text {
  match self {
    :swapped(first, second) => "{Char(first)} and {Char(second)} swapped"
    :mistyped(typed, meant) => "{Char(typed)} typed for {Char(meant)}"
    :missing(meant) => "{Char(meant)} left out"
    :extra(typed) => "an extra {Char(typed)}"
  }
}

test "a swap is likeliest, and then a key that's next door or looks alike" {
  easy = each(Slip.mistyped('4', '5'), Slip.mistyped('8', '5'), Slip.mistyped('O', '0'))
  expect Slip.swapped('1', '9').cost() < easy.cost() < Slip.mistyped('1', '9').cost()
}
