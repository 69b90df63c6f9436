// Typing keeps up in a list of 2,000 codes, which is all one clause, whatever their statuses.
import ./editor { Editor, carton, printed_carton, product, with_check_digit, write_large_depot }

const sentence = "All of these were soaked by the leak and have to go back today"

// Each limit is about three times what it takes, to allow for a slower machine.
table Kind      | tally: Str | limit: Duration {
  carton        | "2000 ✓"   | 5s
  product       | "2000 ✓"   | 5s
  in_fours      | "2000 ✓"   | 5s
  with_numbers  | "2000 ✓"   | 5s
  unknown       | "2000 ?"   | 5s
  invalid       | "2000 ✗"   | 12s
  invalid_whole | "2000 ✗"   | 12s
}

fn line(kind: Kind, number: Int) -> Text {
  (single, case) = (product(number), carton(number))
  mistyped = "{case[..13]}{(case[13] - '0' + 1) % 10}"
  match kind {
    :carton => printed_carton(case)
    :product => "{single[..1]} {single[1..7]} {single[7..]}"
    :in_fours => "{case[..4]} {case[4..8]} {case[8..12]} {case[12..]}"
    :with_numbers => "Item {number} {printed_carton(case)} 12 boxes"
    :unknown => printed_carton(with_check_digit("2{case[1..13]}"))
    :invalid => printed_carton(mistyped)
    :invalid_whole => mistyped
  }
}

fn main() {
  write_large_depot()
  for kind in Kind.all {
    var opened = Editor.open(List.filled_by(2000, number => "{line(kind, number)}\n").join(""))
    started_at = Clock.monotonic()
    opened.press(sentence, "today")
    time = Clock.monotonic() - started_at
    if time > kind.limit { panic("{kind.name}: the sentence took {time}") }

    opened.wait_for("Codes: {kind.tally} ─")
    opened.stop(:closed)
  }
}
