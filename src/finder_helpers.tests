// What the finder's tests share: ways to read a note, and generated depots and codes.
import ./check_digit { Method }
import ./code { Code, code_of }
import ./depot { Depot }
import ./finder { Finding, find_codes }
import ./helpers { demo_depot, describe }
import ./pattern { Pattern }

pub fn found_in(depot: Depot, note: Str) -> List<Text> {
  find_codes(depot, note).map(finding => describe(finding, note))
}

pub fn found(note: Str) -> List<Text> { found_in(demo_depot(), note) }

pub fn is_marked_whole(depot: Depot, written: Str) -> Bool {
  find_codes(depot, written) is [finding] and finding.end - finding.start == written.size
}

pub fn expect_found_whole(depot: Depot, written: Str) {
  code = code_of(written)
  whole = Finding { start: 5, end: 5 + written.size, code, verdict: depot.judge(code) }
  expect find_codes(depot, "Wet ({written}) today.") == [whole]
}

pub fn is_as_printed(depot: Depot, written: Str) -> Bool {
  code = code_of(written)
  depot.patterns.any(kind => kind.fits(code) and kind.format(code) == written.upper_ascii())
}

pub fn is_stocked_or_as_printed(depot: Depot, written: Str) -> Bool {
  depot.items.has(code_of(written)) or is_as_printed(depot, written)
}

pub const gaps = [
  "",
  " ",
  "\n",
  "\r\n",
  "\t",
  "-",
  "-\n  ",
  "\n\n",
  "\u{a0}",
  "\u{2009}",
  "\u{2011}",
]

// This one is never empty.
pub fn some_gap(pick: u8) -> Str { gaps[1 + pick % (gaps.size - 1)] }

// Puts a gap before each character but the first.
pub fn divided(code: Str, gap_picks: [u8]) -> Text {
  var written = ""
  for at, byte in code.bytes {
    if at > 0 { written.add(gaps[gap_picks[at] % gaps.size]) }
    written.push(byte)
  }

  written
}

// About half of the places get no gap, so that the pieces differ in size.
pub fn sparse(gap_picks: [u8]) -> List<u8> {
  gap_picks.map(pick => if pick % 2 == 0 { 0 } else { pick / 2 })
}

// A pick for each character of a code.
pub type Picks = [u8; 16]

pub data DrawnPattern { size: u8, shape: Picks, check: Method?, stocked: Picks }
pub type DrawnPatterns = List<DrawnPattern> where 1 <= it.size <= 3

// Each pattern has one code in stock.
pub fn drawn_depot(drawn: [DrawnPattern]) -> Depot {
  symbols = "######@K7 -/"
  var depot = Depot(drawn.map(each => {
    start = each.shape[..each.size % 15].map(pick => "{Char(symbols[pick % symbols.size])}")
    Pattern("Drawn", "{start.join("")}##", each.check)
  }))

  for at, each in drawn {
    code = valid_code(depot.patterns[at], each.stocked)
    if not depot.items.has(code) { depot.add_item(code, "Item {at}") }
  }

  depot
}

fn valid_code(kind: Pattern, picks: Picks) -> Code {
  var code = ""
  for at, slot in kind.slots {
    code.push(match slot {
      _ if at + 1 == kind.slots.size and kind.check is some(method) => method.digit_for(code)
      '#' => '0' + picks[at] % 10
      '@' => 'A' + picks[at] % 26
      else => slot
    })
  }

  code
}

// Returns a drawn code and the first stocked one, each with every digit at its end too. So there
// are stocked, unknown and invalid codes, both near the stock list and far from it.
pub fn codes_of_every_status(depot: Depot, kind: Pattern, picks: Picks) -> List<Code> {
  stocked = depot.items.keys().filter(code => kind.fits(code))
  [valid_code(kind, picks), stocked[0]].flat_map(code => {
    [code] + List.filled_by(10, digit => "{code[..code.size - 1]}{digit}")
  })
}
