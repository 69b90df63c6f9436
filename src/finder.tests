import ./check_digit { Method }
import ./helpers { demo_depot, demo_patterns, depot_of, describe, picked_from }
import ./pattern { Pattern }

fn found_in(depot: Depot, note: Str) -> List<Text> {
  find_codes(depot, note).map(finding => describe(finding, note))
}

fn found(note: Str) -> List<Text> { found_in(demo_depot(), note) }

test "codes are found in a sentence, and judged" {
  expect found("Wet (9521234107408) at sh-c12-04-1; see 9521234770152, or 9521234107428.") == [
    "9521234107408 = Surgical masks",
    "sh-c12-04-1 = Cold room rack",
    "9521234770152 = unknown",
    "9521234107428 = wrong",
  ]
}

test "ordinary words and numbers aren't codes" {
  expect found(each("", "Café ☕", "On 2027-01-08 at 14:30, ring 020 7946 0958 about 1200.")) == []
  expect found(each("952123410740812345", "9521234, 107408", "9521234. 107408")) == []
}

test "a code is picked out from between these two quantities" {
  (written, label) = each(
    ("9521234107408", "Surgical masks"),
    ("9521234107428", "wrong"),
    ("9521234770152", "unknown"),
  )
  expect found("ward 2 {written} 3 boxes") == ["{written} = {label}"]
}

// Returns the code with each number up to `most` before it, and then with each after it.
fn beside_quantities(written: Str, most: Size) -> List<Text> {
  List.filled_by(most + 1, number => "{number} {written}")
    + List.filled_by(most + 1, number => "{written} {number}")
}

// Returns what's found in each case where a quantity beside the code changes that.
fn misreadings(depot: Depot, written: Str) -> List<Text> {
  alone = found_in(depot, written)
  beside_quantities(written, 120)
    .map(numbers => found_in(depot, "ward {numbers} boxes"))
    .filter(reading => reading != alone)
    .map(reading => reading.join(", "))
}

test "no quantity becomes part of one of the demo's stocked codes" {
  depot = demo_depot()
  for code, item in depot.items {
    expect misreadings(depot, code) == [] and misreadings(depot, item.formatted_code()) == []
  }
}

test "a quantity joins a stocked code only if that makes a longer one in the stock list" {
  bins = depot_of("name,shape,check\nBin,###,none\nBay,####,none", "code,name\n777,Bin\n7772,Bay")
  expect misreadings(bins, "777").filter(reading => not reading.contains("777 = Bin"))
    == ["777 2 = Bay"]
}

test "a digit beside a mistyped stocked code hides the slip only by making another stocked code" {
  depot = demo_depot()
  var hidden = List<Text>()
  for code, _ in depot.items {
    for at, meant in code.bytes {
      for key in "0123456789".bytes.filter(key => meant.is_digit() and key != meant) {
        typed = "{code[..at]}{Char(key)}{code[at + 1..]}"
        hidden += beside_quantities(typed, 9).filter(note => {
          find_codes(depot, note) is not [Finding { verdict: :wrong_check_digit(_), .. }]
        })
      }
    }
  }

  expect hidden == ["1 9521234338601"]
}

test "no quantity makes a carton code of a product code that's far from any in stock" {
  expect misreadings(demo_depot(), each("9521234770152", "9521234770153")) == []
}

test "a short number is part of the stocked code that it completes" {
  written = each("1952123433860\n1", "1 9521234338601", "1 952123433860 1")
  expect found("Ward {written}") == ["{written} = Saline 0.9% 500 ml, case of 20"]
}

test "a number after a bad code isn't taken for its check digit" {
  expect found("9521234107401 8 boxes") == ["9521234107401 = wrong"]
}

test "codes in a column are told apart, even those that aren't stocked" {
  expect found("9521 2347 7015 2\n9521 2348 8026 5\n9521 2341 0740 8") == [
    "9521 2347 7015 2 = unknown",
    "9521 2348 8026 5 = wrong",
    "9521 2341 0740 8 = Surgical masks",
  ]
}

test "a code doesn't lose a digit to the one on the next line" {
  expect found("2 68 48253 38618 6\n2376475135043")
    == ["2 68 48253 38618 6 = unknown", "2376475135043 = wrong"]
  expect found("DP-730458-8\n6299696091472") == ["DP-730458-8 = wrong", "6299696091472 = wrong"]
}

test "a code that's written as it's printed doesn't trade its first digit for a quantity" {
  expect found("9 521234 770153 15 boxes") == ["9 521234 770153 = wrong"]
}

test "a stocked code isn't torn apart by the numbers around it" {
  expect found("lot 400638 9521234 107408 1333931") == ["9521234 107408 = Surgical masks"]
}

// Without its first digit, each of these is a product code with another status.
test "a carton code that's written as it's printed isn't cut down to a product code" {
  (written, label) = each(
    ("1 95 21234 10740 5", "unknown"),
    ("0 95 21234\n10740 8", "unknown"),
    ("1-95-21234-77015-2", "wrong"),
    ("1 95 21234 33860 4", "wrong"),
  )
  expect found("See {written} today.") == ["{written} = {label}"]
}

test "a code that's written as it's printed doesn't take a digit from its neighbor" {
  expect found("SH-C12-04-1 95 21234 33860 4")
    == ["SH-C12-04-1 = Cold room rack", "95 21234 33860 4 = Saline 0.9% 500 ml"]
  expect found("9 52 12341 07408 9 521234 104728")
    == ["9 52 12341 07408 = Surgical masks", "9 521234 104728 = Nitrile gloves, medium"]
}

test "a stocked code that's in one piece or as it's printed doesn't grow into a longer one" {
  depot = depot_of(
    "name,shape,check\nBin,##-##,none\nBay,# ## ##,none\nAisle,# ####,none",
    "code,name\n1234,Top bin",
  )
  written = each("1234", "12-34")
  expect found_in(depot, "ward 5 {written}") == ["{written} = Top bin"]
}

test "a short stocked code doesn't hide a slip in a long one" {
  depot = depot_of(
    "name,shape,check\nBin,####,none\nProduct,#############,gs1",
    "code,name\n9521,Top bin\n9521234107408,Masks",
  )
  written = each("9521 2341 07428", "9521 2341 0742-8", "9521 2341 074 28")
  expect found_in(depot, written) == ["{written} = wrong"]

  // README.md gives this limit. The last two groups look like a bin and a quantity.
  expect found_in(depot, "9521 2341 0742 8")
    == ["9521 = Top bin", "2341 = unknown", "0742 = unknown"]
  expect found_in(depot, "9521 2341 0740 8") == ["9521 2341 0740 8 = Masks"]
}

test "a short code that a quantity seems to complete doesn't tear a long one apart" {
  depot = depot_of(
    "name,shape,check\nBin,##-##,none\nCarton,##############,gs1",
    "code,name\n19521234338601,Saline",
  )
  expect found_in(depot, "1952 1234 3386 01 12 boxes") == ["1952 1234 3386 01 = Saline"]
}

test "a stocked code with a character missing, added or of the wrong kind is found" {
  written = each("952123410408", "DP-4829913-1", "95212341O7408", "DP-48291-1", "SH-C12-04-I")
  expect found(written) == ["{written} = misshapen"]
}

test "a word of one letter isn't taken for a missing digit" {
  expect found("a 521234107408") == ["521234107408 = misshapen"]
  expect found("952123410740 I think") == ["952123410740 = misshapen"]
  expect found("952123410740\u{a0}a box") == ["952123410740 = misshapen"]
  expect found("9 521234 10740{each(" ", "\u{a0}")}a box") == ["9 521234 10740 = misshapen"]
}

test "a slash divides a code only if one of the depot's shapes has it" {
  depot = depot_of("name,shape,check\nBin,@/##/##,none", "code,name\nA1203,Top bin")
  expect found_in(depot, "in a/12/03.") == ["a/12/03 = Top bin"]
  expect found("9521234/107408") == []
}

test "a soft hyphen, a zero-width space or an en dash divides a code, but an em dash doesn't" {
  written = "9521234{each("\u{ad}", "\u{200b}", "\u{2013}")}107428"
  expect found(written) == ["{written} = wrong"]
  expect found("9521234\u{2014}107428") == []
}

const gaps = ["", " ", "\n", "\r\n", "\t", "-", "-\n  ", "\n\n", "\u{a0}", "\u{2009}", "\u{2011}"]

// Puts a gap before each character but the first.
fn divided(code: Str, gap_picks: [u8]) -> Text {
  var written = ""
  for at, byte in code.bytes {
    if at > 0 { written.add(gaps[gap_picks[at] % gaps.size]) }
    written.push(byte)
  }

  written
}

test "stocked codes are found however they're divided" (picks: List<(u8, [u8; 14])>) {
  depot = demo_depot()
  items = depot.items.values()
  var note = "", expected = List<Text>()
  for (pick, gap_picks) in picks {
    item = items[pick % items.size]
    written = divided(item.code, gap_picks)
    note.add("{written} ")
    expected.push("{written} = {item.name}")
  }

  expect found_in(depot, note) == expected
}

// A pick for each character of a code.
type Picks = [u8; 16]

data DrawnPattern { size: u8, shape: Picks, check: Method?, stocked: Picks }
type DrawnPatterns = List<DrawnPattern> where 1 <= it.size <= 3

// Each pattern has one code in stock.
fn drawn_depot(drawn: [DrawnPattern]) -> Depot {
  symbols = "######@K7 -/"
  var depot = Depot(drawn.map(each => {
    start = each.shape[..each.size % 15].map(pick => "{Char(symbols[pick % symbols.size])}")
    Pattern("Drawn", "{start.join("")}##", each.check)
  }))

  for at, each in drawn {
    code = valid_code(depot.patterns[at], each.stocked)
    if not depot.items.has(code) { depot.add_item(code, "Item {at}") }
  }

  depot
}

fn valid_code(kind: Pattern, picks: Picks) -> Code {
  var code = ""
  for at, slot in kind.slots {
    code.push(match slot {
      _ if at + 1 == kind.slots.size and kind.check is some(method) => method.digit_for(code)
      '#' => '0' + picks[at] % 10
      '@' => 'A' + picks[at] % 26
      else => slot
    })
  }

  code
}

// Returns a drawn code and the first stocked one, each with every digit at its end too. So there
// are stocked, unknown and invalid codes, both near the stock list and far from it.
fn codes_of_every_status(depot: Depot, kind: Pattern, picks: Picks) -> List<Code> {
  stocked = depot.items.keys().filter(code => kind.fits(code))
  [valid_code(kind, picks), stocked[0]].flat_map(code => {
    [code] + List.filled_by(10, digit => "{code[..code.size - 1]}{digit}")
  })
}

fn expect_found_whole(depot: Depot, written: Str) {
  code = code_of(written)
  whole = Finding { start: 5, end: 5 + written.size, code, verdict: depot.judge(code) }
  expect find_codes(depot, "Wet ({written}) today.") == [whole]
}

// Returns whether some of a code's pieces make a shorter code that could fairly be read instead:
// one that's valid or near the stock list, or that leaves room for a second.
fn has_rival_inside(depot: Depot, written: Str) -> Bool {
  pieces = written.bytes.split_where(byte => not is_code_byte(byte)).filter(piece => piece.size > 0)
  for first in 0..pieces.size {
    for end in first + 1..=min(pieces.size, first + pieces.size - 1) {
      part = pieces[first..end].join("").upper_ascii().utf8_lossy()
      is_rival = match depot.judge(part) {
        :stocked(_) | :unknown(_) => true
        :wrong_check_digit(_) => depot.near(part).size > 0 or 2 * part.size <= code_of(written).size
        :no_pattern => depot.near(part).size > 0 and part.size >= 7
      }

      if is_rival { return true }
    }
  }

  false
}

fn is_marked_whole(depot: Depot, written: Str) -> Bool {
  find_codes(depot, written) is [finding] and finding.end - finding.start == written.size
}

fn is_as_printed(depot: Depot, written: Str) -> Bool {
  code = code_of(written)
  depot.patterns.any(kind => kind.fits(code) and kind.format(code) == written.upper_ascii())
}

fn is_stocked_or_as_printed(depot: Depot, written: Str) -> Bool {
  depot.items.has(code_of(written)) or is_as_printed(depot, written)
}

// Returns whether some of a code's pieces look like a code by themselves, with a short word beside
// them. README.md gives this limit.
fn is_divided_at_short_word(depot: Depot, written: Str) -> Bool {
  if is_stocked_or_as_printed(depot, written) { return false }

  pieces = split_words(depot, written)
  for at, piece in pieces {
    text = written[piece.start..piece.end]
    if text.size > 2 or (text.size == 2 and text.to_u64() is none) { continue }

    (before, after) = (unicode.trim(written[..piece.start]), unicode.trim(written[piece.end..]))
    neighbors = pieces[..at].map(other => before[other.start..])
      + pieces[at + 1..].map(other => after[..after.size - written.size + other.end])
    if neighbors.any(part => {
      (unicode.words(part).size == 1 or is_as_printed(depot, part)) and is_marked_whole(depot, part)
    }) {
      return true
    }
  }

  false
}

test "a code of any status and pattern is found however it's divided" (
  drawn: DrawnPatterns,
  picks: Picks,
  gap_picks: Picks,
  is_lower: Bool,
) {
  depot = each(demo_depot(), drawn_depot(drawn))

  // About half of the places get no gap, so that the pieces differ in size.
  sparse_picks = gap_picks.map(pick => if pick % 2 == 0 { 0 } else { pick / 2 })
  for code in depot.patterns.flat_map(kind => codes_of_every_status(depot, kind, picks)) {
    written = divided(if is_lower { code.lower_ascii() } else { code }, sparse_picks)
    if has_rival_inside(depot, written) or is_divided_at_short_word(depot, written) {
      expect not find_codes(depot, written).is_empty()
    } else {
      expect_found_whole(depot, written)
    }
  }
}

test "any of the demo's codes is found whole if it's divided where it's printed" (picks: Picks) {
  depot = demo_depot()
  gap = each(gaps)
  for kind in depot.patterns {
    for code in codes_of_every_status(depot, kind, picks) {
      expect_found_whole(depot, kind.format(code).replace("-", " ").replace(" ", gap))
    }
  }
}

test "the carton code for any stocked product is found whole as it's printed, valid or not" {
  depot = demo_depot()
  carton = depot.patterns[1]
  for product in depot.items.keys().filter(code => code.size == 13) {
    for ends in 0..100 {
      expect_found_whole(depot, carton.format("{ends / 10}{product[..12]}{ends % 10}"))
    }
  }
}

// The second depot stocks a carton but not the product in it, so each is near the other's code.
fn demo_or_cartons_only() -> Depot {
  cartons_only = depot_of(demo_patterns, """
    code,name
    19521234338601,Saline case
    4006381333931,Markers
    DP-482913-1,Battery
    SH-C12-04-1,Rack
    """)
  each(demo_depot(), cartons_only)
}

// Returns codes of every pattern and status, as they're printed. Some of the cartons are for a
// stocked product, and some of the products are from a stocked carton.
fn printed_codes(depot: Depot, picks: Picks) -> List<Text> {
  (product, carton) = (depot.patterns[0], depot.patterns[1])
  depot.patterns.flat_map(
    kind => codes_of_every_status(depot, kind, picks).map(c => kind.format(c))
  )
    + List.filled_by(10, digit => product.format("952123433860{digit}"))
    + List.filled_by(10, digit => carton.format("{picks[0] % 2}952123410740{digit}"))
}

data ListedCode { pick: u8, is_divided: Bool, gap_pick: u8 }

test "each code in a list is found whole, if it's in one piece or as it's printed" (
  picks: Picks,
  list: List<ListedCode>,
) {
  depot = demo_or_cartons_only()
  codes = printed_codes(depot, picks)
  var note = "", expected = List<Text>()
  for listed in list {
    printed = codes[listed.pick % codes.size]
    written = if listed.is_divided { copy printed } else { code_of(printed) }
    note.add(written + gaps[1 + listed.gap_pick % (gaps.size - 1)])
    expected.push(written)
  }

  expect find_codes(depot, note).map(finding => copy note[finding.start..finding.end]) == expected
}

// A quantity of three digits may still be taken for one more part of it.
test "no quantity cuts a part off a code that's written as it's printed" (
  picks: Picks,
  quantity: u8,
) {
  depot = demo_or_cartons_only()
  for written in printed_codes(depot, picks) {
    for note in ["ward {quantity} {written} today", "ward {written} {quantity} boxes"] {
      expect find_codes(depot, note) is [finding]
        and note[finding.start..finding.end].contains(written)
    }
  }
}

const short_words = List.filled_by(100, number => "{number}")
  + ["00", "04", "a", "D", "I", "s", "x", "X"].map(word => "{word}")

const white_space = [" ", "  ", "\t", "\n", "\r\n", "\n\n", "\u{a0}", "\u{2009}"]

test "no short word changes how a stocked code that lacks an end is read, but by completing one" {
  depot = demo_depot()
  is_hyphenated = each(false, true)
  for code, item in depot.items {
    whole = if is_hyphenated { item.formatted_code().replace(" ", "-") } else { copy code }
    for written in [whole[1..], whole[..whole.size - 1]].map(part => part.trim_chars("-")) {
      expect is_marked_whole(depot, written)
      alone = found_in(depot, written)
      for note in short_words.flat_map(word => ["{word} {written}", "{written} {word}"]) {
        expected = if depot.items.get(code_of(note)) is some(completed) {
          ["{note} = {completed.name}"]
        } else if note == "1-95-21234-33860 4" {
          ["95-21234-33860 4 = Saline 0.9% 500 ml"]  // All but its first group is a stocked code.
        } else {
          alone
        }

        expect found_in(depot, note) == expected
      }
    }
  }
}

// Returns codes of every status, whole and with an end missing, in each way that sets them apart
// from a short word.
fn compact_or_printed_codes(depot: Depot, picks: Picks) -> List<Text> {
  depot.patterns.flat_map(kind => codes_of_every_status(depot, kind, picks).flat_map(code => {
    printed = kind.format(code).trim_chars(dividers).lower_ascii()
    [copy code, copy code[1..], copy code[..code.size - 1], printed.replace(" ", "-")]
      + if is_stocked_or_as_printed(depot, printed) { [printed] } else { [] }
  }))
}

// Returns whether a stocked or printed code runs from the left text into the right one.
fn is_bridged(depot: Depot, left: Str, space: Str, right: Str) -> Bool {
  any start in 0..left.size {
    (start == 0 or not is_code_byte(left[start - 1])) and any end in 1..=right.size {
      (end == right.size or not is_code_byte(right[end]))
        and is_stocked_or_as_printed(depot, left[start..] + space + right[..end])
    }
  }
}

test "a short word beside any code is read as if a comma stood between them" (
  drawn: DrawnPatterns,
  picks: Picks,
  word_pick: u8,
  space_pick: u8,
) {
  depot = each(demo_depot(), drawn_depot(drawn))
  word = short_words[word_pick % short_words.size]
  space = white_space[space_pick % white_space.size]
  for written in compact_or_printed_codes(depot, picks) {
    if not is_marked_whole(depot, written) { continue }
    for (left, right) in [(word, written), (written, word)] {
      if is_bridged(depot, left, space, right) { continue }
      expect found_in(depot, left + space + right) == found_in(depot, "{left},{space}{right}")
    }
  }
}

// Its pieces may look like another code and a short word, as in "3 952123 410740 8".
test "a stocked code in three pieces is found whole between quantities" {
  depot = demo_depot()
  for code, item in depot.items {
    for first in 1..code.size {
      for second in first + 1..code.size {
        written = "{code[..first]} {code[first..second]} {code[second..]}"
        expect found_in(depot, "Ward 3 {written} 7 boxes") == ["{written} = {item.name}"]
      }
    }
  }
}

test "a short word is part of a code that it makes just as it's printed" {
  depot = depot_of(
    "name,shape,check\nBin,####,none\nBay,#### @,none\nAisle,## #### ###,none",
    "code,name\n9999,Top bin",
  )
  written = each("1234 A", "1234 a", "56 1234 789")
  expect found_in(depot, written) == ["{written} = unknown"]
  expect found_in(depot, each("1234  A", "1234\nA", "56 1234\n789")) == ["1234 = unknown"]
}

test "anything else beside a code may still be part of it" {
  (written, label) = each(
    ("9521234770153-5", "unknown"),
    ("9521234770153 - 5", "unknown"),
    ("9521234 770153 5", "unknown"),
    ("9 521234\n770153 5", "unknown"),
    ("952123477015 2", "unknown"),
    ("952123410740-a", "misshapen"),
    ("9521234107 409", "wrong"),
  )
  expect found(written) == ["{written} = {label}"]
}

const fragments = [
  "9521234", "107408", "107428", "1", "SH", "c12", "04", " ", " ", "\n", "-", "é", ".",
]

test "findings are in order, and each has the code that's written there" (
  picks: List<u8>,
  end: Text,
) {
  note = picked_from(fragments, picks) + end
  var previous_end = 0
  for finding in find_codes(demo_depot(), note) {
    expect previous_end <= finding.start < finding.end
    expect code_of(note[finding.start..finding.end]) == finding.code
    previous_end = finding.end
  }
}

fn expect_same_as_full_search(depot: Depot, original: Str, edited: Str) {
  updated = find_after_edit(depot, original, find_codes(depot, original), edited)
  expect updated == find_codes(depot, edited)
}

test "searching after any edit finds what a full search would" (parts: [List<u8>; 4]) {
  [before, removed, added, after] = parts
  original = picked_from(fragments, before + removed + after)
  expect_same_as_full_search(demo_depot(), original, picked_from(fragments, before + added + after))
}

test "searching after a cut or a paste anywhere in a busy note finds what a full search would" {
  depot = demo_depot()
  note = "DP-489213-1,9521234.107408 2 9521234\n107428;sh-c12-04-1,9521234770152"
  for start in 0..note.size {
    for end in start..=min(start + 15, note.size) {
      shorter = note[..start] + note[end..]
      expect_same_as_full_search(depot, note, shorter)
      expect_same_as_full_search(depot, shorter, note)
    }
  }
}

test "a date or a long number doesn't tear a code that's written as it's printed" {
  rest = each("\n\n", " ", " - ") + each("2027-01-03: dried out", "45001234")
  expect found("Wet carton 9 521234 770153{rest}") == ["9 521234 770153 = wrong"]
  expect found("Wet carton 1 95 21234 77015 3 2027-01-03") == ["1 95 21234 77015 3 = wrong"]
  expect found("Order 4500123 9 521234 770152 2027-01-09") == ["9 521234 770152 = unknown"]
  expect found("9521234107408\n\n9 521234 207405 2027-01-04")
    == ["9521234107408 = Surgical masks", "9 521234 207405 = unknown"]
}

test "a date or a long number doesn't tear a stocked code" {
  (written, rest) = each(
    ("9521 2341 0740 8", " 2027-01-09 0640"),
    ("9521 2341 0740 8", "\n2027-01-09 0640 leak found"),
    ("9521 2341 0740 8", " 036000291452"),
    ("952123410740\n8", " 2027-01-09 0640"),
  )
  expect found("Masks {written}{rest}") == ["{written} = Surgical masks"]
}

test "a stocked code is only part of a longer one if that's written as it's printed" {
  expect found("Order 4500123 1 95 21234 33860 4 2027-01-09") == ["1 95 21234 33860 4 = wrong"]
  expect found("Order 4500123 95 21234 33860 4 2027-01-09")
    == ["95 21234 33860 4 = Saline 0.9% 500 ml"]
}

test "where a stocked code overlaps a printed one, the scores decide" {
  expect found("SH-C12-04-1 95 21234 33860 1")
    == ["SH-C12-04 = misshapen", "1 95 21234 33860 1 = Saline 0.9% 500 ml, case of 20"]
}

// Returns where the note has a code of eight or more characters that's stocked or is as it's
// printed. All that's between its words may divide a code.
fn stocked_or_printed_ranges(depot: Depot, note: Str) -> List<(Size, Size)> {
  words = split_words(depot, note)
  var ranges = List<(Size, Size)>()
  for at, first in words {
    for last in words[at..].first_items(16) {
      written = note[first.start..last.end]
      if code_of(written).size >= 8 and is_stocked_or_as_printed(depot, written) {
        ranges.push((first.start, last.end))
      }
    }
  }

  ranges
}

// Of two that overlap, only one can be whole, unless it's inside the other.
fn expect_nothing_torn(depot: Depot, note: Str) {
  (ranges, findings) = (stocked_or_printed_ranges(depot, note), find_codes(depot, note))
  for (start, end) in ranges {
    if ranges.any(((from, to)) => from < end and start < to and (start < from or to < end)) {
      continue
    }

    expect findings.any(finding => finding.start <= start and end <= finding.end)
  }
}

data DrawnNumber { size: u8, digits: u32, gap_pick: u8 }
type DrawnNumbers = List<DrawnNumber> where it.size <= 4

// Each has one to nine digits, and a gap on either side.
fn numbers_of(drawn: [DrawnNumber]) -> Text {
  numbers = drawn.map(number => {
    digits = Int(number.digits).zero_pad(9).last_bytes(1 + number.size % 9)
    digits + gaps[1 + number.gap_pick % (gaps.size - 1)]
  })

  " {numbers.join("")}"
}

test "no numbers tear a long code that's stocked or is as it's printed" (
  drawn: DrawnPatterns,
  picks: Picks,
  gap_picks: Picks,
  before: DrawnNumbers,
  after: DrawnNumbers,
) {
  depot = each(demo_depot(), drawn_depot(drawn))
  sparse_picks = gap_picks.map(pick => if pick % 2 == 0 { 0 } else { pick / 2 })
  printed = depot.patterns.flat_map(kind => {
    codes_of_every_status(depot, kind, picks).map(code => kind.format(code))
  })

  for written in printed + depot.items.keys().map(code => divided(code, sparse_picks)) {
    expect_nothing_torn(depot, numbers_of(before) + written + numbers_of(after))
  }
}
