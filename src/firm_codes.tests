import ./finder_helpers {
  DrawnPatterns, Picks, codes_of_every_status, divided, drawn_depot, found, found_in,
  is_stocked_or_as_printed, some_gap, sparse,
}
import ./helpers { demo_depot, depot_of }

test "a stocked code isn't torn apart by the numbers around it" {
  expect found("lot 400638 9521234 107408 1333931") == ["9521234 107408 = Surgical masks"]
}

test "a date or a long number doesn't tear a code that's written as it's printed" {
  rest = each("\n\n", " ", " - ") + each("2027-01-03: dried out", "45001234")
  expect found("Wet carton 9 521234 770153{rest}") == ["9 521234 770153 = wrong"]
  expect found("Wet carton 1 95 21234 77015 3 2027-01-03") == ["1 95 21234 77015 3 = wrong"]
  expect found("Order 4500123 9 521234 770152 2027-01-09") == ["9 521234 770152 = unknown"]
  expect found("9521234107408\n\n9 521234 207405 2027-01-04")
    == ["9521234107408 = Surgical masks", "9 521234 207405 = unknown"]
}

test "a date or a long number doesn't tear a stocked code" {
  (written, rest) = each(
    ("9521 2341 0740 8", " 2027-01-09 0640"),
    ("9521 2341 0740 8", "\n2027-01-09 0640 leak found"),
    ("9521 2341 0740 8", " 036000291452"),
    ("952123410740\n8", " 2027-01-09 0640"),
  )
  expect found("Masks {written}{rest}") == ["{written} = Surgical masks"]
}

test "a stocked code is only part of a longer one if that's written as it's printed" {
  expect found("Order 4500123 1 95 21234 33860 4 2027-01-09") == ["1 95 21234 33860 4 = wrong"]
  expect found("Order 4500123 95 21234 33860 4 2027-01-09")
    == ["95 21234 33860 4 = Saline 0.9% 500 ml"]
}

test "a short code that a quantity seems to complete doesn't tear a long one apart" {
  depot = depot_of(
    "name,shape,check\nBin,##-##,none\nCarton,##############,gs1",
    "code,name\n19521234338601,Saline",
  )
  expect found_in(depot, "1952 1234 3386 01 12 boxes") == ["1952 1234 3386 01 = Saline"]
}

test "a code that's written as it's printed doesn't take a digit from its neighbor" {
  expect found("SH-C12-04-1 95 21234 33860 4")
    == ["SH-C12-04-1 = Cold room rack", "95 21234 33860 4 = Saline 0.9% 500 ml"]
  expect found("9 52 12341 07408 9 521234 104728")
    == ["9 52 12341 07408 = Surgical masks", "9 521234 104728 = Nitrile gloves, medium"]
}

test "where a stocked code overlaps a printed one, the scores decide" {
  expect found("SH-C12-04-1 95 21234 33860 1")
    == ["SH-C12-04 = misshapen", "1 95 21234 33860 1 = Saline 0.9% 500 ml, case of 20"]
}

// Returns where the note has a code of eight or more characters that's stocked or is as it's
// printed. All that's between its words may divide a code.
fn stocked_or_printed_ranges(depot: Depot, note: Str) -> List<(Size, Size)> {
  words = split_words(depot, note)
  var ranges = List<(Size, Size)>()
  for at, first in words {
    for last in words[at..].first_items(16) {
      written = note[first.start..last.end]
      if code_of(written).size >= 8 and is_stocked_or_as_printed(depot, written) {
        ranges.push((first.start, last.end))
      }
    }
  }

  ranges
}

// Of two that overlap, only one can be whole, unless it's inside the other.
fn expect_nothing_torn(depot: Depot, note: Str) {
  (ranges, findings) = (stocked_or_printed_ranges(depot, note), find_codes(depot, note))
  for (start, end) in ranges {
    if ranges.any(((from, to)) => from < end and start < to and (start < from or to < end)) {
      continue
    }

    expect findings.any(finding => finding.start <= start and end <= finding.end)
  }
}

data DrawnNumber { size: u8, digits: u32, gap_pick: u8 }
type DrawnNumbers = List<DrawnNumber> where it.size <= 4

// Each has one to nine digits, and a gap on either side.
fn numbers_of(drawn: [DrawnNumber]) -> Text {
  numbers = drawn.map(number => {
    digits = Int(number.digits).zero_pad(9).last_bytes(1 + number.size % 9)
    digits + some_gap(number.gap_pick)
  })

  " {numbers.join("")}"
}

test "no numbers tear a long code that's stocked or is as it's printed" (
  drawn: DrawnPatterns,
  picks: Picks,
  gap_picks: Picks,
  before: DrawnNumbers,
  after: DrawnNumbers,
) {
  depot = each(demo_depot(), drawn_depot(drawn))
  printed = depot.patterns.flat_map(kind => {
    codes_of_every_status(depot, kind, picks).map(code => kind.format(code))
  })

  for written in printed + depot.items.keys().map(code => divided(code, sparse(gap_picks))) {
    expect_nothing_torn(depot, numbers_of(before) + written + numbers_of(after))
  }
}
