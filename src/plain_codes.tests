import ./finder_helpers {
  Picks, codes_of_every_status, expect_found_whole, found, found_in, some_gap,
}
import ./helpers { demo_depot, demo_patterns, depot_of }

test "a code doesn't lose a digit to the one on the next line" {
  expect found("2 68 48253 38618 6\n2376475135043")
    == ["2 68 48253 38618 6 = unknown", "2376475135043 = wrong"]
  expect found("DP-730458-8\n6299696091472") == ["DP-730458-8 = wrong", "6299696091472 = wrong"]
}

test "a code that's written as it's printed doesn't trade its first digit for a quantity" {
  expect found("9 521234 770153 15 boxes") == ["9 521234 770153 = wrong"]
}

// Without its first digit, each of these is a product code with another status.
test "a carton code that's written as it's printed isn't cut down to a product code" {
  (written, label) = each(
    ("1 95 21234 10740 5", "unknown"),
    ("0 95 21234\n10740 8", "unknown"),
    ("1-95-21234-77015-2", "wrong"),
    ("1 95 21234 33860 4", "wrong"),
  )
  expect found("See {written} today.") == ["{written} = {label}"]
}

test "a stocked code that's in one piece or as it's printed doesn't grow into a longer one" {
  depot = depot_of(
    "name,shape,check\nBin,##-##,none\nBay,# ## ##,none\nAisle,# ####,none",
    "code,name\n1234,Top bin",
  )
  written = each("1234", "12-34")
  expect found_in(depot, "ward 5 {written}") == ["{written} = Top bin"]
}

test "the carton code for any stocked product is found whole as it's printed, valid or not" {
  depot = demo_depot()
  carton = depot.patterns[1]
  for product in depot.items.keys().filter(code => code.size == 13) {
    for ends in 0..100 {
      expect_found_whole(depot, carton.format("{ends / 10}{product[..12]}{ends % 10}"))
    }
  }
}

// The second depot stocks a carton but not the product in it, so each is near the other's code.
fn demo_or_cartons_only() -> Depot {
  cartons_only = depot_of(demo_patterns, """
    code,name
    19521234338601,Saline case
    4006381333931,Markers
    DP-482913-1,Battery
    SH-C12-04-1,Rack
    """)
  each(demo_depot(), cartons_only)
}

// Returns codes of every pattern and status, as they're printed. Some of the cartons are for a
// stocked product, and some of the products are from a stocked carton.
fn printed_codes(depot: Depot, picks: Picks) -> List<Text> {
  (product, carton) = (depot.patterns[0], depot.patterns[1])
  depot.patterns.flat_map(
    kind => codes_of_every_status(depot, kind, picks).map(c => kind.format(c))
  )
    + List.filled_by(10, digit => product.format("952123433860{digit}"))
    + List.filled_by(10, digit => carton.format("{picks[0] % 2}952123410740{digit}"))
}

data ListedCode { pick: u8, is_divided: Bool, gap_pick: u8 }

test "each code in a list is found whole, if it's in one piece or as it's printed" (
  picks: Picks,
  list: List<ListedCode>,
) {
  depot = demo_or_cartons_only()
  codes = printed_codes(depot, picks)
  var note = "", expected = List<Text>()
  for listed in list {
    printed = codes[listed.pick % codes.size]
    written = if listed.is_divided { copy printed } else { code_of(printed) }
    note.add(written + some_gap(listed.gap_pick))
    expected.push(written)
  }

  expect find_codes(depot, note).map(finding => copy note[finding.start..finding.end]) == expected
}

// A quantity of three digits may still be taken for one more part of it.
test "no quantity cuts a part off a code that's written as it's printed" (
  picks: Picks,
  quantity: u8,
) {
  depot = demo_or_cartons_only()
  for written in printed_codes(depot, picks) {
    for note in ["ward {quantity} {written} today", "ward {written} {quantity} boxes"] {
      expect find_codes(depot, note) is [finding]
        and note[finding.start..finding.end].contains(written)
    }
  }
}
