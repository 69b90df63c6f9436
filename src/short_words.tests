import ./finder_helpers {
  DrawnPatterns, Picks, codes_of_every_status, drawn_depot, found, found_in, is_marked_whole,
  is_stocked_or_as_printed,
}
import ./helpers { demo_depot, depot_of }

test "a code is picked out from between these two quantities" {
  (written, label) = each(
    ("9521234107408", "Surgical masks"),
    ("9521234107428", "wrong"),
    ("9521234770152", "unknown"),
  )
  expect found("ward 2 {written} 3 boxes") == ["{written} = {label}"]
}

test "a number after a bad code isn't taken for its check digit" {
  expect found("9521234107401 8 boxes") == ["9521234107401 = wrong"]
}

test "a short number is part of the stocked code that it completes" {
  written = each("1952123433860\n1", "1 9521234338601", "1 952123433860 1")
  expect found("Ward {written}") == ["{written} = Saline 0.9% 500 ml, case of 20"]
}

test "a short word is part of a code that it makes just as it's printed" {
  depot = depot_of(
    "name,shape,check\nBin,####,none\nBay,#### @,none\nAisle,## #### ###,none",
    "code,name\n9999,Top bin",
  )
  written = each("1234 A", "1234 a", "56 1234 789")
  expect found_in(depot, written) == ["{written} = unknown"]
  expect found_in(depot, each("1234  A", "1234\nA", "56 1234\n789")) == ["1234 = unknown"]
}

// Its pieces may look like another code and a short word, as in "3 952123 410740 8".
test "a stocked code in three pieces is found whole between quantities" {
  depot = demo_depot()
  for code, item in depot.items {
    for first in 1..code.size {
      for second in first + 1..code.size {
        written = "{code[..first]} {code[first..second]} {code[second..]}"
        expect found_in(depot, "Ward 3 {written} 7 boxes") == ["{written} = {item.name}"]
      }
    }
  }
}

// Returns the code with each number up to `most` before it, and then with each after it.
fn beside_quantities(written: Str, most: Size) -> List<Text> {
  List.filled_by(most + 1, number => "{number} {written}")
    + List.filled_by(most + 1, number => "{written} {number}")
}

// Returns what's found in each case where a quantity beside the code changes that.
fn misreadings(depot: Depot, written: Str) -> List<Text> {
  alone = found_in(depot, written)
  beside_quantities(written, 120)
    .map(numbers => found_in(depot, "ward {numbers} boxes"))
    .filter(reading => reading != alone)
    .map(reading => reading.join(", "))
}

test "no quantity becomes part of one of the demo's stocked codes" {
  depot = demo_depot()
  for code, item in depot.items {
    expect misreadings(depot, code) == [] and misreadings(depot, item.formatted_code()) == []
  }
}

test "no quantity makes a carton code of a product code that's far from any in stock" {
  expect misreadings(demo_depot(), each("9521234770152", "9521234770153")) == []
}

test "a quantity joins a stocked code only if that makes a longer one in the stock list" {
  bins = depot_of("name,shape,check\nBin,###,none\nBay,####,none", "code,name\n777,Bin\n7772,Bay")
  expect misreadings(bins, "777").filter(reading => not reading.contains("777 = Bin"))
    == ["777 2 = Bay"]
}

test "a digit beside a mistyped stocked code hides the slip only by making another stocked code" {
  depot = demo_depot()
  var hidden = List<Text>()
  for code, _ in depot.items {
    for at, meant in code.bytes {
      for key in "0123456789".bytes.filter(key => meant.is_digit() and key != meant) {
        typed = "{code[..at]}{Char(key)}{code[at + 1..]}"
        hidden += beside_quantities(typed, 9).filter(note => {
          find_codes(depot, note) is not [Finding { verdict: :wrong_check_digit(_), .. }]
        })
      }
    }
  }

  expect hidden == ["1 9521234338601"]
}

const short_words = List.filled_by(100, number => "{number}")
  + ["00", "04", "a", "D", "I", "s", "x", "X"].map(word => "{word}")

const white_space = [" ", "  ", "\t", "\n", "\r\n", "\n\n", "\u{a0}", "\u{2009}"]

test "no short word changes how a stocked code that lacks an end is read, but by completing one" {
  depot = demo_depot()
  is_hyphenated = each(false, true)
  for code, item in depot.items {
    whole = if is_hyphenated { item.formatted_code().replace(" ", "-") } else { copy code }
    for written in [whole[1..], whole[..whole.size - 1]].map(part => part.trim_chars("-")) {
      expect is_marked_whole(depot, written)
      alone = found_in(depot, written)
      for note in short_words.flat_map(word => ["{word} {written}", "{written} {word}"]) {
        expected = if depot.items.get(code_of(note)) is some(completed) {
          ["{note} = {completed.name}"]
        } else if note == "1-95-21234-33860 4" {
          ["95-21234-33860 4 = Saline 0.9% 500 ml"]  // All but its first group is a stocked code.
        } else {
          alone
        }

        expect found_in(depot, note) == expected
      }
    }
  }
}

// Returns codes of every status, whole and with an end missing, in each way that sets them apart
// from a short word.
fn compact_or_printed_codes(depot: Depot, picks: Picks) -> List<Text> {
  depot.patterns.flat_map(kind => codes_of_every_status(depot, kind, picks).flat_map(code => {
    printed = kind.format(code).trim_chars(dividers).lower_ascii()
    [copy code, copy code[1..], copy code[..code.size - 1], printed.replace(" ", "-")]
      + if is_stocked_or_as_printed(depot, printed) { [printed] } else { [] }
  }))
}

// Returns whether a stocked or printed code runs from the left text into the right one.
fn is_bridged(depot: Depot, left: Str, space: Str, right: Str) -> Bool {
  any start in 0..left.size {
    (start == 0 or not is_code_byte(left[start - 1])) and any end in 1..=right.size {
      (end == right.size or not is_code_byte(right[end]))
        and is_stocked_or_as_printed(depot, left[start..] + space + right[..end])
    }
  }
}

test "a short word beside any code is read as if a comma stood between them" (
  drawn: DrawnPatterns,
  picks: Picks,
  word_pick: u8,
  space_pick: u8,
) {
  depot = each(demo_depot(), drawn_depot(drawn))
  word = short_words[word_pick % short_words.size]
  space = white_space[space_pick % white_space.size]
  for written in compact_or_printed_codes(depot, picks) {
    if not is_marked_whole(depot, written) { continue }
    for (left, right) in [(word, written), (written, word)] {
      if is_bridged(depot, left, space, right) { continue }
      expect found_in(depot, left + space + right) == found_in(depot, "{left},{space}{right}")
    }
  }
}
