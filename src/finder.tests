import ./finder_helpers {
  DrawnPatterns, Picks, codes_of_every_status, divided, drawn_depot, expect_found_whole, found,
  found_in, is_as_printed, is_marked_whole, is_stocked_or_as_printed, sparse,
}
import ./helpers { demo_depot, picked_from }

test "codes are found in a sentence, and judged" {
  expect found("Wet (9521234107408) at sh-c12-04-1; see 9521234770152, or 9521234107428.") == [
    "9521234107408 = Surgical masks",
    "sh-c12-04-1 = Cold room rack",
    "9521234770152 = unknown",
    "9521234107428 = wrong",
  ]
}

test "ordinary words and numbers aren't codes" {
  expect found(each("", "Café ☕", "On 2027-01-08 at 14:30, ring 020 7946 0958 about 1200.")) == []
  expect found(each("952123410740812345", "9521234, 107408", "9521234. 107408")) == []
}

test "stocked codes are found however they're divided" (picks: List<(u8, [u8; 14])>) {
  depot = demo_depot()
  items = depot.items.values()
  var note = "", expected = List<Text>()
  for (pick, gap_picks) in picks {
    item = items[pick % items.size]
    written = divided(item.code, gap_picks)
    note.add("{written} ")
    expected.push("{written} = {item.name}")
  }

  expect found_in(depot, note) == expected
}

// Returns whether some of a code's pieces make a shorter code that could fairly be read instead:
// one that's valid or near the stock list, or that leaves room for a second.
fn has_rival_inside(depot: Depot, written: Str) -> Bool {
  pieces = written.bytes.split_where(byte => not is_code_byte(byte)).filter(piece => piece.size > 0)
  for first in 0..pieces.size {
    for end in first + 1..=min(pieces.size, first + pieces.size - 1) {
      part = pieces[first..end].join("").upper_ascii().utf8_lossy()
      is_rival = match depot.judge(part) {
        :stocked(_) | :unknown(_) => true
        :wrong_check_digit(_) =>
          depot.near(part, 2).size > 0 or 2 * part.size <= code_of(written).size
        :no_pattern => depot.near(part, 1).size > 0 and part.size >= 7
      }

      if is_rival { return true }
    }
  }

  false
}

// Returns whether some of a code's pieces look like a code by themselves, with a short word beside
// them. README.md gives this limit.
fn is_divided_at_short_word(depot: Depot, written: Str) -> Bool {
  if is_stocked_or_as_printed(depot, written) { return false }

  pieces = split_words(depot, written)
  for at, piece in pieces {
    text = written[piece.start..piece.end]
    if text.size > 2 or (text.size == 2 and text.to_u64() is none) { continue }

    (before, after) = (unicode.trim(written[..piece.start]), unicode.trim(written[piece.end..]))
    neighbors = pieces[..at].map(other => before[other.start..])
      + pieces[at + 1..].map(other => after[..after.size - written.size + other.end])
    if neighbors.any(part => {
      (unicode.words(part).size == 1 or is_as_printed(depot, part)) and is_marked_whole(depot, part)
    }) {
      return true
    }
  }

  false
}

test "a code of any status and pattern is found however it's divided" (
  drawn: DrawnPatterns,
  picks: Picks,
  gap_picks: Picks,
  is_lower: Bool,
) {
  depot = each(demo_depot(), drawn_depot(drawn))

  for code in depot.patterns.flat_map(kind => codes_of_every_status(depot, kind, picks)) {
    written = divided(if is_lower { code.lower_ascii() } else { code }, sparse(gap_picks))
    if has_rival_inside(depot, written) or is_divided_at_short_word(depot, written) {
      expect not find_codes(depot, written).is_empty()
    } else {
      expect_found_whole(depot, written)
    }
  }
}

const fragments = [
  "9521234", "107408", "107428", "1", "SH", "c12", "04", " ", " ", "\n", "-", "é", ".",
]

test "findings are in order, and each has the code that's written there" (
  picks: List<u8>,
  end: Text,
) {
  note = picked_from(fragments, picks) + end
  var previous_end = 0
  for finding in find_codes(demo_depot(), note) {
    expect previous_end <= finding.start < finding.end
    expect code_of(note[finding.start..finding.end]) == finding.code
    previous_end = finding.end
  }
}

fn expect_same_as_full_search(depot: Depot, original: Str, edited: Str) {
  updated = find_after_edit(depot, original, find_codes(depot, original), edited)
  expect updated == find_codes(depot, edited)
}

test "searching after any edit finds what a full search would" (parts: [List<u8>; 4]) {
  [before, removed, added, after] = parts
  original = picked_from(fragments, before + removed + after)
  expect_same_as_full_search(demo_depot(), original, picked_from(fragments, before + added + after))
}

test "searching after a cut or a paste anywhere in a busy note finds what a full search would" {
  depot = demo_depot()
  note = "DP-489213-1,9521234.107408 2 9521234\n107428;sh-c12-04-1,9521234770152"
  for start in 0..note.size {
    for end in start..=min(start + 15, note.size) {
      shorter = note[..start] + note[end..]
      expect_same_as_full_search(depot, note, shorter)
      expect_same_as_full_search(depot, shorter, note)
    }
  }
}
