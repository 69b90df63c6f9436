// Finds the codes in a note.
//
// Since spaces may divide a code, the same digits can often be read in several ways, as when a
// quantity comes just before it. So each run of words that could be a code gets a score, and the
// note is read in the way that has the highest total. A reading that turns out to be part of a code
// that's written as it's printed then gives way to that code.
import ./code { Code, code_of, is_code_byte, spelled_by }
import ./depot { Depot, Verdict }
import ./pattern { dividers }

// `start` and `end` are byte offsets in the note.
pub data Finding { start: Size, end: Size, code: Code, verdict: Verdict }

// The finding has the code that's written where it points, and the depot's verdict on that code.
pub spec fn is_truthful(finding: Finding, depot: Depot, note: [u8]) -> Bool {
  finding.start < finding.end <= note.size
    and finding.code.bytes == spelled_by(note[finding.start..finding.end])
    and finding.code.size > 0
    and finding.verdict == depot.judge(finding.code)
}

// No two findings overlap, so no character has two verdicts.
pub spec fn are_in_order(findings: [Finding]) -> Bool {
  every later in 0..findings.size {
    every earlier in 0..later { findings[earlier].end <= findings[later].start }
  }
}

// A run of digits and letters. It's joined if a code could carry on into it from the word before.
data Word { start: Size, end: Size, has_digit: Bool, is_joined: Bool }

// A run of words that could be a code. `next_word` is the position of the word after it.
data Reading { finding: Finding, next_word: Size, score: Int }

spec fn Reading.starts_at(self, first: Int, words: [Word]) -> Bool {
  0 <= first < @next_word <= words.size
    and @finding.start == words[first].start
    and @finding.end == words[@next_word - 1].end
}

spec fn lie_in_order(words: [Word], note: [u8], end: Int) -> Bool {
  every later in 0..words.size {
    words[later].start < words[later].end <= end <= note.size
      and code.is_alphanumeric(note[words[later].start])
      and every earlier in 0..later { words[earlier].end <= words[later].start }
  }
}

// What each character of a reading scores. Stocked is more than twice unknown, so that a stocked
// code isn't torn in two to complete the stray numbers on either side of it.
table Evidence         | points: Int {
  stocked              | 12
  one_slip_from_stock  | 10
  two_slips_from_stock | 7
  passes_check         | 5
  has_shape            | 4
}

// Shorter numbers are too often one slip from a stocked code by chance.
const min_misshapen_size = 7

// Returns the codes in the order that they're written.
pub fn find_codes(depot: Depot, note: Str) -> List<Finding> {
  claim every finding in result { is_truthful(finding, depot, note) }
  claim are_in_order(result)

  words = split_words(depot, note)
  chosen = best_readings(depot, note, words)
  var findings = List<Finding>(), first_free = 0
  for at in 0..words.size {
    invariant every finding in findings { is_truthful(finding, depot, note) }
    invariant are_in_order(findings)
    invariant 0 <= first_free
      and if first_free < words.size {
        every finding in findings { finding.end <= words[first_free].start }
      }

    if at < first_free { continue }
    best = chosen.get(at) else continue
    reading = if printed_code_around(depot, note, words, first_free, at, best) is some(whole)
        and not any later in best.next_word..whole.next_word { chosen.has(later) } {
      whole
    } else {
      best
    }

    findings.push(reading.finding)
    first_free = reading.next_word
  }

  findings
}

// Returns the reading to take at each word, if none before it has taken that word.
fn best_readings(depot: Depot, note: Str, words: [Word]) -> Map<Size, Reading> {
  proved require lie_in_order(words, note, note.size)
  claim every at, reading in result {
    reading.starts_at(at, words) and is_truthful(reading.finding, depot, note)
  }

  // Working backward, `totals` has the best score for the rest of the note from each word on, and
  // `chosen` has the reading that starts at that word, if the best score needs one.
  var totals = List.filled(words.size + 1, 0), chosen = Map<Size, Reading>()
  for first in reverse 0..words.size {
    invariant every at, kept in chosen {
      kept.starts_at(at, words) and is_truthful(kept.finding, depot, note)
    }

    totals[first] = totals[first + 1]
    for reading in readings_from(depot, note, words, first) {
      invariant every at, kept in chosen {
        kept.starts_at(at, words) and is_truthful(kept.finding, depot, note)
      }

      total = reading.score + totals[reading.next_word]

      // On a tie the shorter reading stays, so that a repair can't swallow a neighboring word.
      if total > totals[first] {
        totals[first] = total
        chosen[first] = reading
      }
    }
  }

  chosen
}

// Part of a carton code can score more as a product code, though nobody would divide one that way.
// So unless `part`, which begins at word `at`, is in one piece or is divided like its own pattern,
// this returns a code around it that is divided like its pattern.
fn printed_code_around(
  depot: Depot,
  note: Str,
  words: [Word],
  first_free: Size,
  at: Size,
  part: Reading,
) -> Reading? {
  proved require lie_in_order(words, note, note.size) and part.starts_at(at, words)
  claim if result is some(whole) {
    is_truthful(whole.finding, depot, note)
      and whole.next_word >= part.next_word
      and any first in first_free..=at { whole.starts_at(first, words) }
  }

  if part.next_word == at + 1 { return none }
  is_as_printed = depot.patterns.any(pattern => {
    pattern.fits(part.finding.code) and have_sizes(words[at..part.next_word], pattern.group_sizes())
  })

  if is_as_printed { return none }
  for pattern in depot.patterns {
    sizes = pattern.group_sizes()
    for first in max(first_free, part.next_word - sizes.size)..=min(at, words.size - sizes.size) {
      next_word = first + sizes.size
      if not have_sizes(words[first..next_word], sizes) { continue }
      for whole in readings_from(depot, note, words, first) {
        if whole.next_word == next_word and pattern.fits(whole.finding.code) { return whole }
      }
    }
  }

  none
}

fn have_sizes(words: [Word], sizes: [Int]) -> Bool {
  words.size == sizes.size and every at, word in words { word.end - word.start == sizes[at] }
}

// Returns the codes in `edited`, given the `findings` from before the edit. No reading crosses
// punctuation such as a comma, so only the clauses that the edit touched are searched again.
pub fn find_after_edit(
  depot: Depot,
  original: Str,
  findings: [Finding],
  edited: Str,
) -> List<Finding> {
  proved require every finding in findings { is_truthful(finding, depot, original) }
  proved require are_in_order(findings)
  claim every finding in result { is_truthful(finding, depot, edited) }
  claim are_in_order(result)

  prefix = original.common_prefix(edited)
  suffix = original[prefix.size..].common_suffix(edited[prefix.size..])
  start = prefix.bytes.find_last_where(byte => ends_clause(depot, byte)) else 0
  clause_rest = suffix.bytes.find_where(byte => ends_clause(depot, byte)) else suffix.size
  end = edited.size - suffix.size + clause_rest
  growth = edited.size - original.size

  earlier = findings.filter(finding => finding.end <= start)
  touched = find_codes(depot, edited[start..end])
  later = findings.filter(finding => finding.start + growth >= end)
  earlier + shifted(touched, start) + shifted(later, growth)
}

fn shifted(findings: [Finding], offset: Int) -> List<Finding> {
  findings.map(each => Finding { ..each, start: each.start + offset, end: each.end + offset })
}

fn ends_clause(depot: Depot, byte: u8) -> Bool {
  byte < 0x80 and not is_code_byte(byte) and not may_divide_code(depot, Char(byte))
}

// Returns the readings that begin with the word at `first`, from the shortest to the longest.
fn readings_from(depot: Depot, note: Str, words: [Word], first: Size) -> List<Reading> {
  proved require lie_in_order(words, note, note.size)
  claim every reading in result {
    reading.starts_at(first, words) and is_truthful(reading.finding, depot, note)
  }

  var readings = List<Reading>(), size = 0, has_digit = false
  start = words[first].start
  for last in first..words.size {
    word = words[last]
    if last > first and not word.is_joined { break }

    // A slip can make a code one character longer or shorter.
    size += word.end - word.start
    if depot.patterns.all(pattern => size > pattern.slots.size + 1) { break }
    has_digit = has_digit or word.has_digit
    if not has_digit or depot.patterns.all(pattern => (size - pattern.slots.size).abs() > 1) {
      continue
    }

    written = note[start..word.end]
    code = code_of(written)
    finding = Finding { start, end: word.end, code, verdict: depot.judge(code) }
    if score_of(depot, finding, written) is some(score) {
      readings.push(Reading { finding, next_word: last + 1, score })
    }
  }

  readings
}

// Returns none if there's no reason to take it for a code. Something that fits no pattern is a code
// only if it's a slip away from a stocked one.
fn score_of(depot: Depot, finding: Finding, written: Str) -> Int? {
  size = finding.code.size
  match finding.verdict {
    :stocked(_) => size * Evidence.stocked.points
    :unknown(_) => near_miss_score(depot, finding.code) else (size * Evidence.passes_check.points)
    :wrong_check_digit(_) => {
      near_miss_score(depot, finding.code) else (size * Evidence.has_shape.points)
    }
    :no_pattern if size < min_misshapen_size => none
    :no_pattern => {
      score = try near_miss_score(depot, finding.code)
      score - lone_letters_at_ends(written) * Evidence.one_slip_from_stock.points
    }
  }
}

// An extra character scores nothing, since it's as likely to be a quantity beside the code.
fn near_miss_score(depot: Depot, code: Str) -> Int? {
  scores = depot.near(code).map((meant, slips) => {
    evidence: Evidence = if slips.size == 1 { :one_slip_from_stock } else { :two_slips_from_stock }
    min(meant.size, code.size) * evidence.points
  })

  scores.max()
}

// Such a letter is more likely to be a word, such as "a", than a mistyped digit.
fn lone_letters_at_ends(written: Str) -> Int {
  parts = written.words().list()
  [parts[0], parts[parts.size - 1]].count(part => part.size == 1 and part[0].is_letter())
}

fn split_words(depot: Depot, note: Str) -> List<Word> {
  claim lie_in_order(result, note, note.size)

  var words = List<Word>(), end = 0
  while note.bytes[end..].find_where(is_code_byte) is some(gap_size) {
    invariant lie_in_order(words, note, end)

    start = end + gap_size
    is_joined = note[end..start].chars.all(char => may_divide_code(depot, char))
    rest = note.bytes[start..]
    end = start + (rest.find_where(byte => not is_code_byte(byte)) else rest.size)
    has_digit = note.bytes[start..end].any(byte => byte.is_digit())
    words.push(Word { start, end, has_digit, is_joined })
  }

  words
}

fn may_divide_code(depot: Depot, char: Char) -> Bool {
  if char.is_space() or char is '-' | '\u{2010}'..='\u{2013}' { return true }

  // Pasted text may have a soft hyphen or a zero-width space where a line could break.
  if char is '\u{ad}' | '\u{200b}' { return true }

  byte = u8.of(Int(char)) else return false
  dividers.has(byte) and depot.patterns.any(pattern => pattern.shape.has(byte))
}
