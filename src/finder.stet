// Finds the codes in a note.
//
// Since spaces may divide a code, the same digits can often be read in several ways, as when a
// quantity comes just before it. So each run of words that could be a code gets a score, and the
// note is read in the way that has the highest total. A reading that would tear a plainly written
// code apart is only a last resort. One that would tear a firm code is ruled out altogether, and so
// may be one that takes in a quantity.
part finder_proofs, firm_codes, label_products, plain_codes, scores, short_words, words

import unicode
import ./code { Code, code_of, is_alphanumeric, is_code_byte, spelled_by }
import ./code_tree { NearCodes }
import ./depot { Depot, Verdict, product_size }
import ./label_reader
import ./pattern { dividers }
import ./slip { max_slip_growth }

// A product or an impossible date is part of a label. Such a date fits no pattern, and its code is
// just what was typed.
pub type Role = code | product | bad_date

// `start` and `end` are byte offsets in the note.
pub data Finding { start: Size, end: Size, code: Code, verdict: Verdict, role: Role = :code }

// The cursor is still at a code just after it. Just after a date, it's back in the date's label.
pub fn Finding.is_at(self, cursor: Size) -> Bool {
  @start <= cursor <= @end and (cursor < @end or @role is not :bad_date)
}

// The finding has the code that's written where it points, and the depot's verdict on that code.
pub spec fn is_truthful(finding: Finding, depot: Depot, note: [u8]) -> Bool {
  finding.role is :code
    and finding.start < finding.end <= note.size
    and finding.code.bytes == spelled_by(note[finding.start..finding.end])
    and finding.code.size > 0
    and finding.verdict == depot.judge(finding.code)
    and is_in_one_clause(depot, note, finding.start, finding.end)
}

// No two findings overlap, so no character has two verdicts.
pub spec fn are_in_order(findings: [Finding]) -> Bool {
  every later in 0..findings.size {
    every earlier in 0..later { findings[earlier].end <= findings[later].start }
  }
}

// Whatever looks like a code is marked, though it may be read as a longer or a shorter one.
pub spec fn overlook_nothing(findings: [Finding], depot: Depot, note: [u8]) -> Bool {
  every start in 0..note.size {
    every end in start + 1..=note.size {
      if must_be_marked(depot, note, start, end) { is_marked(findings, start, end) }
    }
  }
}

// Only a stocked code is sure to be marked if it's divided where a comma is implied.
spec fn must_be_marked(depot: Depot, note: [u8], start: Int, end: Int) -> Bool {
  looks_like_code(depot, note, start, end)
    and (is_stocked(depot, spelled_by(note[start..end]))
      or every at in start + 1..end { not has_implied_comma(depot, note, at) })
}

spec fn is_stocked(depot: Depot, spelled: [u8]) -> Bool {
  any code, _ in depot.items { code.bytes == spelled }
}

spec fn is_marked(findings: [Finding], start: Int, end: Int) -> Bool {
  any finding in findings { finding.start < end and start < finding.end }
}

// The range is whole words, which have a pattern's shape but for spaces, line breaks and hyphens.
spec fn looks_like_code(depot: Depot, note: [u8], start: Int, end: Int) -> Bool {
  are_whole_words(note, start, end)
    and every at in start..end { is_alphanumeric(note[at]) or is_plain_gap(note[at]) }
    and any at in start..end { note[at].is_digit() }
    and depot.patterns.any(pattern => pattern.has_shape(spelled_by(note[start..end])))
}

spec fn are_whole_words(note: [u8], start: Int, end: Int) -> Bool {
  0 <= start < end <= note.size
    and is_alphanumeric(note[start])
    and is_alphanumeric(note[end - 1])
    and (start == 0 or not is_alphanumeric(note[start - 1]))
    and (end == note.size or not is_alphanumeric(note[end]))
}

spec fn is_plain_gap(byte: u8) -> Bool { byte is ' ' | '\t' | '\r' | '\n' | '-' }

// A run of words that could be a code. `next_word` is the position of the word after it.
data Reading { finding: Finding, next_word: Size, score: Int }

// Returns the codes in the order that they're written.
pub fn find_codes(depot: Depot, note: Str) -> List<Finding> {
  claim every finding in result { is_truthful(finding, depot, note) }
  claim are_in_order(result)
  claim overlook_nothing(result, depot, note)

  var words = split_words(depot, note)
  add_implied_commas(depot, note, edit words)
  bind_firm_codes(depot, note, edit words)
  chosen = best_readings(depot, note, words)
  var findings = List<Finding>(), first_free = 0
  for at in 0..words.size {
    invariant every done in 0..max(at, first_free) {
      if chosen.has(done) or words[done].is_bound {
        is_marked(findings, words[done].start, words[done].end)
      }
    }

    invariant not is_bound_at(words, max(at, first_free))
    invariant 0 <= first_free
      and if first_free < words.size {
        every finding in findings { finding.end <= words[first_free].start }
      }

    if at < first_free { continue }
    reading = chosen.get(at) else continue
    findings.push(reading.finding)
    first_free = reading.next_word
  }

  proof marking_chosen_words_is_enough(depot, note, words, chosen, findings)
  findings
}

// Returns the reading to take at each word, if none before it has taken that word.
fn best_readings(depot: Depot, note: Str, words: [Word]) -> Map<Size, Reading> {
  proved require are_all_words(depot, words, note)
  claim every at, reading in result {
    reading.starts_at(at, words) and is_truthful(reading.finding, depot, note)
  }

  claim every first in 0..words.size { is_settled(depot, note, words, result, first) }

  // A reading that runs across an implied comma is judged as if there were none, or a stocked code
  // that isn't bound could take the end of a mistyped one that a comma has cut.
  spans = plain_spans(depot, note, words)
  uncut = spans.filter(span => not is_cut_by_comma(depot, note, words[span.first..span.next_word]))
  (with_commas, without_commas) = (PlainCodes(uncut, words), PlainCodes(spans, words))

  // Working backward, `totals` has the best score for the rest of the note from each word on, and
  // `chosen` has the reading that starts at that word, if the best score needs one.
  var totals = List.filled(words.size + 1, 0), chosen = Map<Size, Reading>()
  spec var next_chosen = words.size
  for first in reverse 0..words.size {
    invariant every later in first..words.size { is_settled(depot, note, words, chosen, later) }
    invariant first <= next_chosen <= words.size
      and (next_chosen == words.size or chosen.has(next_chosen))
    invariant totals.size == words.size + 1
    invariant every at in first..=next_chosen { totals[at] == totals[next_chosen] }
    invariant every at, kept in chosen {
      kept.starts_at(at, words) and is_truthful(kept.finding, depot, note)
    }

    totals[first] = totals[first + 1]
    readings = readings_from(depot, note, words, first)
    for tried, reading in readings {
      invariant every later in first + 1..words.size {
        is_settled(depot, note, words, chosen, later)
      }

      invariant next_chosen == words.size or chosen.has(next_chosen)
      invariant totals.size == words.size + 1
      invariant chosen.has(first)
        or every at in first..=next_chosen { totals[at] == totals[next_chosen] }
      invariant chosen.has(first)
        or every loser in readings[..tried] { loser.score <= 0 or loser.next_word > next_chosen }
      invariant every at, kept in chosen {
        kept.starts_at(at, words) and is_truthful(kept.finding, depot, note)
      }

      plain_codes = if has_comma(words[first..reading.next_word]) {
        without_commas
      } else {
        with_commas
      }

      is_last_resort = plain_codes.are_torn_by(reading, first, words)
      total = totals[reading.next_word] + if is_last_resort { 1 } else { reading.score }

      // On a tie the shorter reading stays, so that a repair can't swallow a neighboring word.
      if total > totals[first] {
        totals[first] = total
        chosen[first] = reading
      }
    }

    if is_bound_at(words, first + 1) and not words[first].is_bound and not chosen.has(first) {
      panic("a firm code always has a reading")
    }

    prove is_settled(depot, note, words, chosen, first)
    spec next_chosen = if chosen.has(first) { first } else { next_chosen }
  }

  chosen
}

// Returns the codes in `edited`, given the `findings` from before the edit. No reading crosses
// punctuation such as a comma, so only the clauses that the edit touched are searched again.
pub fn find_after_edit(
  depot: Depot,
  original: Str,
  findings: [Finding],
  edited: Str,
) -> List<Finding> {
  proved require every finding in findings { is_truthful(finding, depot, original) }
  proved require are_in_order(findings)
  proved require overlook_nothing(findings, depot, original)
  claim every finding in result { is_truthful(finding, depot, edited) }
  claim are_in_order(result)
  claim overlook_nothing(result, depot, edited)

  prefix = original.common_prefix(edited)
  suffix = original[prefix.size..].common_suffix(edited[prefix.size..])
  start = prefix.bytes.find_last_where(byte => ends_clause(depot, byte)) else 0
  clause_rest = suffix.bytes.find_where(byte => ends_clause(depot, byte)) else suffix.size
  end = edited.size - suffix.size + clause_rest
  growth = edited.size - original.size

  earlier = findings.filter(finding => finding.end <= start)
  touched = find_codes(depot, edited[start..end])
  later = findings.filter(finding => finding.start + growth >= end)
  updated = earlier + shifted(touched, start) + shifted(later, growth)
  proof edit_overlooks_nothing(depot, original, edited, start, end, findings, touched, updated)
  updated
}

fn shifted(findings: [Finding], offset: Int) -> List<Finding> {
  findings.map(each => Finding { ..each, start: each.start + offset, end: each.end + offset })
}

// Returns the readings that begin with the word at `first`, from the shortest to the longest.
fn readings_from(depot: Depot, note: Str, words: [Word], first: Size) -> List<Reading> {
  proved require are_all_words(depot, words, note)
  claim every reading in result {
    reading.starts_at(first, words) and is_truthful(reading.finding, depot, note)
  }

  claim every last in first..words.size {
    if is_candidate(depot, note, words, first, last) and tears_nothing(words, first, last) {
      has_reading_to(result, last)
    }
  }

  if words[first].is_bound { return [] }

  var readings = List<Reading>(), size = 0, has_digit = false
  start = words[first].start
  for last in first..end_of_run(words, first, depot.longest_code_size + max_slip_growth) {
    invariant size
      == if last == first { 0 } else { spelled_by(note.bytes[start..words[last - 1].end]).size }
    invariant last == first or is_in_one_clause(depot, note, start, words[last - 1].end)
    invariant has_digit or every at in first..last { not words[at].has_digit }
    invariant every at in first..last {
      if is_candidate(depot, note, words, first, at) and tears_nothing(words, first, at) {
        has_reading_to(readings, at)
      }
    }

    invariant every reading in readings {
      reading.starts_at(first, words) and is_truthful(reading.finding, depot, note)
    }

    word = words[last]
    size += word.size()
    proof word_adds_its_size(depot, note, words, first, last)
    prove size == spelled_by(note.bytes[start..word.end]).size
    prove every later in last..words.size {
      size <= spelled_by(note.bytes[start..words[later].end]).size
    } by {
      spelled_sizes_add(note, start, word.end, words[later].end)
    }

    has_digit = has_digit or word.has_digit
    if not has_digit
        or depot.patterns.all(pattern => (size - pattern.slots.size).abs() > max_slip_growth) {
      continue
    }

    if is_bound_at(words, last + 1) or is_cut_by_comma(depot, note, words[first..=last]) {
      continue
    }

    written = note[start..word.end]
    code = code_of(written)
    finding = Finding { start, end: word.end, code, verdict: depot.judge(code) }
    if score_of(depot, finding, written) is some(score) {
      readings.push(Reading { finding, next_word: last + 1, score })
    }
  }

  readings
}
