// Finds the codes in a note.
//
// Since spaces may divide a code, the same digits can often be read in several ways, as when a
// quantity comes just before it. So the note is split into words (words.stet), each run of words
// that could be a code gets a score (scores.stet), and the note is read in the way that has the
// highest total (readings.stet). protections.stet says which readings are kept from winning.
part finder_proofs
part firm_codes
part label_products
part plain_codes
part protections
part readings
part scores
part short_words
part words

import unicode
import ./code { Code, code_of, is_alphanumeric, is_code_byte, spelled_by }
import ./code_tree { NearCodes }
import ./depot { Depot, Verdict, product_size, reach_of }
import ./label_reader
import ./pattern { dividers }
import ./slip { max_slip_growth }

// A product is the code in a label.
pub type Role = code | product

// `start` and `end` are byte offsets in the note.
pub data Finding { start: Size, end: Size, code: Code, verdict: Verdict, role: Role = :code }

// The finding has the code that's written where it points, and the depot's verdict on that code.
pub spec fn is_truthful(finding: Finding, depot: Depot, note: [u8]) -> Bool {
  finding.role is :code
    and finding.start < finding.end <= note.size
    and finding.code.bytes == spelled_by(note[finding.start..finding.end])
    and finding.code.size > 0
    and finding.verdict == depot.judge(finding.code)
    and is_in_one_clause(depot, note, finding.start, finding.end)
}

// No two findings overlap, so no character has two verdicts.
pub spec fn are_in_order(findings: [Finding]) -> Bool {
  every later in 0..findings.size {
    every earlier in 0..later { findings[earlier].end <= findings[later].start }
  }
}

// Whatever looks like a code is marked, though it may be read as a longer or a shorter one.
pub spec fn overlook_nothing(findings: [Finding], depot: Depot, note: [u8]) -> Bool {
  every start in 0..note.size {
    every end in start + 1..=note.size {
      if must_be_marked(depot, note, start, end) { is_marked(findings, start, end) }
    }
  }
}

// Only a stocked code is sure to be marked if it's divided where a comma is implied.
spec fn must_be_marked(depot: Depot, note: [u8], start: Int, end: Int) -> Bool {
  looks_like_code(depot, note, start, end)
    and (is_stocked(depot, spelled_by(note[start..end]))
      or every at in start + 1..end { not has_implied_comma(depot, note, at) })
}

spec fn is_stocked(depot: Depot, spelled: [u8]) -> Bool {
  any code, _ in depot.items { code.bytes == spelled }
}

spec fn is_marked(findings: [Finding], start: Int, end: Int) -> Bool {
  any finding in findings { finding.start < end and start < finding.end }
}

// The range is whole words, which have a pattern's shape but for spaces, line breaks and hyphens.
spec fn looks_like_code(depot: Depot, note: [u8], start: Int, end: Int) -> Bool {
  are_whole_words(note, start, end)
    and every at in start..end { is_alphanumeric(note[at]) or is_plain_gap(note[at]) }
    and any at in start..end { note[at].is_digit() }
    and depot.patterns.any(pattern => pattern.has_shape(spelled_by(note[start..end])))
}

spec fn are_whole_words(note: [u8], start: Int, end: Int) -> Bool {
  0 <= start < end <= note.size
    and is_alphanumeric(note[start])
    and is_alphanumeric(note[end - 1])
    and (start == 0 or not is_alphanumeric(note[start - 1]))
    and (end == note.size or not is_alphanumeric(note[end]))
}

spec fn is_plain_gap(byte: u8) -> Bool { byte is ' ' | '\t' | '\r' | '\n' | '-' }

// Returns the codes in the order that they're written.
pub fn find_codes(depot: Depot, note: Str) -> List<Finding> {
  claim every finding in result { is_truthful(finding, depot, note) }
  claim are_in_order(result)
  claim overlook_nothing(result, depot, note)

  var words = split_words(depot, note)
  protect_words(depot, note, edit words)
  chosen = best_readings(depot, note, words)
  var findings = List<Finding>(), first_free = 0
  for at in 0..words.size {
    invariant every done in 0..max(at, first_free) {
      if chosen.has(done) or words[done].is_bound {
        is_marked(findings, words[done].start, words[done].end)
      }
    }

    invariant not is_bound_at(words, max(at, first_free))
    invariant 0 <= first_free
      and if first_free < words.size {
        every finding in findings { finding.end <= words[first_free].start }
      }

    if at < first_free { continue }
    reading = chosen.get(at) else continue
    findings.push(reading.finding)
    first_free = reading.span.next_word
  }

  proof marking_chosen_words_is_enough(depot, note, words, chosen, findings)
  findings
}

// Returns the codes in `edited`, given the `findings` from before the edit. No reading crosses
// punctuation such as a comma, so only the clauses that the edit touched are searched again.
pub fn find_after_edit(
  depot: Depot,
  original: Str,
  findings: [Finding],
  edited: Str,
) -> List<Finding> {
  proved require every finding in findings { is_truthful(finding, depot, original) }
  proved require are_in_order(findings)
  proved require overlook_nothing(findings, depot, original)
  claim every finding in result { is_truthful(finding, depot, edited) }
  claim are_in_order(result)
  claim overlook_nothing(result, depot, edited)

  prefix = original.common_prefix(edited)
  suffix = original[prefix.size..].common_suffix(edited[prefix.size..])
  start = prefix.bytes.find_last_where(byte => ends_clause(depot, byte)) else 0
  clause_rest = suffix.bytes.find_where(byte => ends_clause(depot, byte)) else suffix.size
  end = edited.size - suffix.size + clause_rest
  growth = edited.size - original.size

  earlier = findings.filter(finding => finding.end <= start)
  touched = find_codes(depot, edited[start..end])
  later = findings.filter(finding => finding.start + growth >= end)
  updated = earlier + shifted(touched, start) + shifted(later, growth)
  proof edit_overlooks_nothing(depot, original, edited, start, end, findings, touched, updated)
  updated
}

fn shifted(findings: [Finding], offset: Int) -> List<Finding> {
  findings.map(each => Finding { ..each, start: each.start + offset, end: each.end + offset })
}
