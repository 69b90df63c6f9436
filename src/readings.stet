// The ways that a note's words could be read as codes, and the choice among them.
part of finder

// A run of words that could be a code.
data Reading { span: Span, finding: Finding, score: Int }

// Returns the reading to take at each word, if none before it has taken that word.
fn best_readings(depot: Depot, note: Str, words: [Word]) -> Map<Size, Reading> {
  proved require are_all_words(depot, words, note) and are_bound_into_candidates(depot, words, note)
  claim every at, reading in result {
    reading.starts_at(at, words) and is_truthful(reading.finding, depot, note)
  }

  claim every first in 0..words.size { is_settled(depot, note, words, result, first) }

  rivals = Rivals(depot, note, words)

  // Working backward, `totals` has the best score for the rest of the note from each word on, and
  // `chosen` has the reading that starts at that word, if the best score needs one.
  var totals = List.filled(words.size + 1, 0), chosen = Map<Size, Reading>()
  spec var next_chosen = words.size
  for first in reverse 0..words.size {
    invariant every later in first..words.size { is_settled(depot, note, words, chosen, later) }
    invariant first <= next_chosen <= words.size
      and (next_chosen == words.size or chosen.has(next_chosen))
    invariant every at in first..=next_chosen { totals[at] == totals[next_chosen] }
    invariant every at, kept in chosen {
      kept.starts_at(at, words) and is_truthful(kept.finding, depot, note)
    }

    totals[first] = totals[first + 1]
    var readings = readings_from(depot, note, words, rivals, first)

    // On a tie the shorter reading stays, so that a repair can't swallow a neighboring word.
    if readings.find_max_by(reading => reading.total(totals)) is some(best)
        and readings[best].total(totals) > totals[first] {
      totals[first] = readings[best].total(totals)
      chosen[first] = readings.swap_remove(best)
    }

    prove is_settled(depot, note, words, chosen, first)
    spec next_chosen = if chosen.has(first) { first } else { next_chosen }
  }

  chosen
}

// Returns the best score for the note from this reading on.
fn Reading.total(self, totals: [Int]) -> Int { @score + totals[@span.next_word] }

// Returns the readings that begin with the word at `first`, from the shortest to the longest.
fn readings_from(
  depot: Depot,
  note: Str,
  words: [Word],
  rivals: Rivals,
  first: Size,
) -> List<Reading> {
  proved require are_all_words(depot, words, note)
  claim every reading in result {
    reading.starts_at(first, words) and is_truthful(reading.finding, depot, note)
  }

  claim every last in first..words.size {
    if is_candidate(depot, note, words, first, last) and tears_nothing(words, first, last) {
      has_reading_to(result, last)
    }
  }

  if words[first].is_bound { return [] }

  var readings = List<Reading>(), size = 0, has_digit = false
  start = words[first].start
  end = end_of_run(words, first, depot.longest_code_size + max_slip_growth)
  proof candidates_end_before(depot, note, words, first, end)
  for last in first..end {
    invariant size == size_of(words[first..last])
    invariant last == first or is_in_one_clause(depot, note, start, words[last - 1].end)
    invariant has_digit or every at in first..last { not words[at].has_digit }
    invariant every at in first..last {
      if is_candidate(depot, note, words, first, at) and tears_nothing(words, first, at) {
        has_reading_to(readings, at)
      }
    }

    invariant every reading in readings {
      reading.starts_at(first, words) and is_truthful(reading.finding, depot, note)
    }

    size += words[last].size()
    has_digit = has_digit or words[last].has_digit
    proof run_spells_its_size(depot, note, words, first, last)

    span = Span { first, next_word: last + 1 }
    if not has_digit or not may_be_code(depot, size) or is_ruled_out(depot, note, words, span) {
      continue
    }

    written = span.text_in(note, words)
    code = code_of(written)
    finding = Finding { start, end: words[last].end, code, verdict: depot.judge(code) }
    earned = score_of(depot, finding, written) else continue
    score = if rivals.outrank(span, finding, words) { last_resort_score } else { earned }
    readings.push(Reading { span, finding, score })
  }

  readings
}

fn may_be_code(depot: Depot, size: Int) -> Bool {
  depot.patterns.any(pattern => (size - pattern.slots.size).abs() <= max_slip_growth)
}
