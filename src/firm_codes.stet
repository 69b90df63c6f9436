// A firm code has eight or more characters, and is stocked or written just as it's printed.
//
// That's too unlikely to be chance, so its words are bound together, and no reading may part them.
// Two firm codes that overlap can't both be whole, so those are left to the scores.
part of finder

const min_firm_size = 8

fn bind_firm_codes(depot: Depot, note: Str, edit words: List<Word>) {
  proved require are_all_words(depot, words, note) and are_commas_implied(depot, words, note)
  claim are_all_words(depot, words, note) and are_commas_implied(depot, words, note)
  claim are_bound_into_candidates(depot, words, note)

  // A code that only overlaps ones that it's inside is whole whichever of them is read.
  spans = firm_spans(depot, note, words)
  owners = owners_of(spans, words.size, :inner)
  for at in 0..words.size {
    words[at].is_bound = owners[at] is some(span) and at > span.first
  }

  proof owners_are_bound_into_candidates(depot, note, old words, words, spans, owners)
}

fn firm_spans(depot: Depot, note: Str, words: [Word]) -> List<Span> {
  proved require are_all_words(depot, words, note)
  claim are_candidates(result, depot, note, words)

  var spans = List<Span>()
  for first in 0..words.size {
    invariant are_candidates(spans, depot, note, words)

    var size = 0, has_digit = false
    for last in first..end_of_run(words, first, depot.longest_code_size) {
      invariant are_candidates(spans, depot, note, words)
      invariant not has_digit or any at in first..last { words[at].has_digit }

      size += words[last].size()
      has_digit = has_digit or words[last].has_digit
      span = Span { first, next_word: last + 1 }
      if has_digit
          and may_be_firm(depot, size)
          and depot.is_stocked_or_printed(span.text_in(note, words)) {
        spec written: Text = span.text_in(note, words)
        prove written.bytes == note.bytes[words[first].start..words[last].end]
        prove may_cross_comma(depot, written.bytes)
        prove is_candidate(depot, note, words, first, last)
        spans.push(span)
      }
    }
  }

  spans
}

fn may_be_firm(depot: Depot, size: Int) -> Bool {
  size >= min_firm_size and depot.patterns.any(pattern => pattern.slots.size == size)
}

fn tears_firm_code(words: [Word], span: Span) -> Bool {
  is_bound_at(words, span.first) or is_bound_at(words, span.next_word)
}

// Returns whether a reading that began or ended just before this word would tear a firm code.
fn is_bound_at(words: [Word], at: Int) -> Bool { 0 <= at < words.size and words[at].is_bound }
