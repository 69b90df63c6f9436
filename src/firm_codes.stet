// A firm code has eight or more characters, and is stocked or written just as it's printed.
//
// That's too unlikely to be chance, so its words are bound together, and no reading may part them.
// Two firm codes that overlap can't both be whole, so those are left to the scores.
part of finder

const min_firm_size = 8

fn bind_firm_codes(depot: Depot, note: Str, edit words: List<Word>) {
  proved require are_all_words(depot, words, note) and are_commas_implied(depot, words, note)
  claim are_all_words(depot, words, note) and are_commas_implied(depot, words, note)
  claim not is_bound_at(words, 0) or is_bound_at(old words, 0)

  // A code that only overlaps ones that it's inside is whole whichever of them is read.
  for at, owner in owners_of(firm_spans(depot, note, words), words.size, :inner) {
    words[at].is_bound = owner is some(span) and at > span.first
  }
}

fn firm_spans(depot: Depot, note: Str, words: [Word]) -> List<Span> {
  var spans = List<Span>()
  for first in 0..words.size {
    var size = 0
    for last in first..end_of_run(words, first, depot.longest_code_size) {
      size += words[last].size()
      span = Span { first, next_word: last + 1 }
      if may_be_firm(depot, size) and depot.is_stocked_or_printed(span.text_in(note, words)) {
        spans.push(span)
      }
    }
  }

  spans
}

fn may_be_firm(depot: Depot, size: Int) -> Bool {
  size >= min_firm_size and depot.patterns.any(pattern => pattern.slots.size == size)
}

fn tears_firm_code(words: [Word], span: Span) -> Bool {
  is_bound_at(words, span.first) or is_bound_at(words, span.next_word)
}

// Returns whether a reading that began or ended just before this word would tear a firm code.
fn is_bound_at(words: [Word], at: Int) -> Bool { 0 <= at < words.size and words[at].is_bound }
