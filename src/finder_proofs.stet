// Why the finder overlooks nothing.
//
// Whatever looks like a code is a run of words, called a candidate, whose reading scores more than
// nothing. So a best total can't leave all of those words unread. A candidate that would tear a
// firm code has no reading, but shares a word with that code, all of which is marked.
part of finder

spec fn gap_start(words: [Word], at: Int) -> Int {
  if 0 < at <= words.size { words[at - 1].end } else { 0 }
}

// `word` is the first one from `from` on.
spec fn is_next_word(depot: Depot, word: Word, note: [u8], from: Int) -> Bool {
  0 <= from <= word.start < word.end <= note.size
    and every at in from..word.start { not is_alphanumeric(note[at]) }
    and every at in word.start..word.end { is_alphanumeric(note[at]) }
    and (word.end == note.size or not is_alphanumeric(note[word.end]))
    and (word.has_digit or every at in word.start..word.end { not note[at].is_digit() })
    and (word.is_joined or any at in from..word.start { not is_plain_gap(note[at]) })
    and (not word.is_joined or is_in_one_clause(depot, note, from, word.start))
}

spec fn lie_in_order(words: [Word]) -> Bool {
  every later in 0..words.size {
    every earlier in 0..later { words[earlier].end <= words[later].start }
  }
}

spec fn are_all_words(depot: Depot, words: [Word], note: [u8]) -> Bool {
  lie_in_order(words)
    and every at in 0..words.size { is_next_word(depot, words[at], note, gap_start(words, at)) }
    and every at in gap_start(words, words.size)..note.size { not is_alphanumeric(note[at]) }
}

spec fn size_of(words: [Word]) -> Int { words.sum(word => word.end - word.start) }

// Each owner is one of the spans, and owns just its own words.
spec fn are_owned_whole(owners: [Span?], spans: [Span]) -> Bool {
  every at in 0..owners.size {
    if owners[at] is some(span) {
      spans.has(span)
        and span.first <= at < span.next_word <= owners.size
        and every other in span.first..span.next_word { owners[other] == span }
    }
  }
}

// The words from `first` to `last` look like a code, and no comma cuts them.
spec fn is_candidate(depot: Depot, note: [u8], words: [Word], first: Int, last: Int) -> Bool {
  0 <= first <= last < words.size
    and words[first].start <= words[last].end <= note.size
    and every at in first + 1..=last { words[at].is_joined }
    and any at in first..=last { words[at].has_digit }
    and depot.patterns.any(
      pattern => pattern.has_shape(spelled_by(note[words[first].start..words[last].end]))
    )
    and (may_cross_comma(depot, note[words[first].start..words[last].end])
      or every at in first + 1..=last { not words[at].follows_comma })
}

spec fn may_cross_comma(depot: Depot, written: [u8]) -> Bool {
  is_stocked(depot, spelled_by(written))
    or any text: Text { text.bytes == written and depot.is_printed(text) }
}

spec fn are_candidates(spans: [Span], depot: Depot, note: [u8], words: [Word]) -> Bool {
  every span in spans {
    is_candidate(depot, note, words, span.first, span.next_word - 1)
  }
}

spec fn starts_bound_code(words: [Word], at: Int) -> Bool {
  not is_bound_at(words, at) and is_bound_at(words, at + 1)
}

// Words are only bound into candidates.
spec fn are_bound_into_candidates(depot: Depot, words: [Word], note: [u8]) -> Bool {
  not is_bound_at(words, 0) and every first in 0..words.size {
    if starts_bound_code(words, first) {
      any last in first + 1..words.size {
        is_candidate(depot, note, words, first, last)
          and not is_bound_at(words, last + 1)
          and every at in first + 1..=last { words[at].is_bound }
      }
    }
  }
}

// Each of the first `count` words is bound unless it begins its owner. Nothing else has changed.
spec fn are_bound_up_to(count: Int, words: [Word], original: [Word], owners: [Span?]) -> Bool {
  0 <= count <= words.size == original.size
    and owners.size == words.size
    and every at in 0..words.size {
      Word { ..original[at], is_bound: words[at].is_bound } == words[at]
    }
    and every at in 0..count {
      words[at].is_bound == (owners[at] is some(span) and at > span.first)
    }
}

spec fn Reading.starts_at(self, first: Int, words: [Word]) -> Bool {
  0 <= first < @span.next_word <= words.size
    and @finding.start == words[first].start
    and @finding.end == words[@span.next_word - 1].end
    and tears_nothing(words, first, @span.next_word - 1)
}

spec fn has_reading_to(readings: [Reading], last: Int) -> Bool {
  any reading in readings { reading.span.next_word == last + 1 and reading.score > 0 }
}

spec fn tears_nothing(words: [Word], first: Int, last: Int) -> Bool {
  not is_bound_at(words, first) and not is_bound_at(words, last + 1)
}

// A chosen reading starts somewhere in each candidate that begins at `first` and tears no firm
// code. One starts at `first` itself if a firm code does.
spec fn is_settled(
  depot: Depot,
  note: [u8],
  words: [Word],
  chosen: Map<Size, Reading>,
  first: Int,
) -> Bool {
  (not starts_bound_code(words, first) or chosen.has(first)) and every last in first..words.size {
    if is_candidate(depot, note, words, first, last) and tears_nothing(words, first, last) {
      any at, _ in chosen { first <= at <= last }
    }
  }
}

proof fn spelled_sizes_add(note: [u8], start: Int, middle: Int, end: Int) {
  require 0 <= start <= middle <= end <= note.size
  claim spelled_by(note[start..end]).size
    == spelled_by(note[start..middle]).size + spelled_by(note[middle..end]).size
}

proof fn word_adds_its_size(depot: Depot, note: [u8], words: [Word], first: Int, last: Int) {
  require are_all_words(depot, words, note), 0 <= first <= last < words.size

  spec start = words[first].start
  spec earlier = if last == first { 0 } else { spelled_by(note[start..words[last - 1].end]).size }
  claim spelled_by(note[start..words[last].end]).size
    == earlier + words[last].end - words[last].start

  word = words[last]
  prove spelled_by(note[word.start..word.end]).size == word.end - word.start
  if last > first {
    prove spelled_by(note[words[last - 1].end..word.start]).size == 0
  }
}

proof fn run_spells_its_size(depot: Depot, note: [u8], words: [Word], first: Int, last: Int) {
  require are_all_words(depot, words, note), 0 <= first <= last < words.size
  claim spelled_by(note[words[first].start..words[last].end]).size == size_of(words[first..=last])
  decreases last

  word_adds_its_size(depot, note, words, first, last)
  if last > first { run_spells_its_size(depot, note, words, first, last - 1) }
}

// No candidate reaches a word that isn't joined, or one that makes it longer than any pattern.
proof fn candidates_end_before(depot: Depot, note: [u8], words: [Word], first: Int, end: Int) {
  require are_all_words(depot, words, note), 0 <= first <= end <= words.size
  require end == words.size
    or (end > first and not words[end].is_joined)
    or size_of(words[first..=end]) > depot.longest_code_size
  claim every last in end..words.size { not is_candidate(depot, note, words, first, last) } by {
    run_spells_its_size(depot, note, words, first, end)
    spelled_sizes_add(note, words[first].start, words[end].end, words[last].end)
  }
}

proof fn owners_are_bound_into_candidates(
  depot: Depot,
  note: [u8],
  original: [Word],
  words: [Word],
  spans: [Span],
  owners: [Span?],
) {
  require are_candidates(spans, depot, note, original), are_owned_whole(owners, spans)
  require are_bound_up_to(words.size, words, original, owners)
  claim are_bound_into_candidates(depot, words, note)

  prove every first in 0..words.size {
    if starts_bound_code(words, first) {
      owners[first + 1] is some(span)
        and span.first == first
        and is_candidate(depot, note, words, first, span.next_word - 1)
        and not is_bound_at(words, span.next_word)
    }
  }
}

// Each digit or letter before the gap at `count` is in a word.
proof fn is_in_a_word(depot: Depot, note: [u8], words: [Word], at: Int, count: Int) {
  require are_all_words(depot, words, note), 0 <= count <= words.size
  require 0 <= at < note.size, at < gap_start(words, count), is_alphanumeric(note[at])
  claim any word in words { word.start <= at < word.end }
  decreases count

  if at < gap_start(words, count - 1) { is_in_a_word(depot, note, words, at, count - 1) }
}

proof fn code_is_a_candidate(depot: Depot, note: [u8], words: [Word], start: Int, end: Int) {
  require are_all_words(depot, words, note), are_commas_implied(depot, words, note)
  require must_be_marked(depot, note, start, end)
  claim any first in 0..words.size {
    any last in first..words.size {
      words[first].start == start
        and words[last].end == end
        and is_candidate(depot, note, words, first, last)
    }
  }

  digit = start + (note[start..end].find_where(byte => byte.is_digit()) else 0)
  prove start <= digit < end and note[digit].is_digit()
  is_in_a_word(depot, note, words, start, words.size)
  is_in_a_word(depot, note, words, end - 1, words.size)
  is_in_a_word(depot, note, words, digit, words.size)
  first = words.find_where(word => word.start <= start < word.end) else 0
  last = words.find_where(word => word.start <= end - 1 < word.end) else 0
  numbered = words.find_where(word => word.start <= digit < word.end) else 0
  prove first <= numbered <= last < words.size
  prove is_next_word(depot, words[first], note, gap_start(words, first))
  prove is_next_word(depot, words[last], note, gap_start(words, last))
  prove words[first].start == start and words[last].end == end and words[numbered].has_digit

  prove is_candidate(depot, note, words, first, last)
}

proof fn marking_chosen_words_is_enough(
  depot: Depot,
  note: [u8],
  words: [Word],
  chosen: Map<Size, Reading>,
  findings: [Finding],
) {
  require are_all_words(depot, words, note), are_commas_implied(depot, words, note)
  require every first in 0..words.size { is_settled(depot, note, words, chosen, first) }
  require every at, _ in chosen {
    at < words.size and is_marked(findings, words[at].start, words[at].end)
  }

  require every word in words {
    if word.is_bound { is_marked(findings, word.start, word.end) }
  }

  claim overlook_nothing(findings, depot, note)

  prove every start in 0..note.size {
    every end in start + 1..=note.size {
      if must_be_marked(depot, note, start, end) { is_marked(findings, start, end) }
    }
  } by {
    if must_be_marked(depot, note, start, end) {
      code_is_a_candidate(depot, note, words, start, end)
      first = words.find_where(word => word.start == start) else 0
      last = words.find_where(word => word.end == end) else 0
      prove is_candidate(depot, note, words, first, last)
        and words[first].start == start
        and words[last].end == end
      prove is_settled(depot, note, words, chosen, first)
        and is_settled(depot, note, words, chosen, last)
      prove any at in first..=last { chosen.has(at) or words[at].is_bound }
    }
  }
}

spec fn is_in_one_clause(depot: Depot, note: [u8], start: Int, end: Int) -> Bool {
  0 <= start <= end <= note.size and every at in start..end { not ends_clause(depot, note[at]) }
}

// `other` has the same code `offset` bytes earlier, with the same neighbors or with none.
proof fn looks_the_same(depot: Depot, note: [u8], other: [u8], start: Int, end: Int, offset: Int) {
  require looks_like_code(depot, note, start, end), offset <= start, end - offset <= other.size
  require every at in start..end { other[at - offset] == note[at] }
  require start == offset or (start > 0 and other[start - offset - 1] == note[start - 1])
  require end - offset == other.size or (end < note.size and other[end - offset] == note[end])
  claim looks_like_code(depot, other, start - offset, end - offset)
}

// `source` has whole clauses from `low` to `high`, and `target` has them `offset` bytes later.
proof fn commas_carry_over(
  depot: Depot,
  source: [u8],
  target: [u8],
  low: Int,
  high: Int,
  offset: Int,
) {
  require 0 <= low < high <= source.size, 0 <= low + offset, high + offset <= target.size
  require source[low..high] == target[low + offset..high + offset]
  require (low == 0 and offset == 0) or ends_clause(depot, source[low])
  require high == source.size or ends_clause(depot, source[high])
  require high + offset == target.size or ends_clause(depot, target[high + offset])
  claim every at in low + 1..high {
    if has_implied_comma(depot, source, at) { has_implied_comma(depot, target, at + offset) }
  }
}

// Only the clauses from `start` to `end` of `edited` have changed. A code lies before them, among
// them or after them, and in each case `updated` has the finding that marks it.
proof fn edit_overlooks_nothing(
  depot: Depot,
  original: [u8],
  edited: [u8],
  start: Int,
  end: Int,
  findings: [Finding],
  touched: [Finding],
  updated: [Finding],
) {
  spec growth = edited.size - original.size

  require 0 <= start <= end <= edited.size, start <= end - growth
  require start == 0
    or (start < min(end, original.size)
      and ends_clause(depot, edited[start])
      and edited[..start + 1] == original[..start + 1])
  require end == edited.size or ends_clause(depot, edited[end])
  require edited[end..] == original[end - growth..]
  require every each in findings { is_in_one_clause(depot, original, each.start, each.end) }
  require overlook_nothing(findings, depot, original)
  require overlook_nothing(touched, depot, edited[start..end])
  require every each in findings { each.end > start or has_shifted(updated, each, 0) }
  require every each in touched { has_shifted(updated, each, start) }
  require every each in findings {
    each.start + growth < end or has_shifted(updated, each, growth)
  }

  claim overlook_nothing(updated, depot, edited)

  // In each case the code looks the same in a text that has been searched.
  prove every from in 0..edited.size {
    every to in from + 1..=edited.size {
      if must_be_marked(depot, edited, from, to) { is_marked(updated, from, to) }
    }
  } by {
    if must_be_marked(depot, edited, from, to) {
      if to <= start {
        looks_the_same(depot, edited, original, from, to, 0)
        commas_carry_over(depot, original, edited, 0, start, 0)
        prove is_marked(updated, from, to)
      } else if to <= end {
        looks_the_same(depot, edited, edited[start..end], from, to, start)
        commas_carry_over(depot, edited[start..end], edited, 0, end - start, start)
        prove is_marked(touched, from - start, to - start)
      } else {
        looks_the_same(depot, edited, original, from, to, growth)
        commas_carry_over(depot, original, edited, end - growth, original.size, growth)
        prove is_marked(findings, from - growth, to - growth)
          and ends_clause(depot, original[end - growth])
      }
    }
  }
}

spec fn has_shifted(findings: [Finding], source: Finding, offset: Int) -> Bool {
  any each in findings {
    each.start == source.start + offset and each.end == source.end + offset
  }
}
