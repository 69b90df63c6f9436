// A short word is a number of one or two digits, or a single letter.
//
// Beside a code, it's far more often a quantity or a word of the sentence than a piece of that
// code. So the note is read as if a comma stood between them.
part of finder

const max_short_word_size = 2

// The note is read as if a comma came before the byte at `at`.
spec fn has_implied_comma(depot: Depot, note: [u8], at: Int) -> Bool {
  any place: Place { is_comma_at(depot, note, at, place) }
}

// A gap, and the words on each side of it.
data Place { left: Text, gap: Text, right: Text }

spec fn is_comma_at(depot: Depot, note: [u8], at: Int, place: Place) -> Bool {
  (start, end) = (at - place.gap.size - place.left.size, at + place.right.size)
  are_whole_words(note, start, end)
    and is_in_one_clause(depot, note, start, end)
    and note[start..end] == place.left.bytes + place.gap.bytes + place.right.bytes
    and implies_comma(depot, place.left, place.gap, place.right)
}

spec fn are_commas_implied(depot: Depot, words: [Word], note: [u8]) -> Bool {
  every word in words {
    if word.follows_comma { has_implied_comma(depot, note, word.start) }
  }
}

fn add_implied_commas(depot: Depot, note: Str, edit words: List<Word>) {
  proved require are_all_words(depot, words, note)
  proved require every word in words { not word.follows_comma }
  claim are_all_words(depot, words, note) and are_commas_implied(depot, words, note)

  max_size = depot.longest_code_size + max_slip_growth + max_short_word_size
  for first in 0..words.size {
    invariant are_all_words(depot, words, note) and are_commas_implied(depot, words, note)

    for last in first + 1..end_of_run(words, first, max_size) {
      invariant are_all_words(depot, words, note) and are_commas_implied(depot, words, note)
      invariant is_in_one_clause(depot, note, words[first].start, words[last - 1].end)

      // The short word may be at either end.
      for at in [first + 1, last] {
        invariant are_all_words(depot, words, note) and are_commas_implied(depot, words, note)
        invariant is_in_one_clause(depot, note, words[first].start, words[last].end)

        (gap_start, gap_end) = (words[at - 1].end, words[at].start)
        (left, right) = (note[words[first].start..gap_start], note[gap_end..words[last].end])
        if implies_comma(depot, left, note[gap_start..gap_end], right) {
          spec place = Place { left, gap: note[gap_start..gap_end], right }
          prove is_comma_at(depot, note, gap_end, place)
          words[at].follows_comma = true
        }
      }
    }
  }
}

fn implies_comma(depot: Depot, left: Str, gap: Str, right: Str) -> Bool {
  (is_short(left) or is_short(right))
    and gap.chars.all(char => char.is_space())
    and ((is_short(left) and stands_alone(depot, right))
      or (is_short(right) and stands_alone(depot, left)))
    and not depot.is_stocked_or_printed(left + gap + right)
}

fn is_short(word: [u8]) -> Bool {
  match word {
    [only] => is_code_byte(only)
    [tens, ones] => tens.is_digit() and ones.is_digit()
    else => false
  }
}

// Returns whether it would be marked by itself, and is written so that it looks complete. If a code
// has other spaces in it, a short word may well be one more of its groups.
fn stands_alone(depot: Depot, written: Str) -> Bool {
  if depot.is_printed(written) { return true }
  if has_space(written) { return false }

  // Scoring a bad code is slow, and a single word has no other reading to beat.
  var words = split_words(depot, written)
  if words.size == 1 {
    if depot.judge(code_of(written)) is not :no_pattern { return true }
    if written.size < min_misshapen_size { return false }
  }

  bind_firm_codes(depot, written, edit words)
  best_readings(depot, written, words).get(0)?.span.next_word == words.size
}

// Returns whether an implied comma keeps a run of words from being one code. Some of a stocked or
// printed code's own pieces may look like a code and a short word, so those are never cut.
fn is_cut_by_comma(depot: Depot, note: Str, words: [Word], span: Span) -> Bool {
  crosses_comma(words, span) and not depot.is_stocked_or_printed(span.text_in(note, words))
}

fn crosses_comma(words: [Word], span: Span) -> Bool {
  words[span.first + 1..span.next_word].any(word => word.follows_comma)
}
