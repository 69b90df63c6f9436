// A note's words, what may join them, and the runs of them that a code could be.
part of finder

// A run of digits and letters. It's joined if a code could carry on into it from the word before.
// `follows_comma` says that it's read as if a comma came before it (see short_words.stet), and
// `is_bound` that it can't be parted from the word before (see firm_codes.stet).
data Word {
  start: Size,
  end: Size,
  has_digit: Bool,
  is_joined: Bool,
  follows_comma: Bool = false,
  is_bound: Bool = false,
}

fn Word.size(self) -> Int { @end - @start }

fn split_words(depot: Depot, note: Str) -> List<Word> {
  claim are_all_words(depot, result, note)
  claim every word in result { not word.follows_comma }

  var words = List<Word>(), end = 0
  while note.bytes[end..].find_where(is_code_byte) is some(gap_size) {
    invariant lie_in_order(words) and end == gap_start(words, words.size)
    invariant every at in 0..words.size {
      is_next_word(depot, words[at], note, gap_start(words, at))
    }

    start = end + gap_size
    is_joined = may_be_inside_code(depot, note[end..start])
    rest = note.bytes[start..]
    end = start + (rest.find_where(byte => not is_code_byte(byte)) else rest.size)
    has_digit = note.bytes[start..end].any(byte => byte.is_digit())
    words.push(Word { start, end, has_digit, is_joined })
  }

  words
}

fn may_be_inside_code(depot: Depot, gap: Str) -> Bool {
  claim if result {
    every byte in gap.bytes { not ends_clause(depot, byte) }
  } else {
    any byte in gap.bytes { not is_plain_gap(byte) }
  }

  if gap.bytes.any(byte => ends_clause(depot, byte)) { return false }
  gap.is_ascii() or gap.chars.all(char => may_divide_code(depot, char))
}

fn may_divide_code(depot: Depot, char: Char) -> Bool {
  if char.is_space() or char is '-' | '\u{2010}'..='\u{2013}' { return true }

  // Pasted text may have a soft hyphen or a zero-width space where a line could break.
  if char is '\u{ad}' | '\u{200b}' { return true }

  byte = u8.of(Int(char)) else return false
  dividers.has(byte) and depot.patterns.any(pattern => pattern.shape.has(byte))
}

pub fn ends_clause(depot: Depot, byte: u8) -> Bool {
  byte < 0x80 and not is_code_byte(byte) and not may_divide_code(depot, Char(byte))
}

fn has_space(written: Str) -> Bool { written.chars.any(char => char.is_space()) }

// A run of words, by their positions.
data Span { first: Size, next_word: Size }

fn Span.covers(self, other: Span) -> Bool {
  @first <= other.first and other.next_word <= @next_word
}

fn Span.size_in(self, words: [Word]) -> Int { words[@first..@next_word].sum(word => word.size()) }

fn Span.text_in(self, note: Str, words: [Word]) -> Str {
  note[words[@first].start..words[@next_word - 1].end]
}

// Returns the position just after the longest run of joined words that begins at `first` and has at
// most `max_size` characters. Any code that begins there and is no longer ends within that run.
fn end_of_run(words: [Word], first: Size, max_size: Int) -> Size {
  require first <= words.size
  claim first <= result <= words.size
  claim every at in first + 1..result { words[at].is_joined }
  claim result == words.size
    or (result > first and not words[result].is_joined)
    or size_of(words[first..=result]) > max_size

  var size = 0
  for at in first..words.size {
    size += words[at].size()
    if size > max_size or (at > first and not words[at].is_joined) { return at }
  }

  words.size
}

fn have_sizes(words: [Word], sizes: [Int]) -> Bool {
  words.size == sizes.size and every at, word in words { word.size() == sizes[at] }
}

// Which of two spans keeps its words, if one is inside the other.
type Winner = inner | outer

// If neither span is inside the other, this is neither of them.
fn Winner.of(self, a: Span, b: Span) -> Span {
  match self {
    :inner => Span { first: max(a.first, b.first), next_word: min(a.next_word, b.next_word) }
    :outer => Span { first: min(a.first, b.first), next_word: max(a.next_word, b.next_word) }
  }
}

// Returns the span that owns each word, if any does. A span owns all of its words if it wins
// against every span that it overlaps, and otherwise none. So two that partly overlap both lose.
fn owners_of(spans: [Span], word_count: Size, winner: Winner) -> List<Span?> {
  claim result.size == word_count and are_owned_whole(result, spans)

  var leaders: List<Span?> = List.filled(word_count, none)
  for span in spans {
    for edit leader in leaders[span.first..span.next_word] {
      leader = winner.of(leader else span, span)
    }
  }

  var owners: List<Span?> = List.filled(word_count, none)
  for span in spans {
    invariant every at in 0..word_count { owners[at] is none or owners[at] == leaders[at] }

    if leaders[span.first..span.next_word].all(leader => leader == span) {
      for at in span.first..span.next_word { owners[at] = span }
    }
  }

  owners
}
