// Which items the words around a code seem to name.
import unicode
import ./finder { Finding }

// How many words on each side of a code count as nearby.
const reach = 25

// A word with fewer bytes, such as "ml", doesn't name an item by itself.
const min_proper_word_bytes = 3

// A word with fewer letters has no plural.
const min_singular_letters = 3

const endings_before_es = ["s", "x", "z", "o", "ch", "sh"]
const filler_words = ["a", "an", "and", "for", "in", "of", "on", "or", "per", "the", "to", "with"]

// The points are on the same scale as a slip's cost. One word is enough to put an item ahead of any
// other that's a single slip away.
table Closeness  | points: Int {
  same_sentence  | 5
  same_paragraph | 3
}

// The words near a code.
pub type Surroundings { words: Map<Text, Closeness> = Map() }

// `words` are those of an item's name that were found nearby.
pub data Mention { words: List<Text> = [], points: Int = 0 }

// Collects the words around `findings[index]`.
pub fn Surroundings.new(note: Str, findings: [Finding], index: Size) -> Surroundings {
  before = with_names_for_codes(note, 0, findings[index].start, findings[..index])
  after = with_names_for_codes(note, findings[index].end, note.size, findings[index + 1..])

  var surroundings = Surroundings {}
  surroundings.add_outward(tokenize(before).reversed())
  surroundings.add_outward(tokenize(stand_in_for_code("") + after))
  surroundings
}

// A number or a unit, as in "5 ml", only counts along with a proper word of the name.
pub fn Surroundings.mention_of(self, name: Str) -> Mention {
  var mention = Mention {}
  for token in tokenize(name) {
    :word(word) = token else continue
    points = @points_for(word) else continue
    if filler_words.has(word) or mention.words.has(word) { continue }
    mention.words.push(word)
    mention.points += points
  }

  if mention.words.any(word => is_proper_word(word)) { mention } else { Mention {} }
}

// The closest counts, if a word is nearby as both a singular and a plural.
fn Surroundings.points_for(self, named: Str) -> Int? {
  found = @words.filter_map((word, closeness) => {
    if word == named or is_plural_of(word, named) or is_plural_of(named, word) {
      closeness.points
    } else {
      none
    }
  })

  found.max()
}

// The tokens are in order of their distance from the code.
fn Surroundings.add_outward(edit self, tokens: [Token]) {
  var closeness = Closeness.same_sentence, word_count = 0
  for at, token in tokens {
    if word_count == reach { return }
    match token {
      :word(word) => {
        word_count += 1
        if closeness is :same_sentence or not @words.has(word) { @words[word] = closeness }
      }
      :line_break if at > 0 and tokens[at - 1] is :line_break => return
      :line_break | :sentence_end => closeness = :same_paragraph
      :punctuation => {}
    }
  }
}

// Returns a part of the note with each stocked code replaced by its item's name, since a code names
// an item too. Other codes are left out, so that their pieces aren't taken for sizes.
fn with_names_for_codes(note: Str, start: Size, end: Size, findings: [Finding]) -> Text {
  var prose = "", at = start
  for finding in findings {
    name = if finding.verdict is :stocked(item) { item.name[..] } else { "" }
    prose.add(note[at..finding.start] + stand_in_for_code(name))
    at = finding.end
  }

  prose + note[at..end]
}

// The brackets keep a name from running into the text beside it. Even with no name they take the
// code's place, so a line that had only a code isn't blank, and an 's after it is still an ending.
fn stand_in_for_code(name: Str) -> Text { "({name})" }

type Token = word(Text) | sentence_end | line_break | punctuation

// Words are in lower case, and are split where letters meet digits, so "10ML" reads as "10 ml".
fn tokenize(prose: Str) -> List<Token> {
  var tokens = List<Token>(), rest = prose
  while rest.chars.first() is some(first) {
    if after_ending_s(prose[..prose.size - rest.size], rest) is some(later) {
      rest = later
      continue
    }

    (word, _) = unicode.split_prefix_where(rest, char => {
      if first.is_digit() { char.is_digit() } else { unicode.is_letter(char) }
    })

    rest = rest[max(word.size, first.utf8_size())..]

    is_decimal_point = first == '.' and rest.get(0) is some(next) and next.is_digit()
    match first {
      _ if not word.is_empty() => tokens.push(:word(unicode.lower(word)))
      '\n' => tokens.push(:line_break)
      '.' | '!' | '?' | ';' if not is_decimal_point => tokens.push(:sentence_end)
      _ if not first.is_space() => tokens.push(:punctuation)
      else => {}
    }
  }

  tokens
}

fn is_proper_word(word: Str) -> Bool {
  word.size >= min_proper_word_bytes and not word[0].is_digit()
}

// If `rest` begins with an ending 's, returns what follows it. The quotes in "size 'S'" aren't one.
fn after_ending_s(before: Str, rest: Str) -> Str? {
  after_quote = try after_apostrophe(rest)
  later = try (after_quote.strip_prefix("s") else after_quote.strip_prefix("S"))
  previous = try before.last_bytes(4).chars.last()
  if previous.is_space() or (later.chars.first() is some(next) and unicode.is_letter(next)) {
    return none
  }

  ends_word = previous.is_digit() or unicode.is_letter(previous)
  if ends_word or after_apostrophe(later) is none { later } else { none }
}

fn after_apostrophe(text: Str) -> Str? { text.strip_prefix("'") else text.strip_prefix("’") }

fn is_plural_of(plural: Str, word: Str) -> Bool {
  is_formed = match plural.strip_prefix(word) {
    some("s") => true
    some("es") => endings_before_es.any(ending => word.ends_with(ending))
    else => word.strip_suffix("y") is some(root) and plural.strip_prefix(root) == "ies"
  }

  is_formed and word.char_count() >= min_singular_letters
}
