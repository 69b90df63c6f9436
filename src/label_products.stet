// Where a label's product ends. It may be divided like any code, and a quantity may follow it.
part of finder

// Returns the size of the product that `text` begins with, if it begins with one.
pub fn product_end(depot: Depot, text: Str) -> Size? {
  claim if result is some(end) { 0 < end <= text.size }

  ends = possible_product_ends(depot, text)

  // Nothing outranks this, so a repaired product is read as the item that was chosen.
  for end in ends {
    digits = code_of(text[..end])
    if digits.size == product_size and depot.judge_product(digits) is :stocked(_) { return end }
  }

  var best: Size? = none
  for end in ends {
    if depot.judge_product(code_of(text[..end])) is not :stocked(_)
        and (takes_in_quantity(depot, text, end, ends)
          or is_in_code(depot, text, end - 1, end + 1)) {
      continue
    }

    if best is some(shorter)
        and not looks_complete(depot, text, end)
        and product_score(depot, text[..end]) <= product_score(depot, text[..shorter]) {
      continue
    }

    best = end
  }

  best
}

// Returns the ends of the words that bring `text` to 13, 14 or 15 digits, with only dividers
// between.
fn possible_product_ends(depot: Depot, text: Str) -> List<Size> {
  claim every end in result { 0 < end <= text.size }

  max_size = product_size + max_slip_growth
  words = split_words(depot, opening(depot, text, max_size))
  if words.first()?.start != 0 { return [] }

  var ends = List<Size>(), size = 0
  for word in words[..end_of_run(words, 0, max_size)] {
    if not text.bytes[word.start..word.end].all(byte => byte.is_digit()) { break }
    size += word.size()
    if size >= product_size - max_slip_growth { ends.push(word.end) }
  }

  ends
}

// Returns the whole words that hold the first `count` digits or letters of the first clause.
fn opening(depot: Depot, text: Str, count: Int) -> Str {
  var seen = 0
  for at, byte in text.bytes {
    if is_code_byte(byte) {
      seen += 1
    } else if seen >= count or ends_clause(depot, byte) {
      return text[..at]
    }
  }

  text
}

// Returns where the word at `at` starts, or an earlier one that's `count` digits or letters away in
// the same clause.
fn reach_back(depot: Depot, text: Str, at: Size, count: Int) -> Size {
  var start = at, seen = 0
  for earlier, byte in reverse text.bytes[..at] {
    if is_code_byte(byte) {
      start = earlier
      seen += 1
    } else if seen >= count or ends_clause(depot, byte) {
      break
    }
  }

  start
}

// Returns whether these bytes are in one of the depot's codes that a label mustn't tear apart.
// That's a firm code, or one that's as long and has no white space in it.
pub fn is_in_code(depot: Depot, text: Str, start: Size, end: Size) -> Bool {
  longest = depot.longest_code_size
  if longest < end - start { return false }

  from = reach_back(depot, text, start, longest)
  nearby = text[from..start + opening(depot, text[start..], longest).size]
  words = split_words(depot, nearby)
  for first in 0..words.count(word => from + word.start <= start) {
    for last in first..end_of_run(words, first, longest) {
      span = Span { first, next_word: last + 1 }
      if from + words[last].end < end or not may_be_firm(depot, span.size_in(words)) { continue }

      written = span.text_in(nearby, words)
      code = code_of(written)
      if depot.patterns.any(pattern => pattern.fits(code))
          and (not has_space(written) or depot.is_stocked_or_printed(written)) {
        return true
      }
    }
  }

  false
}

// Returns whether a comma is implied before `end`. It may be beside one of the depot's codes, or
// after a shorter product, which has one of the other `ends`.
fn takes_in_quantity(depot: Depot, text: Str, end: Size, ends: [Size]) -> Bool {
  written = text[..end]
  if not has_space(written) or depot.is_stocked_or_printed(written) { return false }

  // The code that implies a comma may run on past the product.
  nearby = opening(depot, text, end + depot.longest_code_size + 1)
  var words = split_words(depot, nearby)
  add_implied_commas(depot, nearby, edit words)
  run = words.filter(word => word.end <= end)
  crosses_comma(run, Span { first: 0, next_word: run.size }) or any at in 1..run.size {
    shorter = text[..run[at - 1].end]
    ends.has(shorter.size)
      and text[shorter.size..run[at].start].chars.all(char => char.is_space())
      and (not has_space(shorter) or depot.is_printed(shorter))
  }
}

// Returns whether the product is divided just like a pattern, or runs up to the next field.
fn looks_complete(depot: Depot, text: Str, end: Size) -> Bool {
  words = split_words(depot, text[..end])
  depot.patterns.any(pattern => have_sizes(words, pattern.group_sizes()))
    or label_reader.has_field_at(text, end)
}

// This is `score_of`, for a product. Fourteen valid digits aren't cut down to make a slip.
fn product_score(depot: Depot, written: Str) -> Int {
  digits = code_of(written)
  verdict = depot.judge_product(digits)
  near = depot.near_product(digits, reach_of(verdict).usual)
  fewest_slips = near.map((_, slips) => slips.size).min()
  evidence: Evidence = match verdict {
    :stocked(_) => :stocked
    :unknown(_) if digits.size == product_size => :one_slip_from_stock
    _ if fewest_slips == 1 => :one_slip_from_stock
    _ if fewest_slips == 2 => :two_slips_from_stock
    :unknown(_) => :passes_check
    :wrong_check_digit(_) => :has_shape
    :no_pattern => return 0
  }

  min(digits.size, product_size) * evidence.points
}
