// Where a label's product ends. It may be divided like any code, and a quantity may follow it.
part of finder

// Returns the size of the product that `text` begins with, if it begins with one.
pub fn product_end(depot: Depot, text: Str) -> Size? {
  ends = possible_product_ends(depot, text)

  // Nothing outranks this, so a repaired product is read as the item that was chosen.
  for end in ends {
    digits = code_of(text[..end])
    if digits.size == product_size and depot.judge_product(digits) is :stocked(_) { return end }
  }

  var best: Size? = none
  for end in ends {
    if takes_in_quantity(depot, text, end, ends) { continue }
    if best is some(shorter)
        and not looks_complete(depot, text, end)
        and product_score(depot, text[..end]) <= product_score(depot, text[..shorter]) {
      continue
    }

    best = end
  }

  best
}

// Returns the ends of the words that bring `text` to 13, 14 or 15 digits, with only dividers
// between.
fn possible_product_ends(depot: Depot, text: Str) -> List<Size> {
  var ends = List<Size>(), size = 0
  for at, word in split_words(depot, opening(depot, text, product_size + 1)) {
    carries_on = if at == 0 { word.start == 0 } else { word.is_joined }
    if not carries_on or not text.bytes[word.start..word.end].all(byte => byte.is_digit()) { break }
    size += word.size()
    if (size - product_size).abs() <= 1 { ends.push(word.end) }
  }

  ends
}

// Returns the whole words that hold the first `count` digits or letters of the first clause.
fn opening(depot: Depot, text: Str, count: Int) -> Str {
  var seen = 0
  for at, byte in text.bytes {
    if is_code_byte(byte) {
      seen += 1
    } else if seen >= count or ends_clause(depot, byte) {
      return text[..at]
    }
  }

  text
}

// Returns whether a comma is implied before `end`. It may be beside one of the depot's codes, or
// after a shorter product, which has one of the other `ends`.
fn takes_in_quantity(depot: Depot, text: Str, end: Size, ends: [Size]) -> Bool {
  written = text[..end]
  if not has_space(written)
      or is_stocked_or_printed(depot, written)
      or depot.judge_product(code_of(written)) is :stocked(_) {
    return false
  }

  // The code that implies a comma may run on past the product.
  longest = depot.patterns.map(pattern => pattern.slots.size).max() else 0
  nearby = opening(depot, text, end + longest + 1)
  var words = split_words(depot, nearby)
  add_implied_commas(depot, nearby, edit words)
  run = words.filter(word => word.end <= end)
  has_comma(run) or any at in 1..run.size {
    shorter = text[..run[at - 1].end]
    ends.has(shorter.size)
      and text[shorter.size..run[at].start].chars.all(char => char.is_space())
      and (not has_space(shorter) or is_printed(depot, shorter))
  }
}

// Returns whether the product is divided just like a pattern, or runs up to the next field.
fn looks_complete(depot: Depot, text: Str, end: Size) -> Bool {
  words = split_words(depot, text[..end])
  depot.patterns.any(pattern => have_sizes(words, pattern.group_sizes()))
    or label_reader.has_field_at(text, end)
}

// This is `score_of`, for a product. Fourteen valid digits aren't cut down to make a slip.
fn product_score(depot: Depot, written: Str) -> Int {
  digits = code_of(written)
  fewest_slips = depot.near_product(digits).map((_, slips) => slips.size).min()
  evidence: Evidence = match depot.judge_product(digits) {
    :stocked(_) => :stocked
    :unknown(_) if digits.size == product_size => :one_slip_from_stock
    _ if fewest_slips == 1 => :one_slip_from_stock
    _ if fewest_slips == 2 => :two_slips_from_stock
    :unknown(_) => :passes_check
    :wrong_check_digit(_) => :has_shape
    :no_pattern => return 0
  }

  min(digits.size, product_size) * evidence.points
}
