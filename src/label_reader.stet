// Finds the labels in a note. README.md says how they're written.
import unicode
import ./code { is_code_byte }
import ./depot { Depot, product_size }
import ./finder
import ./label { Extent, Field, FieldKind, Label, are_laid_out, date_size, product_tag }

const digits = ascii_set("0123456789")
const joiners = ascii_set("-/.")
const value_bytes = ascii_set_where(byte => is_code_byte(byte) or joiners.has(byte))

// Returns the labels in the order that they're written.
pub fn find_labels(depot: Depot, note: Str) -> List<Label> {
  claim are_laid_out(result, note.size)

  var labels = List<Label>(), at = 0
  while note.bytes[at..].find_bytes("01") is some(gap_size) {
    invariant 0 <= at <= note.size and are_laid_out(labels, at)

    at += gap_size
    is_printed = gap_size > 0 and note.bytes[at - 1..].starts_with(product_tag)
    here = if is_printed {
      printed_label(depot, note, at - 1)
    } else {
      scanned_label(depot, note, at)
    }

    if here is some(found) {
      at = found.end()
      labels.push(found)
    } else {
      at += 1
    }
  }

  labels
}

// Returns the labels in `edited`, given the `labels` from before the edit. Only the text between
// the breaks on either side of the edit is read again.
pub fn labels_after_edit(depot: Depot, original: Str, labels: [Label], edited: Str) -> List<Label> {
  proved require are_laid_out(labels, original.size)
  claim are_laid_out(result, edited.size)

  prefix = original.common_prefix(edited)
  suffix = original[prefix.size..].common_suffix(edited[prefix.size..])
  var start = prefix.size, end = edited.size - suffix.size
  while start > 0 and not follows_break(depot, prefix.bytes[start..]) { start -= 1 }
  while end < edited.size and not follows_break(depot, edited.bytes[end..]) { end += 1 }
  growth = edited.size - original.size

  earlier = labels.filter(found => found.end() <= start)
  touched = find_labels(depot, edited[start..end])
  later = labels.filter(found => found.start + growth >= end)
  earlier + shifted(touched, start) + shifted(later, growth)
}

// The labels on each side of a break are read without regard to the other side.
fn follows_break(depot: Depot, rest: [u8]) -> Bool {
  match rest {
    ['(' | ')', ..] => rest.starts_with(product_tag)
    [byte, next, ..] => next.is_space() and finder.ends_clause(depot, byte)
    else => false
  }
}

fn shifted(labels: [Label], offset: Int) -> List<Label> {
  labels.map(found => Label { ..found, start: found.start + offset })
}

// Reads the label whose "(01)" is at `start`.
fn printed_label(depot: Depot, note: Str, start: Size) -> Label? {
  claim if result is some(whole) { whole.start == start and are_laid_out([whole], note.size) }

  text = note[start..]
  product_start = past_gap(text, product_tag.size)
  end = product_start + try finder.product_end(depot, text[product_start..])
  var found = Label { start, size: end, product: Extent { start: product_start, end } }
  while printed_field(text, found.size) is some((shown, value)) {
    if shown is some(kind) { found.fields.push(Field { kind, value }) }
    found.size = value.end
  }

  found
}

pub fn has_field_at(text: Str, at: Size) -> Bool { printed_field(text, at) is not none }

// Reads the field that carries a label on from `at`. It has no kind if it isn't one that's shown.
fn printed_field(text: Str, at: Size) -> (FieldKind?, Extent)? {
  claim if result is some((_, value)) { at <= value.start < value.end <= text.size }

  open = past_gap(text, at)
  if text.get(open) != '(' { return none }

  close = text.bytes.skip(open + 1, digits)
  number = text[open + 1..close]
  if text.get(close) != ')' or not 2 <= number.size <= 4 or number == "01" { return none }

  kind = kind_numbered(number)
  (kind, try value_at(text, if kind is none { close + 1 } else { past_gap(text, close + 1) }))
}

// Reads the scan whose "01" is at `start`.
fn scanned_label(depot: Depot, note: Str, start: Size) -> Label? {
  claim if result is some(whole) { whole.start == start and are_laid_out([whole], note.size) }

  if start > 0 and is_code_byte(note[start - 1]) { return none }

  text = note[start..]
  product = try digits_at(text, "01".size, product_size)
  word_size = text.bytes.find_where(byte => not is_code_byte(byte)) else text.size
  var found = Label { start, size: product.end, product }
  while found.size < word_size {
    invariant found.start == start and found.is_well_formed() and found.size <= text.size

    number = try digits_at(text, found.size, 2)
    kind = try kind_numbered(text[number.start..number.end])
    value = try if kind.is_date {
      digits_at(text, number.end, date_size)
    } else {
      value_at(text, number.end)
    }

    found.fields.push(Field { kind, value })
    found.size = value.end
  }

  if finder.is_in_code(depot, note, start, start + word_size) { none } else { found }
}

fn digits_at(text: [u8], start: Size, count: Size) -> Extent? {
  run = try text.slice(start, start + count)
  if run.all(byte => byte.is_digit()) { Extent { start, end: start + count } } else { none }
}

fn kind_numbered(number: Str) -> FieldKind? {
  FieldKind.all.first_where(kind => kind.number == number)
}

fn value_at(text: [u8], start: Size) -> Extent? {
  if not is_code_byte(try text.get(start)) { return none }

  last = try text[start..text.skip(start, value_bytes)].find_last_where(is_code_byte)
  Extent { start, end: start + last + 1 }
}

// Skips any white space, unless it has more than one line break.
fn past_gap(text: Str, at: Size) -> Size {
  (gap, _) = unicode.split_prefix_where(text[at..], char => char.is_space())
  if gap.count("\n") <= 1 { at + gap.size } else { at }
}
