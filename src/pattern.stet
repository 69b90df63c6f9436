// A kind of code that the depot uses: what it looks like, and how it's checked.
import ./check_digit { Method }
import ./code { is_code_byte }

// What a shape may put between the parts of a code.
pub const dividers = ascii_set(" -./_:")

// In `shape`, # stands for a digit and @ for a letter. `slots` is the shape without its dividers.
pub type Pattern {
  pub readonly name: Text,
  pub readonly shape: Text,
  pub readonly slots: List<u8>,
  pub readonly check: Method?,
}
  claim @slots == slots_of(@shape)

spec fn slots_of(shape: [u8]) -> [u8] {
  shape
    .map(byte => byte.upper_ascii())
    .filter(byte => byte is not ' ' | '-' | '.' | '/' | '_' | ':')
}

pub table Problem | message: Str {
  no_name         | "the pattern has no name"
  bad_character   | "a shape can only have #, @, letters, digits, spaces and - . / _ :"
  no_digit        | "a shape needs at least one #, or ordinary words would be taken for codes"
  no_check_digit  | "a shape with a check has to end in #, and have another # before that"
}

pub fn Pattern.new(name: Str, shape: Str, check: Method?) -> Pattern {
  claim if succeeds {
    result.name == name and result.shape == shape and result.check == check
  }

  if name.is_blank() { fail Problem.no_name }

  slots = shape.upper_ascii().bytes.filter(byte => not dividers.has(byte))
  if not slots.all(slot => slot is '#' | '@' or is_code_byte(slot)) { fail Problem.bad_character }

  digit_count = slots.count(slot => slot == '#')
  if digit_count == 0 { fail Problem.no_digit }
  if check is not none and (digit_count < 2 or slots.last() != '#') { fail Problem.no_check_digit }

  Pattern { name, shape, slots, check }
}

// Returns whether the code has this shape, whatever its check digit.
pub fn Pattern.fits(self, code: Str) -> Bool {
  claim result == @has_shape(code)

  if code.size != @slots.size { return false }
  for at, slot in @slots {
    may_be_ten = at == code.size - 1 and @check == :mod11
    is_filled = match slot {
      '#' => code[at].is_digit() or (may_be_ten and code[at] == 'X')
      '@' => code[at].is_letter()
      else => code[at] == slot
    }

    if not is_filled { return false }
  }

  true
}

// Returns whether the code is valid: it has this shape, and passes the check if there is one.
pub fn Pattern.accepts(self, code: Str) -> Bool {
  claim result == @is_valid(code)

  @fits(code) and (@check?.passes(code) else true)
}

// What makes a code valid. It calls none of the code above, so that a slip there can't change it.
pub spec fn Pattern.is_valid(self, code: [u8]) -> Bool {
  @has_shape(code)
    and if @check is some(method) { check_digit.is_balanced(method, code) } else { true }
}

pub spec fn Pattern.has_shape(self, code: [u8]) -> Bool {
  code.size == @slots.size and every at in 0..code.size {
    match (@slots[at], code[at]) {
      ('#', '0'..='9') | ('@', 'A'..='Z' | 'a'..='z') => true
      ('#', 'X') => @check == :mod11 and at + 1 == code.size
      ('#' | '@', _) => false
      (fixed, byte) => byte == fixed
    }
  }
}

// Writes a code with this shape's dividers, as it's printed on a carton.
pub fn Pattern.format(self, code: Str) -> Text {
  require code.size == @slots.size

  var formatted = "", next = 0
  for byte in @shape.bytes {
    if dividers.has(byte) {
      formatted.push(byte)
    } else {
      formatted.push(code[next])
      next += 1
    }
  }

  formatted
}

// Returns how many characters there are in each part of the shape.
pub fn Pattern.group_sizes(self) -> List<Int> {
  @shape.split_in(dividers).map(group => group.size).filter(size => size > 0)
}
