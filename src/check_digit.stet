// The ways to calculate a check digit. It's a code's last character, and is calculated from the
// digits before it. Letters are skipped.

pub table Method | modulus: Int {
  gs1            | 10
  luhn           | 10
  mod11          | 11
}

// Returns whether the code ends in the right check digit.
pub fn Method.passes(self, code: [u8]) -> Bool {
  claim result == is_balanced(self, code)

  last = code.last() else return false
  last == @digit_for(code[..code.size - 1])
}

// Returns the character that has to follow `body`. Modulus 11 writes ten as X.
pub fn Method.digit_for(self, body: [u8]) -> u8 {
  claim 0 <= check_value(result) < @modulus
  claim (weighted_total(self, body) + check_value(result)) % @modulus == 0

  var total = 0, place = 0
  for at, byte in reverse body {
    invariant place == digit_count(body[at..]) and total == weighted_total(self, body[at..])

    if byte.is_digit() {
      place += 1
      total += @weigh(place, Int(byte - '0'))
    }
  }

  value = (@modulus - total % @modulus) % @modulus
  if value == 10 { 'X' } else { '0' + u8(value) }
}

// Places are counted from the right, and the digit before the check digit is in place 1.
fn Method.weigh(self, place: Int, digit: Int) -> Int {
  match self {
    :gs1 => if place % 2 == 1 { digit * 3 } else { digit }
    :luhn => if place % 2 == 1 { digit * 2 % 10 + digit / 5 } else { digit }
    :mod11 => digit * (2 + (place - 1) % 6)
  }
}

// The rule as it's usually published: a code's weighted digits and its check digit add up to a
// multiple of the modulus.
pub spec fn is_balanced(method: Method, code: [u8]) -> Bool {
  last = code.last() else return false
  modulus = if method is :mod11 { 11 } else { 10 }
  total = weighted_total(method, code[..code.size - 1]) + check_value(last)
  0 <= check_value(last) < modulus and total % modulus == 0
}

spec fn check_value(byte: u8) -> Int {
  if byte.is_digit() { Int(byte) - '0' } else if byte == 'X' { 10 } else { -1 }
}

spec fn digit_count(body: [u8]) -> Int { body.count(byte => byte.is_digit()) }

spec fn weighted_total(method: Method, body: [u8]) -> Int {
  claim result >= 0

  first = body.first() else return 0
  rest = weighted_total(method, body[1..])
  if first.is_digit() { weighted(method, digit_count(body), Int(first) - '0') + rest } else { rest }
}

spec fn weighted(method: Method, place: Int, digit: Int) -> Int {
  match method {
    :gs1 => if place % 2 == 0 { digit } else { 3 * digit }
    :luhn => if place % 2 == 0 { digit } else if 2 * digit > 9 { 2 * digit - 9 } else { 2 * digit }
    :mod11 => match place % 6 {
      1 => 2 * digit
      2 => 3 * digit
      3 => 4 * digit
      4 => 5 * digit
      5 => 6 * digit
      else => 7 * digit
    }
  }
}

// Whatever the method, a code with one mistyped digit never passes for a good one.
pub proof fn exposes_mistyped_digit(method: Method, meant: [u8], typed: [u8], at: Size) {
  require differs_in_one_digit(meant, typed, at)
  claim not (is_balanced(method, meant) and is_balanced(method, typed))

  last = meant.size - 1
  if at < last { changes_total(method, meant[..last], typed[..last], at) }
}

proof fn changes_total(method: Method, meant: [u8], typed: [u8], at: Size) {
  require differs_in_one_digit(meant, typed, at)
  claim digit_count(meant) == digit_count(typed)
  claim (weighted_total(method, meant) - weighted_total(method, typed)) % method.modulus != 0

  if at > 0 {
    changes_total(method, meant[1..], typed[1..], at - 1)
  } else {
    prove meant[1..] == typed[1..]
  }
}

spec fn differs_in_one_digit(meant: [u8], typed: [u8], at: Int) -> Bool {
  0 <= at < meant.size
    and meant.size == typed.size
    and meant[at].is_digit()
    and typed[at].is_digit()
    and every i in 0..meant.size { (meant[i] != typed[i]) == (i == at) }
}
