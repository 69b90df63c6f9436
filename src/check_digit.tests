type Digit = u8 where it <= 9

test "published codes pass" {
  expect Method.gs1.passes(each("4006381333931", "036000291452", "73513537", "10614141000415"))
  expect Method.luhn.passes(each("79927398713", "490154203237518"))
  expect Method.mod11.passes("86011117947")
}

test "letters are skipped" { expect Method.luhn.passes("DP79927A398713") }

test "only modulus 11 writes ten as X" {
  expect Method.mod11.passes("6X") and not Method.mod11.passes("60")
  expect Method.gs1.passes("00") and not Method.gs1.passes("0X")
}

test "an empty code has no check digit" { expect not each(Method.all).passes("") }

test "any one mistyped digit is exposed" (method: Method, digits: List<Digit>) {
  body = digits.map(digit => '0' + digit)
  code = body + [method.digit_for(body)]
  expect method.passes(code)

  for at in 0..code.size {
    for digit in "0123456789".bytes {
      var typed = copy code
      typed[at] = digit
      expect method.passes(typed) == (typed == code)
    }
  }
}
