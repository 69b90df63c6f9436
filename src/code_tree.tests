import ./helpers { slips_between }

// Few digits and short codes make near misses common.
type Digit = u8 where it <= 2
type Digits = List<Digit> where it.size <= 5

fn spell(digits: [Digit]) -> Code { digits.map(digit => "{digit}").join("") }

fn tree_of(codes: [Code]) -> CodeTree {
  var tree = CodeTree()
  for code in codes { tree.add(code) }
  tree
}

fn explanation(typed: Str, meant: Str, max_slips: Size) -> Text? {
  near = tree_of([meant]).near(typed, max_slips)
  (try near.get(meant)).map(each_slip => each_slip.describe()).join(", ")
}

test "each kind of slip is found and named" {
  expect explanation("12435", "12345", 1) == "4 and 3 swapped"
  expect explanation("12945", "12345", 1) == "9 typed for 3"
  expect explanation("1234", "12345", 1) == "5 left out"
  expect explanation("112345", "12345", 1) == "an extra 1"
}

test "two slips are found only when they're asked for" {
  expect explanation("21349", "12345", 2) == "2 and 1 swapped, 9 typed for 5"
  expect explanation("21349", "12345", 1) is none
}

test "a swap isn't taken for two mistyped digits" {
  expect explanation("12435", "12345", 2) == "4 and 3 swapped"
}

// The model compares one pair of codes at a time.
fn fewest_slips(typed: [u8], meant: [u8]) -> Int? {
  if typed.size == meant.size { return slips_between(typed, meant) }
  if has_one_more(typed, meant) or has_one_more(meant, typed) { 1 } else { none }
}

fn has_one_more(longer: [u8], shorter: [u8]) -> Bool {
  any at in 0..longer.size { longer[..at] + longer[at + 1..] == shorter }
}

test "it finds just what comparing every code would" (listed: List<Digits>, digits: Digits) {
  max_slips = each(1, 2)
  codes = listed.map(each_code => spell(each_code))
  typed = spell(digits)

  var expected = Map<Code, Int>()
  for meant in codes {
    if fewest_slips(typed, meant) is some(count) and count <= max_slips { expected[meant] = count }
  }

  near = tree_of(codes).near(typed, max_slips)
  expect near.size == expected.size
  expect near.all((meant, slips) => expected.get(meant) == slips.size)
}

test "a search with zeros in front finds what a tree of padded codes would" (
  listed: List<Digits>,
  digits: Digits,
) {
  (max_slips, zeros) = (each(1, 2), each(1, 2, 3))
  codes = listed.map(each_code => spell(each_code + [1]))
  padding = "0".repeat(zeros)
  typed = spell(digits) + each("", "1")
  expected = tree_of(codes.map(meant => padding + meant)).near(typed, max_slips)

  near = tree_of(codes).near(typed, max_slips, zeros)
  expect Map.of_pairs(near.map((meant, slips) => (padding + meant, copy slips))) == expected
}
