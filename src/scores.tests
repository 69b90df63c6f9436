import ./finder_helpers { found, found_in }
import ./helpers { depot_of }

test "a stocked code with a character missing, added or of the wrong kind is found" {
  written = each("952123410408", "DP-4829913-1", "95212341O7408", "DP-48291-1", "SH-C12-04-I")
  expect found(written) == ["{written} = misshapen"]
}

test "a word of one letter isn't taken for a missing digit" {
  expect found("a 521234107408") == ["521234107408 = misshapen"]
  expect found("952123410740 I think") == ["952123410740 = misshapen"]
  expect found("952123410740\u{a0}a box") == ["952123410740 = misshapen"]
  expect found("9 521234 10740{each(" ", "\u{a0}")}a box") == ["9 521234 10740 = misshapen"]
}

test "codes in a column are told apart, even those that aren't stocked" {
  expect found("9521 2347 7015 2\n9521 2348 8026 5\n9521 2341 0740 8") == [
    "9521 2347 7015 2 = unknown",
    "9521 2348 8026 5 = wrong",
    "9521 2341 0740 8 = Surgical masks",
  ]
}

test "a short stocked code doesn't hide a slip in a long one" {
  depot = depot_of(
    "name,shape,check\nBin,####,none\nProduct,#############,gs1",
    "code,name\n9521,Top bin\n9521234107408,Masks",
  )
  written = each("9521 2341 07428", "9521 2341 0742-8", "9521 2341 074 28")
  expect found_in(depot, written) == ["{written} = wrong"]

  // README.md gives this limit. The last two groups look like a bin and a quantity.
  expect found_in(depot, "9521 2341 0742 8")
    == ["9521 = Top bin", "2341 = unknown", "0742 = unknown"]
  expect found_in(depot, "9521 2341 0740 8") == ["9521 2341 0740 8 = Masks"]
}

test "anything else beside a code may still be part of it" {
  (written, label) = each(
    ("9521234770153-5", "unknown"),
    ("9521234770153 - 5", "unknown"),
    ("9521234 770153 5", "unknown"),
    ("9 521234\n770153 5", "unknown"),
    ("952123477015 2", "unknown"),
    ("952123410740-a", "misshapen"),
    ("9521234107 409", "wrong"),
  )
  expect found(written) == ["{written} = {label}"]
}
