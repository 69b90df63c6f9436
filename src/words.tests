import ./finder_helpers { Picks, codes_of_every_status, expect_found_whole, found, found_in, gaps }
import ./helpers { demo_depot, depot_of }

test "a slash divides a code only if one of the depot's shapes has it" {
  depot = depot_of("name,shape,check\nBin,@/##/##,none", "code,name\nA1203,Top bin")
  expect found_in(depot, "in a/12/03.") == ["a/12/03 = Top bin"]
  expect found("9521234/107408") == []
}

test "a soft hyphen, a zero-width space or an en dash divides a code, but an em dash doesn't" {
  written = "9521234{each("\u{ad}", "\u{200b}", "\u{2013}")}107428"
  expect found(written) == ["{written} = wrong"]
  expect found("9521234\u{2014}107428") == []
}

test "any of the demo's codes is found whole if it's divided where it's printed" (picks: Picks) {
  depot = demo_depot()
  gap = each(gaps)
  for kind in depot.patterns {
    for code in codes_of_every_status(depot, kind, picks) {
      expect_found_whole(depot, kind.format(code).replace("-", " ").replace(" ", gap))
    }
  }
}
