import ./helpers { demo_depot, depot_of, mixed_depot, offers, offers_in }

test "a valid code that isn't stocked is never offered" {
  // Its check digit should be 2, but there's no such item.
  expect offers("9521234770153") == []
}

test "a stocked code needs no repair, and an unknown one is offered its neighbors" {
  depot = depot_of("name,shape,check\nBin,B###,none", "code,name\nB190,Low\nB170,Top\nB999,Far")
  expect offers_in(depot, "B170") == []
  expect offers_in(depot, "B180") == ["Top: 8 typed for 7", "Low: 8 typed for 9"]
}

// A label's product

// Returns what's offered for a label's product, in a note that has nothing else.
fn offers_for_product(depot: Depot, digits: Str) -> Map<Code, Offer> {
  verdict = depot.judge_product(digits)
  product = Finding { start: 0, end: digits.size, code: digits, verdict, role: :product }
  find_offers(depot, [product], 0)
}

test "of two items with the same padded code, only the longer is offered" {
  expect offers_in(mixed_depot(), "(01)09521234107409") == ["New masks: 9 typed for 8"]
}

test "a product is only offered the items that it could become" {
  expect offers_for_product(mixed_depot(), "09521234107409").keys() == ["09521234107408"]
  expect offers_for_product(mixed_depot(), each("00000096385075", "00036000291452")).is_empty()
}

test "a code with a letter in it is never offered for a product" {
  depot = depot_of(
    "name,shape,check\nBin,########,none\nEAN,########,gs1\nPart,A########,gs1",
    "code,name\n96385074,Tape\nA73513537,Valve",
  )
  expect offers_for_product(depot, "00000073513537").is_empty()
}

fn slips_to(typed: Str, meant: Str) -> Text? {
  offered = offers_for_product(demo_depot(), typed)
  (try offered.get(meant)).slips.map(each_slip => each_slip.describe()).join(", ")
}

test "a product's slips are counted against the padded code" {
  masks = "9521234107408"
  expect slips_to("90521234107408", masks) == "9 and 0 swapped"
  expect slips_to("19521234107409", masks) == "1 typed for 0, 9 typed for 8"
  expect slips_to("009521234107408", masks) == "an extra 0"

  // The first of these is valid, so it isn't offered a code that's two slips away.
  expect slips_to(each("19521234107405", "009521234107409"), masks) is none
}

test "thirteen digits are offered the repairs both with a zero in front and without" {
  expect slips_to("9521234338601", "9521234338604") == "1 typed for 4"
  expect slips_to("1521234338601", "19521234338601") == "9 left out"

  // A code that's found both ways gets the likelier slip, and these keys are neighbors.
  expect slips_to("9521234338601", "19521234338601") == "0 typed for 1"
}
