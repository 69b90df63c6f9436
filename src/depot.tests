import ./helpers { demo_depot, depot_of, mixed_depot }

fn small_depot() -> Depot {
  var depot = Depot([Pattern("Product", "#### ####", :gs1), Pattern("Part", "########", :luhn)])
  depot.add_item("7351 3537", "Gloves")
  depot
}

test "a code is stocked, unknown, wrong or not a code at all" {
  depot = small_depot()
  expect depot.judge("73513537") is :stocked(item) and item.name == "Gloves"
  expect depot.judge("96385074") is :unknown(valid) and valid.name == "Product"
  expect depot.judge("96385076") is :wrong_check_digit(_)
  expect depot.judge(each("", "9638507", "9638507A")) is :no_pattern
}

test "a code that fits two patterns only has to pass one check" {
  expect small_depot().judge("12345674") is :unknown(pattern) and pattern.name == "Part"
}

test "an item that couldn't be trusted as a repair is refused" {
  var depot = small_depot()
  expect depot.add_item("96385074", " ") fails :no_name
  expect depot.add_item("9638507", "Masks") fails :no_pattern
  expect depot.add_item("96385076", "Masks") fails :wrong_check_digit
  expect depot.add_item("7351-3537", "Masks") fails :duplicate
  expect depot.items.values().map(item => item.name) == ["Gloves"]
}

test "a product has 14 digits and the GS1 check, whatever patterns the depot has" {
  depot = depot_of("name,shape,check\nAny,{"#".repeat(each(4, 13, 14, 15))},none", "code,name")
  expect depot.judge_product(each("09521234107408", "9521234107408")) is :unknown(_)
  expect depot.judge_product(each("09521234107428", "9521234107428")) is :wrong_check_digit(_)
  expect depot.judge_product("009521234107408") is :no_pattern
}

test "a product is the longest stocked GS1 code that pads to it" {
  (digits, name) = each(
    ("00036000291452", "Tape"),
    ("0036000291452", "Tape"),
    ("09521234107408", "New masks"),
    ("9521234107408", "New masks"),
  )
  expect mixed_depot().judge_product(digits) is :stocked(item) and item.name == name
  expect mixed_depot().judge_product("00000096385074") is :unknown(_)
  expect mixed_depot().judge_product("10036000291452") is :wrong_check_digit(_)
}

test "a code is a GS1 code if any GS1 pattern accepts it, and it has only digits" {
  depot = depot_of(
    "name,shape,check\nBin,########,none\nEAN,########,gs1\nPart,A########,gs1",
    "code,name\n96385074,Tape\nA73513537,Valve",
  )
  expect depot.judge_product("00000096385074") is :stocked(_)
  expect depot.near_product("00000073513537").is_empty()
}

test "a product is only offered the items that it could become" {
  expect mixed_depot().near_product("09521234107409").keys() == ["09521234107408"]
  expect mixed_depot().near_product(each("00000096385075", "00036000291452")).is_empty()
}

fn slips_to(typed: Str, meant: Str) -> Text? {
  near = demo_depot().near_product(typed)
  (try near.get(meant)).map(each_slip => each_slip.describe()).join(", ")
}

test "a product's slips are counted against the padded code" {
  masks = "9521234107408"
  expect slips_to("90521234107408", masks) == "9 and 0 swapped"
  expect slips_to("19521234107409", masks) == "1 typed for 0, 9 typed for 8"
  expect slips_to("009521234107408", masks) == "an extra 0"

  // The first of these is valid, so it isn't offered a code that's two slips away.
  expect slips_to(each("19521234107405", "009521234107409"), masks) is none
}

test "thirteen digits are offered the repairs both with a zero in front and without" {
  expect slips_to("9521234338601", "9521234338604") == "1 typed for 4"
  expect slips_to("1521234338601", "19521234338601") == "9 left out"

  // A code that's found both ways gets the likelier slip, and these keys are neighbors.
  expect slips_to("9521234338601", "19521234338601") == "0 typed for 1"
}
