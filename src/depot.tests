import ./helpers { depot_of, mixed_depot }

fn small_depot() -> Depot {
  var depot = Depot([Pattern("Product", "#### ####", :gs1), Pattern("Part", "########", :luhn)])
  depot.add_item("7351 3537", "Gloves")
  depot
}

test "a code is stocked, unknown, wrong or not a code at all" {
  depot = small_depot()
  expect depot.judge("73513537") is :stocked(item) and item.name == "Gloves"
  expect depot.judge("96385074") is :unknown(valid) and valid.name == "Product"
  expect depot.judge("96385076") is :wrong_check_digit(_)
  expect depot.judge(each("", "9638507", "9638507A")) is :no_pattern
}

test "a code that fits two patterns only has to pass one check" {
  expect small_depot().judge("12345674") is :unknown(pattern) and pattern.name == "Part"
}

test "an item that couldn't be trusted as a repair is refused" {
  var depot = small_depot()
  expect depot.add_item("96385074", " ") fails :no_name
  expect depot.add_item("9638507", "Masks") fails :no_pattern
  expect depot.add_item("96385076", "Masks") fails :wrong_check_digit
  expect depot.add_item("7351-3537", "Masks") fails :duplicate
  expect depot.items.values().map(item => item.name) == ["Gloves"]
}

test "a product has 14 digits and the GS1 check, whatever patterns the depot has" {
  depot = depot_of("name,shape,check\nAny,{"#".repeat(each(4, 13, 14, 15))},none", "code,name")
  expect depot.judge_product(each("09521234107408", "9521234107408")) is :unknown(_)
  expect depot.judge_product(each("09521234107428", "9521234107428")) is :wrong_check_digit(_)
  expect depot.judge_product("009521234107408") is :no_pattern
}

test "a product is the longest stocked GS1 code that pads to it" {
  (digits, name) = each(
    ("00036000291452", "Tape"),
    ("0036000291452", "Tape"),
    ("09521234107408", "New masks"),
    ("9521234107408", "New masks"),
  )
  expect mixed_depot().judge_product(digits) is :stocked(item) and item.name == name
  expect mixed_depot().judge_product("00000096385074") is :unknown(_)
  expect mixed_depot().judge_product("10036000291452") is :wrong_check_digit(_)
}

test "a code is a GS1 code if any GS1 pattern accepts it, and it has only digits" {
  depot = depot_of(
    "name,shape,check\nBin,########,none\nEAN,########,gs1\nPart,A########,gs1",
    "code,name\n96385074,Tape\nA73513537,Valve",
  )
  expect depot.judge_product("00000096385074") is :stocked(_)
}
