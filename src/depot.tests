fn small_depot() -> Depot {
  var depot = Depot([Pattern("Product", "#### ####", :gs1), Pattern("Part", "########", :luhn)])
  depot.add_item("7351 3537", "Gloves")
  depot
}

test "a code is stocked, unknown, wrong or not a code at all" {
  depot = small_depot()
  expect depot.judge("73513537") is :stocked(item) and item.name == "Gloves"
  expect depot.judge("96385074") is :unknown(valid) and valid.name == "Product"
  expect depot.judge("96385076") is :wrong_check_digit(_)
  expect depot.judge(each("", "9638507", "9638507A")) is :no_pattern
}

test "a code that fits two patterns only has to pass one check" {
  expect small_depot().judge("12345674") is :unknown(pattern) and pattern.name == "Part"
}

test "an item that couldn't be trusted as a repair is refused" {
  var depot = small_depot()
  expect depot.add_item("96385074", " ") fails :no_name
  expect depot.add_item("9638507", "Masks") fails :no_pattern
  expect depot.add_item("96385076", "Masks") fails :wrong_check_digit
  expect depot.add_item("7351-3537", "Masks") fails :duplicate
  expect depot.items.values().map(item => item.name) == ["Gloves"]
}
