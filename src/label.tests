test "a date is in this century, and day 00 is the last of its month" {
  (value, meant) = each(
    ("270331", "2027-03-31"),
    ("280200", "2028-02-29"),
    ("270200", "2027-02-28"),
    ("000229", "2000-02-29"),
    ("991200", "2099-12-31"),
  )
  expect date_of(value) is some(date) and "{date}" == meant
}

test "nothing else is a date" {
  expect date_of(each("270229", "270431", "271301", "271300", "270001", "000000")) is none
  expect date_of(each("26015", "2703310", "27O331", "27-3-1", "+70331", "")) is none
}
