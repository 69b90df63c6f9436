test "a code fits if it fills every slot" {
  shelf = Pattern("Shelf", "sh-@##", none)
  expect shelf.fits("SHC12") and shelf.accepts("SHC12")
  expect not shelf.fits(each("", "SHC1", "SHC123", "SH112", "SHCO2", "SXC12"))
}

test "a code with a wrong check digit fits, but isn't accepted" {
  product = Pattern("Product", "#### ####", :gs1)
  expect product.accepts("73513537")
  expect product.fits("73513538") and not product.accepts("73513538")
}

test "X is a digit only at the end of a modulus 11 code" {
  expect Pattern("Bin", "##", :mod11).accepts("6X")
  expect not Pattern("Bin", "##", :mod11).fits("X6")
  expect not Pattern("Bin", "##", :luhn).fits("6X")
}

test "a code is formatted with its shape's dividers" {
  expect Pattern("Shelf", "SH-@##/## #", none).format("SHC12047") == "SH-C12/04 7"
}

test "a pattern that can't work is refused" {
  expect Pattern(" ", "###", none) fails :no_name
  expect Pattern("Bin", each("##*", "é##"), none) fails :bad_character
  expect Pattern("Bin", each("", "@@@", "--"), none) fails :no_digit
  expect Pattern("Bin", each("##@", "B#"), :luhn) fails :no_check_digit
}
