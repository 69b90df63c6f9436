import ./helpers { demo_depot, depot_of }

// Returns each label with its product and the values that are shown in square brackets.
fn labels_in(depot: Depot, note: Str) -> List<Text> {
  find_labels(depot, note).map(found => {
    text = note[found.start..found.end()]
    var marked = "", at = 0
    for part in [found.product] + found.fields.map(field => field.value) {
      marked.add("{text[at..part.start]}[{text[part.start..part.end]}]")
      at = part.end
    }

    marked + text[at..]
  })
}

fn labels(note: Str) -> List<Text> { labels_in(demo_depot(), note) }

// Expects the text to begin with just this label, once its square brackets are taken out.
fn expect_label(marked: Str, rest: Str = "") {
  expect labels("See {marked.replace("[", "").replace("]", "")}{rest}") == [marked]
}

const masks = "(01)[09521234107408]"

test "a label has its fields in any order" {
  expect_label("{masks}(21)[77](10)[a/B-1.2](11)[260105](17)[31MAR](10)[A--2]", each("", ".", "-/"))
  expect find_labels(demo_depot(), "(01)09521234107408(21)1(10)2(11)3(17)4") is [found]
    and found.fields.map(field => field.kind) == [:serial, :lot, :made, :expiry]
}

test "white space with at most one line break may come on either side of a field's number" {
  gap = each(" ", "\t ", "\n", " \r\n  ", "\u{a0}")
  expect_label("(01){gap}[09521234107408]{gap}(10){gap}[AB12]{gap}(30)200{gap}(17)[270331]", gap)
}

test "any other field belongs to the label if its value follows at once" {
  expect_label("{masks}({each("30", "240", "3103")})9521234104728(10)[A]")
  expect_label(masks, "{each("(30) 200", "(3)200", "(31030)200", "(3a)200")}(10)A")
}

test "anything else ends a label" {
  expect_label(masks, each("\n\n(10)A", "(10)\n \nA", ", (10)A", " x (10)A", "(17)(10)A", "(10)-A"))
  expect_label(masks, each("(", "(10", "(10)", "(10) ", "é(10)A"))
  expect_label("{masks}(10)[A]", each(" B(21)7", ".(21)7", "_B", "é"))
  expect labels("(01)\n\n09521234107408") == []
}

test "another (01) begins a new label" {
  expect labels("(01)09521234107408(10)a1(01)19521234338601(10)B2")
    == ["{masks}(10)[a1]", "(01)[19521234338601](10)[B2]"]
  expect_label(masks, "(01)123(10)A")
}

test "a product has 13 to 15 digits, and ends at the edge of a word" {
  expect_label("(01)[{"7".repeat(each(13, 14, 15))}](10)[A]")
  expect labels("(01){"7".repeat(each(0, 12, 16))}(10)A") == []
  expect labels("(01){each("09521234107408x", "095212341O7408", "-09521234107408")}") == []
  expect labels("(01)0952123{each(",", ".", "→")}4107408") == []
}

test "a product of any status may be divided" {
  digits = each("09521234107408", "09521234107428", "09521234770152", "09521234770153")
  at = each(3..12)
  expect_label("(01)[{digits[..at]}{each(" ", "-", "\n\n", "\u{2011}")}{digits[at..]}]", " today")
}

test "no quantity joins a product that's in one piece or as it's printed" {
  product = each(
    "9521234107408",
    "9521234107428",
    "9521234770153",
    "9 521234 770153",
    "9-521234-770153",
    "09521234770153",
    "1 95 21234 33860 4",
  )
  for quantity in 0..100 { expect_label("(01)[{product}]", " {quantity} (10)A") }
}

test "a quantity stays out of a product whatever patterns the depot has" {
  depot = depot_of("name,shape,check\nBin,B###,none", "code,name")
  expect labels_in(depot, "(01)9521234770153 5 boxes") == ["(01)[9521234770153]"]
}

test "a quantity doesn't make a label out of a code beside it" {
  expect labels(each("(01) 5 9521234107408", "(01) 12 9521234107428", "(01)952123410740 5")) == []
}

test "a short number is part of a product that it makes stocked, or just as it's printed" {
  product = each("0952123410740 8", "0 9521234107408", "952123410740 8", "1 95 21234 10740 5")
  expect_label("(01) [{product}]", " 5 boxes")
  expect_label("(01)[0952123410740]", " 5 boxes")
}

test "a product with other spaces in it ends where that's likeliest" {
  product = each("9521234 107408", "9521234 107428", "9521234 770152", "0 9521234 107428")
  expect_label("(01) [{product}]", " {each(3, 12)} boxes")

  // Without its last digit, each of these is one slip from the masks.
  expect_label("(01) [{each("0 9521234 10748 4", "0 95 21234\n10748 5")}]")
  expect_label("(01) [0 9521234 10748 5] (10)[A]")
  expect_label("(01) [0 9521234 10740 0 8] (10)[A]")
}

test "a product doesn't end inside one of the depot's codes" {
  expect_label("(01) [9521234 770153]", " 9 521234 104728")

  pallets = depot_of("name,shape,check\nPallet,## ###### ###### ####,none", "code,name")
  expect labels_in(pallets, "(01) 00 952123 410740 8123") == []
}

const scan = "01[09521234107408]"

test "a scan's date takes six digits, and its lot or serial takes the rest" {
  fields = each("", "17[270331]", "11[260105]17[279999]10[a/B-1.2]", "21[7717270331]", "10[AB2177]")
  expect_label(scan + fields, each("", ".", " 17270331", "(10)A"))
  expect labels("0109521234107408/010952123410740817270331.Wet") == [scan, "{scan}17[270331]"]
}

test "a word that doesn't read as a scan to its end is no label" {
  expect labels("0109521234107408{each("1", "10", "1727033", "172703315", "30200", "x")}") == []
  expect labels(each("010952123410740", "A0109521234107408", "01 09521234107408")) == []
}

test "a scan in a label's field is only its value" {
  expect_label("{masks}(10)[0109521234104728](30)0109521234104728")
}

test "one of the depot's codes is no scan, and nor is a piece of one" {
  (shape, stocked, written) = each(
    ("#### #### #### ####", "1111222233334444", "0109521234107408"),
    ("##################@-#", "111122223333444455A6", "010952123410740810a-7"),
    ("P-################", "P1111222233334444", "P-0109521234107408"),
    ("################ ##", "111122223333444455", "0109521234107408 12"),
    ("####################", "77010952123410740812", "77 0109521234107408\n12"),
  )
  depot = depot_of("name,shape,check\nPallet,{shape},none", "code,name\n{stocked},Pallet")
  expect labels_in(depot, "Café {written} é") == []
  expect labels_in(depot, "77 010952123410740817270331 12") == ["{scan}17[270331]"]
}
