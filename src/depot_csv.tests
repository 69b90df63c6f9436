import ./helpers { demo_depot, demo_patterns, depot_of }

fn complaint(patterns: Str, stock: Str) -> Text {
  _ = parse_stock(parse_patterns(patterns), stock) catch e { return e.message }
  "accepted"
}

test "the demo's files are read" {
  depot = demo_depot()
  expect depot.patterns.size == 4 and depot.items.size == 14
  expect depot.items["9521234104728"].name == "Nitrile gloves, medium"
  expect depot.items["SHC12041"].formatted_code() == "SH-C12-04-1"
}

test "a spreadsheet's export is read" {
  depot = depot_of(
    "Name;Shape;Check\r\nBin;B-###;None\r\n",
    "\u{feff}Count;Name; Code\r\n4;Swabs, small; b-007 \r\n;;\r\n",
  )
  expect depot.items.keys() == ["B007"] and depot.items["B007"].name == "Swabs, small"
}

test "a mistake in the patterns is reported with its line" {
  expect complaint("name,shape,check\n", "") == "it has no patterns"
  expect complaint("name,shape,check\nBin,###,crc\n", "")
    == "line 2: the check has to be gs1, luhn, mod11 or none"
  expect complaint("name,shape,check\nBin,###,none\nBay,@@,none\n", "")
    .starts_with("line 3: a shape needs at least one #")
}

test "a mistake in the stock list is reported with its line" {
  expect complaint(demo_patterns, "code,name\n\n9521234104729,Gloves\n")
    == `line 3: "9521234104729" fails its check`
  expect complaint(demo_patterns, "code,name\n9.52123E+12,Gloves\n")
    == `line 2: "9.52123E+12" fits none of the patterns`
  expect complaint(demo_patterns, "code,name\n9521234104728,\"Gloves\n").contains("line 2")
  expect complaint(demo_patterns, "sku,name\n9521234104728,Gloves\n").contains("code")
}
