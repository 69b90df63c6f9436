import ./helpers {
  demo_depot, demo_note, demo_patterns, depot_of, offers, offers_in, with_one_slip,
}

// The order of the repairs

test "a swap comes before a mistyped digit" {
  expect offers("9521234107428")
    == ["Nitrile gloves, medium: 7 and 4 swapped", "Surgical masks: 2 typed for 0"]
}

test "one slip comes before two, unless the size is named" {
  expect offers("9521234205181")
    == ["Syringe 5 ml: 1 typed for 0", "Syringe 10 ml: 8 typed for 9, 1 typed for 7"]
  expect offers("10ml syringes 9521234205181")[0].starts_with("Syringe 10 ml")
}

test "a mistyped carton code is offered the case, and then the item that's in it" {
  expect offers("Order 4500123 1 95 21234 33860 4 2027-01-09")
    == ["Saline 0.9% 500 ml, case of 20: 4 typed for 1", "Saline 0.9% 500 ml: an extra 1"]
}

test "an item that's named nearby comes first" {
  expect offers(each("The masks in 9521234107428 are wet.", "See 9521234107428. Wet masks."))
    == [`Surgical masks: 2 typed for 0; "masks" nearby`, "Nitrile gloves, medium: 7 and 4 swapped"]
}

test "in the demo's note, the gloves come first once the masks aren't named" {
  expect offers(demo_note.replace("masks, 9", ", ^9"))
    == ["Nitrile gloves, medium: 7 and 4 swapped", "Surgical masks: 2 typed for 0"]
}

test "a word counts for less after the end of its sentence, but not after a comma" {
  gloves = `Nitrile gloves, medium: 7 and 4 swapped; "gloves" nearby`
  masks = `Surgical masks: 2 typed for 0; "masks" nearby`
  expect offers("Gloves, masks 9521234107428") == [gloves, masks]
  expect offers("Gloves{each(";", "!", "?", ".")} masks 9521234107428") == [masks, gloves]
}

test "a word that only begins like one of an item's name doesn't name it" {
  expect offers("Casey found 9521234338601")
    == ["Saline 0.9% 500 ml: 1 typed for 4", "Saline 0.9% 500 ml, case of 20: 1 left out"]
  expect offers("Two cases 9521234338601")[0]
    == `Saline 0.9% 500 ml, case of 20: 1 left out; "case" nearby`

  depot =
    depot_of(demo_patterns, "code,name\n9521234104728,Nitrile gloves\n9521234107408,Surgical tape")
  expect offers_in(depot, "A leaking {each("tap", "taps")} soaked 9521234107428")
    == ["Nitrile gloves: 7 and 4 swapped", "Surgical tape: 2 typed for 0"]
  expect offers_in(depot, "A leaking tapes soaked 9521234107428")[0].starts_with("Surgical tape")
}

test "the s of an ending 's isn't a size" {
  depot = depot_of(demo_patterns, """
    code,name
    9521234104728,"Gloves, size M"
    9521234107408,"Gloves, size S"
    """)
  expect offers_in(depot, "The ward's gloves 9521234107428")[0].starts_with("Gloves, size M")
  expect offers_in(depot, "Gloves size S 9521234107428")[0].starts_with("Gloves, size S")
}

// Any one slip can be repaired

test "a valid code is offered just the stocked codes that are one slip away" (picks: List<u8>) {
  // So few codes are possible that many are one or two slips apart, and all of them are valid.
  codes = List.filled_by(81, number => "B{number.to_radix(3, 4)}")
  stocked = Set.of(picks.first_items(12).map(pick => copy codes[pick % codes.size])).keys()
  rows = stocked.map(each_code => "{each_code},Bin\n").join("")
  depot = depot_of("name,shape,check\nBin,B####,none", "code,name\n{rows}")
  for typed in codes.filter(each_code => not stocked.has(each_code)) {
    offered = rank_repairs(depot, typed, finder.find_codes(depot, typed), 0)
    expect Set.of(offered.map(repair => copy repair.item.code))
      == Set.of(with_one_slip(typed).filter(meant => stocked.has(meant)))
  }
}

test "any one slip in a stocked code is noticed, and can be repaired" {
  depot = demo_depot()
  for meant, item in depot.items {
    for typed in with_one_slip(meant, "0123456789OX") {
      written = "{typed[..3]} {typed[3..6]}\n{typed[6..]}"
      note = "See {written} today."
      findings = finder.find_codes(depot, note)
      expect findings is [finding] and finding.code == typed and finding.verdict is not :stocked(_)
      expect rank_repairs(depot, note, findings, 0).any(repair => repair.item.code == meant)
      expect code_of(rewrite(written, item)) == meant
      expect rewrite(written, item).bytes.filter(byte => byte.is_space()) == " \n"
    }
  }
}

test "a rewrite keeps the typist's layout" {
  items = demo_depot().items
  (gloves, rack) = (items["9521234104728"], items["SHC12041"])
  expect rewrite("9 521234 107\r\n  428", gloves) == "9 521234 104\r\n  728"
  expect rewrite("sh\u{2011}d12 04-1", rack) == "sh\u{2011}c12 04-1"
  expect rewrite("9 52134 104728", gloves) == "9 521234 104728"
  expect rewrite("9 521234 10472", gloves) == "9 521234 104728"
  expect rewrite("99 521234 104728", gloves) == "9 521234 104728"
}
