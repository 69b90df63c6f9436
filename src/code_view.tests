import ./app { App }
import ./helpers { ctrl_r, demo_depot, depot_of, down, left }
import ./screen_helpers { Panels, changes_shown, frame_after, panels, pieces_marked, render }

// The list of codes

test "each code is listed with its item's name, or with what's wrong" {
  frame = frame_after("9521234107408, 9521234770152, DP-489213-1, DP-48291-1.")
  expect frame.text().contains("Codes: 1 ✓  1 ?  2 ✗") and panels(frame).current is none
  expect panels(frame).list == [
    "✓ 9 521234 107408",
    "Surgical masks",
    "? 9 521234 770152",
    "Valid, not in stock list",
    "✗ DP-489213-1",
    "Fails its check",
    "✗ DP482911",
    "Fits no pattern",
  ]
}

test "the list of codes follows the cursor" {
  masks = "9521234107408\n".repeat(30)
  expect frame_after("{masks}DP-489213-1\n{masks}", "\t").text().contains("› ✗ DP-489213-1")
}

test "a quantity doesn't hide a slip" {
  note = each("9521234770153 5 boxes", "9 521234 770153 5 boxes", "Ward 3 9521234770153")
  frame = frame_after(note)
  expect frame.text().contains("Codes: 1 ✗")
  expect panels(frame).list == ["✗ 9 521234 770153", "Fails its check"]
}

test "thirteen digits that happen to pass are unknown, despite a quantity" {
  expect panels(frame_after("(01)0952123410740 5 boxes")).list[0] == "? (01)0952123410740"
}

// The details of a code that has no repairs

test "the details say what to make of a code or a date" {
  (note, advice) = each(
    ("9521234770152", "Product code, with the right check digit. It may be a new item."),
    ("9521234770153", "Nothing in the stock list is close. Read the label again."),
    ("(01)09521234107408(17)271331", "A date is written YYMMDD. Read the label again."),
  )
  expect panels(frame_after(note, "\t")).details.last() == advice
}

fn details_among_bins(note: Str) -> List<Text> {
  bins = depot_of("name,shape,check\nBin,B-###,none", "code,name\nB-170,Top bin")
  var app = App(Note(bins, note))
  panels(render(edit app, "", (80, 24))).details
}

test "the details name a code's pattern, and don't vouch for a check that it doesn't have" {
  expect details_among_bins("B-999").last() == "Bin, which has no check digit."
  expect details_among_bins("B-170").last() == "Bin, in the stock list."
}

test "away from any code, the details explain the marks and list the shapes" {
  expect details_among_bins("B-170 is wet") == ["✓ stocked   ? unknown   ✗ invalid", "Bin: B-###"]
}

// Repairs

test "repairs are shown with their reasons, and their changes are picked out" {
  frame = frame_after("Wet masks in 9521234107428")
  expect panels(frame).details == [
    "✗ 9 521234 107428  Fails its check",
    "2 repairs from the stock list. Press ^R to choose.",
    "9 521234 107408  Surgical masks",
    `2 typed for 0; "masks" nearby`,
    "9 521234 104728  Nitrile gloves, medium",
    "7 and 4 swapped",
  ]

  expect changes_shown(frame) == ["0", "47"]
}

test "a product's repairs are shown as they'd be written, with their slips picked out" {
  note = "Masks (01){each("0", "")}9521234107428(10)AB12"
  frame = frame_after(note, ctrl_r)
  expect frame.text().contains("› (01)09521234107408  Surgical masks")

  expect changes_shown(frame_after(note)) == ["0", "47"]
  expect frame_after(note, "{ctrl_r}\r").text().contains("Changed to (01)09521234107408, Surgical")
}

test "a label's zero isn't picked out as a change" {
  frame = frame_after("(01)09521234107408(10)AB12\n\n09521234107482")
  expect changes_shown(frame) == ["08"]
}

test "an unknown code shows the repeat that it's offered" {
  Panels { list, details, .. } = panels(frame_after("9521234107408\n\n9521234207405"))
  expect list[2] == "? 9 521234 207405"
  expect details == [
    "? 9 521234 207405  Valid, not in stock list",
    "1 repair from the stock list. Press ^R to choose.",
    "9 521234 107408  Surgical masks",
    "2 typed for 1, 5 typed for 8; also in this note",
  ]
}

test "a valid code that's two slips from stocked ones is unknown, and has no repair" {
  screen = frame_after("9521234104742", ctrl_r).text()
  expect screen.contains(each("? 9 521234 104742  Valid, not in stock list", "no repair to offer"))
}

test "the selected repair is pointed at" {
  screen = frame_after("9521234107428", "{ctrl_r}{down}").text()
  expect screen.contains("Repair 2 of 2") and screen.contains("› 9 521234 107408  Surgical masks")
}

// Labels

test "a label shows its product, expiry and lot, with the cursor anywhere in it" {
  products_only = depot_of(
    "name,shape,check\nProduct code,# ###### ######,gs1",
    "code,name\n9521234107408,Surgical masks",
  )
  note = each(
    "(01)09521234107408(17)270331(10)AB12",
    "(01) 0 9521234 107408\n(10) AB12 (17) 270331",
    "01095212341074081727033110AB12",
  )
  var app = App(Note(each(demo_depot(), products_only), note))
  for step in 0..=note.size {
    Panels { list, details, .. } =
      panels(render(edit app, if step == 0 { "" } else { left }, (80, 24)))
    expect list == ["✓ (01)09521234107408", "Surgical masks"]
    expect details[0] == "✓ (01)09521234107408  Surgical masks"
    expect details[1].split_text("   ").sorted() == ["Expires 31 Mar 2027", "Lot AB12"]
  }
}

test "a product is listed with what's wrong, and its fields are described" {
  (note, heading, fields) = each(
    ("(01)9521234107408(17)270331", "✓ (01)9521234107408  Surgical masks", "Expires 31 Mar 2027"),
    ("(01)9521234107428(10)a/1", "✗ (01)9521234107428  Fails its check", "Lot a/1"),
    ("(01)095212341074088(10)7", "✗ (01)095212341074088  Needs 14 digits", "Lot 7"),
    (
      "(01)09521234770152(21)1234567890123",
      "? (01)09521234770152  Valid, not in stock list",
      "Serial 1234567890123",
    ),
    (
      "(01)09521234107408(11)260105(17)280200",
      "✓ (01)09521234107408  Surgical masks",
      "Made 5 Jan 2026   Expires 29 Feb 2028",
    ),
  )
  Panels { list, details, .. } = panels(frame_after(note))
  expect list.join("  ") == heading and details[..2] == [heading, fields]
}

test "a lot raises no alarm, and other fields aren't shown" {
  frame = frame_after("(01)09521234107408(30)200(10)DP-482913-2.", "{left}\t")
  expect panels(frame).details[1] == "Lot DP-482913-2"
  expect frame.text().contains("no invalid or unknown codes")
}

test "each label shows its own fields, and a code after it shows none" {
  note = "(01)09521234107408(10)a1(01)19521234338601(10)B2 9521234104725"
  (steps, lots) = each((39, "Lot a1"), (14, "Lot B2"), (13, ""))
  Panels { list, details, .. } = panels(frame_after(note, left.repeat(steps)))
  expect [list[0], list[2], list[4]]
    == ["✓ (01)09521234107408", "✓ (01)19521234338601", "✗ 9 521234 104725"]
  expect details.filter(row => row.contains("Lot")).join("") == lots
}

test "fields that don't fit on one row each get their own" {
  (lot, serial) = ("L".repeat(20), "7".repeat(20))
  frame = frame_after("(01)09521234107428(17)270331(11)260105(10){lot}(21){serial}")
  expect panels(frame).details[1..] == [
    "Expires 31 Mar 2027",
    "Made 5 Jan 2026",
    "Lot {lot}",
    "Serial {serial}",
    "2 repairs from the stock list. Press ^R to choose.",
    "(01)09521234104728  Nitrile gloves, medium",
    "7 and 4 swapped",
  ]
}

test "an impossible date is marked and listed by itself" {
  (number, value) = each((17, "270229"), (17, "271301"), (11, "26015"), (11, "5/jan/26"))
  frame = frame_after("(01)09521234107408({number}){value}(10)AB12", "\t")
  expect pieces_marked(frame, :stocked) == ["09521234107408"]
  expect pieces_marked(frame, :invalid) == [value]

  Panels { list, details, .. } = panels(frame)
  expect list == ["✓ (01)09521234107408", "Surgical masks", "✗ {value}", "No such date"]
  expect details[..2] == ["✗ {value}  No such date", "✓ (01)09521234107408  Surgical masks"]
  expect details[2].ends_with("{value} (no such date)   Lot AB12")
}
