import extra/tui { Frame }
import ./helpers {
  ctrl_r, demo_depot, demo_patterns, depot_of, down, events_of, left, mixed_depot, up,
}
import ./note { Note }
import ./status { Status }

// Opens a note with this text, types the keys, and returns the screen.
fn frame_after(text: Str, keys: Str = "", size: (Int, Int) = (80, 24)) -> Frame {
  var app = App(Note(demo_depot(), text))
  render(edit app, keys, size)
}

fn render(edit app: App, keys: Str, size: (Int, Int)) -> Frame {
  var session = ui.Session.new(size)
  session.send_keys(keys)
  session.render((edit provider) => with ui.View = edit provider {
    page = show(app, "fault.txt")
    ui.intercept_keys(event => app.handle(event, page) is :carry_on)
  })
}

// Returns the pieces of the note that are drawn in this status's style.
fn pieces_marked(frame: Frame, status: Status) -> List<Text> {
  runs = frame.runs().flat_map(row => row.filter(run => run.style == status.style))
  runs.map(run => run.text).filter(text => not text.starts_with(status.mark))
}

test "stocked, unknown and invalid codes each have their own look" {
  frame = frame_after("See 9521234\n107408, 9521234770152 and DP-489213-1.")
  expect pieces_marked(frame, :stocked) == ["9521234", "107408"]
  expect pieces_marked(frame, :unknown) == ["9521234770152"]
  expect pieces_marked(frame, :invalid) == ["DP-489213-1"]
}

test "each code is listed with its item's name, or with what's wrong" {
  screen = frame_after("9521234107408, 9521234770152, DP-489213-1, DP-48291-1.").text()
  expect screen.contains("Codes: 1 ✓  1 ?  2 ✗")
  expect screen.lines()[1..9].map(line => copy line.split_text("│")[3].trim()) == [
    "✓ 9 521234 107408",
    "Surgical masks",
    "? 9 521234 770152",
    "Valid, not in stock list",
    "✗ DP-489213-1",
    "Fails its check",
    "✗ DP482911",
    "Fits no pattern",
  ]
}

test "a quantity doesn't hide a slip" {
  note = each("9521234770153 5 boxes", "9 521234 770153 5 boxes", "Ward 3 9521234770153")
  screen = frame_after(note).text()
  expect screen.contains("Codes: 1 ✗")
  expect screen.lines()[1..3].map(line => copy line.split_text("│")[3].trim().trim_prefix("› "))
    == ["✗ 9 521234 770153", "Fails its check"]
}

test "a valid code that's two slips from stocked ones is unknown, and has no repair" {
  screen = frame_after("9521234104742", ctrl_r).text()
  expect screen.contains(each("? 9 521234 104742  Valid, not in stock list", "no repair to offer"))
}

test "the list of codes follows the cursor" {
  masks = "9521234107408\n".repeat(30)
  expect frame_after("{masks}DP-489213-1\n{masks}", "\t").text().contains("› ✗ DP-489213-1")
}

test "a long note scrolls to show both sides of the next problem" {
  filler = "and so on\n".repeat(100)
  frame = frame_after("{filler}above\nsee DP-489\n213-1\nbelow\n{filler}", "\t")
  expect frame.text().contains("above") and frame.text().contains("below")
  expect frame.cursor is some((5, row)) and frame.text().lines()[row].contains("see DP-489")
}

test "Up moves through the rows of a line that wraps" {
  expect frame_after("word ".repeat(7) + "ends", "", (50, 24)).cursor == (15, 2)
  expect frame_after("word ".repeat(7) + "ends", up, (50, 24)).cursor == (15, 1)
}

test "repairs are shown with their reasons, and their changes are picked out" {
  frame = frame_after("Wet masks in 9521234107428")
  expect frame.text().lines()[14..20].map(line => copy line.split_text("│")[1].trim()) == [
    "✗ 9 521234 107428  Fails its check",
    "2 repairs from the stock list. Press ^R to choose.",
    "9 521234 107408  Surgical masks",
    `2 typed for 0; "masks" nearby`,
    "9 521234 104728  Nitrile gloves, medium",
    "7 and 4 swapped",
  ]

  changes = frame.runs().flat_map(row => row.filter(run => run.style.color is :cyan))
  expect changes.map(run => run.text) == ["0", "47"]
}

test "an unknown code shows the repeat that it's offered" {
  (list, details) = panels(frame_after("9521234107408\n\n9521234207405"))
  expect list[2] == "? 9 521234 207405"
  expect details == [
    "? 9 521234 207405  Valid, not in stock list",
    "1 repair from the stock list. Press ^R to choose.",
    "9 521234 107408  Surgical masks",
    "2 typed for 1, 5 typed for 8; also in this note",
  ]
}

test "a label's zero isn't picked out as a change" {
  frame = frame_after("(01)09521234107408(10)AB12\n\n09521234107482")
  changes = frame.runs().flat_map(row => row.filter(run => run.style.color is :cyan))
  expect changes.map(run => run.text) == ["08"]
}

test "the selected repair is pointed at" {
  screen = frame_after("9521234107428", "{ctrl_r}{down}").text()
  expect screen.contains("Repair 2 of 2") and screen.contains("› 9 521234 107408  Surgical masks")
}

test "a small screen still shows the note, the selected repair and the keys" {
  screen = frame_after("Wet: 9521234107428", "{ctrl_r}{down}", (56, 12)).text()
  expect screen.contains(each("Wet: 9521234107428", "› 9 521234 107408", "Enter repair"))
}

test "a narrow screen still shows the repair that Enter would make" {
  expect frame_after("Wet 9521234107428", ctrl_r, (30, 12)).text().contains("› 9 521234 104728")
}

test "the selected repair is shown at any size that has room for its code" {
  (written, keys, selected) = each(
    ("9521234107428", ctrl_r, "9 521234 104728"),
    ("9521234107428", "{ctrl_r}{down}", "9 521234 107408"),
    ("09521234107408", ctrl_r, "9 521234 107408"),
    ("DP-48291-1", ctrl_r, "DP-482913-1"),
  )
  size = (each(20..60), each(12, 14, 16, 24))
  expect frame_after(written, keys, size).text().contains("│› {selected}")
}

// Returns the editor at a bad code, whose repairs are two items with these names.
fn app_offering(first: Str, second: Str) -> App {
  stock = "code,name\n9521234104728,\"{first}\"\n9521234104735,\"{second}\""
  App(Note(depot_of(demo_patterns, stock), "9521234104725"))
}

// Returns the highlighted text, without its spaces, since those may have become line breaks.
fn highlighted(frame: Frame) -> Text {
  runs = frame.runs().flat_map(row => row.filter(run => run.style == Style { reverse: true }))
  runs.map(run => run.text).join("").replace(" ", "")
}

test "two long names that differ only at the end can be told apart" {
  gloves = "Gloves, examination, nitrile, powder-free, non-sterile, blue, box of 200"
  (medium, large) = ("{gloves}, medium", "{gloves}, large")
  var app = app_offering(medium, large)
  expect highlighted(render(edit app, ctrl_r, (80, 24))) == medium.replace(" ", "")
  expect highlighted(render(edit app, down, (80, 24))) == large.replace(" ", "")

  _ = render(edit app, "\r", (80, 24))
  expect app.note.text == "9521234104735"
}

const name_parts = ["box ", "of 200, ", "powder-free ", "手袋", "é", "x".repeat(40), "  ", "\n"]

type NamePicks = List<u8> where it.size <= 100

test "the selected repair shows its code, and as much of its name as the screen can hold" (
  picks: NamePicks,
  extra_columns: u8,
  extra_rows: u8,
) {
  stem = picks.map(pick => copy name_parts[pick % name_parts.size]).join("")
  names = ["Gloves {stem} medium", "Gloves {stem} large"]
  (keys, name, code) = each(
    (ctrl_r, names[0][..], "9 521234 104728"),
    ("{ctrl_r}{down}", names[1][..], "9 521234 104735"),
  )
  (columns, rows) = (21 + extra_columns % 80, 6 + extra_rows % 30)
  var app = app_offering(names[0], names[1])
  frame = render(edit app, keys, (columns, rows))
  expect frame.text().contains("│› {code}") and frame.text().contains("Enter")

  // It may have all of the screen but a border and the help below it.
  lines = frame.text().lines().map(line => copy line)
  room = (lines.find_last_where(line => line.contains("──")) else panic("it has no border")) - 1
  whole = name.replace(" ", "").replace("\n", "")
  if tui.wrap([Run { text: "› {code}  {name}" }], columns - 2).size <= room {
    expect highlighted(frame) == whole
  } else {
    expect lines[1].starts_with("│› {code}") and lines[room].contains("…")
    expect whole.starts_with(highlighted(frame).trim_suffix("…"))
  }
}

test "a long name takes its room from the other repairs, and then from the note" {
  (words, shows_other, shows_note) = each((40, true, true), (120, false, true), (300, false, false))
  name = "word ".repeat(words) + "end"
  var app = app_offering(name, "Large")
  frame = render(edit app, ctrl_r, (80, 24))
  expect highlighted(frame) == name.replace(" ", "")
  expect frame.text().contains("Large") == shows_other
  expect frame.text().contains("9521234104725") == shows_note
}

test "Tab says so if there's nothing to look at" {
  expect frame_after("DP-482913-1", "\t").text().contains("no invalid or unknown codes")
}

test "any note can be drawn at any size" (text: Text, keys: Text, columns: u8, rows: u8) {
  _ = frame_after("9521234\n107428 {text}", keys, (columns % 100, rows % 30))
}

// Returns the rows of the list of codes, and those of the details, on a screen of 80 by 24.
fn panels(frame: Frame) -> (List<Text>, List<Text>) {
  lines = frame.text().lines().map(line => copy line)
  list = lines[1..12].map(line => copy line.split_text("│")[3].trim().trim_prefix("› "))
  details = lines[14..22].map(line => copy line.split_text("│")[1].trim())
  (list.filter(row => not row.is_empty()), details.filter(row => not row.is_empty()))
}

test "a label shows its product, expiry and lot, with the cursor anywhere in it" {
  products_only = depot_of(
    "name,shape,check\nProduct code,# ###### ######,gs1",
    "code,name\n9521234107408,Surgical masks",
  )
  note = each(
    "(01)09521234107408(17)270331(10)AB12",
    "(01) 0 9521234 107408\n(10) AB12 (17) 270331",
    "01095212341074081727033110AB12",
  )
  var app = App(Note(each(demo_depot(), products_only), note))
  for step in 0..=note.size {
    (list, details) = panels(render(edit app, if step == 0 { "" } else { left }, (80, 24)))
    expect list == ["✓ (01)09521234107408", "Surgical masks"]
    expect details[0] == "✓ (01)09521234107408  Surgical masks"
    expect details[1].split_text("   ").sorted() == ["Expires 31 Mar 2027", "Lot AB12"]
  }
}

test "a product is listed with what's wrong, and its fields are described" {
  (note, heading, fields) = each(
    ("(01)9521234107408(17)270331", "✓ (01)9521234107408  Surgical masks", "Expires 31 Mar 2027"),
    ("(01)9521234107428(10)a/1", "✗ (01)9521234107428  Fails its check", "Lot a/1"),
    ("(01)095212341074088(10)7", "✗ (01)095212341074088  Needs 14 digits", "Lot 7"),
    (
      "(01)09521234770152(21)1234567890123",
      "? (01)09521234770152  Valid, not in stock list",
      "Serial 1234567890123",
    ),
    (
      "(01)09521234107408(11)260105(17)280200",
      "✓ (01)09521234107408  Surgical masks",
      "Made 5 Jan 2026   Expires 29 Feb 2028",
    ),
  )
  (list, details) = panels(frame_after(note))
  expect list.join("  ") == heading and details[..2] == [heading, fields]
}

test "thirteen digits that happen to pass are unknown, despite a quantity" {
  expect panels(frame_after("(01)0952123410740 5 boxes")).0[0] == "? (01)0952123410740"
}

test "a lot raises no alarm, and other fields aren't shown" {
  frame = frame_after("(01)09521234107408(30)200(10)DP-482913-2.", "{left}\t")
  expect panels(frame).1[1] == "Lot DP-482913-2"
  expect frame.text().contains("no invalid or unknown codes")
}

test "an impossible date is marked and listed by itself" {
  (number, value) = each((17, "270229"), (17, "271301"), (11, "26015"), (11, "5/jan/26"))
  frame = frame_after("(01)09521234107408({number}){value}(10)AB12", "\t")
  expect pieces_marked(frame, :stocked) == ["09521234107408"]
  expect pieces_marked(frame, :invalid) == [value]

  (list, details) = panels(frame)
  expect list == ["✓ (01)09521234107408", "Surgical masks", "✗ {value}", "No such date"]
  expect details[..2] == ["✗ {value}  No such date", "✓ (01)09521234107408  Surgical masks"]
  expect details[2].ends_with("{value} (no such date)   Lot AB12")
}

test "each label shows its own fields, and a code after it shows none" {
  note = "(01)09521234107408(10)a1(01)19521234338601(10)B2 9521234104725"
  (steps, lots) = each((39, "Lot a1"), (14, "Lot B2"), (13, ""))
  (list, details) = panels(frame_after(note, left.repeat(steps)))
  expect [list[0], list[2], list[4]]
    == ["✓ (01)09521234107408", "✓ (01)19521234338601", "✗ 9 521234 104725"]
  expect details.filter(row => row.contains("Lot")).join("") == lots
}

test "fields that don't fit on one row each get their own" {
  (lot, serial) = ("L".repeat(20), "7".repeat(20))
  frame = frame_after("(01)09521234107428(17)270331(11)260105(10){lot}(21){serial}")
  expect panels(frame).1[1..] == [
    "Expires 31 Mar 2027",
    "Made 5 Jan 2026",
    "Lot {lot}",
    "Serial {serial}",
    "2 repairs from the stock list. Press ^R to choose.",
    "(01)09521234104728  Nitrile gloves, medium",
    "7 and 4 swapped",
  ]
}

test "a product's repairs are shown as they'd be written, with their slips picked out" {
  note = "Masks (01){each("0", "")}9521234107428(10)AB12"
  frame = frame_after(note, ctrl_r)
  expect frame.text().contains("› (01)09521234107408  Surgical masks")

  changes = frame_after(note).runs().flat_map(row => row.filter(run => run.style.color is :cyan))
  expect changes.map(run => run.text) == ["0", "47"]
  expect frame_after(note, "{ctrl_r}\r").text().contains("Changed to (01)09521234107408, Surgical")
}

test "of two items with the same padded code, only the longer is offered" {
  expect Note(mixed_depot(), "(01)09521234107409").offers.map(offer => offer.item.name)
    == ["New masks"]
}

test "any label can be drawn at any size" (text: Text, keys: Text, columns: u8, rows: u8) {
  set_time_limit(120s)
  _ = frame_after("(01)9521234\n107428(17)27(10)A{text}", keys, (columns % 100, rows % 30))
}
