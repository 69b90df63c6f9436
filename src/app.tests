import ./helpers {
  backspace, ctrl_d, ctrl_end, ctrl_q, ctrl_r, ctrl_s, ctrl_y, ctrl_z, demo_depot, down, escape,
  events_of, left, press, up,
}
import ./code
import ./markup { Markup }

fn app_with(text: Str) -> App { App(Note(demo_depot(), text)) }

fn after(text: Str, keys: Str) -> App {
  var app = app_with(text)
  _ = press(edit app, keys)
  app
}

// Returns the note after the first repair of its first bad code.
fn first_repair(text: Str) -> Text { after(text, "\t{ctrl_r}\r").note.text }

fn App.reasons(self) -> List<Text> { @note.offers.map(offer => offer.reason()) }

type Picks = List<u8> where it.size <= 200

// Choosing a repair, and quitting

test "even the only repair waits for Enter" {
  app = after("DP-489213-1", ctrl_r.repeat(each(1, 2)))
  expect app.note.offers.size == 1 and app.mode == :choosing(0) and app.note.text == "DP-489213-1"
  expect after("DP-489213-1", "{ctrl_r}\r").note.text == "DP-482913-1"
}

test "Enter without the list only starts a new line" {
  expect after("DP-489213-1", "\r").note.text == "DP-489213-1\n"
}

test "Esc leaves the code as it was typed" {
  app = after("DP-489213-1", "{ctrl_r}{escape}")
  expect app.mode is :editing and app.note.text == "DP-489213-1"
}

test "neither a digit nor a pasted line break chooses a repair" {
  keys = each("1", " ", "\x1b[200~\r\x1b[201~")
  expect after("DP-489213-1", "{ctrl_r}{keys}").note.text == "DP-489213-1"
}

test "the arrows select a repair, and stop at the ends of the list" {
  expect after("9521234107428", "{ctrl_r}{down}{down}\r").note.text == "9521234107408"
  expect after("9521234107428", "{ctrl_r}{down}{up}{up}\r").note.text == "9521234104728"
}

test "Ctrl-R says why there's nothing to choose" {
  expect after("Wet", ctrl_r).notice.starts_with("The cursor isn't at a code")
  expect after(each("9521234107408", "9521234770153"), ctrl_r).notice.contains("no repair")
}

test "quitting asks first only if there's something to lose" {
  var app = app_with("Wet")
  expect press(edit app, ctrl_q) is :quit
  expect press(edit app, "!{ctrl_q}{ctrl_q}yes and no\r") is :carry_on
    and app.mode is :confirming_quit
  expect press(edit app, escape) is :carry_on and app.mode is :editing and app.note.text == "Wet!"
  expect press(edit app, "{ctrl_q}{ctrl_d}") is :quit
}

// What a repair changes

test "a repair leaves the number beside its code alone" {
  rest = each(" 5 boxes", " 18 boxes", "\n\n5. Gloves")
  expect first_repair("Masks 952123410740{rest}") == "Masks 9521234107408{rest}"
  expect first_repair("Ward 19 521234107408 masks") == "Ward 19 9521234107408 masks"
}

test "a repair leaves the letter beside its code alone" {
  note = app_with("Rack SH-C12-04 x 3").note
  expect note.findings().map(finding => copy note.text[finding.start..finding.end]) == ["SH-C12-04"]
  expect first_repair(note.text) == "Rack SH-C12-041 x 3"
}

test "a repair still mends a short group of a code that has other spaces in it" {
  expect first_repair("Saline 1 95 21234 33860 2") == "Saline 1 95 21234 33860 1"
  expect first_repair("Masks 9 521234 1074088") == "Masks 9 521234 107408"
  expect first_repair("Battery DP 482913 2") == "Battery DP 482913 1"
}

test "a repair keeps a soft hyphen, a zero-width space or an en dash" {
  divider = each("\u{ad}", "\u{200b}", "\u{2013}")
  expect first_repair("9521234{divider}107428") == "9521234{divider}104728"
}

test "a repair writes all 14 digits of a product, and nothing else" {
  (typed, repaired) = each(
    ("01095212341074281727033110AB12", "01095212341047281727033110AB12"),
    ("(01)9521234107428", "(01)09521234104728"),
    ("(01)0952123410740 5 boxes", "(01)09521234107408 5 boxes"),
    ("(01)095212341074088(10)7", "(01)09521234107408(10)7"),
    ("(01)9 521234 107428 5 (10)7", "(01)09 521234 104728 5 (10)7"),
    ("(01)5-09521234107408(10)7", "(01)0-9521234107408(10)7"),
  )
  expect first_repair(typed) == repaired
  mended = app_with(repaired).note
  expect mended.marks().size == 1
    and mended.findings() is [finding]
    and finding.role is :product
    and finding.verdict is :stocked(_)
}

test "a code after a label is repaired as any other" {
  labels = "(01)09521234107408(10)a1(01)19521234338601(10)B2"
  expect first_repair("{labels} 9521234104725") == "{labels} 9521234104728"
}

test "Enter puts in a repeat, and changes only the bad code" {
  expect first_repair("9521234107408 was wet.\n\nSent back 9521234107428")
    == "9521234107408 was wet.\n\nSent back 9521234107408"
  expect first_repair("(01)09521234107408(10)AB12\n\n9521234107428")
    == "(01)09521234107408(10)AB12\n\n9521234107408"
}

test "an unknown label is repaired to a repeat that's two slips away" {
  note = "9521234107408\n\n(01)09521234207405(10)AB12"
  app = app_with(note)
  expect app.note.findings()[1].verdict is :unknown(_) and app.note.offers.size == 1
  expect first_repair(note) == "9521234107408\n\n(01)09521234107408(10)AB12"
}

test "a slip in a label's 14 digits is offered its product, and is repaired as that's stocked" {
  (label, typed) =
    ("(01)09521234107408(10)AB12", each("09521234107428", "09521234107480", "09521234207405"))
  app = app_with("{label}\n\nSent back {typed}")
  expect (app.note.findings()[1].verdict is :unknown(_)) == (typed == "09521234207405")
  expect app.note.offers is [offer]
    and offer.item.name == "Surgical masks"
    and offer.reason().ends_with("; also in this note")

  repaired = after(app.note.text, "{ctrl_r}\r").note
  expect repaired.text == "{label}\n\nSent back 9521234107408"
  expect repaired.findings()[1].verdict is :stocked(_)
  expect app_with("{each("", "9521234107408")}\n\nSent back {typed}").note.offers.is_empty()
}

test "a repair that drops a label's zero keeps the space that followed it" {
  label = "(01)09521234107408(10)AB12"
  note = "{label}\n\nMasks 0 95 21234 10742 8"
  expect app_with(note).reasons() == [`2 typed for 0; "masks" nearby; also in this note`]

  repaired = after(note, "{ctrl_r}\r").note
  expect repaired.text == "{label}\n\nMasks  95 21234 10740 8"
  expect repaired.findings()[1].verdict is :stocked(item) and item.name == "Surgical masks"
}

// What's offered where the cursor is

test "a label's product is repaired from anywhere in the label, and that can be undone" {
  note = "Masks (01)09521234107428(17)270331(10)AB12"
  var app = after(note, left.repeat(each(0..=36)) + ctrl_r)
  expect app.note.offers.map(offer => offer.item.name)
    == ["Surgical masks", "Nitrile gloves, medium"]

  _ = press(edit app, "\r")
  expect app.note.text == "Masks (01)09521234107408(17)270331(10)AB12"
  _ = press(edit app, ctrl_z)
  expect app.note.text == note
}

test "a label's product names an item nearby, but its fields don't" {
  (note, first) = each(
    ("Syringe (01)09521234205181(10)A", "Syringe 5 ml"),
    ("(01)09521234107428(10)MASKS", "Nitrile gloves, medium"),
    ("(01)09521234107408(10)A.1 or 9521234107428", "Surgical masks"),
  )
  expect app_with(note).note.offers[0].item.name == first
}

test "Tab stops at an impossible date, where nothing is offered" {
  note =
    "(01){each("09521234107408", "09521234107428")}{each("(17)270229", "(17)271301", "(11)26015")}"
  app = after(note, each("\t\t", "\x1b[Z") + ctrl_r)
  expect app.note.cursor() == 22 and app.mode is :editing and app.notice.contains("no repair")
}

test "the product's repairs are offered just after a label that ends in an impossible date" {
  expect after("(01)09521234107428(17)270229", "{ctrl_r}\r").note.text
    == "(01)09521234104728(17)270229"
}

// Keeping up with edits

test "a code is a repeat as soon as it's repaired, and until that's undone" {
  unaided: List<Text> = ["7 and 4 swapped", "2 typed for 0"]
  aided: List<Text> = ["2 typed for 0; also in this note", "7 and 4 swapped"]
  var app = app_with("9521234107428\n\n9521234107428")
  expect app.reasons() == unaided

  _ = press(edit app, "\t")
  expect app.note.current() == 0 and app.reasons() == unaided
  _ = press(edit app, "{ctrl_r}{down}\r{ctrl_end}")
  expect app.note.text == "9521234107408\n\n9521234107428" and app.reasons() == aided
  _ = press(edit app, "{ctrl_z}{ctrl_end}")
  expect app.note.current() == 1 and app.reasons() == unaided
  _ = press(edit app, "{ctrl_y}{ctrl_end}")
  expect app.reasons() == aided
}

test "a code is a repeat as soon as it's typed, and until it's deleted" {
  var app = after("9521234107428", "\r\r9521234107408\t")
  expect app.reasons() == ["2 typed for 0; also in this note", "7 and 4 swapped"]

  _ = press(edit app, "{ctrl_end}{backspace.repeat(13)}\t")
  expect app.reasons() == ["7 and 4 swapped", "2 typed for 0"]
}

test "an unknown code stays unknown, and loses its repair when the repeat is changed" {
  var app = app_with("9521234107408\n\n9521234207405")
  expect app.note.findings()[1].verdict is :unknown(_)
  expect app.reasons() == ["2 typed for 1, 5 typed for 8; also in this note"]

  _ = press(edit app, "{left.repeat(15)}{backspace}9{ctrl_end}{ctrl_r}")
  expect app.note.text == "9521234107409\n\n9521234207405" and app.note.current() == 1
  expect app.note.offers.is_empty() and app.notice.contains("no repair")
}

const steps = [
  "9521234",
  "107428",
  "DP-489213-1",
  "sh-c12-4-1",
  "(01)9521234107428",
  "0109521234107428",
  "(17)",
  " ",
  ", ",
  "\r",
  "\t",
  "\t{ctrl_r}",
  "\t{ctrl_r}",
  up,
  down,
  escape,
  backspace,
  ctrl_y,
  ctrl_z,
]

test "after any editing, the codes are up to date and a repair changes only its own" (
  picks: Picks,
) {
  var app = app_with("9 521234\n107428, ")
  for pick in picks {
    _ = press(edit app, steps[pick % steps.size])
    expect app.note.markup == Markup(app.note.depot.value, app.note.text)
    :choosing(selected) = app.mode else continue
    finding = app.note.findings()[app.note.current() else panic("there's no code to repair")]

    chosen = app.note.offers[selected].item.code
    var repaired = copy app
    _ = press(edit repaired, "\r")
    rest = repaired.note.text.strip_prefix(app.note.text[..finding.start])
    expect rest?.strip_suffix(app.note.text[finding.end..]) is some(written)
      and code.code_of(written)
        == if finding.role is :product { chosen.pad_start(14, '0') } else { chosen }
  }
}

// Keys that there's no time to proofread

const edits = [
  "9521234",
  "107428",
  "é",
  " ",
  "\r",
  "\x1b[200~a\rb\x1b[201~",
  "\x17",
  "\x1b[1;5H",
  up,
  down,
  left,
  escape,
  backspace,
  ctrl_s,
  ctrl_y,
  ctrl_z,
]

test "keys that aren't proofread leave the same text, up to the first that needs a proofreader" (
  picks: Picks,
) {
  events = picks.flat_map(pick => events_of(edits[pick % edits.size]))
  page = Page { columns: 10, rows: 3 }
  start = app_with("DP-489213-1\nWet")
  var app = copy start
  for event in events { _ = app.handle(event, page) }

  rest = each("", "\tx", "\x1b[Zx", "{ctrl_r}\r", "{ctrl_q}x", "\x03x")
  expect start.text_after(events + events_of(rest), page) == app.note.text
}

test "keys that aren't proofread don't edit the note behind a list or a question" {
  app = after("DP-489213-1", each("{ctrl_r}", " {ctrl_q}"))
  expect app.text_after(events_of("x\r"), Page { columns: 40, rows: 10 }) == app.note.text
}
