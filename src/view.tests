import ./helpers { ctrl_r, demo_patterns, depot_of, down }
import ./note { Note }
import ./screen_helpers { frame_after, highlighted, render }

test "a small screen still shows the note, the selected repair and the keys" {
  screen = frame_after("Wet: 9521234107428", "{ctrl_r}{down}", (56, 12)).text()
  expect screen.contains(each("Wet: 9521234107428", "› 9 521234 107408", "Enter repair"))
}

test "a narrow screen still shows the repair that Enter would make" {
  expect frame_after("Wet 9521234107428", ctrl_r, (30, 12)).text().contains("› 9 521234 104728")
}

test "the selected repair is shown at any size that has room for its code" {
  (written, keys, selected) = each(
    ("9521234107428", ctrl_r, "9 521234 104728"),
    ("9521234107428", "{ctrl_r}{down}", "9 521234 107408"),
    ("09521234107408", ctrl_r, "9 521234 107408"),
    ("DP-48291-1", ctrl_r, "DP-482913-1"),
  )
  size = (each(20..60), each(12, 14, 16, 24))
  expect frame_after(written, keys, size).text().contains("│› {selected}")
}

// Returns the editor at a bad code, whose repairs are two items with these names.
fn app_offering(first: Str, second: Str) -> App {
  stock = "code,name\n9521234104728,\"{first}\"\n9521234104735,\"{second}\""
  App(Note(depot_of(demo_patterns, stock), "9521234104725"))
}

test "two long names that differ only at the end can be told apart" {
  gloves = "Gloves, examination, nitrile, powder-free, non-sterile, blue, box of 200"
  (medium, large) = ("{gloves}, medium", "{gloves}, large")
  var app = app_offering(medium, large)
  expect highlighted(render(edit app, ctrl_r, (80, 24))) == medium.replace(" ", "")
  expect highlighted(render(edit app, down, (80, 24))) == large.replace(" ", "")

  _ = render(edit app, "\r", (80, 24))
  expect app.note.text == "9521234104735"
}

const name_parts = ["box ", "of 200, ", "powder-free ", "手袋", "é", "x".repeat(40), "  ", "\n"]

type NamePicks = List<u8> where it.size <= 100

test "the selected repair shows its code, and as much of its name as the screen can hold" (
  picks: NamePicks,
  extra_columns: u8,
  extra_rows: u8,
) {
  stem = picks.map(pick => copy name_parts[pick % name_parts.size]).join("")
  names = ["Gloves {stem} medium", "Gloves {stem} large"]
  (keys, name, code) = each(
    (ctrl_r, names[0][..], "9 521234 104728"),
    ("{ctrl_r}{down}", names[1][..], "9 521234 104735"),
  )
  (columns, rows) = (21 + extra_columns % 80, 6 + extra_rows % 30)
  var app = app_offering(names[0], names[1])
  frame = render(edit app, keys, (columns, rows))
  expect frame.text().contains("│› {code}") and frame.text().contains("Enter")

  // It may have all of the screen but a border and the help below it.
  lines = frame.text().lines().map(line => copy line)
  room = (lines.find_last_where(line => line.contains("──")) else panic("it has no border")) - 1
  whole = name.replace(" ", "").replace("\n", "")
  if tui.wrap([Run { text: "› {code}  {name}" }], columns - 2).size <= room {
    expect highlighted(frame) == whole
  } else {
    expect lines[1].starts_with("│› {code}") and lines[room].contains("…")
    expect whole.starts_with(highlighted(frame).trim_suffix("…"))
  }
}

test "a long name takes its room from the other repairs, and then from the note" {
  (words, shows_other, shows_note) = each((40, true, true), (120, false, true), (300, false, false))
  name = "word ".repeat(words) + "end"
  var app = app_offering(name, "Large")
  frame = render(edit app, ctrl_r, (80, 24))
  expect highlighted(frame) == name.replace(" ", "")
  expect frame.text().contains("Large") == shows_other
  expect frame.text().contains("9521234104725") == shows_note
}

test "Tab says so if there's nothing to look at" {
  expect frame_after("DP-482913-1", "\t").text().contains("no invalid or unknown codes")
}

test "any note can be drawn at any size" (text: Text, keys: Text, columns: u8, rows: u8) {
  _ = frame_after("9521234\n107428 {text}", keys, (columns % 100, rows % 30))
}

test "any label can be drawn at any size" (text: Text, keys: Text, columns: u8, rows: u8) {
  set_time_limit(120s)
  _ = frame_after("(01)9521234\n107428(17)27(10)A{text}", keys, (columns % 100, rows % 30))
}
