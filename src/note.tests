import ./helpers {
  backspace, ctrl_y, ctrl_z, demo_depot, depot_of, down, events_of, mixed_depot, up, with_one_slip,
}

fn Note.type_keys(edit self, keys: Str) {
  for event in events_of(keys) { @handle(event, Page { columns: 40, rows: 2 }) }
}

fn typed(keys: Str) -> Note {
  var note = Note(demo_depot(), "")
  note.type_keys(keys)
  note
}

test "codes are proofread as they're typed" {
  var note = typed("See 9521234\r107428")
  expect note.findings()[0].verdict is :wrong_check_digit(_) and note.offers.size == 2

  note.type_keys("{backspace}{backspace}08")
  expect note.findings()[0].verdict is :stocked(_) and note.offers.is_empty()
}

test "a bad code stays as it was typed, even when only one repair fits" {
  var note = typed("DP-489213-1")
  expect note.offers.size == 1

  note.type_keys(" is flat.\r")
  expect note.text == "DP-489213-1 is flat.\n" and note.offers.is_empty()
}

// Terminals paste a line break as CR.
test "Enter starts a new line even after a pasted one" {
  expect typed("\x1b[200~Wet\r\x1b[201~\rDry").text == "Wet\n\nDry"
}

test "the cursor moves by rows and pages" {
  expect typed("a\rb\rc{up}{up}1{down}2").text == "a1\nb2\nc"
  expect typed("a\rb\rc\rd\x1b[5~1\x1b[6~2").text == "a\nb1\nc\nd2"
  expect typed("a\rb\x1b[1;5H1\x1b[1;5F2").text == "1a\nb2"
}

test "going to a problem skips stocked codes, and wraps around" {
  var note = typed("DP-489213-1, DP-482913-1, 9521234770152, 9521234107428.")
  expect note.go_to_problem(:forward) and note.current() == 0
  expect note.go_to_problem(:forward) and note.current() == 2
  expect note.go_to_problem(:backward) and note.current() == 0
  expect note.go_to_problem(:backward) and note.current() == 3

  note = typed("DP-482913-1")
  expect not note.go_to_problem(each(Direction.all))
}

test "a repair changes only the code at the cursor" {
  var note = typed("Café 9521234107428 and 9 521234\r107428\u{301} ☕")
  expect note.go_to_problem(:backward)
  note.apply_repair(1)
  expect note.text == "Café 9521234107428 and 9 521234\n107408\u{301} ☕"
  expect note.findings()[1].verdict is :stocked(item) and item.name == "Surgical masks"
}

test "a repair puts a missing character back in its own group" {
  var note = typed("DP-48291-1")
  note.apply_repair(0)
  expect note.text == "DP-482913-1"
}

test "a repair takes an extra character out of its own group" {
  var note = typed("SH-C120-04-1")
  note.apply_repair(0)
  expect note.text == "SH-C12-04-1"
}

test "repairing any slip in a code that's written as it's printed gives just what's printed" {
  depot = demo_depot()
  for _, item in depot.items {
    for written in with_one_slip(item.formatted_code()) {
      var note = Note(depot, written)

      // With an extra digit, a group at one end may be read as a number beside a complete code.
      if note.findings() is [finding] and finding.end - finding.start < written.size {
        expect written.size > item.formatted_code().size
        expect finding.code.size == item.code.size or finding.verdict is :stocked(_)
        continue
      }

      note.apply_repair(note.offers.find_where(offer => offer.item == item) else panic("{written}"))
      expect note.text == item.formatted_code()
    }
  }
}

test "a repair is undone and redone by itself" {
  var note = typed("DP-489213-1")
  note.apply_repair(0)
  note.type_keys("x{ctrl_z}")
  expect note.text == "DP-482913-1"
  note.type_keys(ctrl_z)
  expect note.text == "DP-489213-1"
  note.type_keys(ctrl_y)
  expect note.text == "DP-482913-1"
}

const product_gaps = ["", "", "", "", "", "", "", "", " ", " ", "-", "\n"]

// Makes each repair of the note's first problem, if that's a product, and returns the items' names.
fn try_product_repairs(listed: Depot, text: Str) -> List<Text> {
  var note = Note(listed, text)
  if not note.go_to_problem(:forward) or note.code_to_repair().role is not :product { return [] }

  product = note.code_to_repair()
  for choice, offer in note.offers {
    var repaired = copy note
    repaired.apply_repair(choice)
    mended = repaired.findings()[0]
    expect mended.role is :product and mended.verdict == :stocked(offer.item)
    expect mended.code == offer.item.code.pad_start(14, '0')
    expect repaired.text[..mended.start] == text[..product.start]
    expect repaired.text[mended.end..] == text[product.end..]
    expect repaired.markup.labels[0].fields.size == note.markup.labels[0].fields.size
  }

  note.offers.map(offer => offer.item.name)
}

fn each_stocked_product() -> (Depot, Text, Text) {
  each(
    (demo_depot(), "09521234107408", "Surgical masks"),
    (demo_depot(), "19521234338601", "Saline 0.9% 500 ml, case of 20"),
    (mixed_depot(), "00036000291452", "Tape"),
    (mixed_depot(), "09521234107408", "New masks"),
  )
}

test "any slip in a label's product is offered its item, and each repair gives the item chosen" {
  (listed, product, name) = each_stocked_product()
  for digits in with_one_slip(product).filter(slipped => "0{slipped}" != product) {
    expect try_product_repairs(listed, "(01){digits}(17)270331(10)ab").has(name)
    if digits.size == 14 {
      expect try_product_repairs(listed, "01{digits}1727033110ab").has(name)
    }
  }
}

test "however a product is divided, each repair gives the item chosen" (
  gap_picks: [u8; 15],
  pick: u16,
) {
  (listed, product, _) = each_stocked_product()
  slipped = with_one_slip(product)
  var written = ""
  for at, byte in slipped[pick % slipped.size].bytes {
    if at > 0 { written.add(product_gaps[gap_picks[at] % product_gaps.size]) }
    written.push(byte)
  }

  for rest in ["", "\n(10)ab", " 5 (17)270331", " 12 boxes", "-1", " 9 521234 104728"] {
    _ = try_product_repairs(listed, "(01)\n{written}{rest}")
  }
}

// It has a GS1 pattern of each length, and items that a label gives none to six zeros.
fn depot_of_every_length() -> Depot {
  patterns = [8, 12, 13, 14].map(size => "GS1,{"#".repeat(size)},gs1\n").join("")
  depot_of(
    "name,shape,check\n{patterns}",
    """
      code,name
      96385074,Swabs
      036000291452,Tape
      9521234107408,Masks
      04006381333931,Markers
      19521234338601,Saline
      """,
  )
}

test "a label's product is offered for any slip in it, with any zeros, and is then stocked" {
  listed = depot_of_every_length()
  item = each(listed.items.values())
  product = item.code.pad_start(14, '0')
  label = "(01){product}(10)AB12.\n\n"
  for size in [8, 12, 13, 14].filter(size => size >= product.trim_start_chars("0").size) {
    right = product[14 - size..]
    for digits in with_one_slip(right).filter(typed => size == 14 or typed.size == size) {
      for written in [copy digits, "{digits[..1]}-{digits[1..5]}-{digits[5..]}"] {
        var note = Note(listed, label + written)

        // A repeat doesn't change what's marked.
        if note.findings().size != 2 or note.current() != 1 { continue }
        finding = note.code_to_repair()
        if finding.start != label.size or finding.verdict is :stocked(_) { continue }

        choice = note.offers.find_where(offer => offer.item == item) else panic("{written}")
        expect note.offers[choice].is_repeat
        note.apply_repair(choice)
        expect note.text.starts_with(label) and code.code_of(note.text[label.size..]) == item.code
        expect note.findings() is [_, mended] and mended.verdict == :stocked(item)
      }
    }
  }
}
