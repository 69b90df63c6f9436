import ./helpers { demo_depot, depot_of, describe, mixed_depot, picked_from }

// Returns each thing that's marked as it's written, with its kind and what's said of it.
fn marked_in(depot: Depot, note: Str) -> List<Text> {
  markup = Markup(depot, note)
  markup.marks.map(mark => match mark.subject {
    :finding(at) => "{markup.findings[at].role.name} {describe(markup.findings[at], note)}"
    :bad_date => "bad_date {note[mark.start..mark.end]} = {mark.status.name}"
  })
}

fn marked(note: Str) -> List<Text> { marked_in(demo_depot(), note) }

const masks = "product 09521234107408 = Surgical masks"

test "only a label's product is taken for a code" {
  fields = each("(17)270331(10)AB12", "(30)200(10)DP-482913-2.", "(10)9521234104728")
  expect marked("(01)09521234107408{fields}") == [masks]
  expect marked("0109521234107408{each("1727033110AB12", "10A/9521234104728")}") == [masks]
  expect marked("(01)09521234770152(21)1234567890123") == ["product 09521234770152 = unknown"]
}

test "no code runs out of a label's field, even one that isn't shown" {
  expect marked("(01)09521234107408({each(10, 240)})9521234 104728") == [masks]
}

test "labels, impossible dates and other codes are marked in order" {
  note = "DP-482913-1(01)09521234107408(17)270229(01)19521234338601(10)B2 9521234104725"
  expect marked(note) == [
    "code DP-482913-1 = Infusion pump battery",
    masks,
    "bad_date 270229 = invalid",
    "product 19521234338601 = Saline 0.9% 500 ml, case of 20",
    "code 9521234104725 = wrong",
  ]
}

test "a date's field is never a code, even if it spells a stocked one" {
  expect marked("(01)09521234107408(11)9521234104728")
    == [masks, "bad_date 9521234104728 = invalid"]
}

test "what only looks like part of a label is read as any other text" {
  expect marked("(01) 9521234107408\n(02) 9521234104728")
    == ["product 9521234107408 = Surgical masks", "code 9521234104728 = Nitrile gloves, medium"]
  expect marked("09521234107408") == ["code 09521234107408 = unknown"]
  expect marked("(17)271301") == []

  cards = depot_of("name,shape,check\nCard,#### #### #### ####,none", "code,name")
  expect marked_in(cards, "0109521234107408") == ["code 0109521234107408 = unknown"]
}

test "a label names the longest stocked GS1 code that pads to its product" {
  expect marked_in(mixed_depot(), "(01)00036000291452 (01)09521234107408 (01)00000096385074") == [
    "product 00036000291452 = Tape",
    "product 09521234107408 = New masks",
    "product 00000096385074 = unknown",
  ]
}

fn expect_same_as_full_reading(depot: Depot, original: Str, edited: Str) {
  expect Markup(depot, original).after_edit(depot, original, edited) == Markup(depot, edited)
}

const fragments = [
  "(01)",
  "(01)09521234107408",
  "0109521234107428",
  "(17)",
  "(10)",
  "(30)",
  "17270229",
  "10",
  "0",
  "9521234",
  "107408",
  "DP-482913-1",
  "(",
  ")",
  " ",
  " ",
  "\n",
  "-",
  ".",
  "/",
  ", ",
  "é",
  "\u{a0}",
]

// In the second depot, a scan may be a piece of a code, and a period doesn't end a clause.
fn demo_or_long_codes() -> Depot {
  each(demo_depot(), depot_of("name,shape,check\nPallet,#.########/########,none", "code,name"))
}

test "after any edit, the markup is what a full reading would give" (parts: [List<u8>; 4]) {
  [before, removed, added, after] = parts
  original = picked_from(fragments, before + removed + after)
  expect_same_as_full_reading(
    demo_or_long_codes(),
    original,
    picked_from(fragments, before + added + after),
  )
}

test "after a cut or a paste anywhere among labels, the markup is what a full reading would give" {
  depot = demo_or_long_codes()
  note = "(01) 9521234 107408\n(17) 27 (10)A./1, (21)7(01)09521234107428. 010952123410740810B. 1"
  for start in 0..note.size {
    for end in start..=min(start + 6, note.size) {
      shorter = note[..start] + note[end..]
      expect_same_as_full_reading(depot, note, shorter)
      expect_same_as_full_reading(depot, shorter, note)
    }
  }
}
