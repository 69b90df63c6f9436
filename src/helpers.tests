import extra/tui
import ./app { App, Request }
import ./code { is_code_byte }
import ./depot { Depot }
import ./depot_csv
import ./finder { Finding }
import ./markup { Markup }
import ./note { Page }
import ./repairs { rank_repairs }

pub const demo_patterns: Str = embed "../demo/patterns.csv"
pub const demo_stock: Str = embed "../demo/stock.csv"
pub const demo_note: Str = embed "../demo/note.txt"

pub fn demo_depot() -> Depot { depot_of(demo_patterns, demo_stock) }

// Two of its items have the same padded code, and the bin's would pass the GS1 check.
pub fn mixed_depot() -> Depot {
  patterns = """
    name,shape,check
    UPC,############,gs1
    EAN,#############,gs1
    Case,##############,gs1
    Bin,########,none
    """
  depot_of(patterns, """
    code,name
    036000291452,Tape
    9521234107408,Old masks
    09521234107408,New masks
    96385074,Bin
    """)
}

pub fn depot_of(patterns: Str, stock: Str) -> Depot {
  depot_csv.parse_stock(depot_csv.parse_patterns(patterns), stock) catch e { panic("{e.message}") }
}

// Returns the code as it's written, and its item's name or what's wrong with it.
pub fn describe(finding: Finding, note: Str) -> Text {
  verdict = match finding.verdict {
    :stocked(item) => item.name[..]
    :unknown(_) => "unknown"
    :wrong_check_digit(_) => "wrong"
    :no_pattern => "misshapen"
  }

  "{note[finding.start..finding.end]} = {verdict}"
}

// Returns each item that's offered, with its reason. They're for the mark at the note's ^, if it
// has one, and otherwise for its first.
pub fn offers_in(depot: Depot, note: Str) -> List<Text> {
  marked = Markup(depot, note.replace("^", ""))
  cursor = note.find('^') else marked.marks[0].start
  expect marked.mark_at(cursor) is not none
  index = marked.position_at(cursor) else return []
  ranked = rank_repairs(depot, marked.prose.value, marked.findings.value, index)
  ranked.map(repair => "{repair.item.name}: {repair.reason()}")
}

pub fn offers(note: Str) -> List<Text> { offers_in(demo_depot(), note) }

// Returns every text that one slip with these keys can make of a code. If the code is divided, the
// slip is inside one of its groups, and never leaves that group empty.
pub fn with_one_slip(written: Str, keys: Str = "0123456789") -> List<Text> {
  var slipped = List<Text>()
  for at, byte in written.bytes {
    if not is_code_byte(byte) { continue }
    (before, here, after) = (written[..at], written[at..at + 1], written[at + 1..])
    has_next = is_code_byte(after.get(0) else ' ')
    if has_next { slipped.push("{before}{after[..1]}{here}{after[1..]}") }
    if has_next or is_code_byte(before.bytes.last() else ' ') { slipped.push(before + after) }
    for key in keys.chars {
      slipped.extend(["{key}", "{key}{here}", "{here}{key}"].map(typed => before + typed + after))
    }
  }

  Set.of(slipped.filter(variant => variant != written)).keys()
}

// A slow model, which counts the swaps and mistyped characters between two codes of one size.
pub fn slips_between(typed: [u8], meant: [u8]) -> Int {
  if typed.is_empty() { return 0 }
  if typed[0] == meant[0] { return slips_between(typed[1..], meant[1..]) }
  width = if typed.size > 1 and typed[..2].reversed() == meant[..2] { 2 } else { 1 }
  1 + slips_between(typed[width..], meant[width..])
}

// Returns the pieces that these generated numbers pick, one after another.
pub fn picked_from(pieces: [Str], picks: [u8]) -> Text {
  picks.map(pick => pieces[pick % pieces.size]).join("")
}

pub const up = "\x1b[A"
pub const down = "\x1b[B"
pub const left = "\x1b[D"
pub const ctrl_end = "\x1b[1;5F"
pub const escape = "\x1b"
pub const backspace = "\x7f"
pub const ctrl_c = "\x03"
pub const ctrl_d = "\x04"
pub const ctrl_l = "\x0c"
pub const ctrl_o = "\x0f"
pub const ctrl_q = "\x11"
pub const ctrl_r = "\x12"
pub const ctrl_s = "\x13"
pub const ctrl_y = "\x19"
pub const ctrl_z = "\x1a"

// Returns the events for what a terminal sends.
pub fn events_of(keys: Str) -> List<tui.Event> {
  var parser = tui.InputParser.new(1 << 16), events = List<tui.Event>()
  parser.push(keys)
  parser.flush()
  while parser.next() is some(event) { events.push(event) }
  events
}

// Returns the request that the last key made.
pub fn press(edit app: App, keys: Str) -> Request {
  var request = Request.carry_on
  for event in events_of(keys) { request = app.handle(event, Page { columns: 40, rows: 10 }) }
  request
}
