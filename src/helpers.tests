import extra/tui
import ./depot { Depot }
import ./depot_csv

pub const demo_patterns: Str = embed "../demo/patterns.csv"
pub const demo_stock: Str = embed "../demo/stock.csv"

pub fn demo_depot() -> Depot { depot_of(demo_patterns, demo_stock) }

// Two of its items have the same padded code, and the bin's would pass the GS1 check.
pub fn mixed_depot() -> Depot {
  patterns = """
    name,shape,check
    UPC,############,gs1
    EAN,#############,gs1
    Case,##############,gs1
    Bin,########,none
    """
  depot_of(patterns, """
    code,name
    036000291452,Tape
    9521234107408,Old masks
    09521234107408,New masks
    96385074,Bin
    """)
}

pub fn depot_of(patterns: Str, stock: Str) -> Depot {
  depot_csv.parse_stock(depot_csv.parse_patterns(patterns), stock) catch e { panic("{e.message}") }
}

pub const up = "\x1b[A"
pub const down = "\x1b[B"
pub const left = "\x1b[D"
pub const ctrl_end = "\x1b[1;5F"
pub const escape = "\x1b"
pub const backspace = "\x7f"
pub const ctrl_d = "\x04"
pub const ctrl_o = "\x0f"
pub const ctrl_q = "\x11"
pub const ctrl_r = "\x12"
pub const ctrl_s = "\x13"
pub const ctrl_y = "\x19"
pub const ctrl_z = "\x1a"

// Returns the events for what a terminal sends.
pub fn events_of(keys: Str) -> List<tui.Event> {
  var parser = tui.InputParser.new(1 << 16), events = List<tui.Event>()
  parser.push(keys)
  parser.flush()
  while parser.next() is some(event) { events.push(event) }
  events
}
