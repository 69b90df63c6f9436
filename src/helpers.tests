import ./depot { Depot }
import ./depot_csv

pub const demo_patterns: Str = embed "../demo/patterns.csv"
pub const demo_stock: Str = embed "../demo/stock.csv"

pub fn demo_depot() -> Depot { depot_of(demo_patterns, demo_stock) }

pub fn depot_of(patterns: Str, stock: Str) -> Depot {
  depot_csv.parse_stock(depot_csv.parse_patterns(patterns), stock) catch e { panic("{e.message}") }
}
