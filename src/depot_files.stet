// Loads the depot from its folder.
import io
import system
import ./depot { Depot }
import ./depot_csv { InvalidFile }

// The message says which file to mend, and why.
pub data InvalidDepot { message: LogLine }

pub fn load(folder: Path) -> Depot {
  patterns = depot_csv.parse_patterns(io.read_text("{folder}/patterns.csv")) catch InvalidFile(e) {
    fail InvalidDepot { message: "patterns.csv: {system.unquoted_line(e.message)}" }
  }

  depot_csv.parse_stock(patterns, io.read_text("{folder}/stock.csv")) catch InvalidFile(e) {
    fail InvalidDepot { message: "stock.csv: {system.unquoted_line(e.message)}" }
  }
}
