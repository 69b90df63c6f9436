// Reads the depot's patterns and stock list from CSV, as a spreadsheet exports them.
import csv
import ./check_digit { Method }
import ./depot { Depot }
import ./pattern { Pattern }

pub data InvalidFile { message: Text }

data PatternRow { name: Text, shape: Text, check: Text }
PatternRow is csv.Csv

data StockRow { code: Text, name: Text }
StockRow is csv.Csv

pub fn parse_patterns(text: Str) -> List<Pattern> {
  var patterns = List<Pattern>()
  for (line, row) in numbered_rows<PatternRow>(text) {
    check = Method.from_name(row.check.lower_ascii())
    if check is none and row.check.lower_ascii() != "none" {
      fail InvalidFile { message: "line {line}: the check has to be gs1, luhn, mod11 or none" }
    }

    pattern = Pattern(row.name, row.shape, check) catch problem {
      fail InvalidFile { message: "line {line}: {problem.message}" }
    }

    patterns.push(pattern)
  }

  if patterns.is_empty() { fail InvalidFile { message: "it has no patterns" } }
  patterns
}

pub fn parse_stock(take patterns: List<Pattern>, text: Str) -> Depot {
  var depot = Depot(patterns)
  for (line, row) in numbered_rows<StockRow>(text) {
    depot.add_item(row.code, row.name) catch refusal {
      fail InvalidFile { message: "line {line}: \"{row.code}\" {refusal.message}" }
    }
  }

  depot
}

// Returns each row with the number of its line. Rows whose cells are all blank are left out.
fn numbered_rows<Row: csv.Csv + Owned>(text: Str) -> List<(Size, Row)> {
  var rows = List<(Size, Row)>()
  {
    var reader = csv.named_reader(text, csv.guess_separator(text))
    reader.rename_columns(name => name.trim().lower_ascii())
    while reader.next() {
      if reader.row.all(cell => cell.is_blank()) { continue }
      rows.push((reader.line, reader.decode<Row>(csv.RecordOptions { trim_cells: true })))
    }
  } catch e {
    fail InvalidFile { message: "{e}" }
  }

  rows
}
