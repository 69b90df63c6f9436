// The depot's code patterns and its stock list.
part products, searches

import ./code { Code, code_of, is_code, spelled_by }
import ./code_tree { CodeTree, NearCodes }
import ./pattern { Pattern }
import ./slip { total_cost }

pub type Item { pub readonly code: Code, pub readonly name: Text, pub readonly pattern: Pattern }
  // Every item's code passes its check.
  claim @pattern.is_valid(@code)
  claim is_code(@code)

pub fn Item.formatted_code(self) -> Text { @pattern.format(@code) }

pub type Depot {
  pub readonly patterns: List<Pattern>,
  pub readonly longest_code_size: Size,
  pub readonly items: Map<Code, Item> = Map(),
  stocked_codes: CodeTree = CodeTree(),
}
  // Each item is filed under its own code, and is checked by one of the depot's patterns.
  claim every code, item in @items { item.code == code and @patterns.has(item.pattern) }
  claim every pattern in @patterns { pattern.slots.size <= @longest_code_size }

pub table Refusal   | message: Str {
  no_name           | "has no name"
  no_pattern        | "fits none of the patterns"
  wrong_check_digit | "fails its check"
  duplicate         | "is listed twice"
}

pub type Verdict =
  | stocked(Item)
  | unknown(Pattern)  // It's valid, but isn't in the stock list.
  | wrong_check_digit(Pattern)
  | no_pattern

pub fn Depot.new(take patterns: List<Pattern>) -> Depot {
  Depot { longest_code_size: patterns.map(pattern => pattern.slots.size).max() else 0, patterns }
}

// The code may be written with or without dividers.
pub fn Depot.add_item(edit self, written: Str, name: Str) {
  if name.is_blank() { fail Refusal.no_name }

  code = code_of(written)
  match @judge(code) {
    :unknown(pattern) => {
      @items[code] = Item { code, name, pattern }
      @stocked_codes.add(code)
    }
    :stocked(_) => fail Refusal.duplicate
    :wrong_check_digit(_) => fail Refusal.wrong_check_digit
    :no_pattern => fail Refusal.no_pattern
  }
}

// A code may fit several patterns, and is valid if it passes the check of any of them.
pub fn Depot.judge(self, code: Str) -> Verdict {
  spec is_valid = @patterns.any(pattern => pattern.is_valid(code))
  claim (result is :stocked(_) | :unknown(_)) == is_valid
  claim (result is :stocked(_)) == @items.has(code)
  claim (result is :no_pattern) == not @patterns.any(pattern => pattern.has_shape(code))

  // A code is never given another item's name.
  claim if result is :stocked(item) { item.code == code and @items.get(code) == item }

  if @items.get(code) is some(item) { return :stocked(item) }
  if @patterns.first_where(each => each.accepts(code)) is some(pattern) { return :unknown(pattern) }
  if @patterns.first_where(each => each.fits(code)) is some(pattern) {
    return :wrong_check_digit(pattern)
  }

  :no_pattern
}

pub fn Depot.is_stocked_or_printed(self, written: Str) -> Bool {
  @items.has(code_of(written)) or @is_printed(written)
}

// Returns whether a code is written just as its pattern is printed. The dividers have to be the
// very ones in the pattern's shape, but letters may be small.
pub fn Depot.is_printed(self, written: Str) -> Bool {
  claim if result {
    @patterns.any(pattern => pattern.has_shape(spelled_by(written)))
  }

  @patterns.any(pattern => {
    if written.size != pattern.shape.size { return false }
    code = code_of(written)
    pattern.fits(code) and pattern.format(code) == written.upper_ascii()
  })
}
