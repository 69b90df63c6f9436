// The searches for the stocked codes that are near what was typed, and how far they should go.
part of depot

// How many slips away a stocked code may be, and still be what was meant. A repeat is one that's
// written correctly elsewhere in the note.
pub data Reach { usual: Size, for_repeat: Size }

// Two slips are likely to be a coincidence, unless the code is known to be wrong. But they can pass
// a check by chance, so a repeat is reason enough to doubt an unknown code.
pub table reach_of(verdict: Verdict) -> Reach {
  :stocked(_)           => Reach { usual: 0, for_repeat: 0 }
  :unknown(_)           => Reach { usual: 1, for_repeat: 2 }
  :wrong_check_digit(_) => Reach { usual: 2, for_repeat: 2 }
  :no_pattern           => Reach { usual: 1, for_repeat: 1 }
}

// Compares a code with each code as it's stocked.
pub fn Depot.near(self, code: Str, max_slips: Size) -> NearCodes {
  @stocked_codes.near(code, max_slips)
}

// Compares a label's product with each GS1 code as a label would have it. Thirteen digits may lack
// the zero in front, or any other digit. The results are as they're stocked, without their padding.
pub fn Depot.near_product(self, digits: Str, max_slips: Size) -> NearCodes {
  var near = @near_padded(padded(digits), max_slips)
  if digits.size < product_size and max_slips > 0 {
    add_likeliest(edit near, @near_padded(digits, 1))
  }

  near
}

// Compares a code outside a label with the products that it may have been copied from, with more or
// fewer zeros in front than they're stocked with. It leaves out those that `near` finds.
pub fn Depot.near_but_for_zeros(self, code: Str, max_slips: Size) -> NearCodes {
  var near = @near_padded(code, max_slips)
  if code.size < product_size and @patterns.any(kind => kind.check == :gs1 and kind.fits(code)) {
    // There can't be a slip in a zero that wasn't typed.
    zeros = "0".repeat(product_size - code.size)
    var shorter = @near_padded(zeros + code, max_slips)
    shorter.retain((meant, _) => padded(meant).starts_with(zeros))
    add_likeliest(edit near, shorter)
  }

  for meant, _ in @near(code, max_slips) {
    if @item_for(padded(meant)) is some(item) and @is_gs1(meant) { _ = near.swap_remove(item.code) }
  }

  near
}

fn Depot.near_padded(self, typed: Str, max_slips: Size) -> NearCodes {
  var near: NearCodes = Map()
  for size in 1..=product_size {
    if not @patterns.any(kind => kind.check == :gs1 and kind.slots.size == size) { continue }
    for code, slips in @stocked_codes.near(typed, max_slips, product_size - size) {
      if code.size == size and @item_for(padded(code))?.code == code { near[code] = slips }
    }
  }

  near
}

fn add_likeliest(edit near: NearCodes, others: NearCodes) {
  for code, slips in others {
    edit likeliest = near.get_or_insert(code, slips)
    if total_cost(slips) < total_cost(likeliest) { likeliest = slips }
  }
}
