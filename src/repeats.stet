// The codes that the typist got right elsewhere in the note, and may have meant again.
import ./code { Code }
import ./depot { Depot, padded }
import ./finder { Finding }

// What a repeat takes off a repair's total, on the same scale as a slip's cost.
pub const repeat_points = 3

// `codes` have to match exactly. `products` are padded, and match whatever their zeros.
pub type Repeats { codes: Set<Code>, products: Set<Code> }

// Some finding other than `findings[index]` is this code, and passes its check.
pub spec fn is_repeated(meant: Code, depot: Depot, findings: [Finding], index: Int) -> Bool {
  any at in 0..findings.size {
    at != index and is_hint_for(meant, depot, findings[at], findings[index])
  }
}

// It's repeated by a label's product.
pub spec fn is_on_a_label(meant: Code, depot: Depot, findings: [Finding], index: Int) -> Bool {
  any at in 0..findings.size {
    at != index
      and findings[at].role is :product
      and is_hint_for(meant, depot, findings[at], findings[index])
  }
}

spec fn is_hint_for(meant: Code, depot: Depot, other: Finding, current: Finding) -> Bool {
  other.verdict is :stocked(_) | :unknown(_)
    and if other.role is :product or current.role is :product {
      padded(other.code) == padded(meant)
        and depot.is_gs1(meant)
        and (other.role is :product or depot.is_gs1(other.code))
    } else {
      other.code == meant
    }
}

// Collects the repeats for `findings[index]`.
pub fn Repeats.new(depot: Depot, findings: [Finding], index: Size) -> Repeats {
  require index < findings.size
  claim every meant: Code {
    result.has(depot, meant) == is_repeated(meant, depot, findings, index)
  }

  claim if findings[index].role is :code {
    every meant: Code {
      result.has_product(depot, meant) == is_on_a_label(meant, depot, findings, index)
    }
  }

  var repeats = Repeats { codes: Set(), products: Set() }
  for at, other in findings {
    invariant every meant: Code {
      repeats.has(depot, meant) == any done in 0..at {
        done != index and is_hint_for(meant, depot, findings[done], findings[index])
      }
    }

    invariant if findings[index].role is :code {
      every meant: Code {
        repeats.has_product(depot, meant) == any done in 0..at {
          done != index
            and findings[done].role is :product
            and is_hint_for(meant, depot, findings[done], findings[index])
        }
      }
    }

    if at == index or other.verdict is not :stocked(_) | :unknown(_) { continue }

    if other.role is not :product and findings[index].role is not :product {
      repeats.codes.add(other.code)
    } else if other.role is :product or depot.is_gs1(other.code) {
      repeats.products.add(padded(other.code))
    }
  }

  repeats
}

pub fn Repeats.has(self, depot: Depot, code: Str) -> Bool {
  @codes.has(code) or @has_product(depot, code)
}

// For a code outside a label, only labels' products count.
pub fn Repeats.has_product(self, depot: Depot, code: Str) -> Bool {
  @products.has(padded(code)) and depot.is_gs1(code)
}
