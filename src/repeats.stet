// The codes that the typist got right elsewhere in the note, and may have meant again.
import ./code { Code }
import ./depot { Depot, padded }
import ./finder { Finding, Role }

// What a repeat takes off a repair's total, on the same scale as a slip's cost.
pub const repeat_points = 3

// The codes outside labels as they're written, and the labels' products with all 14 digits.
pub type Repeats { codes: Set<Code>, products: Set<Code> }

// Some finding other than `findings[index]` is this code, and passes its check.
pub spec fn is_repeated(meant: Code, depot: Depot, findings: [Finding], index: Int) -> Bool {
  any at in 0..findings.size {
    at != index and is_hint_for(meant, depot, findings[at], findings[index])
  }
}

// It's repeated by a label's product.
pub spec fn is_on_a_label(meant: Code, depot: Depot, findings: [Finding], index: Int) -> Bool {
  any at in 0..findings.size {
    at != index
      and findings[at].role is :product
      and is_hint_for(meant, depot, findings[at], findings[index])
  }
}

spec fn is_hint_for(meant: Code, depot: Depot, other: Finding, current: Finding) -> Bool {
  other.verdict is :stocked(_) | :unknown(_)
    and if other.role is :product or current.role is :product {
      padded(other.code) == padded(meant)
        and depot.is_gs1(meant)
        and (other.role is :product or depot.is_gs1(other.code))
    } else {
      other.code == meant
    }
}

// Collects the findings that pass their checks, other than `findings[index]`.
pub fn Repeats.new(findings: [Finding], index: Size) -> Repeats {
  claim result.are_from(findings, index, findings.size)

  var repeats = Repeats { codes: Set(), products: Set() }
  for at, other in findings {
    invariant repeats.are_from(findings, index, at)

    if at == index or other.verdict is not :stocked(_) | :unknown(_) { continue }
    match other.role {
      :code => repeats.codes.add(other.code)
      :product => repeats.products.add(padded(other.code))
    }
  }

  repeats
}

// They're the valid ones among the first `count` findings, but for `findings[index]`.
pub spec fn Repeats.are_from(self, findings: [Finding], index: Int, count: Int) -> Bool {
  0 <= count <= findings.size and every code: Code {
    @codes.has(code) == (any at in 0..count {
      at != index and is_valid_as(:code, findings[at]) and findings[at].code == code
    })
      and @products.has(code) == (any at in 0..count {
        at != index and is_valid_as(:product, findings[at]) and padded(findings[at].code) == code
      })
  }
}

spec fn is_valid_as(role: Role, finding: Finding) -> Bool {
  finding.role == role and finding.verdict is :stocked(_) | :unknown(_)
}

// Returns whether `meant` is a repeat for a finding with this role. Zeros in front are ignored if
// either that finding or the repeat is a label's product.
pub fn Repeats.has(self, depot: Depot, meant: Str, role: Role) -> Bool {
  @has_on_a_label(depot, meant) or match role {
    :code => @codes.has(meant)
    :product => @has_with_any_zeros(depot, meant)
  }
}

pub fn Repeats.has_on_a_label(self, depot: Depot, meant: Str) -> Bool {
  @products.has(padded(meant)) and depot.is_gs1(meant)
}

fn Repeats.has_with_any_zeros(self, depot: Depot, meant: Str) -> Bool {
  claim result
    == (depot.is_gs1(meant)
      and any code in @codes { padded(code) == padded(meant) and depot.is_gs1(code) })

  if not depot.is_gs1(meant) { return false }

  product = padded(meant)
  for zeros in 0..=product.size {
    invariant every code in @codes {
      if padded(code) == product and depot.is_gs1(code) { code.size + zeros <= product.size }
    }

    code = product.last_bytes(product.size - zeros)
    if @codes.has(code) and padded(code) == product and depot.is_gs1(code) { return true }
  }

  false
}

pub proof fn repeats_are_found(repeats: Repeats, depot: Depot, findings: [Finding], index: Size) {
  require index < findings.size, repeats.are_from(findings, index, findings.size)
  claim every meant: Code {
    repeats.has(depot, meant, findings[index].role) == is_repeated(meant, depot, findings, index)
  }

  claim every meant: Code {
    repeats.has_on_a_label(depot, meant) == is_on_a_label(meant, depot, findings, index)
  }

  prove every at in 0..findings.size {
    if at != index and is_valid_as(:code, findings[at]) { repeats.codes.has(findings[at].code) }
  }
}
