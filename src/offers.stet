// Which stocked codes are offered for a code or a product. repairs.stet puts them in order.
//
// 1. Any that's within the usual reach of its verdict, which searches.stet gives.
// 2. A repeat that's within the reach for repeats.
// 3. For a code outside a label, the product of one of the note's labels, if that's within the
//    reach for repeats once its zeros in front are allowed for.
import ./code { Code }
import ./code_tree { NearCodes }
import ./depot { Depot, reach_of }
import ./finder { Finding }
import ./repeats { Repeats, is_on_a_label, is_repeated, repeats_are_found }
import ./slip { Slip }

pub data Offer { slips: List<Slip>, is_repeat: Bool }

// Returns none if that code isn't to be offered for `findings[index]`.
pub spec fn slips_to_offer(
  meant: Code,
  depot: Depot,
  findings: [Finding],
  index: Int,
) -> List<Slip>? {
  finding = findings[index]
  if finding.verdict is :stocked(_) { return none }

  max_slips = if finding.verdict is :no_pattern { 1 } else { 2 }
  near = if finding.role is :code {
    depot.near(finding.code, max_slips)
  } else {
    depot.near_product(finding.code, max_slips)
  }

  if near.get(meant) is some(slips)
      and (slips.size <= 1
        or (slips.size == 2 and finding.verdict is :wrong_check_digit(_))
        or is_repeated(meant, depot, findings, index)) {
    near.get(meant)
  } else if finding.role is :code and is_on_a_label(meant, depot, findings, index) {
    depot.near_but_for_zeros(finding.code, max_slips).get(meant)
  } else {
    none
  }
}

// Returns the codes to offer for `findings[index]`.
pub fn find_offers(depot: Depot, findings: [Finding], index: Size) -> Map<Code, Offer> {
  claim every meant: Code {
    result.get(meant)?.slips == slips_to_offer(meant, depot, findings, index)
  }

  claim every meant, offer in result {
    offer.is_repeat == is_repeated(meant, depot, findings, index)
  }

  finding = findings[index]
  if finding.verdict is :stocked(_) { return Map() }

  reach = reach_of(finding.verdict)
  (near, with_other_zeros): (NearCodes, NearCodes) = match finding.role {
    :code => (
      depot.near(finding.code, reach.for_repeat),
      depot.near_but_for_zeros(finding.code, reach.for_repeat),
    )
    :product => (depot.near_product(finding.code, reach.for_repeat), Map())
  }

  // Collecting the repeats means going through the whole note.
  if near.is_empty() and with_other_zeros.is_empty() { return Map() }

  repeats = Repeats(findings, index)
  proof repeats_are_found(repeats, depot, findings, index)
  var offers = Map<Code, Offer>()
  add_offers(edit offers, near, (meant, slips) => {
    is_repeat = repeats.has(depot, meant, finding.role)
    if is_repeat or slips.size <= reach.usual { Offer { slips, is_repeat } } else { none }
  })

  add_offers(edit offers, with_other_zeros, (meant, slips) => {
    if repeats.has_on_a_label(depot, meant) { Offer { slips, is_repeat: true } } else { none }
  })

  offers
}

// A code that's already offered keeps its offer.
fn add_offers(
  edit offers: Map<Code, Offer>,
  found: NearCodes,
  offer_for: pure fn(Code, List<Slip>) -> Offer?,
) {
  claim every meant: Code {
    offers.get(meant)
      == if not (old offers).has(meant) and found.get(meant) is some(slips) {
        offer_for(meant, slips)
      } else {
        (old offers).get(meant)
      }
  }

  for code, slips in found {
    if not offers.has(code) and offer_for(code, slips) is some(offer) { offers[code] = offer }
  }
}
