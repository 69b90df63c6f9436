// Puts the offers for a code in order, and writes the chosen one in place of what was typed.
import ./code { Code, code_of, is_code_byte, layout_of, spelled_by }
import ./depot { Depot, Item, padded, pads_to }
import ./finder { Finding, Role }
import ./label { product_tag }
import ./mentions { Mention, Surroundings }
import ./offers { find_offers, slips_to_offer }
import ./repeats { is_repeated, repeat_points }
import ./slip { Slip, total_cost }

pub data Repair { item: Item, slips: List<Slip>, mention: Mention, is_repeat: Bool }

// The item is in the stock list, and its code passes the check of one of the depot's patterns.
pub spec fn is_sound(repair: Repair, depot: Depot) -> Bool {
  item = repair.item
  depot.items.get(item.code) == item
    and depot.patterns.has(item.pattern)
    and item.pattern.is_valid(item.code)
}

// The repairs are just those that the depot's searches find for `findings[index]`, with the same
// slips. Each is listed once, and is called a repeat just if it is one.
pub spec fn are_for_code(repairs: [Repair], depot: Depot, findings: [Finding], index: Int) -> Bool {
  every repair in repairs {
    meant = repair.item.code
    repair.is_repeat == is_repeated(meant, depot, findings, index)
      and repairs.count(other => other.item.code == meant) == 1
      and slips_to_offer(meant, depot, findings, index) == repair.slips
  }
    and every meant: Code {
      if slips_to_offer(meant, depot, findings, index) is not none { is_offered(meant, repairs) }
    }
}

spec fn is_offered(meant: Code, repairs: [Repair]) -> Bool {
  any repair in repairs { repair.item.code == meant }
}

// Returns the repairs for `findings[index]`, with the likeliest first.
pub fn rank_repairs(depot: Depot, note: Str, findings: [Finding], index: Size) -> List<Repair> {
  claim every repair in result { is_sound(repair, depot) }
  claim are_for_code(result, depot, findings, index)

  offered = find_offers(depot, findings, index)
  if offered.is_empty() { return [] }

  surroundings = Surroundings(note, findings, index)
  var repairs = List<Repair>()
  for code, offer in offered {
    invariant every repair in repairs {
      offered.get(repair.item.code)?.slips == repair.slips
        and repair.is_repeat == is_repeated(repair.item.code, depot, findings, index)
        and not _rest.has(repair.item.code)
        and repairs.count(other => other.item.code == repair.item.code) == 1
    }

    invariant every meant, _ in offered {
      _rest.has(meant) or any repair in repairs { repair.item.code == meant }
    }

    item = depot.items.get(code) else panic("only stocked codes are indexed")
    mention = surroundings.mention_of(item.name)
    repairs.push(Repair { item, slips: offer.slips, mention, is_repeat: offer.is_repeat })
  }

  repairs.sort_by(repair => (repair.total(), repair.item.code[..]))
  prove every meant, _ in offered { is_offered(meant, repairs) }
  repairs
}

// A likelier repair has a lower total.
fn Repair.total(self) -> Int {
  total_cost(@slips) - @mention.points - if @is_repeat { repeat_points } else { 0 }
}

pub fn Repair.reason(self) -> Text {
  var reason = @slips.map(slip => slip.describe()).join(", ")
  if @slips.is_empty() { reason.add("the same but for zeros in front") }
  if not @mention.words.is_empty() { reason.add("; \"{@mention.words.join(" ")}\" nearby") }
  if @is_repeat { reason.add("; also in this note") }
  reason
}

pub fn code_to_write(item: Item, role: Role) -> Code {
  claim if role is :product {
    result.size == max(item.code.size, 14) and pads_to(item.code, result)
  } else {
    result == item.code
  }

  if role is :product { padded(item.code) } else { item.code }
}

pub fn code_to_show(item: Item, role: Role) -> Text {
  if role is :product { product_tag + padded(item.code) } else { item.formatted_code() }
}

// Rewrites a code as the item's, keeping the typist's spaces and line breaks. If they used small
// letters, so does the result.
pub fn rewrite(written: Str, item: Item, role: Role = :code) -> Text {
  require role is not :product
    or (code_of(written).size - code_to_write(item, role).size).abs() <= 1
  proved require role is :product or spelled_by(written).size > 0
  claim spelled_by(result) == code_to_write(item, role).bytes
  claim layout_of(result) == layout_of(written)

  (typed, meant) = (code_of(written), code_to_write(item, role))
  slip_at = if role is :product {
    place_in_product(typed, meant)
  } else {
    place_of_slip(written, item)
  }

  letters = if written == written.upper_ascii() { copy meant } else { meant.lower_ascii() }

  prove letters.size == meant.size
  prove every at in 0..meant.size {
    code.is_alphanumeric(letters[at]) and letters[at].upper_ascii() == meant[at]
  }

  var rewritten = List<u8>(), typed_at = 0, meant_at = 0
  for at, byte in written.bytes {
    invariant typed_at == spelled_by(written.bytes[..at]).size
    invariant 0 <= meant_at <= meant.size and if typed_at == typed.size { meant_at == meant.size }
    invariant spelled_by(rewritten) == meant.bytes[..meant_at]
    invariant layout_of(rewritten) == layout_of(written.bytes[..at])

    if not is_code_byte(byte) {
      rewritten.push(byte)
      continue
    }

    // Any change of length is made at the slip, so that the other groups stay as they are. Zeros in
    // front can make that several characters.
    typed_at += 1
    is_past_slip = typed_at > slip_at or typed_at == typed.size
    end = if is_past_slip { max(typed_at + meant.size - typed.size, meant_at) } else { typed_at }
    rewritten.extend(letters.bytes[meant_at..end])
    prove spelled_by(letters.bytes[meant_at..end]) == meant.bytes[meant_at..end]
    prove layout_of(letters.bytes[meant_at..end]).size == 0
    meant_at = end
  }

  rewritten.into_text() else panic("only ASCII characters were replaced")
}

// Returns the position of the typed character that's extra, or that's beside a missing one. Several
// may spell the item's code, as on either side of a divider, so this takes the one that leaves the
// most dividers where they're printed.
fn place_of_slip(written: Str, item: Item) -> Int {
  typed = code_of(written)
  last = min(typed.common_prefix(item.code).size, typed.size - 1)
  first = (typed.size - 1 - typed.common_suffix(item.code).size).clamp(0, last)

  growth = item.code.size - typed.size
  (typed_places, printed_places) = (divider_places(written), divider_places(item.formatted_code()))
  best = List.filled_by(last - first + 1, step => last - step).max_by(at => {
    typed_places.count(place => printed_places.has(if place > at { place + growth } else { place }))
  })

  best else panic("a code has at least one character")
}

// This is `place_of_slip`, for a product. Its first digit is never the one that's dropped, since a
// divider straight after "(01)" could spoil the label.
fn place_in_product(typed: Str, meant: Str) -> Int {
  at = typed.common_prefix(meant).size
  if typed.size > meant.size { max(at, 1) } else { at }
}

// Returns how many of a code's characters come before each of its dividers.
fn divider_places(written: Str) -> Set<Int> {
  var places = Set<Int>(), count = 0
  for byte in written.bytes {
    if is_code_byte(byte) { count += 1 } else { places.add(count) }
  }

  places
}
