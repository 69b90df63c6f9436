// A label's product: a GS1 code that's padded to 14 digits with zeros in front.
part of depot

import ./check_digit

pub const product_size = 14

// A product is checked by this, whatever patterns the depot has.
fn product_pattern() -> Pattern {
  claim result.check == :gs1 and result.slots.size == 14 and result.slots.all(slot => slot == '#')

  Pattern("Label's product", "##############", :gs1) catch _ { panic("this shape is valid") }
}

// `longer` is the same code, but for any zeros in front.
pub spec fn pads_to(code: [u8], longer: [u8]) -> Bool {
  zeros = longer.size - code.size
  zeros >= 0 and longer[zeros..] == code and every at in 0..zeros { longer[at] == '0' }
}

pub fn padded(code: Str) -> Code {
  claim result.size == max(code.size, 14) and pads_to(code, result)

  "0".repeat(max(product_size - code.size, 0)) + code
}

// Thirteen digits are judged as if a zero came first, and fifteen fit no pattern.
pub fn Depot.judge_product(self, digits: Str) -> Verdict {
  // A product is never given another item's name.
  claim if result is :stocked(item) {
    @items.get(item.code) == item and digits.size <= 14 and pads_to(item.code, padded(digits))
  }

  // Any other is unknown just when it's valid.
  spec whole = padded(digits).bytes
  claim if result is not :stocked(_) {
    (result is :unknown(_))
      == (whole.size == 14
        and whole.all(byte => byte.is_digit())
        and check_digit.is_balanced(:gs1, whole))
  }

  product = padded(digits)
  if @item_for(product) is some(item) { return :stocked(item) }

  kind = product_pattern()
  if kind.accepts(product) { return :unknown(kind) }
  if kind.fits(product) { :wrong_check_digit(kind) } else { :no_pattern }
}

// Returns the item with the longest GS1 code that's this product but for zeros in front.
fn Depot.item_for(self, product: Str) -> read Item? {
  claim if result is some(item) {
    @items.get(item.code) == item and product.size == 14 and pads_to(item.code, product)
  }

  if product.size != product_size or not product.bytes.all(byte => byte.is_digit()) { return none }
  for zeros in 0..product_size {
    if @items.get(product[zeros..]) is some(item) and @is_gs1(item.code) { return item }
    if product[zeros] != '0' { break }
  }

  none
}

// An item's own pattern is only the first that accepts its code.
pub fn Depot.is_gs1(self, code: Str) -> Bool {
  @patterns.any(kind => kind.check == :gs1 and kind.accepts(code))
}
