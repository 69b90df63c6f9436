import ./helpers { demo_depot, depot_of, mixed_depot, offers, offers_in, slips_between }
import ./note { Note }
import ./repairs
import ./check_digit
import ./slip

const gloves = "Nitrile gloves, medium: 7 and 4 swapped"
const masks = "Surgical masks: 2 typed for 0"
const repeated_masks = "Surgical masks: 2 typed for 0; also in this note"
const twice_slipped = "Surgical masks: 2 typed for 1, 5 typed for 8; also in this note"

// What counts as a repeat, and for how much

test "a repeat comes first, before or after the bad code and however it's divided" {
  good = "{each("9521234107408", "9 521234 107408", "9521234-\n107408")} was wet."
  bad = "Sent back ^9521234107428"
  expect offers("{good}\n\n{bad}") == [repeated_masks, gloves]
  expect offers("{bad}\n\n{good}") == [repeated_masks, gloves]
}

test "a repeat counts once, and for less than a word in the code's sentence" {
  earlier = "9521234104728 was wet.\n\n".repeat(each(1, 3))
  expect offers("{earlier}Sent back masks ^9521234107428")
    == [`Surgical masks: 2 typed for 0; "masks" nearby`, "{gloves}; also in this note"]
}

test "a repeat that's nearby names its item too" {
  expect offers("9521234107408 was wet, so I sent back ^9521234107428")
    == [`Surgical masks: 2 typed for 0; "surgical masks" nearby; also in this note`, gloves]
}

test "a repeat takes off just 3, and ties are in the order of their codes" {
  bins =
    depot_of("name,shape,check\nBin,B###,none", "code,name\nB110,Low\nB170,Top\nB190,Far\nB810,End")

  // A word in the paragraph is worth 3 too, and each of these slips costs 4.
  expect offers_in(bins, "B170\n\nFar. ^B180")[..2]
    == ["Top: 8 typed for 7; also in this note", `Far: 8 typed for 9; "far" nearby`]
  expect offers_in(bins, "B190\n\nTop. ^B180")[..2]
    == [`Top: 8 typed for 7; "top" nearby`, "Far: 8 typed for 9; also in this note"]
}

test "a code that fails its check is no repeat" {
  expect offers("^9521234107428\n\n9521234107428") == [gloves, masks]
  expect offers("9521234107428\n\n^9521234107428") == [gloves, masks]
}

test "a repeat that's far from the bad code isn't offered" {
  expect offers("9521234107408\n\n^9521234462050") == ["Gauze swabs, sterile: 0 typed for 7"]
}

test "a repeat that isn't stocked is never offered" {
  expect offers("{each("9521234770152", "(01)09521234770152")}\n\n^9521234770153") == []
}

test "a stocked code and an impossible date are offered nothing" {
  expect offers("9521234104735\n\n^9521234104728") == []
  expect offers("9521234107408\n\n(01)09521234107408(17)^9521234107428") == []
}

test "a repeat may have a character that was left out, and be in small letters" {
  expect offers("sh c12 04 1\n\n^SH-C12-4-1") == ["Cold room rack: 0 left out; also in this note"]
}

test "a repeat changes nothing about how doubtful text is read" {
  doubtful = each(
    "9521234207405",
    "9 521234 207405 5 boxes",
    "9521234 207405 5",
    "1 9521234 207405",
    "952123420740",
    "(01)09521234 207405 5",
  )
  alone = Note(demo_depot(), doubtful).findings()
  with_repeat = Note(demo_depot(), "{doubtful}.\n\n9521234107408").findings()
  expect with_repeat.size == alone.size + 1 and with_repeat[..alone.size] == alone
}

// Labels, and zeros in front

test "a label's product is a repeat, and is offered one, whatever its zeros" {
  good =
    each("9521234107408", "(01)09521234107408(10)AB12", "(01)9521234107408", "0109521234107408")
  bad = each("9521234107428", "(01)09521234107428(10)AB12", "(01)9521234107428", "0109521234107428")
  expect offers("{good}\n\n^{bad}") == [repeated_masks, gloves]
}

test "a label's lot is no repeat, even if it spells a stocked code" {
  expect offers("(01)19521234338601(10)9521234107408\n\n^9521234107428") == [gloves, masks]
}

test "zeros in front are only ignored for a label" {
  expect offers("09521234107408\n\n^(01)09521234107428") == [repeated_masks, gloves]
  expect offers("09521234107408\n\n^9521234107428") == [gloves, masks]
}

test "a label's zeros aren't slips in a code outside it" {
  label = "(01)09521234107408(10)AB12"
  expect offers("{label}\n\n{each("^09521234107428", "^0 95 21234 10742 8")}") == [repeated_masks]
  expect offers("{label}\n\n^09521234207405") == [twice_slipped]
  expect offers("{label}\n\n^0952123410748") == ["Surgical masks: 0 left out; also in this note"]
  expect offers("{label}\n\n^09521234107408") == ["Surgical masks: an extra 0; also in this note"]
  expect offers_in(mixed_depot(), "(01)00036000291452\n\n^00036000291452")
    == ["Tape: the same but for zeros in front; also in this note"]
}

test "a zero that wasn't typed isn't taken for a mistyped digit" {
  expect offers("(01)19521234338601\n\n^9521234338605") == ["Saline 0.9% 500 ml: 5 typed for 4"]
}

test "a product is a repeat of each GS1 code that it equals but for zeros" {
  expect offers_in(mixed_depot(), "(01)09521234107408\n\n^9521234107409")
    == ["Old masks: 9 typed for 8; also in this note"]
  expect offers_in(mixed_depot(), "9521234107408\n\n^(01)09521234107409")
    == ["New masks: 9 typed for 8; also in this note"]
}

test "a code of another kind is never taken for a product" {
  listed = depot_of(
    "name,shape,check\nCase,##############,gs1\nBin,########,none",
    "code,name\n00000096385074,Tape\n96385074,Bin",
  )
  expect offers_in(listed, "(01)00000096385074\n\n^96385075") == ["Bin: 5 typed for 4"]
  expect offers_in(listed, "96385074\n\n^(01)00000096385075") == ["Tape: 5 typed for 4"]
}

// Repeats that are two slips away

test "an unknown code is offered a repeat that's two slips away, and no other such code" {
  unknown = each("9521234207405", "(01)09521234207405(10)AB12", "(01)9521234207405")
  expect offers("^{unknown}") == []
  expect offers("{each("9521234107408", "0109521234107408")}\n\n^{unknown}") == [twice_slipped]
  expect offers("9521234107409\n\n^{unknown}") == []
}

test "a divided code before a date is offered its repeat" {
  expect offers("9521234107408\n\n^9 521234 207405 2027-01-04") == [twice_slipped]
}

test "a repeat that's two slips away is ranked with an unknown code's other repairs" {
  bins = depot_of(
    "name,shape,check\nBin,B####,none",
    "code,name\nB1239,One\nB2143,Two\nB2134,Swap\nB1290,Absent\nB9990,Three",
  )
  expect offers_in(bins, "B2143, B9990\n\n^B1234") == [
    "Swap: 1 and 2 swapped",
    "Two: 1 and 2 swapped, 3 and 4 swapped; also in this note",
    "One: 4 typed for 9",
  ]
}

test "a character that's left out or added can't be one of two slips" {
  slipped = each("(01)095212342074088", "(01)0952123420740", "09521234107415")
  expect offers("9521234107408\n\n^{slipped}") == []
}

test "a code that fits no pattern isn't offered a repeat that's two slips away" {
  expect offers("9521234107408\n\n^95212341074X8")
    == ["Surgical masks: X typed for 0; also in this note"]
  expect offers("9521234104735\n\n^952123410472X") == ["Nitrile gloves, medium: X typed for 8"]
}

// All of it, against a slow model

// The model works from README.md's words, and compares one pair of codes at a time. Its products
// are so alike that most are within two slips of each other.
fn small_product(number: Int) -> Text {
  body = "952123410{(number % 27).to_radix(3, 3)}"
  "{body}{Char(check_digit.Method.gs1.digit_for(body))}"
}

data Entry { number: u8, check: u8, is_label: Bool }

type Entries = List<Entry> where it.size <= 8

// One in three has any last digit.
fn Entry.digits(self) -> Text {
  valid = small_product(@number)
  if @check % 3 == 0 { "{valid[..12]}{@check % 10}" } else { valid }
}

fn Entry.written(self) -> Text {
  if @is_label { "(01)0{@digits()}(10)A" } else { @digits() }
}

test "the offers are what comparing every pair of codes gives, and no mark changes" (
  entries: Entries,
) {
  stocked = List.filled_by(14, at => small_product(2 * at))
  rows = stocked.map(meant => "{meant},Thing\n").join("")
  listed = depot_of("name,shape,check\nProduct,#############,gs1", "code,name\n{rows}")
  marked = Note(listed, entries.map(entry => entry.written()).join(".\n\n")).markup
  expect marked.findings.size == entries.size

  for index, entry in entries {
    alone = Note(listed, entry.written())
    expect marked.findings[index].verdict == alone.findings()[0].verdict

    typed = entry.digits()
    others = (entries[..index] + entries[index + 1..]).map(other => other.digits())
    reach = if typed == small_product(entry.number) { 1 } else { 2 }
    expected = stocked.filter(meant => {
      not stocked.has(typed)
        and slips_between(typed, meant) <= if others.has(meant) { 2 } else { reach }
    })

    ranked = repairs.rank_repairs(listed, marked.prose.value, marked.findings.value, index)
    expect ranked.map(repair => copy repair.item.code).sorted() == expected.sorted()
    expect ranked
      .map(repair => {
        bonus = if others.has(repair.item.code) { 3 } else { 0 }
        (slip.total_cost(repair.slips) - bonus, copy repair.item.code)
      })
      .is_sorted()

    for repair in ranked {
      expect repair.reason().ends_with("; also in this note") == others.has(repair.item.code)
      if alone.offers.first_where(offer => offer.item == repair.item) is some(unaided) {
        expect repair.reason().trim_suffix("; also in this note") == unaided.reason()
      }
    }
  }
}
