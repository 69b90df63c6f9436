// A carton's GS1 label, and what its fields mean.
import time { Date }

pub table FieldKind | number: Str | title: Str | is_date: Bool {
  expiry            | "17"        | "Expires"  | true
  made              | "11"        | "Made"     | true
  lot               | "10"        | "Lot"      | false
  serial            | "21"        | "Serial"   | false
}

// This comes before a printed label's product.
pub const product_tag = "(01)"

// Where something is written, in bytes from the start of its label.
pub data Extent { start: Size, end: Size }

pub data Field { kind: FieldKind, value: Extent }

// `start` is a byte offset in the note. `size` also covers any fields of other kinds.
pub data Label { start: Size, size: Size, product: Extent, fields: List<Field> = [] }

pub fn Label.end(self) -> Int { @start + @size }

// Its product and then its fields lie inside it, one after another.
pub spec fn Label.is_well_formed(self) -> Bool {
  @product.start < @product.end <= @size
    and every field in @fields { @product.end <= field.value.start < field.value.end <= @size }
    and every later in 0..@fields.size {
      every earlier in 0..later { @fields[earlier].value.end <= @fields[later].value.start }
    }
}

pub spec fn Label.covers(self, at: Int) -> Bool { @start <= at < @start + @size }

// The labels lie one after another, in a note of this size.
pub spec fn are_laid_out(labels: [Label], size: Int) -> Bool {
  every found in labels { found.is_well_formed() and found.start + found.size <= size }
    and every later in 0..labels.size {
      every earlier in 0..later {
        labels[earlier].start + labels[earlier].size <= labels[later].start
      }
    }
}

pub fn Label.text_at(self, extent: Extent, note: Str) -> Str {
  note[@start + extent.start..@start + extent.end]
}

pub fn Label.is_bad_date(self, field: Field, note: Str) -> Bool {
  field.kind.is_date and date_of(@text_at(field.value, note)) is none
}

// Returns a phrase such as "Expires 31 Mar 2027" or "Lot AB12".
pub fn Label.describe(self, field: Field, note: Str) -> Text {
  (title, value) = (field.kind.title, @text_at(field.value, note))
  if not field.kind.is_date { return "{title} {value}" }

  date = date_of(value) else return "{title} {value} (no such date)"
  "{title} {date.day} {time.month_names[date.month - 1][..3]} {date.year}"
}

pub const date_size = 6

// Reads YYMMDD, where day 00 is the month's last.
pub fn date_of(value: Str) -> Date? {
  if value.size != date_size { return none }

  number = Int(try value.parse_digits(10))
  (year, month, day) = (2000 + number / 10_000, number / 100 % 100, number % 100)
  if not 1 <= month <= 12 { return none }
  Date.of(year, month, if day == 0 { time.days_in_month(year, month) } else { day })
}
