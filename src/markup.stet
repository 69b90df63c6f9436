// All that's marked in a note: its labels' products and impossible dates, and its other codes.
//
// The labels are read first. They're then blanked out, and what's left is searched for codes.
import ./code { code_of, spelled_by }
import ./depot { Depot }
import ./finder {
  Finding, are_in_order, find_after_edit, find_codes, is_truthful, overlook_nothing,
}
import ./label { Extent, Label, are_laid_out }
import ./label_reader { find_labels, labels_after_edit }
import ./marks { Mark, all_marks, are_marks_for, bad_date_mark, follow_each_other }

// `prose` is the note with its labels blanked out, and `codes` are what's found there. `findings`
// has the labels' products too, and `marks` their impossible dates as well. It's all copied for
// each key, so the parts are shared.
pub data Markup {
  labels: Frozen<List<Label>>,
  prose: Frozen<Text>,
  codes: Frozen<List<Finding>>,
  findings: Frozen<List<Finding>>,
  marks: Frozen<List<Mark>>,
}

// No code runs across a comma, and it doesn't end a sentence.
const blank = ','

// All that's marked is true of this note, and no code outside its labels is overlooked.
pub spec fn Markup.describes(self, depot: Depot, note: [u8]) -> Bool {
  are_laid_out(@labels.value, note.size)
    and is_blanked(@prose.value, note, @labels.value)
    and are_codes_of(@codes.value, depot, @prose.value)
    and every code in @codes.value { @findings.has(code) }
    and every finding in @findings.value { suits_role(finding, depot, note, @labels.value) }
    and are_in_order(@findings.value)
    and are_marks_for(@marks.value, @findings.value)
    and every mark in @marks.value {
      mark.subject is :finding(_) or is_on_a_date(mark, @labels.value)
    }
    and if @labels.is_empty() { @prose.bytes == note and @findings.value == @codes.value }
}

spec fn is_blanked(prose: [u8], note: [u8], labels: [Label]) -> Bool {
  prose.size == note.size and every at in 0..note.size {
    prose[at] == if is_in_label(labels, at) { ',' } else { note[at] }
  }
}

spec fn is_in_label(labels: [Label], at: Int) -> Bool {
  any found in labels { found.covers(at) }
}

spec fn are_codes_of(codes: [Finding], depot: Depot, prose: [u8]) -> Bool {
  every code in codes { is_truthful(code, depot, prose) }
    and are_in_order(codes)
    and overlook_nothing(codes, depot, prose)
}

// Nothing in a label but its product is taken for a code.
spec fn suits_role(finding: Finding, depot: Depot, note: [u8], labels: [Label]) -> Bool {
  finding.start < finding.end <= note.size and match finding.role {
    :code => is_truthful(finding, depot, note)
      and every at in finding.start..finding.end { not is_in_label(labels, at) }
    :product => finding.code.bytes == spelled_by(note[finding.start..finding.end])
      and finding.verdict == depot.judge_product(finding.code)
      and any found in labels { lies_at(finding.start, finding.end, found, found.product) }
  }
}

spec fn is_on_a_date(mark: Mark, labels: [Label]) -> Bool {
  any found in labels {
    any field in found.fields {
      field.kind.is_date and lies_at(mark.start, mark.end, found, field.value)
    }
  }
}

spec fn lies_at(start: Int, end: Int, found: Label, extent: Extent) -> Bool {
  start == found.start + extent.start and end == found.start + extent.end
}

pub fn Markup.new(depot: Depot, note: Str) -> Markup {
  claim result.describes(depot, note)

  labels = find_labels(depot, note)
  prose = without_labels(note, labels)
  codes = find_codes(depot, prose)
  assemble(depot, note, labels, prose, codes)
}

pub fn Markup.after_edit(self, depot: Depot, original: Str, edited: Str) -> Markup {
  proved require @describes(depot, original)
  claim result.describes(depot, edited)

  labels = labels_after_edit(depot, original, @labels.value, edited)
  prose = without_labels(edited, labels)
  codes = find_after_edit(depot, @prose.value, @codes.value, prose)
  assemble(depot, edited, labels, prose, codes)
}

fn without_labels(note: Str, labels: [Label]) -> Text {
  claim is_blanked(result, note, labels)

  var prose = copy note.bytes
  for found in labels { prose[found.start..found.end()].fill(blank) }

  prose.into_text() else panic("a label begins and ends with ASCII characters")
}

fn assemble(
  depot: Depot,
  note: Str,
  take labels: List<Label>,
  take prose: Text,
  take found: List<Finding>,
) -> Markup {
  proved require are_laid_out(labels, note.size), is_blanked(prose, note, labels)
  proved require are_codes_of(found, depot, prose)
  claim result.describes(depot, note)

  // A code has no comma in it, so none of it was blanked out.
  prove every code in found { suits_role(code, depot, note, labels) }

  codes = Frozen.of(found)
  findings = if labels.is_empty() {
    codes
  } else {
    others = products_of(depot, note, labels)
    prove every code in codes.value {
      every other in others { are_apart(code, other) }
    } by {
      code_is_apart(code, other, depot, note, labels)
    }

    Frozen.of(merged(codes.value, others))
  }

  dates = bad_dates_of(note, labels)
  prove every date in dates {
    every finding in findings.value { finding.end <= date.start or date.end <= finding.start }
  } by {
    date_is_apart(date, finding, depot, note, labels)
  }

  marks = Frozen.of(all_marks(findings.value, dates))
  Markup { labels: Frozen.of(labels), prose: Frozen.of(prose), codes, findings, marks }
}

proof fn code_is_apart(code: Finding, other: Finding, depot: Depot, note: [u8], labels: [Label]) {
  require code.role is :code, other.role is not :code, are_laid_out(labels, note.size)
  require suits_role(code, depot, note, labels), suits_role(other, depot, note, labels)
  claim are_apart(code, other)

  overlap = max(code.start, other.start)
  prove if overlap < other.end { is_in_label(labels, overlap) }
}

proof fn date_is_apart(date: Mark, finding: Finding, depot: Depot, note: [u8], labels: [Label]) {
  require are_laid_out(labels, note.size), is_on_a_date(date, labels)
  require suits_role(finding, depot, note, labels)
  claim finding.end <= date.start or date.end <= finding.start

  overlap = max(date.start, finding.start)
  prove if overlap < date.end { is_in_label(labels, overlap) }
}

fn products_of(depot: Depot, note: Str, labels: [Label]) -> List<Finding> {
  proved require are_laid_out(labels, note.size)
  claim every product in result {
    product.role is :product and suits_role(product, depot, note, labels)
  }

  claim are_in_order(result)

  labels.map(found => {
    (start, end) = (found.start + found.product.start, found.start + found.product.end)
    code = code_of(note[start..end])
    Finding { start, end, verdict: depot.judge_product(code), code, role: :product }
  })
}

fn bad_dates_of(note: Str, labels: [Label]) -> List<Mark> {
  proved require are_laid_out(labels, note.size)
  claim are_bad_dates(result, labels)

  var dates = List<Mark>()
  for done, found in labels {
    invariant done == labels.size or every date in dates { date.end <= labels[done].start }

    for at, field in found.fields {
      invariant every date in dates {
        date.end <= found.start + (found.fields.get(at)?.value.start else found.size)
      }

      if found.is_bad_date(field, note) {
        dates.push(bad_date_mark(found.start + field.value.start, found.start + field.value.end))
      }
    }
  }

  dates
}

spec fn are_bad_dates(dates: [Mark], labels: [Label]) -> Bool {
  follow_each_other(dates) and every date in dates {
    date.subject is :bad_date and date.status is :invalid and is_on_a_date(date, labels)
  }
}

spec fn are_apart(a: Finding, b: Finding) -> Bool {
  a.start < a.end <= b.start < b.end or b.start < b.end <= a.start < a.end
}

fn merged(codes: [Finding], take others: List<Finding>) -> List<Finding> {
  proved require are_in_order(codes), are_in_order(others)
  proved require every code in codes {
    every other in others { are_apart(code, other) }
  }

  claim are_in_order(result)
  claim every code in codes { result.has(code) }
  claim every finding in result { codes.has(finding) or (old others).has(finding) }

  var findings = List<Finding>(), next = 0
  for at, other in take others {
    while next < codes.size and codes[next].start < other.start {
      invariant has_merged(findings, codes, next, old others, at)

      findings.push(codes[next])
      next += 1
    }

    findings.push(other)
  }

  findings.extend(codes[next..])
  findings
}

// `findings` has the first `a_count` of `a` and the first `b_count` of `b`, and the rest come
// later.
spec fn has_merged(
  findings: [Finding],
  a: [Finding],
  a_count: Int,
  b: [Finding],
  b_count: Int,
) -> Bool {
  0 <= a_count <= a.size
    and 0 <= b_count <= b.size
    and are_in_order(findings)
    and every at in 0..a_count { findings.has(a[at]) }
    and every finding in findings {
      (a.has(finding) or b.has(finding))
        and every at in a_count..a.size { finding.end <= a[at].start }
        and every at in b_count..b.size { finding.end <= b[at].start }
    }
}

// Returns the label that the cursor is in, or just after.
pub fn Markup.label_at(self, cursor: Size) -> read Label? {
  @labels.first_where(found => found.start <= cursor <= found.end())
}

// The cursor is at this range, or in the label whose product it is.
spec fn Markup.is_cursor_at(self, cursor: Int, start: Int, end: Int) -> Bool {
  start <= cursor <= end or any found in @labels.value {
    found.start <= cursor <= found.start + found.size and start == found.start + found.product.start
  }
}

// Returns the mark at the cursor. Elsewhere in a label, that's its product's.
pub fn Markup.mark_at(self, cursor: Size) -> Mark? {
  claim if result is some(mark) {
    @marks.has(mark) and @is_cursor_at(cursor, mark.start, mark.end)
  } else {
    every mark in @marks.value {
      cursor < mark.start or cursor > mark.end or (cursor == mark.end and mark.subject is :bad_date)
    }
  }

  @marks.first_where(mark => mark.is_at(cursor)) else @product_mark(try @label_at(cursor))
}

pub fn Markup.product_mark(self, found: Label) -> Mark? {
  @marks.first_where(mark => mark.start == found.start + found.product.start)
}

// Returns the position in `findings` of the code or product at the cursor.
pub fn Markup.position_at(self, cursor: Size) -> Size? {
  claim if are_marks_for(@marks.value, @findings.value) {
    if result is some(index) {
      index < @findings.size and @is_cursor_at(cursor, @findings[index].start, @findings[index].end)
    } else {
      @mark_at(cursor)?.subject is some(:bad_date)
        or every finding in @findings.value { cursor < finding.start or cursor > finding.end }
    }
  }

  if @mark_at(cursor)?.subject is some(:finding(index)) { index } else { none }
}
