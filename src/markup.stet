// All that's marked in a note: its labels' products and impossible dates, and its other codes.
//
// The labels are read first. They're then blanked out, and what's left is searched for codes.
import ./code { code_of }
import ./depot { Depot }
import ./finder { Finding, Role, find_after_edit, find_codes }
import ./label { Extent, Label }
import ./label_reader { find_labels, labels_after_edit }

// `prose` is the note with its labels blanked out, and `codes` are what's found there. `findings`
// has the labels' products and dates too. It's all copied for each key, so the parts are shared.
pub data Markup {
  labels: Frozen<List<Label>>,
  prose: Frozen<Text>,
  codes: Frozen<List<Finding>>,
  findings: Frozen<List<Finding>>,
}

// No code runs across a comma, and it doesn't end a sentence.
const blank = ','

pub fn Markup.new(depot: Depot, note: Str) -> Markup {
  labels = find_labels(depot, note)
  prose = without_labels(note, labels)
  codes = find_codes(depot, prose)
  assemble(depot, note, labels, prose, codes)
}

pub fn Markup.after_edit(self, depot: Depot, original: Str, edited: Str) -> Markup {
  labels = labels_after_edit(depot, original, @labels.value, edited)
  prose = without_labels(edited, labels)
  codes = find_after_edit(depot, @prose.value, @codes.value, prose)
  assemble(depot, edited, labels, prose, codes)
}

fn without_labels(note: Str, labels: [Label]) -> Text {
  var prose = copy note.bytes
  for found in labels {
    for at in found.start..found.end() { prose[at] = blank }
  }

  prose.into_text() else panic("a label begins and ends with ASCII characters")
}

fn assemble(
  depot: Depot,
  note: Str,
  take labels: List<Label>,
  take prose: Text,
  take found: List<Finding>,
) -> Markup {
  codes = Frozen.of(found)
  findings = if labels.is_empty() {
    codes
  } else {
    Frozen.of(merged(codes.value, label_findings(depot, note, labels)))
  }

  Markup { labels: Frozen.of(labels), prose: Frozen.of(prose), codes, findings }
}

fn label_findings(depot: Depot, note: Str, labels: [Label]) -> List<Finding> {
  var findings = List<Finding>()
  for found in labels {
    findings.push(finding_at(depot, note, found, found.product, :product))
    for field in found.fields {
      if found.is_bad_date(field, note) {
        findings.push(finding_at(depot, note, found, field.value, :bad_date))
      }
    }
  }

  findings
}

fn finding_at(depot: Depot, note: Str, found: Label, extent: Extent, role: Role) -> Finding {
  (start, end) = (found.start + extent.start, found.start + extent.end)
  if role is :bad_date {
    return Finding { start, end, code: note[start..end], verdict: :no_pattern, role }
  }

  code = code_of(note[start..end])
  Finding { start, end, verdict: depot.judge_product(code), code, role }
}

fn merged(codes: [Finding], take others: List<Finding>) -> List<Finding> {
  var findings = List<Finding>(), next = 0
  for other in take others {
    while next < codes.size and codes[next].start < other.start {
      findings.push(codes[next])
      next += 1
    }

    findings.push(other)
  }

  findings.extend(codes[next..])
  findings
}

// Returns the label that the cursor is in, or just after.
pub fn Markup.label_at(self, cursor: Size) -> read Label? {
  @labels.first_where(found => found.start <= cursor <= found.end())
}

// Returns the position in `findings` of the one at the cursor. Elsewhere in a label, that's its
// product.
pub fn Markup.position_at(self, cursor: Size) -> Size? {
  @findings.find_where(finding => finding.is_at(cursor))
    else @product_position(try @label_at(cursor))
}

pub fn Markup.product_position(self, found: Label) -> Size? {
  @findings.find_where(finding => finding.start == found.start + found.product.start)
}
