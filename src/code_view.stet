// What the screen says about the codes: a list of them all, and details of the one at the cursor.
import extra/term_ui as ui
import extra/tui { Run, Style }
import ./finder { Finding }
import ./note { Note }
import ./scrolling { window_around }
import ./status { Status, status_of }

const dim = Style { dim: true }

// Each code takes two rows. If they don't all fit, those nearest the cursor are shown.
pub fn code_list(note: Note, rows: Size) {
  nearest = note.findings.partition_point(finding => finding.end < note.cursor())
  (first, end) = window_around(nearest, note.findings.size, rows / 2)
  current = note.current()
  for index in first..end {
    finding = note.findings[index]
    ui.styled_text([pointer(index == current), marked_code(finding)], wraps: false)
    ui.label("    {summary(finding)}")
  }
}

// Returns how many codes have each status, as in "2 ✓  1 ✗".
pub fn tally(note: Note) -> Text {
  counts = Status.all.filter_map(status => {
    count = note.findings.count(finding => status_of(finding.verdict) == status)
    if count > 0 { "{count} {status.mark}" } else { none }
  })

  if counts.is_empty() { "none" } else { counts.join("  ") }
}

pub fn code_details(note: Note) {
  finding = note.findings[note.current() else return legend(note)]
  ui.styled_text([marked_code(finding), Run { text: "  {summary(finding)}" }])
  ui.text(explanation(finding), style: dim)
}

// Explains the marks and lists the shapes, while the cursor isn't at a code.
fn legend(note: Note) {
  ui.styled_text(Status.all.flat_map(status => {
    [Run { text: "{status.mark} {status.name}", style: status.style }, Run { text: "   " }]
  }))

  ui.text(note.depot.patterns.map(each => "{each.name}: {each.shape}").join("\n"), style: dim)
}

fn pointer(is_here: Bool) -> Run {
  Run { text: if is_here { "› " } else { "  " } }
}

fn marked_code(finding: Finding) -> Run {
  formatted = match finding.verdict {
    :stocked(item) => item.formatted_code()
    :unknown(pattern) | :wrong_check_digit(pattern) => pattern.format(finding.code)
    :no_pattern => finding.code
  }

  status = status_of(finding.verdict)
  Run { text: "{status.mark} {formatted}", style: status.style }
}

fn summary(finding: Finding) -> Str {
  match finding.verdict {
    :stocked(item) => item.name
    :unknown(_) => "Valid, but not stocked"
    :wrong_check_digit(_) => "Fails its check"
    :no_pattern => "Fits no pattern"
  }
}

fn explanation(finding: Finding) -> Text {
  match finding.verdict {
    :stocked(item) => "{item.pattern.name}, in the stock list."
    :unknown(pattern) if pattern.check is none => "{pattern.name}, which has no check digit."
    :unknown(pattern) => "{pattern.name}, with the right check digit. It may be a new item."
    :wrong_check_digit(pattern) => "{pattern.name}, whose last digit doesn't agree with the others."
    :no_pattern => "It's one slip away from a code in the stock list."
  }
}
