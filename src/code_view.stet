// What the screen says about the codes: a list of them all, and details of the one at the cursor.
import extra/term_ui as ui
import extra/tui { Run, Style }
import ./code { is_code_byte }
import ./depot { padded }
import ./finder { Finding }
import ./label { product_tag }
import ./note { Note }
import ./repairs { Repair, code_to_show, code_to_write }
import ./scrolling { window_around }
import ./status { Status, status_of }

const dim = Style { dim: true }
const changed = Style { color: :cyan, bold: true, underline: true }

// The heading, the count of repairs and the selected one's reason each take a row.
const rows_around_name = 3

// Each code takes two rows. If they don't all fit, those nearest the cursor are shown.
pub fn code_list(note: Note, rows: Size) {
  nearest = note.findings().partition_point(finding => finding.end < note.cursor())
  (first, end) = window_around(nearest, note.findings().size, rows / 2)
  current = note.current()
  for index in first..end {
    finding = note.findings()[index]
    ui.styled_text([pointer(index == current), marked_code(finding)], wraps: false)
    ui.label("    {summary(finding)}")
  }
}

// Returns how many codes have each status, as in "2 ✓  1 ✗".
pub fn tally(note: Note) -> Text {
  counts = Status.all.filter_map(status => {
    count = note.findings().count(finding => status_of(finding.verdict) == status)
    if count > 0 { "{count} {status.mark}" } else { none }
  })

  if counts.is_empty() { "none" } else { counts.join("  ") }
}

pub fn code_details(note: Note, columns: Int) {
  finding = note.findings()[note.current() else return legend(note)]
  ui.styled_text(heading(finding), wraps: note.offers.is_empty())
  label_details(note, finding, columns)
  if note.offers.is_empty() { return ui.text(explanation(finding), style: dim) }

  count = note.offers.size
  ui.label(
    "{count.with_noun("repair", "repairs")} from the stock list. Press ^R to choose.",
    style: dim,
  )

  ui.with_size((_, rows) => {
    for repair in note.offers.first_items(rows / 2) { unselected_repair(finding, repair) }
  })
}

// Shows the rest of the label that the finding at the cursor is part of.
fn label_details(note: Note, finding: Finding, columns: Int) {
  if finding.role is :code { return }

  found = note.markup.label_at(note.cursor()) else panic("a product or a date is in a label")
  if finding.role is :bad_date {
    index = note.markup.product_position(found) else panic("a label's product is marked")
    ui.styled_text(heading(note.findings()[index]))
  }

  // They share a row if they fit, to leave room for the repairs.
  fields = found.fields.map(field => found.describe(field, note.text))
  if fields.is_empty() { return }
  row = fields.join("   ")
  ui.text(if row.size <= columns { row } else { fields.join("\n") })
}

// The selected repair's code and name come first. The rows that they leave go to the heading, the
// count and its reason, in that order, and then to the other repairs.
pub fn repair_choices(note: Note, selected: Size) {
  finding = note.code_to_repair()
  count = note.offers.size
  ui.with_size((columns, rows) => {
    spare = rows - rows_to_name(note, selected, columns)
    if spare >= 1 { ui.styled_text(heading(finding), wraps: false) }
    if spare >= 2 { ui.label("Repair {selected + 1} of {count}:") }

    (first, end) = window_around(selected, count, 1 + max(spare - rows_around_name, 0) / 2)
    for index in first..end {
      repair = note.offers[index]
      if index != selected {
        unselected_repair(finding, repair)
      } else {
        ui.styled_text(code_and_name(finding, repair, true))
        if spare >= rows_around_name { reason_row(repair) }
      }
    }
  })
}

// Returns how many rows `repair_choices` needs to show everything but the other repairs.
pub fn rows_to_choose(note: Note, selected: Size, columns: Size) -> Size {
  rows_to_name(note, selected, columns) + rows_around_name
}

fn rows_to_name(note: Note, selected: Size, columns: Size) -> Size {
  tui.wrap(code_and_name(note.code_to_repair(), note.offers[selected], true), columns).size
}

fn heading(finding: Finding) -> List<Run> {
  [marked_code(finding), Run { text: "  {summary(finding)}" }]
}

fn unselected_repair(finding: Finding, repair: Repair) {
  ui.styled_text(code_and_name(finding, repair, false), wraps: false)
  reason_row(repair)
}

fn code_and_name(finding: Finding, repair: Repair, is_selected: Bool) -> List<Run> {
  name = Run { text: repair.item.name, style: Style { reverse: is_selected } }
  code = with_changes_marked(finding, repair)
  [pointer(is_selected)] + code + [Run { text: "  " }, name]
}

fn reason_row(repair: Repair) { ui.label("    {repair.reason()}", style: dim) }

// Returns the item's code, with the part from its first change to its last picked out.
fn with_changes_marked(finding: Finding, repair: Repair) -> List<Run> {
  meant = code_to_write(repair.item, finding.role)

  // Zeros in front aren't a change, unless one is the slip.
  is_padded = repair.slips is not [:missing(_) | :extra(_)] and finding.code.size != meant.size
  typed = if is_padded { copy padded(finding.code).last_bytes(meant.size) } else { finding.code }
  first = typed.common_prefix(meant).size
  end = meant.size - typed[first..].common_suffix(meant[first..]).size

  // The count begins below zero if a tag comes before the code.
  shown = code_to_show(repair.item, finding.role)
  var runs = List<Run>(), at = meant.size - shown.bytes.count(is_code_byte)
  for byte in shown.bytes {
    is_changed = is_code_byte(byte) and first <= at < end
    runs.push(Run { text: "{Char(byte)}", style: if is_changed { changed } else { Style {} } })
    if is_code_byte(byte) { at += 1 }
  }

  runs
}

// Explains the marks and lists the shapes, while the cursor isn't at a code.
fn legend(note: Note) {
  ui.styled_text(Status.all.flat_map(status => {
    [Run { text: "{status.mark} {status.name}", style: status.style }, Run { text: "   " }]
  }))

  ui.text(note.depot.patterns.map(each => "{each.name}: {each.shape}").join("\n"), style: dim)
}

fn pointer(is_here: Bool) -> Run {
  Run { text: if is_here { "› " } else { "  " } }
}

fn marked_code(finding: Finding) -> Run {
  formatted = match finding.verdict {
    _ if finding.role is :product => product_tag + finding.code
    :stocked(item) => item.formatted_code()
    :unknown(pattern) | :wrong_check_digit(pattern) => pattern.format(finding.code)
    :no_pattern => finding.code
  }

  status = status_of(finding.verdict)
  Run { text: "{status.mark} {formatted}", style: status.style }
}

fn summary(finding: Finding) -> Str {
  match finding.verdict {
    :stocked(item) => item.name
    :unknown(_) => "Valid, not in stock list"
    :wrong_check_digit(_) => "Fails its check"
    :no_pattern => match finding.role {
      :code => "Fits no pattern"
      :product => "Needs 14 digits"
      :bad_date => "No such date"
    }
  }
}

// What to say about a code that has no repairs.
fn explanation(finding: Finding) -> Text {
  match finding.verdict {
    _ if finding.role is :bad_date => "A date is written YYMMDD. Read the label again."
    :stocked(item) => "{item.pattern.name}, in the stock list."
    :unknown(pattern) if pattern.check is none => "{pattern.name}, which has no check digit."
    :unknown(pattern) => "{pattern.name}, with the right check digit. It may be a new item."
    :wrong_check_digit(_) | :no_pattern =>
      "Nothing in the stock list is close. Read the label again."
  }
}
