// What the screen says about the codes: a list of them all, and details of the one at the cursor.
import extra/term_ui as ui
import extra/tui { Run, Style }
import ./code { is_code_byte }
import ./depot { Verdict, padded }
import ./finder { Finding }
import ./label { Label, product_tag }
import ./marks { Mark }
import ./note { Note }
import ./repairs { Repair, code_to_show, code_to_write }
import ./scrolling { window_around }
import ./status { Status, status_of }

const dim = Style { dim: true }
const changed = Style { color: :cyan, bold: true, underline: true }

// The heading, the count of repairs and the selected one's reason each take a row.
const rows_around_name = 3

// Each mark takes two rows. If they don't all fit, those nearest the cursor are shown.
pub fn code_list(note: Note, rows: Size) {
  nearest = note.marks().partition_point(mark => mark.end < note.cursor())
  (first, end) = window_around(nearest, note.marks().size, rows / 2)
  current = note.current_mark()
  for mark in note.marks()[first..end] {
    entry = entry_for(note, mark)
    ui.styled_text([pointer(mark == current), entry.title], wraps: false)
    ui.label("    {entry.summary}")
  }
}

// Returns how many marks have each status, as in "2 ✓  1 ✗".
pub fn tally(note: Note) -> Text {
  counts = Status.all.filter_map(status => {
    count = note.marks().count(mark => mark.status == status)
    if count > 0 { "{count} {status.mark}" } else { none }
  })

  if counts.is_empty() { "none" } else { counts.join("  ") }
}

pub fn details_at_cursor(note: Note, columns: Int) {
  mark = note.current_mark() else return legend(note)
  match mark.subject {
    :finding(index) => code_details(note, note.findings()[index], columns)
    :bad_date => date_details(note, mark, columns)
  }
}

fn code_details(note: Note, finding: Finding, columns: Int) {
  ui.styled_text(code_entry(finding).heading(), wraps: note.offers.is_empty())
  if finding.role is :product { label_fields(note, label_at_cursor(note), columns) }
  if note.offers.is_empty() { return ui.text(explanation(finding.verdict), style: dim) }

  count = note.offers.size
  ui.label(
    "{count.with_noun("repair", "repairs")} from the stock list. Press ^R to choose.",
    style: dim,
  )

  ui.with_size((_, rows) => {
    for repair in note.offers.first_items(rows / 2) { unselected_repair(finding, repair) }
  })
}

// An impossible date is shown with the rest of its label.
fn date_details(note: Note, date: Mark, columns: Int) {
  found = label_at_cursor(note)
  product = note.markup.product_mark(found) else panic("a label's product is marked")
  for mark in [date, product] { ui.styled_text(entry_for(note, mark).heading()) }
  label_fields(note, found, columns)
  ui.text("A date is written YYMMDD. Read the label again.", style: dim)
}

fn label_at_cursor(note: Note) -> read Label {
  note.markup.label_at(note.cursor()) else panic("a product or a date is in a label")
}

// The fields share a row if they fit, to leave room for the repairs.
fn label_fields(note: Note, found: Label, columns: Int) {
  fields = found.fields.map(field => found.describe(field, note.text))
  if fields.is_empty() { return }
  row = fields.join("   ")
  ui.text(if row.size <= columns { row } else { fields.join("\n") })
}

// The selected repair's code and name come first. The rows that they leave go to the heading, the
// count and its reason, in that order, and then to the other repairs.
pub fn repair_choices(note: Note, selected: Size) {
  finding = note.code_to_repair()
  count = note.offers.size
  ui.with_size((columns, rows) => {
    spare = rows - rows_to_name(note, selected, columns)
    if spare >= 1 { ui.styled_text(code_entry(finding).heading(), wraps: false) }
    if spare >= 2 { ui.label("Repair {selected + 1} of {count}:") }

    (first, end) = window_around(selected, count, 1 + max(spare - rows_around_name, 0) / 2)
    for index in first..end {
      repair = note.offers[index]
      if index != selected {
        unselected_repair(finding, repair)
      } else {
        ui.styled_text(code_and_name(finding, repair, true))
        if spare >= rows_around_name { reason_row(repair) }
      }
    }
  })
}

// Returns how many rows `repair_choices` needs to show everything but the other repairs.
pub fn rows_to_choose(note: Note, selected: Size, columns: Size) -> Size {
  rows_to_name(note, selected, columns) + rows_around_name
}

fn rows_to_name(note: Note, selected: Size, columns: Size) -> Size {
  tui.wrap(code_and_name(note.code_to_repair(), note.offers[selected], true), columns).size
}

fn unselected_repair(finding: Finding, repair: Repair) {
  ui.styled_text(code_and_name(finding, repair, false), wraps: false)
  reason_row(repair)
}

fn code_and_name(finding: Finding, repair: Repair, is_selected: Bool) -> List<Run> {
  name = Run { text: repair.item.name, style: Style { reverse: is_selected } }
  code = with_changes_marked(finding, repair)
  [pointer(is_selected)] + code + [Run { text: "  " }, name]
}

fn reason_row(repair: Repair) { ui.label("    {repair.reason()}", style: dim) }

// Returns the item's code, with the part from its first change to its last picked out.
fn with_changes_marked(finding: Finding, repair: Repair) -> List<Run> {
  meant = code_to_write(repair.item, finding.role)

  // Zeros in front aren't a change, unless one is the slip.
  is_padded = repair.slips is not [:missing(_) | :extra(_)] and finding.code.size != meant.size
  typed = if is_padded { copy padded(finding.code).last_bytes(meant.size) } else { finding.code }
  first = typed.common_prefix(meant).size
  end = meant.size - typed[first..].common_suffix(meant[first..]).size

  // The count begins below zero if a tag comes before the code.
  shown = code_to_show(repair.item, finding.role)
  var runs = List<Run>(), at = meant.size - shown.bytes.count(is_code_byte)
  for byte in shown.bytes {
    is_changed = is_code_byte(byte) and first <= at < end
    runs.push(Run { text: "{Char(byte)}", style: if is_changed { changed } else { Style {} } })
    if is_code_byte(byte) { at += 1 }
  }

  runs
}

// Explains the marks and lists the shapes, while the cursor isn't at a code.
fn legend(note: Note) {
  ui.styled_text(Status.all.flat_map(status => {
    [Run { text: "{status.mark} {status.name}", style: status.style }, Run { text: "   " }]
  }))

  ui.text(note.depot.patterns.map(each => "{each.name}: {each.shape}").join("\n"), style: dim)
}

fn pointer(is_here: Bool) -> Run {
  Run { text: if is_here { "› " } else { "  " } }
}

// What a mark is on, in its status's style, and a few words about it.
data Entry { title: Run, summary: Text }

fn Entry.new(status: Status, shown: Str, summary: Str) -> Entry {
  Entry { title: Run { text: "{status.mark} {shown}", style: status.style }, summary }
}

fn Entry.heading(self) -> List<Run> { [@title, Run { text: "  {@summary}" }] }

fn entry_for(note: Note, mark: Mark) -> Entry {
  match mark.subject {
    :finding(index) => code_entry(note.findings()[index])
    :bad_date => Entry(mark.status, note.text[mark.start..mark.end], "No such date")
  }
}

fn code_entry(finding: Finding) -> Entry {
  formatted = match finding.verdict {
    _ if finding.role is :product => product_tag + finding.code
    :stocked(item) => item.formatted_code()
    :unknown(pattern) | :wrong_check_digit(pattern) => pattern.format(finding.code)
    :no_pattern => finding.code
  }

  Entry(status_of(finding.verdict), formatted, summary(finding))
}

fn summary(finding: Finding) -> Str {
  match finding.verdict {
    :stocked(item) => item.name
    :unknown(_) => "Valid, not in stock list"
    :wrong_check_digit(_) => "Fails its check"
    :no_pattern => match finding.role {
      :code => "Fits no pattern"
      :product => "Needs 14 digits"
    }
  }
}

// What to say about a code that has no repairs.
fn explanation(verdict: Verdict) -> Text {
  match verdict {
    :stocked(item) => "{item.pattern.name}, in the stock list."
    :unknown(pattern) if pattern.check is none => "{pattern.name}, which has no check digit."
    :unknown(pattern) => "{pattern.name}, with the right check digit. It may be a new item."
    :wrong_check_digit(_) | :no_pattern =>
      "Nothing in the stock list is close. Read the label again."
  }
}
