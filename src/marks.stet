// What the screen marks with ✓, ? or ✗: each code or product, and each impossible date.
import ./finder { Finding, are_in_order }
import ./status { Status, status_of }

// `index` is a position in the note's findings.
pub type Subject = finding(index: Size) | bad_date

// `start` and `end` are byte offsets in the note.
pub data Mark { start: Size, end: Size, status: Status, subject: Subject }

pub fn finding_mark(finding: Finding, index: Size) -> Mark {
  status = status_of(finding.verdict)
  Mark { start: finding.start, end: finding.end, status, subject: :finding(index) }
}

pub fn bad_date_mark(start: Size, end: Size) -> Mark {
  Mark { start, end, status: :invalid, subject: :bad_date }
}

// The cursor is still at a code just after it. Just after a date, it's back in the date's label.
pub fn Mark.is_before(self, cursor: Size) -> Bool {
  match @subject {
    :finding(_) => @end < cursor
    :bad_date => @end <= cursor
  }
}

pub fn Mark.is_at(self, cursor: Size) -> Bool { @start <= cursor and not @is_before(cursor) }

// Each finding has its own mark, any other is a date's, and no two marks overlap.
pub spec fn are_marks_for(marks: [Mark], findings: [Finding]) -> Bool {
  every index in 0..findings.size {
    any mark in marks { mark.subject is :finding(at) and at == index }
  }
    and every mark in marks { is_true_to(mark, findings) }
    and follow_each_other(marks)
}

spec fn is_true_to(mark: Mark, findings: [Finding]) -> Bool {
  match mark.subject {
    :finding(index) => findings.get(index) is some(finding)
      and (mark.start, mark.end, mark.status)
        == (finding.start, finding.end, status_of(finding.verdict))
    :bad_date => mark.status is :invalid
  }
}

pub spec fn follow_each_other(marks: [Mark]) -> Bool {
  every mark in marks { mark.start < mark.end } and every later in 0..marks.size {
    every earlier in 0..later { marks[earlier].end <= marks[later].start }
  }
}

// Returns a mark for each finding, and the dates' marks, in the order that they're written.
pub fn all_marks(findings: [Finding], dates: [Mark]) -> List<Mark> {
  proved require are_in_order(findings), every finding in findings { finding.start < finding.end }
  proved require follow_each_other(dates),
    every date in dates {
      date.subject is :bad_date
        and date.status is :invalid
        and every finding in findings { finding.end <= date.start or date.end <= finding.start }
    }

  claim are_marks_for(result, findings)
  claim every mark in result { mark.subject is :finding(_) or dates.has(mark) }

  var marks = List.filled_by(findings.size, index => finding_mark(findings[index], index))
  marks.extend(dates)
  marks.sort_by_int(mark => mark.start)
  marks
}
