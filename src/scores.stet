// How likely it is that a run of words is a code.
part of finder

// What each character of a reading scores. Stocked is more than twice unknown, so that a stocked
// code isn't torn in two to complete the stray numbers on either side of it.
table Evidence         | points: Int {
  stocked              | 12
  one_slip_from_stock  | 10
  two_slips_from_stock | 7
  passes_check         | 5
  has_shape            | 4
}

// Shorter numbers are too often one slip from a stocked code by chance.
const min_misshapen_size = 7

// Returns none if there's no reason to take it for a code. Something that fits no pattern is a code
// only if it's a slip away from a stocked one.
fn score_of(depot: Depot, finding: Finding, written: Str) -> Int? {
  claim if finding.verdict is not :no_pattern and finding.code.size > 0 {
    result is some(score) and score > 0
  }

  size = finding.code.size
  match finding.verdict {
    :stocked(_) => size * Evidence.stocked.points
    :unknown(_) =>
      max(size * Evidence.passes_check.points, one_slip_score(depot, finding.code) else 0)
    :wrong_check_digit(_) => {
      // Looking for two slips is far slower, so it's only done if that could raise the score.
      score = one_slip_score(depot, finding.code) else 0
      if score >= size * Evidence.two_slips_from_stock.points { return score }
      max(
        size * Evidence.has_shape.points,
        near_miss_score(depot.near(finding.code, 2), finding.code) else 0,
      )
    }
    :no_pattern if size < min_misshapen_size => none
    :no_pattern => {
      score = try one_slip_score(depot, finding.code)
      score - lone_letters_at_ends(written) * Evidence.one_slip_from_stock.points
    }
  }
}

fn one_slip_score(depot: Depot, code: Str) -> Int? { near_miss_score(depot.near(code, 1), code) }

// An extra character scores nothing, since it's as likely to be a quantity beside the code.
fn near_miss_score(near: NearCodes, code: Str) -> Int? {
  scores = near.map((meant, slips) => {
    evidence: Evidence = if slips.size == 1 { :one_slip_from_stock } else { :two_slips_from_stock }
    min(meant.size, code.size) * evidence.points
  })

  scores.max()
}

// Such a letter is more likely to be a word, such as "a", than a mistyped digit.
fn lone_letters_at_ends(written: Str) -> Int {
  parts = unicode.words(written)
  [parts[0], parts[parts.size - 1]].count(part => part.size == 1 and part[0].is_letter())
}
