// How each kind of code looks.
import extra/tui { Style }
import ./depot { Verdict }

pub table Status | mark: Str | style: Style {
  stocked        | "✓"       | Style { color: :green, bold: true }
  unknown        | "?"       | Style { color: :yellow, underline: true }
  invalid        | "✗"       | Style { color: :red, reverse: true }
}

// No two look alike, even on a screen without colors.
claim every a: Status {
  every b: Status {
    a == b or (a.mark != b.mark and without_color(a.style) != without_color(b.style))
  }
}

spec fn without_color(style: Style) -> Style {
  Style { ..style, color: :usual, background: :usual }
}

pub table status_of(verdict: Verdict) -> Status {
  :stocked(_)           => :stocked
  :unknown(_)           => :unknown
  :wrong_check_digit(_) => :invalid
  :no_pattern           => :invalid
}

// A valid code is never marked invalid, and only a code in the stock list is marked stocked.
pub proof fn status_is_truthful(listed: depot.Depot, code: Str) {
  spec status = status_of(listed.judge(code))
  claim (status is :invalid) == not listed.patterns.any(pattern => pattern.is_valid(code))
  claim (status is :stocked) == listed.items.has(code)
}
