// The codes that are written plainly: in one piece, or divided just like their pattern.
//
// Digits that are taken from such a code can pass a check by chance, or be near the stock list, as
// a carton code's are near its product's. But the way that they're written says where they belong.
part of finder

// `owners` has the plain code that each word is in. A code that's inside another owns no words, and
// nor do two that overlap, since there the writing doesn't say which was meant.
type PlainCodes { spans: Set<Span>, owners: List<Span?> }

fn PlainCodes.new(spans: [Span], words: [Word]) -> PlainCodes {
  PlainCodes { spans: Set.of(spans), owners: owners_of(spans, words.size, :outer) }
}

fn plain_spans(depot: Depot, note: Str, words: [Word]) -> List<Span> {
  var spans = List<Span>()
  for pattern in depot.patterns {
    for sizes in [pattern.group_sizes(), [pattern.slots.size]] {
      for first in 0..=words.size - sizes.size {
        run = words[first..first + sizes.size]
        if have_sizes(run, sizes)
            and run[1..].all(word => word.is_joined)
            and pattern.fits(code_of(note[run[0].start..run[run.size - 1].end])) {
          spans.push(Span { first, next_word: first + run.size })
        }
      }
    }
  }

  spans
}

// Returns whether a reading of `span` cuts through a plain code, and is mostly
// made of what it takes from plain codes. A stocked one has to be wholly made of that, since it's
// likelier that a quantity made it look partly like another code than that it's stocked by chance.
fn PlainCodes.are_torn_by(self, span: Span, finding: Finding, words: [Word]) -> Bool {
  size = finding.code.size

  // The end of a long code and a quantity often look like a much shorter code, so that can be cut.
  cuts_through = [@owners[span.first], @owners[span.next_word - 1]].any(owner => {
    owner is some(plain) and not span.covers(plain) and 2 * plain.size_in(words) > size
  })

  if not cuts_through or @spans.has(span) { return false }

  var taken = 0
  for at in span.first..span.next_word {
    if @owners[at] is not none { taken += words[at].size() }
  }

  if finding.verdict is :stocked(_) { taken == size } else { 2 * taken > size }
}
