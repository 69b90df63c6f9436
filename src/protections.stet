// What keeps a code from being misread when other digits are beside it. The strongest comes first.
//
// 1. A firm code is long, and is stocked or just as it's printed (firm_codes.stet). A reading that
//    would tear one is ruled out.
// 2. A short word beside a code, such as a quantity, is read as if a comma parted them
//    (short_words.stet). A reading that runs across that comma is ruled out, unless it's stocked or
//    just as it's printed. So a comma never cuts a firm code.
// 3. A plain code is in one piece, or divided like its pattern (plain_codes.stet). A reading that
//    would tear one is allowed, but only as a last resort.
//
// The scores choose among the readings that are left. Labels are read before any of this, and
// label_products.stet applies the first two to where a label may end.
part of finder

// It's more than nothing, so that whatever looks like a code is still marked.
const last_resort_score = 1

// Records the first two protections in the words, for `is_ruled_out` to read.
fn protect_words(depot: Depot, note: Str, edit words: List<Word>) {
  proved require are_all_words(depot, words, note)
  proved require every word in words { not word.follows_comma }
  claim are_all_words(depot, words, note) and are_commas_implied(depot, words, note)
  claim are_bound_into_candidates(depot, words, note)

  add_implied_commas(depot, note, edit words)
  bind_firm_codes(depot, note, edit words)
}

fn is_ruled_out(depot: Depot, note: Str, words: [Word], span: Span) -> Bool {
  tears_firm_code(words, span) or is_cut_by_comma(depot, note, words, span)
}

// The plain codes that a reading may have to give way to. `uncut` has those that no comma cuts.
type Rivals { all: PlainCodes, uncut: PlainCodes }

fn Rivals.new(depot: Depot, note: Str, words: [Word]) -> Rivals {
  spans = plain_spans(depot, note, words)
  all = PlainCodes(spans, words)
  uncut = spans.filter(span => not is_cut_by_comma(depot, note, words, span))
  Rivals { uncut: if uncut.size == spans.size { all } else { PlainCodes(uncut, words) }, all }
}

// Returns whether the reading is only a last resort. One that ignores a comma can't count on commas
// to cut its rivals. Otherwise a stocked code that isn't bound could take the end of a mistyped one
// that a comma has cut.
fn Rivals.outrank(self, span: Span, finding: Finding, words: [Word]) -> Bool {
  rivals = if crosses_comma(words, span) { @all } else { @uncut }
  rivals.are_torn_by(span, finding, words)
}
