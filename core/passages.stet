// Growing a selection into the passage that a new comment takes.

import ./lines
import ./spans { Span }
import ./tokens { Tokens }

// Grows a span until it cuts no comment or string in two, since half of one would be left as code.
pub fn whole_tokens(found: Tokens, span: Span) -> Span {
  proved require tokens.are_apart(found.all)

  claim result.covers(span)
  claim every token in found.all {
    if token.span.overlaps(span) { result.covers(token.span) }
  }

  claim result.start == span.start or any token in found.all { token.span.start == result.start }
  claim result.end == span.end or any token in found.all { token.span.end == result.end }

  touched = found.overlapping(span)
  if touched.is_empty() { return span }
  span.union(touched[0].span).union(touched[touched.size - 1].span)
}

// The same for whole lines. Each line that's added may cut another token.
pub fn whole_lines(found: Tokens, text: Str, span: Span) -> Span {
  proved require span.fits(text),
    tokens.are_apart(found.all),
    every token in found.all { token.fits(text) }

  spec first = lines.first_start(text)
  spec is_past_first = first <= span.start
    and every token in found.all { first <= token.span.start }

  claim result.covers(span) and result.fits(text)
  claim if is_past_first { result.is_whole_lines(text) }
  claim if lines.has_ink_at(text, span.start) { not lines.has_break_at(text, result.start) }
  claim every token in found.all {
    if token.span.overlaps(result) { result.covers(token.span) }
  }

  var passage = span
  loop {
    invariant not is_past_first or first <= passage.start
    decreases text.size - (passage.end - passage.start)

    grown = whole_tokens(found, lines.around(text, passage))
    if grown == passage { return passage }
    passage = grown
  }
}
