// Changes to a text. One list of them gives both the new text and the new selection.

part proofs/splices

import ./spans { Span, part_of }

// Replaces a span. The splices in a list are in order, and don't overlap.
pub data Splice { span: Span, text: Text }

// The splices are in order, don't overlap, and replace whole characters inside the span.
pub spec fn are_within(text: Str, span: Span, splices: [Splice]) -> Bool {
  (every splice in splices { splice.span.fits(text) and span.covers(splice.span) })
    and every j in 0..splices.size {
      every i in 0..j { splices[i].span.end <= splices[j].span.start }
    }
}

// How many bytes longer it makes the text.
pub fn Splice.growth(self) -> Int {
  proved require 0 <= @span.start <= @span.end

  @text.size - (@span.end - @span.start)
}

pub fn insert(at: Int, take text: Text) -> Splice {
  Splice { span: Span { start: at, end: at }, text }
}

pub fn remove(start: Int, end: Int) -> Splice { Splice { span: Span { start, end }, text: "" } }

// The smallest span that has both `span` and all that's changed.
pub fn extent(span: Span, splices: [Splice]) -> Span {
  claim result.covers(span) and every splice in splices { result.covers(splice.span) }
  claim result.start == span.start or any splice in splices { splice.span.start == result.start }
  claim result.end == span.end or any splice in splices { splice.span.end == result.end }

  var covered = span
  for splice in splices { covered = covered.union(splice.span) }
  covered
}

// allow(slow-guard): it goes through the splices anyway.
pub fn apply(text: Str, splices: [Splice]) -> Text {
  proved require are_within(text, spans.all_of(text), splices)
  require splices.all(splice => splice.span.belongs_to(text))

  claim result == applied(text, splices)

  apply_within(text, Span { start: 0, end: text.size }, splices)
}

// What a span becomes, if all the splices are inside it.
pub fn apply_within(text: Str, span: Span, splices: [Splice]) -> Text {
  proved require span.fits(text), are_within(text, span, splices)

  claim result == applied_between(text, span.start, span.end, splices)

  var changed = "", at = span.start
  for splice in splices {
    changed.add(text[at..splice.span.start])
    changed.add(splice.text)
    at = splice.span.end
  }

  changed.add(text[at..span.end])
  changed
}

pub spec fn applied(text: [u8], splices: [Splice]) -> [u8] {
  applied_between(text, 0, text.size, splices)
}

pub spec fn applied_between(text: [u8], start: Int, end: Int, splices: [Splice]) -> [u8] {
  written(text, start, splices) + part_of(text, reached(start, splices), end)
}

// The new text from `start` to the end of the last splice.
pub spec fn written(text: [u8], start: Int, splices: [Splice]) -> [u8] {
  last = splices.last() else return []
  earlier = splices[..splices.size - 1]
  written(text, start, earlier)
    + part_of(text, reached(start, earlier), last.span.start)
    + last.text
}

pub spec fn reached(start: Int, splices: [Splice]) -> Int { splices.last()?.span.end else start }
