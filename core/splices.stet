// Changes to a text. One list of them gives both the new text and the new selection.

import ./lines { Span }

// Replaces a span. The splices in a list are in order, and don't overlap.
pub data Splice { span: Span, text: Text }

// How many bytes longer it makes the text.
pub fn Splice.growth(self) -> Int { @text.size - (@span.end - @span.start) }

pub fn insert(at: Int, take text: Text) -> Splice {
  Splice { span: Span { start: at, end: at }, text }
}

pub fn remove(start: Int, end: Int) -> Splice { Splice { span: Span { start, end }, text: "" } }

// Replaces only the part of the span that differs, so that a caret in the rest stays where it is.
pub fn rewrite(text: Str, span: Span, new: Str) -> Splice {
  before = span.of(text)
  prefix = before.common_prefix(new).size
  suffix = before[prefix..].common_suffix(new[prefix..]).size
  Splice {
    span: Span { start: span.start + prefix, end: span.end - suffix },
    text: new[prefix..new.size - suffix],
  }
}

// The smallest span that has both `span` and all that's changed.
pub fn extent(span: Span, splices: [Splice]) -> Span {
  var covered = span
  for splice in splices { covered = covered.union(splice.span) }
  covered
}

pub fn apply(text: Str, splices: [Splice]) -> Text {
  require splices.all(splice => splice.span.fits(text))

  apply_within(text, Span { start: 0, end: text.size }, splices)
}

// What a span becomes, if all the splices are inside it.
pub fn apply_within(text: Str, span: Span, splices: [Splice]) -> Text {
  var changed = "", at = span.start
  for splice in splices {
    changed.add(text[at..splice.span.start])
    changed.add(splice.text)
    at = splice.span.end
  }

  changed.add(text[at..span.end])
  changed
}
