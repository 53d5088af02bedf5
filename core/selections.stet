// What a selection stands for, and where it goes when the text changes.

part proofs/selections

import ./lines
import ./spans { Span }
import ./splices { Splice }

// Two byte offsets into a text, in either order. If they're equal it's a caret, which stands for
// its whole line.
pub data Selection { anchor: Int, head: Int }

// Both ends are in the text, and between characters.
pub spec fn Selection.fits(self, text: [u8]) -> Bool {
  text.is_boundary(@anchor) and text.is_boundary(@head)
}

// A selection of the span that has the same direction.
pub fn moved_to(selection: Selection, span: Span) -> Selection {
  (anchor, head) = if selection.head < selection.anchor {
    (span.end, span.start)
  } else {
    (span.start, span.end)
  }

  Selection { anchor, head }
}

// Whether the byte at `at` is selected, and is neither blank nor part of a byte order mark.
pub spec fn Selection.has_ink_at(self, text: [u8], at: Int) -> Bool {
  first = if appears_at(text, "\u{feff}", 0) { 3 } else { 0 }
  if at < first or at >= text.size or text[at].is_space() { return false }
  if @anchor != @head { return min(@anchor, @head) <= at < max(@anchor, @head) }
  0 <= @head <= text.size
    and every between in min(at, @head)..max(at, @head) { not lines.is_break(text[between]) }
}

pub spec fn Selection.is_blank(self, text: [u8]) -> Bool {
  every at in 0..text.size { not @has_ink_at(text, at) }
}

// All the ink that's selected is in the passage, and there is some.
pub spec fn is_in(selection: Selection, text: Str, passage: Span) -> Bool {
  not selection.is_blank(text) and every at in 0..text.size {
    if selection.has_ink_at(text, at) { passage.has(at) }
  }
}

// The ink that's selected is just the passage's.
pub spec fn stands_for(selection: Selection, text: Str, passage: Span) -> Bool {
  every at in 0..text.size {
    selection.has_ink_at(text, at) == (passage.has(at) and lines.has_ink_at(text, at))
  }
}

// A changed text, and the selection in it.
pub data Edit { text: Text, selection: Selection }

// The new selection stands for what has become of a passage that held all of the old one.
pub spec fn is_followed(text: Str, selection: Selection, changed: Edit) -> Bool {
  any passage: Span {
    is_in(selection, text, passage)
      and stands_for(changed.selection, changed.text, grown(text, passage, changed.text))
  }
}

// An end that's outside the text or inside a character, if there is one.
pub fn bad_offset(text: Str, selection: Selection) -> Int? {
  claim (result is none) == selection.fits(text)

  for at in [selection.anchor, selection.head] {
    if at < 0 or at > text.size or not text.is_boundary(at) { return at }
  }

  none
}

// What a selection stands for, without the blank space at its edges.
pub fn span_of(text: Str, selection: Selection) -> Span {
  proved require selection.fits(text)

  claim result.fits(text) and result.is_trimmed(text) and lines.first_start(text) <= result.start
  claim every at in 0..text.size {
    selection.has_ink_at(text, at) == (result.has(at) and not text[at].is_space())
  }

  claim result.is_empty() == selection.is_blank(text)

  start = max(min(selection.anchor, selection.head), lines.first_start(text))
  end = max(max(selection.anchor, selection.head), start)
  span = Span { start, end }
  (if selection.anchor == selection.head { lines.around(text, span) } else { span }).trimmed(text)
}

// Makes the changes to a passage. The new selection covers the old one and all that changed, so
// that the opposite call undoes them. A caret stays a caret if its line is enough for that.
pub fn change(text: Str, selection: Selection, passage: Span, changes: [Splice]) -> Edit {
  proved require selection.fits(text), passage.fits(text)
  proved require splices.are_within(text, spans.all_of(text), changes)

  claim result.text == splices.applied(text, changes) and result.selection.fits(result.text)

  // If whole lines grow, the new selection stands for those lines and no others.
  claim if lines_grow(text, selection, passage, result.text)
      and splices.are_within(text, passage, changes) {
    stands_for(result.selection, result.text, grown(text, passage, result.text))
  }

  changed = splices.apply(text, changes)
  covered = splices.extent(passage.trimmed(text), changes)

  is_one_line =
    not lines.has_break(covered.of(text)) and not changes.any(each => lines.has_break(each.text))
  if selection.anchor == selection.head and is_one_line {
    caret = moved_caret(text, selection.head, passage.trimmed(text).end, changes)
    moved = Selection { anchor: caret, head: caret }
    proof caret_follows(text, selection, passage, covered, changes, changed, moved)
    return Edit { text: changed, selection: moved }
  }

  start = min(covered.start, min(selection.anchor, selection.head))
  old_end = max(covered.end, max(selection.anchor, selection.head))
  end = old_end + changed.size - text.size
  proof splices.keeps_both_sides(text, Span { start, end: old_end }, changes)
  proof splices.gives_whole_characters(text, Span { start, end: old_end }, changes)
  moved = moved_to(selection, Span { start, end })
  proof range_follows(text, selection, passage, covered, changes, changed, moved)
  Edit { text: changed, selection: moved }
}

// A caret stays with the passage, so it goes after an opener and before a closer.
pub fn moved_caret(text: Str, caret: Int, passage_end: Int, changes: [Splice]) -> Int {
  proved require text.is_boundary(caret), splices.are_within(text, spans.all_of(text), changes)
  proved require splices.applied(text, changes).size <= spans.largest_offset

  claim splices.applied(text, changes).is_boundary(result)
  claim result >= min(caret, changes.first()?.span.start else caret)
  claim result - splices.applied(text, changes).size
    <= max(caret, splices.reached(0, changes)) - text.size

  var shift = 0
  for i, splice in changes {
    spec reached = splices.reached(0, changes[..i])

    invariant 0 <= reached <= caret
      and reached + shift == splices.written(text, 0, changes[..i]).size

    proof splices.keeps_a_boundary(text, changes, i, min(caret, splice.span.start))
    if caret < splice.span.end or caret == splice.span.start == passage_end {
      return min(caret, splice.span.start) + shift
    }

    shift += splice.growth()
  }

  caret + shift
}
