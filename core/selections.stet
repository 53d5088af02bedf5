// What a selection stands for, and where it goes when the text changes.

import ./lines { Span }
import ./splices { Splice }

// Two byte offsets into a text, in either order. If they're equal it's a caret, which stands for
// its whole line.
pub data Selection { anchor: Int, head: Int }

// A changed text, and the selection in it.
pub data Edit { text: Text, selection: Selection }

// An end that's outside the text or inside a character, if there is one.
pub fn bad_offset(text: Str, selection: Selection) -> Int? {
  for at in [selection.anchor, selection.head] {
    if at < 0 or at > text.size or not text.is_boundary(at) { return at }
  }

  none
}

// What a selection stands for, without the blank space at its edges.
pub fn span_of(text: Str, selection: Selection) -> Span {
  start = max(min(selection.anchor, selection.head), lines.first_start(text))
  end = max(max(selection.anchor, selection.head), start)
  span = Span { start, end }
  (if selection.anchor == selection.head { lines.around(text, span) } else { span }).trimmed(text)
}

// Makes the changes to a passage. The new selection covers the old one and all that changed, so
// that the opposite call undoes them. A caret stays a caret if its line is enough for that.
pub fn change(text: Str, selection: Selection, passage: Span, changes: [Splice]) -> Edit {
  changed = splices.apply(text, changes)
  covered = splices.extent(passage.trimmed(text), changes)

  is_one_line =
    not lines.has_break(covered.of(text)) and not changes.any(each => lines.has_break(each.text))
  if selection.anchor == selection.head and is_one_line {
    caret = moved_caret(selection.head, passage.trimmed(text).end, changes)
    return Edit { text: changed, selection: Selection { anchor: caret, head: caret } }
  }

  start = min(covered.start, min(selection.anchor, selection.head))
  end = max(covered.end, max(selection.anchor, selection.head)) + changed.size - text.size
  is_backward = selection.head < selection.anchor
  (anchor, head) = if is_backward { (end, start) } else { (start, end) }
  Edit { text: changed, selection: Selection { anchor, head } }
}

// A caret stays with the passage, so it goes after an opener and before a closer.
fn moved_caret(caret: Int, passage_end: Int, changes: [Splice]) -> Int {
  var shift = 0
  for splice in changes {
    if caret < splice.span.end or caret == splice.span.start == passage_end {
      return min(caret, splice.span.start) + shift
    }

    shift += splice.growth()
  }

  caret + shift
}
