part of selections

pub spec fn lines_grow(text: Str, selection: Selection, passage: Span, changed: Str) -> Bool {
  passage.is_whole_lines(text)
    and is_in(selection, text, passage)
    and changed.size > text.size
    and lines.first_start(changed) == lines.first_start(text)
}

pub spec fn grown(text: Str, span: Span, changed: Str) -> Span {
  if span.fits(text) { Span { ..span, end: span.end + changed.size - text.size } } else { span }
}

// `covered` has all that changed, and all of the passage's ink.
spec fn is_change_of(
  text: Str,
  passage: Span,
  covered: Span,
  changes: [Splice],
  changed: Str,
) -> Bool {
  covered.fits(text)
    and passage.covers(covered)
    and covered.has_ink_of(passage, text)
    and splices.are_within(text, covered, changes)
    and changed == splices.applied(text, changes)
}

proof fn sides_are_kept(text: Str, covered: Span, changes: [Splice], changed: Str) {
  require covered.fits(text),
    splices.are_within(text, covered, changes),
    changed == splices.applied(text, changes)

  spec growth = changed.size - text.size

  claim covered.start <= covered.end + growth
  claim every at in 0..covered.start { changed[at] == text[at] }
  claim every at in covered.end + growth..changed.size { changed[at] == text[at - growth] }

  splices.keeps_both_sides(text, covered, changes)
}

proof fn range_follows(
  text: Str,
  selection: Selection,
  passage: Span,
  covered: Span,
  changes: [Splice],
  changed: Str,
  moved: Selection,
) {
  require min(moved.anchor, moved.head) == min(covered.start, min(selection.anchor, selection.head))
  require max(moved.anchor, moved.head) - changed.size
    == max(covered.end, max(selection.anchor, selection.head)) - text.size

  claim if lines_grow(text, selection, passage, changed)
      and is_change_of(text, passage, covered, changes, changed) {
    stands_for(moved, changed, grown(text, passage, changed))
  } by {
    sides_are_kept(text, covered, changes, changed)
  }
}

proof fn caret_follows(
  text: Str,
  selection: Selection,
  passage: Span,
  covered: Span,
  changes: [Splice],
  changed: Str,
  moved: Selection,
) {
  require selection.anchor == selection.head, moved.anchor == moved.head, moved.fits(changed)
  require moved.head >= min(covered.start, selection.head)
  require moved.head - changed.size <= max(covered.end, selection.head) - text.size
  require not lines.has_break_in(text, covered.start, covered.end)
  require every splice in changes { has_no_break(splice.text) }

  claim if lines_grow(text, selection, passage, changed)
      and is_change_of(text, passage, covered, changes, changed) {
    stands_for(moved, changed, grown(text, passage, changed))
  } by {
    growth = changed.size - text.size
    sides_are_kept(text, covered, changes, changed)
    prove not lines.has_break_in(changed, covered.start, covered.end + growth) by {
      splices.keeps_both_sides(text, covered, changes)
      no_break_is_added(text, covered, changes)
    }
  }
}

spec fn has_no_break(text: [u8]) -> Bool {
  every byte in text { not lines.is_break(byte) }
}

proof fn no_break_is_added(text: Str, span: Span, changes: [Splice]) {
  require span.fits(text), splices.are_within(text, span, changes)
  require not lines.has_break_in(text, span.start, span.end),
    every splice in changes { has_no_break(splice.text) }
  decreases changes.size

  claim has_no_break(splices.applied_between(text, span.start, span.end, changes))

  last = changes.last() else return
  no_break_is_added(text, Span { ..span, end: last.span.start }, changes[..changes.size - 1])
}
