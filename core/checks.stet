// The private steps of the public calls, each of which checks a selection or a new comment. They're
// part of that module because they fail with its problems, and try its `uncomment` on their work.

part of commenting

// The span that a selection stands for, if both its ends are valid.
fn selected(text: Str, selection: Selection) -> Span fails Problem {
  if selections.bad_offset(text, selection) is some(at) { fail :bad_offset(at) }
  selections.span_of(text, selection)
}

// What a comment of this style takes, given a span that cuts no comment or string.
fn passage_for(syntax: Syntax, style: Style, text: Str, found: Tokens, uncut: Span) -> Span
    fails Problem {
  proved require styles.is_declared(syntax, style), tokens.are_apart(found.all)
  proved require every token in found.all { token.fits(text) }
  proved require uncut.fits(text), not uncut.is_empty(), lines.has_ink_at(text, uncut.start)

  claim if succeeds and styles.is_sure_to_close(syntax, style) {
    closing.can_enclose(syntax.blocks[0], text, result)
  }

  passage = if style == :block {
    uncut.trimmed(text)
  } else {
    passages.whole_lines(found, text, uncut)
  }

  check_writable(syntax, style, found, passage)
  if style == :block
      and tokens.would_change_next(syntax, text, passage.end, syntax.blocks[0].close) {
    fail :ambiguous
  }

  passage
}

// Makes the changes with no space after their line markers, unless those would then be misread, as
// a longer marker, a word or a box.
fn comment_tightly(
  syntax: Syntax,
  text: Str,
  selection: Selection,
  passage: Span,
  padded: [Splice],
) -> Edit? {
  proved require syntax.line_markers.size > 0, selection.fits(text), passage.fits(text)
  proved require splices.are_within(text, passage, padded)

  spec gets_markers = is_marking(syntax, true, text, selection, passage, padded)

  claim if result is some(tight) {
    tight.selection.fits(tight.text)
      and restores(syntax, tight, text)
      and not cuts_block(syntax, tight.text, tight.selection)
  }

  claim if gets_markers and result is some(tight) {
    selections.is_followed(text, selection, tight) and not tight.selection.is_blank(tight.text)
  }

  // Tight markers work wherever padded ones might not.
  claim if gets_markers and not syntax.backslash_continues and result is none {
    round_trip.is_sure_to_come_off(syntax, text, padded, true)
  }

  changes = line_comments.tighten(syntax.line_markers[0], padded)
  proof tightening_keeps_a_marking(syntax, text, selection, passage, padded, changes)
  tight = checked_comment(syntax, text, selection, passage, changes) catch _ { return none }

  // They have to come off in the same way with `split`.
  if cuts_block(syntax, tight.text, tight.selection) { none } else { tight }
}

// Makes the changes that comment a passage out, if they do no more than that and can be undone.
fn checked_comment(
  syntax: Syntax,
  text: Str,
  selection: Selection,
  passage: Span,
  changes: [Splice],
) -> Edit fails Problem {
  proved require selection.fits(text), passage.fits(text)
  proved require splices.are_within(text, spans.all_of(text), changes)

  claim if succeeds {
    result.text == splices.applied(text, changes)
      and result.selection.fits(result.text)
      and restores(syntax, result, text)
  }

  claim if fails problem {
    problem is :ambiguous
      or (problem is :continues_line(at) and syntax.backslash_continues and text.get(at) == '\\')
  }

  spec is_padded = line_comments.add_padding(changes)
  spec gets_markers = is_marking(syntax, is_padded, text, selection, passage, changes)
  spec is_sure = round_trip.is_sure_to_come_off(syntax, text, changes, is_padded)

  claim if gets_markers and is_sure and not syntax.backslash_continues { succeeds }
  claim if gets_markers and succeeds {
    selections.is_followed(text, selection, result) and not result.selection.is_blank(result.text)
  }

  claim if gets_markers and (is_sure or is_padded) and succeeds {
    not cuts_block(syntax, result.text, result.selection)
  }

  commented = selections.change(text, selection, passage, changes)
  proof markers_are_undone(syntax, is_padded, text, selection, passage, changes, commented)
  if syntax.backslash_continues {
    check_backslashes(syntax, text, splices.extent(passage, changes), commented.text)
  }

  // A syntax can be declared in which, say, a marker and its padding spell another marker.
  if not restores(syntax, commented, text) { fail :ambiguous }
  commented
}

// Refuses a new comment if a backslash would have it switch other code off or on.
fn check_backslashes(syntax: Syntax, text: Str, passage: Span, commented: Str) fails Problem {
  proved require passage.fits(text)

  switched = backslashes.first_switched(syntax, text, passage, commented) else return
  at = backslashes.cause_of(syntax, text, passage, switched) else fail :ambiguous
  fail :continues_line(at)
}

// Refuses a block that could close an earlier opener, and a box whose stars are forbidden.
fn check_writable(syntax: Syntax, style: Style, found: Tokens, passage: Span) fails Problem {
  if styles.uses_block(syntax, style) and found.unclosed is some(at) and at < passage.start {
    fail :unclosed(at)
  }

  if style == :boxed
      and syntax.blocks.first() is some(block)
      and box_drawing.could_be_forbidden(block) {
    fail :ambiguous
  }
}

// Whether uncommenting the new selection gives back the original text.
fn restores(syntax: Syntax, commented: Edit, original: Str) -> Bool {
  restored = uncomment(syntax, commented.text, commented.selection) catch _ { return false }
  restored.text == original
}

// Whether a selection has some of a block, but not all.
fn cuts_block(syntax: Syntax, text: Str, selection: Selection) -> Bool {
  span = selected(text, selection) catch _ { return false }
  not span.is_empty()
    and tokens.find(syntax, text).overlapping(span).any(each => pieces.can_be_cut(each, span))
}
