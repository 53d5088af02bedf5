part of commenting

// `split` makes no difference unless the selection has some of a block, but not all.
pub proof fn split_needs_a_cut_block(syntax: Syntax, text: Str, selection: Selection) {
  claim if not cuts_block(syntax, text, selection)
      and (uncomment(syntax, text, selection) succeeds) {
    (uncomment(syntax, text, selection, split: true) succeeds)
      and uncomment(syntax, text, selection, split: true) == uncomment(syntax, text, selection)
  }
}

// The style that `comment` uses. Only claims call this.
fn style_for(syntax: Syntax, text: Str, selection: Selection, wanted: Style?) -> Style? {
  span = selected(text, selection) catch _ { return none }
  wanted else styles.usual_for(syntax, text, passages.whole_tokens(tokens.find(syntax, text), span))
}

proof fn no_token_is_in_byte_order_mark(syntax: Syntax, text: Str, found: Tokens) {
  require round_trip.has_plain_marker(syntax),
    reading.is_found_in(syntax, text, found),
    found.unclosed is none

  claim every token in found.all { lines.first_start(text) <= token.span.start }
}

// The changes put a plain marker on each nonblank line of a passage that the reading reaches.
spec fn is_marking(
  syntax: Syntax,
  is_padded: Bool,
  text: Str,
  selection: Selection,
  passage: Span,
  changes: [Splice],
) -> Bool {
  opaque

  claim if result { is_padded == line_comments.add_padding(changes) }

  round_trip.has_plain_marker(syntax)
    and (any found: Tokens {
      reading.is_found_in(syntax, text, found) and found.is_clear_at(passage.start)
    })
    and passage.is_whole_lines(text)
    and not lines.has_break_at(text, passage.start)
    and selections.is_in(selection, text, passage)
    and splices.are_within(text, passage, changes)
    and line_comments.marks_each_line(
      line_comments.lead(syntax.line_markers[0], is_padded),
      text,
      passage,
      changes,
    )
    and line_comments.follow_common_indent(text, changes)
}

proof fn tightening_keeps_a_marking(
  syntax: Syntax,
  text: Str,
  selection: Selection,
  passage: Span,
  padded: [Splice],
  tight: [Splice],
) {
  require syntax.line_markers.size > 0,
    line_comments.is_tightened(syntax.line_markers[0], padded, tight)

  claim round_trip.needs_no_padding(syntax, text, tight)
    == round_trip.needs_no_padding(syntax, text, padded)
  claim if is_marking(syntax, true, text, selection, passage, padded) {
    is_marking(syntax, false, text, selection, passage, tight)
  }
}

proof fn markers_are_undone(
  syntax: Syntax,
  is_padded: Bool,
  text: Str,
  selection: Selection,
  passage: Span,
  changes: [Splice],
  commented: Edit,
) {
  require selection.fits(text),
    passage.fits(text),
    splices.are_within(text, spans.all_of(text), changes)
  require commented == selections.change(text, selection, passage, changes)

  spec gets_markers = is_marking(syntax, is_padded, text, selection, passage, changes)
  spec is_sure = round_trip.is_sure_to_come_off(syntax, text, changes, is_padded)

  claim if gets_markers { selections.is_followed(text, selection, commented) }
  claim if gets_markers { not commented.selection.is_blank(commented.text) }
  claim if gets_markers and is_sure and restores(syntax, commented, text) returns is_restored {
    is_restored
  }

  claim if gets_markers
      and (is_sure or is_padded)
      and cuts_block(syntax, commented.text, commented.selection) returns cuts {
    not cuts
  }

  if not gets_markers { return }
  marked = commented.text
  round_trip.marking_can_be_undone(syntax, is_padded, text, passage, changes, marked)
  grown = selections.grown(text, passage, marked)
  prove not commented.selection.is_blank(marked)
  if (is_sure or is_padded) and tokens.find(syntax, marked) returns found_again {
    prove every found: Tokens {
      if reading.is_found_in(syntax, text, found) and found.is_clear_at(passage.start) {
        found_again.is_clear_at(passage.start)
      }
    } by {
      reading.earlier_lines_read_alike(syntax, text, found, marked, found_again, passage.start, 0)
    }

    bodies = round_trip.bodies(syntax.line_markers[0], marked, grown.start, grown.end)
    round_trip.bodies_are_set_off(syntax, is_padded, text, changes, bodies)
    round_trip.marked_lines_are_read(syntax, is_padded, marked, found_again, grown.start, grown.end)
    uncommenting_unmarks(syntax, is_padded, commented, grown, text, changes)
  }
}

proof fn uncommenting_unmarks(
  syntax: Syntax,
  is_padded: Bool,
  commented: Edit,
  passage: Span,
  original: Str,
  changes: [Splice],
) {
  spec marked = commented.text

  require syntax.line_markers.size > 0, 0 <= passage.start <= min(original.size, marked.size)

  spec marker = syntax.line_markers[0]
  spec bodies = round_trip.bodies(marker, marked, passage.start, passage.end)
  spec is_sure = round_trip.is_sure_to_come_off(syntax, original, changes, is_padded)

  require commented.selection.fits(marked),
    selections.stands_for(commented.selection, marked, passage)
  require not commented.selection.is_blank(marked)
  require marked.bytes[..passage.start] == original.bytes[..passage.start]
  require round_trip.unmarked(
    line_comments.lead(marker, is_padded),
    marked,
    passage.start,
    passage.end,
  ) == original.bytes[passage.start..]
  require line_comments.follow_common_indent(original, changes),
    round_trip.are_bodies_for(original, changes, is_padded, bodies)
  require round_trip.are_comments_of(
    marker,
    is_padded,
    marked,
    tokens.find(syntax, marked).all,
    passage.start,
    passage.end,
  )

  claim if is_sure and restores(syntax, commented, original) returns is_restored { is_restored }
  claim if cuts_block(syntax, commented.text, commented.selection) returns cuts { not cuts }

  Span { start, end } = passage
  if tokens.find(syntax, marked) returns found
      and selections.span_of(marked, commented.selection) returns span
      and found.overlapping(span) returns comments {
    prove every each in comments {
      passage.has(each.span.start) and line_comments.comes_off_plainly(marked, each, is_padded)
    }

    prove reading.is_all_comments(found, marked, commented.selection)
    if is_sure and switching.switch_on(syntax, marked, comments) returns removals {
      round_trip.comments_have_the_bodies(syntax, is_padded, marked, comments, start, end)
      round_trip.padding_is_recognized(
        syntax, is_padded, original, changes, marked, comments, bodies,
      )
      round_trip.removals_unmark(syntax, is_padded, marked, comments, removals, start, end)
      splices.applies_in_two_parts(marked, spans.all_of(marked), start, [], removals)
      prove splices.applied(marked, removals) == original
    }
  }
}
