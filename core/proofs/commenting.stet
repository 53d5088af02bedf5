part of commenting

// `split` makes no difference unless the selection has some of a block, but not all.
pub proof fn split_needs_a_cut_block(syntax: Syntax, text: Str, selection: Selection) {
  claim if not cuts_block(syntax, text, selection)
      and (uncomment(syntax, text, selection) succeeds) {
    (uncomment(syntax, text, selection, split: true) succeeds)
      and uncomment(syntax, text, selection, split: true) == uncomment(syntax, text, selection)
  }
}

proof fn no_token_is_in_byte_order_mark(syntax: Syntax, text: Str, found: Tokens) {
  require round_trip.has_plain_marker(syntax),
    reading.is_found_in(syntax, text, found),
    found.unclosed is none

  claim every token in found.all { lines.first_start(text) <= token.span.start }
}

proof fn markers_are_undone(
  syntax: Syntax,
  text: Str,
  found: Tokens,
  selection: Selection,
  passage: Span,
  changes: [Splice],
  commented: Edit,
) {
  require round_trip.has_plain_marker(syntax), reading.is_found_in(syntax, text, found)
  require passage.is_whole_lines(text), found.is_clear_at(passage.start)
  require not lines.has_break_at(text, passage.start)
  require selection.fits(text),
    selections.is_in(selection, text, passage),
    splices.are_within(text, passage, changes)
  require line_comments.marks_each_line(syntax.line_markers[0], text, passage, changes)
  require commented == selections.change(text, selection, passage, changes)

  claim selections.is_followed(text, selection, commented)
  claim not commented.selection.is_blank(commented.text)
  claim if restores(syntax, commented, text) returns is_restored { is_restored }
  claim if cuts_block(syntax, commented.text, commented.selection) returns cuts { not cuts }

  marked = commented.text
  round_trip.marking_can_be_undone(syntax, text, passage, changes, marked)
  grown = selections.grown(text, passage, marked)
  prove not commented.selection.is_blank(marked)
  if tokens.find(syntax, marked) returns found_again {
    reading.earlier_lines_read_alike(syntax, text, found, marked, found_again, passage.start, 0)
    round_trip.marked_lines_are_read(syntax, marked, found_again, grown.start, grown.end)
    uncommenting_unmarks(syntax, commented, grown, text)
  }
}

proof fn uncommenting_unmarks(syntax: Syntax, commented: Edit, passage: Span, original: Str) {
  spec marked = commented.text

  require syntax.line_markers.size > 0, 0 <= passage.start <= min(original.size, marked.size)
  require commented.selection.fits(marked),
    selections.stands_for(commented.selection, marked, passage)
  require not commented.selection.is_blank(marked)
  require marked.bytes[..passage.start] == original.bytes[..passage.start]
  require round_trip.unmarked(syntax.line_markers[0], marked, passage.start, passage.end)
    == original.bytes[passage.start..]
  require round_trip.are_comments_of(
    syntax.line_markers[0],
    marked,
    tokens.find(syntax, marked).all,
    passage.start,
    passage.end,
  )

  claim if restores(syntax, commented, original) returns is_restored { is_restored }
  claim if cuts_block(syntax, commented.text, commented.selection) returns cuts { not cuts }

  if tokens.find(syntax, marked) returns found
      and selections.span_of(marked, commented.selection) returns span
      and found.overlapping(span) returns comments {
    prove every each in comments { passage.has(each.span.start) and each.is_padded_line(marked) }
    prove reading.is_all_comments(found, marked, commented.selection)
    if passages.switch_on(syntax, marked, comments) returns removals {
      round_trip.removals_unmark(syntax, marked, comments, removals, passage.start, passage.end)
      splices.applies_in_two_parts(marked, lines.all_of(marked), passage.start, [], removals)
      prove splices.applied(marked, removals) == original
    }
  }
}
