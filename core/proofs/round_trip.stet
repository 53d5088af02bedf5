// Why line markers can always be taken off again. None of this runs.

import ../line_comments { lead, marks_each_line, space_if, unmark_all }
import ../lines { line_end, rest_of_line }
import ../padding { may_run_into_indent }
import ../spans { Span }
import ../splices { Splice, applied_between }
import ../syntaxes { Syntax, is_mark }
import ../tokens { Token, Tokens }
import ./reading { is_found_in }

// No opener begins with a byte order mark, and no opener or empty comment begins with the first
// line marker and a space.
pub spec fn has_plain_marker(syntax: Syntax) -> Bool {
  syntax.line_markers.size > 0
    and not reading.has_opener_that_begins(syntax, syntax.line_markers[0].bytes + [' '])
    and not reading.has_opener_that_begins(syntax, "\u{feff}")
    and every block in syntax.blocks {
      not appears_at(block.open.bytes + block.close, syntax.line_markers[0].bytes + [' '], 0)
    }
}

// Each marker goes before more indentation, and can't run into it.
pub spec fn needs_no_padding(syntax: Syntax, text: Str, changes: [Splice]) -> Bool {
  not may_run_into_indent(syntax)
    and every splice in changes { not lines.has_ink_at(text, splice.span.start) }
}

// The text from `at` on, without the mark that begins each nonblank line before `end`. It's none if
// such a line lacks it.
pub spec fn unmarked(mark: [u8], text: [u8], at: Int, end: Int) -> [u8]? {
  decreases end - at

  claim if result is some(rest) and rest.size != text.size - at {
    any ink in at..end { lines.has_ink_at(text, ink) }
  }

  if not 0 <= at <= end <= text.size or mark.size == 0 { return none }
  if at == end { return text[at..] }
  if text[at].is_space() { return [text[at]] + (try unmarked(mark, text, at + 1, end)) }

  if not appears_at(text, mark, at) { return none }
  words = at + mark.size
  text[words..line_end(text, words)] + (try unmarked(mark, text, line_end(text, words), end))
}

// What follows the marker on each of those lines.
pub spec fn bodies(marker: [u8], text: [u8], at: Int, end: Int) -> [[u8]] {
  decreases end - at

  if not 0 <= at < end <= text.size or marker.size == 0 { return [] }
  if text[at].is_space() { return bodies(marker, text, at + 1, end) }
  inside = at + marker.size
  if inside > text.size { return [] }
  [rest_of_line(text, inside)] + bodies(marker, text, line_end(text, inside), end)
}

// Each is the rest of a line that the changes mark, after any padding.
pub spec fn are_bodies_for(text: Str, changes: [Splice], is_padded: Bool, all: [[u8]]) -> Bool {
  all.size == changes.size and every i in 0..all.size {
    all[i] == space_if(is_padded) + rest_of_line(text, changes[i].span.start)
  }
}

pub spec fn are_bodies_of(marked: Str, comments: [Token], all: [[u8]]) -> Bool {
  all.size == comments.size and every i in 0..all.size { all[i] == comments[i].body_in(marked) }
}

// No body can make its marker part of something longer.
pub spec fn are_set_off(syntax: Syntax, is_padded: Bool, all: [[u8]]) -> Bool {
  (is_padded or not may_run_into_indent(syntax)) and every body in all {
    body.size > 0 and body[0].is_space() and (not is_padded or body[0] == ' ')
  }
}

// What marking a passage of whole lines makes of a text.
pub proof fn marking_can_be_undone(
  syntax: Syntax,
  is_padded: Bool,
  text: Str,
  passage: Span,
  changes: [Splice],
  marked: Str,
) {
  require has_plain_marker(syntax), passage.is_whole_lines(text), passage.has_ink(text)
  require not lines.has_break_at(text, passage.start)
  require splices.are_within(text, passage, changes), marked == splices.applied(text, changes)
  require marks_each_line(lead(syntax.line_markers[0], is_padded), text, passage, changes)

  spec marker = syntax.line_markers[0]
  spec end = passage.end + marked.size - text.size

  claim unmarked(lead(marker, is_padded), marked, passage.start, end) == text.bytes[passage.start..]
  claim are_bodies_for(text, changes, is_padded, bodies(marker, marked, passage.start, end))
  claim marked.size > text.size and lines.first_start(marked) == lines.first_start(text)
  claim reading.share_lines(syntax, text, marked, passage.start)

  splices.applies_in_two_parts(text, spans.all_of(text), passage.start, [], changes)
  rest_is_unmarked(marker, is_padded, text, passage, changes, marked, passage.start)
  if passage.start == 0 {
    prove marked[0].is_space() or appears_at(marked, marker, 0)
    utf8_match(marked, marker, 0)
    prove not appears_at(marker, "\u{feff}", 0) and lines.first_start(marked) == 0
  }
}

// `at` is where the rest of the passage starts in the marked text.
proof fn rest_is_unmarked(
  marker: Str,
  is_padded: Bool,
  text: Str,
  rest: Span,
  changes: [Splice],
  marked: Str,
  at: Int,
) {
  spec mark = lead(marker, is_padded)
  spec end = rest.end + marked.size - text.size

  require is_mark(marker),
    rest.fits(text),
    lines.is_line_end(text, rest.end),
    0 <= at <= marked.size
  require splices.are_within(text, rest, changes), marks_each_line(mark, text, rest, changes)
  require marked.bytes[at..] == applied_between(text, rest.start, text.size, changes)
  decreases marked.size - at

  claim unmarked(mark, marked, at, end) == text.bytes[rest.start..]
  claim marked.size - at >= text.size - rest.start + changes.size
  claim are_bodies_for(text, changes, is_padded, bodies(marker, marked, at, end))

  all = Span { ..rest, end: text.size }
  if changes.size > 0 and changes[0].span.start == rest.start {
    next = line_end(text, rest.start)
    words = text.bytes[rest.start..next]
    splices.applies_in_two_parts(text, all, next, changes[..1], changes[1..])
    later = applied_between(text, next, text.size, changes[1..])
    prove lines.is_line_end(later, 0) by {
      if next < text.size {
        splices.applies_in_two_parts(text, Span { ..all, start: next }, next + 1, [], changes[1..])
      }
    }

    after = at + mark.size + words.size
    line_is_unmarked(marker, is_padded, words, later, marked, at)
    rest_is_unmarked(
      marker,
      is_padded,
      text,
      Span { ..rest, start: next },
      changes[1..],
      marked,
      after,
    )
  } else if not rest.is_empty() {
    splices.applies_in_two_parts(text, all, rest.start + 1, [], changes)
    rest_is_unmarked(
      marker,
      is_padded,
      text,
      Span { ..rest, start: rest.start + 1 },
      changes,
      marked,
      at + 1,
    )
  }
}

proof fn line_is_unmarked(
  marker: [u8],
  is_padded: Bool,
  words: [u8],
  later: [u8],
  marked: [u8],
  at: Int,
) {
  spec mark = lead(marker, is_padded)

  require 0 <= at <= marked.size, marked[at..] == mark + words + later
  require lines.is_line_end(later, 0), every byte in words { not lines.is_break(byte) }

  spec start = at + mark.size
  spec end = start + words.size

  claim appears_at(marked, mark, at) and line_end(marked, start) == end
  claim marked[start..end] == words and marked[end..] == later
  claim line_end(marked, at + marker.size) == end
    and rest_of_line(marked, at + marker.size) == space_if(is_padded) + words
}

// From a place that the reading reaches, all the ink of marked lines is in line comments.
pub proof fn marked_lines_are_read(
  syntax: Syntax,
  is_padded: Bool,
  marked: Str,
  found: Tokens,
  at: Int,
  end: Int,
) {
  require has_plain_marker(syntax), is_found_in(syntax, marked, found), found.is_clear_at(at)
  require not reading.splits_word(marked, at)
  require unmarked(lead(syntax.line_markers[0], is_padded), marked, at, end) is not none
  require are_set_off(syntax, is_padded, bodies(syntax.line_markers[0], marked, at, end))
  decreases end - at

  claim are_comments_of(syntax.line_markers[0], is_padded, marked, found.all, at, end)

  if at == end { return }
  reading.reading_goes_on(syntax, marked, found, at)
  if marked[at].is_space() {
    if reading.opener_size(syntax, marked, at) > 0 {
      reading.opener_is_a_mark(syntax, marked, at, [])
    }

    marked_lines_are_read(syntax, is_padded, marked, found, at + 1, end)
  } else {
    inside = at + syntax.line_markers[0].size
    first_line_is_marked(syntax.line_markers[0], is_padded, marked, at, end)
    marker_is_read(syntax, marked, at)
    marked_lines_are_read(syntax, is_padded, marked, found, line_end(marked, inside), end)
  }
}

proof fn first_line_is_marked(marker: [u8], is_padded: Bool, marked: Str, at: Int, end: Int) {
  spec mark = lead(marker, is_padded)
  spec next = line_end(marked, at + marker.size)

  require marker.size > 0,
    at < end,
    lines.has_ink_at(marked, at),
    unmarked(mark, marked, at, end) is not none

  claim appears_at(marked, marker, at) and line_end(marked, at + mark.size) == next
  claim unmarked(mark, marked, next, end) is not none and at < next <= end
  claim bodies(marker, marked, at, end)
    == [rest_of_line(marked, at + marker.size)] + bodies(marker, marked, next, end)
}

// The tokens cover all the ink between two places, and those that are there have our marker.
pub spec fn are_comments_of(
  marker: Str,
  is_padded: Bool,
  marked: Str,
  all: [Token],
  start: Int,
  end: Int,
) -> Bool {
  (every token in all {
    token.span.end <= start
      or token.span.start >= end
      or (start <= token.span.start
        and token.opener_size == marker.size
        and line_comments.comes_off_plainly(marked, token, is_padded))
  })
    and every at in start..end {
      not lines.has_ink_at(marked, at) or any token in all { token.span.has(at) }
    }
}

proof fn marker_is_read(syntax: Syntax, marked: Str, at: Int) {
  require has_plain_marker(syntax), not reading.splits_word(marked, at)

  spec marker = syntax.line_markers[0]
  spec inside = at + marker.size

  require appears_at(marked, marker, at), lines.are_spaces(marked, inside, inside + 1)
  require marked[inside] == ' ' or not may_run_into_indent(syntax)

  claim reading.opener_size(syntax, marked, at) == marker.size
  claim reading.kind_at(syntax, marked, at) == :line
  claim reading.token_end(syntax, marked, at) == line_end(marked, inside)

  // The marker is an opener here, and any longer one would begin with it and that blank.
  nothing_begins_with_blank(syntax, marked[inside])
  prove marked.bytes[at..at + marker.size] == marker
    and reading.is_opener(syntax, marked, at, marker.size)
}

proof fn nothing_begins_with_blank(syntax: Syntax, blank: u8) {
  require has_plain_marker(syntax),
    blank.is_space(),
    blank == ' ' or not may_run_into_indent(syntax)

  spec start = syntax.line_markers[0].bytes + [blank]

  claim not reading.has_opener_that_begins(syntax, start)
  claim every block in syntax.blocks { not appears_at(block.open.bytes + block.close, start, 0) }
}

// Removing those comments' markers gives the unmarked text.
pub proof fn removals_unmark(
  syntax: Syntax,
  is_padded: Bool,
  marked: Str,
  comments: [Token],
  removals: [Splice],
  at: Int,
  end: Int,
) {
  require are_marked_lines(syntax, is_padded, marked, comments, at, end)
  require unmark_all(removals, comments, is_padded),
    splices.are_within(marked, spans.all_of(marked), removals)
  decreases end - at

  claim unmarked(lead(syntax.line_markers[0], is_padded), marked, at, end)
    == applied_between(marked, at, marked.size, removals)

  if at == end { return }
  all = Span { start: at, end: marked.size }
  comments_go_on(syntax, is_padded, marked, comments, at, end)
  if marked[at].is_space() {
    splices.applies_in_two_parts(marked, all, at + 1, [], removals)
    removals_unmark(syntax, is_padded, marked, comments, removals, at + 1, end)
  } else {
    next = comments[0].span.end
    first_line_is_marked(syntax.line_markers[0], is_padded, marked, at, end)
    removals_keep_in_step(is_padded, marked, comments, removals)
    splices.applies_in_two_parts(marked, all, next, removals[..1], removals[1..])
    removals_unmark(syntax, is_padded, marked, comments[1..], removals[1..], next, end)
  }
}

// The comments are those of the marked lines between two places, and no others.
pub spec fn are_marked_lines(
  syntax: Syntax,
  is_padded: Bool,
  marked: Str,
  comments: [Token],
  at: Int,
  end: Int,
) -> Bool {
  syntax.line_markers.size > 0
    and unmarked(lead(syntax.line_markers[0], is_padded), marked, at, end) is not none
    and tokens.are_in(syntax, marked, comments)
    and (every each in comments { at <= each.span.start < end })
    and are_comments_of(syntax.line_markers[0], is_padded, marked, comments, at, end)
}

proof fn comments_go_on(
  syntax: Syntax,
  is_padded: Bool,
  marked: Str,
  comments: [Token],
  at: Int,
  end: Int,
) {
  require are_marked_lines(syntax, is_padded, marked, comments, at, end), at != end

  spec next = line_end(marked, at + syntax.line_markers[0].size)

  claim if lines.has_ink_at(marked, at) {
    comments.size > 0
      and comments[0].span.start == at
      and comments[0].span.end == next
      and are_marked_lines(syntax, is_padded, marked, comments[1..], next, end)
  } else {
    are_marked_lines(syntax, is_padded, marked, comments, at + 1, end)
  }
}

pub proof fn comments_have_the_bodies(
  syntax: Syntax,
  is_padded: Bool,
  marked: Str,
  comments: [Token],
  at: Int,
  end: Int,
) {
  require are_marked_lines(syntax, is_padded, marked, comments, at, end)
  decreases end - at

  claim are_bodies_of(marked, comments, bodies(syntax.line_markers[0], marked, at, end))

  if at == end { return }
  if marked[at].is_space() {
    comments_have_the_bodies(syntax, is_padded, marked, comments, at + 1, end)
  } else {
    comments_have_the_bodies(syntax, is_padded, marked, comments[1..], comments[0].span.end, end)
  }
}

// The spelling that uncommenting is sure to recognize. It may recognize the other too.
pub spec fn is_sure_to_come_off(
  syntax: Syntax,
  text: Str,
  changes: [Splice],
  is_padded: Bool,
) -> Bool {
  is_padded != (syntax.tight_markers and needs_no_padding(syntax, text, changes))
}

pub proof fn bodies_are_set_off(
  syntax: Syntax,
  is_padded: Bool,
  text: Str,
  changes: [Splice],
  all: [[u8]],
) {
  require line_comments.follow_common_indent(text, changes),
    are_bodies_for(text, changes, is_padded, all)
  require is_padded or needs_no_padding(syntax, text, changes)

  claim are_set_off(syntax, is_padded, all)
}

pub proof fn padding_is_recognized(
  syntax: Syntax,
  is_padded: Bool,
  text: Str,
  changes: [Splice],
  marked: Str,
  comments: [Token],
  all: [[u8]],
) {
  require line_comments.follow_common_indent(text, changes),
    is_sure_to_come_off(syntax, text, changes, is_padded)
  require are_bodies_for(text, changes, is_padded, all), are_bodies_of(marked, comments, all)
  require comments.size > 0, every each in comments { each.kind == :line }

  claim padding.takes_space(syntax, marked, comments) == is_padded
}

proof fn removals_keep_in_step(
  is_padded: Bool,
  marked: Str,
  comments: [Token],
  removals: [Splice],
) {
  require comments.size > 0,
    tokens.are_apart(comments),
    every each in comments { each.opener_size > 0 }
  require unmark_all(removals, comments, is_padded),
    splices.are_within(marked, spans.all_of(marked), removals)

  claim removals.size > 0 and line_comments.unmarks(removals[0], comments[0], is_padded)
  claim unmark_all(removals[1..], comments[1..], is_padded)
}
