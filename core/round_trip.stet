// Why line markers can always be taken off again. None of this runs.

import ./closing
import ./line_comments { marks_each_line, unmark_all }
import ./lines { Span, line_end }
import ./reading { is_found_in }
import ./splices { Splice, applied_between }
import ./syntaxes { Syntax, is_mark }
import ./tokens { Token, Tokens }

// No opener begins with a byte order mark, and no opener or empty comment begins with the first
// line marker and a space.
pub spec fn has_plain_marker(syntax: Syntax) -> Bool {
  syntax.line_markers.size > 0
    and not reading.has_opener_that_begins(syntax, syntax.line_markers[0].bytes + [' '])
    and not reading.has_opener_that_begins(syntax, "\u{feff}")
    and every block in syntax.blocks {
      not appears_at(block.open.bytes + block.close, syntax.line_markers[0].bytes + [' '], 0)
    }
}

// The text from `at` on, without the marker and space that begin each nonblank line before `end`.
// It's none if such a line lacks them.
pub spec fn unmarked(marker: [u8], text: [u8], at: Int, end: Int) -> [u8]? {
  decreases end - at

  claim if result is some(rest) and rest.size != text.size - at {
    any ink in at..end { lines.has_ink_at(text, ink) }
  }

  if not 0 <= at <= end <= text.size { return none }
  if at == end { return text[at..] }
  if text[at].is_space() {
    return [text[at]] + (try unmarked(marker, text, at + 1, end))
  }

  if not appears_at(text, marker + [' '], at) { return none }
  words = at + marker.size + 1
  text[words..line_end(text, words)] + (try unmarked(marker, text, line_end(text, words), end))
}

// What marking a passage of whole lines makes of a text.
pub proof fn marking_can_be_undone(
  syntax: Syntax,
  text: Str,
  passage: Span,
  changes: [Splice],
  marked: Str,
) {
  require has_plain_marker(syntax), passage.is_whole_lines(text), passage.has_ink(text)
  require not lines.has_break_at(text, passage.start)
  require splices.are_within(text, passage, changes), marked == splices.applied(text, changes)
  require marks_each_line(syntax.line_markers[0], text, passage, changes)

  spec marker = syntax.line_markers[0]
  spec end = passage.end + marked.size - text.size

  claim unmarked(marker, marked, passage.start, end) == text.bytes[passage.start..]
  claim marked.size > text.size and lines.first_start(marked) == lines.first_start(text)
  claim reading.share_lines(syntax, text, marked, passage.start)

  splices.applies_in_two_parts(text, lines.all_of(text), passage.start, [], changes)
  rest_is_unmarked(marker, text, passage, changes, marked, passage.start)
  if passage.start == 0 {
    prove marked[0].is_space() or appears_at(marked, marker, 0)
    utf8_match(marked, marker, 0)
    prove not appears_at(marker, "\u{feff}", 0) and lines.first_start(marked) == 0
  }
}

// `at` is where the rest of the passage starts in the marked text.
proof fn rest_is_unmarked(
  marker: Str,
  text: Str,
  rest: Span,
  changes: [Splice],
  marked: Str,
  at: Int,
) {
  require is_mark(marker),
    rest.fits(text),
    lines.is_line_end(text, rest.end),
    0 <= at <= marked.size
  require splices.are_within(text, rest, changes), marks_each_line(marker, text, rest, changes)
  require marked.bytes[at..] == applied_between(text, rest.start, text.size, changes)
  decreases marked.size - at

  claim unmarked(marker, marked, at, rest.end + marked.size - text.size) == text.bytes[rest.start..]
  claim marked.size - at >= text.size - rest.start + changes.size

  all = Span { ..rest, end: text.size }
  if changes.size > 0 and changes[0].span.start == rest.start {
    next = line_end(text, rest.start)
    words = text.bytes[rest.start..next]
    splices.applies_in_two_parts(text, all, next, changes[..1], changes[1..])
    later = applied_between(text, next, text.size, changes[1..])
    prove lines.is_line_end(later, 0) by {
      if next < text.size {
        splices.applies_in_two_parts(text, Span { ..all, start: next }, next + 1, [], changes[1..])
      }
    }

    after = at + marker.size + 1 + words.size
    line_is_unmarked(marker, words, later, marked, at)
    rest_is_unmarked(marker, text, Span { ..rest, start: next }, changes[1..], marked, after)
  } else if not rest.is_empty() {
    splices.applies_in_two_parts(text, all, rest.start + 1, [], changes)
    rest_is_unmarked(marker, text, Span { ..rest, start: rest.start + 1 }, changes, marked, at + 1)
  }
}

proof fn line_is_unmarked(marker: [u8], words: [u8], later: [u8], marked: [u8], at: Int) {
  require 0 <= at <= marked.size, marked[at..] == marker + [' '] + words + later
  require lines.is_line_end(later, 0), every byte in words { not lines.is_break(byte) }

  spec start = at + marker.size + 1
  spec end = start + words.size

  claim appears_at(marked, marker + [' '], at) and line_end(marked, start) == end
  claim marked[start..end] == words and marked[end..] == later
}

// From a place that the reading reaches, all the ink of marked lines is in padded line comments.
pub proof fn marked_lines_are_read(syntax: Syntax, marked: Str, found: Tokens, at: Int, end: Int) {
  require has_plain_marker(syntax), is_found_in(syntax, marked, found), found.is_clear_at(at)
  require not reading.splits_word(marked, at)
  require unmarked(syntax.line_markers[0], marked, at, end) is not none
  decreases end - at

  claim are_comments_of(syntax.line_markers[0], marked, found.all, at, end)

  if at == end { return }
  reading.reading_goes_on(syntax, marked, found, at)
  if marked[at].is_space() {
    if reading.opener_size(syntax, marked, at) > 0 {
      reading.opener_is_a_mark(syntax, marked, at, [])
    }

    marked_lines_are_read(syntax, marked, found, at + 1, end)
  } else {
    marker_is_read(syntax, marked, at)
    marked_lines_are_read(
      syntax,
      marked,
      found,
      line_end(marked, at + syntax.line_markers[0].size + 1),
      end,
    )
  }
}

// The tokens cover all the ink between two places, and those that are there have our marker.
pub spec fn are_comments_of(marker: Str, marked: Str, all: [Token], start: Int, end: Int) -> Bool {
  (every token in all {
    token.span.end <= start
      or token.span.start >= end
      or (start <= token.span.start
        and token.opener_size == marker.size
        and token.is_padded_line(marked))
  })
    and every at in start..end {
      not lines.has_ink_at(marked, at) or any token in all { token.span.has(at) }
    }
}

proof fn marker_is_read(syntax: Syntax, marked: Str, at: Int) {
  require has_plain_marker(syntax), appears_at(marked, syntax.line_markers[0].bytes + [' '], at)
  require not reading.splits_word(marked, at)

  spec marker = syntax.line_markers[0]

  claim reading.opener_size(syntax, marked, at) == marker.size
  claim reading.kind_at(syntax, marked, at) == :line
  claim reading.token_end(syntax, marked, at) == line_end(marked, at + marker.size + 1)

  // The marker is an opener here, and any longer one would begin with it and a space.
  prove marked.bytes[at..at + marker.size] == marker
    and reading.is_opener(syntax, marked, at, marker.size)
}

// Removing those comments' markers gives the unmarked text.
pub proof fn removals_unmark(
  syntax: Syntax,
  marked: Str,
  comments: [Token],
  removals: [Splice],
  at: Int,
  end: Int,
) {
  require syntax.line_markers.size > 0,
    unmarked(syntax.line_markers[0], marked, at, end) is not none
  require tokens.are_in(syntax, marked, comments),
    every each in comments { at <= each.span.start < end }
  require are_comments_of(syntax.line_markers[0], marked, comments, at, end)
  require unmark_all(removals, comments), splices.are_within(marked, lines.all_of(marked), removals)
  decreases end - at

  claim unmarked(syntax.line_markers[0], marked, at, end)
    == applied_between(marked, at, marked.size, removals)

  if at == end { return }
  all = Span { start: at, end: marked.size }
  if marked[at].is_space() {
    splices.applies_in_two_parts(marked, all, at + 1, [], removals)
    removals_unmark(syntax, marked, comments, removals, at + 1, end)
  } else {
    words = at + syntax.line_markers[0].size + 1
    next = line_end(marked, words)
    prove comments.size > 0 and comments[0].span.start == at and comments[0].span.end == next
    removals_keep_in_step(marked, comments, removals)
    splices.applies_in_two_parts(marked, all, next, removals[..1], removals[1..])
    removals_unmark(syntax, marked, comments[1..], removals[1..], next, end)
  }
}

proof fn removals_keep_in_step(marked: Str, comments: [Token], removals: [Splice]) {
  require comments.size > 0,
    tokens.are_apart(comments),
    every each in comments { each.opener_size > 0 }
  require unmark_all(removals, comments), splices.are_within(marked, lines.all_of(marked), removals)

  claim removals.size > 0 and line_comments.unmarks(removals[0], comments[0])
  claim unmark_all(removals[1..], comments[1..])
}
