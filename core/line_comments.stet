// Adding and removing line markers.

import ./lines { Span }
import ./splices { Splice }
import ./syntaxes { Syntax }
import ./tokens { Token }

// Marks each nonblank line of a passage of whole lines. The markers all go in the column of the
// least indented one.
pub fn write(
  marker: Str,
  text: Str,
  passage: Span,
  marks_empty_lines: Bool = false,
) -> List<Splice> {
  proved require passage.fits(text)
  require passage.belongs_to(text)

  claim splices.are_within(text, passage, result)
  claim marks_empty_lines or marks_each_line(lead(marker, true), text, passage, result)
  claim marks_empty_lines or follow_common_indent(text, result)

  rows = lines.split(text, passage)
  indent = lines.common_indent(text, rows)
  var changes = List<Splice>()
  for i, row in rows {
    invariant splices.are_within(text, passage, changes)
    invariant every splice in changes { i > 0 and splice.span.end <= rows[i - 1].end }
    invariant marks_empty_lines
      or i == 0
      or marks_each_line(
        lead(marker, true),
        text,
        Span { ..passage, end: rows[i - 1].end },
        changes,
      )

    if not lines.is_blank(row.of(text)) {
      changes.push(splices.insert(row.start + indent.size, "{marker} "))
    } else if marks_empty_lines and row.is_empty() {
      changes.push(splices.insert(row.start, "{indent}{marker}"))
    }
  }

  prove if not marks_empty_lines { follow_common_indent(text, changes) } by {
    column_is_common(text, rows, indent, changes)
  }

  changes
}

// There's a change in this column of each nonblank row, and no other.
spec fn are_in_column(text: Str, rows: [Span], column: Int, changes: [Splice]) -> Bool {
  (every splice in changes {
    any row in rows {
      row.has_ink(text) and splice.span.start == row.start + column
    }
  })
    and every row in rows {
      not row.has_ink(text) or any splice in changes { splice.span.start == row.start + column }
    }
}

// Each change has ink after it on its line, and those lines share no further indentation.
pub spec fn follow_common_indent(text: Str, changes: [Splice]) -> Bool {
  (every splice in changes {
    not lines.all_blank(lines.rest_of_line(text, splice.span.start))
  })
    and (changes.size == 0 or any one in changes {
      any other in changes { lines.share_no_blank(text, one.span.start, other.span.start) }
    })
}

proof fn column_is_common(text: Str, rows: [Span], indent: Str, changes: [Splice]) {
  require lines.all_blank(indent), are_in_column(text, rows, indent.size, changes)
  require every row in rows {
    lines.is_one_line(text, row) and lines.is_indented_by(text, row, indent)
  }

  require (every row in rows { not row.has_ink(text) }) or lines.part_ways(text, rows, indent.size)

  claim follow_common_indent(text, changes)
}

// The same markers in the same places, with no space after them.
pub fn tighten(marker: Str, padded: [Splice]) -> List<Splice> {
  claim is_tightened(marker, padded, result)

  padded.map(splice => Splice { span: splice.span, text: marker })
}

pub spec fn is_tightened(marker: Str, padded: [Splice], tight: [Splice]) -> Bool {
  tight.size == padded.size
    and every i in 0..tight.size { tight[i].span == padded[i].span and tight[i].text == marker }
}

// What's put on each line: the marker, and any space after it.
pub spec fn lead(marker: [u8], is_padded: Bool) -> [u8] { marker + padding(is_padded) }

pub spec fn padding(is_padded: Bool) -> [u8] {
  if is_padded { [' '] } else { [] }
}

pub spec fn add_padding(changes: [Splice]) -> Bool { changes.first()?.text.bytes.last() == ' ' }

// The changes only insert the mark, at most once on a line, and before all its ink.
pub spec fn marks_each_line(mark: [u8], text: Str, passage: Span, changes: [Splice]) -> Bool {
  (every splice in changes { splice.span.is_empty() and splice.text == mark })
    and (every i in 1..changes.size {
      lines.has_break_in(text, changes[i - 1].span.start, changes[i].span.start)
    })
    and every at in passage.start..passage.end {
      not lines.has_ink_at(text, at) or any splice in changes {
        splice.span.start <= at and not lines.has_break_in(text, splice.span.start, at)
      }
    }
}

// Whether each line marker is followed by a space, or by nothing. If one isn't, the others keep
// their spaces, since taking them would change how the lines are indented.
// allow(slow-guard): it goes through the comments anyway.
pub fn are_padded(text: Str, comments: [Token]) -> Bool {
  proved require every comment in comments { comment.fits(text) }
  require comments.all(comment => comment.belongs_to(text))

  claim if tokens.are_padded_lines(text, comments) { result }

  comments.all(comment => {
    body = comment.body(text)
    comment.kind != :line or body.is_empty() or body[0].is_space()
  })
}

// The same where markers may be tight, so that a space after one may be indentation. It's padding
// only if every comment that says something has it, and one is indented no further.
pub fn are_clearly_padded(syntax: Syntax, text: Str, comments: [Token]) -> Bool {
  proved require every comment in comments { comment.fits(text) }

  claim result == have_clear_padding(syntax, text, comments)

  said = nonblank_bodies(text, comments)
  if not said.all(body => body[0] == ' ') { return false }
  if said.any(body => not body[1].is_space()) { return true }

  // Lines that mix their indentation may have no least indented one. If they could need padded
  // markers, those have to come off too.
  said.any(body => body[1] != said[0][1]) and can_run_into_indent(syntax)
}

pub spec fn have_clear_padding(syntax: Syntax, text: Str, comments: [Token]) -> Bool {
  (every each in comments {
    not says_something(text, each) or each.body_in(text)[0] == ' '
  })
    and ((any each in comments {
      says_something(text, each) and lines.has_ink_at(each.body_in(text), 1)
    })
      or (may_run_into_indent(syntax) and any one in comments {
        any other in comments {
          says_something(text, one)
            and says_something(text, other)
            and one.body_in(text).get(1) != other.body_in(text).get(1)
        }
      }))
}

fn nonblank_bodies(text: Str, comments: [Token]) -> List<Str> {
  proved require every comment in comments { comment.fits(text) }

  claim every body in result {
    any each in comments { says_something(text, each) and body == each.body_in(text) }
  }

  claim every each in comments {
    not says_something(text, each) or any body in result { body == each.body_in(text) }
  }

  var said = List<Str>()
  for comment in comments {
    body = comment.body(text)
    if comment.kind == :line and not lines.is_blank(body) { said.push(body) }
  }

  said
}

pub spec fn says_something(text: Str, comment: Token) -> Bool {
  comment.kind == :line and not lines.all_blank(comment.body_in(text))
}

// Whether the end of a tight marker and the indentation after it could be part of a declared mark.
fn can_run_into_indent(syntax: Syntax) -> Bool {
  claim result == may_run_into_indent(syntax)

  marker = syntax.line_markers.first() else return false
  last = marker[marker.size - 1]
  syntax.line_markers.any(mark => has_blank_after(mark, last))
    or syntax.blocks.any(
      block => has_blank_after(block.open, last) or has_blank_after(block.close, last)
    )
    or syntax.quotes.any(quote => has_blank_after(quote.mark, last))
}

pub spec fn may_run_into_indent(syntax: Syntax) -> Bool {
  opaque

  last = syntax.line_markers.first()?.bytes.last() else return false
  (any mark in syntax.line_markers { is_blank_after(mark, last) })
    or (any block in syntax.blocks {
      is_blank_after(block.open, last) or is_blank_after(block.close, last)
    })
    or any quote in syntax.quotes { is_blank_after(quote.mark, last) }
}

pub spec fn is_blank_after(mark: [u8], byte: u8) -> Bool {
  any at in 1..mark.size { mark[at - 1] == byte and mark[at].is_space() }
}

fn has_blank_after(mark: Str, byte: u8) -> Bool {
  claim result == is_blank_after(mark, byte)

  for at in 1..mark.size {
    if mark[at - 1] == byte and mark[at].is_space() { return true }
  }

  false
}

// Removes a comment's marker, and the space after it if the markers are padded.
pub fn remove(text: Str, comment: Token, is_padded: Bool) -> Splice {
  proved require comment.fits(text)
  require comment.belongs_to(text)

  claim result.span.fits(text) and comment.reach(text).covers(result.span)
  claim if comes_off_plainly(text, comment, is_padded) { unmarks(result, comment, is_padded) }

  body = comment.body(text)
  start = comment.span.start
  marker_end = start + comment.opener_size
  if body.is_empty() and lines.indent_before(text, start) is some(indent) {
    splices.remove(start - indent.size, marker_end)
  } else {
    splices.remove(start, marker_end + if is_padded and body.starts_with(" ") { 1 } else { 0 })
  }
}

pub spec fn comes_off_plainly(text: Str, comment: Token, is_padded: Bool) -> Bool {
  comment.is_set_off(text) and (not is_padded or comment.is_padded_line(text))
}

pub spec fn come_off_plainly(text: Str, comments: [Token], is_padded: Bool) -> Bool {
  every comment in comments { comes_off_plainly(text, comment, is_padded) }
}

// The changes remove the marker and any padding from each comment, and do nothing else.
pub spec fn unmark_all(changes: [Splice], comments: [Token], is_padded: Bool) -> Bool {
  (every splice in changes {
    any comment in comments { unmarks(splice, comment, is_padded) }
  })
    and every comment in comments {
      any splice in changes { unmarks(splice, comment, is_padded) }
    }
}

pub spec fn unmarks(splice: Splice, comment: Token, is_padded: Bool) -> Bool {
  splice.text.size == 0
    and splice.span.start == comment.span.start
    and splice.span.end == comment.span.start + comment.opener_size + if is_padded { 1 } else { 0 }
}
