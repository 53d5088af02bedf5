// Adding and removing line markers.

import ./lines { Span }
import ./splices { Splice }
import ./syntaxes { Syntax }
import ./tokens { Token }

// Marks each nonblank line of a passage of whole lines. The markers all go in the column of the
// least indented one.
pub fn write(
  marker: Str,
  text: Str,
  passage: Span,
  marks_empty_lines: Bool = false,
) -> List<Splice> {
  proved require passage.fits(text)
  require passage.belongs_to(text)

  claim splices.are_within(text, passage, result)
  claim marks_empty_lines or marks_each_line(marker, text, passage, result)

  rows = lines.split(text, passage)
  indent = lines.common_indent(text, rows)
  var changes = List<Splice>()
  for i, row in rows {
    invariant splices.are_within(text, passage, changes)
    invariant every splice in changes { i > 0 and splice.span.end <= rows[i - 1].end }
    invariant marks_empty_lines
      or i == 0
      or marks_each_line(marker, text, Span { ..passage, end: rows[i - 1].end }, changes)

    if not lines.is_blank(row.of(text)) {
      changes.push(splices.insert(row.start + indent.size, "{marker} "))
    } else if marks_empty_lines and row.is_empty() {
      changes.push(splices.insert(row.start, "{indent}{marker}"))
    }
  }

  changes
}

// The same markers in the same places, with no space after them.
pub fn tighten(marker: Str, padded: [Splice]) -> List<Splice> {
  padded.map(splice => Splice { span: splice.span, text: marker })
}

// The changes only insert the marker and a space, at most once on a line, and before all its ink.
pub spec fn marks_each_line(marker: Str, text: Str, passage: Span, changes: [Splice]) -> Bool {
  (every splice in changes {
    splice.span.is_empty() and splice.text == marker.bytes + [' ']
  })
    and (every i in 1..changes.size {
      lines.has_break_in(text, changes[i - 1].span.start, changes[i].span.start)
    })
    and every at in passage.start..passage.end {
      not lines.has_ink_at(text, at) or any splice in changes {
        splice.span.start <= at and not lines.has_break_in(text, splice.span.start, at)
      }
    }
}

// Whether each line marker is followed by a space, or by nothing. If one isn't, the others keep
// their spaces, since taking them would change how the lines are indented.
// allow(slow-guard): it goes through the comments anyway.
pub fn are_padded(text: Str, comments: [Token]) -> Bool {
  proved require every comment in comments { comment.fits(text) }
  require comments.all(comment => comment.belongs_to(text))

  claim if tokens.are_padded_lines(text, comments) { result }

  comments.all(comment => {
    body = comment.body(text)
    comment.kind != :line or body.is_empty() or body[0].is_space()
  })
}

// The same where markers may be tight, so that a space after one may be indentation. It's padding
// only if every comment that says something has it, and one is indented no further.
pub fn are_clearly_padded(syntax: Syntax, text: Str, comments: [Token]) -> Bool {
  proved require every comment in comments { comment.fits(text) }

  said = comments
    .filter(comment => comment.kind == :line and not lines.is_blank(comment.body(text)))
    .map(comment => comment.body(text))
  if not said.all(body => body[0] == ' ') { return false }
  if said.any(body => not body[1].is_space()) { return true }

  // Lines that mix their indentation may have no least indented one. If they could need padded
  // markers, those have to come off too.
  said.any(body => body[1] != said[0][1]) and can_run_into_indent(syntax)
}

// Whether the end of a tight marker and the indentation after it could be part of a declared mark.
fn can_run_into_indent(syntax: Syntax) -> Bool {
  marker = syntax.line_markers.first() else return false
  last = marker[marker.size - 1]
  syntax.line_markers.any(mark => has_blank_after(mark, last))
    or syntax.blocks.any(
      block => has_blank_after(block.open, last) or has_blank_after(block.close, last)
    )
    or syntax.quotes.any(quote => has_blank_after(quote.mark, last))
}

fn has_blank_after(mark: Str, byte: u8) -> Bool {
  for at in 1..mark.size {
    if mark[at - 1] == byte and mark[at].is_space() { return true }
  }

  false
}

// Removes a comment's marker, and the space after it if the markers are padded.
pub fn remove(text: Str, comment: Token, is_padded: Bool) -> Splice {
  proved require comment.fits(text)
  require comment.belongs_to(text)

  claim result.span.fits(text) and comment.reach(text).covers(result.span)
  claim if is_padded and comment.is_padded_line(text) { unmarks(result, comment) }

  body = comment.body(text)
  start = comment.span.start
  marker_end = start + comment.opener_size
  if body.is_empty() and lines.indent_before(text, start) is some(indent) {
    splices.remove(start - indent.size, marker_end)
  } else {
    splices.remove(start, marker_end + if is_padded and body.starts_with(" ") { 1 } else { 0 })
  }
}

// The changes remove the marker and one space from each comment, and do nothing else.
pub spec fn unmark_all(changes: [Splice], comments: [Token]) -> Bool {
  (every splice in changes {
    any comment in comments { unmarks(splice, comment) }
  })
    and every comment in comments {
      any splice in changes { unmarks(splice, comment) }
    }
}

pub spec fn unmarks(splice: Splice, comment: Token) -> Bool {
  splice.text.size == 0
    and splice.span.start == comment.span.start
    and splice.span.end == comment.span.start + comment.opener_size + 1
}
