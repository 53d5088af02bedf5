// Adding and removing line markers.

import ./lines { Span }
import ./splices { Splice }
import ./tokens { Token }

// Marks each nonblank line of a passage of whole lines. The markers all go in the column of the
// least indented one.
pub fn write(
  marker: Str,
  text: Str,
  passage: Span,
  marks_empty_lines: Bool = false,
) -> List<Splice> {
  proved require passage.fits(text)

  claim splices.are_within(text, passage, result)

  rows = lines.split(text, passage)
  indent = lines.common_indent(text, rows)
  var changes = List<Splice>()
  for i, row in rows {
    invariant splices.are_within(text, passage, changes)
    invariant every splice in changes { i > 0 and splice.span.end <= rows[i - 1].end }

    if not lines.is_blank(row.of(text)) {
      changes.push(splices.insert(row.start + indent.size, "{marker} "))
    } else if marks_empty_lines and row.is_empty() {
      changes.push(splices.insert(row.start, "{indent}{marker}"))
    }
  }

  changes
}

// Removes one marker from each comment. The space after it goes too, unless some comment has none,
// since taking it from only the others would change how the lines are indented.
pub fn remove(text: Str, comments: [Token]) -> List<Splice> {
  proved require every comment in comments { comment.fits(text) }

  claim result.size == comments.size
  claim every i, splice in result {
    splice.span.fits(text)
      and not splice.span.is_empty()
      and comments[i].reach(text).covers(splice.span)
  }

  is_padded = comments.all(comment => {
    body = comment.body(text)
    body.is_empty() or body[0].is_space()
  })

  comments.map(comment => {
    body = comment.body(text)
    start = comment.span.start
    marker_end = start + comment.opener_size
    if body.is_empty() and lines.indent_before(text, start) is some(indent) {
      splices.remove(start - indent.size, marker_end)
    } else {
      splices.remove(start, marker_end + if is_padded and body.starts_with(" ") { 1 } else { 0 })
    }
  })
}
