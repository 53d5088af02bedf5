// Adding and removing line markers.

import ./lines
import ./padding
import ./spans { Span }
import ./splices { Splice }
import ./syntaxes { Syntax }
import ./tokens { Token }

// Marks each nonblank line of a passage of whole lines. The markers all go in the column of the
// least indented one.
pub fn write(
  marker: Str,
  text: Str,
  passage: Span,
  marks_empty_lines: Bool = false,
) -> List<Splice> {
  proved require passage.fits(text)
  require passage.belongs_to(text)

  claim splices.are_within(text, passage, result)
  claim marks_empty_lines or marks_each_line(lead(marker, true), text, passage, result)
  claim marks_empty_lines or follow_common_indent(text, result)

  rows = lines.split(text, passage)
  indent = lines.common_indent(text, rows)
  var changes = List<Splice>()
  for i, row in rows {
    invariant splices.are_within(text, passage, changes)
    invariant every splice in changes { i > 0 and splice.span.end <= rows[i - 1].end }
    invariant marks_empty_lines
      or i == 0
      or marks_each_line(
        lead(marker, true),
        text,
        Span { ..passage, end: rows[i - 1].end },
        changes,
      )

    if not lines.is_blank(row.of(text)) {
      changes.push(splices.insert(row.start + indent.size, "{marker} "))
    } else if marks_empty_lines and row.is_empty() {
      changes.push(splices.insert(row.start, "{indent}{marker}"))
    }
  }

  prove if not marks_empty_lines { follow_common_indent(text, changes) } by {
    column_is_common(text, rows, indent, changes)
  }

  changes
}

// There's a change in this column of each nonblank row, and no other.
spec fn are_in_column(text: Str, rows: [Span], column: Int, changes: [Splice]) -> Bool {
  (every splice in changes {
    any row in rows {
      row.has_ink(text) and splice.span.start == row.start + column
    }
  })
    and every row in rows {
      not row.has_ink(text) or any splice in changes { splice.span.start == row.start + column }
    }
}

// Each change has ink after it on its line, and those lines share no further indentation.
pub spec fn follow_common_indent(text: Str, changes: [Splice]) -> Bool {
  (every splice in changes {
    not lines.all_blank(lines.rest_of_line(text, splice.span.start))
  })
    and (changes.size == 0 or any one in changes {
      any other in changes { lines.share_no_blank(text, one.span.start, other.span.start) }
    })
}

proof fn column_is_common(text: Str, rows: [Span], indent: Str, changes: [Splice]) {
  require lines.all_blank(indent), are_in_column(text, rows, indent.size, changes)
  require every row in rows {
    lines.is_one_line(text, row) and lines.is_indented_by(text, row, indent)
  }

  require (every row in rows { not row.has_ink(text) }) or lines.part_ways(text, rows, indent.size)

  claim follow_common_indent(text, changes)
}

// The same markers in the same places, with no space after them.
pub fn tighten(marker: Str, padded: [Splice]) -> List<Splice> {
  claim is_tightened(marker, padded, result)

  padded.map(splice => Splice { span: splice.span, text: marker })
}

pub spec fn is_tightened(marker: Str, padded: [Splice], tight: [Splice]) -> Bool {
  tight.size == padded.size
    and every i in 0..tight.size { tight[i].span == padded[i].span and tight[i].text == marker }
}

// What's put on each line: the marker, and any space after it.
pub spec fn lead(marker: [u8], is_padded: Bool) -> [u8] { marker + space_if(is_padded) }

pub spec fn space_if(is_padded: Bool) -> [u8] {
  if is_padded { [' '] } else { [] }
}

pub spec fn add_padding(changes: [Splice]) -> Bool { changes.first()?.text.bytes.last() == ' ' }

// The changes only insert the mark, at most once on a line, and before all its ink.
pub spec fn marks_each_line(mark: [u8], text: Str, passage: Span, changes: [Splice]) -> Bool {
  (every splice in changes { splice.span.is_empty() and splice.text == mark })
    and (every i in 1..changes.size {
      lines.has_break_in(text, changes[i - 1].span.start, changes[i].span.start)
    })
    and every at in passage.start..passage.end {
      not lines.has_ink_at(text, at) or any splice in changes {
        splice.span.start <= at and not lines.has_break_in(text, splice.span.start, at)
      }
    }
}

// Removes a comment's marker, and the space after it if the markers are padded.
pub fn remove(text: Str, comment: Token, is_padded: Bool) -> Splice {
  proved require comment.fits(text)
  require comment.belongs_to(text)

  claim result.span.fits(text) and comment.reach(text).covers(result.span)
  claim if comes_off_plainly(text, comment, is_padded) { unmarks(result, comment, is_padded) }

  body = comment.body(text)
  start = comment.span.start
  marker_end = start + comment.opener_size
  if body.is_empty() and lines.indent_before(text, start) is some(indent) {
    splices.remove(start - indent.size, marker_end)
  } else {
    splices.remove(start, marker_end + if is_padded and body.starts_with(" ") { 1 } else { 0 })
  }
}

pub spec fn comes_off_plainly(text: Str, comment: Token, is_padded: Bool) -> Bool {
  comment.is_set_off(text) and (not is_padded or comment.is_padded_line(text))
}

pub spec fn come_off_plainly(text: Str, comments: [Token], is_padded: Bool) -> Bool {
  every comment in comments { comes_off_plainly(text, comment, is_padded) }
}

// The changes remove the marker and any padding from each comment, and do nothing else.
pub spec fn unmark_all(changes: [Splice], comments: [Token], is_padded: Bool) -> Bool {
  (every splice in changes {
    any comment in comments { unmarks(splice, comment, is_padded) }
  })
    and every comment in comments {
      any splice in changes { unmarks(splice, comment, is_padded) }
    }
}

pub spec fn unmarks(splice: Splice, comment: Token, is_padded: Bool) -> Bool {
  splice.text.size == 0
    and splice.span.start == comment.span.start
    and splice.span.end == comment.span.start + comment.opener_size + if is_padded { 1 } else { 0 }
}
