// Adding and removing block delimiters.

import ./borders
import ./lines { Span }
import ./protection { protect, unprotect }
import ./splices { Splice }
import ./syntaxes { Block, Syntax }
import ./tokens

// Puts a passage in a block. If it's several whole lines, the delimiters get lines of their own.
pub fn write(syntax: Syntax, block: Block, text: Str, passage: Span) -> List<Splice> {
  proved require block.is_valid()
  require passage.fits(text)

  if lines.has_break(passage.of(text)) and lines.stands_alone(text, passage) {
    write_fenced(block, text, lines.around(text, passage))
  } else {
    write_inline(syntax, block, text, passage.trimmed(text))
  }
}

fn write_fenced(block: Block, text: Str, passage: Span) -> List<Splice> {
  proved require block.is_valid()

  indent = lines.common_indent(text, lines.split(text, passage))
  ending = lines.ending_near(text, passage.start)
  enclose(block, text, passage, "{indent}{block.open}{ending}", "{ending}{indent}{block.close}")
}

// If the opener needs a space before it, a second space after it records that one was added.
fn write_inline(syntax: Syntax, block: Block, text: Str, passage: Span) -> List<Splice> {
  proved require block.is_valid()

  needs_space = tokens.would_merge(syntax, text[..passage.start], block.open)
  opening = if needs_space { " {block.open}  " } else { "{block.open} " }
  enclose(block, text, passage, opening, " {block.close}")
}

fn enclose(block: Block, text: Str, passage: Span, opening: Str, closing: Str) -> List<Splice> {
  proved require block.is_valid()

  [
    splices.insert(passage.start, opening),
    splices.rewrite(text, passage, protect(block, passage.of(text))),
    splices.insert(passage.end, closing),
  ]
}

// Removes a comment's delimiters, along with their padding, their lines and any decoration.
pub fn remove(syntax: Syntax, block: Block, text: Str, comment: Span) -> List<Splice> {
  require comment.fits(text)
  require comment.of(text).starts_with(block.open), comment.of(text).ends_with(block.close)

  inside = Span { start: comment.start + block.open.size, end: comment.end - block.close.size }
  if lines.indent_before(text, comment.start) is some(indent)
      and lines.is_last_on_line(text, comment.end)
      and lines.has_break(inside.of(text)) {
    outer = Span { ..comment, start: comment.start - indent.size }

    // This is how write_fenced leaves a passage, so nothing in it may be taken for decoration.
    if between_fences(text, inside, indent) is some(body) {
      return unwrap(block, text, outer, body)
    }

    unframed = borders.unframe(block.open, indent, inside.of(text))
    return [Splice { span: outer, text: unprotect(block, unframed) }]
  }

  body = borders.without_margins(text, inside)
  if text[..comment.start].strip_suffix(" ") is some(before)
      and inside.of(text).starts_with("  ")
      and body.start < body.end
      and tokens.would_merge(syntax, before, block.open) {
    outer = Span { ..comment, start: before.size }
    return unwrap(block, text, outer, Span { ..body, start: body.start + 1 })
  }

  unwrap(block, text, comment, body)
}

// The lines between delimiters that are alone on their lines and equally indented.
fn between_fences(text: Str, inside: Span, indent: Str) -> Span? {
  rows = lines.split(text, inside)
  if rows.size < 3 or not rows[0].is_empty() or rows[rows.size - 1].of(text) != indent {
    return none
  }

  Span { start: rows[1].start, end: rows[rows.size - 2].end }
}

// Leaves only the body of what's in `outer`.
fn unwrap(block: Block, text: Str, outer: Span, body: Span) -> List<Splice> {
  [
    splices.remove(outer.start, body.start),
    splices.rewrite(text, body, unprotect(block, body.of(text))),
    splices.remove(body.end, outer.end),
  ]
}
