// Adding and removing block delimiters.

import ./borders
import ./differences
import ./excerpts
import ./lines { all_blank }
import ./proofs/closing
import ./protection { protect, unprotect }
import ./spans { Span }
import ./splices { Splice }
import ./syntaxes { Block, Syntax }
import ./tokens

// Puts a passage in a block. If it's several whole lines, the delimiters get lines of their own.
pub fn write(syntax: Syntax, block: Block, text: Str, passage: Span) -> List<Splice> {
  proved require block.is_valid(), passage.fits(text)
  require passage.belongs_to(text)

  claim splices.are_within(text, passage.room(text), result)
  claim if closing.can_enclose(block, text, passage) {
    closing.encloses(block, text, passage, splices.applied(text, result))
  }

  if lines.has_break(passage.of(text)) and lines.stands_alone(text, passage) {
    write_fenced(block, text, lines.around(text, passage))
  } else {
    write_inline(syntax, block, text, passage.trimmed(text))
  }
}

fn write_fenced(block: Block, text: Str, passage: Span) -> List<Splice> {
  proved require block.is_valid(), passage.fits(text)

  claim makes_one_block(block, text, passage, result) and splices.are_within(text, passage, result)

  indent = lines.common_indent(text, lines.split(text, passage))
  ending = lines.ending_near(text, passage.start)
  enclose(block, text, passage, Blanks { margin: indent, left: ending, right: "{ending}{indent}" })
}

// If the opener needs a space before it, a second space after it records that one was added.
fn write_inline(syntax: Syntax, block: Block, text: Str, passage: Span) -> List<Splice> {
  proved require block.is_valid(), passage.fits(text)

  claim makes_one_block(block, text, passage, result) and splices.are_within(text, passage, result)

  needs_space = tokens.would_merge(syntax, text[..passage.start], block.open)
  (margin, left) = if needs_space { (" ", "  ") } else { ("", " ") }
  enclose(block, text, passage, Blanks { margin, left, right: " " })
}

// The blank space before an opener, after it, and before the closer.
data Blanks { margin: Text, left: Text, right: Text }

fn enclose(block: Block, text: Str, passage: Span, blanks: Blanks) -> List<Splice> {
  proved require block.is_valid(), passage.fits(text), blanks.right.size > 0
  proved require all_blank(blanks.margin), all_blank(blanks.left), all_blank(blanks.right)

  claim makes_one_block(block, text, passage, result) and splices.are_within(text, passage, result)

  Blanks { margin, left, right } = blanks
  body = protect(block, passage.of(text))
  opening = splices.insert(passage.start, "{margin}{block.open}{left}")
  escapes = differences.rewrite(text, passage, body)
  ending = splices.insert(passage.end, "{right}{block.close}")
  proof splices.surround_a_span(text, passage, opening, escapes, ending)
  changes = [opening] + escapes + [ending]

  prove if closing.can_enclose(block, text, passage) {
    makes_one_block(block, text, passage, changes)
  } by {
    closing.padded_block_is_whole(block, margin, left, body, right, text.bytes[passage.end..])
  }

  changes
}

spec fn makes_one_block(block: Block, text: Str, passage: Span, changes: [Splice]) -> Bool {
  if closing.can_enclose(block, text, passage) {
    closing.is_one_block(block, text, passage, splices.applied(text, changes))
  } else {
    true
  }
}

// Removes a comment's delimiters, along with their padding, their lines and any decoration.
pub fn remove(syntax: Syntax, block: Block, text: Str, comment: Span) -> List<Splice> {
  proved require block.is_valid(), comment.start + block.open.size + block.close.size <= comment.end
  proved require appears_at(text, block.open, comment.start)
  proved require appears_at(text, block.close, comment.end - block.close.size)
  require text.slice(comment.start, comment.end) is some(whole)
    and whole.starts_with(block.open)
    and whole.ends_with(block.close)

  claim splices.are_within(
    text,
    Span { ..comment, start: lines.spaces_start(text, comment.start) },
    result,
  )

  Contents { outer, parts, .. } = contents_of(syntax, block, text, comment)
  if parts is [body] { return unwrap(block, text, outer, body) }
  [Splice { span: outer, text: unprotect(block, excerpts.join(text, parts)) }]
}

// Uncommenting a block replaces `outer` with these parts of it, and undoes their escapes. `inside`
// is all that's between its delimiters.
pub data Contents { outer: Span, inside: Span, parts: List<Span> }

pub fn contents_of(syntax: Syntax, block: Block, text: Str, comment: Span) -> Contents {
  proved require block.is_valid(), comment.start + block.open.size + block.close.size <= comment.end
  proved require appears_at(text, block.open, comment.start)
  proved require appears_at(text, block.close, comment.end - block.close.size)

  claim result.outer.fits(text) and result.inside.fits(text)
  claim Span { ..comment, start: lines.spaces_start(text, comment.start) }.covers(result.outer)
  claim excerpts.are_parts_of(text, result.outer, result.parts)

  proof utf8_match(text, block.close, comment.end - block.close.size)
  inside = Span { start: comment.start + block.open.size, end: comment.end - block.close.size }
  if lines.indent_before(text, comment.start) is some(indent)
      and lines.is_last_on_line(text, comment.end)
      and lines.has_break(inside.of(text)) {
    outer = Span { ..comment, start: comment.start - indent.size }

    // This is how write_fenced leaves a passage, so nothing in it may be taken for decoration.
    if between_fences(text, inside, indent) is some(body) {
      return Contents { outer, inside, parts: [body] }
    }

    parts = borders.unframe(block.open, text, Span { ..outer, end: comment.start }, inside)
    return Contents { outer, inside, parts }
  }

  body = borders.without_margins(text, inside)
  if text[..comment.start].strip_suffix(" ") is some(before)
      and inside.of(text).starts_with("  ")
      and body.start < body.end
      and tokens.would_merge(syntax, before, block.open) {
    outer = Span { ..comment, start: before.size }
    return Contents { outer, inside, parts: [Span { ..body, start: body.start + 1 }] }
  }

  Contents { outer: comment, inside, parts: [body] }
}

// The lines between delimiters that are alone on their lines and equally indented.
fn between_fences(text: Str, inside: Span, indent: Str) -> Span? {
  proved require inside.fits(text)

  claim if result is some(body) { body.fits(text) and inside.covers(body) }

  rows = lines.split(text, inside)
  if rows.size < 3 or not rows[0].is_empty() or rows[rows.size - 1].of(text) != indent {
    return none
  }

  Span { start: rows[1].start, end: rows[rows.size - 2].end }
}

// Leaves only the body of what's in `outer`.
fn unwrap(block: Block, text: Str, outer: Span, body: Span) -> List<Splice> {
  proved require outer.fits(text), body.fits(text), outer.covers(body)

  claim splices.are_within(text, outer, result)

  opening = splices.remove(outer.start, body.start)
  escapes = differences.rewrite(text, body, unprotect(block, body.of(text)))
  ending = splices.remove(body.end, outer.end)
  [opening] + escapes + [ending]
}
