// Finding and removing the boxes that have a comment on each line. A box that's all one block is
// left to borders.stet, and box_drawing.stet draws both kinds.

import ./borders { Row }
import ./line_comments
import ./lines { Span }
import ./protection { unprotect }
import ./splices { Splice }
import ./syntaxes { Block, Syntax }
import ./tokens { Token }

// A shorter border of line markers could be an empty comment, such as `///`.
pub const shortest_rule = 4

// Where to divide some comments, each on the line below the last, so that each part is judged as
// one box. That's above each pair of borders but the first, if they're line comments and pair up.
pub fn divisions_of(syntax: Syntax, text: Str, stack: [Token]) -> List<Int> {
  proved require every comment in stack { comment.is_in(syntax, text) }

  claim every at in result { 0 < at < stack.size }
  claim every i in 1..result.size { result[i - 1] < result[i] }

  var places = List<Int>()
  for at, comment in stack {
    invariant every place in places { 0 <= place < at }
    invariant every j in 0..places.size {
      every i in 0..j { places[i] < places[j] }
    }

    if comment.kind == :line and is_border(syntax, text, comment) { places.push(at) }
  }

  pair_up = places.chunks(2).all(pair => pair is [top, bottom] and top + 1 < bottom)
  if places.is_empty() or not pair_up { return [] }
  List.filled_by(places.size / 2 - 1, i => places[2 * i + 2])
}

// Which of the comments in such a part make a box: from the first border to the last.
pub fn find_in(syntax: Syntax, text: Str, stack: [Token]) -> (Int, Int)? {
  proved require every comment in stack { comment.is_in(syntax, text) }

  claim if result is some((top, bottom)) { 0 <= top < bottom <= stack.size }
  claim if tokens.are_set_off(text, stack) { result is none }

  first = try stack.find_where(comment => is_border(syntax, text, comment))
  last = try stack.find_last_where(comment => is_border(syntax, text, comment))
  rows = stack[first..last].filter(comment => not is_border(syntax, text, comment))

  // A row with no space after its marker is likelier to be code, and then so are the borders.
  if rows.is_empty() or not line_comments.are_padded(text, rows) { return none }
  (first, last + 1)
}

// Those of the comments that are above or below any box.
pub fn without_box(syntax: Syntax, text: Str, stack: [Token]) -> List<Token> {
  proved require every comment in stack { comment.is_in(syntax, text) }

  claim every comment in result { stack.has(comment) }
  claim if tokens.are_set_off(text, stack) { result == stack }

  (top, bottom) = find_in(syntax, text, stack) else return stack
  stack[..top] + stack[bottom..]
}

// A border has no space after its marker, so a line of dashes that was commented out isn't one.
fn is_border(syntax: Syntax, text: Str, comment: Token) -> Bool {
  proved require comment.is_in(syntax, text)

  claim if comment.is_set_off(text) { not result }

  if comment.kind is :block(index) {
    return borders.is_rule(inside_of(syntax.blocks[index], text, comment).of(text))
  }

  drawn = comment.span.of(text).trim_end()
  rule_start = drawn.trim_end_chars(borders.rule_marks).size
  rule_start <= comment.opener_size < drawn.size
    and drawn.size - rule_start >= shortest_rule
    and not holds_delimiter(syntax, comment.body(text))
}

// A `/*` or a `*/` is all marks too, but code can't do without it.
fn holds_delimiter(syntax: Syntax, body: Str) -> Bool {
  syntax.blocks.any(block => body.contains(block.open) or body.contains(block.close))
}

// Replaces a box of several comments with what it says. Any borders inside it go too.
pub fn remove(syntax: Syntax, text: Str, box: [Token], is_padded: Bool) -> Splice {
  proved require box.size > 0, every comment in box { comment.is_in(syntax, text) }

  claim result.span == tokens.reach_of(text, box)

  var said = List<Row>()
  for section in box.chunks_by(comment => is_border(syntax, text, comment)) {
    if is_border(syntax, text, section[0]) { continue }

    var rows = section.map(comment => {
      Row { text: comment.body(text), ending: lines.ending_near(text, comment.span.end) }
    })

    edge = edge_of(rows.map(row => row.text[..]), box[0].span.of(text), section[0].opener(text))
    for i, edit row in rows {
      row.text = line_in(syntax, text, section[i], edge, is_padded)
    }

    said.append(rows)
  }

  start = box[0].span.start - indent_of(text, box[0]).size
  Splice { span: Span { start, end: box[box.size - 1].span.end }, text: borders.join(said) }
}

// The line that a row of a box stands for. If the row is a block, its closer is the edge.
fn line_in(syntax: Syntax, text: Str, row: Token, edge: Str?, is_padded: Bool) -> Text {
  proved require row.is_in(syntax, text)

  indent = indent_of(text, row)
  if row.kind is :block(index) {
    block = syntax.blocks[index]
    words = borders.without_margins(text, inside_of(block, text, row)).of(text)
    return borders.unbox(indent, unprotect(block, words.trim_end()), none)
  }

  body = row.body(text)
  borders.unbox(indent, if is_padded { body.trim_prefix(" ") } else { body }, edge)
}

// What's between a block's delimiters.
fn inside_of(block: Block, text: Str, comment: Token) -> Span {
  spec end = comment.span.end - block.close.size
  proved require comment.fits(text), block.is_valid()
  proved require comment.span.start + comment.opener_size <= end, appears_at(text, block.close, end)

  claim result.fits(text)

  Span { start: comment.span.start + comment.opener_size, end: comment.span.end - block.close.size }
}

// A pipeline or a table has a bar at the end of each line, so that's only an edge under a corner.
fn edge_of(rows: [Str], top: Str, marker: Str) -> Text? {
  has_corner = top.trim_end().bytes.last() is some('+' | '|')
  edges: List<Text> = [marker, "*", "|"]
  possible = edges.filter(edge => edge != "|" or has_corner)
  try possible.first_where(edge => borders.has_edge_of(rows, top, edge))
}

fn indent_of(text: Str, comment: Token) -> Str {
  proved require comment.fits(text)

  text[lines.margin_start(text, comment.span.start)..comment.span.start]
}
