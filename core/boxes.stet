// Finding and removing the boxes that have a comment on each line. A box that's all one block is
// left to borders.stet, and box_drawing.stet draws both kinds.

import ./borders { Row }
import ./lines
import ./padding
import ./protection { unprotect }
import ./runs
import ./spans { Span }
import ./splices { Splice }
import ./syntaxes { Block, Syntax }
import ./tokens { Token }

// A shorter border of line markers could be an empty comment, such as `///`.
pub const shortest_rule = 4

// A box is the comments from `start` up to `end` in a list. A section is the rows between two of
// its borders.
pub data Box { start: Int, end: Int, sections: List<[Token]> }

pub spec fn Box.is_among(self, comments: [Token]) -> Bool {
  0 <= @start < @end <= comments.size and every section in @sections {
    section.size > 0 and every row in section { comments.has(row) }
  }
}

pub spec fn are_among(comments: [Token], boxes: [Box]) -> Bool {
  (every box in boxes { box.is_among(comments) }) and every j in 0..boxes.size {
    every i in 0..j { boxes[i].end <= boxes[j].start }
  }
}

// The boxes that some comments make, from the top down.
pub fn find(syntax: Syntax, text: Str, comments: [Token]) -> List<Box> {
  proved require tokens.are_in(syntax, text, comments)

  claim are_among(comments, result)
  claim if tokens.are_set_off(text, comments) { result.is_empty() }

  // These borders are joined to the current comment by lines that could all be in one box.
  var boxes = List<Box>(), joined = List<Int>()
  for at, comment in comments {
    invariant are_among(comments, boxes) and are_rising(joined, at)
    invariant every box in boxes { box.end <= (joined.first() else at) }
    invariant if tokens.are_set_off(text, comments) { boxes.is_empty() and joined.is_empty() }

    if is_border(syntax, text, comment) { joined.push(at) }
    if joined.is_empty() { continue }
    if comments.get(at + 1) is some(next) and could_share_box(text, comment, next) { continue }

    boxes.append(boxes_at(text, comments, joined))
    joined.clear()
  }

  boxes
}

// Those of the comments that are in none of their boxes.
pub fn unboxed(comments: [Token], boxes: [Box]) -> List<Token> {
  proved require are_among(comments, boxes)

  claim every comment in result { comments.has(comment) }
  claim if boxes.is_empty() { result == comments }

  var outside = List<Token>(), done = 0
  for i, box in boxes {
    invariant done == if i == 0 { 0 } else { boxes[i - 1].end }

    outside.extend(comments[done..box.start])
    done = box.end
  }

  outside.extend(comments[done..])
  outside
}

// They're positions before `end`, in order.
spec fn are_rising(places: [Int], end: Int) -> Bool {
  (every at in places { 0 <= at < end }) and every j in 0..places.size {
    every i in 0..j { places[i] < places[j] }
  }
}

fn could_share_box(text: Str, upper: Token, lower: Token) -> Bool {
  proved require upper.fits(text), lower.fits(text), upper.span.end <= lower.span.start

  upper.kind == lower.kind
    and not lines.has_break(upper.span.of(text))
    and not lines.has_break(lower.span.of(text))
    and runs.are_consecutive(text, upper, lower)
}

// The boxes that the borders at some places make. Line comments are paired from the top, if that
// leaves none over and a row in each pair. Otherwise the borders are one box with dividers.
fn boxes_at(text: Str, comments: [Token], places: [Int]) -> List<Box> {
  proved require places.size > 0, are_rising(places, comments.size)
  proved require every comment in comments { comment.fits(text) }

  claim are_among(comments, result)
  claim every box in result {
    places[0] <= box.start and box.end <= places[places.size - 1] + 1
  }

  if comments[places[0]].kind == :line and places.size % 2 == 0 {
    pairs = List.filled_by(places.size / 2, i => Box.with_borders(comments, places[2 * i..][..2]))
    if pairs.all(pair => pair.has_rows()) { return pairs.filter(pair => pair.is_padded(text)) }
  }

  whole = Box.with_borders(comments, places)
  if whole.has_rows() and whole.is_padded(text) { [whole] } else { [] }
}

fn Box.with_borders(comments: [Token], places: [Int]) -> Box {
  proved require places.size > 0, are_rising(places, comments.size)

  claim result.is_among(comments)
  claim result.start == places[0] and result.end == places[places.size - 1] + 1

  var sections = List<[Token]>()
  for i in 1..places.size {
    rows = comments[places[i - 1] + 1..places[i]]
    if not rows.is_empty() { sections.push(rows) }
  }

  Box { start: places[0], end: places[places.size - 1] + 1, sections }
}

fn Box.has_rows(self) -> Bool { not @sections.is_empty() }

// A row with no space after its marker is likelier to be code, and then so are the borders.
fn Box.is_padded(self, text: Str) -> Bool {
  proved require every section in @sections {
    every row in section { row.fits(text) }
  }

  @sections.all(rows => padding.none_is_tight(text, rows))
}

// A border has no space after its marker, so a line of dashes that was commented out isn't one.
fn is_border(syntax: Syntax, text: Str, comment: Token) -> Bool {
  proved require comment.is_in(syntax, text)

  claim if comment.is_set_off(text) { not result }

  if comment.kind is :block(index) {
    return borders.is_rule(inside_of(syntax.blocks[index], text, comment).of(text))
  }

  drawn = comment.span.of(text).trim_end()
  rule_start = drawn.trim_end_chars(borders.rule_marks).size
  rule_start <= comment.opener_size < drawn.size
    and drawn.size - rule_start >= shortest_rule
    and not holds_delimiter(syntax, comment.body(text))
}

// A `/*` or a `*/` is all marks too, but code can't do without it.
fn holds_delimiter(syntax: Syntax, body: Str) -> Bool {
  syntax.blocks.any(block => body.contains(block.open) or body.contains(block.close))
}

// Replaces a box with what it says. Its dividers go too.
pub fn remove(syntax: Syntax, text: Str, comments: [Token], box: Box, is_padded: Bool) -> Splice {
  proved require box.is_among(comments), every comment in comments { comment.is_in(syntax, text) }

  claim result.span == tokens.reach_of(text, comments[box.start..box.end])

  (top, bottom) = (comments[box.start], comments[box.end - 1])
  var said = List<Row>()
  for section in box.sections {
    var rows = section.map(comment => {
      Row { text: comment.body(text), ending: lines.ending_near(text, comment.span.end) }
    })

    edge = edge_of(rows.map(row => row.text[..]), top.span.of(text), section[0].opener(text))
    for i, edit row in rows {
      row.text = line_in(syntax, text, section[i], edge, is_padded)
    }

    said.append(rows)
  }

  start = top.span.start - indent_of(text, top).size
  Splice { span: Span { start, end: bottom.span.end }, text: borders.join(said) }
}

// The line that a row of a box stands for. If the row is a block, its closer is the edge.
fn line_in(syntax: Syntax, text: Str, row: Token, edge: Str?, is_padded: Bool) -> Text {
  proved require row.is_in(syntax, text)

  indent = indent_of(text, row)
  if row.kind is :block(index) {
    block = syntax.blocks[index]
    words = borders.without_margins(text, inside_of(block, text, row)).of(text)
    return borders.unbox(indent, unprotect(block, words.trim_end()), none)
  }

  body = row.body(text)
  borders.unbox(indent, if is_padded { body.trim_prefix(" ") } else { body }, edge)
}

// What's between a block's delimiters.
fn inside_of(block: Block, text: Str, comment: Token) -> Span {
  spec end = comment.span.end - block.close.size
  proved require comment.fits(text), block.is_valid()
  proved require comment.span.start + comment.opener_size <= end, appears_at(text, block.close, end)

  claim result.fits(text)

  Span { start: comment.span.start + comment.opener_size, end: comment.span.end - block.close.size }
}

// A pipeline or a table has a bar at the end of each line, so that's only an edge under a corner.
fn edge_of(rows: [Str], top: Str, marker: Str) -> Text? {
  has_corner = top.trim_end().bytes.last() is some('+' | '|')
  edges: List<Text> = [marker, "*", "|"]
  possible = edges.filter(edge => edge != "|" or has_corner)
  try possible.first_where(edge => borders.has_edge_of(rows, top, edge))
}

fn indent_of(text: Str, comment: Token) -> Str {
  proved require comment.fits(text)

  text[lines.margin_start(text, comment.span.start)..comment.span.start]
}
