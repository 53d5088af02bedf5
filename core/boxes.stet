// Drawing a box around whole lines, with block delimiters or with line markers.

import unicode
import ./borders { Row }
import ./lines { Span }
import ./protection { protect }
import ./splices { Splice }
import ./syntaxes { Block, TabWidth }
import ./tokens { Token }

// A shorter border of line markers could be an empty comment, such as `///`.
const shortest_rule = 4

// The parts of a box. Its top and bottom are filled out to its width.
data Frame { top: Text, bottom: Text, corner: Text, fill: Text, gutter: Text, edge: Text }

pub fn write_block(block: Block, tab_width: TabWidth, text: Str, passage: Span) -> List<Splice> {
  proved require block.is_valid()

  frame = Frame {
    top: block.open,
    bottom: " ",
    corner: block.close,
    fill: "*",
    gutter: " *",
    edge: "*",
  }

  body = protect(block, passage.of(text))
  [
    Splice {
      span: passage,
      text: draw(frame, tab_width, body, lines.ending_near(text, passage.start)),
    },
  ]
}

// A marker such as `#` makes the whole box. One such as `REM` gets stars.
pub fn write_lines(marker: Str, tab_width: TabWidth, text: Str, passage: Span) -> List<Splice> {
  is_drawable = borders.rule_marks.has(marker[marker.size - 1])
  (fill, edge) = if is_drawable { (marker.last_bytes(1), marker) } else { ("*", "*") }
  frame = Frame { top: marker, bottom: marker, corner: "", fill, gutter: marker, edge }
  body = passage.of(text)
  [
    Splice {
      span: passage,
      text: draw(frame, tab_width, body, lines.ending_near(text, passage.start)),
    },
  ]
}

fn draw(frame: Frame, tab_width: TabWidth, body: Str, ending: Str) -> Text {
  spans = lines.split(body, Span { start: 0, end: body.size })
  indent = lines.common_indent(body, spans)
  top = "{indent}{frame.top}"
  bottom = "{indent}{frame.bottom}"
  lefts = spans.map(span => "{indent}{frame.gutter} {span.of(body).trim_end().trim_prefix(indent)}")

  // By custom, the star of a `*/` is the corner, and the rest of it sticks out.
  corner_width = if frame.corner.starts_with("*") { 1 } else { width_of(frame.corner, tab_width) }
  edge_width = 1 + width_of(frame.edge, tab_width)
  top_width = width_of(top, tab_width)
  bottom_width = width_of(bottom, tab_width) + corner_width
  var width = max(top_width, bottom_width) + shortest_rule
  for left in lefts { width = max(width, width_of(left, tab_width) + edge_width) }

  var rows = borders.rows_of(body, spans)
  for i, edit row in rows {
    padding = " ".repeat(width - edge_width - width_of(lefts[i], tab_width))
    trailing = row.text[row.text.trim_end().size..]
    row.text = "{lefts[i]}{padding} {frame.edge}{trailing}"
  }

  top_rule = "{top}{frame.fill.repeat(width - top_width)}"
  bottom_rule = "{bottom}{frame.fill.repeat(width - bottom_width)}{frame.corner}"
  "{top_rule}{ending}{borders.join(rows)}{ending}{bottom_rule}"
}

// How many columns the start of a line takes on a screen.
fn width_of(text: Str, tab_width: TabWidth) -> Int {
  var width = 0, is_first = true
  for part in text.split('\t') {
    if not is_first { width += tab_width - width % tab_width }
    width += unicode.display_width(part)
    is_first = false
  }

  width
}

// Which of these line comments, on consecutive lines, make a box: from the first border to the
// last.
pub fn find_in(text: Str, comments: [Token]) -> (Int, Int)? {
  first = try comments.find_where(comment => is_border(text, comment))
  last = try comments.find_last_where(comment => is_border(text, comment))
  if comments[first..last].all(comment => is_border(text, comment)) {
    none
  } else {
    (first, last + 1)
  }
}

// A border has no space after its marker, so a line of dashes that was commented out isn't one.
fn is_border(text: Str, comment: Token) -> Bool {
  drawn = comment.span.of(text).trim_end()
  rule_start = drawn.trim_end_chars(borders.rule_marks).size
  rule_start <= comment.opener_size < drawn.size and drawn.size - rule_start >= shortest_rule
}

// Replaces a box of line comments with what it says. Any borders inside it go too.
pub fn remove_lines(text: Str, box: [Token]) -> Splice {
  var said = List<Row>()
  for section in box.chunks_by(comment => is_border(text, comment)) {
    if is_border(text, section[0]) { continue }

    var rows = section.map(comment => {
      Row { text: comment.body(text), ending: lines.ending_near(text, comment.span.end) }
    })

    edge = edge_of(rows, section[0].span.of(text)[..section[0].opener_size])
    for i, edit row in rows {
      row.text = borders.unbox(indent_of(text, section[i]), row.text, edge)
    }

    said.append(rows)
  }

  start = box[0].span.start - indent_of(text, box[0]).size
  Splice { span: Span { start, end: box[box.size - 1].span.end }, text: borders.join(said) }
}

fn edge_of(rows: [Row], marker: Str) -> Text? {
  edges: List<Text> = [marker, "*", "|"]
  try edges.first_where(edge => borders.has_edge_of(rows, edge))
}

fn indent_of(text: Str, comment: Token) -> Str {
  text[lines.start_of(text, comment.span.start)..comment.span.start]
}
