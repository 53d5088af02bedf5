// Drawing a box around whole lines, with block delimiters or with line markers.

import unicode
import ./borders { Row }
import ./boxes { shortest_rule }
import ./lines
import ./proofs/closing
import ./proofs/framing { all_filler }
import ./protection { protect }
import ./spans { Span }
import ./splices { Splice }
import ./syntaxes { Block, TabWidth }

// The parts of a box. Its top and bottom are filled out to its width.
data Frame { top: Text, bottom: Text, corner: Text, fill: Text, gutter: Text, edge: Text }

spec fn Frame.is_stars_in(self, block: Block) -> Bool {
  @top == block.open
    and @corner == block.close
    and all_filler(@bottom)
    and all_filler(@fill)
    and @has_starry_sides()
}

spec fn Frame.has_starry_sides(self) -> Bool { all_filler(@gutter) and all_filler(@edge) }

// Whether a rule, or a gutter or an edge and its padding, could be part of a forbidden sequence.
pub fn could_be_forbidden(block: Block) -> Bool {
  block.forbidden.any(sequence => {
    rest = sequence.trim_chars("*")
    rest.is_empty() or rest != rest.trim()
  })
}

pub fn write_block(block: Block, tab_width: TabWidth, text: Str, passage: Span) -> List<Splice> {
  proved require block.is_valid(), passage.fits(text)

  claim splices.are_within(text, passage, result)
  claim if closing.can_enclose(block, text, passage) and framing.can_be_boxed(block) {
    closing.is_one_block(block, text, passage, splices.applied(text, result))
  }

  frame = Frame {
    top: block.open,
    bottom: " ",
    corner: block.close,
    fill: "*",
    gutter: " *",
    edge: "*",
  }

  draw(frame, tab_width, text, passage, protect(block, passage.of(text)))
}

// A marker such as `#` makes the whole box. One such as `REM` gets stars.
pub fn write_lines(marker: Str, tab_width: TabWidth, text: Str, passage: Span) -> List<Splice> {
  proved require marker.size > 0, passage.fits(text)

  claim splices.are_within(text, passage, result)

  is_drawable = borders.rule_marks.has(marker[marker.size - 1])
  (fill, edge) = if is_drawable { (marker.last_bytes(1), marker) } else { ("*", "*") }
  frame = Frame { top: marker, bottom: marker, corner: "", fill, gutter: marker, edge }
  draw(frame, tab_width, text, passage, passage.of(text))
}

// Replaces a passage with a box that holds `body`.
fn draw(frame: Frame, tab_width: TabWidth, text: Str, passage: Span, body: Str) -> List<Splice> {
  proved require passage.fits(text)

  claim splices.are_within(text, passage, result)
  claim every block: Block {
    if suits(frame, block, body) and closing.can_enclose(block, text, passage) {
      closing.is_one_block(block, text, passage, splices.applied(text, result))
    }
  }

  spans = lines.split(body, Span { start: 0, end: body.size })
  indent = lines.common_indent(body, spans)
  plain = borders.rows_of(body, spans)
  lefts = plain.map(row => left_part(frame, indent, row.text))

  // By custom, the star of a `*/` is the corner, and the rest of it sticks out.
  corner_width = if frame.corner.starts_with("*") { 1 } else { width_of(frame.corner, tab_width) }
  edge_width = 1 + width_of(frame.edge, tab_width)
  top_width = width_of("{indent}{frame.top}", tab_width)
  bottom_width = width_of("{indent}{frame.bottom}", tab_width) + corner_width
  var width = max(top_width, bottom_width) + shortest_rule
  for left in lefts { width = max(width, width_of(left, tab_width) + edge_width) }

  rows = List.filled_by(plain.size, i => {
    padding = width - edge_width - width_of(lefts[i], tab_width)
    Row { text: finish_row(frame, lefts[i], padding, plain[i].text), ending: plain[i].ending }
  })

  ending = lines.ending_near(text, passage.start)
  top_rule = "{repeated(frame.fill, width - top_width)}{ending}"
  bottom_rule = "{ending}{indent}{frame.bottom}{repeated(frame.fill, width - bottom_width)}"
  box = "{indent}{frame.top}{top_rule}{borders.join(rows)}{bottom_rule}{frame.corner}"
  spec changed = text.bytes[..passage.start] + box + text.bytes[passage.end..]
  prove every block: Block {
    if suits(frame, block, body) and closing.can_enclose(block, text, passage) {
      closing.is_one_block(block, text, passage, changed)
    }
  } by {
    prove box
      == indent.bytes
        + block.open
        + (top_rule.bytes + borders.joined(rows) + bottom_rule)
        + block.close
    framing.box_is_whole(
      block,
      indent,
      top_rule,
      rows,
      plain,
      bottom_rule,
      text.bytes[passage.end..],
    )
    closing.replacing_gives_one_block(block, text, passage, box)
  }

  [Splice { span: passage, text: box }]
}

spec fn suits(frame: Frame, block: Block, body: Str) -> Bool {
  block.is_valid()
    and framing.can_be_boxed(block)
    and frame.is_stars_in(block)
    and closing.is_balanced(block, body)
}

// A row as far as the end of its words.
fn left_part(frame: Frame, indent: Str, line: Str) -> Text {
  proved require lines.all_blank(indent)

  claim if frame.has_starry_sides() { framing.begins_row(result, line) }

  words = line.trim_end().trim_prefix(indent)
  "{indent}{frame.gutter} {words}"
}

fn finish_row(frame: Frame, left: Str, padding: Int, line: Str) -> Text {
  claim if frame.has_starry_sides() and framing.begins_row(left, line) {
    framing.is_framed(result, line)
  }

  spaces = repeated(" ", padding)
  trailing = line[line.trim_end().size..]
  proof framing.edge_finishes_a_row(left, spaces.bytes + [' '] + frame.edge + trailing, line)
  "{left}{spaces} {frame.edge}{trailing}"
}

fn repeated(fill: Str, count: Int) -> Text {
  claim every byte in result.bytes { fill.bytes.has(byte) }
  claim count <= 0 or fill.size <= result.size

  fill.repeat(count)
}

// How many columns the start of a line takes on a screen.
fn width_of(text: Str, tab_width: TabWidth) -> Size {
  var width: Size = 0, is_first = true
  for part in text.split('\t') {
    tab = if is_first { 0 } else { tab_width - width % tab_width }
    width = Size.of(width + tab + unicode.display_width(part)) else panic("a box fits in memory")
    is_first = false
  }

  width
}
