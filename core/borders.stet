// Telling a comment's decoration from what it says. A *rule* is a line such as `*****`, a *gutter*
// is a column of marks down the left, and an *edge* is one down the right. When in doubt, a mark is
// kept as text, since a stray star is easier to notice than a lost one.

import ./excerpts { are_parts_of }
import ./lines
import ./spans { Span, part_of }

pub const rule_marks = ascii_set("*-=#~_+/|%;")

// A line of a comment, and the line ending after it.
pub data Row { text: Text, ending: Text }

pub fn rows_of(text: Str, spans: [Span]) -> List<Row> {
  proved require lines.are_lines_of(text, Span { start: 0, end: text.size }, spans)

  claim are_rows_of(text, spans, result) and have_endings(result) and joined(result) == text

  rows = List.filled_by(spans.size, i => {
    next = spans.get(i + 1)?.start else spans[i].end
    Row { text: spans[i].of(text), ending: text[spans[i].end..next] }
  })

  proof rows_rejoin(text, spans, rows, 0)
  rows
}

spec fn are_rows_of(text: [u8], spans: [Span], rows: [Row]) -> Bool {
  rows.size == spans.size
    and (every i, row in rows { row.text == part_of(text, spans[i].start, spans[i].end) })
    and every i in 1..rows.size {
      rows[i - 1].ending == part_of(text, spans[i - 1].end, spans[i].start)
    }
}

pub spec fn have_endings(rows: [Row]) -> Bool {
  every i in 1..rows.size { lines.is_ending(rows[i - 1].ending) }
}

proof fn rows_rejoin(text: Str, spans: [Span], rows: [Row], from: Int) {
  require lines.are_lines_of(text, Span { start: 0, end: text.size }, spans)
  require are_rows_of(text, spans, rows), 0 <= from < rows.size
  decreases rows.size - from

  claim joined(rows[from..]) == text.bytes[spans[from].start..]

  if from + 1 < rows.size { rows_rejoin(text, spans, rows, from + 1) }
}

// The last row's ending is left out, since the comment's own last line has one.
pub fn join(rows: [Row]) -> Text {
  claim result == joined(rows)

  var text = ""
  for i, row in rows {
    text.add(row.text)
    if i < rows.size - 1 { text.add(row.ending) }
  }

  text
}

pub spec fn joined(rows: [Row]) -> [u8] {
  if rows.size == 0 { return [] }
  if rows.size == 1 {
    rows[0].text.bytes
  } else {
    rows[0].text.bytes + rows[0].ending + joined(rows[1..])
  }
}

pub fn is_rule(text: Str) -> Bool { text.size >= 3 and text.trim_chars(rule_marks).is_empty() }

// What can be joined to a delimiter as decoration: a rule, or the extra star of `/**`.
fn is_flourish(text: Str) -> Bool { is_rule(text) or text == "*" or text == "**" }

// The inside of a block, without a space of padding on each side or any flourish beyond that.
pub fn without_margins(text: Str, inside: Span) -> Span {
  proved require inside.fits(text)

  claim result.fits(text) and inside.covers(result)

  var rest = inside.of(text), has_flourish = false
  if rest.cut(' ') is (first, some(after)) and (first.is_empty() or is_flourish(first)) {
    rest = after
    has_flourish = not first.is_empty()
  }

  // The star in `/*char **/` is code, since the opener has none to match it.
  start = inside.end - rest.size
  if rest.cut_last(' ') is (before, some(last))
      and (last.is_empty() or is_rule(last) or (has_flourish and is_flourish(last))) {
    rest = before
  }

  Span { start, end: start + rest.size }
}

// The parts of the text that make up what a block of several whole lines says, given its opener's
// indentation and what's between its delimiters.
pub fn unframe(open: Str, text: Str, indent: Span, inside: Span) -> List<Span> {
  proved require open.size > 0, indent.fits(text), inside.fits(text), indent.end <= inside.start
  proved require lines.has_break(inside.of(text))

  claim are_parts_of(text, indent.union(inside), result)

  all = lines.split(text, inside)
  top = all[0]
  heading = top.of(text)

  // A rule that's set off by a space is only a border if there's one at the other end too.
  is_ruled = are_rules(heading, all[all.size - 1].of(text))
  rows = without_rules(text, all[1..], is_ruled)
  prove are_parts_of(text, inside, rows)
  drawn = rows.map(row => row.of(text))
  gutter = gutter_of(drawn, open, indent.of(text), is_ruled)
  edge = if is_ruled and gutter is some(left) { edge_facing(left, drawn, heading) } else { none }

  var parts = List<Span>()
  if not (is_ruled or lines.is_blank(heading) or is_flourish(heading.trim_end())) {
    parts.extend([indent, title_in(text, top), lines.ending_at(text[..inside.end], top.end)])
  }

  for row in rows {
    invariant are_parts_of(text, indent.union(inside), parts)

    if gutter is some(left) {
      parts.extend(between_sides(text, row, indent, left, edge))
    } else {
      parts.push(row)
    }

    parts.push(lines.ending_at(text[..inside.end], row.end))
  }

  // The comment's own last line has an ending.
  _ = parts.pop()
  parts
}

// The lines below an opener's, without any that are borders, or the padding before the closer.
fn without_rules(text: Str, below: [Span], is_ruled: Bool) -> List<Span> {
  proved require below.size > 0, every line in below { line.fits(text) }

  claim every row in result {
    row.fits(text) and any line in below { line.covers(row) }
  }

  var rows = below[..below.size - 1].filter(row => not (is_ruled and is_rule(row.of(text).trim())))
  last = below[below.size - 1]
  bottom = last.of(text)
  if not (is_ruled or lines.is_blank(bottom) or is_flourish(bottom.trim_start())) {
    rows.push(Span { ..last, end: last.start + bottom.trim_suffix(" ").size })
  }

  rows
}

fn are_rules(top: Str, bottom: Str) -> Bool {
  is_rule(top.trim()) and is_rule(bottom.trim().trim_prefix("* "))
}

// Whether a block has a rule taken off its first line and another off its last, if only these parts
// of it are kept.
pub fn loses_rules(text: Str, inside: Span, kept: [Span]) -> Bool {
  proved require inside.fits(text), every part in kept { part.fits(text) }

  first = kept.first_where(part => part.start >= inside.start) else return false
  last = kept[kept.size - 1]
  top = spans.between(inside.start, min(lines.end_of(text, inside.start), first.start))
  bottom = spans.between(max(lines.start_of(text, inside.end), last.end), inside.end)
  are_rules(top.of(text), bottom.of(text))
}

// The words on an opener's line, without the flourish or the padding before them.
fn title_in(text: Str, top: Span) -> Span {
  proved require top.fits(text)

  claim result.fits(text) and top.covers(result)

  (first, after) = top.of(text).cut(' ')
  words = if first.is_empty() or is_flourish(first) { after else first } else { top.of(text) }
  Span { ..top, start: top.end - words.size }
}

// The indentation, the words and the trailing space of the line that a row stands for.
fn between_sides(text: Str, row: Span, indent: Span, gutter: Str, edge: Str?) -> List<Span> {
  proved require row.fits(text), indent.fits(text)

  claim are_parts_of(text, indent.union(row), result)

  rest = (row.of(text).strip_prefix(gutter) else "").trim_prefix(" ")
  (words, after) = cut_edge(rest, edge)
  trailing = Span { ..row, start: row.end - after.size }
  if words.is_empty() { return [trailing] }

  // The row's own indentation is used if it can be, so that a caret there keeps its place.
  is_indented = row.of(text).starts_with(indent.of(text))
  margin = if is_indented { Span { ..row, end: row.start + indent.of(text).size } } else { indent }
  start = row.end - rest.size
  [margin, Span { start, end: start + words.size }, trailing]
}

// A gutter hangs under the opener, as in Javadoc. Between two rules it can be anywhere.
fn gutter_of(rows: [Str], open: Str, indent: Str, is_ruled: Bool) -> Text? {
  proved require open.size > 0

  first = try rows.first_where(row => not lines.is_blank(row))
  margin = lines.indent_of(first)
  mark = first[margin.size]
  hangs = margin.strip_prefix(indent) is some(offset) and hangs_under(open, offset, mark)
  if not rule_marks.has(mark) or not (hangs or (is_ruled and mark is '*' | '|' | '#')) {
    return none
  }

  gutter = first[..margin.size + 1]
  is_everywhere = rows.all(row => {
    rest = row.strip_prefix(gutter) else return lines.is_blank(row)
    rest.is_empty() or rest[0].is_space()
  })

  if is_everywhere { gutter } else { none }
}

// Whether a mark that's this much further in than an opener is under its like. That has to be the
// opener's last mark, unless it's a star.
fn hangs_under(open: Str, offset: Str, mark: u8) -> Bool {
  proved require open.size > 0

  is_under_last = mark == open[open.size - 1] and offset.size == open.size - 1
  is_under_star = mark == '*' and open.char_list().get(offset.size) == '*'
  offset.trim_chars(" ").is_empty() and (is_under_last or is_under_star)
}

// A block's edge has to be its gutter's mark.
fn edge_facing(gutter: Str, rows: [Str], top: Str) -> Text? {
  edge = gutter.last_bytes(1)
  if has_edge_of(rows.map(row => row.trim_prefix(gutter)), top, edge) { edge } else { none }
}

// Code often ends in a star, as `import *` does, so that's only an edge under a star in the top
// rule.
pub fn has_edge_of(rows: [Str], top: Str, edge: Str) -> Bool {
  if edge == "*" and not top.trim_end().ends_with("*") { return false }
  rows.all(row => row.trim_end().ends_with(" {edge}"))
}

// The line that a row stands for, given what follows its gutter and the space after that.
pub fn unbox(indent: Str, row: Str, edge: Str?) -> Text {
  (words, trailing) = cut_edge(row, edge)
  if words.is_empty() { trailing } else { "{indent}{words}{trailing}" }
}

// What's before a row's padding and edge, and what's after them. Blank space after the edge is the
// line's own, which is how a box keeps it apart from padding.
fn cut_edge(row: Str, edge: Str?) -> (Str, Str) {
  claim row.is_boundary(result.0.size) and row.is_boundary(row.size - result.1.size)

  mark = edge else return (row, "")
  drawn = row.trim_end()
  (drawn.trim_suffix(mark).trim_end(), row[drawn.size..])
}
