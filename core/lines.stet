// Finding lines and blank space. A line ends with LF, CR LF or CR, since any of them ends a line
// comment in some language.

import ./spans { Span, part_of }

const spaces = ascii_set(" \t\u{c}")
const breaks = ascii_set("\r\n")
const byte_order_mark = "\u{feff}"

// Ink is any byte that isn't blank.
pub spec fn has_ink_at(text: [u8], at: Int) -> Bool {
  0 <= at < text.size and not text[at].is_space()
}

pub spec fn all_blank(text: [u8]) -> Bool {
  every byte in text { byte.is_space() }
}

pub fn is_blank(text: Str) -> Bool {
  claim result == all_blank(text)

  text.trim_start().is_empty()
}

// A byte order mark isn't part of the first line, since it only works at the very start of a file.
pub fn first_start(text: Str) -> Int {
  if text.starts_with(byte_order_mark) { byte_order_mark.size } else { 0 }
}

pub fn start_of(text: Str, at: Int) -> Int {
  proved require text.is_boundary(at)

  claim 0 <= result <= at and text.is_boundary(result)
  claim every before in result..at { not is_break(text[before]) }
  claim if first_start(text) <= at { first_start(text) <= result }
  claim result == 0 or result == first_start(text) or is_break(text[result - 1])

  last_break = text.bytes[..at].find_last_where(byte => breaks.has(byte))
  if last_break is some(found) { found + 1 } else { first_start(text[..at]) }
}

// Where the line that `at` is on stops, before its line ending.
pub fn end_of(text: Str, at: Int) -> Int {
  proved require text.is_boundary(at)

  claim is_rest_of_line(text, at, result) and text.is_boundary(result)

  at + text.bytes[at..].find_in_or_end(breaks)
}

// The same, but a line that ends in a backslash goes on in the next.
pub fn continued_end(text: Str, at: Int) -> Int {
  proved require text.is_boundary(at)

  claim at <= result and is_line_end(text, result) and text.is_boundary(result)

  var end = end_of(text, at)
  while end < text.size and final_backslash(text, end) is not none {
    decreases text.size - end

    end = end_of(text, next_start(text, end))
  }

  end
}

// The backslash that's just before the end of a line, apart from blank space, if there is one.
pub fn final_backslash(text: Str, end: Int) -> Int? {
  proved require text.is_boundary(end)

  claim if result is some(at) { 0 <= at < end and text[at] == '\\' }

  last = margin_start(text, end) - 1
  if last >= 0 and text[last] == '\\' { last } else { none }
}

// Where the next line starts, given where one stops.
pub fn next_start(text: Str, end: Int) -> Int {
  proved require has_break_at(text, end)

  claim end < result and text.is_boundary(result)

  end + if text.bytes[end..].starts_with("\r\n") { 2 } else { 1 }
}

// The line ending that starts at `end`. It's empty if none does.
pub fn ending_at(text: Str, end: Int) -> Span {
  proved require text.is_boundary(end)

  claim result.fits(text) and result.start == end

  has_ending = end < text.size and breaks.has(text[end])
  Span { start: end, end: if has_ending { next_start(text, end) } else { end } }
}

pub spec fn line_end(text: [u8], at: Int) -> Int {
  decreases text.size - at

  claim if 0 <= at <= text.size { is_rest_of_line(text, at, result) }

  if at >= text.size or has_break_at(text, at) { at } else { line_end(text, at + 1) }
}

pub spec fn rest_of_line(text: [u8], at: Int) -> [u8] { part_of(text, at, line_end(text, at)) }

pub spec fn is_rest_of_line(text: [u8], start: Int, end: Int) -> Bool {
  0 <= start <= end <= text.size
    and (end == text.size or is_break(text[end]))
    and every at in start..end { not is_break(text[at]) }
}

pub spec fn is_ending(text: [u8]) -> Bool {
  text.size > 0 and every byte in text { is_break(byte) }
}

pub spec fn is_break(byte: u8) -> Bool { byte == '\n' or byte == '\r' }

// The lines of a span, without their endings. There's always at least one.
pub fn split(text: Str, span: Span) -> List<Span> {
  proved require span.fits(text)

  claim are_lines_of(text, span, result)

  var lines = List<Span>(), start = span.start
  loop {
    invariant span.start <= start <= span.end and text.is_boundary(start)
    invariant are_lines(text, Span { start: span.start, end: start }, lines)
    invariant if lines.last() is some(last) {
      is_ending_at(text, last.end, start)
    } else {
      start == span.start
    }

    decreases span.end - start

    end = end_of(text[..span.end], start)
    lines.push(Span { start, end })
    if end == span.end { return lines }
    start = end + if text.bytes[end..span.end].starts_with("\r\n") { 2 } else { 1 }
  }
}

pub spec fn are_lines_of(text: Str, span: Span, lines: [Span]) -> Bool {
  lines.size > 0 and lines[lines.size - 1].end == span.end and are_lines(text, span, lines)
}

// They're the span's first lines, in order.
spec fn are_lines(text: Str, span: Span, lines: [Span]) -> Bool {
  (lines.size == 0 or lines[0].start == span.start)
    and (every line in lines {
      line.fits(text) and span.covers(line) and is_one_line(text, line)
    })
    and (every i in 1..lines.size { is_ending_at(text, lines[i - 1].end, lines[i].start) })
    and every j in 0..lines.size {
      every i in 0..j { lines[i].end < lines[j].start }
    }
}

pub spec fn is_one_line(text: [u8], span: Span) -> Bool {
  0 <= span.start <= span.end <= text.size
    and every at in span.start..span.end { not is_break(text[at]) }
}

pub spec fn is_ending_at(text: [u8], start: Int, end: Int) -> Bool {
  0 <= start < end <= text.size and every at in start..end { is_break(text[at]) }
}

pub fn indent_of(line: Str) -> Str { line[..line.bytes.skip(0, spaces)] }

// The indentation that all the nonblank lines begin with. It's compared byte for byte, so tabs and
// spaces are never traded for each other.
pub fn common_indent(text: Str, lines: [Span]) -> Str {
  proved require every line in lines { line.fits(text) }

  spec are_single = every line in lines { is_one_line(text, line) }

  claim all_blank(result)
  claim every line in lines { is_indented_by(text, line, result) }
  claim if are_single and (any line in lines { line.has_ink(text) }) {
    part_ways(text, lines, result.size)
  }

  var common: Str? = none
  for i, line in lines {
    invariant if common is some(found) {
      all_blank(found)
        and (not are_single or part_ways(text, lines[..i], found.size))
        and every done in lines[..i] { is_indented_by(text, done, found) }
    } else {
      every done in lines[..i] { not done.has_ink(text) }
    }

    if is_blank(line.of(text)) { continue }
    indent = indent_of(line.of(text))
    common = indent.common_prefix(common else indent)
  }

  common else ""
}

// The nonblank lines share no indentation in this column.
pub spec fn part_ways(text: [u8], lines: [Span], column: Int) -> Bool {
  any one in lines {
    any other in lines {
      one.has_ink(text)
        and other.has_ink(text)
        and share_no_blank(text, one.start + column, other.start + column)
    }
  }
}

pub spec fn share_no_blank(text: [u8], one: Int, other: Int) -> Bool {
  0 <= one < text.size
    and 0 <= other < text.size
    and (not text[one].is_space() or text[one] != text[other])
}

pub spec fn is_indented_by(text: [u8], line: Span, indent: [u8]) -> Bool {
  not line.has_ink(text)
    or (line.start + indent.size <= line.end and appears_at(text, indent, line.start))
}

// Where the spaces just before `at` begin.
pub fn margin_start(text: Str, at: Int) -> Int {
  proved require text.is_boundary(at)

  claim result == spaces_start(text, at)

  text.bytes[..at].trim_end_chars(spaces).size
}

pub spec fn spaces_start(text: Str, at: Int) -> Int {
  claim result <= at
  claim if text.is_boundary(at) {
    text.is_boundary(result)
      and are_spaces(text, result, at)
      and not are_spaces(text, result - 1, result)
  }

  if 0 <= at <= text.size { text.bytes[..at].skip_back(spaces) } else { at }
}

pub spec fn starts_its_line(text: Str, at: Int) -> Bool {
  margin = spaces_start(text, at)
  margin == 0 or margin == first_start(text) or has_break_at(text, margin - 1)
}

pub spec fn ends_its_line(text: Str, at: Int) -> Bool { is_line_end(text, spaces_end(text, at)) }

pub spec fn spaces_end(text: Str, at: Int) -> Int {
  if 0 <= at <= text.size { text.bytes.skip(at, spaces) } else { at }
}

pub spec fn is_line_start(text: Str, at: Int) -> Bool {
  at == first_start(text) or has_break_at(text, at - 1)
}

pub spec fn is_line_end(text: [u8], at: Int) -> Bool { at == text.size or has_break_at(text, at) }

pub spec fn has_break_at(text: [u8], at: Int) -> Bool { 0 <= at < text.size and is_break(text[at]) }

pub spec fn has_break_in(text: [u8], start: Int, end: Int) -> Bool {
  any at in start..end { has_break_at(text, at) }
}

pub spec fn are_spaces(text: [u8], start: Int, end: Int) -> Bool {
  0 <= start <= end <= text.size
    and every at in start..end { text[at].is_space() and not is_break(text[at]) }
}

// The blank space between the start of a line and `at`, or none if anything else is there.
pub fn indent_before(text: Str, at: Int) -> Str? {
  proved require text.is_boundary(at)

  claim (result is not none) == starts_its_line(text, at)

  claim if result is some(indent) { at - indent.size == spaces_start(text, at) }

  before = text[first_start(text[..at])..at]
  rest = before.trim_end_chars(spaces)
  if rest.is_empty() or breaks.has(rest[rest.size - 1]) { before[rest.size..] } else { none }
}

// Whether there's only blank space before the span on its first line, and after it on its last.
pub fn stands_alone(text: Str, span: Span) -> Bool {
  proved require span.fits(text)

  indent_before(text, span.start) is not none and is_last_on_line(text, span.end)
}

pub fn is_last_on_line(text: Str, at: Int) -> Bool {
  proved require text.is_boundary(at)

  claim result == ends_its_line(text, at)

  next = text.bytes.skip(at, spaces)
  next == text.size or breaks.has(text[next])
}

pub fn has_break(text: Str) -> Bool { text.bytes.find_in(breaks) is not none }

// The whole lines that a span is on, without the last one's ending.
pub fn around(text: Str, span: Span) -> Span {
  proved require span.fits(text)

  Span { start: start_of(text, span.start), end: end_of(text, span.end) }
}

// The ending for a line that's added next to `at`: that of its own line, or else of the one before.
pub fn ending_near(text: Str, at: Int) -> Str {
  proved require text.is_boundary(at)

  claim is_ending(result)

  after = text[end_of(text, at)..]
  before = text[..start_of(text, at)]
  if after.starts_with("\r\n") or (after.is_empty() and before.ends_with("\r\n")) { return "\r\n" }
  if after.starts_with("\r") or (after.is_empty() and before.ends_with("\r")) { return "\r" }
  "\n"
}
