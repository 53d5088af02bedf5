// A slow, plain reader of comments, which calls none of the package's code. It stands in for a
// compiler that's given the text.

import commenting { Block, Quote, Selection, Syntax }
import unicode

pub data Reading {
  // For each byte, where the comment that it's in starts.
  comment_at: List<Int?>,

  // For each byte, where the comment or string that it's in starts.
  token_at: List<Int?>,

  // Each string, with its quotes.
  strings: List<Text>,

  // Whether a block, or a string that can span lines, is never closed. A compiler would refuse
  // that.
  is_broken: Bool,
}

// If `continues` is true, a line comment that ends in a backslash takes in the next line.
pub fn read_comments(syntax: Syntax, text: [u8], continues: Bool = false) -> Reading {
  var comment_at = List<Int?>(), token_at = List<Int?>(), strings = List<Text>()
  while comment_at.size < text.size {
    at = comment_at.size
    marks = syntax.line_markers + syntax.blocks.map(b => b.open) + syntax.quotes.map(q => q.mark)
    opener = marks.filter(mark => is_token(text, at, mark)).max_by(mark => mark.size) else {
      comment_at.push(none)
      token_at.push(none)
      continue
    }

    if empty_comment_size(syntax, text, at, opener) is some(size) {
      token_at.grow_by(size, at)
      comment_at.grow_by(size, at)
      continue
    }

    rest = text[at + opener.size..]
    quote = syntax.quotes.first_where(each => each.mark == opener)
    size = if syntax.blocks.first_where(each => each.open == opener) is some(block) {
      block_size(syntax, block, rest)
    } else if quote is some(found) {
      string_size(found, rest)
    } else {
      some(line_size(rest, continues))
    }

    rest_size = size else return Reading { comment_at, token_at, strings, is_broken: true }
    if quote is not none {
      strings.push(text[at..at + opener.size + rest_size].utf8_lossy())
    }

    token_at.grow_by(opener.size + rest_size, at)
    comment_at.grow_by(opener.size + rest_size, if quote is none { at } else { none })
  }

  Reading { comment_at, token_at, strings, is_broken: false }
}

// Whether every nonblank byte in a range is in a comment, and there's at least one.
pub fn Reading.comments_out(self, text: [u8], start: Int, end: Int) -> Bool {
  nonblank = List.filled_by(end - start, i => start + i).filter(at => not text[at].is_space())
  not nonblank.is_empty() and nonblank.all(at => @comment_at[at] is not none)
}

// The nonblank bytes in a range that aren't in a comment.
pub fn Reading.code(self, text: [u8], start: Int, end: Int) -> List<u8> {
  List
    .filled_by(end - start, i => start + i)
    .filter(at => @comment_at[at] is none and not text[at].is_space())
    .map(at => text[at])
}

// Each line that has code, exactly as it is from its start to the last of that code.
pub fn Reading.lines_of_code(self, text: [u8]) -> List<Text> {
  var lines = List<Text>(), start = 0, end = 0
  for at in 0..=text.size {
    if at == text.size or is_break(text[at]) {
      if start < end { lines.push(text[start..end].utf8_lossy()) }
      start = at + 1
    } else if @comment_at[at] is none and not text[at].is_space() {
      end = at + 1
    }
  }

  lines
}

// The bytes that a selection stands for.
pub fn range_of(text: Str, selection: Selection) -> (Int, Int) {
  var start = min(selection.anchor, selection.head), end = max(selection.anchor, selection.head)
  if start == end {
    while start > 0 and not is_break(text[start - 1]) { start -= 1 }
    while end < text.size and not is_break(text[end]) { end += 1 }
  }

  if start == 0 and text.starts_with("\u{feff}") { start = 3 }
  (start, max(start, end))
}

// What a selection that isn't blank grows to, a byte at a time, so as not to cut a comment or a
// string, or if `takes_lines` is true, a line.
pub fn Reading.passage(self, text: Str, selection: Selection, takes_lines: Bool) -> (Int, Int) {
  var (start, end) = range_of(text, selection)
  while text[start].is_space() { start += 1 }
  while text[end - 1].is_space() { end -= 1 }

  first = if text.starts_with("\u{feff}") { 3 } else { 0 }
  while start > first and (@cuts(start) or (takes_lines and not is_break(text[start - 1]))) {
    start -= 1
  }

  while end < text.size and (@cuts(end) or (takes_lines and not is_break(text[end]))) { end += 1 }
  (start, end)
}

// The start and end of each comment that a selection touches, apart from its blank edges.
pub fn Reading.comments_in(self, text: Str, selection: Selection) -> List<(Int, Int)> {
  (start, end) = range_of(text, selection)
  var comments = List<(Int, Int)>()
  for at in end - text[start..end].trim_start().size..start + text[start..end].trim_end().size {
    if at >= @comment_at.size { break }
    first = @comment_at[at] else continue
    if comments.last()?.0 != first {
      comments.push((first, first + @comment_at.count(each => each == first)))
    }
  }

  comments
}

fn Reading.cuts(self, at: Int) -> Bool { @token_at[at] is some(start) and start < at }

pub fn is_blank(text: Str, selection: Selection) -> Bool {
  (start, end) = range_of(text, selection)
  text[start..end].trim().is_empty()
}

// The top and bottom of each box in a run of line comments, given what follows their markers, which
// are all the syntax's first.
pub fn boxes_among(syntax: Syntax, bodies: [Text]) -> List<(Int, Int)> {
  borders = List.filled_by(bodies.size, at => at).filter(at => is_border(syntax, bodies[at]))
  if borders.is_empty() { return [] }

  pairs = List.filled_by(borders.size / 2, i => (borders[2 * i], borders[2 * i + 1]))
  pair_up = borders.size % 2 == 0 and pairs.all(((top, bottom)) => bottom - top > 1)
  whole: List<(Int, Int)> = [(borders[0], borders[borders.size - 1])]
  candidates = if pair_up { pairs } else { whole }
  candidates.filter(((top, bottom)) => {
    rows = bodies[top..bottom].filter(body => not is_border(syntax, body))
    rows.size > 0 and rows.all(body => body.is_empty() or body[0].is_space())
  })
}

const rule_marks = ascii_set("*-=#~_+/|%;")

// It's all marks, and there are four of them with any that end the marker.
pub fn is_border(syntax: Syntax, body: Str) -> Bool {
  rule = body.trim_end()
  line = syntax.line_markers[0] + rule
  rule.size > 0
    and rule.bytes.all(byte => rule_marks.has(byte))
    and line.size - line.trim_end_chars(rule_marks).size >= 4
    and syntax.blocks.all(block => not rule.contains(block.open) and not rule.contains(block.close))
}

pub fn is_break(byte: u8) -> Bool { byte == '\n' or byte == '\r' }

fn is_token(text: [u8], at: Int, mark: Str) -> Bool {
  text[at..].starts_with(mark)
    and not (is_word(text, at - 1) and is_word(text, at))
    and not (is_word(text, at + mark.size - 1) and is_word(text, at + mark.size))
}

// Whether a byte is part of `_`, or of a letter, an accent or a number.
pub fn is_word(text: [u8], at: Int) -> Bool {
  byte = text.get(at) else return false
  if byte is 0x80..=0xbf { return is_word(text, at - 1) }
  (character, _) = text.decode_char(at) else return false
  character == '_' or "LMN".contains(unicode.category(character).label[..1])
}

// The size of an empty comment here that's longer than the opener, and so wins over it.
fn empty_comment_size(syntax: Syntax, text: [u8], at: Int, opener: Str) -> Int? {
  syntax.blocks
    .filter(
      each => is_token(text, at, each.open) and is_token(text, at + each.open.size, each.close)
    )
    .map(each => each.open.size + each.close.size)
    .filter(size => size > opener.size)
    .max()
}

fn block_size(syntax: Syntax, block: Block, rest: [u8]) -> Int? {
  var at = 0
  while not is_token(rest, at, block.close) {
    if at == rest.size { return none }
    if block.nests and is_token(rest, at, block.open) {
      inside = rest[at + block.open.size..]
      at += empty_comment_size(syntax, rest, at, block.open)
        else (block.open.size + (try block_size(syntax, block, inside)))
    } else {
      at += 1
    }
  }

  at + block.close.size
}

fn line_size(rest: [u8], continues: Bool) -> Int {
  size = rest.find_where(is_break) else return rest.size
  if not continues or not rest[..size].trim_end().ends_with(`\`) { return size }
  next = size + if rest[size..].starts_with("\r\n") { 2 } else { 1 }
  next + line_size(rest[next..], continues)
}

fn string_size(quote: Quote, rest: [u8]) -> Int? {
  var at = 0
  while at < rest.size {
    if is_break(rest[at]) and not quote.spans_lines { return at }
    if rest[at..].starts_with(quote.mark) { return at + quote.mark.size }
    is_escape = quote.backslash_escapes and rest[at] == '\\'
    at += if not is_escape { 1 } else if rest[at + 1..].starts_with("\r\n") { 3 } else { 2 }
  }

  if quote.spans_lines { none } else { rest.size }
}
