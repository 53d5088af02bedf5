// Finding out whether a backslash that continues a line comment would switch code off or on.

import ./lines
import ./spans { Span }
import ./syntaxes { Syntax }
import ./tokens { Tokens }

// A text as a compiler reads it, and the backslashes that continue its line comments, in order.
pub data Continued { found: Tokens, backslashes: List<Int> }

pub spec fn Continued.fits(self, text: Str) -> Bool {
  tokens.are_apart(@found.all)
    and (every token in @found.all { token.fits(text) })
    and every at in @backslashes { text.get(at) == '\\' }
}

pub fn read(syntax: Syntax, text: Str) -> Continued {
  claim result.fits(text)

  found = tokens.find(syntax, text, continues: true)
  var backslashes = List<Int>()
  for token in found.all {
    if token.kind != :line { continue }
    for row in lines.split(text, token.span) {
      if lines.final_backslash(text, row.end) is some(at) { backslashes.push(at) }
    }
  }

  Continued { found, backslashes }
}

pub fn Continued.last_before(self, at: Int) -> Int? {
  claim if result is some(found) { @backslashes.has(found) }

  @backslashes[..@backslashes.partition_point(each => each < at)].last()
}

// Whether a line comment that began before a place goes on past it.
pub fn Continued.takes_in(self, at: Int) -> Bool {
  proved require tokens.are_apart(@found.all)

  @found.overlapping(Span { start: at, end: at }).any(token => token.kind == :line)
}

// Whether a compiler also takes all of some comments for comments, and not for part of another,
// unless that's a line comment from an earlier line.
pub fn Continued.agrees_on(self, text: Str, comments: Span) -> Bool {
  proved require @fits(text), comments.fits(text)

  if not @found.comment_out(text, comments.trimmed(text)) { return false }
  line_start = lines.start_of(text, comments.start)
  @found.overlapping(comments).all(token => {
    Span { start, end } = token.span
    if token.kind == :line {
      start < line_start or comments.start <= start
    } else {
      comments.start <= start and end <= comments.end
    }
  })
}

// Whether the code is the same whether or not the line after `end` is taken in. It is if that line
// has only comments, and no block among them would go on past what's taken in.
pub fn can_take_next(found: Tokens, text: Str, end: Int) -> Bool {
  proved require tokens.are_apart(found.all), every token in found.all { token.fits(text) }
  proved require lines.is_line_end(text, end)

  if end == text.size { return true }
  var at = lines.next_start(text, end)
  while not lines.is_last_on_line(text, at) {
    decreases text.size - at

    start = at + lines.indent_of(text[at..]).size
    next = found.overlapping(Span { start, end: start + 1 }).first() else return false
    comment = next.span.of(text)
    if next.kind is :string(_) or lines.continued_end(comment, 0) < comment.size { return false }
    at = next.span.end
  }

  true
}

// Whether a byte is in a comment as we read it, and as a compiler does.
data Status { is_comment: Bool, is_off: Bool }

fn statuses(syntax: Syntax, text: Str) -> List<Status> {
  claim result.size == text.size

  is_comment = comment_mask(text, tokens.find(syntax, text))
  is_off = comment_mask(text, tokens.find(syntax, text, continues: true))
  List.filled_by(text.size, at => Status { is_comment: is_comment[at], is_off: is_off[at] })
}

fn comment_mask(text: Str, found: Tokens) -> List<Bool> {
  proved require every token in found.all { token.fits(text) }

  claim result.size == text.size

  var mask = List.filled(text.size, false)
  for token in found.all {
    if token.kind is not :string(_) { mask[token.span.start..token.span.end].fill(true) }
  }

  mask
}

// `changed` has a new comment in place of the passage. This is where backslashes would first switch
// code off or on in `text`, or the passage's start if they'd leave some of that comment as code.
pub fn first_switched(syntax: Syntax, text: Str, passage: Span, changed: Str) -> Int? {
  proved require passage.fits(text)

  before = statuses(syntax, text)
  for at, now in statuses(syntax, changed) {
    old_at = if at < passage.start { at } else { at + text.size - changed.size }
    is_new = at >= passage.start and old_at < passage.end
    was = if is_new { Status { is_comment: true, is_off: true } } else { before[old_at] }

    // What we read differently too, such as the text after an unclosed block, is no backslash's
    // doing.
    if now.is_off != was.is_off
        and now.is_comment == was.is_comment
        and not changed[at].is_space() {
      return if is_new { passage.start } else { old_at }
    }
  }

  none
}

// The backslash that switches that place: the one that ends the passage's last line if it's after
// that, and otherwise the nearest that continues a comment already.
pub fn cause_of(syntax: Syntax, text: Str, passage: Span, switched: Int) -> Int? {
  proved require passage.fits(text)

  claim if result is some(at) { text.get(at) == '\\' }

  end = lines.end_of(text, passage.end)
  if switched > end and lines.final_backslash(text, end) is some(at) { return at }
  read(syntax, text).last_before(switched)
}
