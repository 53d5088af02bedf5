// Finding the comments and strings in a text.

import ./lines { Span }
import ./syntaxes { Block, Quote, Syntax }

// A block and a string hold the position of their declaration in the syntax.
pub type Kind = line | block(Int) | string(Int)

// A comment or a string. A nested comment is part of the outermost one.
pub data Token { span: Span, kind: Kind, opener_size: Int }

pub fn Token.fits(self, text: Str) -> Bool {
  @span.fits(text) and @span.of(text).slice(0, @opener_size) is not none
}

// What follows a line comment's marker.
pub fn Token.body(self, text: Str) -> Str { @span.of(text)[@opener_size..] }

pub data Tokens {
  // In the order of the text.
  all: List<Token>,

  // The first opener or quote that nothing closes. It's passed over, or one half-typed `/*` would
  // make all the rest of the text count as commented.
  unclosed: Int?,
}

// Once an opener is unclosed, the later ones like it are all inside it, and aren't looked for.
data Opener { mark: Text, kind: Kind, is_unclosed: Bool = false }

pub fn find(syntax: Syntax, text: Str) -> Tokens {
  var openers = openers_of(syntax), can_open = [false; 256]
  for opener in openers { can_open[opener.mark[0]] = true }

  var found = Tokens { all: [], unclosed: none }, at = 0
  while at < text.size {
    decreases text.size - at

    start = at
    at += 1
    if not can_open[text[start]] { continue }
    index =
      openers.find_where(each => not each.is_unclosed and opens_at(each, text, start)) else continue

    edit opener = openers[index]
    inside = start + opener.mark.size
    token_end = match opener.kind {
      :line => some(lines.end_of(text, inside))
      :block(block) => block_end(syntax.blocks[block], text, inside)
      :string(quote) => string_end(syntax.quotes[quote], text, inside)
    }

    if token_end is some(end) {
      span = Span { start, end }
      found.all.push(Token { span, kind: opener.kind, opener_size: opener.mark.size })
      at = max(at, end)
    } else {
      opener.is_unclosed = true
      if found.unclosed is none { found.unclosed = start }
    }
  }

  found
}

// The tokens that have a byte in the span.
pub fn Tokens.overlapping(self, span: Span) -> [Token] {
  rest = @all[@all.partition_point(token => token.span.end <= span.start)..]
  rest[..rest.partition_point(token => token.span.start < span.end)]
}

// Whether the span has something other than blank space, and all of that is in comments.
pub fn Tokens.comment_out(self, text: Str, span: Span) -> Bool {
  if lines.is_blank(span.of(text)) { return false }

  var at = span.start
  for token in @overlapping(span) {
    if token.kind is :string(_) { return false }
    if at < token.span.start and not lines.is_blank(text[at..token.span.start]) { return false }
    at = token.span.end
  }

  at >= span.end or lines.is_blank(text[at..span.end])
}

// Where a block comment ends, given where its opener ends.
pub fn block_end(block: Block, text: Str, inside: Int) -> Int? {
  if not block.nests {
    return inside + (try text.bytes[inside..].find_bytes(block.close)) + block.close.size
  }

  var depth = 1, at = inside
  while at < text.size {
    if text.bytes[at..].starts_with(block.close) {
      at += block.close.size
      depth -= 1
      if depth == 0 { return at }
    } else if text.bytes[at..].starts_with(block.open) {
      at += block.open.size
      depth += 1
    } else {
      at += 1
    }
  }

  none
}

// Whether an opener that's put after `before` would run into it and be read as something else, as
// `/*` after `/` is read as `//`.
pub fn would_merge(syntax: Syntax, before: Str, opener: Str) -> Bool {
  last = before.bytes.last() else return false
  if is_word_byte(last) and is_word_byte(opener[0]) { return true }

  for other in openers_of(syntax) {
    mark = other.mark.bytes
    for cut in 1..mark.size {
      if before.bytes.ends_with(mark[..cut])
          and (opener.bytes.starts_with(mark[cut..]) or mark[cut..].starts_with(opener)) {
        return true
      }
    }
  }

  false
}

// Whether a closer that's put at `at` would change how a marker there is read, by splitting it from
// a word or by joining it to one.
pub fn would_change_next(syntax: Syntax, text: Str, at: Int, closer: Str) -> Bool {
  is_word_byte(text[at - 1]) != is_word_byte(closer[closer.size - 1])
    and openers_of(syntax)
      .any(each => is_word_byte(each.mark[0]) and text[at..].starts_with(each.mark))
}

// A string that can't span lines stops at the end of its line, even if it isn't closed.
fn string_end(quote: Quote, text: Str, inside: Int) -> Int? {
  var is_escaped = false
  for at in inside..text.size {
    if text[at] is '\n' | '\r' and not quote.spans_lines { return at }
    if not is_escaped and text.bytes[at..].starts_with(quote.mark) { return at + quote.mark.size }
    is_escaped = quote.backslash_escapes and text[at] == '\\' and not is_escaped
  }

  if quote.spans_lines { none } else { text.size }
}

// The longest come first, so that Lua's `--[[` isn't taken for `--`.
fn openers_of(syntax: Syntax) -> List<Opener> {
  var openers = syntax.line_markers.map(mark => Opener { mark, kind: :line })
  for i, block in syntax.blocks { openers.push(Opener { mark: block.open, kind: :block(i) }) }
  for i, quote in syntax.quotes { openers.push(Opener { mark: quote.mark, kind: :string(i) }) }
  openers.sort_by(opener => -opener.mark.size)
  openers
}

// A marker that's a word has to be a whole one, so REMOVE doesn't begin a REM comment.
fn opens_at(opener: Opener, text: Str, at: Int) -> Bool {
  text.bytes[at..].starts_with(opener.mark)
    and not is_inside_word(text, at)
    and not is_inside_word(text, at + opener.mark.size)
}

fn is_inside_word(text: Str, at: Int) -> Bool {
  0 < at < text.size and is_word_byte(text[at - 1]) and is_word_byte(text[at])
}

fn is_word_byte(byte: u8) -> Bool { byte.is_letter() or byte.is_digit() or byte == '_' }
