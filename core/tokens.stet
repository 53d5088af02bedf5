// Finding the comments and strings in a text.

part proofs/tokens

import ./lines
import ./nesting
import ./proofs/reading
import ./spans { Span }
import ./syntaxes { Quote, Syntax }
import ./words { has_word_at, is_inside_word }

// A block and a string hold the position of their declaration in the syntax.
pub type Kind = line | block(Int) | string(Int)

// A comment or a string. A nested comment is part of the outermost one.
pub data Token { span: Span, kind: Kind, opener_size: Int }

// Its parts are whole characters, and it takes in no blank space that could belong to another.
pub spec fn Token.fits(self, text: Str) -> Bool {
  Span { start, end } = @span
  0 <= start < start + @opener_size <= end <= text.size
    and text.is_boundary(start)
    and text.is_boundary(start + @opener_size)
    and text.is_boundary(end)
    and not text[start].is_space()
    and (@kind is :string(_) or can_end_comment(text, end))
}

pub spec fn can_end_comment(text: Str, at: Int) -> Bool {
  lines.is_line_end(text, at) or (lines.has_ink_at(text, at - 1) and at > lines.first_start(text))
}

// The token is really there: a line comment is a declared marker and the rest of its line, and a
// block runs from a declared opener to where it closes.
pub spec fn Token.is_in(self, syntax: Syntax, text: Str) -> Bool {
  Span { start, end } = @span
  @fits(text) and match @kind {
    :line => (any marker in syntax.line_markers {
      marker.size == @opener_size and appears_at(text, marker, start)
    }) and lines.is_rest_of_line(text, start, end)
    :block(index) => syntax.blocks.get(index) is some(block)
      and block.open.size == @opener_size
      and appears_at(text, block.open, start)
      and nesting.unread_among(syntax.blocks, block, text.bytes[start + @opener_size..], 1)
        == text.size - end
      and start + @opener_size + block.close.size <= end
      and appears_at(text, block.close, end - block.close.size)
    :string(_) => true
  }
}

pub spec fn are_in(syntax: Syntax, text: Str, tokens: [Token]) -> Bool {
  are_apart(tokens) and every token in tokens { token.is_in(syntax, text) }
}

pub spec fn are_comments(text: Str, tokens: [Token]) -> Bool {
  are_apart(tokens) and every token in tokens { token.fits(text) and token.kind is not :string(_) }
}

// All that uncommenting may change: the comment, and the spaces before it.
pub spec fn Token.reach(self, text: Str) -> Span {
  Span { start: lines.spaces_start(text, @span.start), end: @span.end }
}

pub spec fn reach_of(text: Str, comments: [Token]) -> Span {
  if comments.size == 0 { return Span { start: 0, end: 0 } }
  Span { start: comments[0].reach(text).start, end: comments[comments.size - 1].span.end }
}

pub proof fn reaches_are_apart(text: Str, comments: [Token]) {
  require are_comments(text, comments)

  claim every upper in comments {
    every lower in comments {
      if upper.span.end <= lower.span.start { upper.span.end <= lower.reach(text).start }
    }
  }

  claim every comment in comments { reach_of(text, comments).covers(comment.reach(text)) }
}

// They're in order, and none is empty or overlaps another.
pub spec fn are_apart(tokens: [Token]) -> Bool {
  (every token in tokens { token.span.start < token.span.end }) and every j in 0..tokens.size {
    every i in 0..j { tokens[i].span.end <= tokens[j].span.start }
  }
}

// A line comment with blank space after its marker, which can't be a border.
pub spec fn Token.is_set_off(self, text: Str) -> Bool {
  @kind == :line and @body_in(text).size > 0 and @body_in(text)[0].is_space()
}

pub spec fn are_set_off(text: Str, tokens: [Token]) -> Bool {
  every token in tokens { token.is_set_off(text) }
}

pub spec fn Token.body_in(self, text: Str) -> [u8] {
  spans.part_of(text, @span.start + @opener_size, @span.end)
}

// A line comment with a space after its marker.
pub spec fn Token.is_padded_line(self, text: Str) -> Bool {
  @kind == :line
    and @span.start + @opener_size < @span.end
    and appears_at(text, " ", @span.start + @opener_size)
}

pub spec fn are_padded_lines(text: Str, tokens: [Token]) -> Bool {
  every token in tokens { token.is_padded_line(text) }
}

pub spec fn Token.comments_out(self, at: Int) -> Bool { @kind is not :string(_) and @span.has(at) }

// The place isn't inside a token, and nothing before it is unclosed.
pub spec fn Tokens.is_clear_at(self, at: Int) -> Bool {
  (@unclosed else at) >= at and every token in @all { not token.span.start < at < token.span.end }
}

pub spec fn Tokens.has_token_at(self, at: Int) -> Bool {
  any token in @all { token.span.has(at) }
}

pub spec fn Tokens.has_comment_at(self, at: Int) -> Bool {
  any token in @all { token.comments_out(at) }
}

pub fn Token.belongs_to(self, text: Str) -> Bool {
  text.slice(@span.start, @span.end) is some(whole) and whole.is_boundary(@opener_size)
}

pub fn Token.opener(self, text: Str) -> Str {
  proved require @fits(text)

  @span.of(text)[..@opener_size]
}

// What follows a comment's marker or opener.
pub fn Token.body(self, text: Str) -> Str {
  proved require @fits(text)

  @span.of(text)[@opener_size..]
}

pub data Tokens {
  // In the order of the text.
  all: List<Token>,

  // The first opener or quote that nothing closes. It's passed over, or one half-typed `/*` would
  // make all the rest of the text count as commented.
  unclosed: Int?,
}

data Opener { mark: Text, kind: Kind }

// If `continues` is true, a line comment that ends in a backslash takes in the next line. That's
// only for finding out what a change would do, since everything else ignores such backslashes.
pub fn find(syntax: Syntax, text: Str, continues: Bool = false) -> Tokens {
  claim are_apart(result.all) and every token in result.all { token.fits(text) }
  claim continues or are_in(syntax, text, result.all)
  claim continues or reading.is_reading(syntax, text, result, text.size)

  openers = openers_of(syntax)
  can_open = first_bytes_of(openers)

  // Once an opener is unclosed, the later ones like it are all inside it, and aren't looked for.
  var wanted = copy openers
  var found = Tokens { all: [], unclosed: none }, at = 0
  while at < text.size {
    invariant 0 <= at <= text.size
    invariant every each in wanted { is_declared(syntax, each.mark, each.kind) }
    invariant found.unclosed is not none or wanted == openers
    invariant every token in found.all { token.span.end <= at }

    // What's been found is the correct reading of the text so far.
    invariant continues or reading.is_reading(syntax, text, found, at)
    decreases text.size - at

    start = at
    at += 1
    proof opener_is_listed(syntax, text, openers, start)
    if not can_open[text[start]] { continue }
    index = winner_at(syntax, wanted, text, start) else continue
    if token_at(syntax, text, wanted[index], start, continues) is some(token) {
      found.all.push(token)
      at = token.span.end
    } else {
      _ = wanted.remove(index)
      if found.unclosed is none { found.unclosed = start }
    }
  }

  found
}

// Whether any opener starts with each byte.
fn first_bytes_of(openers: [Opener]) -> [Bool; 256] {
  proved require every opener in openers { opener.mark.size > 0 }

  claim every opener in openers { result[opener.mark[0]] }

  var can_open = [false; 256]
  for opener in openers { can_open[opener.mark[0]] = true }
  can_open
}

// Which opener is read at a place. An empty comment counts as one opener, so that `/**/` wins over
// `/**`. The longest wins, and of those that tie, the first.
fn winner_at(syntax: Syntax, openers: [Opener], text: Str, at: Int) -> Int? {
  proved require 0 <= at < text.size
  proved require every each in openers { is_declared(syntax, each.mark, each.kind) }

  claim if result is some(index) {
    0 <= index < openers.size and appears_at(text, openers[index].mark, at)
  }

  claim if are_openers_of(syntax, openers) {
    if result is some(index) {
      wins_at(syntax, text, openers[index], at)
    } else {
      reading.opener_size(syntax, text, at) == 0
    }
  }

  var winner: Int? = none, longest = 0
  for i, opener in openers {
    size = size_at(syntax, opener, text, at)
    if size > longest { (winner, longest) = (i, size) }
  }

  proof leader_wins(syntax, text, openers, at, winner, longest)
  winner
}

// How long an opener is at a place, with its closer if that comes at once, or 0 if it isn't there.
fn size_at(syntax: Syntax, opener: Opener, text: Str, at: Int) -> Int {
  proved require 0 <= at < text.size, is_declared(syntax, opener.mark, opener.kind)

  claim result == strength_of(syntax, text, opener, at)

  if not opens_at(opener, text, at) { return 0 }
  :block(index) = opener.kind else return opener.mark.size
  nesting.empty_size(syntax.blocks[index], text.bytes[at..]) else opener.mark.size
}

// The token that an opener begins, or none if it's never closed.
fn token_at(syntax: Syntax, text: Str, opener: Opener, start: Int, continues: Bool) -> Token? {
  proved require is_declared(syntax, opener.mark, opener.kind), appears_at(text, opener.mark, start)

  claim if result is some(token) {
    token.fits(text) and token.span.start == start and (continues or token.is_in(syntax, text))
  }

  claim if not continues and wins_at(syntax, text, opener, start) {
    if result is some(token) {
      reading.is_read(syntax, text, token)
    } else {
      reading.is_unclosed(syntax, text, start)
    }
  }

  proof utf8_match(text, opener.mark, start)
  inside = start + opener.mark.size
  end = match opener.kind {
    :line if continues => lines.continued_end(text, inside)
    :line => lines.end_of(text, inside)
    :block(block) => try nesting.block_end(syntax.blocks[block], text, inside, syntax.blocks)
    :string(quote) => try string_end(syntax.quotes[quote], text, inside)
  }

  Token { span: Span { start, end }, kind: opener.kind, opener_size: opener.mark.size }
}

// The tokens that have a byte in the span.
pub fn Tokens.overlapping(self, span: Span) -> [Token] {
  proved require are_apart(@all)

  claim are_apart(result)
  claim every token in result { @all.has(token) and token.span.overlaps(span) }
  claim every token in @all {
    if token.span.overlaps(span) { result.has(token) }
  }

  rest = @all[@all.partition_point(token => token.span.end <= span.start)..]
  rest[..rest.partition_point(token => token.span.start < span.end)]
}

// Whether the span has something other than blank space, and all of that is in comments.
pub fn Tokens.comment_out(self, text: Str, span: Span) -> Bool {
  proved require span.fits(text), span.is_trimmed(text)
  proved require are_apart(@all),
    every token in @all {
      token.span.fits(text) and lines.has_ink_at(text, token.span.start)
    }

  claim if result {
    not span.is_empty()
      and every at in span.start..span.end { text[at].is_space() or @has_comment_at(at) }
  }

  claim if not result and not span.is_empty() {
    any at in span.start..span.end { not text[at].is_space() and not @has_comment_at(at) }
  }

  claim if result {
    every token in @overlapping(span) { token.kind is not :string(_) }
  }

  if lines.is_blank(span.of(text)) { return false }

  touched = @overlapping(span)
  var at = span.start
  for i, token in touched {
    invariant at == if i == 0 { span.start } else { touched[i - 1].span.end }
    invariant every done in span.start..min(at, span.end) {
      text[done].is_space() or @has_comment_at(done)
    }

    spec first = max(span.start, token.span.start)
    prove span.has(first) and not text[first].is_space()
    if token.kind is :string(_) { return false }
    if at < token.span.start and not lines.is_blank(text[at..token.span.start]) { return false }
    at = token.span.end
  }

  prove every gap in at..span.end { not @has_comment_at(gap) }
  at >= span.end or lines.is_blank(text[at..span.end])
}

// Whether an opener that's put after `before` would run into it and be read as something else, as
// `/*` after `/` is read as `//`.
pub fn would_merge(syntax: Syntax, before: Str, opener: Str) -> Bool {
  proved require opener.size > 0

  if before.is_empty() { return false }
  if has_word_at(before, before.size - 1) and has_word_at(opener, 0) { return true }

  for other in openers_of(syntax) {
    mark = other.mark.bytes
    for cut in 1..mark.size {
      if before.bytes.ends_with(mark[..cut])
          and (opener.bytes.starts_with(mark[cut..]) or mark[cut..].starts_with(opener)) {
        return true
      }
    }
  }

  false
}

// Whether a closer that's put at `at` would run into a word there, or split a marker from the rest
// of its word.
pub fn would_change_next(syntax: Syntax, text: Str, at: Int, closer: Str) -> Bool {
  proved require at > 0, text.is_boundary(at), closer.size > 0

  claim result or not nesting.runs_on(closer, text.bytes[at..])

  if has_word_at(closer, closer.size - 1) { return has_word_at(text.bytes[at..], 0) }
  is_inside_word(text, at) and openers_of(syntax).any(each => text[at..].starts_with(each.mark))
}

// A string that can't span lines stops at a line ending that isn't escaped, even if it isn't
// closed.
fn string_end(quote: Quote, text: Str, inside: Int) -> Int? {
  proved require quote.mark.size > 0, 0 <= inside <= text.size

  claim if result is some(end) { inside <= end <= text.size and text.is_boundary(end) }
  claim result == reading.quote_end(quote, text, inside, false)

  var is_escaped = false
  for at in inside..text.size {
    invariant reading.quote_end(quote, text, at, is_escaped)
      == reading.quote_end(quote, text, inside, false)

    if is_escaped {
      // One backslash escapes both bytes of CR LF.
      is_escaped = text.bytes[at..].starts_with("\r\n")
      continue
    }

    if text[at] is '\n' | '\r' and not quote.spans_lines { return at }
    if text.bytes[at..].starts_with(quote.mark) { return at + quote.mark.size }
    is_escaped = quote.backslash_escapes and text[at] == '\\'
  }

  if quote.spans_lines { none } else { text.size }
}

// The longest come first, so that one wins over an empty comment that's just as long.
fn openers_of(syntax: Syntax) -> List<Opener> {
  claim are_openers_of(syntax, result)

  var openers = syntax.line_markers.map(mark => Opener { mark, kind: :line })
  for i, block in syntax.blocks { openers.push(Opener { mark: block.open, kind: :block(i) }) }
  for i, quote in syntax.quotes { openers.push(Opener { mark: quote.mark, kind: :string(i) }) }
  openers.sort_by(opener => -opener.mark.size)
  openers
}

fn opens_at(opener: Opener, text: Str, at: Int) -> Bool {
  proved require 0 <= at <= text.size

  claim result == is_whole_at(text, opener.mark, at)

  text.bytes[at..].starts_with(opener.mark)
    and not is_inside_word(text, at)
    and not is_inside_word(text, at + opener.mark.size)
}
