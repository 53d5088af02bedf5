// Changing a text from the start of a line on doesn't change how the lines before it are read.

part of reading

pub spec fn is_found_in(syntax: Syntax, text: Str, found: Tokens) -> Bool {
  tokens.are_in(syntax, text, found.all) and is_reading(syntax, text, found, text.size)
}

pub spec fn has_opener_that_begins(syntax: Syntax, start: [u8]) -> Bool {
  (any marker in syntax.line_markers { appears_at(marker, start, 0) })
    or (any block in syntax.blocks { appears_at(block.open, start, 0) })
    or any quote in syntax.quotes { appears_at(quote.mark, start, 0) }
}

// The texts are the same up to `cut`, which is where a line starts.
pub spec fn share_lines(syntax: Syntax, text: Str, other: Str, cut: Int) -> Bool {
  0 <= cut < min(text.size, other.size)
    and text.bytes[..cut] == other.bytes[..cut]
    and lines.is_line_start(text, cut)
    and lines.is_line_start(other, cut)
    and not has_opener_that_begins(syntax, "\u{feff}")
}

pub proof fn earlier_lines_read_alike(
  syntax: Syntax,
  text: Str,
  found: Tokens,
  other: Str,
  other_found: Tokens,
  cut: Int,
  at: Int,
) {
  require is_found_in(syntax, text, found), is_found_in(syntax, other, other_found)
  require share_lines(syntax, text, other, cut), found.is_clear_at(cut)
  require not lines.has_break_at(text, cut)
  require 0 <= at <= cut, found.is_clear_at(at), other_found.is_clear_at(at)
  decreases cut - at

  claim other_found.is_clear_at(cut)

  if at == cut { return }
  opener_is_shared(syntax, text, other, cut, at)
  reading_goes_on(syntax, text, found, at)
  if opener_size(syntax, text, at) == 0 {
    earlier_lines_read_alike(syntax, text, found, other, other_found, cut, at + 1)
  } else if token_end(syntax, text, at) is some(end) {
    end_is_shared(syntax, text, other, cut, at)
    earlier_lines_read_alike(syntax, text, found, other, other_found, cut, end)
  }
}

// One step of a reading, from a place that it's known to reach.
pub proof fn reading_goes_on(syntax: Syntax, text: Str, found: Tokens, at: Int) {
  require is_found_in(syntax, text, found), 0 <= at < text.size, found.is_clear_at(at)

  claim if opener_size(syntax, text, at) == 0 {
    found.is_clear_at(at + 1) and not found.has_token_at(at)
  } else if token_end(syntax, text, at) is some(end) {
    found.is_clear_at(end) and any token in found.all {
      token.span.start == at and token.span.end == end and is_read(syntax, text, token)
    }
  } else {
    found.unclosed == at
  }
}

// An opener's bytes are those of a declared mark.
pub proof fn opener_is_a_mark(syntax: Syntax, text: Str, at: Int, start: [u8]) {
  require opener_size(syntax, text, at) > 0

  spec mark = text.bytes[at..at + opener_size(syntax, text, at)]

  claim syntaxes.is_mark(mark) and is_utf8(mark) and appears_at(text, mark, at)
  claim if appears_at(mark, start, 0) { has_opener_that_begins(syntax, start) }
}

proof fn opener_is_shared(syntax: Syntax, text: Str, other: Str, cut: Int, at: Int) {
  require share_lines(syntax, text, other, cut), 0 <= at < cut

  spec size = opener_size(syntax, text, at)

  claim size == opener_size(syntax, other, at)
  claim size == 0 or (at + size < cut and lines.has_break_at(text, cut - 1))

  winner_is_a_rival(syntax, text, other, cut, at)
  winner_is_a_rival(syntax, other, text, cut, at)
}

// The opener that's read in one text is in the other too, and is as strong there.
proof fn winner_is_a_rival(syntax: Syntax, text: Str, other: Str, cut: Int, at: Int) {
  require share_lines(syntax, text, other, cut), 0 <= at < cut

  spec size = opener_size(syntax, text, at)

  claim size == 0 or (at + size < cut and lines.has_break_at(text, cut - 1))
  claim size == 0 or is_opener(syntax, other, at, size)
  claim strength(syntax, other, at, size) == strength(syntax, text, at, size) >= size
  claim size > 0 or strength(syntax, text, at, size) == 0

  if size == 0 { return }
  mark = text.bytes[at..at + size]
  opener_is_a_mark(syntax, text, at, "\u{feff}")
  if kind_of(syntax, mark) is some(:block(index)) {
    empty_is_shared(syntax.blocks[index], text.bytes[at..], other.bytes[at..], cut - at)
  }
}

// The bytes are the same up to `cut`, which is just after a line ending.
spec fn share_start(text: [u8], other: [u8], cut: Int) -> Bool {
  0 < cut <= min(text.size, other.size)
    and text[..cut] == other[..cut]
    and lines.has_break_at(text, cut - 1)
}

proof fn mark_is_shared(mark: [u8], text: [u8], other: [u8], cut: Int) {
  require syntaxes.is_mark(mark), share_start(text, other, cut)

  claim nesting.begins(text, mark) == nesting.begins(other, mark)
  claim if nesting.begins(text, mark) { mark.size < cut }
}

proof fn empty_is_shared(block: syntaxes.Block, text: [u8], other: [u8], cut: Int) {
  require block.is_valid(), share_start(text, other, cut)

  claim nesting.begins_empty(text, block) == nesting.begins_empty(other, block)
  claim if nesting.begins_empty(text, block) { block.open.size + block.close.size < cut }
}

proof fn longest_empty_is_shared(blocks: [syntaxes.Block], text: [u8], other: [u8], cut: Int) {
  require share_start(text, other, cut), every block in blocks { block.is_valid() }

  claim nesting.longest_empty(blocks, other) == nesting.longest_empty(blocks, text) < cut

  last = blocks.last() else return
  empty_is_shared(last, text, other, cut)
  longest_empty_is_shared(blocks[..blocks.size - 1], text, other, cut)
}

proof fn end_is_shared(syntax: Syntax, text: Str, other: Str, cut: Int, at: Int) {
  require share_lines(syntax, text, other, cut), lines.has_break_at(text, cut - 1)
  require 0 <= at < at + opener_size(syntax, text, at) < cut
  require opener_size(syntax, other, at) == opener_size(syntax, text, at)
  require token_end(syntax, text, at) is some(end) and end <= cut
  require not lines.has_break_at(text, cut)

  claim token_end(syntax, other, at) == token_end(syntax, text, at)

  inside = at + opener_size(syntax, text, at)
  kind = kind_at(syntax, text, at) else return
  match kind {
    :line => {}
    :block(index) => block_end_is_shared(
      syntax.blocks,
      syntax.blocks[index],
      text.bytes[inside..],
      other.bytes[inside..],
      cut - inside,
      1,
    )
    :string(index) => quote_end_is_shared(syntax.quotes[index], text, other, cut, inside, false)
  }
}

proof fn block_end_is_shared(
  declared: [syntaxes.Block],
  block: syntaxes.Block,
  text: [u8],
  other: [u8],
  cut: Int,
  depth: Int,
) {
  require block.is_valid(),
    share_start(text, other, cut),
    every each in declared { each.is_valid() }
  decreases cut

  claim if unread_among(declared, block, text, depth) is some(left) and text.size - left <= cut {
    unread_among(declared, block, other, depth) == other.size - (text.size - left)
  }

  if depth <= 0 { return }
  mark_is_shared(block.close, text, other, cut)
  mark_is_shared(block.open, text, other, cut)
  longest_empty_is_shared(declared, text, other, cut)
  prove words.step(text) == words.step(other) <= cut
  empty = nesting.longest_empty(declared, text)
  (step, next) = if nesting.begins(text, block.close) {
    (block.close.size, depth - 1)
  } else if not (block.nests and nesting.begins(text, block.open)) {
    (words.step(text), depth)
  } else if empty > block.open.size {
    (empty, depth)
  } else {
    (block.open.size, depth + 1)
  }

  if step < cut {
    block_end_is_shared(declared, block, text[step..], other[step..], cut - step, next)
  }
}

proof fn quote_end_is_shared(
  quote: Quote,
  text: [u8],
  other: [u8],
  cut: Int,
  at: Int,
  is_escaped: Bool,
) {
  require syntaxes.is_mark(quote.mark), 0 <= at < cut < min(text.size, other.size)
  require share_start(text, other, cut), not lines.has_break_at(text, cut)
  decreases cut - at

  claim if quote_end(quote, text, at, is_escaped) is some(end) and end <= cut {
    quote_end(quote, other, at, is_escaped) == end
  }

  if at + 1 < cut {
    quote_end_is_shared(quote, text, other, cut, at + 1, false)
    quote_end_is_shared(quote, text, other, cut, at + 1, true)
  }
}
