// What it means to read a text correctly, from left to right. None of this runs.

part earlier_lines

import unicode
import ../lines
import ../nesting { unread_among }
import ../selections { Selection }
import ../spans { part_of }
import ../syntaxes { Quote, Syntax }
import ../tokens { Kind, Token, Tokens }
import ../words

// `found` has exactly the comments and strings that begin before `end`, or before the first that's
// never closed.
pub spec fn is_reading(syntax: Syntax, text: [u8], found: Tokens, end: Int) -> Bool {
  limit = found.unclosed else end
  (every token in found.all { token.span.start >= limit or is_read(syntax, text, token) })
    and (every at in 0..limit { opener_size(syntax, text, at) == 0 or found.has_token_at(at) })
    and (found.unclosed is none
      or (0 <= limit < end and is_unclosed(syntax, text, limit) and not found.has_token_at(limit)))
}

// Something is selected, and all of it that isn't blank is in the comments that were found.
pub spec fn is_all_comments(found: Tokens, text: Str, selection: Selection) -> Bool {
  not selection.is_blank(text) and every at in 0..text.size {
    if selection.has_ink_at(text, at) { found.has_comment_at(at) }
  }
}

pub spec fn is_read(syntax: Syntax, text: [u8], token: Token) -> Bool {
  token.opener_size == opener_size(syntax, text, token.span.start)
    and kind_at(syntax, text, token.span.start) == token.kind
    and token_end(syntax, text, token.span.start) == token.span.end
}

pub spec fn is_unclosed(syntax: Syntax, text: [u8], at: Int) -> Bool {
  opener_size(syntax, text, at) > 0 and token_end(syntax, text, at) is none
}

// The size of the opener that's read at a place, or 0 if there's none.
pub spec fn opener_size(syntax: Syntax, text: [u8], at: Int) -> Int {
  opaque

  claim result == 0 or is_opener(syntax, text, at, result)
  claim every size in 1..=text.size {
    if is_opener(syntax, text, at, size) { not wins_over(syntax, text, at, size, result) }
  }

  strongest(syntax, text, at, text.size)
}

spec fn strongest(syntax: Syntax, text: [u8], at: Int, most: Int) -> Int {
  claim result == 0 or (result <= most and is_opener(syntax, text, at, result))
  claim every size in 1..=most {
    if is_opener(syntax, text, at, size) { not wins_over(syntax, text, at, size, result) }
  }

  if most <= 0 { return 0 }
  best = strongest(syntax, text, at, most - 1)
  if is_opener(syntax, text, at, most) and wins_over(syntax, text, at, most, best) {
    most
  } else {
    best
  }
}

// The longer opener wins, but one that's followed at once by its closer wins over any that's
// shorter than the two together.
pub spec fn wins_over(syntax: Syntax, text: [u8], at: Int, size: Int, other: Int) -> Bool {
  lead = strength(syntax, text, at, size) - strength(syntax, text, at, other)
  lead > 0 or (lead == 0 and size > other)
}

pub spec fn strength(syntax: Syntax, text: [u8], at: Int, size: Int) -> Int {
  if kind_of(syntax, part_of(text, at, at + size)) is some(:block(index))
      and syntax.blocks.get(index) is some(block)
      and nesting.begins_empty(part_of(text, at, text.size), block) {
    return size + block.close.size
  }

  size
}

pub spec fn is_opener(syntax: Syntax, text: [u8], at: Int, size: Int) -> Bool {
  0 <= at < at + size <= text.size
    and kind_of(syntax, text[at..at + size]) is not none
    and not splits_word(text, at)
    and not splits_word(text, at + size)
}

pub spec fn splits_word(text: [u8], at: Int) -> Bool {
  is_in_word(text, at - 1) and is_in_word(text, at)
}

// The byte is one of a character that words are made of.
pub spec fn is_in_word(text: [u8], at: Int) -> Bool {
  opaque

  claim if result { 0 <= at < text.size }
  claim if 0 <= at < text.size and text[at] < 128 { result == is_in_words(Int(text[at])) }

  word_character_size(text, at) > 0
    or word_character_size(text, at - 1) > 1
    or word_character_size(text, at - 2) > 2
    or word_character_size(text, at - 3) > 3
}

// The size of such a character that starts here, or 0 if none does.
pub spec fn word_character_size(text: [u8], at: Int) -> Int {
  if 0 <= at < text.size and utf8_whole(text, at) and is_in_words(utf8_point(text, at)) {
    utf8_width(text[at])
  } else {
    0
  }
}

// Words are made of `_`, and the letters, accents and numbers of any script. A byte order mark is
// none of those, so a marker can follow one.
pub spec fn is_in_words(code: Int) -> Bool {
  if code < 128 {
    return code >= 0 and u8(code) is 'a'..='z' | 'A'..='Z' | '0'..='9' | '_'
  }

  code != 0xfeff and is_letter_mark_or_number(code)
}

spec fn is_letter_mark_or_number(code: Int) -> Bool {
  opaque

  u32.of(code) is some(point)
    and Char.of(point) is some(character)
    and unicode.category(character).label[0] is 'L' | 'M' | 'N'
}

pub spec fn kind_of(syntax: Syntax, mark: [u8]) -> Kind? {
  if any marker in syntax.line_markers { marker == mark } { return :line }
  if syntax.blocks.find_where(block => block.open == mark) is some(index) { return :block(index) }
  :string(try syntax.quotes.find_where(quote => quote.mark == mark))
}

pub spec fn kind_at(syntax: Syntax, text: [u8], at: Int) -> Kind? {
  kind_of(syntax, part_of(text, at, at + opener_size(syntax, text, at)))
}

pub spec fn token_end(syntax: Syntax, text: [u8], at: Int) -> Int? {
  opaque

  end_of_kind(syntax, try kind_at(syntax, text, at), text, at + opener_size(syntax, text, at))
}

pub spec fn end_of_kind(syntax: Syntax, kind: Kind, text: [u8], inside: Int) -> Int? {
  match kind {
    :line => lines.line_end(text, inside)
    :block(index) => {
      block = try syntax.blocks.get(index)
      text.size - (try unread_among(syntax.blocks, block, part_of(text, inside, text.size), 1))
    }
    :string(index) => quote_end(try syntax.quotes.get(index), text, inside, false)
  }
}

pub spec fn quote_end(quote: Quote, text: [u8], at: Int, is_escaped: Bool) -> Int? {
  decreases text.size - at

  claim if result is some(end) { not quote.spans_lines or end >= at + quote.mark.size }
  claim if result is some(end) and 0 <= at < text.size and not lines.is_break(text[at]) {
    quote.mark.size == 0 or end > at
  }

  claim if result is some(end) and 0 <= at <= text.size { end >= at }

  if at < 0 or at >= text.size {
    return if quote.spans_lines { none } else { text.size }
  }

  if is_escaped {
    return quote_end(quote, text, at + 1, appears_at(text, "\r\n", at))
  }

  if lines.is_break(text[at]) and not quote.spans_lines { return at }
  if appears_at(text, quote.mark, at) { return at + quote.mark.size }
  quote_end(quote, text, at + 1, quote.backslash_escapes and text[at] == '\\')
}
