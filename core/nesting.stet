// Where a block comment ends.

import ./proofs/reading { splits_word }
import ./syntaxes { Block }
import ./words

// How many bytes of a text are left once the `depth` blocks that are open at its start have closed,
// or none if they never do. This is what it means for a block to end, in every claim. An empty
// comment of any of the declared blocks wins over a shorter opener.
pub spec fn unread_among(declared: [Block], block: Block, text: [u8], depth: Int) -> Int? {
  decreases text.size

  claim if result is some(left) { left >= 0 and (depth <= 0 or left < text.size) }

  if depth <= 0 { return text.size }
  if text.size == 0 { return none }
  if begins(text, block.close) {
    return unread_among(declared, block, text[block.close.size..], depth - 1)
  }

  if block.nests and begins(text, block.open) {
    empty = longest_empty(declared, text)
    if empty > block.open.size { return unread_among(declared, block, text[empty..], depth) }
    return unread_among(declared, block, text[block.open.size..], depth + 1)
  }

  unread_among(declared, block, text[words.step(text)..], depth)
}

// The same, if only the block's own delimiters count.
pub spec fn unread(block: Block, text: [u8], depth: Int) -> Int? {
  unread_among([], block, text, depth)
}

// The size of the longest empty comment that a text begins with, or 0 if there's none.
pub spec fn longest_empty(blocks: [Block], text: [u8]) -> Int {
  claim 0 <= result <= text.size
  claim result == 0 or any block in blocks {
    begins_empty(text, block) and block.open.size + block.close.size == result
  }

  last = blocks.last() else return 0
  size = if begins_empty(text, last) { last.open.size + last.close.size } else { 0 }
  max(size, longest_empty(blocks[..blocks.size - 1], text))
}

pub spec fn begins_empty(text: [u8], block: Block) -> Bool {
  begins(text, block.open) and begins(text[block.open.size..], block.close)
}

pub spec fn begins(text: [u8], mark: [u8]) -> Bool {
  mark.size > 0 and appears_at(text, mark, 0) and not splits_word(text, mark.size)
}

// The closer would be only the start of a word, if this came after it.
pub spec fn runs_on(closer: [u8], after: [u8]) -> Bool { splits_word(closer + after, closer.size) }

// Where a block comment ends, given where its opener ends.
pub fn block_end(block: Block, text: Str, inside: Int, declared: [Block] = []) -> Int? {
  proved require block.close.size > 0, block.open.size > 0, 0 <= inside <= text.size
  proved require every each in declared { each.is_valid() }

  claim (result is none) == (unread_among(declared, block, text.bytes[inside..], 1) is none)
  claim if result is some(end) {
    unread_among(declared, block, text.bytes[inside..], 1) == text.size - end
      and inside + block.close.size <= end
      and appears_at(text, block.close, end - block.close.size)
      and text.is_boundary(end)
  }

  var depth = 1, at = inside
  while at < text.size {
    invariant inside <= at <= text.size and 1 <= depth <= at + 1
    invariant unread_among(declared, block, text.bytes[at..], depth)
      == unread_among(declared, block, text.bytes[inside..], 1)
    decreases text.size - at

    if starts_with_whole(text.bytes[at..], block.close) {
      at += block.close.size
      depth -= 1
      if depth == 0 { return at }
    } else if block.nests and starts_with_whole(text.bytes[at..], block.open) {
      empty = longest_empty_size(declared, text.bytes[at..])
      at += max(empty, block.open.size)
      if empty <= block.open.size { depth += 1 }
    } else {
      at += words.first_size(text.bytes[at..])
    }
  }

  none
}

fn longest_empty_size(blocks: [Block], text: [u8]) -> Int {
  proved require every block in blocks { block.is_valid() }

  claim result == longest_empty(blocks, text)

  var longest = 0
  for block in blocks { longest = max(longest, empty_size(block, text) else 0) }

  longest
}

// The size of the block's empty comment, such as `/**/`, if a text starts with that.
pub fn empty_size(block: Block, text: [u8]) -> Int? {
  proved require block.open.size > 0, block.close.size > 0

  claim result == if begins_empty(text, block) { block.open.size + block.close.size } else { none }

  is_empty =
    starts_with_whole(text, block.open) and starts_with_whole(text[block.open.size..], block.close)
  if is_empty { block.open.size + block.close.size } else { none }
}

fn starts_with_whole(text: [u8], mark: [u8]) -> Bool {
  text.starts_with(mark) and not words.is_inside_word(text, mark.size)
}
