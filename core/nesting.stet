// Where a block comment ends.

import ./reading { splits_word }
import ./syntaxes { Block }
import ./words

// How many bytes of a text are left once the `depth` blocks that are open at its start have closed,
// or none if they never do. This is what it means for a block to end, in every claim.
pub spec fn unread(block: Block, text: [u8], depth: Int) -> Int? {
  decreases text.size

  claim if result is some(left) { left >= 0 and (depth <= 0 or left < text.size) }

  if depth <= 0 { return text.size }
  if text.size == 0 { return none }
  if begins(text, block.close) { return unread(block, text[block.close.size..], depth - 1) }
  if block.nests and begins(text, block.open) {
    return unread(block, text[block.open.size..], depth + 1)
  }

  unread(block, text[words.step(text)..], depth)
}

pub spec fn begins(text: [u8], mark: [u8]) -> Bool {
  mark.size > 0 and appears_at(text, mark, 0) and not splits_word(text, mark.size)
}

// The closer would be only the start of a word, if this came after it.
pub spec fn runs_on(closer: [u8], after: [u8]) -> Bool { splits_word(closer + after, closer.size) }

// Where a block comment ends, given where its opener ends.
pub fn block_end(block: Block, text: Str, inside: Int) -> Int? {
  proved require block.close.size > 0, block.open.size > 0, 0 <= inside <= text.size

  claim (result is none) == (unread(block, text.bytes[inside..], 1) is none)
  claim if result is some(end) {
    unread(block, text.bytes[inside..], 1) == text.size - end
      and inside + block.close.size <= end
      and appears_at(text, block.close, end - block.close.size)
      and text.is_boundary(end)
  }

  var depth = 1, at = inside
  while at < text.size {
    invariant inside <= at <= text.size and 1 <= depth <= at + 1
    invariant unread(block, text.bytes[at..], depth) == unread(block, text.bytes[inside..], 1)
    decreases text.size - at

    if starts_with_whole(text.bytes[at..], block.close) {
      at += block.close.size
      depth -= 1
      if depth == 0 { return at }
    } else if block.nests and starts_with_whole(text.bytes[at..], block.open) {
      at += block.open.size
      depth += 1
    } else {
      at += words.first_size(text.bytes[at..])
    }
  }

  none
}

fn starts_with_whole(text: [u8], mark: [u8]) -> Bool {
  text.starts_with(mark) and not words.is_inside_word(text, mark.size)
}
