// Where a block comment ends.

import ./syntaxes { Block }

// How many bytes of a text are left once the `depth` blocks that are open at its start have closed,
// or none if they never do. This is what it means for a block to end, in every claim.
pub spec fn unread(block: Block, text: [u8], depth: Int) -> Int? {
  decreases text.size

  claim if result is some(left) { left >= 0 and (depth <= 0 or left < text.size) }

  if depth <= 0 { return text.size }
  if text.size == 0 { return none }
  if begins(text, block.close) { return unread(block, text[block.close.size..], depth - 1) }
  if block.nests and begins(text, block.open) {
    return unread(block, text[block.open.size..], depth + 1)
  }

  unread(block, text[1..], depth)
}

pub spec fn begins(text: [u8], mark: [u8]) -> Bool { mark.size > 0 and appears_at(text, mark, 0) }

// Where a block comment ends, given where its opener ends.
pub fn block_end(block: Block, text: Str, inside: Int) -> Int? {
  proved require block.close.size > 0, block.open.size > 0, 0 <= inside <= text.size

  claim (result is none) == (unread(block, text.bytes[inside..], 1) is none)
  claim if result is some(end) {
    unread(block, text.bytes[inside..], 1) == text.size - end
      and inside + block.close.size <= end
      and appears_at(text, block.close, end - block.close.size)
      and text.is_boundary(end)
  }

  if not block.nests {
    found = text.bytes[inside..].find_bytes(block.close)
    proof first_closer_ends_it(block, text.bytes[inside..], found else (text.size - inside))
    proof utf8_match(text, block.close, inside + (found else 0))
    return inside + (try found) + block.close.size
  }

  var depth = 1, at = inside
  while at < text.size {
    invariant inside <= at <= text.size and 1 <= depth <= at + 1
    invariant unread(block, text.bytes[at..], depth) == unread(block, text.bytes[inside..], 1)
    decreases text.size - at

    if text.bytes[at..].starts_with(block.close) {
      at += block.close.size
      depth -= 1
      if depth == 0 { return at }
    } else if text.bytes[at..].starts_with(block.open) {
      at += block.open.size
      depth += 1
    } else {
      at += 1
    }
  }

  none
}

proof fn first_closer_ends_it(block: Block, text: [u8], at: Int) {
  require not block.nests, block.close.size > 0, 0 <= at <= text.size
  require every earlier in 0..at { not appears_at(text, block.close, earlier) }

  claim if at == text.size { unread(block, text, 1) is none }
  claim if appears_at(text, block.close, at) {
    unread(block, text, 1) == text.size - at - block.close.size
  }

  if at > 0 { first_closer_ends_it(block, text[1..], at - 1) }
}
