// What it means for a new block not to close early, and why it doesn't. None of this runs.

import ../lines { all_blank }
import ../nesting { begins, runs_on, unread, unread_among }
import ../selections { Selection }
import ../spans { Span }
import ../syntaxes { Block }
import ../words
import ./reading { splits_word }

// One block comment has taken the place of all that was selected, and the rest is unchanged.
pub spec fn is_in_one_block(block: Block, text: Str, selection: Selection, changed: Str) -> Bool {
  any passage: Span {
    selections.is_in(selection, text, passage) and is_one_block(block, text, passage, changed)
  }
}

// The same for a span.
pub spec fn encloses(block: Block, text: [u8], span: Span, changed: [u8]) -> Bool {
  any passage: Span {
    passage.has_ink_of(span, text) and is_one_block(block, text, passage, changed)
  }
}

// `changed` is `text` with one block comment in place of the passage.
pub spec fn is_one_block(block: Block, text: [u8], passage: Span, changed: [u8]) -> Bool {
  opaque

  if not 0 <= passage.start <= passage.end <= text.size { return false }
  after = text[passage.end..]
  end = changed.size - after.size
  passage.start <= end
    and changed[..passage.start] == text[..passage.start]
    and changed[end..] == after
    and is_whole_block(block, changed[passage.start..end], after)
}

// After any blank space, the comment opens a block, which closes at its very end and no sooner.
pub spec fn is_whole_block(block: Block, comment: [u8], after: [u8]) -> Bool {
  any margin in 0..comment.size {
    all_blank(comment[..margin])
      and appears_at(comment, block.open, margin)
      and unread(block, comment[margin + block.open.size..] + after, 1) == after.size
  }
}

// Those count only the block's own delimiters. The other blocks' empty comments make no difference
// unless it nests, and even then they don't if they're like `/***/` in a `/*`.
pub proof fn own_delimiters_decide(declared: [Block], block: Block, text: [u8], depth: Int) {
  require block.is_valid(), not block.nests or every other in declared { is_neutral(block, other) }
  decreases text.size

  claim unread_among(declared, block, text, depth) == unread(block, text, depth)

  if depth <= 0 or text.size == 0 { return }
  empty = nesting.longest_empty(declared, text)
  if begins(text, block.close) {
    own_delimiters_decide(declared, block, text[block.close.size..], depth - 1)
  } else if not (block.nests and begins(text, block.open)) {
    own_delimiters_decide(declared, block, text[words.step(text)..], depth)
  } else if empty <= block.open.size {
    own_delimiters_decide(declared, block, text[block.open.size..], depth + 1)
  } else {
    own_delimiters_decide(declared, block, text[empty..], depth)
    prove every other in declared {
      if nesting.begins_empty(text, other) and other.open.size + other.close.size == empty {
        unread(block, text[block.open.size..], depth + 1) == unread(block, text[empty..], depth)
      }
    } by {
      empty_is_closed(block, other, text, block.open.size, depth)
    }
  }
}

// If the other's empty comment begins with the block's opener, it has no more of the block's
// delimiters until the closer that ends it.
spec fn is_neutral(block: Block, other: Block) -> Bool {
  empty = other.open.bytes + other.close
  if block.open.size == 0 or not appears_at(empty, block.open, 0) { return true }
  other.close == block.close
    and block.open.size <= other.open.size
    and every at in block.open.size..other.open.size {
      not appears_at(empty, block.close, at) and empty[at] != block.open[0]
    }
}

proof fn empty_is_closed(block: Block, other: Block, text: [u8], at: Int, depth: Int) {
  require block.is_valid(), is_neutral(block, other), depth > 0
  require nesting.begins_empty(text, other),
    appears_at(other.open.bytes + other.close, block.open, 0)
  require block.open.size <= at <= other.open.size
  decreases other.open.size - at

  spec end = other.open.size + other.close.size

  claim unread(block, text[at..], depth + 1) == unread(block, text[end..], depth)

  if at == other.open.size { return }
  empty_is_closed(block, other, text, at + words.step(text[at..]), depth)
}

// The padding before a closer can't be part of a delimiter, as it could be of `end end`.
pub spec fn can_be_padded(block: Block) -> Bool {
  not has_blank_before(block.close, block.close)
    and not (block.nests and has_blank_before(block.open, block.close))
}

// A block can be padded, and can end with the passage.
pub spec fn can_enclose(block: Block, text: [u8], passage: Span) -> Bool {
  can_be_padded(block) and not runs_on(block.close, spans.part_of(text, passage.end, text.size))
}

spec fn has_blank_before(mark: [u8], closer: [u8]) -> Bool {
  any at in 1..mark.size { mark[at - 1].is_space() and closer.first() == mark[at] }
}

// How many blocks are open after a text, if `depth` were before it. Once it's 0, it stays 0.
pub spec fn depth_after(block: Block, text: [u8], depth: Int) -> Int {
  decreases text.size

  if depth <= 0 or text.size == 0 { return depth }
  if begins(text, block.close) {
    return depth_after(block, text[block.close.size..], depth - 1)
  }

  if block.nests and begins(text, block.open) {
    return depth_after(block, text[block.open.size..], depth + 1)
  }

  depth_after(block, text[words.step(text)..], depth)
}

// The text neither closes a block that it's in, nor leaves another open.
pub spec fn is_balanced(block: Block, text: [u8]) -> Bool { depth_after(block, text, 1) == 1 }

// No word or delimiter lies across the cut.
pub spec fn is_clean_cut(block: Block, text: [u8], cut: Int) -> Bool {
  not splits_word(text, cut)
    and not crosses(block.close, text, cut)
    and not (block.nests and crosses(block.open, text, cut))
}

pub spec fn crosses(mark: [u8], text: [u8], cut: Int) -> Bool {
  any at in 0..cut { cut < at + mark.size and appears_at(text, mark, at) }
}

pub proof fn replacing_gives_one_block(block: Block, text: [u8], passage: Span, comment: [u8]) {
  require 0 <= passage.start <= passage.end <= text.size
  require is_whole_block(block, comment, text[passage.end..])

  spec changed = text[..passage.start] + comment + text[passage.end..]

  claim is_one_block(block, text, passage, changed)
}

// A balanced text that's padded with blank space makes a whole block.
pub proof fn padded_block_is_whole(
  block: Block,
  margin: [u8],
  left: [u8],
  body: [u8],
  right: [u8],
  after: [u8],
) {
  require block.is_valid(), can_be_padded(block), is_balanced(block, body)
  require all_blank(margin), all_blank(left), all_blank(right), right.size > 0
  require not runs_on(block.close, after)

  claim is_whole_block(block, margin + block.open + (left + body + right) + block.close, after)

  blanks_are_ignored(block, left, body, right, 1)
  block_is_whole(block, margin, left + body + right, after)
}

pub proof fn block_is_whole(block: Block, margin: [u8], inside: [u8], after: [u8]) {
  require block.is_valid(),
    all_blank(margin),
    is_balanced(block, inside),
    not runs_on(block.close, after)
  require is_clean_cut(block, inside + (block.close.bytes + after), inside.size)

  spec comment = margin + block.open + inside + block.close

  claim is_whole_block(block, comment, after)

  reads_in_two_parts(block, inside, block.close.bytes + after, 1)
}

// If a padded closer ends the block, the text before it was balanced.
pub proof fn closed_text_is_balanced(block: Block, text: [u8]) {
  require block.is_valid(), can_be_padded(block), unread(block, text + [' '] + block.close, 1) == 0

  claim is_balanced(block, text)

  blanks_are_ignored(block, [], text, [' '], 1)
  reads_in_two_parts(block, text + [' '], block.close, 1)
}

pub proof fn reads_in_two_parts(block: Block, first: [u8], second: [u8], depth: Int) {
  require is_clean_cut(block, first + second, first.size)
  decreases first.size

  spec text = first + second
  spec between = depth_after(block, first, depth)

  claim depth_after(block, text, depth) == depth_after(block, second, between)
  claim if between > 0 { unread(block, text, depth) == unread(block, second, between) }
  claim if between <= 0 {
    unread(block, first, depth) is some(left) and unread(block, text, depth) == left + second.size
  }

  if depth <= 0 or first.size == 0 { return }
  closes = begins(text, block.close)
  opens = block.nests and begins(text, block.open)
  step = if closes { block.close.size } else if opens { block.open.size } else { words.step(text) }
  prove words.step(text) == words.step(first)
  prove text[step..] == first[step..] + second
  next = if closes { depth - 1 } else if opens { depth + 1 } else { depth }
  reads_in_two_parts(block, first[step..], second, next)
}

pub proof fn plain_text_is_ignored(block: Block, text: [u8], from: Int, depth: Int) {
  require not text.contains(block.close), not (block.nests and text.contains(block.open))
  require 0 <= from <= text.size
  decreases text.size - from

  claim depth_after(block, text[from..], depth) == depth

  if from < text.size {
    plain_text_is_ignored(block, text, from + words.step(text[from..]), depth)
  }
}

// Text on each side changes nothing, if every delimiter is wholly in the middle.
pub proof fn sides_are_ignored(block: Block, left: [u8], middle: [u8], right: [u8], depth: Int) {
  require keeps_out_of(block.close, left, middle, right)
  require not block.nests or keeps_out_of(block.open, left, middle, right)
  require left.size == 0 or left[left.size - 1].is_space(), right.size == 0 or right[0].is_space()

  claim depth_after(block, left + middle + right, depth) == depth_after(block, middle, depth)

  reads_in_two_parts(block, left + middle, right, depth)
  reads_in_two_parts(block, left, middle, depth)
  plain_text_is_ignored(block, left, 0, depth)
  plain_text_is_ignored(block, right, 0, depth_after(block, middle, depth))
}

pub spec fn keeps_out_of(mark: [u8], left: [u8], middle: [u8], right: [u8]) -> Bool {
  not left.contains(mark)
    and not right.contains(mark)
    and not crosses(mark, left + middle, left.size)
    and not crosses(mark, left + middle + right, left.size + middle.size)
}

pub proof fn blanks_are_ignored(block: Block, left: [u8], middle: [u8], right: [u8], depth: Int) {
  require block.is_valid(), all_blank(left), all_blank(right)

  claim depth_after(block, left + middle + right, depth) == depth_after(block, middle, depth)

  sides_are_ignored(block, left, middle, right, depth)
}

pub proof fn no_mark_crosses_a_break(mark: [u8], text: [u8], cut: Int) {
  require syntaxes.is_mark(mark), lines.has_break_at(text, cut)

  claim not crosses(mark, text, cut) and not crosses(mark, text, cut + 1)
}
