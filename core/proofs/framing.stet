// Why a box of stars doesn't close its block early. None of this runs.

import ../borders { Row, have_endings, joined }
import ../lines { all_blank, is_ending }
import ../nesting
import ../syntaxes { Block }
import ./closing { depth_after, is_balanced }

const blanks = ascii_set(" \t\n\r\u{c}")

// No part of a box can be part of a delimiter, as it could be of `**` or `* /`.
pub spec fn can_be_boxed(block: Block) -> Bool {
  stands_out(block.close) and (not block.nests or (stands_out(block.open) and block.open[0] != '*'))
}

// It has something other than stars and blanks, and has that on both sides of any blank in it.
spec fn stands_out(mark: [u8]) -> Bool {
  has_substance(mark, 0, mark.size) and every at, byte in mark {
    if byte.is_space() {
      has_substance(mark, 0, at) and has_substance(mark, at, mark.size)
    }
  }
}

spec fn has_substance(mark: [u8], start: Int, end: Int) -> Bool {
  any at in 0..mark.size { start <= at < end and not is_filler(mark[at]) }
}

spec fn is_filler(byte: u8) -> Bool { byte == '*' or byte.is_space() }

pub spec fn all_filler(text: [u8]) -> Bool {
  every byte in text { is_filler(byte) }
}

// Some stars and blanks that end with a blank, and then the line's words.
pub spec fn begins_row(left: [u8], line: [u8]) -> Bool {
  opaque

  any start in 0..=line.size { has_words_from(left, line, start) }
}

spec fn has_words_from(left: [u8], line: [u8], start: Int) -> Bool {
  end = words_end(line)
  gutter_size = left.size - (end - start)
  0 <= start <= end
    and gutter_size > 0
    and all_blank(line[..start])
    and is_left_side(left[..gutter_size])
    and left[gutter_size..] == line[start..end]
}

spec fn words_end(line: [u8]) -> Int {
  claim 0 <= result <= line.size and all_blank(line[result..])

  line.skip_back(blanks)
}

// The same, and then some stars and blanks that start with a blank.
pub spec fn is_framed(row: [u8], line: [u8]) -> Bool {
  opaque

  any cut in 0..=row.size { has_edge_from(row, line, cut) }
}

spec fn has_edge_from(row: [u8], line: [u8], cut: Int) -> Bool {
  0 <= cut <= row.size and begins_row(row[..cut], line) and is_right_side(row[cut..])
}

spec fn is_left_side(side: [u8]) -> Bool {
  all_filler(side) and side.size > 0 and side[side.size - 1].is_space()
}

spec fn is_right_side(side: [u8]) -> Bool {
  all_filler(side) and side.size > 0 and side[0].is_space()
}

pub proof fn edge_finishes_a_row(left: [u8], edge: [u8], line: [u8]) {
  claim if begins_row(left, line) and is_right_side(edge) { is_framed(left + edge, line) }
}

pub spec fn are_framed(rows: [Row], plain: [Row]) -> Bool {
  rows.size == plain.size and every i, row in rows {
    row.ending == plain[i].ending and is_framed(row.text, plain[i].text)
  }
}

// Balanced lines make a whole block once they're framed, and have a rule above and below them.
pub proof fn box_is_whole(
  block: Block,
  margin: [u8],
  top: [u8],
  rows: [Row],
  plain: [Row],
  bottom: [u8],
  after: [u8],
) {
  require block.is_valid(),
    can_be_boxed(block),
    all_blank(margin),
    is_left_side(top),
    is_right_side(bottom)
  require are_framed(rows, plain), have_endings(plain), is_balanced(block, joined(plain))
  require not nesting.runs_on(block.close, after)

  spec inside = top + joined(rows) + bottom

  claim if lines.is_break(bottom[0]) {
    closing.is_whole_block(block, margin + block.open + inside + block.close, after)
  }

  if not lines.is_break(bottom[0]) { return }
  frames_are_ignored(block, rows, plain, 1)
  filler_is_ignored(block, top, joined(rows), bottom, 1)
  rule_cuts_cleanly(
    block,
    inside + (block.close.bytes + after),
    inside.size - bottom.size,
    inside.size,
  )
  closing.block_is_whole(block, margin, inside, after)
}

proof fn frames_are_ignored(block: Block, rows: [Row], plain: [Row], depth: Int) {
  require block.is_valid(), can_be_boxed(block), are_framed(rows, plain), have_endings(plain)
  decreases rows.size

  claim depth_after(block, joined(rows), depth) == depth_after(block, joined(plain), depth)

  if rows.size == 0 { return }
  frame_is_ignored(block, rows[0].text, plain[0].text, depth)
  if rows.size == 1 { return }
  reads_by_lines(block, rows[0].text, plain[0].ending, joined(rows[1..]), depth)
  reads_by_lines(block, plain[0].text, plain[0].ending, joined(plain[1..]), depth)
  frames_are_ignored(block, rows[1..], plain[1..], depth_after(block, plain[0].text, depth))
}

proof fn frame_is_ignored(block: Block, row: [u8], line: [u8], depth: Int) {
  require block.is_valid(), can_be_boxed(block), is_framed(row, line)

  claim depth_after(block, row, depth) == depth_after(block, line, depth)

  prove every cut in 0..=row.size {
    every start in 0..=line.size {
      if has_edge_from(row, line, cut) and has_words_from(row[..cut], line, start) {
        depth_after(block, row, depth) == depth_after(block, line, depth)
      }
    }
  } by {
    words = line[start..words_end(line)]
    gutter = row[..cut][..cut - words.size]
    closing.blanks_are_ignored(block, line[..start], words, line[words_end(line)..], depth)
    filler_is_ignored(block, gutter, words, row[cut..], depth)
  }
}

proof fn filler_is_ignored(block: Block, left: [u8], middle: [u8], right: [u8], depth: Int) {
  require can_be_boxed(block), is_left_side(left), is_right_side(right)

  claim depth_after(block, left + middle + right, depth) == depth_after(block, middle, depth)

  closing.sides_are_ignored(block, left, middle, right, depth)
}

proof fn reads_by_lines(block: Block, line: [u8], ending: [u8], rest: [u8], depth: Int) {
  require block.is_valid(), is_ending(ending)

  spec between = depth_after(block, line, depth)

  claim depth_after(block, line + ending + rest, depth) == depth_after(block, rest, between)

  // No delimiter has a line ending in it, so the text can be read in two parts.
  closing.no_mark_crosses_a_break(block.close, line + (ending + rest), line.size)
  closing.reads_in_two_parts(block, line, ending + rest, depth)
  closing.blanks_are_ignored(block, ending, rest, [], between)
}

// The bottom rule runs from a line ending at `start` to the closer at `cut`.
proof fn rule_cuts_cleanly(block: Block, text: [u8], start: Int, cut: Int) {
  require block.is_valid(),
    can_be_boxed(block),
    0 <= start < cut,
    appears_at(text, block.close, cut)
  require lines.is_break(text[start]), every at in start..cut { is_filler(text[at]) }

  claim closing.is_clean_cut(block, text, cut)

  prove every at in start..cut { not appears_at(text, block.close, at) } by {
    if appears_at(text, block.close, at) {
      early_closer_is_filler(block.close, text, at, cut, block.close.size)
    }
  }
}

// A closer that also began in the rule would repeat the rule's bytes all the way along.
proof fn early_closer_is_filler(closer: [u8], text: [u8], early: Int, cut: Int, count: Int) {
  require 0 <= early < cut, appears_at(text, closer, early), appears_at(text, closer, cut)
  require 0 <= count <= closer.size, every at in early..cut { is_filler(text[at]) }

  claim every at in 0..count { is_filler(closer[at]) }

  if count == 0 { return }
  early_closer_is_filler(closer, text, early, cut, count - 1)
}
