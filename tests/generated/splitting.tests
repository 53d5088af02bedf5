// Splitting, tried on generated blocks.

import commenting { Block, Edit, Selection, Style, Syntax }
import random { Rng }
import ../clashes
import ../helpers { Language, continued }
import ../model { is_break, is_word, range_of, read_comments }
import ../samples {
  pick, random_continued, random_selection, random_syntax, random_text, some_samples,
}

fn range(start: Int, end: Int) -> Selection { Selection { anchor: start, head: end } }

fn line_number(text: [u8], at: Int) -> Int { text[..at].replace("\r\n", "\n").count(is_break) }

fn ink_in(text: Str, start: Int, end: Int) -> List<Int> {
  List.filled_by(max(end - start, 0), i => start + i).filter(at => not text[at].is_space())
}

// The numbers of the lines on which a selection has something nonblank.
fn lines_selected(text: Str, selection: Selection) -> List<Int> {
  (first, last) = range_of(text, selection)
  var numbers = ink_in(text, first, last).map(at => line_number(text, at))
  numbers.dedup()
  numbers
}

// Some lines, and the block that commenting made of them.
data Sample { said: Text, text: Text, style: Style }

fn Sample.of(edit rng: Rng, syntax: Syntax, said: Str) -> Sample {
  style: Style = if rng.below(2) == 0 { :block } else { :boxed }
  Sample { said, text: commenting.comment(syntax, said, range(0, said.size), style).text, style }
}

// What a split should give, by way of the plain reader and `comment`. The selection is of the
// lines that are switched on, and there's none unless the block is split.
fn Sample.split_slowly(self, syntax: Syntax, selection: Selection) -> (Text, Selection?) {
  said = @said
  selected = lines_selected(@text, selection)
  taken = ink_in(said, 0, said.size).filter(at => selected.has(line_number(said, at) + 1))
  if taken.is_empty() {
    comes_off = selected == [0] or selected == [line_number(@text, @text.size)]
    return (if comes_off { said } else { @text }, none)
  }

  words = range(taken[0], taken[taken.size - 1] + 1)
  (start, end) = read_comments(syntax, said).passage(said, words, takes_lines: true)
  above = @with_piece_off(syntax, 0, start)
  split = above + said[start..end] + @with_piece_off(syntax, end, said.size)
  if split == said { return (said, none) }
  on = ink_in(split, above.size, above.size + end - start)
  (split, range(on[0], on[on.size - 1] + 1))
}

// A range of what's said, with all but the blank lines at its ends commented out.
fn Sample.with_piece_off(self, syntax: Syntax, start: Int, end: Int) -> Text {
  ink = ink_in(@said, start, end)
  if ink.is_empty() { return @said[start..end] }
  first = (@said.bytes[..ink[0]].find_last_where(is_break) else -1) + 1
  last = range_of(@said, range(ink[ink.size - 1], ink[ink.size - 1])).1
  piece = @said[first..last]
  var off = commenting.comment(syntax, piece, range(0, piece.size), @style).text

  // One line has no ending of its own for a box to copy.
  if not piece.bytes.any(is_break) {
    endings = ["\r\n", "\r", "\n"].filter(ending => {
      if last < @said.size {
        @said[last..].starts_with(ending)
      } else {
        @said[..first].ends_with(ending)
      }
    })

    off = off.replace("\n", endings[0])
  }

  "{@said[start..first]}{off}{@said[last..end]}"
}

test "a split is what uncommenting the block and commenting the rest would give" (seed: u64) {
  syntax = each(Language.all).syntax()
  if syntax.blocks.is_empty() { return }
  var rng = random.new(seed)
  for _ in 0..some_samples {
    said = "  a\n{random_text(edit rng, syntax)}b".replace("\u{feff}", "")
    if read_comments(syntax, said).is_broken { continue }
    sample = Sample.of(edit rng, syntax, said)
    selection = random_selection(edit rng, sample.text)
    (expected, on) = sample.split_slowly(syntax, selection)
    split = commenting.uncomment(syntax, sample.text, selection, split: true)
    expect split.text == expected
    if on is some(words) {
      check_selection(sample.text, selection, split, words)
    } else if expected == said {
      expect split == commenting.uncomment(syntax, sample.text, selection)
    } else {
      expect split.selection == selection
    }
  }
}

fn check_selection(text: Str, selection: Selection, split: Edit, on: Selection) {
  line = line_number(split.text, on.anchor)
  if selection.anchor != selection.head or line != line_number(split.text, on.head) {
    expect split.selection
      == if selection.head < selection.anchor { range(on.head, on.anchor) } else { on }
    return
  }

  caret = split.selection.head
  expect split.selection.anchor == caret and line_number(split.text, caret) == line

  // No border, escape or code has a small letter, so those all remain.
  expect letters_after(split.text, caret) == letters_after(text, selection.head)
  if text[selection.head] is 'a'..='z' { expect split.text[caret] == text[selection.head] }
}

fn letters_after(text: Str, at: Int) -> List<u8> {
  text.bytes[at..].split_where(is_break)[0].filter(byte => byte is 'a'..='z')
}

test "a backslash has a split refused just when a compiler would see other code" (seed: u64) {
  syntax = each(Language.c, Language.rust, Language.lua).syntax()
  var rng = random.new(seed)
  for _ in 0..some_samples {
    sample = Sample.of(edit rng, syntax, "a\n{random_continued(edit rng, syntax)}b")
    selection = random_selection(edit rng, sample.text)
    (expected, some(on)) = sample.split_slowly(syntax, selection) else continue
    reading = read_comments(syntax, expected, continues: true)
    if reading.code(expected, on.head, expected.size).is_empty() {
      expect commenting.toggle(continued(syntax), sample.text, selection, split: true).text
        == expected
    } else {
      expect commenting.toggle(
        continued(syntax),
        sample.text,
        selection,
        split: true,
      ) fails :cannot_split(0)
    }
  }
}

// A block as a person might write it. Each text line has one `w`, which nothing else has.
fn random_block(edit rng: Rng, block: Block) -> Text {
  (top, gutter, edge, bottom) = match rng.below(3) {
    0 => (pick(edit rng, ["", " ", " w", "w"]), "", "", pick(edit rng, ["", " ", "w ", "  w "]))
    1 => ("*****", " *", " *", " *****")
    else => (" ===", " |", "", " === ")
  }

  rows = List.filled_by(rng.below(5), _ => {
    "{gutter}{pick(edit rng, ["", " w", "   f(w);", " w isn't", " 2 * w"])}{edge}\n"
  })

  "{block.open}{top}\n{rows.join("")}{bottom}{block.close}"
}

test "the selected lines of hand-written blocks are switched on, and no others" (seed: u64) {
  syntax = each(Language.all).syntax()
  if syntax.blocks.is_empty() { return }
  var rng = random.new(seed)
  for _ in 0..some_samples {
    blocks = List.filled_by(1 + rng.below(3), _ => {
      random_block(edit rng, syntax.blocks[rng.below(syntax.blocks.size)]) + "\n"
    })

    text = blocks.join("")
    selection = random_selection(edit rng, text)
    split = commenting.uncomment(syntax, text, selection, split: true).text
    reading = read_comments(syntax, split)
    words = ink_in(split, 0, split.size).filter(at => split[at] == 'w')
    expect words.map(at => reading.comment_at[at] is none) == which_go_on(blocks, selection)
  }
}

// For each text line of the blocks, whether the selection should switch it on.
fn which_go_on(blocks: [Text], selection: Selection) -> List<Bool> {
  text = blocks.join("")
  selected = lines_selected(text, selection)
  var go_on = List<Bool>(), start = 0
  for block in blocks {
    end = start + block.size
    text_lines =
      ink_in(text, start, end).filter(at => text[at] == 'w').map(at => line_number(text, at))
    delimiters = [line_number(text, start), line_number(text, end - 1)]
    comes_off = delimiters.any(line => selected == [line] and not text_lines.has(line))
    go_on.append(text_lines.map(line => comes_off or selected.has(line)))
    start = end
  }

  go_on
}

test "in any text, the pieces are off, and uncommenting them finishes the job" (seed: u64) {
  syntax = each(Language.all).syntax()
  var rng = random.new(seed)
  for _ in 0..some_samples { check_any_split(edit rng, syntax, may_clash: false) }
}

test "under a made-up syntax, a split's pieces are off unless a clash has it refused" (seed: u64) {
  var rng = random.new(seed)
  for _ in 0..5 * some_samples {
    syntax = random_syntax(edit rng) catch _ { continue }
    check_any_split(edit rng, syntax, may_clash: true)
  }
}

// Selects some of one block, which may hold anything and be anywhere.
fn check_any_split(edit rng: Rng, syntax: Syntax, may_clash: Bool) {
  block = rng.choice(syntax.blocks) else return
  before = pick(edit rng, ["", "a\n  ", random_text(edit rng, syntax)])
  inside = "{random_text(edit rng, syntax)}\n{random_text(edit rng, syntax)}"
  written = "{block.open}{inside.replace(block.close, "")}{block.close}"
  text = before + written + pick(edit rng, ["", "\nb", random_text(edit rng, syntax)])
  within = random_selection(edit rng, written)
  selection = range(before.size + within.anchor, before.size + within.head)
  reading = read_comments(syntax, text)
  if reading.is_broken or within.anchor == within.head { return }
  [(start, end)] = reading.comments_in(text, selection) else return
  if not commenting.is_commented(syntax, text, selection) { return }

  head = text[..start].trim_end()
  tail = text[end..].trim_start()
  plain = commenting.uncomment(syntax, text, selection).text
  split = commenting.uncomment(syntax, text, selection, split: true) catch :cannot_split(at) {
    expect at == start
    said = range(head.size, plain.size - tail.size)
    expect can_leave_open(syntax, plain, said.anchor, said.head)
      or (may_clash
        and [Style.block, :boxed].any(style => clashes.has_any(syntax, plain, said, style)))
    return
  }

  if split.text == text or split.text == plain { return }
  expect split.text.starts_with(head) and split.text.ends_with(tail)
  first = min(split.selection.anchor, split.selection.head)
  last = max(split.selection.anchor, split.selection.head)
  upper = without_piece(syntax, split.text, last, split.text.size - tail.size)
  expect without_piece(syntax, upper, head.size, first) == plain

  // The other order works too, unless the upper piece leaves something open into the lower.
  lower = without_piece(syntax, split.text, head.size, first)
  taken_end = lower.size - (split.text.size - last)
  lower_start = lower.size - split.text[last..].trim_start().size
  if not is_open_at(syntax, lower, lower_start) {
    expect without_piece(syntax, lower, taken_end, lower.size - tail.size) == plain
  }
}

fn is_open_at(syntax: Syntax, text: Str, at: Int) -> Bool {
  read_comments(syntax, text[..at]).is_broken
    or (read_comments(syntax, text).token_at.get(at) is some(some(opener)) and opener < at)
}

// Whether what a block said has an opener that it doesn't close, or runs into the code before it so
// as to make an opener or spoil a line marker.
fn can_leave_open(syntax: Syntax, plain: Str, start: Int, end: Int) -> Bool {
  reading = read_comments(syntax, plain)
  reading.is_broken
    or read_comments(syntax, plain[start..end]).is_broken
    or (reading.token_at[start] is some(opener) and opener < start)
    or (is_word(plain, start - 1)
      and syntax.line_markers.any(
        marker => is_word(marker, 0) and plain[start..].starts_with(marker)
      ))
}

// Checks that a range is blank or is one comment, and uncomments it.
fn without_piece(syntax: Syntax, text: Str, start: Int, end: Int) -> Text {
  if text[start..end].trim().is_empty() { return text }
  reading = read_comments(syntax, text)
  expect reading.comments_out(text, start, end)
  expect reading.comments_in(text, range(start, end)).size == 1
  commenting.uncomment(syntax, text, range(start, end), split: true).text
}
