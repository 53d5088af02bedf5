// The rules in NOTES.md, tried on generated texts.

import commenting { Block, Selection, Style, Syntax }
import random { Rng }
import ../clashes
import ../helpers { Language, with_doc_blocks }
import ../model { range_of, read_comments }
import ../samples {
  many_samples, random_marks, random_rivals, random_selection, random_string, random_syntax,
  random_text, remarks_in, styles_of,
}

test "a selection is commented exactly when every nonblank line of it is" (seed: u64) {
  syntax = each(Language.all).syntax()
  var rng = random.new(seed)
  for _ in 0..many_samples {
    text = random_text(edit rng, syntax)
    check_is_commented(syntax, text, random_selection(edit rng, text))
  }
}

fn check_is_commented(syntax: Syntax, text: Str, selection: Selection) {
  reading = read_comments(syntax, text)
  if reading.is_broken { return }

  (start, end) = range_of(text, selection)
  expect commenting.is_commented(syntax, text, selection) == reading.comments_out(text, start, end)
}

// The string is known to be one from how it was made, so no reader has a say in this.
test "nothing in a string is taken for a comment, and what follows it is" (seed: u64) {
  syntax = each(Language.all).syntax()
  var rng = random.new(seed)
  for quote in syntax.quotes {
    string = random_string(edit rng, syntax, quote)
    block = syntax.blocks.first()
    text = "{string} {block?.open else syntax.line_markers[0]} x {block?.close else ""}"
    for at in 0..text.size {
      expect commenting.is_commented(syntax, text, Selection { anchor: at, head: at + 1 })
        == (at > string.size and not text[at].is_space())
    }
  }
}

test "commenting switches off the selection and no more, and can be undone" (seed: u64) {
  syntax = each(Language.all).syntax()
  var rng = random.new(seed)
  for _ in 0..many_samples {
    text = random_text(edit rng, syntax)
    selection = random_selection(edit rng, text)
    check_comment(syntax, text, selection, none)
    for style in styles_of(syntax) { check_comment(syntax, text, selection, style) }
  }
}

fn check_comment(
  syntax: Syntax,
  text: Str,
  selection: Selection,
  style: Style?,
  may_refuse: Bool = false,
) {
  before = read_comments(syntax, text)
  off = commenting.comment(syntax, text, selection, style) catch problem {
    expect (problem is :unclosed(_) and before.is_broken and style != :line)
      or (problem is :ambiguous and may_refuse)
    return
  }

  expect commenting.uncomment(syntax, off.text, off.selection).text == text
  expect commenting.uncomment(syntax, off.text, off.selection, split: true).text == text
  (first, last) = range_of(text, selection)
  if text[first..last].trim().is_empty() {
    expect off.text == text
    return
  }

  // The new selection has the old one's direction and all of it, and nothing outside has changed.
  expect (off.selection.head < off.selection.anchor) == (selection.head < selection.anchor)
  (start, end) = range_of(off.text, off.selection)
  tail = off.text[end..]
  expect text.starts_with(off.text[..start]) and text.ends_with(tail)
  expect text[min(first, start)..start].trim().is_empty()
  expect text[text.size - tail.size..max(last, text.size - tail.size)].trim().is_empty()
  if before.is_broken { return }

  after = read_comments(syntax, off.text)
  expect not after.is_broken and after.comments_out(off.text, start, end)
  expect after.code(off.text, 0, start) == before.code(text, 0, start)
  expect after.code(off.text, end, off.text.size)
    == before.code(text, text.size - tail.size, text.size)

  // A new block is one comment from its opener to its closer.
  if style is some(:block | :boxed) and not syntax.blocks.is_empty() {
    comments = List
      .filled_by(end - start, i => start + i)
      .filter(at => not off.text[at].is_space())
      .map(at => after.comment_at[at])
    expect comments.all(comment => comment == comments[0])
  }
}

test "restyling changes neither the code nor what the comments say" (seed: u64) {
  syntax = each(Language.all).syntax()
  var rng = random.new(seed)
  for _ in 0..many_samples {
    text = random_text(edit rng, syntax)
    selection = random_selection(edit rng, text)
    for style in styles_of(syntax) { check_restyle(syntax, text, selection, style) }
  }
}

fn check_restyle(
  syntax: Syntax,
  text: Str,
  selection: Selection,
  style: Style,
  may_refuse: Bool = false,
) {
  before = read_comments(syntax, text)
  touched = before.comments_in(text, selection)
  is_possible = touched.any(((start, end)) => can_take(style, text[..start], text[end..]))
  changed = commenting.restyle(syntax, text, selection, style) catch problem {
    expect match problem {
      :not_commented => touched.is_empty()
      :shares_line(at) => not is_possible and (before.is_broken or touched[0].0 == at)
      :unclosed(_) => before.is_broken and style != :line
      :ambiguous => before.is_broken or may_refuse
      :bad_offset(_) | :not_declared(_) | :continues_line(_) | :cannot_split(_) => false
    }

    return
  }

  if before.is_broken { return }
  after = read_comments(syntax, changed.text)
  expect is_possible and not after.is_broken
  expect after.code(changed.text, 0, changed.text.size) == before.code(text, 0, text.size)
  expect after.lines_of_code(changed.text) == before.lines_of_code(text)
  expect after.strings == before.strings
  expect remarks_in(changed.text) == remarks_in(text)
}

// Whether a comment between these texts could have the style.
fn can_take(style: Style, before: Str, after: Str) -> Bool {
  breaks = ascii_set("\r\n")
  is_first = before.trim_prefix("\u{feff}").split_in(breaks).last()?.trim() == ""
  is_last = after.cut_in(breaks).0.trim() == ""
  match style {
    :line => is_last
    :block => true
    :boxed => is_first and is_last
  }
}

test "a passage that was commented out comes back after any restyling" (seed: u64) {
  syntax = each(Language.all).syntax()
  styles = styles_of(syntax)
  var rng = random.new(seed)
  for _ in 0..many_samples {
    text = "a{random_text(edit rng, syntax)}b"
    all = Selection { anchor: 0, head: text.size }
    var off = commenting.comment(syntax, text, all, styles[rng.below(styles.size)])
    for _ in 0..3 {
      style = styles[rng.below(styles.size)]
      off = commenting.restyle(syntax, off.text, off.selection, style)
      expect commenting.uncomment(syntax, off.text, off.selection).text == text

      // It really has the new style. A blank line may split it into comments that are each
      // converted.
      if not has_blank_line(text) {
        expect off.text == commenting.comment(syntax, text, all, style).text
      }
    }
  }
}

fn has_blank_line(text: Str) -> Bool {
  text.replace("\r\n", "\n").split_in(ascii_set("\r\n")).any(line => line.trim() == "")
}

test "under a made-up syntax, a call keeps the rules, and is refused only for a clash" (seed: u64) {
  var rng = random.new(seed)
  for _ in 0..many_samples {
    syntax = random_syntax(edit rng) catch _ { continue }
    text = if rng.below(2) == 0 { random_marks(edit rng) } else { random_text(edit rng, syntax) }
    selection = random_selection(edit rng, text)
    check_is_commented(syntax, text, selection)
    for style in styles_of(syntax) {
      may_refuse = clashes.has_any(syntax, text, selection, style)
      check_comment(syntax, text, selection, style, may_refuse)
      check_restyle(syntax, text, selection, style, may_refuse)
    }
  }
}

test "an empty comment is read as one, whatever opener begins like it" (seed: u64) {
  var rng = random.new(seed)
  for _ in 0..many_samples {
    syntax = random_rivals(edit rng) catch _ { continue }
    text = with_empty_comment(edit rng, syntax)
    for at in 0..text.size {
      if not text.is_boundary(at) { continue }
      head = at + text[at..].first_chars(1).size
      check_is_commented(syntax, text, Selection { anchor: at, head })
    }
  }
}

test "every call keeps the rules when `/**` is declared" (seed: u64) {
  syntax = with_doc_blocks()
  var rng = random.new(seed)
  for _ in 0..many_samples {
    text = with_empty_comment(edit rng, syntax)
    selection = random_selection(edit rng, text)
    check_is_commented(syntax, text, selection)
    for style in Style.all {
      check_comment(syntax, text, selection, style)
      check_restyle(syntax, text, selection, style)
    }
  }
}

fn with_empty_comment(edit rng: Rng, syntax: Syntax) -> Text {
  var text = random_text(edit rng, syntax)
  block = syntax.blocks[rng.below(syntax.blocks.size)]
  text.insert(random_selection(edit rng, text).head, block.open + block.close)
  text
}

test "a new block holds nothing that's forbidden, however it came to be written" (seed: u64) {
  var rng = random.new(seed)
  for _ in 0..many_samples {
    syntax = random_syntax(edit rng) catch _ { continue }
    block = syntax.blocks.first() else continue
    text = "b{random_marks(edit rng)}b".replace("\r", "").replace("\n", "\nb")
    all = Selection { anchor: 0, head: text.size }
    for first in styles_of(syntax) {
      // The test above says when a call may be refused.
      off = commenting.comment(syntax, text, all, first) catch :ambiguous { continue }
      if first != :line { check_inside(block, off.text) }
      for second in [Style.block, :boxed] {
        restyled = commenting.restyle(syntax, off.text, off.selection, second) catch :ambiguous {
          continue
        }

        check_inside(block, restyled.text)
      }
    }
  }
}

fn check_inside(block: Block, comment: Str) {
  expect comment.starts_with(block.open) and comment.ends_with(block.close)
  inside = comment[block.open.size..comment.size - block.close.size]
  expect not block.forbidden.any(sequence => inside.contains(sequence))
}
