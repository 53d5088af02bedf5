// What an editor does most, tried on generated texts: toggling, with no style and often at a caret.

import commenting { Edit, Selection, Syntax }
import random
import ../helpers { Language }
import ../model { is_blank, is_break, range_of, read_comments }
import ../samples { many_samples, pick, random_selection, random_text, remarks_in, styles_of }

// Checks texts that a compiler could read, each with a selection that isn't blank.
fn check_readable_texts<E>(syntax: Syntax, seed: u64, check: fn(Str, Selection) fails E) {
  var rng = random.new(seed)
  for _ in 0..many_samples {
    text = random_text(edit rng, syntax)
    selection = random_selection(edit rng, text)
    if read_comments(syntax, text).is_broken or is_blank(text, selection) { continue }
    check(text, selection)
  }
}

test "toggling switches code off and back on, and switches a comment on" (seed: u64) {
  syntax = each(Language.all).syntax()
  check_readable_texts(syntax, seed, (text, selection) => {
    (start, end) = range_of(text, selection)
    is_commented = read_comments(syntax, text).comments_out(text, start, end)
    for style in styles_of(syntax).map(style => some(style)) + [none] {
      toggled = commenting.toggle(syntax, text, selection, style)
      if is_commented {
        expect toggled == commenting.uncomment(syntax, text, selection)
      } else {
        expect toggled == commenting.comment(syntax, text, selection, style)
        expect commenting.toggle(syntax, toggled.text, toggled.selection, style).text == text
      }
    }
  })
}

test "uncommenting keeps what a comment says, and leaves other lines alone" (seed: u64) {
  syntax = each(Language.all).syntax()
  check_readable_texts(syntax, seed, (text, selection) => {
    reading = read_comments(syntax, text)
    (first, last) = range_of(text, selection)
    if not reading.comments_out(text, first, last) {
      expect commenting.uncomment(syntax, text, selection) fails :not_commented
      return
    }

    on = commenting.uncomment(syntax, text, selection)
    (start, end) = reading.passage(text, selection, takes_lines: true)
    expect on.text.starts_with(text[..start]) and on.text[start..].ends_with(text[end..])

    // Words may meet, since half of one can be commented out: `a/* b */` is `ab`.
    expect on.text != text and remarks_in(on.text).join("") == remarks_in(text).join("")
  })
}

test "with no style, whole lines get line markers and anything less gets a block" (seed: u64) {
  syntax = each(Language.all).syntax()
  check_readable_texts(syntax, seed, (text, selection) => {
    reading = read_comments(syntax, text)
    (start, end) = reading.passage(text, selection, takes_lines: false)
    (first, last) = reading.passage(text, selection, takes_lines: true)
    is_whole_lines = text[first..last].trim() == text[start..end].trim()
    gets_markers = syntax.blocks.is_empty() or (is_whole_lines and syntax.line_markers.size > 0)
    expect commenting.comment(syntax, text, selection)
      == commenting.comment(syntax, text, selection, if gets_markers { :line } else { :block })
  })
}

test "each nonblank line gets a marker, in the column of the least indented one" (seed: u64) {
  syntax = each(Language.all).syntax()
  marker = syntax.line_markers.first() else return
  check_readable_texts(syntax, seed, (text, selection) => {
    (start, end) = read_comments(syntax, text).passage(text, selection, takes_lines: true)
    expect commenting.comment(syntax, text, selection, :line).text
      == "{text[..start]}{with_markers(marker, text[start..end])}{text[end..]}"
  })
}

test "restyling puts the markers of a block's own lines where commenting would" (seed: u64) {
  syntax = each(Language.c, Language.rust, Language.haskell, Language.lua).syntax()
  (marker, block) = (syntax.line_markers[0], syntax.blocks[0])
  var rng = random.new(seed)
  ending = pick(edit rng, ["\n", "\r\n", "\r"])
  indents: List<Text> = ["", "  ", "    ", "       ", "\t", "\t "]
  code = pick(edit rng, indents) + pick(edit rng, ["x; ", "f(x)", "\"é\"\t"])
  title = pick(edit rng, ["", " a", " é b"])
  below = List.filled_by(1 + rng.below(4), _ => pick(edit rng, indents) + "c").join(ending)

  text = "{code}{block.open}{title}{ending}{below} {block.close}"
  first_line = if title.is_empty() { code } else { "{code}{marker}{title}" }
  expect commenting.restyle(syntax, text, Selection { anchor: 0, head: text.size }, :line).text
    == "{first_line}{ending}{with_markers(marker, below)}"
}

fn with_markers(marker: Str, passage: Str) -> Text {
  lines = passage.split_in(ascii_set("\r\n"))
  nonblank = lines.filter(line => not line.trim().is_empty())
  var column = 0
  while nonblank.all(line => line[column].is_space() and line[column] == nonblank[0][column]) {
    column += 1
  }

  var marked = "", rest = passage
  for line in lines {
    marked.add(
      if line.trim().is_empty() { line } else { "{line[..column]}{marker} {line[column..]}" }
    )
    rest = rest[line.size..]
    if rest.next_char() is some(ending) { marked.push_char(ending) }
  }

  marked
}

test "a block or a box takes what the selection grows to, and no more" (seed: u64) {
  syntax = each(Language.all).syntax()
  check_readable_texts(syntax, seed, (text, selection) => {
    for style in styles_of(syntax).filter(style => style != :line) {
      before = read_comments(syntax, text)
      (start, end) = before.passage(text, selection, takes_lines: style == :boxed)
      off = commenting.comment(syntax, text, selection, style).text
      expect off.starts_with(text[..start].trim_end()) and off.ends_with(text[end..].trim_start())
      expect read_comments(syntax, off).code(off, 0, off.size)
        == before.code(text, 0, start) + before.code(text, end, text.size)
    }
  })
}

test "a caret stays with its character, as long as only its line changes" (seed: u64) {
  syntax = each(Language.all).syntax()
  check_readable_texts(syntax, seed, (sample, selection) => {
    at = selection.head
    text = "{sample[..at]}@{sample[at..]}"
    if read_comments(syntax, text).is_broken { return }

    for side in 0..=1 {
      caret = Selection { anchor: at + side, head: at + side }
      off = commenting.comment(syntax, text, caret)
      check_caret(syntax, Edit { text, selection: caret }, off)
      check_caret(syntax, Edit { text, selection: caret }, commenting.toggle(syntax, text, caret))
    }
  })
}

// The caret was next to the text's only `@`.
fn check_caret(syntax: Syntax, before: Edit, after: Edit) {
  reading = read_comments(syntax, before.text)
  (start, end) = reading.passage(before.text, before.selection, takes_lines: true)
  is_caret = after.selection.anchor == after.selection.head

  // An unclosed string may be continued into a blank line, which doesn't change.
  expect is_caret == not before.text.bytes[start..end].trim_end().any(is_break)
  if is_caret { expect past_landmark(after) == past_landmark(before) }
}

fn past_landmark(step: Edit) -> Int { step.selection.head - step.text.cut('@').0.size }
