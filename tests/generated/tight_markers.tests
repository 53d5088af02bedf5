// Generated texts, under syntaxes that prefer tight line markers. A call does what it would without
// that declaration, apart from the spaces after those markers.

import commenting { Edit, Selection, Style, Syntax }
import random { Rng }
import ../helpers { Language, continued, tight }
import ../model { boxes_among, is_blank, is_break, is_word, read_comments }
import ../samples {
  few_samples, many_samples, pick, random_rivals, random_selection, random_syntax, random_text,
  styles_of,
}

fn any_syntax(edit rng: Rng) -> Syntax {
  language = Language.all[rng.below(Language.all.size)]
  match rng.below(6) {
    0 => random_syntax(edit rng)
    1 => random_rivals(edit rng)
    2 => Syntax.new(["#", "#{pick(edit rng, ["", " ", "\t", "  "])}a"])
    3 => continued(language.syntax())
    else => language.syntax()
  }
}

// Lines that begin with what a tight marker could run into.
fn random_starts(edit rng: Rng, syntax: Syntax) -> Text {
  marks = syntax.line_markers + syntax.blocks.map(block => block.open)
  lines = List.filled_by(1 + rng.below(4), _ => {
    mark = pick(edit rng, marks)
    tail = mark.last_bytes(rng.below(mark.size + 1))
    pick(edit rng, ["", "", " ", "\t"]) + pick(edit rng, [tail, tail, "a", "----"])
  })

  lines.join("\n")
}

// Checks a text and a selection under each of many syntaxes, which may be real or made up.
fn check_under_any_syntax<E>(seed: u64, check: fn(Syntax, Str, Selection) fails E) {
  var rng = random.new(seed)
  for _ in 0..many_samples {
    syntax = any_syntax(edit rng) catch _ { continue }
    text = if rng.below(2) == 0 {
      random_starts(edit rng, syntax)
    } else {
      random_text(edit rng, syntax)
    }

    check(syntax, text, random_selection(edit rng, text))
  }
}

test "tight markers only leave out their spaces, and keep them only for a cause" (seed: u64) {
  check_under_any_syntax(seed, (syntax, text, selection) => {
    for style in styles_of(syntax) { check_tight_comment(syntax, text, selection, style) }
  })
}

fn check_tight_comment(syntax: Syntax, text: Str, selection: Selection, style: Style) {
  padded = commenting.comment(syntax, text, selection, style) catch _ { return }
  off = commenting.comment(tight(syntax), text, selection, style)
  for split in [false, true] {
    expect commenting.toggle(tight(syntax), off.text, off.selection, split: split).text == text
  }

  if style != :line or is_blank(text, selection) {
    expect off == padded
    return
  }

  reading = read_comments(syntax, text)
  if reading.is_broken { return }
  (start, end) = reading.passage(text, selection, takes_lines: true)
  marked_end = end + padded.text.size - text.size
  expected = without_spaces(syntax.line_markers[0], padded, start, marked_end)
  tight_end = end + expected.text.size - text.size
  if off == expected {
    expect read_comments(syntax, off.text).comments_out(off.text, start, tight_end)
  } else {
    expect off == padded and is_misread(syntax, expected.text[start..tight_end])
  }
}

// Deletes the space after the marker on each nonblank line of a range, as an editor would.
fn without_spaces(marker: Str, padded: Edit, start: Int, end: Int) -> Edit {
  var spaces = List<Int>(), at = start
  for line in padded.text.bytes[start..end].split_where(is_break) {
    if line.find_where(byte => not byte.is_space()) is some(column) {
      spaces.push(at + column + marker.size)
    }

    at += line.size + 1
  }

  var text = padded.text
  for space in reverse spaces { text = "{text[..space]}{text[space + 1..]}" }
  Selection { anchor, head } = padded.selection
  Edit {
    text,
    selection: Selection {
      anchor: anchor - spaces.count(space => space < anchor),
      head: head - spaces.count(space => space < head),
    },
  }
}

// Whether a tight marker on these lines is part of a word or a longer opener, or they make a box.
fn is_misread(syntax: Syntax, marked: Str) -> Bool {
  marker = syntax.line_markers[0]
  openers = syntax.line_markers
    + syntax.blocks.map(block => block.open)
    + syntax.blocks.map(block => block.open + block.close)
  var runs: List<List<Text>> = [[]]
  for indented in marked.replace("\r\n", "\n").split_in(ascii_set("\r\n")) {
    line = indented.trim()
    if is_word(line, marker.size - 1) and is_word(line, marker.size) { return true }
    if openers.any(opener => opener.size > marker.size and line.starts_with(opener)) { return true }

    if line.strip_prefix(marker) is some(body) {
      runs[runs.size - 1].push(body)
    } else {
      runs.push([])
    }
  }

  runs.any(run => boxes_among(syntax, run).size > 0)
}

test "a space is taken just if every comment has it, and one has words right after it" (seed: u64) {
  syntax = tight(each(Language.c, Language.python, Language.lua).syntax())
  var rng = random.new(seed)
  for _ in 0..many_samples {
    bodies = List.filled_by(1 + rng.below(4), _ => {
      pick(edit rng, ["", " ", " ", " ", "  ", "\t", " \t", " \u{c}"])
        + pick(edit rng, ["a", "é ", ""])
    })

    is_taken = lose_their_space(bodies)
    gap = pick(edit rng, ["\n", "\r\n", "\n\n"])
    text = bodies.map(body => syntax.line_markers[0] + body).join(gap)
    expect commenting.uncomment(syntax, text, Selection { anchor: 0, head: text.size }).text
      == bodies.map(body => body.trim_prefix(if is_taken { " " } else { "" })).join(gap)
  }
}

fn lose_their_space(bodies: [Text]) -> Bool {
  said = bodies.filter(body => body.trim() != "")
  said.all(body => body.starts_with(" ")) and said.any(body => body == " {body.trim_start()}")
}

// Paragraphs of code, with an empty line between each two.
fn random_paragraphs(edit rng: Rng, indents: [Text]) -> List<List<Text>> {
  List.filled_by(1 + rng.below(3), _ => {
    List.filled_by(1 + rng.below(3), _ => {
      pick(edit rng, indents) + pick(edit rng, ["a", "if b:", "é ", "@c", "/ d", "import *"])
    })
  })
}

fn text_of(paragraphs: [List<Text>]) -> Text {
  paragraphs.map(lines => lines.join("\n")).join("\n\n")
}

// No two of these indents are one space apart, which README.md gives as the exception.
test "code that's toggled off comes back with its indentation from blocks or boxes" (seed: u64) {
  syntax = tight(each(Language.all).syntax())
  var rng = random.new(seed)
  for _ in 0..few_samples {
    paragraphs = random_paragraphs(edit rng, ["", "  ", "    ", "      ", "\t", "\t\t"])
    check_keeps_indentation(syntax, text_of(paragraphs))
  }
}

test "any text comes back from blocks or boxes, unless a run is indented by one space" (seed: u64) {
  syntax = tight(each(Language.all).syntax())
  var rng = random.new(seed)
  for _ in 0..few_samples {
    text = "a{random_text(edit rng, syntax)}b"
    lines = text.replace("\r\n", "\n").split_in(ascii_set("\r\n")).map(line => "{line}")
    if lines.split_where(line => line.trim() == "").any(run => lose_their_space(run)) { continue }
    check_keeps_indentation(syntax, text)
  }
}

fn check_keeps_indentation(syntax: Syntax, text: Str) {
  off = commenting.toggle(syntax, text, Selection { anchor: 0, head: text.size })
  for style in styles_of(syntax).filter(style => style != :line) {
    restyled = commenting.restyle(syntax, off.text, off.selection, style)
    expect commenting.toggle(syntax, restyled.text, restyled.selection).text == text
  }
}

test "restyling takes a space just if it would come off the run, or off them all" (seed: u64) {
  syntax = tight(each(Language.c, Language.python, Language.lua).syntax())
  var rng = random.new(seed)
  for _ in 0..few_samples {
    runs = random_paragraphs(edit rng, [" ", " ", "  ", "  ", "   ", "\t", " \t"])
    text = text_of(runs.map(run => run.map(body => syntax.line_markers[0] + body)))
    said = text_of(runs.map(run => {
      is_taken = lose_their_space(run) or lose_their_space(runs.flatten())
      run.map(body => body.trim_prefix(if is_taken { " " } else { "" }))
    }))

    for style in styles_of(syntax).filter(style => style != :line) {
      restyled = commenting.restyle(syntax, text, Selection { anchor: 0, head: text.size }, style)
      expect commenting.uncomment(syntax, restyled.text, restyled.selection).text == said
    }
  }
}

test "tight markers change only line comments' spaces in uncommenting and splitting" (seed: u64) {
  split = each(false, true)
  check_under_any_syntax(seed, (syntax, text, selection) => {
    undeclared = commenting.uncomment(syntax, text, selection, split) catch _ { return }
    on = commenting.uncomment(tight(syntax), text, selection, split)
    expect on.text.replace(" ", "") == undeclared.text.replace(" ", "")

    if has_no_markers(syntax, text, selection) { expect on == undeclared }
  })
}

fn has_no_markers(syntax: Syntax, text: Str, selection: Selection) -> Bool {
  reading = read_comments(syntax, text)
  not reading.is_broken and not reading.comments_in(text, selection).any(((start, _)) => {
    syntax.line_markers.any(marker => text[start..].starts_with(marker))
  })
}

test "tight markers change only spaces in restyling, and not what counts as commented" (seed: u64) {
  check_under_any_syntax(seed, (syntax, text, selection) => {
    expect commenting.is_commented(tight(syntax), text, selection)
      == commenting.is_commented(syntax, text, selection)
    for style in Style.all { check_tight_restyle(syntax, text, selection, style) }
  })
}

fn check_tight_restyle(syntax: Syntax, text: Str, selection: Selection, style: Style) {
  declared = tight(syntax)

  // A caret converts its neighbors too.
  is_caret = selection.anchor == selection.head
  reach = if is_caret { Selection { anchor: 0, head: text.size } } else { selection }
  undeclared = commenting.restyle(syntax, text, selection, style) catch problem {
    _ = commenting.restyle(declared, text, selection, style) catch same {
      expect same == problem
      return
    }

    // A space that's kept can break up what would have been misread.
    expect problem is :ambiguous and not has_no_markers(syntax, text, reach)
    return
  }

  restyled = commenting.restyle(declared, text, selection, style)
  expect without_padding(syntax, style, restyled.text)
    == without_padding(syntax, style, undeclared.text)

  if has_no_markers(syntax, text, reach) { expect restyled == undeclared }
}

// A space can widen a box, and so its rules. It can also make an empty line a blank one, which gets
// no marker.
fn without_padding(syntax: Syntax, style: Style, text: Str) -> Text {
  bare = text.replace(" ", "")
  marker = syntax.line_markers.first() else return bare
  match style {
    :block => bare
    :boxed if syntax.blocks.size > 0 => bare.replace("*", "")
    :boxed => bare.replace("*", "").replace("{marker.char_list().last() else '*'}", "")
    :line => bare.split_in(ascii_set("\r\n"))
      .map(line => if line.trim() == "" or line.trim() == marker.replace(" ", "") {
        ""
      } else {
        line
      })
      .join("\n")
  }
}
