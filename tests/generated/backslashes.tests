// Generated texts, under syntaxes in which a backslash continues a line comment. A call does what
// it would without that declaration, unless a compiler would then see different code.

import commenting { Selection, Style, Syntax }
import random
import ../helpers { Language, continued }
import ../model { is_blank, is_break, read_comments }
import ../samples { random_continued, random_selection, random_text, some_samples, styles_of }

const languages: List<Language> = [:c, :rust, :python, :lua]

// Checks texts whose blocks and strings are closed, each with a selection that isn't blank.
fn check_continued_texts<E>(syntax: Syntax, seed: u64, check: fn(Str, Selection, Style) fails E) {
  var rng = random.new(seed)
  for _ in 0..some_samples {
    text = if rng.below(4) == 0 {
      random_text(edit rng, syntax).replace("\n", "\\\n")
    } else {
      random_continued(edit rng, syntax)
    }

    selection = random_selection(edit rng, text)
    if read_comments(syntax, text).is_broken or code_of(syntax, text) is none { continue }
    if is_blank(text, selection) { continue }
    for style in styles_of(syntax) { check(text, selection, style) }
  }
}

// What a compiler sees, or none if it would refuse the text.
fn code_of(syntax: Syntax, text: Str) -> List<u8>? {
  reading = read_comments(syntax, text, continues: true)
  if reading.is_broken { none } else { reading.code(text, 0, text.size) }
}

test "commenting is refused just when it would switch other code off or on" (seed: u64) {
  syntax = each(languages).syntax()
  check_continued_texts(syntax, seed, (text, selection, style) => {
    (start, end) = read_comments(syntax, text).passage(text, selection, style != :block)
    before = read_comments(syntax, text, continues: true)
    undeclared = commenting.comment(syntax, text, selection, style)
    is_harmless = code_of(syntax, undeclared.text)
      == before.code(text, 0, start) + before.code(text, end, text.size)

    off = commenting.comment(continued(syntax), text, selection, style) catch :continues_line(at) {
      expect not is_harmless and text[at..].cut_in(ascii_set("\r\n")).0.trim_end() == `\`
      return
    }

    expect is_harmless and off == undeclared
    expect commenting.uncomment(continued(syntax), off.text, off.selection).text == text
  })
}

test "restyling converts the comments that switch no code off or on, and no others" (seed: u64) {
  syntax = each(languages).syntax()
  check_continued_texts(syntax, seed, (text, selection, style) => {
    undeclared = commenting.restyle(syntax, text, selection, style) catch problem {
      expect commenting.restyle(continued(syntax), text, selection, style) fails same
        and same == problem
      return
    }

    is_harmless = code_of(syntax, undeclared.text) == code_of(syntax, text)
    expected = if is_harmless {
      some(undeclared.text)
    } else {
      one_by_one(syntax, text, selection, style)
    }

    restyled = commenting.restyle(
      continued(syntax),
      text,
      selection,
      style,
    ) catch :continues_line(at) {
      expect expected is none and text[at] == '\\'
      return
    }

    expect code_of(syntax, restyled.text) == code_of(syntax, text)
    expect expected == restyled.text
  })
}

// Converts each run that's harmless by itself, or returns none if none is.
fn one_by_one(syntax: Syntax, text: Str, selection: Selection, style: Style) -> Text? {
  var converted: Text? = none
  for run in reverse runs_in(syntax, text, selection) {
    alone = commenting.restyle(syntax, text, run, style) catch :shares_line(_) { continue }
    if code_of(syntax, alone.text) == code_of(syntax, text) {
      converted = commenting.restyle(syntax, converted else text, run, style).text
    }
  }

  converted
}

// The comments that are selected, with those on consecutive lines of their own taken as one.
fn runs_in(syntax: Syntax, text: Str, selection: Selection) -> List<Selection> {
  reading = read_comments(syntax, text)
  is_caret = selection.anchor == selection.head
  candidates = if is_caret { Selection { anchor: 0, head: text.size } } else { selection }
  var runs = List<Selection>(), was_alone = false
  for (start, end) in reading.comments_in(text, candidates) {
    before = text[..start].trim_prefix("\u{feff}").bytes.split_where(is_break)
    is_alone = before[before.size - 1].trim().is_empty()
      and text[end..].cut_in(ascii_set("\r\n")).0.trim().is_empty()

    if was_alone
        and is_alone
        and edit runs.last() is some(last)
        and is_one_ending(text[last.head..start]) {
      last.head = end
    } else {
      runs.push(Selection { anchor: start, head: end })
    }

    was_alone = is_alone
  }

  touched = reading.comments_in(text, selection)
  runs.filter(each => touched.any(((start, _)) => each.anchor <= start < each.head))
}

fn is_one_ending(gap: Str) -> Bool {
  gap.trim().is_empty() and gap.replace("\r\n", "\n").bytes.count(is_break) == 1
}
