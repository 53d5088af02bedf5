// A marker or a delimiter that's a word has to be a whole one, in any script.

import commenting { Block, Selection, Syntax }
import random { Rng }
import unicode
import ./helpers { is_commented, toggled_text }
import ./samples { pick, random_selection }

fn basic() -> Syntax { Syntax.new(["'", "REM"]) }

test "a letter or an accent next to a marker belongs to its word" {
  expect toggled_text(basic(), each("REMÉDIO = 1", "‹›REMÉDIO = 1")) == "' REMÉDIO = 1"
  expect toggled_text(basic(), "REM\u{301} = 1") == "' REM\u{301} = 1"
  expect not is_commented(
    basic(),
    each("x = É‹REM + 1›", "x = ÉREM + ‹1›", "x = E\u{301}‹REM + 1›"),
  )
}

test "a tight marker that's a word gets its space before a letter outside ASCII" {
  expect toggled_text(Syntax.new(["REM"], tight_markers: true), "área = 1") == "REM área = 1"
}

test "a marker in a script other than Latin has to be a whole word" {
  expect toggled_text(Syntax.new(["ПРИМ"]), "ПРИМЕР") == "ПРИМ ПРИМЕР"
  expect toggled_text(Syntax.new(["ПРИМ"]), "ПРИМ ЕР") == "ЕР"
}

test "a byte order mark or a symbol is no part of a word" {
  expect toggled_text(basic(), "\u{feff}REM a") == "\u{feff}a"
  expect is_commented(basic(), "«a»‹REM—b›")
  expect toggled_text(Syntax.new(["⍝"]), "⍝a") == "a"
  expect toggled_text(Syntax.new(["⍝"]), "⍝é") == "é"
}

test "a block's delimiters that are words have to be whole, in any script" {
  syntax = Syntax.new(blocks: [Block { open: "begin", close: "end" }])
  expect toggled_text(syntax, "begin éend endé end") == "éend endé"
  expect toggled_text(syntax, "é‹(a)›") == "é begin  (a) end"
  expect toggled_text(syntax, "é ‹begin  (a) end›") == "é(a)"
  expect toggled_text(syntax, "‹(a)›é") fails :ambiguous
}

fn random_letter_or_accent(edit rng: Rng) -> Text {
  ranges = unicode.category_ranges(pick(edit rng, ["L", "L", "M"])) else panic("it's a category")
  character = Char.of(u32(ranges[2 * rng.below(ranges.size / 2)])) else panic("it's assigned")
  if character is 'A'..='z' { "é" } else { "{character}" }
}

// Every mark has the letter at one end or neither.
fn words_with(letter: Str, is_tight: Bool) -> Syntax {
  blocks: List<Block> = [
    Block { open: "if", close: "fi{letter}", nests: true },
    Block { open: "{letter}(", close: ")" },
  ]

  Syntax.new(["REM", "r{letter}", "#"], blocks, tight_markers: is_tight)
}

// The new text, or the kind of problem.
fn outcome(syntax: Syntax, text: Str, selection: Selection) -> Text {
  commenting.toggle(syntax, text, selection).text catch problem {
    if problem is :ambiguous { "ambiguous" } else { "refused" }
  }
}

test "any letter or accent does just what an ASCII letter would" (seed: u64) {
  is_tight = each(false, true)
  var rng = random.new(seed)
  letter = random_letter_or_accent(edit rng)
  (ascii, foreign) = (words_with("q", is_tight), words_with(letter, is_tight))
  parts: List<Text> = ["q", "q", "q", "REM", "r", "#", "if", "fi", "fiq", "(", ")", " ", " ", "\n"]
  for _ in 0..20 {
    text = List.filled_by(rng.below(10), _ => pick(edit rng, parts)).join("")
    Selection { anchor, head } = random_selection(edit rng, text)
    moved = Selection {
      anchor: text[..anchor].replace("q", letter).size,
      head: text[..head].replace("q", letter).size,
    }

    expect outcome(foreign, text.replace("q", letter), moved)
      == outcome(ascii, text, Selection { anchor, head }).replace("q", letter)
  }
}
