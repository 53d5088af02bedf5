// A marker or a delimiter that's a word has to be a whole one, in any script.

import commenting { Block, Selection, Syntax }
import ./helpers { after_toggle, parse }

fn basic() -> Syntax { Syntax.new(["'", "REM"]) }

fn is_commented(syntax: Syntax, marked: Str) -> Bool {
  (text, selection) = parse(marked)
  commenting.is_commented(syntax, text, selection)
}

test "a letter or an accent next to a marker belongs to its word" {
  expect after_toggle(basic(), each("REMÉDIO = 1", "‹›REMÉDIO = 1")) == "' REMÉDIO = 1"
  expect after_toggle(basic(), "REM\u{301} = 1") == "' REM\u{301} = 1"
  expect not is_commented(
    basic(),
    each("x = É‹REM + 1›", "x = ÉREM + ‹1›", "x = E\u{301}‹REM + 1›"),
  )
}

test "so a tight marker gets its space before one" {
  expect after_toggle(Syntax.new(["REM"], tight_markers: true), "área = 1") == "REM área = 1"
}

test "a marker in another script is a word too" {
  expect after_toggle(Syntax.new(["ПРИМ"]), "ПРИМЕР") == "ПРИМ ПРИМЕР"
  expect after_toggle(Syntax.new(["ПРИМ"]), "ПРИМ ЕР") == "ЕР"
}

test "a byte order mark or a symbol is no part of a word" {
  expect after_toggle(basic(), "\u{feff}REM a") == "\u{feff}a"
  expect is_commented(basic(), "«a»‹REM—b›")
  expect after_toggle(Syntax.new(["⍝"]), "⍝a") == "a"
  expect after_toggle(Syntax.new(["⍝"]), "⍝é") == "é"
}

test "a block's delimiters are whole words in the same way" {
  syntax = Syntax.new(blocks: [Block { open: "begin", close: "end" }])
  expect after_toggle(syntax, "begin éend endé end") == "éend endé"
  expect after_toggle(syntax, "é‹(a)›") == "é begin  (a) end"
  expect after_toggle(syntax, "é ‹begin  (a) end›") == "é(a)"
  expect after_toggle(syntax, "‹(a)›é") fails :ambiguous
}
