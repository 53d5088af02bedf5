// A marker or a delimiter that's a word has to be a whole one, in any script.

import commenting { Block, Syntax }
import ../helpers { is_commented, toggled_text }

fn basic() -> Syntax { Syntax.new(["'", "REM"]) }

test "a letter or an accent next to a marker belongs to its word" {
  expect toggled_text(basic(), each("REMÉDIO = 1", "‹›REMÉDIO = 1")) == "' REMÉDIO = 1"
  expect toggled_text(basic(), "REM\u{301} = 1") == "' REM\u{301} = 1"
  expect not is_commented(
    basic(),
    each("x = É‹REM + 1›", "x = ÉREM + ‹1›", "x = E\u{301}‹REM + 1›"),
  )
}

test "a tight marker that's a word gets its space before a letter outside ASCII" {
  expect toggled_text(Syntax.new(["REM"], tight_markers: true), "área = 1") == "REM área = 1"
}

test "a marker in a script other than Latin has to be a whole word" {
  expect toggled_text(Syntax.new(["ПРИМ"]), "ПРИМЕР") == "ПРИМ ПРИМЕР"
  expect toggled_text(Syntax.new(["ПРИМ"]), "ПРИМ ЕР") == "ЕР"
}

test "a byte order mark or a symbol is no part of a word" {
  expect toggled_text(basic(), "\u{feff}REM a") == "\u{feff}a"
  expect is_commented(basic(), "«a»‹REM—b›")
  expect toggled_text(Syntax.new(["⍝"]), "⍝a") == "a"
  expect toggled_text(Syntax.new(["⍝"]), "⍝é") == "é"
}

test "a block's delimiters that are words have to be whole, in any script" {
  syntax = Syntax.new(blocks: [Block { open: "begin", close: "end" }])
  expect toggled_text(syntax, "begin éend endé end") == "éend endé"
  expect toggled_text(syntax, "é‹(a)›") == "é begin  (a) end"
  expect toggled_text(syntax, "é ‹begin  (a) end›") == "é(a)"
  expect toggled_text(syntax, "‹(a)›é") fails :ambiguous
}
