fn code_of(character: Char) -> Text { Text.from_chars(Spelling.of(character).code) }

test "a code is written as Unicode writes it" (any_character: Char) {
  character = each(any_character, '\u{0}', '}', '\u{ffff}', '\u{10000}', '\u{10ffff}')
  expect code_of(character) == "U+{Int(character).hex(4).upper_ascii()}"
}
