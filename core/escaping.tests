fn escaped(sequence: Str, text: Str) -> Text {
  escaping = Escaping { sequences: [sequence.char_list()], escape: '\\' }
  Text.from_chars(escaping.add(text.char_list()))
}

test escaped {
  "*/", "a */ b * /"   => `a *\/ b * /`
  "*/", `*\/ *\\/ *\`  => `*\\/ *\\\/ *\`
  "-->", "a -- b --->" => `a -- b --\->`
  "'''", "''''"        => `'\'\''`
  "»»", "é»»"          => `é»\»`
}
