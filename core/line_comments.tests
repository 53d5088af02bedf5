import ./padding
import ./syntaxes { Syntax }

fn marked(text: Str) -> Text {
  splices.apply(text, write("#", text, Span { start: 0, end: text.size }))
}

fn unmarked(text: Str) -> Text {
  comments = tokens.find(Syntax.new(["#"]), text).all
  is_padded = padding.none_is_tight(text, comments)
  splices.apply(text, comments.map(comment => remove(text, comment, is_padded)))
}

test marked {
  "a"             => "# a"
  "    a\n  b\n"  => "  #   a\n  # b\n"
  "  a\n\n \n  b" => "  # a\n\n \n  # b"
  "\t\ta\n\t  b"  => "\t# \ta\n\t#   b"
  "a\r\nb\rc"     => "# a\r\n# b\r# c"
  "# a\nb"        => "# # a\n# b"
}

test unmarked {
  "  #   a\n  # b"     => "    a\n  b"
  "# # a"              => "# a"
  "#if a:\n#    b"     => "if a:\n    b"
  "  # a\n  #\n  #\tb" => "  a\n\n  \tb"
  "a # b"              => "a b"
}

test "unmarking undoes marking" (text: Text) { expect unmarked(marked(text)) == text }
