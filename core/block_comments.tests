const stars = Block { open: "/*", close: "*/" }

fn c() -> Syntax { Syntax.new(["//"], [stars]) }

// Comments out the middle part, and checks that it comes back.
fn blocked(before: Str, passage: Str, after: Str) -> Text {
  text = "{before}{passage}{after}"
  span = Span { start: before.size, end: text.size - after.size }
  commented = splices.apply(text, write(c(), stars, text, span))
  expect unblocked(commented) == text
  commented
}

fn unblocked(text: Str) -> Text {
  splices.apply(text, remove(c(), stars, text, tokens.find(c(), text).all[0].span))
}

test blocked {
  "f(", "a", ")"           => "f(/* a */)"
  "  ", "a /* b */", " \n" => "  /* a /* b *\\/ */ \n"
  "f(", "a,\n  b", ")"     => "f(/* a,\n  b */)"
  "    ", "a\n  b", " \n"  => "  /*\n    a\n  b \n  */\n"
  "", "a\r\nb", ""         => "/*\r\na\r\nb\r\n*/"
  "a/", "b", ""            => "a/ /*  b */"
  "a/ ", "b", ""           => "a/ /* b */"
}

test unblocked {
  "/*a*/"      => "a"
  "a/**/b"     => "ab"
  "a/* */b"    => "ab"
  "a/ /*  */b" => "a/ b"
}
