// Answers that README.md lists as limits. They aren't what a user hopes for, but if one changes,
// README.md has to change too.

import ../helpers {
  hash, haskell, html, is_commented, lua, restyled_text, rust, slashes, tight, toggled,
  toggled_text, uncommented_text,
}

test "uncommenting a hand-written block can switch off the code beside it, or join two words" {
  expect toggled(slashes(), "‹/* a(); // old */› b();") == "‹a(); // old› b();"
  expect toggled(slashes(), "int‹/**/›y") == "int‹›y"
}

test "marks next to a block's delimiters, or down its left, can be taken for decoration" {
  expect toggled_text(slashes(), "/*i ++;*/") == "i"
  expect toggled_text(slashes(), "/* x = a\n * b; */") == "x = a\nb;"
  expect uncommented_text(html(), "<!-- ---\ntitle: x\n--- -->") == "title: x"
}

test "some decoration stays as text" {
  expect toggled_text(slashes(), "/*-\n * a\n */") == "-\na"
  expect toggled_text(slashes(), "/*\n** a\n** b\n*/") == "** a\n** b"
  expect toggled_text(lua(), "--[[\na\n--]]") == "a\n--"
  expect toggled_text(slashes(), "/***** Title *****\n * a *\n *****/") == "Title *****\na *"
}

test "a caret restyles a `#!` line or a doc comment that's next to its comment" {
  expect restyled_text(hash(), "#!/bin/sh\n# ‹›a", :boxed)
    == "############\n# !/bin/sh #\n#  a       #\n############"
  expect restyled_text(rust(), "/* ‹›a */\n/// b", :line) == "// a\n// b"
}

test "a comment with no space after its marker shifts a box that's uncommented with it" {
  expect toggled_text(hash(), "#####\n# a #\n#####\n#b") == " a\nb"
}

test "a tight marker can spell something that isn't declared" {
  expect toggled_text(tight(haskell()), ">>= f") == "-->>= f"
  expect toggled_text(tight(rust()), "!a") == "//!a"
}

test "a quote in a character literal opens a string, if only that quote is declared" {
  expect not is_commented(rust(), "q = '\"';\n‹// a›\ns = \"b\";")
}

test "a caret between CR and LF toggles nothing" {
  expect toggled(hash(), "a\r‹›\nb") == "a\r‹›\nb"
}
