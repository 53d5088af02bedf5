import commenting { Block, Syntax }
import ./helpers { Language, after_toggle, parse, slashes, uncommented }

// The text that's left when all of a comment is uncommented.
fn plain(language: Language, text: Str) -> Text {
  uncommented(language, text).replace("‹", "").replace("›", "")
}

test "a block's decoration goes with its delimiters" {
  (language, comment) = each(
    (Language.c, "  /**\n   * a\n   *\n   *   b\n   */"),
    (Language.c, "  /**\n   * a\n\n   *   b\n   */"),
    (Language.c, "  /* a\n   *\n   *   b\n   */"),
    (Language.c, "  /** a\n   *\n   *   b */"),
    (Language.c, "  /*\n  a\n\n    b\n   */"),
    (Language.c, "  /* =====\n   * a\n   *\n   *   b\n   * ===== */"),
    (Language.c, "  /*******\n  * a    *\n  ********\n  *      *\n  *   b  *\n  *******/"),
    (Language.c, "  /*-----+\n   | a   |\n   |     |\n   |   b |\n   +-----*/"),
    (Language.haskell, "  \{-\n   - a\n   -\n   -   b\n   -}"),
  )

  expect plain(language, comment) == "  a\n\n    b"
}

test "a banner on one line loses its rules" {
  expect plain(:c, each("/** a */", "/***** a *****/", "/*--- a ---*/")) == "a"
}

test "what might be text is kept" {
  expect plain(:c, "/**p = 1;*/") == "*p = 1;"
  expect plain(:c, "/*\n *p = 1;\n */") == " *p = 1;"
  expect plain(:c, "/*\n * a\n b\n */") == " * a\n b"
  expect plain(:c, "/*\n * a *\n */") == "a *"
  expect plain(:c, "/* if (a) \{\n  b;\n} */") == "if (a) \{\n  b;\n}"
  expect plain(:html, "<!-- Title\n===== -->") == "Title\n====="
  expect plain(:html, "<!-- To do:\n  - a\n  - b\n-->") == "To do:\n  - a\n  - b"
}

test "marks next to a block's delimiters, or down its left, can be taken for decoration" {
  expect after_toggle(slashes(), "/*i ++;*/") == "i"
  expect after_toggle(slashes(), "/* x = a\n * b; */") == "x = a\nb;"
  expect plain(:html, "<!-- ---\ntitle: x\n--- -->") == "title: x"
}

test "a star that ends the code isn't decoration" {
  expect plain(:python, "#-----\n# from a import *\n#-----") == "from a import *"
  expect plain(:c, "/*-----\n * select *\n *-----*/") == "select *"
  expect plain(:c, each("/*char **/", "/* char **/")) == "char *"
}

test "a star that matches the rest of the decoration is" {
  expect plain(:python, "#*****\n# a  *\n#*****") == "a"
  expect plain(:c, each("/*-----*\n * a   *\n *-----*/", "/** a **/", "/*** a ***/")) == "a"
}

test "a bar that ends every line is text, unless the top rule has a corner for it" {
  expect plain(:python, "#-----\n# cat a |\n# sort |\n#-----") == "cat a |\nsort |"
  expect plain(:python, "#-----\n# cat a |\n#-----+") == "cat a |"
  corner = each("+", "|", "+ ")
  expect plain(:python, "#-----{corner}\n# a   |\n# bcd |\n#-----{corner}") == "a\nbcd"
}

test "a bar that matches a block's gutter is its edge" {
  expect plain(:c, "/*------\n | a   |\n | bcd |\n ------*/") == "a\nbcd"
}

test "an empty block leaves an empty line" {
  expect plain(:c, each("/*\n*/", "/**\n *\n */", "/****\n****/")) == ""
}

fn with_opener(open: Str) -> Syntax {
  Syntax.new(["//"], [Block { open: "/*", close: "*/" }, Block { open, close: "*/" }])
}

test "a gutter of stars may hang under any star of the opener" {
  (open, gutter) = each(("/**", " *"), ("/**", "  *"), ("/*!", " *"), ("«*!", " *"))
  indent = each("", "  ", "\t")
  (text, all) = parse("{indent}{open}\n{indent}{gutter} a\n{indent}{gutter} b\n{indent} */")
  syntax = with_opener(open)
  expect commenting.uncomment(syntax, text, all).text == "{indent}a\n{indent}b"
  expect commenting.restyle(syntax, text, all, :line).text == "{indent}// a\n{indent}// b"
}

test "other stars are still text under such an opener" {
  (open, comment, said) = each(
    ("/*!", "/*!\n  * a\n */", "  * a"),
    ("/**", "/**\n* a\n */", "* a"),
    ("/**", "/**\n   * a\n */", "   * a"),
    ("/**", "/**\n\t* a\n */", "\t* a"),
    ("/**", "/**\n - a\n */", " - a"),
    ("/**", "/**\n * a\n*/", " * a"),
    ("/**", "/** a **/", "a *"),
  )

  (text, all) = parse(comment)
  expect commenting.uncomment(with_opener(open), text, all).text == said
}
