import commenting { Block, Syntax }
import ../helpers { c, haskell, html, parse, python, uncommented_text }

test "a block's decoration goes with its delimiters" {
  (syntax, comment) = each(
    (c(), "  /**\n   * a\n   *\n   *   b\n   */"),
    (c(), "  /**\n   * a\n\n   *   b\n   */"),
    (c(), "  /* a\n   *\n   *   b\n   */"),
    (c(), "  /** a\n   *\n   *   b */"),
    (c(), "  /*\n  a\n\n    b\n   */"),
    (c(), "  /* =====\n   * a\n   *\n   *   b\n   * ===== */"),
    (c(), "  /*******\n  * a    *\n  ********\n  *      *\n  *   b  *\n  *******/"),
    (c(), "  /*-----+\n   | a   |\n   |     |\n   |   b |\n   +-----*/"),
    (haskell(), "  \{-\n   - a\n   -\n   -   b\n   -}"),
  )

  expect uncommented_text(syntax, comment) == "  a\n\n    b"
}

test "a banner on one line loses its rules" {
  expect uncommented_text(c(), each("/** a */", "/***** a *****/", "/*--- a ---*/")) == "a"
}

test "what might be text is kept" {
  expect uncommented_text(c(), "/**p = 1;*/") == "*p = 1;"
  expect uncommented_text(c(), "/*\n *p = 1;\n */") == " *p = 1;"
  expect uncommented_text(c(), "/*\n * a\n b\n */") == " * a\n b"
  expect uncommented_text(c(), "/*\n * a *\n */") == "a *"
  expect uncommented_text(c(), "/* if (a) \{\n  b;\n} */") == "if (a) \{\n  b;\n}"
  expect uncommented_text(html(), "<!-- Title\n===== -->") == "Title\n====="
  expect uncommented_text(html(), "<!-- To do:\n  - a\n  - b\n-->") == "To do:\n  - a\n  - b"
}

test "a star that ends the code isn't decoration" {
  expect uncommented_text(python(), "#-----\n# from a import *\n#-----") == "from a import *"
  expect uncommented_text(c(), "/*-----\n * select *\n *-----*/") == "select *"
  expect uncommented_text(c(), each("/*char **/", "/* char **/")) == "char *"
}

test "a star that matches the rest of the decoration goes with it" {
  expect uncommented_text(python(), "#*****\n# a  *\n#*****") == "a"
  expect uncommented_text(c(), each("/*-----*\n * a   *\n *-----*/", "/** a **/", "/*** a ***/"))
    == "a"
}

test "a bar that ends every line is text, unless the top rule has a corner for it" {
  expect uncommented_text(python(), "#-----\n# cat a |\n# sort |\n#-----") == "cat a |\nsort |"
  expect uncommented_text(python(), "#-----\n# cat a |\n#-----+") == "cat a |"
  corner = each("+", "|", "+ ")
  expect uncommented_text(python(), "#-----{corner}\n# a   |\n# bcd |\n#-----{corner}") == "a\nbcd"
}

test "a bar that matches a block's gutter is its edge" {
  expect uncommented_text(c(), "/*------\n | a   |\n | bcd |\n ------*/") == "a\nbcd"
}

test "an empty block leaves an empty line" {
  expect uncommented_text(c(), each("/*\n*/", "/**\n *\n */", "/****\n****/")) == ""
}

fn with_opener(open: Str) -> Syntax {
  Syntax.new(["//"], [Block { open: "/*", close: "*/" }, Block { open, close: "*/" }])
}

test "a gutter of stars may hang under any star of the opener" {
  (open, gutter) = each(("/**", " *"), ("/**", "  *"), ("/*!", " *"), ("«*!", " *"))
  indent = each("", "  ", "\t")
  (text, all) = parse("{indent}{open}\n{indent}{gutter} a\n{indent}{gutter} b\n{indent} */")
  syntax = with_opener(open)
  expect commenting.uncomment(syntax, text, all).text == "{indent}a\n{indent}b"
  expect commenting.restyle(syntax, text, all, :line).text == "{indent}// a\n{indent}// b"
}

test "a star that hangs under no star of a longer opener is text" {
  (open, comment, said) = each(
    ("/*!", "/*!\n  * a\n */", "  * a"),
    ("/**", "/**\n* a\n */", "* a"),
    ("/**", "/**\n   * a\n */", "   * a"),
    ("/**", "/**\n\t* a\n */", "\t* a"),
    ("/**", "/**\n - a\n */", " - a"),
    ("/**", "/**\n * a\n*/", " * a"),
    ("/**", "/** a **/", "a *"),
  )

  (text, all) = parse(comment)
  expect commenting.uncomment(with_opener(open), text, all).text == said
}
