import commenting { Block, Style, Syntax }
import ../helpers { c, parse, python, restyled, restyled_text, rust, slashes }

fn sample(style: Style) -> Str {
  match style {
    :line => "‹  // don't */\n  //\n  //   b›"
    :block => "‹  /*\n  don't *\\/\n\n    b\n  */›"
    :boxed =>
      "‹  /*************\n   * don't *\\/ *\n   *           *\n   *   b       *\n   *************/›"
  }
}

test "each style converts to each other" {
  from = each(Style.all)
  to = each(Style.all)
  expect restyled(c(), sample(from), to) == sample(to)
}

test "each run is converted by itself, and code is left alone" {
  expect restyled(c(), "// a\n// b\n\n// c\nf(\"// d\") // e", :block)
    == "‹/*\na\nb\n*/\n\n/* c */\nf(\"// d\") /* e */›"
}

test "line comments and a block on consecutive lines become one box" {
  expect restyled(slashes(), "›// a\n/* b */\n// c‹", :boxed)
    == "›/*****\n * a *\n * b *\n * c *\n *****/‹"
}

test "a caret converts its whole run" {
  expect restyled(python(), "#####\n# a‹› #\n#####\nb", :line) == "‹# a›\nb"
  expect restyled(c(), "// a‹›b", :block) == "/* a‹›b */"
}

test "a comment that has the style already, or says nothing, is left alone" {
  expect restyled(rust(), "/// a\n\n/**\n * b\n */\n\n/**/", :line) == "‹/// a\n\n// b\n\n/**/›"
  expect restyled(c(), "/**\n * a\n */", :block) == "‹/**\n * a\n */›"
}

test "a box is redrawn to fit" {
  expect restyled(python(), "#####\n# longer #\n#####", :boxed)
    == "‹##########\n# longer #\n##########›"
}

test "a box that has a block on each line is converted like any other" {
  box = "  /**************/\n  /* don't *\\/  */\n  /*            */\n  /*   b        */\n  /**************/"
  style = each(Style.all)
  expect restyled(c(), box, style) == sample(style)
}

test "a table between dividers keeps its right side" {
  expect restyled(python(), "#-----\n# | a | b |\n# | c | d |\n#-----", :line)
    == "‹# | a | b |\n# | c | d |›"
}

test "a divider is a block already" {
  expect restyled(c(), "/*********/", :block) == "‹/*********/›"
}

test "code is never swallowed" {
  expect restyled(c(), "f(/* a */ b) /* c */", :line) == "‹f(/* a */ b) // c›"
  expect restyled(c(), "a/ /*  b */", :line) == "‹a/ // b›"
  expect restyled(c(), "f(/* a */ b)", :line) fails :shares_line(2)
  expect restyled(c(), "a // b", :boxed) fails :shares_line(2)
  expect restyled(c(), "a /*\n‹// b›", :block) fails :unclosed(2)
}

test "below a block that starts after code, markers go in the column of the least indented line" {
  (block, marked) = each(
    ("    x; /* a\n       b */", "    x; // a\n       // b"),
    ("    x; /* a\n       b\n         c */", "    x; // a\n       // b\n       //   c"),
    ("x; /*\n  a\n  b */", "x; \n  // a\n  // b"),
    ("x; /*\n    a\n  b */", "x; \n  //   a\n  // b"),
    ("x; /* a\n\n\tb */", "x; // a\n\t//\n\t// b"),
    ("  x/ /*  a\n  b */", "  x/ // a\n  // b"),
    ("/* x */ /* a\n  b */", "/* x */ // a\n  // b"),
  )

  ending = each("\n", "\r\n", "\r")
  expect restyled_text(slashes(), block.replace("\n", ending), :line)
    == marked.replace("\n", ending)
}

test "a block that shares its line isn't a box, so its line endings stay in it" {
  marked = each("‹a /****\n x\n */ b›", "‹/****\n x\n*/ b›", "‹ /******/f(x)›")
  expect restyled(c(), marked, :block) == marked
}

test "restyling needs a comment, and a way to write the style" {
  expect restyled(c(), each("a", "", `"// a"`), :block) fails :not_commented
  expect restyled(python(), "# a", :block) fails :not_declared(:block)
}

test "a conversion that would be misread is refused" {
  (text, selection) = parse("# a end")
  syntax = Syntax.new(["#"], [Block { open: "begin", close: "end end" }])
  expect commenting.restyle(syntax, text, selection, :block) fails :ambiguous
}

test "a byte order mark in a comment stays in it" {
  expect restyled(c(), "// \u{feff}a", :block) == "‹/* \u{feff}a */›"
}
