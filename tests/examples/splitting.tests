// Switching on only the selected lines of a block.

import commenting { Block, Quote, Syntax }
import ../helpers { c, continued, parse, pascal, python, rust, slashes, toggled, with_doc_blocks }

fn blocks_only(nests: Bool = false) -> Syntax {
  quotes = [Quote { mark: `"` }, Quote { mark: "'" }]
  Syntax.new(blocks: [Block { open: "/*", close: "*/", nests }], quotes: quotes)
}

fn split(syntax: Syntax, marked: Str) -> Text { toggled(syntax, marked, split: true) }

test "the lines above and below the selected ones stay off" {
  ending = each("\n", "\r\n", "\r")
  expect split(blocks_only(), "p \{\n  /*\n  a;\n  b;\n  ‹›c;\n  d;\n  */\n}".replace("\n", ending))
    == "p \{\n  /*\n  a;\n  b;\n  */\n  ‹›c;\n  /* d; */\n}".replace("\n", ending)
}

test "a block isn't split unless that's asked for" {
  (text, selection) = parse("p \{\n  /*\n  a;\n  b;\n  ‹›c;\n  d;\n  */\n}")
  whole = "p \{\n  a;\n  b;\n  c;\n  d;\n}"
  expect commenting.toggle(blocks_only(), text, selection).text == whole
  expect commenting.uncomment(blocks_only(), text, selection).text == whole
}

test "a block comes off whole if all its text lines are taken" {
  expect split(blocks_only(), each("/*\n‹a\nb›\n*/", "/* ‹a\nb› */", "/‹* a\nb *›/")) == "‹a\nb›"
  expect split(blocks_only(), "/*\n\n‹›a\n\n*/") == "‹\na\n›"
  expect split(blocks_only(), "/**\n *‹›\n */") == "‹›"
}

test "a block comes off whole from a delimiter's line that has no text" {
  expect split(blocks_only(), "p \{\n  /*‹›\n  a;\n  b;\n  c;\n  d;\n  */\n}")
    == "p \{\n‹  a;\n  b;\n  c;\n  d;›\n}"
  marked = each("‹/*\n›a\nb\n*/", "/*\na\nb\n‹›*/", "/****‹›\n * a\n * b\n ***/")
  expect split(blocks_only(), marked) == "‹a\nb›"
  expect split(blocks_only(), "f(‹/*›\na\nb */)") == "f(‹\na\nb›)"
  expect split(blocks_only(), "‹/*› a\nb */") == "‹a›\n/* b */"
  expect split(blocks_only(), "/* a\nb ‹*/›") == "/* a */\n‹b›"
}

test "a gutter is enough to take a line, but blank space isn't" {
  expect split(blocks_only(), "/**\n * a\n ‹*› b\n */") == "/* a */\n‹b›"
  expect split(blocks_only(), "/**\n * a‹\n * b\n ›* c\n */") == "/* a */\n‹b›\n/* c */"
}

test "a block with no line taken stays as it is" {
  marked = each("/**\n * a\n *‹›\n * b\n */", "‹/**\n *›\n * b\n */", "/*\na\n‹*/\n/*›\nb\n*/")
  expect split(blocks_only(), marked) == marked
  expect split(c(), "‹// c\n/*›\nd\ne\n*/") == "‹c\n/*›\nd\ne\n*/"
}

test "blank lines stay outside a piece" {
  expect split(blocks_only(), "/* ‹it›'s\n\n   b;\n   c; */")
    == "‹it's›\n\n   /*\n   b;\n   c;\n   */"
  expect split(blocks_only(), "/*\n\na\n \n‹b›\n\n*/") == "\n/* a */\n \n‹b›\n"
  expect split(blocks_only(), "/*\n'a\\\n\n‹b›\n*/") == "/* 'a\\ */\n\n‹b›"
}

test "code that shares a line with the block stays as it is" {
  expect split(blocks_only(), "f(/* a,\n  ‹›b,\n  c, */ d)") == "f(/* a, */\n  ‹›b,\n  /* c, */ d)"
  expect split(c(), "a/ /*  b\n‹c›\nd\ne */f") == "a/ /*  b */\n‹c›\n/* d\ne */f"
}

test "a comment or a string inside the block isn't cut" {
  expect split(blocks_only(), "/*\na\n/* b\n‹›c *\\/\nd /* e *\\/\n*/")
    == "/* a */\n‹/* b\nc */›\n/* d /* e *\\/ */"
  expect split(blocks_only(nests: true), "/*\na\n/* b\n‹›c */\nd /* e */\n*/")
    == "/* a */\n‹/* b\nc */›\n/* d /* e */ */"
  expect split(blocks_only(), "/*\n‹›'a\\\nb' /* c\nd *\\/\ne\n*/")
    == "‹'a\\\nb' /* c\nd */›\n/* e */"
  expect split(blocks_only(), "/*\n  ‹›'a\\\nb'\n*/") == "‹  'a\\\nb'›"
}

test "each selected block is judged by itself" {
  expect split(c(), "/* a\n‹b */\n// c\n/* d›\ne */") == "/* a */\n‹b\nc\nd›\n/* e */"
  expect split(blocks_only(), "/* a\nb */ ‹›/*\nc\nd */") == "/* a */\n‹b \nc\nd›"
}

test "line comments, and boxes with a comment on each line, come off as without a split" {
  expect split(python(), "#####\n# ‹a› #\n# b #\n#####") == "#####\n‹a #›\n# b #\n#####"
  expect split(blocks_only(), "/*****/\n/* ‹a› */\n/* b */\n/*****/")
    == "/*****/\n‹a›\n/* b */\n/*****/"
  expect split(blocks_only(), "/***‹**/\n/* a */\n/*****/\n/* b›\nc */") == "‹a\nb›\n/* c */"
}

test "a split keeps the selection's direction" {
  expect split(blocks_only(), "/*\na\n  b›c\nd‹e \nf\n*/") == "/* a */\n  ›bc\nde‹ \n/* f */"
}

test "a piece gets the first declared block, and its escapes" {
  expect split(pascal(), "(*\n‹a›\nb \{ c }\n*)") == "‹a›\n\{ b \{ c U+007D }"
  expect split(with_doc_blocks(), "/**\n * a\n * ‹›b\n */") == "/* a */\n‹›b"
  expect split(with_doc_blocks(), "/**\n * a\n * b\n */") == "‹a\nb›"
}

test "a byte order mark in a block stays with its line" {
  expect split(blocks_only(), "/*\n\u{feff}a\n‹b›\n*/") == "/* \u{feff}a */\n‹b›"
  expect split(blocks_only(), "x\n/*\n\u{feff}'a\\\n‹b›'\nc\n*/")
    == "x\n‹\u{feff}'a\\\nb'›\n/* c */"
  expect split(blocks_only(), "/*\n\u{feff}‹a›\nb\n*/") == "‹\u{feff}a›\n/* b */"
  expect split(blocks_only(), "\u{feff}/*\na\n‹b›\n*/") == "\u{feff}/* a */\n‹b›"
}

test "a line can't leave a block or a string open into the piece below" {
  expect split(blocks_only(), "x\n/*\n‹›a /* b\nc\n*/") fails :cannot_split(2)
  expect split(blocks_only(), "x\n/*\na /* b\n‹›c\n*/") == "x\n/* a /* b */\n‹›c"
  expect split(blocks_only(), "/*\na\n‹b› /* c\n*/") == "/* a */\n‹b /* c›"
  expect split(c(), "‹// /* a\n/* b›\nc */") fails :cannot_split(8)
}

test "a block or a string that's left open into a piece is refused even if nothing closes it" {
  expect split(rust(), "x\n/*\n‹a› {each(`"`, `/\*`)} b\nc\n*/") fails :cannot_split(2)
  expect split(pascal(), "\{\n‹a› (* b\nc\n}") fails :cannot_split(0)
}

test "something unclosed before the block neither stops a split nor hides a fault" {
  quotes = [`"`, "'''"].map(mark => Quote { mark, spans_lines: true })
  syntax = Syntax.new(blocks: blocks_only().blocks, quotes: quotes)
  expect split(syntax, "\"\n/*\n‹a›\nb\n*/") == "\"\n‹a›\n/* b */"
  expect split(syntax, "\"\n/*\n‹a› '''\nb\n*/") fails :cannot_split(2)
}

test "a piece that commenting would refuse is refused" {
  syntax = Syntax.new(blocks: [Block { open: "begin", close: "end end" }])
  expect split(syntax, " begin a end\n‹b› end end") fails :cannot_split(1)
}

test "the pieces of a box are boxes" {
  expect split(blocks_only(), "/*******\n * a   *\n * ‹›bcd *\n *     *\n * e   *\n *******/")
    == "/*****\n * a *\n *****/\n‹›bcd\n\n/*****\n * e *\n *****/"

  unchanged = "/*******\n * a   *\n * bcd *\n * ‹›    *\n * e   *\n *******/"
  expect split(blocks_only(), unchanged) == unchanged
}

test "the pieces of any block that loses a rule at each end are boxes" {
  marked = each(
    "/* =====\n * a\n * ‹b›\n * ===== */",
    "/*---+\n | a |\n +---+\n | ‹b› |\n +---*/",
    "/*---\na\n‹b›\n---*/",
    "/**** a\n * ‹b›\n ****/",
  )

  expect split(blocks_only(), marked) == "/*****\n * a *\n *****/\n‹b›"
}

test "a rule with words after it is a top rule" {
  expect split(blocks_only(), "/***** Title\n * ‹a›\n * b\n *****/")
    == "/*********\n * Title *\n *********/\n‹a›\n/*****\n * b *\n *****/"
}

test "pieces aren't boxed for just one rule, or for rules that are text" {
  expect split(blocks_only(), each("/*****\n * a\n * ‹b›\n */", "/**\n * a\n * ‹b›\n *****/"))
    == "/* a */\n‹b›"
  expect split(blocks_only(), "/*\n---\n‹a›\n---\n*/") == "/* --- */\n‹a›\n/* --- */"
  expect split(blocks_only(), "x /*---\n‹a›\nb\n ---*/") == "x /* --- */\n‹a›\n/* b */\n"
}

test "the style that's passed to toggle doesn't box a piece" {
  expect toggled(slashes(), "/*\n‹›a\nb\n*/", :boxed, split: true) == "‹›a\n/* b */"
}

test "a piece that shares its line isn't boxed" {
  expect split(blocks_only(), "f(/*--- a\n‹b›\nc ---*/ d)") == "f(/* a */\n‹b›\n/* c */ d)"
}

test "a piece isn't boxed in stars that are forbidden" {
  syntax = Syntax.new(blocks: [Block { open: "<#", close: "#>", forbidden: ["**"] }])
  expect split(syntax, "<#---\na\n‹b›\n---#>") fails :cannot_split(0)
}

test "commenting a line that was split out doesn't rejoin the pieces" {
  expect split(blocks_only(), "p \{\n  /*\n  a;\n  b;\n  */\n  ‹›c;\n  /* d; */\n}")
    == "p \{\n  /*\n  a;\n  b;\n  */\n  /* ‹›c; */\n  /* d; */\n}"
}

test "a caret stays with its character, or goes to where that was" {
  (row, line) = each(
    (` ‹›  *   *\/ é  * `, ` ‹›   */ é `),
    (`   ‹›*   *\/ é  * `, `  ‹›  */ é `),
    (`   *  ‹› *\/ é  * `, `   ‹› */ é `),
    (`   *   *‹›\/ é  * `, `    *‹›/ é `),
    (`   *   *\/ ‹›é  * `, `    */ ‹›é `),
    (`   *   *\/ é  ‹›* `, `    */ é‹› `),
    (`   *   *\/ é  * ‹›`, `    */ é ‹›`),
  )

  expect split(blocks_only(), "  /******\n   * *\\/ *\n{row}\n   ******/").lines().last() == line
}

test "a caret stays with its character on a line that a split block shares, or a delimiter's" {
  expect split(blocks_only(), "/* a\nb */ /* c‹›d\ne */") == "/* a */\nb c‹›d\n/* e */"
  expect split(c(), "/* a\nb */ // c‹›d") == "/* a */\nb c‹›d"
  expect split(blocks_only(), " ‹› /* a\nb */ c") == " ‹› a\n/* b */ c"
  expect split(blocks_only(), "  /‹›** a\n   * b */") == "  ‹›a\n  /* b */"
  expect split(blocks_only(), "/* a\n * b *‹›/ ") == "/* a */\nb‹› "
  expect split(blocks_only(), "/* a\n * b */ ‹›") == "/* a */\nb ‹›"
}

test "a declared backslash can't take in a piece's opener and switch its lines on" {
  marked = "/*\n‹›// a \\\nb\nc\n*/"
  expect split(continued(c()), marked) fails :cannot_split(0)
  expect split(c(), marked) == "‹›// a \\\n/*\nb\nc\n*/"
  expect split(continued(c()), "/****\n * ‹›// a \\\n * b\n ****/") fails :cannot_split(0)
  expect split(continued(c()), "// a \\\n/*\nb\nc\n‹›d\n*/") fails :cannot_split(7)
}

test "a declared backslash can't leave a string open into a piece" {
  expect split(continued(rust()), "/*\n‹// a \\\n\"b\nc\"›\nd\n*/") fails :cannot_split(0)
}

test "a declared backslash may take in a whole piece, and doesn't change which lines are taken" {
  syntax = if each(false, true) { continued(c()) } else { c() }
  expect split(syntax, "/*\n‹›// a \\\nb\n*/") == "‹›// a \\\n/* b */"
  expect split(syntax, "/*\n‹›// a \\\n\nb\nc\n*/") == "‹›// a \\\n\n/*\nb\nc\n*/"
  expect split(syntax, "/*\n// a \\\n‹›b\nc\n*/") == "/* // a \\ */\n‹›b\n/* c */"
}

test "a taken line is read along with the code that it joins" {
  syntax = Syntax.new(["REM"], blocks_only().blocks)
  expect split(syntax, "a /*‹REM› /*\nb*/") == "a ‹REM /*›\n/* b */"
  expect split(syntax, "a/*‹REM› /*\nb*/") fails :cannot_split(1)
}
