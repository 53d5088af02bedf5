import commenting { Block, Selection, Style, Syntax }
import ../helpers {
  c, commented, css, django, hash, html, lua, parse, pascal, python, rust, toggled, uncommented,
}

test "toggling twice gives back the text and the selection" {
  (syntax, off, on) = each(
    (c(), "a\n‹  b\n  // c\n›d", "a\n‹  // b\n  // // c\n›d"),
    (c(), "f(›a /* b */‹)", `f(›/* a /* b *\/ */‹)`),
    (rust(), "f(‹a /* b */›)", "f(‹/* a /* b */ */›)"),
    (css(), "‹a\nb›", "‹/*\na\nb\n*/›"),
    (python(), "  a‹›b", "  # a‹›b"),
    (python(), "‹›  a", "‹›  # a"),
    (python(), "‹\u{feff}a›", "‹\u{feff}# a›"),
    (css(), "‹›a", "/* ‹›a */"),
    (html(), "é‹›", "<!-- é‹› -->"),
    (lua(), "a-‹b[c[1]]›", `a-‹ --[[  b[c[1]\] ]]›`),
    (pascal(), `‹a { b }›`, `‹{ a { b U+007D }›`),
    (django(), `‹{% if a %}›`, `‹{% comment %} {% if a %} {% endcomment %}›`),
  )

  expect toggled(syntax, off) == on
  expect toggled(syntax, on) == off
}

test "a caret between two escapes stays with its character" {
  (syntax, off, on) = each(
    (css(), "/* a */ b‹› /* c */", `/* /* a *\/ b‹› /* c *\/ */`),
    (pascal(), `{ a } b‹› { c }`, `{ { a U+007D b‹› { c U+007D }`),
  )

  expect toggled(syntax, off) == on
  expect toggled(syntax, on) == off
}

test "a blank selection is left alone" {
  marked = each("‹›", "a\n‹›\nb", "a‹ \n ›b")
  expect toggled(c(), marked) == marked and uncommented(c(), marked) == marked
}

test "line markers take whole lines" {
  expect commented(python(), "a‹b\nc›d\ne") == "‹# ab\n# cd›\ne"
  expect commented(c(), "a‹\nb\n›c", :line) == "a‹\n// b\n›c"
}

test "a selection grows so as not to cut a comment or a string" {
  expect commented(c(), "a ‹b /* c› */ d") == `a ‹/* b /* c *\/ */› d`
  expect commented(c(), `f("a ‹b›")`) == `f(‹/* "a b" */›)`
  expect commented(c(), "a // ‹b\nc› d") == "a ‹/* // b\nc */› d"
  expect commented(c(), "a /*\n*/ b /*\n*/ c‹›", :line) == "‹// a /*\n// */ b /*\n// */ c›"
}

test "a continued string is switched off whole" {
  off = "‹# s = \"a\\\n# # b\"›"
  expect toggled(python(), "s = \"a\\\n‹# b\"›") == off
  expect toggled(python(), off) == "‹s = \"a\\\n# b\"›"
  expect commented(c(), "f(‹\"a›\\\r\nb\")") == "f(‹/* \"a\\\r\nb\" */›)"
}

test "a block leaves out the blank line that an unclosed string is continued into" {
  expect commented(c(), "‹\"a›\\\nb\\\r", :block) == "‹/*\n\"a\\\nb\\\n*/›\r"
  expect commented(c(), "‹\"a›\\\n\nb", :block) == "‹/* \"a\\ */›\n\nb"
}

test "uncommenting takes one layer off each comment that's touched" {
  expect uncommented(c(), "/*\na\n‹›b\n*/") == "‹a\nb›"
  expect uncommented(rust(), "/* a ‹/* b */› */") == "‹a /* b */›"
  expect uncommented(rust(), "/// a\n/* b */ /* c */\n// d") == "‹a\nb c\nd›"
  expect uncommented(pascal(), `(* a *) { b }`) == "‹a b›"
}

test "code can't be uncommented" { expect uncommented(c(), "// a\nb") fails :not_commented }

test "a style has to be declared" {
  expect commented(python(), "a", :block) fails :not_declared(:block)
  expect commented(css(), "a", :line) fails :not_declared(:line)
}

test "a bad offset is reported before an undeclared style, and the anchor before the head" {
  (anchor, bad) = each((0, 1), (3, 3))
  selection = Selection { anchor, head: 1 }
  style = each(Style.all)
  expect commenting.uncomment(hash(), "é", selection) fails :bad_offset(at) and at == bad
  expect commenting.restyle(hash(), "é", selection, style) fails :bad_offset(at) and at == bad
  for wanted in [some(style), none] {
    expect commenting.comment(hash(), "é", selection, wanted) fails :bad_offset(at) and at == bad
    expect commenting.toggle(hash(), "é", selection, wanted) fails :bad_offset(at) and at == bad
  }
}

test "a block can't follow an unclosed one, but can hold it" {
  expect commented(c(), "a /* b ‹c›") fails :unclosed(2)
  expect commented(rust(), `"‹a \›"`) fails :unclosed(0)
  expect commented(c(), "a /* b\n‹c›") == "a /* b\n‹// c›"
  expect commented(rust(), "a ‹/* b›") == `a ‹/* /\* b */›`
}

test "a comment that would be misread is refused" {
  (text, selection) = parse("a end")
  syntax = Syntax.new(blocks: [Block { open: "begin", close: "end end" }])
  expect commenting.comment(syntax, text, selection) fails :ambiguous
}

test "a line marker is refused if its padding would complete an empty comment" {
  (text, selection) = parse("**")
  syntax = Syntax.new(["-*"], [Block { open: "-", close: "* **" }])
  expect commenting.comment(syntax, text, selection) fails :ambiguous
}

test "a box isn't drawn if its stars would be forbidden" {
  syntax = Syntax.new(["#"], [Block { open: "<#", close: "#>", forbidden: [each("**", "a *")] }])
  (text, selection) = parse("# a")
  expect commenting.comment(syntax, text, selection, :boxed) fails :ambiguous
  expect commenting.restyle(syntax, text, selection, :boxed) fails :ambiguous
  expect commenting.restyle(syntax, text, selection, :block).text == "<# a #>"
}

test "a closer isn't put where it would turn the rest of a word into a marker" {
  (text, selection) = parse("‹THEO›REM a")
  syntax = Syntax.new(["REM"], [Block { open: "/*", close: "*/" }])
  expect commenting.comment(syntax, text, selection) fails :ambiguous
}

test "a closer that's a word has to be whole, and isn't joined to the next one" {
  tex = Syntax.new(["%"], [Block { open: `\iffalse`, close: `\fi`, escape: '~' }])
  (text, selection) = parse(`‹\iffalse› a \fill b \fi`)
  expect commenting.uncomment(tex, text, selection).text == `a \fill b`
  expect commenting.comment(tex, "f(ll)", Selection { anchor: 0, head: 2 }) fails :ambiguous
}

test "a failure says what's wrong" {
  expect "{commenting.Problem.not_declared(:block)}" == "the syntax has no block comments"
  expect "{commenting.Problem.continues_line(5)}"
    == "the backslash at offset 5 would switch other code off or on"
  expect "{commenting.Problem.cannot_split(2)}"
    == "a piece of the block at offset 2 would be misread"
  expect "{commenting.BadSyntax.declared_twice("#")}" == `"#" is declared twice`
}
