// Syntaxes that prefer line markers with no space after them.

import commenting { Block, Quote, Syntax }
import ./helpers {
  Language, after_restyle, after_toggle, continued, hash, parse, show, slashes, tight,
}

fn toggled_under(syntax: Syntax, marked: Str, split: Bool = false) -> Text {
  (text, selection) = parse(marked)
  show(commenting.toggle(syntax, text, selection, split: split))
}

fn toggled(marked: Str) -> Text { toggled_under(tight(hash()), marked) }

test "a marker has no space after it, if that's declared" {
  expect toggled("‹›Port 22") == "#‹›Port 22"
  expect toggled("#‹›Port 22") == "‹›Port 22"
  expect toggled_under(hash(), "‹›Port 22") == "# ‹›Port 22"
}

test "the markers go where padded ones would" {
  ending = each("\n", "\r\n", "\r")
  expect toggled("‹  db:\n    port: 5\n\n  log: on›".replace("\n", ending))
    == "‹  #db:\n  #  port: 5\n\n  #log: on›".replace("\n", ending)
  expect toggled("‹# The port{ending}Port 22›") == "‹## The port{ending}#Port 22›"
  expect toggled("› a{ending}\tb‹") == "›# a{ending}#\tb‹"
  expect toggled_under(tight(slashes()), "‹a();{ending}b();›") == "‹//a();{ending}//b();›"
}

test "blocks and boxes keep their padding" {
  (text, all) = parse("a")
  expect commenting.comment(each(hash(), tight(hash())), text, all, :boxed).text
    == "#####\n# a #\n#####"
  expect toggled_under(tight(slashes()), "f(‹a›)") == "f(‹/* a */›)"
  expect toggled_under(tight(Language.css.syntax()), "a") == "‹/* a */›"
}

test "every marker keeps its space if one would be misread without it" {
  (language, on, off) = each(
    (Language.batch, "‹@cls\necho a›", "‹REM @cls\nREM echo a›"),
    (Language.rust, "‹a\n// b›", "‹// a\n// // b›"),
    (Language.lua, "‹a =\n[[b]]›", "‹-- a =\n-- [[b]]›"),
    (Language.python, "‹----\n  a\n----›", "‹# ----\n#   a\n# ----›"),
  )

  expect toggled_under(tight(language.syntax()), on) == off
  expect toggled_under(tight(language.syntax()), off) == on
}

test "but only then" {
  (language, on, off) = each(
    (Language.batch, "‹@cls\n  echo a›", "‹REM@cls\nREM  echo a›"),
    (Language.c, "‹a\n// b\n*c›", "‹//a\n//// b\n//*c›"),
    (Language.lua, "‹[a]›", "‹--[a]›"),
    (Language.python, "‹----\na\n----›", "‹#----\n#a\n#----›"),
    (Language.python, "‹----\na\n\n----›", "‹#----\n#a\n\n#----›"),
    (Language.python, "‹----\n  a\n\n----›", "‹#----\n#  a\n\n#----›"),
  )

  expect toggled_under(tight(language.syntax()), on) == off
  expect toggled_under(tight(language.syntax()), off) == on
}

test "a tight marker doesn't close a block that was left open" {
  syntax = Syntax.new(["#"], [Block { open: "<#", close: "#>" }], tight_markers: true)
  expect toggled_under(syntax, "<# a\n‹> b›") == "<# a\n‹# > b›"
}

test "a backslash is heeded as ever" {
  expect toggled_under(tight(continued(:c)), "‹a \\›\nb") fails :continues_line(2)
  expect toggled_under(tight(continued(:c)), "‹a \\\nb›") == "‹//a \\\n//b›"
}

test "a line that's switched on keeps its indentation" {
  marked = "db:\n  host: x\n#  ‹›port: 5"
  expect toggled(marked) == "db:\n  host: x\n  ‹›port: 5"
  expect toggled_under(hash(), marked) == "db:\n  host: x\n ‹›port: 5"
}

test "the space is taken if every line has it, and one has no more" {
  expect toggled("‹# Port 22›") == "‹Port 22›"
  expect toggled("‹# a:\n#\n#   b: 1›") == "‹a:\n\n  b: 1›"
}

test "otherwise it's indentation" {
  expect toggled("‹#  a\n#    b›") == "‹  a\n    b›"
  expect toggled("‹#a\n# b›") == "‹a\n b›"
  expect toggled("‹# a\n#\tb›") == "‹ a\n\tb›"
  expect toggled("‹#  a\n# \tb›") == "‹  a\n \tb›"
}

test "all the selected line comments are judged together" {
  expect toggled("‹#   a\n\n# b›") == "‹  a\n\nb›"
  expect toggled_under(tight(slashes()), "‹// a\n/* b */ //c›") == "‹ a\nb c›"
  expect toggled_under(tight(slashes()), "‹//  a\n/* b */›") == "‹  a\nb›"
  expect toggled_under(tight(slashes()), "‹// a\n/*b*/›") == "‹a\nb›"
}

test "a marker with nothing nonblank after it has no say" {
  expect toggled("‹# a\n#\t\n#  ›") == "‹a\n\t\n ›"
  expect toggled("‹#  a\n# \n  #›") == "‹  a\n \n›"
  expect toggled("‹# ›") == "‹ ›"
}

test "nor has a box, which comes off as it would without the declaration" {
  box = "#####\n# b #\n#####"
  expect toggled("#  a\n{box}\n#  c") == "‹  a\nb\n  c›"
  expect toggled("#a\n{box}") == "‹a\n b›"
  expect toggled("#-----\n#  b\n#-----") == "‹ b›"
  expect toggled("# a\n#-----\n#b\n#-----") == "‹ a\n-----\nb\n-----›"
  expect toggled("#-----\n# a") == "‹-----\n a›"
}

test "line comments next to a block that's split come off in the same way" {
  expect toggled_under(tight(slashes()), "‹//  a\n/* b›\nc */", split: true) == "  ‹a\nb›\n/* c */"
}

test "a box among line comments that are next to a split block has no say in their spaces" {
  marked = "‹//  a\n//-----\n// b\n//-----\n/* c›\nd */"
  expect toggled_under(tight(slashes()), marked, split: true) == "  ‹a\nb\nc›\n/* d */"
  expect toggled_under(slashes(), marked, split: true) == " ‹a\nb\nc›\n/* d */"
}

test "unless the spaces that they'd keep would have the split refused" {
  marked = "a /‹# / /*\n#\tb\n/* c›\nd */"
  syntax = Syntax.new(["#", "//"], slashes().blocks, tight_markers: each(false, true))
  expect toggled_under(syntax, marked, split: true) == "a /‹/ /*\n\tb\nc›\n/* d */"
  expect toggled_under(syntax, "‹# /*\n/* c›\nd */", split: true) fails :cannot_split(5)
}

test "restyling still writes the space" {
  expect after_restyle(tight(slashes()), "/* a */", :line) == "// a"
}

test "restyling keeps a space that uncommenting would keep" {
  syntax = tight(slashes())
  expect after_restyle(syntax, "‹›//  a", :block) == "  /* a */"
  expect after_toggle(syntax, after_restyle(syntax, "//a:\n\n//  b", :block)) == "a:\n\n  b"
  expect after_restyle(syntax, "//  a\n/* b */", :line) == "//   a\n// b"

  code = "def f():\n    a\n\n    b"
  expect toggled(after_restyle(tight(hash()), after_toggle(tight(hash()), code), :boxed))
    == "‹{code}›"
}

test "it takes one that would come off its run alone, or off all that's converted" {
  text = "// Note\n\n//a:\n\n//  b"
  expect after_restyle(tight(slashes()), text, :block) == "/* Note */\n\n/* a: */\n\n  /* b */"
  expect after_restyle(slashes(), text, :block) == "/* Note */\n\n/* a: */\n\n /* b */"
  expect after_restyle(tight(slashes()), "// a:\n\n//     b", :block) == "/* a: */\n\n    /* b */"
}

test "a comment after code has a say only if it's converted, and has no indentation to keep" {
  syntax = tight(slashes())
  expect after_restyle(syntax, "x // a\n//  b", :block) == "x /* a */\n /* b */"
  expect after_restyle(syntax, "x // a\n//  b", :boxed) == "x // a\n  /*****\n   * b *\n   *****/"
  expect after_restyle(each(syntax, slashes()), "x //  a", :block) == "x  /* a */"
}

test "nor has a comment that's left alone" {
  expect after_restyle(tight(slashes()), "// a\n\n//  b\n/* c */", :line) == "// a\n\n//   b\n// c"

  passed_over = "// a \\\nx\n"
  expect after_restyle(tight(continued(:c)), "{passed_over}//  b", :block)
    == "{passed_over}  /* b */"
}

test "the space is taken anyway if keeping it would have restyling refused" {
  syntax = Syntax.new(["#"], [Block { open: "<", close: "*  b" }])
  text = "#\ta\n# b"
  expect after_restyle(tight(syntax), text, :boxed) == after_restyle(syntax, text, :boxed)
}

test "mixed indentation comes back even if it would run into a tight marker" {
  (syntax, before) = each(
    (Syntax.new(["#", "# a"]), ""),
    (Syntax.new(["#"], quotes: [Quote { mark: "#\tb" }]), ""),
    (Syntax.new(["#"], [Block { open: "<", close: "# a" }]), "<\n"),
  )

  (on, off) = ("{before}‹ a\n\tb›", "{before}‹#  a\n# \tb›")
  expect toggled_under(syntax, on) == off and toggled_under(tight(syntax), on) == off
  expect toggled_under(tight(syntax), off) == on
  expect toggled_under(tight(syntax), "‹#  a\n#    b›") == "‹  a\n    b›"
}
