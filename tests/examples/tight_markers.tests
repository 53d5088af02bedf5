// Syntaxes that prefer line markers with no space after them.

import commenting { Block, Quote, Syntax }
import ../helpers {
  batch, c, continued, css, hash, lua, parse, python, restyled_text, rust, slashes, tight, toggled,
  toggled_text,
}

test "a marker has no space after it, if that's declared" {
  expect toggled(tight(hash()), "‹›Port 22") == "#‹›Port 22"
  expect toggled(tight(hash()), "#‹›Port 22") == "‹›Port 22"
  expect toggled(hash(), "‹›Port 22") == "# ‹›Port 22"
}

test "tight markers go where padded ones would" {
  ending = each("\n", "\r\n", "\r")
  expect toggled(tight(hash()), "‹  db:\n    port: 5\n\n  log: on›".replace("\n", ending))
    == "‹  #db:\n  #  port: 5\n\n  #log: on›".replace("\n", ending)
  expect toggled(tight(hash()), "‹# The port{ending}Port 22›") == "‹## The port{ending}#Port 22›"
  expect toggled(tight(hash()), "› a{ending}\tb‹") == "›# a{ending}#\tb‹"
  expect toggled(tight(slashes()), "‹a();{ending}b();›") == "‹//a();{ending}//b();›"
}

test "blocks and boxes keep their padding" {
  (text, all) = parse("a")
  expect commenting.comment(each(hash(), tight(hash())), text, all, :boxed).text
    == "#####\n# a #\n#####"
  expect toggled(tight(slashes()), "f(‹a›)") == "f(‹/* a */›)"
  expect toggled(tight(css()), "a") == "‹/* a */›"
}

test "every marker keeps its space if one would be misread without it" {
  (syntax, on, off) = each(
    (batch(), "‹@cls\necho a›", "‹REM @cls\nREM echo a›"),
    (rust(), "‹a\n// b›", "‹// a\n// // b›"),
    (lua(), "‹a =\n[[b]]›", "‹-- a =\n-- [[b]]›"),
    (python(), "‹----\n  a\n----›", "‹# ----\n#   a\n# ----›"),
  )

  expect toggled(tight(syntax), on) == off
  expect toggled(tight(syntax), off) == on
}

test "markers are tight if none would be misread without its space" {
  (syntax, on, off) = each(
    (batch(), "‹@cls\n  echo a›", "‹REM@cls\nREM  echo a›"),
    (c(), "‹a\n// b\n*c›", "‹//a\n//// b\n//*c›"),
    (lua(), "‹[a]›", "‹--[a]›"),
    (python(), "‹----\na\n----›", "‹#----\n#a\n#----›"),
    (python(), "‹----\na\n\n----›", "‹#----\n#a\n\n#----›"),
    (python(), "‹----\n  a\n\n----›", "‹#----\n#  a\n\n#----›"),
  )

  expect toggled(tight(syntax), on) == off
  expect toggled(tight(syntax), off) == on
}

test "a tight marker doesn't close a block that was left open" {
  syntax = Syntax.new(["#"], [Block { open: "<#", close: "#>" }], tight_markers: true)
  expect toggled(syntax, "<# a\n‹> b›") == "<# a\n‹# > b›"
}

test "a backslash continues a tight comment as it does a padded one" {
  expect toggled(tight(continued(c())), "‹a \\›\nb") fails :continues_line(2)
  expect toggled(tight(continued(c())), "‹a \\\nb›") == "‹//a \\\n//b›"
}

test "a line that's switched on keeps its indentation" {
  marked = "db:\n  host: x\n#  ‹›port: 5"
  expect toggled(tight(hash()), marked) == "db:\n  host: x\n  ‹›port: 5"
  expect toggled(hash(), marked) == "db:\n  host: x\n ‹›port: 5"
}

test "the space is taken if every line has it, and one has no more" {
  expect toggled(tight(hash()), "‹# Port 22›") == "‹Port 22›"
  expect toggled(tight(hash()), "‹# a:\n#\n#   b: 1›") == "‹a:\n\n  b: 1›"
}

test "the space stays as indentation if a line lacks it, or every line has more" {
  expect toggled(tight(hash()), "‹#  a\n#    b›") == "‹  a\n    b›"
  expect toggled(tight(hash()), "‹#a\n# b›") == "‹a\n b›"
  expect toggled(tight(hash()), "‹# a\n#\tb›") == "‹ a\n\tb›"
  expect toggled(tight(hash()), "‹#  a\n# \tb›") == "‹  a\n \tb›"
}

test "all the selected line comments are judged together" {
  expect toggled(tight(hash()), "‹#   a\n\n# b›") == "‹  a\n\nb›"
  expect toggled(tight(slashes()), "‹// a\n/* b */ //c›") == "‹ a\nb c›"
  expect toggled(tight(slashes()), "‹//  a\n/* b */›") == "‹  a\nb›"
  expect toggled(tight(slashes()), "‹// a\n/*b*/›") == "‹a\nb›"
}

test "a marker with nothing nonblank after it has no say in the others' spaces" {
  expect toggled(tight(hash()), "‹# a\n#\t\n#  ›") == "‹a\n\t\n ›"
  expect toggled(tight(hash()), "‹#  a\n# \n  #›") == "‹  a\n \n›"
  expect toggled(tight(hash()), "‹# ›") == "‹ ›"
}

test "a box has no say in the spaces outside it, and comes off as without tight markers" {
  box = "#####\n# b #\n#####"
  expect toggled(tight(hash()), "#  a\n{box}\n#  c") == "‹  a\nb\n  c›"
  expect toggled(tight(hash()), "#a\n{box}") == "‹a\n b›"
  expect toggled(tight(hash()), "#-----\n#  b\n#-----") == "‹ b›"
  expect toggled(tight(hash()), "# a\n#-----\n#b\n#-----") == "‹ a\n-----\nb\n-----›"
  expect toggled(tight(hash()), "#-----\n# a") == "‹-----\n a›"
}

test "line comments next to a block that's split keep their indentation" {
  expect toggled(tight(slashes()), "‹//  a\n/* b›\nc */", split: true) == "  ‹a\nb›\n/* c */"
}

test "a box among line comments that are next to a split block has no say in their spaces" {
  marked = "‹//  a\n//-----\n// b\n//-----\n/* c›\nd */"
  expect toggled(tight(slashes()), marked, split: true) == "  ‹a\nb\nc›\n/* d */"
  expect toggled(slashes(), marked, split: true) == " ‹a\nb\nc›\n/* d */"
}

test "the spaces are taken anyway if keeping them would have a split refused" {
  marked = "a /‹# / /*\n#\tb\n/* c›\nd */"
  syntax = Syntax.new(["#", "//"], slashes().blocks, tight_markers: each(false, true))
  expect toggled(syntax, marked, split: true) == "a /‹/ /*\n\tb\nc›\n/* d */"
  expect toggled(syntax, "‹# /*\n/* c›\nd */", split: true) fails :cannot_split(5)
}

test "restyling writes a space after each marker, even if they're tight" {
  expect restyled_text(tight(slashes()), "/* a */", :line) == "// a"
}

test "restyling keeps a space that uncommenting would keep" {
  syntax = tight(slashes())
  expect restyled_text(syntax, "‹›//  a", :block) == "  /* a */"
  expect toggled_text(syntax, restyled_text(syntax, "//a:\n\n//  b", :block)) == "a:\n\n  b"
  expect restyled_text(syntax, "//  a\n/* b */", :line) == "//   a\n// b"

  code = "def f():\n    a\n\n    b"
  boxed = restyled_text(tight(hash()), toggled_text(tight(hash()), code), :boxed)
  expect toggled(tight(hash()), boxed) == "‹{code}›"
}

test "restyling takes a space that would come off its run alone, or off all that's converted" {
  text = "// Note\n\n//a:\n\n//  b"
  expect restyled_text(tight(slashes()), text, :block) == "/* Note */\n\n/* a: */\n\n  /* b */"
  expect restyled_text(slashes(), text, :block) == "/* Note */\n\n/* a: */\n\n /* b */"
  expect restyled_text(tight(slashes()), "// a:\n\n//     b", :block) == "/* a: */\n\n    /* b */"
}

test "a comment after code has a say only if it's converted, and has no indentation to keep" {
  syntax = tight(slashes())
  expect restyled_text(syntax, "x // a\n//  b", :block) == "x /* a */\n /* b */"
  expect restyled_text(syntax, "x // a\n//  b", :boxed) == "x // a\n  /*****\n   * b *\n   *****/"
  expect restyled_text(each(syntax, slashes()), "x //  a", :block) == "x  /* a */"
}

test "a comment that restyling leaves alone has no say in the others' spaces" {
  expect restyled_text(tight(slashes()), "// a\n\n//  b\n/* c */", :line) == "// a\n\n//   b\n// c"

  passed_over = "// a \\\nx\n"
  expect restyled_text(tight(continued(c())), "{passed_over}//  b", :block)
    == "{passed_over}  /* b */"
}

test "the space is taken anyway if keeping it would have restyling refused" {
  syntax = Syntax.new(["#"], [Block { open: "<", close: "*  b" }])
  text = "#\ta\n# b"
  expect restyled_text(tight(syntax), text, :boxed) == restyled_text(syntax, text, :boxed)
}

test "mixed indentation comes back even if it would run into a tight marker" {
  (syntax, before) = each(
    (Syntax.new(["#", "# a"]), ""),
    (Syntax.new(["#"], quotes: [Quote { mark: "#\tb" }]), ""),
    (Syntax.new(["#"], [Block { open: "<", close: "# a" }]), "<\n"),
  )

  (on, off) = ("{before}‹ a\n\tb›", "{before}‹#  a\n# \tb›")
  expect toggled(syntax, on) == off and toggled(tight(syntax), on) == off
  expect toggled(tight(syntax), off) == on
  expect toggled(tight(syntax), "‹#  a\n#    b›") == "‹  a\n    b›"
}
