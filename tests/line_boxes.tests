// Which line comments make a box, and which are code that only looks like one.

import commenting { Syntax }
import ./helpers { after_restyle, after_toggle, hash, slashes, tight }

test "borders make no box if a row between them has no space after its marker" {
  syntax = each(hash(), tight(hash()))
  expect after_toggle(syntax, "#---\n#a: 1\n#---\n#b: 2") == "---\na: 1\n---\nb: 2"
  expect after_toggle(syntax, "#---\n# a\n#b\n#---") == "---\n a\nb\n---"
  expect after_toggle(syntax, "#---\n# a\n#---") == "a"
  expect after_toggle(syntax, "#---\n# a\n#\n#\tb\n#---") == "a\n\n\tb"
}

test "so such lines can have tight markers" {
  expect after_toggle(tight(hash()), "---\na: 1\n---") == "#---\n#a: 1\n#---"
}

test "a line that holds a block's opener or closer is no border" {
  syntax = each(slashes(), tight(slashes()))
  expect after_toggle(syntax, "///*\n//old();\n//*/") == "/*\nold();\n*/"
  expect after_toggle(syntax, "///*\n//  old();\n//*/") == "/*\n  old();\n*/"
  expect after_toggle(syntax, "///**\n// * A\n// */\n///**\n// * B\n// */")
    == "/**\n * A\n */\n/**\n * B\n */"
  expect after_restyle(syntax, "///*\n//old();\n//*/\n//now();", :block)
    == "/*\n/*\nold();\n*\\/\nnow();\n*/"
}

test "but its own marker doesn't count as part of one" {
  expect after_toggle(each(slashes(), tight(slashes())), "//*****\n// a *\n//*****") == "a"
}

test "a comment between two boxes is in neither" {
  fortran = Syntax.new(["!"])
  text = "!********\n! a = 1 *\n!********\n! print *\n!********\n! b = 2 *\n!********"
  expect after_toggle(fortran, text) == "a = 1\nprint *\nb = 2"
  expect after_restyle(fortran, text, :line) == "! a = 1\n! print *\n! b = 2"
  expect after_toggle(
    tight(hash()),
    "######\n# DB #\n######\n#  port: 5\n#######\n# Log #\n#######",
  ) == "DB\n  port: 5\nLog"
}

test "each pair of borders is judged by itself" {
  expect after_toggle(hash(), "#---\n# a *\n#---\n#***\n# b *\n#***") == "a *\nb"
  expect after_toggle(hash(), "#---\n#a\n#---\n#####\n# b #\n#####") == "---\na\n---\n b"
  expect after_toggle(hash(), "#---\n# a\n#---\n#b\n#---\n# c\n#---") == " a\nb\n c"
}

test "borders that don't pair up are one box with dividers" {
  expect after_toggle(hash(), "#####\n# a #\n#####\n# b #\n#####") == "a\nb"
  expect after_toggle(hash(), "#####\n#####\n# a #\n#####\n#####") == "a"
  expect after_toggle(hash(), "#####\n# a #\n#####\n# b #\n#####\n#####") == "a\nb"
  expect after_toggle(hash(), "#---\n# a\n#---\n#b\n#---") == "---\n a\n---\nb\n---"
}

test "a box with two dividers is read as two, unless it has a block on each line" {
  expect after_toggle(hash(), "#####\n# a #\n#####\n# b #\n#####\n# c #\n#####") == "a\nb #\nc"
  expect after_toggle(slashes(), "/*****/\n/* a */\n/*****/\n/* b   */\n/*****/\n/* c */\n/*****/")
    == "a\nb\nc"
}

test "a box needs borders of four marks, and a row between them" {
  expect after_toggle(hash(), "#--\n# a\n#--") == "--\n a\n--"
  expect after_toggle(hash(), "#---\n#---") == "---\n---"
}

test "a block is no row of a box of line comments, but can be a box next to one" {
  expect after_toggle(slashes(), "//-----\n/* a */\n//-----") == "-----\na\n-----"
  expect after_toggle(slashes(), "/*****\n * a *\n *****/\n//-----\n// b\n//-----") == "a\nb"
}
