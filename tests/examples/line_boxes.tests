// Which line comments make a box, and which are code that only looks like one.

import commenting { Syntax }
import ../helpers { hash, restyled_text, slashes, tight, toggled_text }

test "borders make no box if a row between them has no space after its marker" {
  syntax = each(hash(), tight(hash()))
  expect toggled_text(syntax, "#---\n#a: 1\n#---\n#b: 2") == "---\na: 1\n---\nb: 2"
  expect toggled_text(syntax, "#---\n# a\n#b\n#---") == "---\n a\nb\n---"
  expect toggled_text(syntax, "#---\n# a\n#---") == "a"
  expect toggled_text(syntax, "#---\n# a\n#\n#\tb\n#---") == "a\n\n\tb"
}

test "rules around unindented code can have tight markers, since they make no box" {
  expect toggled_text(tight(hash()), "---\na: 1\n---") == "#---\n#a: 1\n#---"
}

test "a line that holds a block's opener or closer is no border" {
  syntax = each(slashes(), tight(slashes()))
  expect toggled_text(syntax, "///*\n//old();\n//*/") == "/*\nold();\n*/"
  expect toggled_text(syntax, "///*\n//  old();\n//*/") == "/*\n  old();\n*/"
  expect toggled_text(syntax, "///**\n// * A\n// */\n///**\n// * B\n// */")
    == "/**\n * A\n */\n/**\n * B\n */"
  expect restyled_text(syntax, "///*\n//old();\n//*/\n//now();", :block)
    == "/*\n/*\nold();\n*\\/\nnow();\n*/"
}

test "a border's own marker doesn't count as part of a block's opener" {
  expect toggled_text(each(slashes(), tight(slashes())), "//*****\n// a *\n//*****") == "a"
}

test "a comment between two boxes is in neither" {
  fortran = Syntax.new(["!"])
  text = "!********\n! a = 1 *\n!********\n! print *\n!********\n! b = 2 *\n!********"
  expect toggled_text(fortran, text) == "a = 1\nprint *\nb = 2"
  expect restyled_text(fortran, text, :line) == "! a = 1\n! print *\n! b = 2"
  expect toggled_text(
    tight(hash()),
    "######\n# DB #\n######\n#  port: 5\n#######\n# Log #\n#######",
  ) == "DB\n  port: 5\nLog"
}

test "each pair of borders is judged by itself" {
  expect toggled_text(hash(), "#---\n# a *\n#---\n#***\n# b *\n#***") == "a *\nb"
  expect toggled_text(hash(), "#---\n#a\n#---\n#####\n# b #\n#####") == "---\na\n---\n b"
  expect toggled_text(hash(), "#---\n# a\n#---\n#b\n#---\n# c\n#---") == " a\nb\n c"
}

test "borders that don't pair up are one box with dividers" {
  expect toggled_text(hash(), "#####\n# a #\n#####\n# b #\n#####") == "a\nb"
  expect toggled_text(hash(), "#####\n#####\n# a #\n#####\n#####") == "a"
  expect toggled_text(hash(), "#####\n# a #\n#####\n# b #\n#####\n#####") == "a\nb"
  expect toggled_text(hash(), "#---\n# a\n#---\n#b\n#---") == "---\n a\n---\nb\n---"
}

test "a box with two dividers is read as two, unless it has a block on each line" {
  expect toggled_text(hash(), "#####\n# a #\n#####\n# b #\n#####\n# c #\n#####") == "a\nb #\nc"
  expect toggled_text(slashes(), "/*****/\n/* a */\n/*****/\n/* b   */\n/*****/\n/* c */\n/*****/")
    == "a\nb\nc"
}

test "a box needs borders of four marks, and a row between them" {
  expect toggled_text(hash(), "#--\n# a\n#--") == "--\n a\n--"
  expect toggled_text(hash(), "#---\n#---") == "---\n---"
}

test "a block is no row of a box of line comments, but can be a box next to one" {
  expect toggled_text(slashes(), "//-----\n/* a */\n//-----") == "-----\na\n-----"
  expect toggled_text(slashes(), "/*****\n * a *\n *****/\n//-----\n// b\n//-----") == "a\nb"
}
