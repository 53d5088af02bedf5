import commenting { Selection }
import ../helpers { batch, c, is_commented, lua, pascal, python, rust }

test "every nonblank line has to be commented" {
  expect is_commented(c(), "// a\n\n \t\n  /* b\n  c */ // d\n")
  expect not is_commented(c(), "// a\nb\n// c")
  expect not is_commented(c(), "a // b")
  expect not is_commented(c(), "/* a */ b /* c */")
  expect not is_commented(c(), "// a\rb")
}

test "a blank selection isn't commented" {
  expect not is_commented(c(), each("", " \n", "/* a\n‹›\n*/"))
}

test "only the selected part of a line counts" {
  expect is_commented(c(), "f(‹/* a */›, b)")
  expect is_commented(c(), "f(›/* a */‹, b)")
  expect is_commented(c(), "/* a\n‹b›\nc */")
  expect is_commented(c(), "‹// a\n›b")
  expect not is_commented(c(), "/* a\n‹// b */ c›")
}

test "a caret stands for its line" {
  expect is_commented(c(), "a\n‹›  // b\nc")
  expect is_commented(c(), "‹›\u{feff}// a")
  expect not is_commented(c(), "a // b‹›")
}

test "blocks nest only if they're declared to" {
  expect is_commented(rust(), "/* a /* b */ c */")
  expect not is_commented(c(), "/* a /* b */ c */")
  expect is_commented(c(), "/* a /* b */")
  expect not is_commented(rust(), "/* a /* b */")
}

test "an opener that's never closed comments nothing out" {
  expect not is_commented(c(), "/* a\n‹b›")
  expect not is_commented(c(), "/*/")
  expect is_commented(c(), "/* a\n‹// b›")
}

test "a marker in a string is only text" {
  expect not is_commented(c(), "a = \"src/*.c\"\n‹b›\n/* c */")
  expect not is_commented(c(), `"\" ‹// a›"`)
  expect is_commented(c(), `"\\" ‹// a›`)
  expect is_commented(pascal(), `'\' ‹{ a }›`)
  expect not is_commented(python(), "'''\n‹# a›\n'''")
  expect is_commented(c(), "don't\n‹// a›")
}

test "a backslash continues a string, unless it's escaped itself or the quote has no escapes" {
  ending = each("\n", "\r\n", "\r")
  expect not is_commented(python(), "s = \"a\\{ending}‹# b\"›")
  expect not is_commented(python(), "s = \"a\\\\\\{ending}\\{ending}‹# b›")
  expect is_commented(python(), "s = \"a\\{ending}b\" ‹# c›")
  expect is_commented(python(), "s = \"a\\\\{ending}‹# b›")
  expect is_commented(python(), "s = \"a\\ {ending}‹# b›")
  expect is_commented(python(), "s = \"a\\{ending}{ending}‹# b›")
  expect is_commented(pascal(), "s = 'a\\{ending}‹\{ b }›")
}

test "the longest marker wins, and a word has to be whole" {
  expect is_commented(lua(), "--[[ a\nb ]]")
  expect is_commented(batch(), "REM a\nREM\n::b")
  expect not is_commented(batch(), each("REMOVE a", "THEO‹REM a›"))
}

test "a selection has to be in the text, and between characters" {
  head = each(-1, 1, 3, Int.max_value(), Int.min_value())
  selection = Selection { anchor: 0, head }
  expect commenting.is_commented(c(), "é", selection) fails :bad_offset(_)
}
