// A backslash that continues a line comment.

import commenting { Block, Style, Syntax }
import ../helpers { c, commented_text, continued, parse, python, restyled_text, rust }

// The text that toggling gives. Also checks that toggling again gives the first text back.
fn toggled_and_back(syntax: Syntax, marked: Str, style: Style? = none) -> Text {
  (text, selection) = parse(marked)
  off = commenting.toggle(syntax, text, selection, style)
  expect commenting.toggle(syntax, off.text, off.selection).text == text
  off.text
}

test "a new comment isn't allowed to take in the next line" {
  syntax = continued(c())
  ending = each("\n", " \n", "\r\n", "\t\r")
  expect toggled_and_back(syntax, "‹#define A \\›{ending}  1\n") fails :continues_line(10)
  expect toggled_and_back(syntax, "a‹›\\\\\nb") fails :continues_line(2)
}

test "a syntax that doesn't declare the backslash gets no refusal" {
  expect toggled_and_back(c(), "‹#define A \\›\n  1\n") == "// #define A \\\n  1\n"
}

test "a new comment may take in its own lines, a blank line or another comment" {
  syntax = continued(c())
  expect toggled_and_back(syntax, "‹#define A \\\n  1›\nint x;")
    == "// #define A \\\n//   1\nint x;"
  next = each("\n\nb", "", "\n", "\n// b\nc", "\n// b \\\nc", "\n/* b */\nc")
  expect toggled_and_back(syntax, "‹a \\›{next}") == "// a \\{next}"
}

test "a new comment may not take in the start of a longer block" {
  expect commented_text(continued(c()), "‹a \\›\n/* b\nc */", :line) fails :continues_line(2)
}

test "a line that was taken in isn't switched on" {
  syntax = continued(c())
  expect commented_text(syntax, "‹// a \\›\nint x;", each(:block, :boxed)) fails :continues_line(5)
  expect commented_text(syntax, "// a \\\n‹b \\›\nc", :block) fails :continues_line(9)
  expect commented_text(syntax, "// a \\\n‹b \\›\nc", :line) == "// a \\\n// b \\\nc"
  expect toggled_and_back(continued(python()), "‹a # b \\›\nc", :boxed) fails :continues_line(6)
}

test "a new block's opener isn't put in a line that's taken in, unless its closer is too" {
  syntax = continued(c())
  expect commented_text(syntax, "// a \\\n‹b\nc›", each(:block, :boxed)) fails :continues_line(5)
  expect commented_text(syntax, "// a \\\n‹b› c", :block) == "// a \\\n/* b */ c"
}

test "an unclosed block neither hides a backslash nor gets one blamed" {
  expect commented_text(continued(c()), "/* a\n‹b \\›\nc", :line) fails :continues_line(7)
  expect toggled_and_back(continued(rust()), "// a \\\n\n‹/* b›\n/* c */")
    == "// a \\\n\n// /* b\n/* c */"
}

test "restyling passes over a comment that would switch code off" {
  syntax = continued(c())
  expect restyled_text(syntax, "/* C:\\ */\nint x;\n/* b */", :line) == "/* C:\\ */\nint x;\n// b"
  expect restyled_text(syntax, "‹/* C:\\ */›\nint x;\n/* b */", :line) fails :continues_line(5)
  expect restyled_text(syntax, "f(/* a */ b) /* C:\\ */\nint x;", :line) fails :continues_line(18)
  expect restyled_text(syntax, "/**\n * a*\\/ \\\n */\nint x;", :line) fails :continues_line(12)
  expect restyled_text(syntax, "/* C:\\ */\n\nint x;", :line) == "// C:\\\n\nint x;"
}

test "a blank line between CR and LF is no protection, since it goes with the closer" {
  syntax = continued(c())
  expect restyled_text(syntax, "a /* b \\\n*/\nc", :line) == "a // b \\\n\nc"
  expect restyled_text(syntax, "a /* b \\\r*/\nc", :line) fails :continues_line(7)
}

test "a backslash in a closer isn't the one that's reported" {
  block = Block { open: `\iffalse`, close: `\fi`, escape: '~' }
  syntax = Syntax.new(["%"], [block], backslash_continues: true)
  (text, selection) = parse("\\iffalse a \\ \\fi\nb")
  expect commenting.restyle(syntax, text, selection, :line) fails :continues_line(11)
}

test "restyling passes over a comment that would switch code on" {
  syntax = continued(c())
  expect restyled_text(syntax, "‹// a \\›\nint x;", each(:block, :boxed)) fails :continues_line(5)
  expect restyled_text(syntax, "// a \\\nint x;\n// b", :block) == "// a \\\nint x;\n/* b */"
  expect restyled_text(syntax, "a // b \\\n‹// c\n// d›", :block) fails :continues_line(7)
}

test "restyling passes over a comment that a compiler misreads, since an opener was taken in" {
  syntax = continued(c())
  expect restyled_text(syntax, "// a \\\n/* b\nc */", :line) fails :continues_line(5)
  expect restyled_text(syntax, "// a \\\n/* b\nc */‹// d›", :block) fails :continues_line(5)
}

test "a comment that has the style already isn't a reason to fail" {
  text = each("// a \\\nint x;", "/* C:\\ */\nint x;\n// b")
  expect restyled_text(continued(c()), text, :line) == text
}

test "comments that are harmless together are all converted" {
  syntax = continued(c())
  expect restyled_text(syntax, "a // b \\\n// c\n// d", :block) == "a /* b \\ */\n/*\nc\nd\n*/"
  expect restyled_text(syntax, "a /* b \\ */\n/* c\nd */", :line) == "a // b \\\n// c\n// d"
}

test "a comment isn't converted on the strength of one that's passed over" {
  text = "a /* b \\ */\n/* c\nd \\ */\ne"
  expect restyled_text(continued(c()), text, :line) fails :continues_line(7)
}

test "what counts as commented, and uncommenting, ignore the backslash" {
  syntax = continued(c())
  (text, selection) = parse("// a \\\n‹b›")
  expect not commenting.is_commented(syntax, text, selection)
  expect commenting.uncomment(syntax, text, parse("‹›").1).text == "a \\\nb"
}
