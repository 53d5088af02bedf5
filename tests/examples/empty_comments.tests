// An opener that's followed at once by its closer, where a longer opener is declared too.

import commenting { Block, Syntax }
import ../helpers { is_commented, toggled, with_doc_blocks }

test "code after an empty comment is code" {
  syntax = with_doc_blocks(nests: each(false, true))
  expect not is_commented(syntax, "{each("/**/", "/***/")} ‹int x;› /* b */")
  expect toggled(syntax, "/**/ ‹int x;› /* b */") == "/**/ ‹/* int x; */› /* b */"
  expect toggled(syntax, "‹/**/›a") == "‹›a"
}

test "the longer opener begins any comment that isn't empty" {
  expect is_commented(with_doc_blocks(), "/** ‹int x;› /* b */")
  expect toggled(with_doc_blocks(), "/** a */") == "‹a›"
}

test "an empty comment opens nothing inside a block that nests" {
  syntax = with_doc_blocks(nests: true)
  expect not is_commented(syntax, "/** a /**/ b */ ‹int x;› /* c */")
  expect is_commented(syntax, "/** a /**/ b */")
}

test "an opener that's as long as the empty comment wins over it" {
  syntax = Syntax.new([each("/**/", "/**/!")], [Block { open: "/*", close: "*/" }])
  expect is_commented(syntax, "/**/! ‹a›")
}
