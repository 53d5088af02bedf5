import ./syntaxes { Block, Quote }

fn is_same_c(before: Str, after: Str) -> Bool {
  quote = Quote { mark: "'", spans_lines: true }
  is_same(Syntax.new(["//"], [Block { open: "/*", close: "*/" }], [quote]), before, after)
}

test "comments that end their lines may change" {
  expect is_same_c("a // x\n  b", "a  /* y */ \n  b")
  expect is_same_c("/*\nx\n*/\n  b", "// x\n \n// y\n  b")
  expect is_same_c("a /* x */ /*\ny */", "a /* x */ \n// y")
}

test "a change to the code, its lines or its indentation is seen" {
  (before, after) = each(
    ("a b", "ab"),
    ("a/* x */b", "ab"),
    ("a\nb", "a b"),
    ("a // x\nb", "a /* x */b"),
    ("a /* x\n */ b", "a /* x */ b"),
    ("a /* x\n*/ b", "a /* x */\n b"),
    ("// x\n  b", "// x\n b"),
    ("// x\n\tb", "// x\n b"),
    ("a /* x */ b", "a // x b"),
    ("// x", "x"),
    ("'a  b'", "'a b'"),
    ("'a \n\nb'", "'a\nb'"),
    ("a \\\n\nb", "a \\\nb"),
  )

  expect not is_same_c(before, after) and not is_same_c(after, before)
}
