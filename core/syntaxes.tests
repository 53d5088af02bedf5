fn with_block(take block: Block) -> Syntax { Syntax.new(blocks: [block]) }

test "a syntax needs some way to write a comment" {
  expect Syntax.new(line_markers: ["#"]) succeeds
  expect with_block(Block { open: "<!--", close: "-->" }) succeeds
  expect Syntax.new(quotes: [Quote { mark: "'" }]) fails :no_markers
}

test "a marker can't be empty, padded or on two lines" {
  marker: Text = each("", " ", "# ", "\t#", "#\n#", "#\r#")
  expect Syntax.new(line_markers: [marker]) fails :bad_marker(_)
  expect with_block(Block { open: marker, close: "*/" }) fails :bad_marker(_)
  expect with_block(Block { open: "/*", close: marker }) fails :bad_marker(_)
  expect with_block(Block { open: "/*", close: "*/", forbidden: [marker] }) fails :bad_marker(_)
}

test "a marker has only one meaning" {
  expect Syntax.new(line_markers: ["'"], quotes: [Quote { mark: "'" }]) fails :declared_twice("'")
}

test "a block that opens as it closes can't nest" {
  expect with_block(Block { open: "###", close: "###" }) succeeds
  expect with_block(Block { open: "###", close: "###", nests: true }) fails :cannot_nest("###")
}

test "every delimiter has to be one that can be protected" {
  tex = Block { open: `\iffalse`, close: `\fi` }
  expect with_block(tex) fails :bad_escape('\\')
  expect with_block(Block { ..tex, escape: '~' }) succeeds
  expect with_block(Block { ..tex, escape: each(' ', 'x', '+') }) fails :bad_escape(_)
  expect with_block(Block { open: "(", close: "+" }) fails :bad_marker("+")
}
