// Some real syntaxes, and a way to write a selection into a text: ‹ is its anchor and › its head.

import commenting { Block, Edit, Quote, Selection, Style, Syntax }

pub type Language = c | rust | css | python | haskell | html | lua | pascal | batch | django

pub fn Language.syntax(self) -> Syntax {
  stars = Block { open: "/*", close: "*/" }
  double = Quote { mark: `"` }
  single = Quote { mark: "'" }
  match self {
    :c => Syntax.new(["//"], [stars], [double, single])
    :rust => Syntax.new(
      ["//", "///"],
      [Block { ..stars, nests: true }],
      [Quote { ..double, spans_lines: true }],
    )
    :css => Syntax.new(blocks: [stars])
    :python => Syntax.new(["#"], quotes: [double, Quote { mark: "'''", spans_lines: true }])
    :haskell => Syntax.new(["--"], [Block { open: `{-`, close: "-}", nests: true }])
    :html => Syntax.new(blocks: [Block { open: "<!--", close: "-->", forbidden: ["--"] }])
    :lua => Syntax.new(["--"], [Block { open: "--[[", close: "]]" }], [double])
    :pascal => Syntax.new(
      blocks: [Block { open: `{`, close: "}" }, Block { open: "(*", close: "*)" }],
      quotes: [Quote { ..single, backslash_escapes: false }],
    )
    :batch => Syntax.new(["REM", "::"])
    :django => Syntax.new(blocks: [Block { open: `{% comment %}`, close: `{% endcomment %}` }])
  }
}

pub fn hash() -> Syntax { Syntax.new(["#"]) }

pub fn slashes() -> Syntax { Syntax.new(["//"], [Block { open: "/*", close: "*/" }]) }

// The same syntax, but a backslash continues a line comment.
pub fn continued(language: Language) -> Syntax {
  plain = language.syntax()
  Syntax.new(plain.line_markers, plain.blocks, plain.quotes, backslash_continues: true)
}

// The same syntax, but it prefers tight line markers.
pub fn tight(plain: Syntax) -> Syntax {
  Syntax.new(
    plain.line_markers,
    plain.blocks,
    plain.quotes,
    plain.tab_width,
    plain.backslash_continues,
    tight_markers: true,
  )
}

// C's syntax, with `/**` as a second block.
pub fn with_doc_blocks(nests: Bool = false) -> Syntax {
  stars = Block { open: "/*", close: "*/", nests }
  Syntax.new(["//"], [stars, Block { ..stars, open: "/**" }], [Quote { mark: `"` }])
}

// A text with no marks is all selected.
pub fn parse(marked: Str) -> (Text, Selection) {
  anchor = marked.replace("›", "").bytes.find_bytes("‹")
  head = marked.replace("‹", "").bytes.find_bytes("›")
  text = marked.replace("‹", "").replace("›", "")
  selection = Selection { anchor: anchor else 0, head: head else text.size }
  (text, selection)
}

pub fn show(changed: Edit) -> Text {
  Selection { anchor, head } = changed.selection
  var marked = changed.text
  marked.insert(max(anchor, head), if anchor <= head { "›" } else { "‹" })
  marked.insert(min(anchor, head), if anchor <= head { "‹" } else { "›" })
  marked
}

// Also checks that uncommenting gives the text back.
pub fn commented(language: Language, marked: Str, style: Style? = none) -> Text {
  (text, selection) = parse(marked)
  changed = commenting.comment(language.syntax(), text, selection, style)
  for split in [false, true] {
    expect commenting.uncomment(language.syntax(), changed.text, changed.selection, split).text
      == text
  }

  show(changed)
}

pub fn uncommented(language: Language, marked: Str) -> Text {
  (text, selection) = parse(marked)
  show(commenting.uncomment(language.syntax(), text, selection))
}

pub fn after_toggle(syntax: Syntax, marked: Str) -> Text {
  (text, selection) = parse(marked)
  commenting.toggle(syntax, text, selection).text
}

pub fn after_restyle(syntax: Syntax, marked: Str, style: Style) -> Text {
  (text, selection) = parse(marked)
  commenting.restyle(syntax, text, selection, style).text
}
