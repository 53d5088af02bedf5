// Syntaxes to test with, and the package's calls on a *marked* text, in which ‹ is the selection's
// anchor and › its head.

import commenting { Block, Edit, Quote, Selection, Style, Syntax }

const stars = Block { open: "/*", close: "*/" }
const double = Quote { mark: `"` }
const single = Quote { mark: "'" }

pub fn c() -> Syntax { Syntax.new(["//"], [stars], [double, single]) }

pub fn rust() -> Syntax {
  Syntax.new(
    ["//", "///"],
    [Block { ..stars, nests: true }],
    [Quote { ..double, spans_lines: true }],
  )
}

pub fn css() -> Syntax { Syntax.new(blocks: [stars]) }

pub fn python() -> Syntax {
  Syntax.new(["#"], quotes: [double, Quote { mark: "'''", spans_lines: true }])
}

pub fn haskell() -> Syntax {
  Syntax.new(["--"], [Block { open: `{-`, close: "-}", nests: true }])
}

pub fn html() -> Syntax {
  Syntax.new(blocks: [Block { open: "<!--", close: "-->", forbidden: ["--"] }])
}

pub fn lua() -> Syntax {
  Syntax.new(["--"], [Block { open: "--[[", close: "]]" }], [double])
}

pub fn pascal() -> Syntax {
  Syntax.new(blocks: [Block { open: `{`, close: "}" }, Block { open: "(*", close: "*)" }], quotes: [
    Quote { ..single, backslash_escapes: false },
  ])
}

pub fn batch() -> Syntax { Syntax.new(["REM", "::"]) }

pub fn django() -> Syntax {
  Syntax.new(blocks: [Block { open: `{% comment %}`, close: `{% endcomment %}` }])
}

// The real syntaxes above, for a test that tries each of them.
pub type Language = c | rust | css | python | haskell | html | lua | pascal | batch | django

pub fn Language.syntax(self) -> Syntax {
  match self {
    :c => c()
    :rust => rust()
    :css => css()
    :python => python()
    :haskell => haskell()
    :html => html()
    :lua => lua()
    :pascal => pascal()
    :batch => batch()
    :django => django()
  }
}

pub fn hash() -> Syntax { Syntax.new(["#"]) }

pub fn slashes() -> Syntax { Syntax.new(["//"], [stars]) }

// The same syntax, but a backslash continues a line comment.
pub fn continued(plain: Syntax) -> Syntax {
  Syntax.new(plain.line_markers, plain.blocks, plain.quotes, backslash_continues: true)
}

// The same syntax, but it prefers tight line markers.
pub fn tight(plain: Syntax) -> Syntax {
  Syntax.new(
    plain.line_markers,
    plain.blocks,
    plain.quotes,
    plain.tab_width,
    plain.backslash_continues,
    tight_markers: true,
  )
}

// C's syntax, with `/**` as a second block.
pub fn with_doc_blocks(nests: Bool = false) -> Syntax {
  block = Block { ..stars, nests }
  Syntax.new(["//"], [block, Block { ..block, open: "/**" }], [double])
}

// A text with no marks is all selected.
pub fn parse(marked: Str) -> (Text, Selection) {
  anchor = marked.replace("›", "").bytes.find_bytes("‹")
  head = marked.replace("‹", "").bytes.find_bytes("›")
  text = marked.replace("‹", "").replace("›", "")
  selection = Selection { anchor: anchor else 0, head: head else text.size }
  (text, selection)
}

fn show(changed: Edit) -> Text {
  Selection { anchor, head } = changed.selection
  var marked = changed.text
  marked.insert(max(anchor, head), if anchor <= head { "›" } else { "‹" })
  marked.insert(min(anchor, head), if anchor <= head { "‹" } else { "›" })
  marked
}

fn unmarked(marked: Str) -> Text { parse(marked).0 }

// Each call below takes a syntax and a marked text. One whose name ends in `_text` returns the new
// text alone, and the others mark the new selection in it.

pub fn is_commented(syntax: Syntax, marked: Str) -> Bool {
  (text, selection) = parse(marked)
  commenting.is_commented(syntax, text, selection)
}

// Also checks that uncommenting gives the text back.
pub fn commented(syntax: Syntax, marked: Str, style: Style? = none) -> Text {
  (text, selection) = parse(marked)
  off = commenting.comment(syntax, text, selection, style)
  for split in [false, true] {
    expect commenting.uncomment(syntax, off.text, off.selection, split).text == text
  }

  show(off)
}

pub fn commented_text(syntax: Syntax, marked: Str, style: Style? = none) -> Text {
  unmarked(commented(syntax, marked, style))
}

pub fn uncommented(syntax: Syntax, marked: Str) -> Text {
  (text, selection) = parse(marked)
  show(commenting.uncomment(syntax, text, selection))
}

pub fn uncommented_text(syntax: Syntax, marked: Str) -> Text {
  unmarked(uncommented(syntax, marked))
}

pub fn toggled(syntax: Syntax, marked: Str, style: Style? = none, split: Bool = false) -> Text {
  (text, selection) = parse(marked)
  show(commenting.toggle(syntax, text, selection, style, split))
}

pub fn toggled_text(syntax: Syntax, marked: Str) -> Text { unmarked(toggled(syntax, marked)) }

pub fn restyled(syntax: Syntax, marked: Str, style: Style) -> Text {
  (text, selection) = parse(marked)
  show(commenting.restyle(syntax, text, selection, style))
}

pub fn restyled_text(syntax: Syntax, marked: Str, style: Style) -> Text {
  unmarked(restyled(syntax, marked, style))
}
