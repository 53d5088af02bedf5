// Generated texts and selections.

import commenting { Block, Quote, Selection, Style, Syntax }
import random { Rng }

// How many samples a test tries for each seed. It tries fewer if each takes more work to check.
pub const many_samples = 80
pub const some_samples = 20
pub const few_samples = 10

const fillers: List<Text> = [
  "a",
  "b c",
  "é",
  "日",
  "\u{301}",
  "𝐀",
  "⍝",
  " ",
  "  ",
  "\t",
  "\n",
  "\n",
  "\n",
  "\n  ",
  "\r\n",
  "\r",
  `\`,
  "*",
  " * ",
  "*****",
  "-----",
  "#####",
  "U+007D",
  "\u{feff}",
]

pub fn random_text(edit rng: Rng, syntax: Syntax) -> Text {
  if rng.below(2) == 0 { random_jumble(edit rng, syntax) } else { random_program(edit rng, syntax) }
}

// Mostly markers, halves of markers and borders.
fn random_jumble(edit rng: Rng, syntax: Syntax) -> Text {
  var marks = syntax.line_markers + syntax.quotes.map(quote => quote.mark)
  for block in syntax.blocks { marks.extend([block.open, block.close, block.close]) }

  var text = ""
  for _ in 0..rng.below(20) {
    mark = marks[rng.below(marks.size)]
    cut = mark.first_bytes(rng.below(mark.size)).size
    match rng.below(8) {
      0 | 1 => text.add(mark)
      2 => text.add(if rng.below(2) == 0 { mark[..cut] } else { mark[cut..] })
      else => text.add(fillers[rng.below(fillers.size)])
    }
  }

  text
}

// Indented lines of code and whole comments, which a jumble seldom has.
fn random_program(edit rng: Rng, syntax: Syntax) -> Text {
  ending = pick(edit rng, ["\n", "\n", "\r\n", "\r"])
  var lines = List<Text>()
  for _ in 0..=rng.below(4) {
    var line = pick(edit rng, ["", "", " ", "    ", "\t", "\t ", "\u{c}"])
    for _ in 0..rng.below(3) {
      if rng.below(2) == 0 and rng.choice(syntax.blocks) is some(block) {
        said = List.filled_by(1 + rng.below(3), _ => random_remark(edit rng))
        line.add("{block.open}{said.join(ending)}{block.close}")
      } else if rng.below(4) == 0 and rng.choice(syntax.quotes) is some(quote) {
        line.add(random_string(edit rng, syntax, quote))
      } else {
        line.add(pick(edit rng, ["a", "b  c", "é", "f(x)", "a/", "a-"]))
      }

      line.add(pick(edit rng, ["", " "]))
    }

    if rng.below(3) == 0 and rng.choice(syntax.line_markers) is some(marker) {
      line.add("{marker}{random_remark(edit rng)}")
    }

    lines.push(line)
  }

  lines.join(ending)
}

// Lines of code and comments, in which half the lines and half the remarks end in a backslash.
pub fn random_continued(edit rng: Rng, syntax: Syntax) -> Text {
  ending = pick(edit rng, ["\n", "\r\n", "\r"])
  lines = List.filled_by(1 + rng.below(6), _ => {
    var line = pick(edit rng, ["", "", " ", "a ", `"b" `])
    if rng.below(3) == 0 and rng.choice(syntax.blocks) is some(block) {
      said = List.filled_by(1 + rng.below(2), _ => " x{random_tail(edit rng)}")
      line.add("{block.open}{said.join(ending)} {block.close}")
      if rng.below(2) == 0 { return line }
    }

    if rng.below(2) == 0 { line.add("{syntax.line_markers[0]} y") }
    line + random_tail(edit rng)
  })

  lines.join(ending)
}

fn random_tail(edit rng: Rng) -> Text { pick(edit rng, ["", "", "", `\`, ` \\`, "\\ \t"]) }

// A closed string, which holds comment markers, and any escapes and line endings that it may.
pub fn random_string(edit rng: Rng, syntax: Syntax, quote: Quote) -> Text {
  var parts = syntax.line_markers + syntax.blocks.map(block => block.open) + ["a", " ", `\\`]
  parts.push(if quote.backslash_escapes { "\\{quote.mark}a" } else { `\` })
  for ending in ["\n", "\r\n", "\r"] {
    if quote.spans_lines { parts.push(ending) }
    if quote.backslash_escapes { parts.push("\\{ending}") }
  }

  inside = List.filled_by(rng.below(6), _ => pick(edit rng, parts)).join("")
  "{quote.mark}{inside}{quote.mark}"
}

fn random_remark(edit rng: Rng) -> Text {
  pick(edit rng, ["", " ", "x", " x ", "   y z", " * x", " * x *", "****", "** ", " ==== "])
}

// The words that random_remark wrote, in order. No marker or code has their letters.
pub fn remarks_in(text: Str) -> List<Text> {
  words = text.bytes.split_where(byte => byte is not 'x'..='z')
  words.filter(word => not word.is_empty()).map(word => word.utf8_lossy())
}

pub fn pick(edit rng: Rng, choices: [Text]) -> Text { choices[rng.below(choices.size)] }

pub fn random_selection(edit rng: Rng, text: Str) -> Selection {
  anchor = text.first_bytes(rng.below(text.size + 1)).size
  match rng.below(4) {
    0 => Selection { anchor, head: anchor }
    1 => Selection { anchor: 0, head: text.size }
    else => Selection { anchor, head: text.first_bytes(rng.below(text.size + 1)).size }
  }
}

pub fn styles_of(syntax: Syntax) -> List<Style> {
  var styles: List<Style> = [:boxed]
  if not syntax.line_markers.is_empty() { styles.push(:line) }
  if not syntax.blocks.is_empty() { styles.push(:block) }
  styles
}

// A syntax whose marks often overlap each other, their padding or a border.
pub fn random_syntax(edit rng: Rng) -> Syntax {
  marker = random_mark(edit rng)
  block = Block {
    open: random_mark(edit rng),
    close: random_mark(edit rng),
    nests: rng.below(2) == 0,
    forbidden: List.filled_by(rng.below(2), _ => random_mark(edit rng)),
  }

  match rng.below(6) {
    0 => Syntax.new([marker])
    1 => Syntax.new(blocks: [block])
    else => Syntax.new([marker], [block])
  }
}

// A syntax with a second opener, of any kind, that runs some way into the block's empty comment.
pub fn random_rivals(edit rng: Rng) -> Syntax {
  block = Block {
    open: random_mark(edit rng),
    close: random_mark(edit rng),
    nests: rng.below(2) == 0,
  }

  rival = block.open + "{block.close}*".first_chars(1 + rng.below(4))
  close = pick(edit rng, [block.close, random_mark(edit rng)])
  match rng.below(4) {
    0 => Syntax.new([rival], [block])
    1 => Syntax.new(blocks: [block], quotes: [Quote { mark: rival }])
    2 => Syntax.new(blocks: [block, Block { ..block, open: rival, close }])
    else => Syntax.new(blocks: [Block { ..block, open: rival, close }, block])
  }
}

pub fn random_marks(edit rng: Rng) -> Text {
  List.filled_by(rng.below(8), _ => random_mark(edit rng) + pick(edit rng, fillers)).join("")
}

fn random_mark(edit rng: Rng) -> Text {
  parts: List<Text> = ["*", "/", "-", "a", "é", "«", "* *", "- /"]
  List.filled_by(1 + rng.below(3), _ => pick(edit rng, parts)).join("")
}
