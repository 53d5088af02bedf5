// What a user declares about a language's comments.

import ./spelling { is_in_codes }

// A pair of block delimiters, such as `/*` and `*/`.
pub data Block {
  open: Text,
  close: Text,
  nests: Bool = false,

  // Other sequences that mustn't appear in a comment, such as `--` in XML.
  forbidden: List<Text> = [],

  // The punctuation that's put inside a delimiter to make it harmless, as in `*\/`.
  escape: Char = '\\',
}

// The mark that begins and ends a string, in which a comment marker is only text.
pub data Quote { mark: Text, spans_lines: Bool = false, backslash_escapes: Bool = true }

pub type Syntax {
  pub readonly line_markers: List<Text>,
  pub readonly blocks: List<Block>,
  pub readonly quotes: List<Quote>,
  pub readonly tab_width: TabWidth,
  pub readonly backslash_continues: Bool,
  pub readonly tight_markers: Bool,
}
  claim @line_markers.size > 0 or @blocks.size > 0
  claim every marker in @line_markers { is_mark(marker) }
  claim every block in @blocks { block.is_valid() }
  claim every quote in @quotes { is_mark(quote.mark) }
  claim have_one_meaning(@line_markers, @blocks, @quotes)

pub spec fn have_one_meaning(markers: [Text], blocks: [Block], quotes: [Quote]) -> Bool {
  (every i, block in blocks {
    not markers.has(block.open) and every earlier in 0..i { blocks[earlier].open != block.open }
  })
    and every i, quote in quotes {
      not markers.has(quote.mark)
        and (every block in blocks { block.open != quote.mark })
        and every earlier in 0..i { quotes[earlier].mark != quote.mark }
    }
}

// It's on one line, and has no blank space at either end.
pub spec fn is_mark(mark: [u8]) -> Bool {
  mark.size > 0
    and not mark[0].is_space()
    and not mark[mark.size - 1].is_space()
    and every byte in mark { byte != '\n' and byte != '\r' }
}

pub spec fn Block.is_valid(self) -> Bool {
  is_mark(@open) and is_mark(@close) and @can_be_protected()
}

// Neither an escape nor a code can make a new hazard.
pub spec fn Block.can_be_protected(self) -> Bool {
  opaque

  not is_in_codes(@escape) and every hazard in @hazard_list() {
    characters = hazard.chars.remaining()
    hazard.size > 0
      and not characters.has(@escape)
      and not (characters.size == 1 and is_in_codes(characters[0]))
  }
}

pub spec fn Block.hazard_list(self) -> [Text] {
  if @nests { [@close, @open] + @forbidden } else { [@close] + @forbidden }
}

pub type TabWidth = u8 where it >= 1

pub type BadSyntax =
  | no_markers
  | bad_marker(Text)
  | declared_twice(Text)
  | cannot_nest(Text)
  | bad_escape(Char)

BadSyntax is Shown {
  fn text(self) -> Text {
    match self {
      :no_markers => "a syntax needs a line marker or a pair of block delimiters"
      :bad_marker(marker) => "\"{marker}\" can't be a marker"
      :declared_twice(marker) => "\"{marker}\" is declared twice"
      :cannot_nest(open) => "blocks that open with \"{open}\" can't nest, as it also closes them"
      :bad_escape(escape) => "the escape {escape} has to be punctuation that no delimiter contains"
    }
  }
}

// Declares a syntax. New comments use the first line marker and the first block, and the others
// are only recognized. tab_width is for lining up the right edge of a box. backslash_continues
// says that a line comment which ends in a backslash, or in one and blank space, takes in the next
// line, as it does in C. tight_markers prefers line markers with no space after them, as in
// `#Port 22`.
pub fn Syntax.new(
  take line_markers: List<Text> = [],
  take blocks: List<Block> = [],
  take quotes: List<Quote> = [],
  tab_width: TabWidth = 4,
  backslash_continues: Bool = false,
  tight_markers: Bool = false,
) -> Syntax fails BadSyntax {
  if line_markers.is_empty() and blocks.is_empty() { fail :no_markers }

  check_openers(line_markers, blocks, quotes)
  for block in blocks { check_block(block) }
  Syntax { line_markers, blocks, quotes, tab_width, backslash_continues, tight_markers }
}

internal fn Syntax.without_tight_markers(self) -> Syntax {
  claim identical(result.line_markers, @line_markers) and identical(result.blocks, @blocks)

  Syntax { ..self, tight_markers: false }
}

// The sequences that could end a comment, keep it from ending, or make it invalid.
pub fn Block.hazards(self) -> List<Text> {
  claim result == @hazard_list()

  var hazards: List<Text> = [@close]
  if @nests { hazards.push(@open) }
  hazards + @forbidden
}

// Whitespace around a marker couldn't be told from indentation and padding.
fn is_marker(marker: Str) -> Bool {
  claim if result { is_mark(marker) }

  not marker.is_empty()
    and marker == marker.trim()
    and not marker.has('\n')
    and not marker.has('\r')
}

fn check_openers(markers: [Text], blocks: [Block], quotes: [Quote]) fails BadSyntax {
  claim if succeeds {
    have_one_meaning(markers, blocks, quotes)
      and (every marker in markers { is_mark(marker) })
      and (every block in blocks { is_mark(block.open) })
      and every quote in quotes { is_mark(quote.mark) }
  }

  openers = markers + blocks.map(block => block.open) + quotes.map(quote => quote.mark)
  var seen = Set<Text>()
  for count, opener in openers {
    invariant every j in 0..count {
      is_mark(openers[j]) and seen.has(openers[j]) and every i in 0..j { openers[i] != openers[j] }
    }

    if not is_marker(opener) { fail :bad_marker(opener) }
    if seen.has(opener) { fail :declared_twice(opener) }
    seen.add(opener)
  }
}

// A hazard of one character is written as its code, such as U+007D, so that code can't be made of
// hazards or escapes itself.
fn check_block(block: Block) fails BadSyntax {
  claim if succeeds and is_mark(block.open) { block.is_valid() }

  if block.nests and block.open.starts_with(block.close) { fail :cannot_nest(block.open) }

  is_punctuation = block.escape is '!'..='/' | ':'..='@' | '['..='`' | '{'..='~'
  if not is_punctuation or is_in_codes(block.escape) { fail :bad_escape(block.escape) }

  for hazard in block.hazards() {
    characters = hazard.char_list()
    if not is_marker(hazard) or (characters is [only] and is_in_codes(only)) {
      fail :bad_marker(hazard)
    }

    if characters.has(block.escape) { fail :bad_escape(block.escape) }
  }
}
