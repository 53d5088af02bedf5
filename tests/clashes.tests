// The only reasons for which a call may fail with :ambiguous. README.md lists them too. They're
// worked out from the call's arguments, and never by trying it.

import commenting { Block, Selection, Style, Syntax }
import ./model { is_blank, is_word, read_comments }

pub fn has_any(syntax: Syntax, text: Str, selection: Selection, style: Style) -> Bool {
  if is_blank(text, selection) { return false }

  // A new marker may hold the closer that an earlier block lacks.
  reading = read_comments(syntax, text)
  if reading.is_broken { return true }

  openers = syntax.line_markers + syntax.blocks.map(block => block.open)
  if style == :line or syntax.blocks.is_empty() {
    marker = syntax.line_markers[0]
    return openers.any(opener => pads_to(marker, opener))
      or syntax.blocks.any(block => "{block.open}{block.close}".starts_with("{marker} "))
  }

  block = syntax.blocks[0]
  if openers.any(opener => pads_to(block.open, opener)) { return true }
  if style == :boxed {
    return openers.any(opener => opener.starts_with("{block.open}*")) or looks_like_box(block)
  }

  (start, end) = reading.passage(text, selection, takes_lines: false)
  delimiters_of(block).any(mark => mark.contains(" {block.close.first_chars(1)}"))
    or (is_word(block.close, block.close.size - 1) and is_word(text, end))
    or openers.any(opener => {
      (is_word(text, start - 1) and is_word(text, start) and text[..start].ends_with(opener))
        or (is_word(text, end - 1) and is_word(text, end) and text[end..].starts_with(opener))
    })
}

// Whether a marker and a space next to it could be read as part of an opener.
fn pads_to(marker: Str, opener: Str) -> Bool {
  opener.contains("{marker} ") or opener.contains(" {marker.first_chars(1)}")
}

fn looks_like_box(block: Block) -> Bool {
  marks = delimiters_of(block) + block.forbidden
  (block.nests and block.open.starts_with("*")) or marks.any(mark => {
    mark.trim_chars("*").is_empty() or mark.contains("* ") or mark.contains(" *")
  })
}

fn delimiters_of(block: Block) -> List<Text> {
  if block.nests { [block.open, block.close] } else { [block.close] }
}
