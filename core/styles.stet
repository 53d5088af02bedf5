// The styles of comment, and which of them a syntax can write.

import ./lines
import ./proofs/closing
import ./proofs/framing
import ./spans { Span }
import ./syntaxes { Block, Syntax }

pub type Style = line | block | boxed

pub fn is_declared(syntax: Syntax, style: Style) -> Bool {
  match style {
    :line => not syntax.line_markers.is_empty()
    :block => not syntax.blocks.is_empty()
    :boxed => true
  }
}

pub fn uses_block(syntax: Syntax, style: Style) -> Bool {
  style != :line and not syntax.blocks.is_empty()
}

// The style writes a block, and adds nothing that could be part of one of its delimiters.
pub spec fn is_sure_to_close(syntax: Syntax, style: Style?) -> Bool {
  block = syntax.blocks.first() else return false
  match style else :line {
    :line => false
    :block => closing.can_be_padded(block)
    :boxed => closing.can_be_padded(block) and framing.can_be_boxed(block)
  }
}

// Real languages' delimiters meet that condition, even those that have spaces.
pub proof fn usual_blocks_are_sure_to_close(syntax: Syntax, block: Block) {
  require syntax.blocks.first() == block

  spec is_usual = is_usual_mark(block.close)
    and (not block.nests or (is_usual_mark(block.open) and block.open[0] != '*'))
  spec is_django = block.close == `{% endcomment %}` and not block.nests

  claim if is_usual or is_django {
    is_sure_to_close(syntax, :block) and is_sure_to_close(syntax, :boxed)
  }
}

spec fn is_usual_mark(mark: [u8]) -> Bool {
  (any byte in mark { byte != '*' }) and every byte in mark { not byte.is_space() }
}

// Line markers for whole lines and a block for anything less, as far as the syntax has them.
pub fn usual_for(syntax: Syntax, text: Str, passage: Span) -> Style {
  proved require passage.fits(text)

  wanted: Style = if lines.stands_alone(text, passage) { :line } else { :block }
  if is_declared(syntax, wanted) { wanted } else if wanted == :line { :block } else { :line }
}
