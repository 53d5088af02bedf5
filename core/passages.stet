// Switching a passage off or on, in whichever style it takes.

import ./block_comments
import ./boxes
import ./closing
import ./framing
import ./line_comments
import ./lines { Span }
import ./splices { Splice }
import ./syntaxes { Block, Syntax }
import ./tokens { Token, Tokens }

pub type Style = line | block | boxed

pub fn is_declared(syntax: Syntax, style: Style) -> Bool {
  match style {
    :line => not syntax.line_markers.is_empty()
    :block => not syntax.blocks.is_empty()
    :boxed => true
  }
}

pub fn uses_block(syntax: Syntax, style: Style) -> Bool {
  style != :line and not syntax.blocks.is_empty()
}

// The style writes this block, and adds nothing that could be part of one of its delimiters.
pub spec fn is_sure_to_close(block: Block, style: Style) -> Bool {
  match style {
    :line => false
    :block => closing.can_be_padded(block)
    :boxed => closing.can_be_padded(block) and framing.can_be_boxed(block)
  }
}

// Real languages' delimiters meet that condition, even those that have spaces.
pub proof fn usual_blocks_are_sure_to_close(block: Block) {
  spec is_usual = is_usual_mark(block.close)
    and (not block.nests or (is_usual_mark(block.open) and block.open[0] != '*'))
  spec is_django = block.close == `{% endcomment %}` and not block.nests

  claim if is_usual or is_django {
    is_sure_to_close(block, :block) and is_sure_to_close(block, :boxed)
  }
}

spec fn is_usual_mark(mark: [u8]) -> Bool {
  (any byte in mark { byte != '*' }) and every byte in mark { not byte.is_space() }
}

// Line markers for whole lines and a block for anything less, as far as the syntax has them.
pub fn usual_style(syntax: Syntax, text: Str, passage: Span) -> Style {
  wanted: Style = if lines.stands_alone(text, passage) { :line } else { :block }
  if is_declared(syntax, wanted) { wanted } else if wanted == :line { :block } else { :line }
}

// Grows a span until it cuts no comment or string in two, since half of one would be left as code.
pub fn whole_tokens(found: Tokens, span: Span) -> Span {
  proved require tokens.are_apart(found.all)

  claim result.covers(span)

  touched = found.overlapping(span)
  if touched.is_empty() { return span }
  span.union(touched[0].span).union(touched[touched.size - 1].span)
}

// The same for whole lines. Each line that's added may cut another token.
pub fn whole_lines(found: Tokens, text: Str, span: Span) -> Span {
  proved require tokens.are_apart(found.all)

  claim result.covers(span)

  var passage = span
  loop {
    decreases text.size - (passage.end - passage.start)

    grown = whole_tokens(found, lines.around(text, passage))
    if grown == passage { return passage }
    passage = grown
  }
}

// Only the block style takes a passage that isn't whole lines.
pub fn switch_off(syntax: Syntax, style: Style, text: Str, passage: Span) -> List<Splice> {
  claim if syntax.blocks.first() is some(block) and is_sure_to_close(block, style) {
    closing.encloses(block, text, passage, splices.applied(text, result))
  }

  match style {
    :line => line_comments.write(syntax.line_markers[0], text, passage)
    :block => block_comments.write(syntax, syntax.blocks[0], text, passage)
    :boxed if uses_block(syntax, style) =>
      boxes.write_block(syntax.blocks[0], syntax.tab_width, text, passage)
    :boxed => boxes.write_lines(syntax.line_markers[0], syntax.tab_width, text, passage)
  }
}

// Removes one layer of commenting from each of the comments.
pub fn switch_on(syntax: Syntax, text: Str, comments: [Token]) -> List<Splice> {
  var changes = List<Splice>()
  for run in comments.chunks_by(comment => comment.kind) {
    if run[0].kind is :block(index) {
      for comment in run {
        changes.append(block_comments.remove(syntax, syntax.blocks[index], text, comment.span))
      }
    } else {
      changes.append(switch_on_lines(text, run))
    }
  }

  changes
}

fn switch_on_lines(text: Str, comments: [Token]) -> List<Splice> {
  var changes = List<Splice>(), unboxed = List<Token>()
  for stack in stacks(text, comments) {
    if boxes.find_in(text, stack) is some((top, bottom)) {
      changes.push(boxes.remove_lines(text, stack[top..bottom]))
      unboxed.extend(stack[..top])
      unboxed.extend(stack[bottom..])
    } else {
      unboxed.extend(stack)
    }
  }

  changes.append(line_comments.remove(text, unboxed))
  changes.sort_by(splice => splice.span.start)
  changes
}

// Groups the comments that have consecutive lines to themselves.
pub fn stacks(text: Str, comments: [Token]) -> List<List<Token>> {
  var groups = List<List<Token>>()
  for i, comment in comments {
    if i == 0 or not are_stacked(text, comments[i - 1], comment) { groups.push([]) }
    groups[groups.size - 1].push(comment)
  }

  groups
}

fn are_stacked(text: Str, upper: Token, lower: Token) -> Bool {
  gap = Span { start: upper.span.end, end: lower.span.start }
  lines.stands_alone(text, upper.span)
    and lines.stands_alone(text, lower.span)
    and lines.is_blank(gap.of(text))
    and lines.split(text, gap).size == 2
}
