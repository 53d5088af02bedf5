// Switching on only the selected lines of a block. The whole block is uncommented, and what's above
// and below those lines is then commented out again, as two *pieces*.

import ./backslashes
import ./box_drawing
import ./lines
import ./padding
import ./pieces { Piece }
import ./selections { Edit, Selection }
import ./spans { Span }
import ./splices
import ./switching
import ./syntaxes { Syntax }
import ./tokens { Token, Tokens }

// A piece of the block that opens at this offset would be misread.
pub data Misread { opener: Int }

// A block that's partly selected opens at the offset.
pub spec fn is_cut_at(found: Tokens, selected: Span, opener: Int) -> Bool {
  any block in found.all {
    block.span.start == opener
      and block.span.overlaps(selected)
      and pieces.can_be_cut(block, selected)
  }
}

// Uncomments the selection, which stands for `span` and is all in comments.
pub fn uncomment(syntax: Syntax, text: Str, found: Tokens, selection: Selection, span: Span) -> Edit
    fails Misread {
  proved require selection.fits(text), span.fits(text), tokens.are_in(syntax, text, found.all)
  proved require every token in found.all {
    not token.span.overlaps(span) or token.kind is not :string(_)
  }

  claim if succeeds { result.selection.fits(result.text) }
  claim if fails misread { is_cut_at(found, span, misread.opener) }

  padding.with_fallback(syntax, tried => switch_on_selected(tried, text, found, selection, span))
}

fn switch_on_selected(
  syntax: Syntax,
  text: Str,
  found: Tokens,
  selection: Selection,
  span: Span,
) -> Edit fails Misread {
  proved require selection.fits(text), span.fits(text), tokens.are_in(syntax, text, found.all)
  proved require every token in found.all {
    not token.span.overlaps(span) or token.kind is not :string(_)
  }

  claim if succeeds { result.selection.fits(result.text) }
  claim if fails misread { is_cut_at(found, span, misread.opener) }

  touched = found.overlapping(span)
  var removed = List<Token>(), above = Piece {}, below = Piece {}, caret_in_block: Size = 0
  for i, comment in touched {
    invariant every each in removed { i > 0 and each.span.end <= touched[i - 1].span.end }
    invariant above.is_blank() or is_cut_at(found, span, above.old_opener)
    invariant below.is_blank() or is_cut_at(found, span, below.old_opener)

    cut = pieces.cut(syntax, text, comment, span, selection.head) else continue
    if removed.is_empty() { above = cut.above }
    below = cut.below
    caret_in_block = cut.caret
    removed.push(comment)
  }

  if removed.is_empty() { return Edit { text, selection } }
  passage = removed[0].span.union(removed[removed.size - 1].span)
  changes = switching.switch_on(syntax, text, removed)
  if above.is_blank() and below.is_blank() {
    return selections.change(text, selection, passage, changes)
  }

  changed = splices.extent(passage, changes)
  said = splices.apply_within(text, changed, changes)
  proof splices.keeps_both_sides(text, changed, changes)
  split = Split {
    upper: switch_off(syntax, text[..changed.start], above, ""),
    taken: said.trim_prefix(above.text).trim_suffix(below.text),
    lower: switch_off(syntax, "", below, text[changed.end..]),
  }

  if split.first_misread(syntax, found.unclosed) is some(opener) { fail Misread { opener } }

  // A block with a frame is replaced all at once, so the changes can't place a caret inside it. It
  // shares its lines with no other comment.
  plain_caret = if removed.size == 1 and changed.start <= selection.head < changed.end {
    changed.start + caret_in_block
  } else {
    selections.moved_caret(text, selection.head, passage.end, changes)
  }

  split.selected(selection, plain_caret)
}

// The new text, in three parts.
data Split { upper: Side, taken: Text, lower: Side }

// All that's on one side of the taken lines. It's `plain` with its piece uncommented, and in `text`
// that's the `comment`, unless it's blank.
data Side { plain: Text, text: Text, comment: Span?, old_opener: Int }

spec fn Side.fits(self) -> Bool {
  @comment is none or (@comment is some(span) and span.fits(@text))
}

fn switch_off(syntax: Syntax, before: Str, piece: Piece, after: Str) -> Side fails Misread {
  proved require lines.all_blank(piece.text) or syntax.blocks.size > 0

  claim if succeeds {
    result.fits()
      and result.old_opener == piece.old_opener
      and (result.comment is none) == lines.all_blank(piece.text)
  }

  claim if fails misread {
    misread.opener == piece.old_opener and not lines.all_blank(piece.text)
  }

  plain = "{before}{piece.text}{after}"
  old_opener = piece.old_opener
  if piece.is_blank() {
    return Side { plain, text: plain, comment: none, old_opener }
  }

  words = Span { start: before.size, end: plain.size - after.size }.trimmed(plain)

  // A box takes whole lines, so it would take in any code that shares one.
  changes = if piece.was_ruled and lines.stands_alone(plain, words) {
    if box_drawing.could_be_forbidden(syntax.blocks[0]) { fail Misread { opener: old_opener } }
    switching.switch_off(syntax, :boxed, plain, lines.around(plain, words))
  } else {
    switching.switch_off(syntax, :block, plain, words)
  }

  off = selections.change(plain, Selection { anchor: words.start, head: words.end }, words, changes)
  comment = spans.between(off.selection.anchor, off.selection.head).trimmed(off.text)
  Side { plain, text: off.text, comment, old_opener }
}

fn Split.text(self) -> Text { "{@upper.text}{@taken}{@lower.text}" }

// The old opener of the first piece that would be misread, given what the old text left unclosed.
fn Split.first_misread(self, syntax: Syntax, old_unclosed: Int?) -> Int? {
  proved require @upper.fits(), @lower.fits()

  claim if result is some(opener) {
    any side in [@upper, @lower] { side.comment is not none and side.old_opener == opener }
  }

  text = @text()
  found = tokens.find(syntax, text)
  lower_start = text.size - @lower.text.size
  if not @upper.is_read_at(syntax, text, found, 0) { return @upper.old_opener }
  if @lower.comment is none { return none }
  is_read = @lower.is_read_at(syntax, text, found, lower_start)
    and not @leaves_open(syntax, old_unclosed, found.unclosed)
  if is_read { none } else { @lower.old_opener }
}

// Whether the taken lines open something that's never closed, given the first such opener in the
// old text and in the new. We pass over it, but a compiler would read on into the piece below.
fn Split.leaves_open(self, syntax: Syntax, old_unclosed: Int?, unclosed: Int?) -> Bool {
  if unclosed != old_unclosed and unclosed is some(at) and at < @upper.text.size + @taken.size {
    return true
  }

  // That reading misses one that's behind an earlier one, or that a backslash lays bare.
  may_be_hidden = unclosed is not none or syntax.backslash_continues
  may_be_hidden and tokens.find(syntax, @taken, syntax.backslash_continues).unclosed is not none
}

// Whether the piece is read as one block that uncommenting undoes, and no backslash switches any of
// it on. This side begins at `start` in the new text.
fn Side.is_read_at(self, syntax: Syntax, text: Str, found: Tokens, start: Int) -> Bool {
  proved require @fits(), tokens.are_in(syntax, text, found.all)
  proved require text.is_boundary(start), text.is_boundary(start + @text.size)

  claim result or @comment is not none

  comment = @comment else return true
  span = Span { start: start + comment.start, end: start + comment.end }
  [token] = found.overlapping(span) else return false
  if token.span != span or token.kind is not :block(_) { return false }
  if syntax.backslash_continues and not backslashes.read(syntax, text).agrees_on(text, span) {
    return false
  }

  restored = splices.apply(text, switching.switch_on(syntax, text, [token]))
  restored == "{text[..start]}{@plain}{text[start + @text.size..]}"
}

// Selects what was switched on, given where a caret would be if the pieces were uncommented too.
fn Split.selected(self, selection: Selection, plain_caret: Int) -> Edit {
  proved require 0 <= plain_caret <= spans.largest_offset

  claim result.selection.fits(result.text)

  text = @text()
  on = Span { start: @upper.text.size, end: text.size - @lower.text.size }.trimmed(text)
  if selection.anchor != selection.head or lines.has_break(on.of(text)) {
    return Edit { text, selection: selections.moved_to(selection, on) }
  }

  line = lines.around(text, on)
  column = plain_caret + @upper.text.size - @upper.plain.size - line.start
  caret = line.start + line.of(text).first_bytes(column).size
  Edit { text, selection: Selection { anchor: caret, head: caret } }
}
