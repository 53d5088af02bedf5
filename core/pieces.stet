// Which lines of a block a selection takes, and what's left above and below them.

import ./block_comments
import ./borders
import ./differences
import ./excerpts
import ./lines
import ./passages
import ./protection { unprotect }
import ./selections
import ./spans { Span }
import ./splices { Splice }
import ./syntaxes { Block, Syntax }
import ./tokens { Token }

// Some of a block's uncommented text, which is to stay off.
pub data Piece { text: Text = "", old_opener: Int = 0, was_ruled: Bool = false }

pub fn Piece.is_blank(self) -> Bool { lines.is_blank(@text) }

pub spec fn Piece.is_from(self, block: Token, selected: Span) -> Bool {
  lines.all_blank(@text) or (can_be_cut(block, selected) and @old_opener == block.span.start)
}

// `caret` is where the selection's head ends up in the block's uncommented text.
pub data Cut { above: Piece = Piece {}, below: Piece = Piece {}, caret: Size = 0 }

// Only a block that's partly outside the selection can be split, or left as it is.
pub fn can_be_cut(comment: Token, selected: Span) -> Bool {
  comment.kind is :block(_)
    and (comment.span.start < selected.start or selected.end < comment.span.end)
}

// What's left of a comment that the selection touches. Both pieces are blank if it comes off whole,
// and there's no cut if it stays as it is.
pub fn cut(syntax: Syntax, text: Str, comment: Token, selected: Span, head: Int) -> Cut? {
  proved require comment.is_in(syntax, text), selected.fits(text), text.is_boundary(head)

  claim if result is some(left) {
    left.above.is_from(comment, selected) and left.below.is_from(comment, selected)
  }

  :block(index) = comment.kind else return Cut {}
  if not can_be_cut(comment, selected) { return Cut {} }

  block = syntax.blocks[index]
  contents = block_comments.contents_of(syntax, block, text, comment.span)
  said = Said.of(block, text, contents.parts)
  rows = lines.around(text, selected)
  words = spans.between(said.place_of(rows.start), said.place_of(rows.end)).trimmed(said.text)
  if words.is_empty() {
    comes_off = lines.is_blank(said.text) or is_delimiter_line(text, comment.span, rows)
    return if comes_off { Cut {} } else { none }
  }

  taken = whole_lines(syntax, said.text, words)
  old_opener = comment.span.start
  was_ruled = borders.loses_rules(text, contents.inside, contents.parts)
  Cut {
    above: Piece { text: said.text[..taken.start], old_opener, was_ruled },
    below: Piece { text: said.text[taken.end..], old_opener, was_ruled },
    caret: said.place_of(head),
  }
}

// Whether some lines of a block are just its first, or just its last.
fn is_delimiter_line(text: Str, block: Span, rows: Span) -> Bool {
  proved require rows.fits(text)

  not lines.has_break(rows.of(text)) and (rows.start <= block.start or block.end <= rows.end)
}

// The lines that some words are on, and those of any comment or string that they'd cut. A byte
// order mark inside a block is part of its line.
fn whole_lines(syntax: Syntax, said: Str, words: Span) -> Span {
  proved require words.fits(said)

  claim result.fits(said) and result.covers(words)

  grown = passages.whole_lines(tokens.find(syntax, said), said, words)
  if grown.start == lines.first_start(said) { Span { ..grown, start: 0 } } else { grown }
}

// What a block says. Its `parts` of the source are joined into `kept`, and `escapes` turn that into
// `text`.
data Said { source: Str, parts: List<Span>, kept: Text, escapes: List<Splice>, text: Text }

spec fn Said.is_valid(self) -> Bool {
  (every part in @parts { part.fits(@source) })
    and @kept == excerpts.joined(@source, @parts)
    and splices.are_within(@kept, spans.all_of(@kept), @escapes)
    and @text == splices.applied(@kept, @escapes)
}

fn Said.of(block: Block, source: Str, parts: [Span]) -> Said {
  proved require block.is_valid(), every part in parts { part.fits(source) }

  claim result.is_valid()

  kept = excerpts.join(source, parts)
  text = unprotect(block, kept)
  escapes = differences.rewrite(kept, Span { start: 0, end: kept.size }, text)
  Said { source, parts, kept, escapes, text }
}

// Where an offset of the source ends up.
fn Said.place_of(self, at: Int) -> Int {
  proved require @is_valid(), @source.is_boundary(at)

  claim @text.is_boundary(result)

  selections.moved_caret(@kept, excerpts.size_before(@source, @parts, at), @kept.size, @escapes)
}
