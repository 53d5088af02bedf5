// Comments, uncomments and restyles selected text, under any comment syntax that you declare.

pub module

import ./core/lines { Span }
import ./core/syntaxes
import ./core/tokens

pub type Syntax = syntaxes.Syntax
pub type Block = syntaxes.Block
pub type Quote = syntaxes.Quote
pub type TabWidth = syntaxes.TabWidth
pub type BadSyntax = syntaxes.BadSyntax

// Two byte offsets into a text, in either order. If they're equal it's a caret, which stands for
// its whole line.
pub data Selection { anchor: Int, head: Int }

pub type Problem =
  // An end of the selection is outside the text, or inside a character.
  | bad_offset(Int)

Problem is Shown {
  fn text(self) -> Text {
    match self {
      :bad_offset(at) => "offset {at} is outside the text, or inside a character"
    }
  }
}

// Whether all that's selected, apart from blank space, is in comments. A blank selection isn't.
pub fn is_commented(syntax: Syntax, text: Str, selection: Selection) -> Bool fails Problem {
  tokens.find(syntax, text).comment_out(text, selected(text, selection))
}

// What a selection stands for, without the blank space at its edges.
fn selected(text: Str, selection: Selection) -> Span fails Problem {
  for at in [selection.anchor, selection.head] {
    if at < 0 or at > text.size or not text.is_boundary(at) { fail :bad_offset(at) }
  }

  start = max(min(selection.anchor, selection.head), lines.first_start(text))
  end = max(max(selection.anchor, selection.head), start)
  span = if selection.anchor == selection.head {
    Span { start: lines.start_of(text, start), end: lines.end_of(text, start) }
  } else {
    Span { start, end }
  }

  span.trimmed(text)
}
