// Comments, uncomments and restyles selected text, under any comment syntax that you declare.

pub module

// A panic would stop the editor that made the call.
must only panic explicitly

part core/checks, core/proofs/commenting

import ./core/backslashes
import ./core/box_drawing
import ./core/code
import ./core/line_comments
import ./core/lines
import ./core/passages
import ./core/pieces
import ./core/proofs/closing
import ./core/proofs/reading
import ./core/proofs/round_trip
import ./core/restyling
import ./core/runs
import ./core/selections
import ./core/spans { Span }
import ./core/splices { Splice }
import ./core/splitting
import ./core/styles
import ./core/switching
import ./core/syntaxes
import ./core/tokens { Token, Tokens }

pub type Syntax = syntaxes.Syntax
pub type Block = syntaxes.Block
pub type Quote = syntaxes.Quote
pub type TabWidth = syntaxes.TabWidth
pub type BadSyntax = syntaxes.BadSyntax
pub type Selection = selections.Selection
pub type Edit = selections.Edit
pub type Style = styles.Style

pub type Problem =
  // An end of the selection is outside the text, or inside a character.
  | bad_offset(Int)
  // The syntax has no markers for this style.
  | not_declared(Style)
  // Some of the selection isn't in a comment, or for restyle, none of it is.
  | not_commented
  // The comment at this offset can't take the style, because of what else is on its line.
  | shares_line(Int)
  // The block or string at this offset is never closed, and a new block after it might close it.
  | unclosed(Int)
  // The syntax's markers overlap in such a way that the new comment would be misread.
  | ambiguous
  // The backslash at this offset would start or stop continuing a line comment, or continue one
  // into the new comment, and so switch code off or on.
  | continues_line(Int)
  // The block that opens at this offset can't be split there, since a piece would be misread.
  | cannot_split(Int)

Problem is Shown {
  fn text(self) -> Text {
    match self {
      :bad_offset(at) => "offset {at} is outside the text, or inside a character"
      :not_declared(style) => "the syntax has no {style.name} comments"
      :not_commented => "the selection isn't commented"
      :shares_line(at) => "the comment at offset {at} shares its line, so it can't take that style"
      :unclosed(at) => "the comment or string at offset {at} is never closed"
      :ambiguous => "the new comment would be misread under this syntax"
      :continues_line(at) => "the backslash at offset {at} would switch other code off or on"
      :cannot_split(at) => "a piece of the block at offset {at} would be misread"
    }
  }
}

// Whether all that's selected, apart from blank space, is in comments. A blank selection isn't.
pub fn is_commented(syntax: Syntax, text: Str, selection: Selection) -> Bool fails Problem {
  claim terminates
  claim never panics
  claim fails == not selection.fits(text)
  claim if succeeds {
    result == reading.is_all_comments(tokens.find(syntax, text), text, selection)
  }

  // Whatever the reader finds, no byte counts as commented unless it follows a line marker on its
  // line, or is in a block that's opened before it and isn't closed until after it.
  claim if succeeds and result {
    every at in 0..text.size {
      if selection.has_ink_at(text, at) {
        any token: Token { token.is_in(syntax, text) and token.comments_out(at) }
      }
    }
  }

  tokens.find(syntax, text).comment_out(text, selected(text, selection))
}

// Uncomments the selection if it's commented, and otherwise comments it. The style is only for
// commenting, and `split` only for uncommenting.
pub fn toggle(
  syntax: Syntax,
  text: Str,
  selection: Selection,
  style: Style? = none,
  split: Bool = false,
) -> Edit fails Problem {
  claim terminates
  claim if succeeds { result.selection.fits(result.text) }

  // It never uncomments a selection that has code in it, and is refused only if the call that it
  // stands for is.
  claim if selection.fits(text) and is_commented(syntax, text, selection) {
    succeeds == (uncomment(syntax, text, selection, split) succeeds)
      and (fails or result == uncomment(syntax, text, selection, split))
      and (succeeds or split)
  } else {
    succeeds == (comment(syntax, text, selection, style) succeeds)
      and (fails or result == comment(syntax, text, selection, style))
  }

  if is_commented(syntax, text, selection) {
    uncomment(syntax, text, selection, split)
  } else {
    comment(syntax, text, selection, style)
  }
}

// Comments the selection out, even if it's commented already. With no style, whole lines get line
// markers and anything less gets a block, as far as the syntax has them. Line markers are tight if
// the syntax prefers that, and they can be.
pub fn comment(syntax: Syntax, text: Str, selection: Selection, style: Style? = none) -> Edit
    fails Problem {
  claim terminates
  claim if succeeds { result.selection.fits(result.text) }

  // This one holds because it's checked. The next says when that check is sure to pass.
  claim if succeeds { restores(syntax, result, text) }

  spec chosen = style_for(syntax, text, selection, style)
  spec gets_markers = chosen == :line
    and round_trip.has_plain_marker(syntax)
    and tokens.find(syntax, text).unclosed is none

  // Line markers aren't refused, unless a backslash can continue them. That blocks and boxes aren't
  // is only tested.
  claim if gets_markers and not syntax.backslash_continues { succeeds }

  // They switch off all that's selected, so doing nothing isn't a way to meet the claims above.
  claim if gets_markers and succeeds and not selection.is_blank(text) {
    selections.is_followed(text, selection, result)
      and is_commented(syntax, result.text, result.selection)
  }

  // So they come off in the same way with `split`, by split_needs_a_cut_block.
  claim if gets_markers and succeeds { not cuts_block(syntax, result.text, result.selection) }

  // It's refused for no other reasons than these, whatever problems are added for other calls.
  claim if fails problem {
    problem is :bad_offset(_) | :not_declared(_) | :unclosed(_) | :continues_line(_) | :ambiguous
  }

  spec is_allowed = style is none or (style is some(wanted) and styles.is_declared(syntax, wanted))
  claim (fails :bad_offset(_)) == not selection.fits(text)
  claim (fails :not_declared(_)) == (selection.fits(text) and not is_allowed)
  claim if fails :unclosed(at) { style != :line and tokens.find(syntax, text).unclosed == at }
  claim if fails :continues_line(at) { syntax.backslash_continues and text.get(at) == '\\' }
  claim if selection.fits(text) and is_allowed and selection.is_blank(text) {
    succeeds and result.text == text and result.selection == selection
  }

  // Nothing in the selection closes a new block early, or keeps it open.
  claim if succeeds and not selection.is_blank(text) and styles.is_sure_to_close(syntax, chosen) {
    closing.is_in_one_block(syntax.blocks[0], text, selection, result.text)
  }

  span = selected(text, selection)
  if style is some(wanted) and not styles.is_declared(syntax, wanted) { fail :not_declared(wanted) }

  if span.is_empty() { return Edit { text, selection } }

  found = tokens.find(syntax, text)
  uncut = passages.whole_tokens(found, span)
  used = style else styles.usual_for(syntax, text, uncut)
  passage = passage_for(syntax, used, text, found, uncut)

  // Without this step, only the longer search proves that the selection ends up in one block.
  prove selections.is_in(selection, text, passage)

  changes = switching.switch_off(syntax, used, text, passage)
  prove if gets_markers { is_marking(syntax, true, text, selection, passage, changes) } by {
    no_token_is_in_byte_order_mark(syntax, text, found)
    prove reading.is_found_in(syntax, text, found) and found.is_clear_at(passage.start)
  }

  if used == :line
      and syntax.tight_markers
      and comment_tightly(syntax, text, selection, passage, changes) is some(tight) {
    return tight
  }

  checked_comment(syntax, text, selection, passage, changes)
}

// Removes one layer of commenting from each comment that the selection touches. With `split`, only
// the selected lines of a block are switched on, and those above and below them stay off.
pub fn uncomment(syntax: Syntax, text: Str, selection: Selection, split: Bool = false) -> Edit
    fails Problem {
  claim terminates
  claim if succeeds { result.selection.fits(result.text) }
  claim (succeeds or (split and (fails :cannot_split(_))))
    == (selection.fits(text)
      and (selection.is_blank(text) or is_commented(syntax, text, selection)))

  // A refusal to split gives the opener of a block that's partly selected.
  claim if fails :cannot_split(at) {
    split
      and splitting.is_cut_at(tokens.find(syntax, text), selections.span_of(text, selection), at)
  }

  span = selected(text, selection)
  if span.is_empty() { return Edit { text, selection } }

  found = tokens.find(syntax, text)
  if not found.comment_out(text, span) { fail :not_commented }
  comments = found.overlapping(span)
  if split and comments.any(each => pieces.can_be_cut(each, span)) {
    return splitting.uncomment(syntax, text, found, selection, span) catch misread {
      fail :cannot_split(misread.opener)
    }
  }

  changes = switching.switch_on(syntax, text, comments)
  selections.change(text, selection, passages.whole_tokens(found, span), changes)
}

// Converts the comments that the selection touches, and leaves any code between them alone. One
// that can't take the style stays as it is, unless none can. That's one that shares its line, or
// whose conversion would have a backslash switch code off or on.
pub fn restyle(syntax: Syntax, text: Str, selection: Selection, style: Style) -> Edit
    fails Problem {
  claim terminates
  claim if succeeds { result.selection.fits(result.text) }

  // This holds because `convert` checks it. That the check passes is only tested.
  claim if succeeds { code.is_same(syntax, text, result.text) }
  claim if fails :continues_line(at) { syntax.backslash_continues and text.get(at) == '\\' }

  span = selected(text, selection)
  if not styles.is_declared(syntax, style) { fail :not_declared(style) }
  if span.is_empty() { fail :not_commented }

  found = tokens.find(syntax, text)
  candidates = if selection.anchor == selection.head { found.all } else { found.overlapping(span) }
  touched = runs.overlapping(text, candidates, span)
  prove every each in touched { tokens.are_in(syntax, text, each.comments) }
  first = touched.first() else fail :not_commented
  chosen = restyling.able_to_take(text, style, touched)
  last = chosen.last() else fail :shares_line(first.span.start)
  check_writable(syntax, style, found, last.span)

  restyling.convert(syntax, style, text, selection, chosen) catch _ {
    if not syntax.backslash_continues { fail :ambiguous }

    harmless = restyling.clear_of_backslashes(syntax, style, text, found, chosen) catch backslash {
      fail :continues_line(backslash.at)
    }

    restyling.convert(syntax, style, text, selection, harmless) catch _ { fail :ambiguous }
  }
}
