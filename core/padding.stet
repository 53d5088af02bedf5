// Whether the space after a line marker is *padding*, which comes off with the marker, or
// indentation, which stays. `Padding.of` decides. To have it decide as if tight markers weren't
// declared, pass it `syntax.without_tight_markers()`.

import ./line_comments
import ./lines
import ./syntaxes { Syntax }
import ./tokens { Token }

// Whether the space comes off the rows of boxes, and whether it comes off other line comments.
pub data Padding { in_boxes: Bool, elsewhere: Bool }

// Decides for all the comments that are switched on together, given those that are in no box. The
// rows of a box are never tight, so they have no say.
pub fn Padding.of(syntax: Syntax, text: Str, unboxed: [Token]) -> Padding {
  proved require every comment in unboxed { comment.fits(text) }

  spec is_padded = takes_space(syntax, text, unboxed)

  claim if line_comments.come_off_plainly(text, unboxed, is_padded) {
    result.elsewhere == is_padded
  }

  // If one marker has no space, the others keep theirs, so that the indentation stays in step.
  usual = none_is_tight(text, unboxed)
  if not syntax.tight_markers { return Padding { in_boxes: usual, elsewhere: usual } }

  // A tight marker on an indented line has a space after it too, so that's not enough.
  Padding { in_boxes: usual, elsewhere: is_clearly_padding(syntax, text, unboxed) }
}

// What `Padding.of` should decide for line comments that are in no box, if none has anything
// nonblank right after its marker.
pub spec fn takes_space(syntax: Syntax, text: Str, comments: [Token]) -> Bool {
  opaque

  not syntax.tight_markers or have_clear_padding(syntax, text, comments)
}

// A space that's kept can complete a delimiter, or change how its line is read. Tight markers are
// only a preference, so an attempt that fails under them is made again without them.
pub fn with_fallback<T: Owned, E>(syntax: Syntax, attempt: fn(Syntax) -> T fails E) -> T fails E {
  if not syntax.tight_markers { return attempt(syntax) }
  attempt(syntax) catch _ { attempt(syntax.without_tight_markers()) }
}

// Whether each line marker is followed by blank space, or by nothing.
// allow(slow-guard): it goes through the comments anyway.
pub fn none_is_tight(text: Str, comments: [Token]) -> Bool {
  proved require every comment in comments { comment.fits(text) }
  require comments.all(comment => comment.belongs_to(text))

  claim if tokens.are_padded_lines(text, comments) { result }

  comments.all(comment => {
    body = comment.body(text)
    comment.kind != :line or body.is_empty() or body[0].is_space()
  })
}

// Whether every line comment that says something has a space, and one is indented no further.
fn is_clearly_padding(syntax: Syntax, text: Str, comments: [Token]) -> Bool {
  proved require every comment in comments { comment.fits(text) }

  claim result == have_clear_padding(syntax, text, comments)

  said = nonblank_bodies(text, comments)
  if not said.all(body => body[0] == ' ') { return false }
  if said.any(body => not body[1].is_space()) { return true }

  // Lines that mix their indentation may have no least indented one. If they could need padded
  // markers, those have to come off too.
  said.any(body => body[1] != said[0][1]) and can_run_into_indent(syntax)
}

pub spec fn have_clear_padding(syntax: Syntax, text: Str, comments: [Token]) -> Bool {
  (every each in comments {
    not says_something(text, each) or each.body_in(text)[0] == ' '
  })
    and ((any each in comments {
      says_something(text, each) and lines.has_ink_at(each.body_in(text), 1)
    })
      or (may_run_into_indent(syntax) and any one in comments {
        any other in comments {
          says_something(text, one)
            and says_something(text, other)
            and one.body_in(text).get(1) != other.body_in(text).get(1)
        }
      }))
}

fn nonblank_bodies(text: Str, comments: [Token]) -> List<Str> {
  proved require every comment in comments { comment.fits(text) }

  claim every body in result {
    any each in comments { says_something(text, each) and body == each.body_in(text) }
  }

  claim every each in comments {
    not says_something(text, each) or any body in result { body == each.body_in(text) }
  }

  var said = List<Str>()
  for comment in comments {
    body = comment.body(text)
    if comment.kind == :line and not lines.is_blank(body) { said.push(body) }
  }

  said
}

pub spec fn says_something(text: Str, comment: Token) -> Bool {
  comment.kind == :line and not lines.all_blank(comment.body_in(text))
}

// Whether the end of a tight marker and the indentation after it could be part of a declared mark.
fn can_run_into_indent(syntax: Syntax) -> Bool {
  claim result == may_run_into_indent(syntax)

  marker = syntax.line_markers.first() else return false
  last = marker[marker.size - 1]
  syntax.line_markers.any(mark => has_blank_after(mark, last))
    or syntax.blocks.any(
      block => has_blank_after(block.open, last) or has_blank_after(block.close, last)
    )
    or syntax.quotes.any(quote => has_blank_after(quote.mark, last))
}

pub spec fn may_run_into_indent(syntax: Syntax) -> Bool {
  opaque

  last = syntax.line_markers.first()?.bytes.last() else return false
  (any mark in syntax.line_markers { is_blank_after(mark, last) })
    or (any block in syntax.blocks {
      is_blank_after(block.open, last) or is_blank_after(block.close, last)
    })
    or any quote in syntax.quotes { is_blank_after(quote.mark, last) }
}

pub spec fn is_blank_after(mark: [u8], byte: u8) -> Bool {
  any at in 1..mark.size { mark[at - 1] == byte and mark[at].is_space() }
}

fn has_blank_after(mark: Str, byte: u8) -> Bool {
  claim result == is_blank_after(mark, byte)

  for at in 1..mark.size {
    if mark[at - 1] == byte and mark[at].is_space() { return true }
  }

  false
}
