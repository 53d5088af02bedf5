// Converting comments to another style, by switching them on and then off again. What they say is
// never scanned in between, since prose needn't have balanced quotes.

import ./borders
import ./boxes
import ./line_comments
import ./lines { Span }
import ./passages { Style }
import ./selections { Edit, Selection }
import ./splices { Splice }
import ./syntaxes { Syntax }
import ./tokens { Token }

// Comments on consecutive lines of their own, which a reader takes for one. A comment that shares
// its line is a paragraph by itself.
pub data Paragraph { span: Span, comments: List<Token> }

pub spec fn Paragraph.fits(self, text: Str) -> Bool {
  @comments.size > 0
    and tokens.are_comments(text, @comments)
    and @span.start == @comments[0].span.start
    and @span.end == @comments[@comments.size - 1].span.end
    and @span.fits(text)
}

pub spec fn are_in_order(all: [Paragraph]) -> Bool {
  every j in 0..all.size {
    every i in 0..j { all[i].span.end <= all[j].span.start }
  }
}

// The paragraphs that have a byte in the span.
pub fn paragraphs_in(text: Str, found: [Token], span: Span) -> List<Paragraph> {
  proved require tokens.are_apart(found), every token in found { token.fits(text) }

  claim are_made_of(text, found, result)

  paragraphs(text, found).filter(each => each.span.overlaps(span))
}

pub fn able_to_take(text: Str, style: Style, all: [Paragraph]) -> List<Paragraph> {
  proved require are_in_order(all), every each in all { each.span.fits(text) }

  claim are_in_order(result) and every each in result { all.has(each) }

  all.filter(each => each.can_take(text, style))
}

spec fn are_made_of(text: Str, found: [Token], all: [Paragraph]) -> Bool {
  are_in_order(all) and every each in all {
    each.fits(text) and every comment in each.comments { found.has(comment) }
  }
}

fn paragraphs(text: Str, found: [Token]) -> List<Paragraph> {
  proved require tokens.are_apart(found), every token in found { token.fits(text) }

  claim are_made_of(text, found, result)

  comments = found.filter(token => token.kind is not :string(_))
  passages.stacks(text, comments).map(stack => {
    Paragraph { span: stack[0].span.union(stack[stack.size - 1].span), comments: stack }
  })
}

// A line marker would take in the rest of its line, and a box needs lines of its own.
pub fn Paragraph.can_take(self, text: Str, style: Style) -> Bool {
  proved require @span.fits(text)

  match style {
    :line => lines.is_last_on_line(text, @span.end)
    :block => true
    :boxed => lines.stands_alone(text, @span)
  }
}

// Such a paragraph is left alone, so that a `///` or a `/**` keeps its meaning. A box is always
// redrawn, which lines up its edge after an edit. A block that shares its line isn't a box, and
// rewriting it could move a line ending out of it and into the code.
fn Paragraph.has_style(self, text: Str, style: Style) -> Bool {
  proved require @fits(text)

  match style {
    :line => @comments.all(each => each.kind == :line) and boxes.find_in(text, @comments) is none
    :block => @comments.all(each => {
      top = text[
        each.span.start + each.opener_size..lines.end_of(text[..each.span.end], each.span.start)
      ]
      each.kind is :block(_)
        and not (lines.stands_alone(text, each.span) and borders.is_rule(top.trim()))
    })
    :boxed => false
  }
}

pub fn convert(
  syntax: Syntax,
  style: Style,
  text: Str,
  selection: Selection,
  chosen: [Paragraph],
) -> Edit {
  proved require are_in_order(chosen)
  proved require every paragraph in chosen {
    paragraph.fits(text) and tokens.are_in(syntax, text, paragraph.comments)
  }

  // Each bare passage is a span of the text that the removals leave.
  var removals = List<Splice>(), bare = List<(Span, Bool)>(), shift = 0
  for paragraph in chosen {
    if paragraph.has_style(text, style) { continue }
    changes = passages.switch_on(syntax, text, paragraph.comments)
    span = splices.extent(paragraph.span, changes)
    said = splices.apply_within(text, span, changes)
    if lines.is_blank(said) { continue }

    start = span.start + shift
    bare.push((Span { start, end: start + said.size }, lines.stands_alone(text, paragraph.span)))
    shift += said.size - (span.end - span.start)
    removals.append(changes)
  }

  if bare.is_empty() { return Edit { text, selection } }
  plain_span = bare[0].0.union(bare[bare.size - 1].0)
  span = Span { ..plain_span, end: plain_span.end - shift }
  plain = selections.change(text, selection, span, removals)

  var additions = List<Splice>()
  for (passage, stands_alone) in bare {
    additions.append(rewrite(syntax, style, plain.text, passage, stands_alone))
  }

  selections.change(plain.text, plain.selection, plain_span, additions)
}

fn rewrite(
  syntax: Syntax,
  style: Style,
  text: Str,
  said: Span,
  stands_alone: Bool,
) -> List<Splice> {
  passage = if stands_alone { lines.around(text, said) } else { said.trimmed(text) }
  if style != :line { return passages.switch_off(syntax, style, text, passage) }

  // Marking the empty lines keeps the comment in one paragraph.
  marker = syntax.line_markers[0]
  var changes = line_comments.write(marker, text, passage, marks_empty_lines: true)
  if not stands_alone and tokens.would_merge(syntax, text[..passage.start], marker) {
    changes.insert(0, splices.insert(passage.start, " "))
  }

  changes
}
