part of splices

// What some changes to a span do, with another at each end of it.
pub proof fn surround_a_span(text: Str, span: Span, first: Splice, middle: [Splice], last: Splice) {
  require span.fits(text), are_within(text, span, middle)
  require first.span.fits(text), first.span.end == span.start
  require last.span.fits(text), last.span.start == span.end

  spec all = [first] + middle + [last]

  claim are_within(text, Span { start: first.span.start, end: last.span.end }, all)
  claim applied(text, all)
    == text.bytes[..first.span.start]
      + (first.text.bytes + applied_between(text, span.start, span.end, middle) + last.text)
      + text.bytes[last.span.end..]
}

pub proof fn applies_in_two_parts(
  text: Str,
  span: Span,
  cut: Int,
  first: [Splice],
  second: [Splice],
) {
  require 0 <= span.start <= cut <= span.end <= text.size
  require are_within(text, Span { ..span, end: cut }, first),
    are_within(text, Span { ..span, start: cut }, second)
  decreases second.size

  claim applied_between(text, span.start, span.end, first + second)
    == applied_between(text, span.start, cut, first) + applied_between(text, cut, span.end, second)

  last = second.last() else return
  earlier = second[..second.size - 1]
  applies_in_two_parts(text, Span { ..span, end: last.span.start }, cut, first, earlier)
}

pub proof fn gives_whole_characters(text: Str, span: Span, splices: [Splice]) {
  require span.fits(text), are_within(text, span, splices)
  decreases splices.size

  claim is_utf8(applied_between(text, span.start, span.end, splices))

  last = splices.last() else return
  earlier = splices[..splices.size - 1]
  gives_whole_characters(text, Span { ..span, end: last.span.start }, earlier)
  utf8_join(applied_between(text, span.start, last.span.start, earlier), last.text)
}

// A place between characters, after the first `count` splices, is between characters afterward too.
pub proof fn keeps_a_boundary(text: Str, splices: [Splice], count: Int, at: Int) {
  require are_within(text, spans.all_of(text), splices),
    0 <= count <= splices.size,
    text.is_boundary(at)
  require reached(0, splices[..count]) <= at,
    count == splices.size or at <= splices[count].span.start

  spec moved = applied_between(text, 0, at, splices[..count]).size

  claim applied(text, splices).is_boundary(moved)
  claim moved >= min(at, splices.first()?.span.start else at)
  claim applied(text, splices).size - moved >= text.size - max(at, reached(0, splices))

  if count > 0 {
    applies_in_two_parts(
      text,
      Span { start: 0, end: at },
      splices[0].span.start,
      [],
      splices[..count],
    )
  }
}

pub proof fn keeps_both_sides(text: Str, span: Span, splices: [Splice]) {
  require span.fits(text), are_within(text, span, splices)

  claim applied(text, splices)
    == text.bytes[..span.start]
      + applied_between(text, span.start, span.end, splices)
      + text.bytes[span.end..]
}
