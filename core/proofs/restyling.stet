// Why the new comments can't overlap, though each is placed in a text that has lost its markers.

part of restyling

spec fn Stripped.fits(self, text: Str) -> Bool {
  @span.fits(text)
    and splices.are_within(text, Span { start: 0, end: @span.end }, @removals)
    and are_parted(@plain(text), @bare)
    and @plain(text).size == @plain_end() <= spans.largest_text
    and if @bare.last() is some(last) {
      @span.start == @bare[0].span.start <= last.span.end
        and @span.end > 0
        and tokens.can_end_comment(text, @span.end)
        and (not last.stands_alone or lines.ends_its_line(text, @span.end))
    } else {
      @span.end == 0
    }
}

spec fn Stripped.plain(self, text: Str) -> [u8] {
  splices.applied_between(text, 0, @span.end, @removals)
}

spec fn are_parted(plain: [u8], bare: [Bare]) -> Bool {
  (every each in bare { each.span.fits(plain) and each.span.has_ink(plain) })
    and every i in 1..bare.size { bare[i - 1].is_parted_from(plain, bare[i]) }
}

// If either has its lines to itself, there's a line ending between them.
spec fn Bare.is_parted_from(self, plain: [u8], next: Bare) -> Bool {
  @span.end <= next.span.start
    and (not (@stands_alone or next.stands_alone)
      or lines.has_break_in(plain, @span.end, next.span.start))
}

spec fn Bare.has_passage(self, text: Str, passage: Span) -> Bool {
  passage.fits(text)
    and if @stands_alone {
      passage.covers(@span)
        and not lines.has_break_in(text, passage.start, @span.start)
        and not lines.has_break_in(text, @span.end, passage.end)
    } else {
      @span.covers(passage) and passage.is_trimmed(text) and not passage.is_empty()
    }
}

proof fn stay_parted(plain: [u8], more: [u8], bare: [Bare]) {
  require are_parted(plain, bare), more.is_boundary(0)

  claim are_parted(plain + more, bare)
}

proof fn one_more_is_stripped(
  text: Str,
  stripped: Stripped,
  span: Span,
  changes: [Splice],
  said: Str,
  next: Bare,
) {
  require stripped.fits(text), span.fits(text), stripped.span.end <= span.start
  require splices.are_within(text, span, changes), not lines.all_blank(said)
  require said == splices.applied_between(text, span.start, span.end, changes)
  require next.span.start == stripped.plain_end() + (span.start - stripped.span.end)
  require next.span.end == next.span.start + said.size
  require if stripped.bare.last() is some(last) and (last.stands_alone or next.stands_alone) {
    lines.has_break_in(text, stripped.span.end, span.start)
  }

  spec plain = splices.applied_between(text, 0, span.end, stripped.removals + changes)

  claim are_parted(plain, stripped.bare + [next]) and plain.size == next.span.end

  done = stripped.span.end
  gap = text.bytes[done..span.start]
  splices.applies_in_two_parts(
    text,
    Span { start: 0, end: span.start },
    done,
    stripped.removals,
    [],
  )
  splices.applies_in_two_parts(
    text,
    Span { start: 0, end: span.end },
    span.start,
    stripped.removals,
    changes,
  )
  prove plain == stripped.plain(text) + (gap + said)
  stay_parted(stripped.plain(text), gap + said, stripped.bare)
  prove every at in done..span.start {
    lines.has_break_at(text, at) == lines.has_break_at(plain, at - done + stripped.plain_end())
  }

  prove every at in 0..said.size {
    said[at].is_space() or lines.has_ink_at(plain, next.span.start + at)
  }
}

proof fn rest_is_kept(text: Str, stripped: Stripped) {
  require stripped.fits(text)

  claim are_parted(splices.applied(text, stripped.removals), stripped.bare)

  stay_parted(stripped.plain(text), text.bytes[stripped.span.end..], stripped.bare)
}
