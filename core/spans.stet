// Ranges of bytes in a text.

import ./lines { has_ink_at }

// No text can be larger. Saying so lets the prover show that a sum of offsets doesn't overflow.
pub const largest_text: Int = Size.largest()

// A split works out where a caret would be if all of its block were uncommented. That text is never
// built, so all that's known is that it's no larger than the old text and what the block says.
pub const largest_offset = 2 * largest_text

// A range of byte offsets.
pub data Span { start: Int, end: Int }

pub fn Span.of(self, text: Str) -> Str {
  proved require @fits(text)

  text[@start..@end]
}

// Whether the span is a range of whole characters in the text.
pub spec fn Span.fits(self, text: [u8]) -> Bool {
  @start <= @end and text.is_boundary(@start) and text.is_boundary(@end)
}

// The same, for a `require` that runs. Tests aren't proved, and may pair a span with another text.
pub fn Span.belongs_to(self, text: Str) -> Bool { text.slice(@start, @end) is not none }

pub spec fn Span.has(self, at: Int) -> Bool { @start <= at < @end }

pub spec fn Span.covers(self, other: Span) -> Bool { @start <= other.start and other.end <= @end }

pub spec fn Span.has_ink(self, text: [u8]) -> Bool {
  any at in @start..@end { has_ink_at(text, at) }
}

pub spec fn Span.has_ink_of(self, other: Span, text: [u8]) -> Bool {
  every at in other.start..other.end { @has(at) or not has_ink_at(text, at) }
}

pub spec fn Span.is_trimmed(self, text: [u8]) -> Bool {
  @start == @end or (has_ink_at(text, @start) and has_ink_at(text, @end - 1))
}

pub fn Span.is_empty(self) -> Bool { @start == @end }

pub fn Span.overlaps(self, other: Span) -> Bool { @start < other.end and other.start < @end }

pub fn Span.union(self, other: Span) -> Span {
  Span { start: min(@start, other.start), end: max(@end, other.end) }
}

pub fn between(one: Int, other: Int) -> Span {
  Span { start: min(one, other), end: max(one, other) }
}

// The span without the blank space and line endings at its edges.
pub fn Span.trimmed(self, text: Str) -> Span {
  proved require @fits(text)

  claim result.fits(text) and result.is_trimmed(text) and @covers(result)
  claim every at in @start..@end { result.has(at) or text[at].is_space() }

  rest = @of(text).trim_start()
  start = @end - rest.size
  Span { start, end: start + rest.trim_end().size }
}

pub spec fn part_of(text: [u8], start: Int, end: Int) -> [u8] {
  if 0 <= start <= end <= text.size { text[start..end] } else { [] }
}

pub spec fn all_of(text: Str) -> Span { Span { start: 0, end: text.size } }

pub spec fn Span.is_whole_lines(self, text: Str) -> Bool {
  @fits(text) and lines.is_line_start(text, @start) and lines.is_line_end(text, @end)
}

// All that commenting a passage may change: it, the spaces before it, and any that end its line.
pub spec fn Span.room(self, text: Str) -> Span {
  end = if lines.ends_its_line(text, @end) { lines.spaces_end(text, @end) } else { @end }
  Span { start: lines.spaces_start(text, @start), end }
}
