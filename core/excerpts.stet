// Joining the parts of a text that are kept, such as a block's words without their borders.

import ./spans { Span, part_of }

pub spec fn are_parts_of(text: Str, whole: Span, parts: [Span]) -> Bool {
  every part in parts { part.fits(text) and whole.covers(part) }
}

pub fn join(text: Str, parts: [Span]) -> Text {
  proved require every part in parts { part.fits(text) }

  claim result == joined(text, parts)

  var whole = ""
  for part in parts { whole.add(part.of(text)) }
  whole
}

pub spec fn joined(text: [u8], parts: [Span]) -> [u8] {
  last = parts.last() else return []
  joined(text, parts[..parts.size - 1]) + part_of(text, last.start, last.end)
}

// How much of the joined parts comes before an offset of the text that they're from.
pub fn size_before(text: Str, parts: [Span], at: Int) -> Int {
  proved require text.is_boundary(at), every part in parts { part.fits(text) }
  proved require joined(text, parts).size <= spans.largest_text

  claim joined(text, parts).is_boundary(result)

  var size = 0
  for i, part in parts {
    invariant size == joined(text, parts[..i]).size

    proof joining_keeps_boundaries(text, parts, i)
    if at < part.end { return size + max(at - part.start, 0) }
    size += part.of(text).size
  }

  size
}

proof fn joining_keeps_boundaries(text: Str, parts: [Span], i: Int) {
  require 0 <= i < parts.size, every part in parts { part.fits(text) }
  decreases parts.size

  claim every at in parts[i].start..=parts[i].end {
    if text.is_boundary(at) {
      joined(text, parts).is_boundary(joined(text, parts[..i]).size + at - parts[i].start)
    }
  }

  if i < parts.size - 1 { joining_keeps_boundaries(text, parts[..parts.size - 1], i) }
}
