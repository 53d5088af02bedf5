// Finding lines and blank space. A line ends with LF, CR LF or CR, since any of them ends a line
// comment in some language.

// A range of byte offsets.
pub data Span { start: Int, end: Int }

const spaces = ascii_set(" \t\u{c}")
const breaks = ascii_set("\r\n")
const byte_order_mark = "\u{feff}"

pub fn Span.of(self, text: Str) -> Str { text[@start..@end] }

pub fn Span.is_empty(self) -> Bool { @start == @end }

// The span without the blank space and line endings at its edges.
pub fn Span.trimmed(self, text: Str) -> Span {
  rest = @of(text).trim_start()
  start = @end - rest.size
  Span { start, end: start + rest.trim_end().size }
}

pub fn is_blank(text: Str) -> Bool { text.trim_start().is_empty() }

// A byte order mark isn't part of the first line, since it only works at the very start of a file.
pub fn first_start(text: Str) -> Int {
  if text.starts_with(byte_order_mark) { byte_order_mark.size } else { 0 }
}

pub fn start_of(text: Str, at: Int) -> Int {
  last_break = text.bytes[..at].find_last_where(byte => breaks.has(byte))
  if last_break is some(found) { found + 1 } else { first_start(text) }
}

// Where the line that `at` is on stops, before its line ending.
pub fn end_of(text: Str, at: Int) -> Int { at + text.bytes[at..].find_in_or_end(breaks) }
