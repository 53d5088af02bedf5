// Runs large and awkward texts through every call. One that took quadratic time wouldn't finish.

import commenting { Block, Quote, Selection, Style, Syntax }

const count = 100_000

fn main() {
  try_round_trips()
  try_backslashes()
  try_splits()
  try_tight_markers()
  try_restyling()
}

fn c_like(backslash_continues: Bool) -> Syntax {
  stars = Block { open: "/*", close: "*/", nests: true }
  Syntax.new(["//"], [stars], [Quote { mark: `"` }], backslash_continues: backslash_continues)
}

fn try_round_trips() {
  syntax = c_like(backslash_continues: false)
  samples: List<(Text, Text)> = [
    ("ordinary code", "  total += price(\"a\"); /* why */ // note\n".repeat(count)),
    ("one long line", "a /* b */ ".repeat(count)),
    ("deep nesting", "/* a\n".repeat(count) + "*/\n".repeat(count)),
    ("unclosed openers", "// a\n" + "/* a\n".repeat(count)),
    ("chained blocks", "/* a\n*/ b ".repeat(count) + "// c"),
    ("borders", "//////\n".repeat(count) + "// a\n".repeat(count)),
    ("a long word", "// a\n/* {"é日\u{301}".repeat(count * 5)} */"),
    ("boxes of blocks", "/*****/\n/* a */\n".repeat(count)),
    ("closers", "// " + "*/".repeat(count)),
    ("a continued string", "// a\n\"" + "// b\\\n".repeat(count) + "\""),
    ("empty comments", "// a\n" + "/**/ a ".repeat(count)),
    ("escapes", "// *{`\`.repeat(count * 10)}/"),
  ]

  for (name, text) in samples {
    started = Clock.monotonic()
    all = Selection { anchor: 0, head: text.size }
    for style in Style.all {
      off = commenting.comment(syntax, text, all, style)
      for target in Style.all {
        restyled = commenting.restyle(syntax, off.text, off.selection, target)
        on = commenting.toggle(syntax, restyled.text, restyled.selection)
        if on.text != text { panic("{name} didn't come back from {style} and {target}") }
      }
    }

    _ = commenting.restyle(syntax, text, all, :line)
    _ = commenting.restyle(syntax, text, all, :block)
    middle = text.first_bytes(text.size / 2).size
    _ = commenting.toggle(syntax, text, Selection { anchor: middle, head: middle })
    Console.print("{name}: {text.size} bytes, 24 calls in {Clock.monotonic() - started}")
  }
}

// Each text has many comments to pass over, and one at its end to convert.
fn try_backslashes() {
  syntax = c_like(backslash_continues: true)
  samples: List<(Text, Text, Style)> = [
    ("paths", "  total += price(\"a\"); /* C:\\temp\\ */\n".repeat(count), :line),
    ("one continued comment", "a // b \\\n".repeat(count), :block),
    ("openers that are taken in", "// a \\\n/* b\nc */\n\n".repeat(count), :boxed),
  ]

  for (name, hazards, style) in samples {
    started = Clock.monotonic()
    text = "{hazards}d\n\n{if style == :line { "/* e */" } else { "// e" }}"
    all = Selection { anchor: 0, head: text.size }
    restyled = commenting.restyle(syntax, text, all, style).text
    if restyled == text or not restyled.starts_with(hazards) { panic("{name} weren't passed over") }

    off = commenting.toggle(syntax, text, all)
    if commenting.toggle(syntax, off.text, off.selection).text != text {
      panic("{name} didn't come back")
    }

    Console.print("{name}: {text.size} bytes, 3 calls in {Clock.monotonic() - started}")
  }
}

// Each block has a line in its middle to switch on, between two copies of a sample.
fn try_splits() {
  syntax = c_like(backslash_continues: true)
  samples: List<(Text, Text)> = [
    ("ordinary code", "  total += price(\"a\"); /* why */ // note\n".repeat(count / 2)),
    ("prose with closers", "It isn't \"closed by */ or by a quote.\n".repeat(count / 2)),
    ("short lines", "a\n".repeat(count)),
    ("chained blocks", "/* a\n*/ b ".repeat(count) + "\n"),
  ]

  for (name, half) in samples {
    text = "{half}@\n{half}"
    for style in [Style.block, :boxed] {
      off = commenting.comment(syntax, text, Selection { anchor: 0, head: text.size }, style).text
      piece = commenting.comment(syntax, half, Selection { anchor: 0, head: half.size }, style).text
      middle = off.find('@') else panic("commenting keeps the middle line")

      started = Clock.monotonic()
      split =
        commenting.toggle(syntax, off, Selection { anchor: middle, head: middle }, split: true)
      if split.text != "{piece}@\n{piece}" { panic("{name} didn't split in the style {style}") }
      Console.print("{name}, {style}: {off.size} bytes, split in {Clock.monotonic() - started}")
    }
  }

  // Each line that's taken cuts another comment.
  chain = "/* a\n*/ b ".repeat(count)
  split =
    commenting.toggle(syntax, "/*\n{chain}\nc\n*/", Selection { anchor: 3, head: 3 }, split: true)
  if split.text != "{chain}\n/* c */" { panic("a chain of comments wasn't taken whole") }
}

// In the last two texts, only the final line calls for spaces after the markers.
fn try_tight_markers() {
  syntax = Syntax.new(["//", "///"], tight_markers: true)
  code = "total += price(\"a\"); /* why */ // a note\n".repeat(count)
  samples: List<(Text, Text, Text)> = [
    ("ordinary code", code, "//total"),
    ("short paragraphs", "a\n\n".repeat(count), "//a"),
    ("mixed indentation", " a\n".repeat(count) + "\tb", "// a"),
    ("a longer marker", "{code}/a", "// total"),
    ("a box", "----\n{code.replace("total", "  total")}----", "// ----"),
  ]

  for (name, text, start) in samples {
    started = Clock.monotonic()
    off = commenting.toggle(syntax, text, Selection { anchor: 0, head: text.size })
    if not off.text.starts_with(start) { panic("{name} got the wrong markers") }
    if commenting.toggle(syntax, off.text, off.selection).text != text {
      panic("{name} didn't come back")
    }

    Console.print("{name}, tight: {text.size} bytes, 2 calls in {Clock.monotonic() - started}")
  }
}

// Each text is restyled and then uncommented, under tight markers.
fn try_restyling() {
  syntax = Syntax.new(["//"], [Block { open: "/*", close: "*/" }], tight_markers: true)
  samples: List<(Text, Text, Text)> = [
    ("paragraphs", "//a:\n\n//  b\n\n", "a:\n\n  b\n\n"),
    ("touching boxes", "//*****\n// a *\n//*****\n//  b *\n", "a\n  b *\n"),
    ("documents", "//---\n//a: 1\n", "---\na: 1\n"),
  ]

  for (name, off, on) in samples {
    started = Clock.monotonic()
    text = off.repeat(count)
    for style in Style.all {
      restyled = commenting.restyle(syntax, text, Selection { anchor: 0, head: text.size }, style)
      if commenting.toggle(syntax, restyled.text, restyled.selection).text != on.repeat(count) {
        panic("{name} didn't come back from {style}")
      }
    }

    Console.print("{name}, tight: {text.size} bytes, 6 calls in {Clock.monotonic() - started}")
  }

  trailing = "  x; /* a\n     b */\n".repeat(count)
  marked = commenting.restyle(syntax, trailing, Selection { anchor: 0, head: trailing.size }, :line)
  if marked.text != "  x; // a\n     // b\n".repeat(count) { panic("the markers are out of line") }
}
