// Runs large and awkward texts through every call. One that took quadratic time wouldn't finish.

import commenting { Block, Quote, Selection, Style, Syntax }

const count = 100_000

fn main() {
  syntax =
    Syntax.new(["//"], [Block { open: "/*", close: "*/", nests: true }], [Quote { mark: `"` }])
  samples: List<(Text, Text)> = [
    ("ordinary code", "  total += price(\"a\"); /* why */ // note\n".repeat(count)),
    ("one long line", "a /* b */ ".repeat(count)),
    ("deep nesting", "/* a\n".repeat(count) + "*/\n".repeat(count)),
    ("unclosed openers", "// a\n" + "/* a\n".repeat(count)),
    ("chained blocks", "/* a\n*/ b ".repeat(count) + "// c"),
    ("borders", "//////\n".repeat(count) + "// a\n".repeat(count)),
    ("boxes of blocks", "/*****/\n/* a */\n".repeat(count)),
    ("closers", "// " + "*/".repeat(count)),
    ("escapes", "// *{`\`.repeat(count * 10)}/"),
  ]

  for (name, text) in samples {
    started = Clock.monotonic()
    all = Selection { anchor: 0, head: text.size }
    for style in Style.all {
      off = commenting.comment(syntax, text, all, style)
      for target in Style.all {
        restyled = commenting.restyle(syntax, off.text, off.selection, target)
        on = commenting.toggle(syntax, restyled.text, restyled.selection)
        if on.text != text { panic("{name} didn't come back from {style} and {target}") }
      }
    }

    _ = commenting.restyle(syntax, text, all, :line)
    _ = commenting.restyle(syntax, text, all, :block)
    _ = commenting.toggle(syntax, text, Selection { anchor: text.size / 2, head: text.size / 2 })
    Console.print("{name}: {text.size} bytes, 24 calls in {Clock.monotonic() - started}")
  }
}
