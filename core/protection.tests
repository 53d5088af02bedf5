const c = Block { open: "/*", close: "*/" }
const rust = Block { open: "/*", close: "*/", nests: true }
const xml = Block { open: "<!--", close: "-->", forbidden: ["--"] }
const pascal = Block { open: `{`, close: "}" }
const braces = Block { open: `{`, close: "}", nests: true }

test protect {
  c, "a /* b */"                                  => `a /* b *\/`
  rust, "a /* b */"                               => "a /* b */"
  rust, "a /* b"                                  => `a /\* b`
  rust, "*/ /*"                                   => `*\/ /\*`
  rust, "/*/"                                     => `/\*\/`
  Block { ..rust, forbidden: ["--"] }, "/* -- */" => `/\* -\- *\/`
  xml, "<!-- a -->"                               => `<!-\- a -\->`
  pascal, `{ a }`                                 => `{ a U+007D`
  pascal, "U+007D"                                => `U\+007D`
}

type Piece = open | close | first_half | second_half | escape | code | space

test "protection can be undone, and the block ends where it should" (pieces: List<Piece>) {
  block = each(c, rust, xml, pascal, braces)
  text = pieces
    .map(piece => {
      match piece {
        :open => block.open
        :close => block.close
        :first_half => "{block.close[..1]}"
        :second_half => "{block.close[1..]}"
        :escape => `\`
        :code => "U+007D"
        :space => " "
      }
    })
    .join("")

  safe = protect(block, text)
  expect unprotect(block, safe) == text
  inside = "{safe} {block.close}"
  expect nesting.block_end(block, "{inside} {block.close}", 0) == inside.size
}
