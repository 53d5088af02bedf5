# commenting

Comments, uncomments and restyles selected text, under any comment syntax that you declare. It's for
editors and configuration tools that switch passages off and back on without damaging them.

Add it to a Stet program with `stet add DIR local/commenting`, where DIR is this folder.

```stet
import local/commenting { Block, Quote, Selection, Syntax }

fn main() {
  c = Syntax.new(
    line_markers: ["//"],
    blocks: [Block { open: "/*", close: "*/" }],
    quotes: [Quote { mark: `"` }, Quote { mark: "'" }],
  )

  off = commenting.toggle(c, "f(a /* b */, c)", Selection { anchor: 2, head: 11 })
  Console.print(off.text)  // f(/* a /* b *\/ */, c)

  on = commenting.toggle(c, off.text, off.selection)
  Console.print(on.text)  // f(a /* b */, c)
}
```

demo/main.stet is a longer example, which also converts between styles.

## Calls
Each takes a syntax, a text and a selection. All but the first return the new `text` and `selection`.

| Call | What it does |
|-|-|
| `is_commented` | Says whether all that's selected, apart from blank space, is in comments. |
| `comment` | Comments the selection out. It takes an optional style. Without one, whole lines get line markers and part of a line gets a block. |
| `uncomment` | Removes one layer of commenting, with any border, from each comment that's touched. |
| `toggle` | Uncomments a commented selection, and comments any other. It takes an optional style. |
| `restyle` | Converts the comments in the selection to a style, and leaves the code between them alone. |

A selection is two byte offsets, in either order, and a caret stands for its line. A call that can't
do its job fails with a `Problem`, such as `:not_commented`. commenting.stet lists them.

```text
:line      :block     :boxed      :boxed, in a syntax with no blocks
// one     /*         /*******    #######
// two     one         * one *    # one #
           two         * two *    # two #
           */          *******/   #######
```

## Declaring a syntax
New comments use the first line marker and the first block. The others are only recognized, so list
`///` after `//`, or uncommenting it leaves a slash.

- `Block { open, close }` also takes `nests: true`, `forbidden` for other sequences that a comment
  mustn't hold (`["--"]` in XML), and `escape` for when a delimiter has a backslash in it.
- `Quote { mark }` also takes `spans_lines: true` and `backslash_escapes: false`. Declare your quotes,
  or the `/*` in `"src/*.c"` is taken for a comment.
- `tab_width`, 4 by default, lines up the right edge of a box.

The package knows only what's declared. It doesn't know about regular expression literals, heredocs,
delimiters that have to start a line, or a backslash that continues a line comment in C.

## How sure it is
**Proved,** for any text and any delimiters of two or more characters: once escapes are added, none of
those delimiters is left, and removing the escapes gives back the text. Deciding when to escape, and
replacing delimiters of one character, are only tested.

**Checked on every call,** which fails with `:ambiguous` if the check does:
- Uncommenting what `comment` returns gives back the exact text.
- `restyle` leaves all that's outside comments the same, apart from blank space.

Both checks use the package's own reader of comments, which is only tested.

**Tested** on generated texts in ten real syntaxes, against a separate plain reader:
- A selection counts as commented exactly when every nonblank line of it is.
- A new comment holds all of the selection, doesn't close early, and leaves the rest alone.
- A passage that was commented out comes back exactly after any restyling.
- Neither check above refuses a call on a text whose blocks and strings are closed.

Marker columns, borders and new selections are tested by examples. Each call reads the whole text,
and takes well under a second on 4 MB.
