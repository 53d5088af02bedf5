# commenting

Comments, uncomments and restyles selected text, under any comment syntax that you declare. It's for
editors and configuration tools that switch passages off and back on without damaging them.

Add it to a Stet program with `stet add DIR local/commenting`, where DIR is this folder.

```stet
import local/commenting { Block, Quote, Selection, Syntax }

fn main() {
  c = Syntax.new(
    line_markers: ["//"],
    blocks: [Block { open: "/*", close: "*/" }],
    quotes: [Quote { mark: `"` }, Quote { mark: "'" }],
  )

  off = commenting.toggle(c, "f(a /* b */, c)", Selection { anchor: 2, head: 11 })
  Console.print(off.text)  // f(/* a /* b *\/ */, c)

  on = commenting.toggle(c, off.text, off.selection)
  Console.print(on.text)  // f(a /* b */, c)
}
```

demo/main.stet is a longer example, which also converts between styles.

## Calls
Each takes a syntax, a text and a selection. All but the first return the new `text` and `selection`.

| Call | What it does |
|-|-|
| `is_commented` | Says whether all that's selected, apart from blank space, is in comments. |
| `comment` | Comments the selection out. It takes an optional style. Without one, whole lines get line markers and part of a line gets a block. |
| `uncomment` | Removes one layer of commenting from each comment that's touched, with any border that it can tell from text. With `split: true`, it switches on only the selected lines of a block. |
| `toggle` | Uncomments a commented selection, and comments any other. It takes an optional style, and `split`. |
| `restyle` | Converts the comments in the selection to a style, and leaves the code between them alone. |

A selection is two byte offsets, in either order, and a caret stands for its line. A call that can't
do its job fails with a `Problem`, such as `:not_commented`. commenting.stet lists them.

```text
:line      :block     :boxed      :boxed, in a syntax with no blocks
// one     /*         /*******    #######
// two     one         * one *    # one #
           two         * two *    # two #
           */          *******/   #######
```

## Splitting a block
`uncomment` and `toggle` switch a whole block on, unless you pass `split: true`. Then the lines above and
below the selected ones stay off, as two pieces. The option changes neither commenting nor what counts as
commented.

```text
Before     After toggle(c, text, caret_on_c, split: true)
/*         /*
a;         a;
b;         b;
c;         */
d;         c;
*/         /* d; */
```

- A block's *text lines* are those of which uncommenting leaves something nonblank. The selection takes each
  on which it has anything nonblank of the block, even a gutter. If those cut a comment or a string in the
  block's uncommented text, read by itself and ignoring `backslash_continues`, its lines are taken too.
- The block comes off whole if all its text lines are taken, or if the whole selection is on its opener's or
  closer's line and that's no text line. Otherwise, with none taken, it stays as it is.
- Each block is judged by itself. Line comments, and boxes with a comment on each line, come off as usual.
- A piece is written as `comment` would write it, in the first declared block, without the blank lines at its
  ends. It's boxed if the old block loses a top and a bottom rule, unless the piece shares a line. A top rule
  may have words after it, as in `/***** Title`.
- The new selection runs from the first nonblank character that's switched on to just after the last. A caret
  that switches on one line stays a caret, with its character. Commenting again doesn't rejoin the pieces.

If a piece would be misread, the whole call fails with `:cannot_split`, which gives the offset of the old
block's opener. The known causes are:
- A line that's switched on leaves a block or a string open into the piece below, even if nothing closes it.
- Under `backslash_continues`, a backslash would take in a piece's opener and so switch its lines on. Or one
  takes in an earlier opener, so that a compiler would read the piece as part of a string or another block.
- An earlier block or string is never closed, and the split would close it around a piece's opener.
- Commenting the piece would be ambiguous, for one of the causes below.

## Declaring a syntax
New comments use the first line marker and the first block. The others are only recognized, so list
`///` after `//`, or uncommenting it leaves a slash. The longest opener wins, except that an empty
comment wins over any opener that's shorter than it. So `/**/` is a whole comment, even if `/**` is
listed.

A marker or a delimiter that's a word has to be a whole one, so there's no `REM` in `REMÉDIO` or `ÉREM`. Words are
made of `_`, and the letters, accents and numbers of any script, which are Unicode's categories L, M and N. No other
character counts, so a symbol such as `⍝`, a dash or a byte order mark ends a word.

- `Block { open, close }` also takes `nests: true`, `forbidden` for other sequences that a comment
  mustn't hold (`["--"]` in XML), and `escape` for when a delimiter has a backslash in it.
- `Quote { mark }` also takes `spans_lines: true` and `backslash_escapes: false`. Declare your quotes,
  or the `/*` in `"src/*.c"` is taken for a comment. Backslash escapes cover line endings too, so a
  string that's continued that way goes on in the next line.
- `tab_width`, 4 by default, lines up the right edge of a box.
- `backslash_continues: true` says that a line comment which ends in a backslash, with or without blank
  space after it, takes in the next line, as in C.
- `tight_markers: true` prefers `#Port 22` to `# Port 22`. It does nothing if there's no line marker.

## Tight line markers
`tight_markers` is only a preference, and never makes a call fail. Blocks, boxes, splitting a block and what
counts as commented are the same without it.
- `comment` and `toggle` leave out the space after each line marker. If that couldn't be undone, all the markers
  get their space. That's when one would run into a word (`REMecho`) or a longer mark (`--[[`), or the lines
  would make a box.
- `uncomment` looks at the selected line comments that have something nonblank after the marker, apart from any
  box that comes off as one. It takes the space after the markers if every one of them has it, and in at least
  one something nonblank comes next. Otherwise it stays as indentation, so `#  port: 5` gives `  port: 5`.
- `restyle` takes the space after the markers of a run of whole-line comments if `uncomment` would, either from
  that run alone or from all the comments that the call converts. Otherwise it stays as indentation. A comment
  that shares its line is converted as it is without the declaration, and restyling still writes `// a`.

So that no call fails, there are two rare cases in which the spaces come off as they would without the
declaration. NOTES.md has examples.
- Every marker has a space, the blanks right after those differ, and a declared marker, delimiter or quote has
  blank space after the first line marker's last byte, as `# a` has after `#`.
- A split or a restyling would otherwise be refused.

## Backslashes
Under `backslash_continues`, commenting out `#define A \` alone would switch off the line below it too,
and putting `// a \` in a block would switch that line on.
- `comment` and `toggle` then fail with `:continues_line`, which gives the backslash's offset in the text
  that you passed. They do the same if a new block would begin in a line that's taken in and end after it.
- `restyle` passes over such a comment, and fails with `:continues_line` if there's no other.
- Taking in a blank line or another line comment is harmless, and is allowed.

## Limits
- What counts as commented ignores `backslash_continues`, and so does uncommenting, except to check the
  pieces of a split. A line that's taken in doesn't count as commented, and uncommenting `// a \` switches
  that line on with no warning.
- Only the selected part of a line counts, so `f(/* a */)` is commented if just the block is selected.
- The package knows only what's declared, and that includes quotes. There's no way to declare regular
  expression literals, heredocs, line endings other than LF, CR LF and CR, or delimiters that have to start
  a line. A comment can be misread or misplaced near those, with no warning.
- A box has no greatest width, and pads every line to the widest. One line of 20 KB above 10,000 short ones
  makes a box of 200 MB.
- An escape in a hand-written comment is undone like one of ours, so `/* a*\/b */` becomes `a*/b`.
- Two touching comments that are undone in the order they were made may leave extra spaces.
- The text can't always tell a border from code. `#---` above and below `#a` is code, since `a` has no space
  before it, and `///*` is code if `/*` is declared. But `#---` above and below `#  a` is a box, so uncommenting
  or restyling drops both lines, even if they were YAML that was commented out in two steps.
- Nor can it tell two boxes from one. Borders of line comments are paired from the top if that leaves none over
  and a row in each pair, so a box with two dividers is read as two. The rows between those keep any edge.
- In a box that has a comment on each line, only the selected ones are looked at, so a caret on `# a #`
  gives `a #`, with or without `split`.
- If uncommenting the upper piece of a split would leave a block or a string open into the lower, uncomment
  the lower piece first. Otherwise either order works.
- Under `tight_markers`, a lone `# a` gives `a`, even where its space was meant as indentation.
- For the same reason, code that's toggled off with tight markers and restyled to blocks or boxes comes back with
  its indentation, with one exception. A run whose least indented line is just one space further in than the
  markers loses that space, as `# b` does if a blank line parts it from `#a:`.
- Restyling to lines writes `// a` whatever the indentation. If that mixes tabs and spaces, so that no line is the
  least indented, uncommenting under `tight_markers` then keeps the added space.
- Decoration is told by the opener that was read. If `/**` is listed, its star is no longer decoration, so
  uncommenting keeps the last star of `/** a **/`, and stars above a row of `/* */`.
- In a ruled block, bars down both sides are a border, so a table there loses its outer bars.

## When a call is ambiguous
`comment` and `restyle` fail with `:ambiguous` when the result would be misread. The known causes are:
- A block or a string in the text is never closed, and the change would close it.
- A block would cut a word next to a marker that's a word, as after `THEO` in `THEOREM`.
- A closer that's a word, such as `\fi`, would run into a word after the selection.
- A marker or an empty comment has a space in it that padding could supply, as the closer `end end` does.
- A box's stars could spell a marker, an empty comment or a forbidden sequence, as with the closer `**`,
  or a second opener `/**` that nests differently.
- The first block nests, and the selection has another's empty comment that looks like an opener and a
  stray closer to match it, as `/**/ a */` does in a `/**`.
- Two of a block's delimiters or forbidden sequences are single characters, and the code of one begins
  the other's, as U+1F60 begins U+1F600.

## How sure it is
**Proved,** for every text, selection and syntax, unless a limit is given. The claims are in commenting.stet,
and on `find`, `protect`, `unprotecting_undoes_protecting`, `own_delimiters_decide` and `split_needs_a_cut_block`
in core/.

They're about the text as this package reads it, which isn't always as a compiler does. It knows only what's
declared, and doesn't join `*\` to a `/` on the next line, as C does.
Which characters are letters, accents and numbers is taken on trust from Stet's tables.

- **A selection counts as commented** exactly when it isn't blank, and all of it that isn't blank is in comments.
  Those are the comments that reading from left to right gives, as far as the first block or string that's never
  closed. After that, each one that's found starts with a declared marker and ends where its line or block does,
  but which are found is only tested, by examples.
- **Nothing in the selection closes a new block early,** or keeps it open. When you comment with a block or a box
  of one, that block takes the place of all that was selected, and the text on each side is unchanged. The blocks
  that restyling and splitting write are left to the checks below.
  - It holds for delimiters that have no spaces, and for Django's. For a box, they mustn't be all
    stars, and an opener that nests mustn't start with one. `is_sure_to_close` has the exact condition.
  - The block may take more than was selected. How much more is only tested, as it is for line markers.
  - Three mishaps are left to the checks below: the new opener runs into what's next to it, a backslash takes
    it in, or the block nests and another's empty comment looks like its opener, as `/**/` does in a `/**`.
    `is_neutral` says when that last one can't happen.
- **Line markers aren't refused, they switch off all that's selected, and uncommenting with the selection that
  was returned gives back the exact text.** It holds with or without `split` and `tight_markers`.
  - Nothing is proved about uncommenting any other selection. If you uncomment two tight passages at once, they can
    make a box, as Limits says.
  - The text's blocks and strings have to be closed. No opener or quote may begin with a byte order mark, and none
    of those and no empty comment may begin with the first line marker and a space.
  - Under `backslash_continues` they may be refused, and the rest still holds.
  - Whether the markers are tight is only tested.
- **`split` changes nothing** unless a block is partly selected. Telling whether one is, here and below, is only
  tested.
- **Escapes can be undone exactly,** unless one code begins another, as above.
- **Refusals.**
  - `uncomment` accepts every valid selection that's commented or blank, and no other. The one exception is
    `:cannot_split`, which needs `split`, and gives the opener of a block that's partly selected.
  - `toggle` is refused only if the call that it stands for is.
  - `comment` is refused only with `:bad_offset`, `:not_declared`, `:unclosed`, `:continues_line` or `:ambiguous`,
    and with the first three only when that's so. That it accepts an ordinary block or box is only tested.
  - `comment` and `restyle` give `:continues_line` only under `backslash_continues`, and there's a backslash at
    its offset.
- **A new selection** is always in the new text, and between characters.
- **Every call ends, and no index, range or sum in this package can panic.** Two panics are written
  out, for a box or a text of more than 2^56 columns or bytes. Running out of memory isn't covered,
  and nor is a panic inside Stet's own libraries.

**Checked on every call,** which fails with `:ambiguous`, `:continues_line` or `:cannot_split` if the
check does:
- Uncommenting a new block or box, with the selection that was returned, gives back the exact text. That
  it does so with `split` too is only tested.
- Uncommenting tight markers, with the selection that was returned, gives back the exact text, with or without
  `split`. If it wouldn't, they get their spaces, in place of a failure.
- Each piece of a split is read as one block, and uncommenting it gives back exactly what was put in it.
  No declared backslash switches any of it on.
- `restyle` leaves the code between comments exactly as it was. It joins or splits no words or lines
  of code, and indents none differently.
- Under `backslash_continues`, no backslash has `comment` switch code outside the new comment off or on,
  or has `restyle` switch any. The reading that heeds backslashes, which this uses, is only tested.

That these checks pass isn't proved, and nor is anything else about the text that `restyle` writes, or
that `uncomment` makes of a hand-written comment, or about which lines a split takes.

**Tested** on generated texts in ten real syntaxes, against a separate plain reader:
- The rules above, and that the first two checks refuse no text whose blocks and strings are closed.
- Under made-up syntaxes, a call is `:ambiguous` only for the causes listed above, and no new block
  holds a forbidden sequence.
- Toggling code off and on again gives back the text.
- The style that's used when none is given, the markers' column in commenting and restyling, how far a block
  reaches, and where a caret goes.
- Restyling keeps what comments say and gives them the new style, and is refused only when it should
  be. Whole lines that were commented out, with no comment next to them, come back exactly after any
  restyling. Under `tight_markers`, that's tested for restyling to blocks or boxes, outside the exception above.
- Code that was commented out by hand comes back, with its indentation and any operator that ends its
  lines, from among borders. With no space after its markers, it keeps its own blocks, and each rule that has an
  unindented line below it. Boxes and line comments that touch come back as they would apart, if every line
  comment has a space after its marker.
- Any letter or accent outside ASCII does just what an ASCII letter would, next to a marker or in one.
- A split switches on the lines that it should and no others, places the selection as described, and is what
  uncommenting the block and commenting the rest would give. Uncommenting its pieces, in either order that the
  limits allow, gives the text of the call without `split`. In a text whose blocks and strings are closed, it's
  refused only if what the block says can leave one open, or a backslash would switch a piece on.
- `tight_markers` makes no call fail, under made-up syntaxes too. It changes only spaces and the width of a
  box, and only where line markers go on or come off. They're left out and taken as described above.
- Nothing in a string counts as commented, and an empty comment is read as one under rival openers.
- In four of the syntaxes, `backslash_continues` changes what a call does just when code would be
  switched off or on.

How a box looks, which other hand-written borders are removed, which of them split into boxes, and which
backslash a refusal gives, are tested by examples. Each call reads the whole text, and takes up to about a
second on 4 MB.
