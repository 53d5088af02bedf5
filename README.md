# commenting

This package comments, uncomments and restyles selected text, under any comment syntax that you declare. It's for
editors and configuration tools that switch passages off and back on without damaging them.

## Getting started
Add it to a Stet program with `stet add DIR local/commenting`, where DIR is this folder. Then declare your
language's comments and strings, and pass that syntax to `toggle` with a text and a selection. It returns the new
text, and the selection to use in the next call.

```stet
import local/commenting { Block, Quote, Selection, Syntax }

fn main() {
  c = Syntax.new(
    line_markers: ["//"],
    blocks: [Block { open: "/*", close: "*/" }],
    quotes: [Quote { mark: `"` }, Quote { mark: "'" }],
  )

  off = commenting.toggle(c, "f(a /* b */, c)", Selection { anchor: 2, head: 11 })
  Console.print(off.text)

  on = commenting.toggle(c, off.text, off.selection)
  Console.print(on.text)
}
```

Save that as src/main.stet in your program, and `stet run` prints these two lines. The backslash keeps the old
comment from closing the new one.

```text
f(/* a /* b *\/ */, c)
f(a /* b */, c)
```

demo/main.stet is a longer example, which also converts between styles.

## The five calls
Each call takes a syntax, a text and a selection. A selection is two byte offsets, in either order. If they're equal
it's a caret, which stands for its line.

| Call | What it does |
|-|-|
| `is_commented` | It says whether all that's selected, apart from blank space, is in comments. |
| `comment` | It comments the selection out. Unless you pass a style, whole lines get line markers and part of a line gets a block. |
| `uncomment` | It removes one layer of commenting from each comment that's touched, with any border that it can tell from text. With `split: true`, it switches on only the selected lines of a block. |
| `toggle` | It uncomments a commented selection, and comments any other. You can pass it a style, and `split`. |
| `restyle` | It converts the comments in the selection to a style, and leaves the code between them alone. |

The last four return the new `text` and `selection`. A call that can't do its job fails with a `Problem`, such as
`:not_commented`, and commenting.stet lists them all. Each call reads the whole text, which takes up to about a
second on 4 MB. There are three styles:

```text
:line      :block     :boxed      :boxed, in a syntax with no blocks
// one     /*         /*******    #######
// two     one         * one *    # one #
           two         * two *    # two #
           */          *******/   #######
```

## What is proved and what is only tested
**These rules are proved.** They're about the text as this package reads it, and it knows only what you declare.
The first three have [conditions](#the-conditions-of-the-proofs), which usual syntaxes meet if the text's blocks and
strings are closed.
- A selection counts as commented exactly when it isn't blank, and all of it that isn't blank is in comments.
- When you comment with a block, nothing in the selection closes it early or keeps it open. The block takes the
  place of all that was selected, and the text on each side of it is unchanged.
- Line markers switch off all that's selected, and uncommenting the selection that's returned gives back the exact
  text. They aren't refused, unless you declare that a backslash continues a comment.
- `uncomment` accepts every valid selection that's commented or blank, and no other, though it may refuse to split
  a block. `toggle` is refused only if the call that it stands for is.
- A new selection is always in the new text, and between characters.
- Every call ends, and no index, range or sum in this package can panic.

**These rules are checked on every call,** which fails instead of breaking one. That the checks pass is only tested.
- Uncommenting a new block or box, with the selection that's returned, gives back the exact text.
- `restyle` leaves the code between comments exactly as it was. It joins or splits no words or lines of code, and
  indents none differently.
- Each piece of a split block is read as one block, and uncommenting it gives back exactly what was put in it.

**The rest is only tested,** by examples and on generated texts. That includes what a restyled comment says, what
`uncomment` makes of a hand-written comment and its borders, which lines a split takes, and how new comments are
laid out.

That's all you need to begin. The rest of this page is the fine print, and its [limits](#limits) are worth reading
before you ship. NOTES.md has the smaller rules of layout.

# The fine print

## Declaring a syntax
New comments use the first line marker and the first block. The others are only recognized, so list
`///` after `//`, or uncommenting it leaves a slash. The longest opener wins, except that an empty
comment wins over any opener that's shorter than it. So `/**/` is a whole comment, even if `/**` is
listed.

A marker or a delimiter that's a word has to be a whole one, in the case that was declared. So there's no `REM` in
`REMÉDIO`, and no `注` in `注释`. Words are made of `_`, and the letters, accents and numbers of any script, which are
Unicode's categories L, M and N. A symbol such as `⍝`, a dash or a byte order mark ends a word.

- `Block { open, close }` also takes `nests: true`, `forbidden` for other sequences that a comment
  mustn't hold (`["--"]` in XML), and `escape` for when a delimiter has a backslash in it.
- `Quote { mark }` also takes `spans_lines: true` and `backslash_escapes: false`. Declare your quotes,
  or the `/*` in `"src/*.c"` is taken for a comment. Backslash escapes cover line endings too, so a
  string that's continued that way goes on in the next line.
- `tab_width`, 4 by default, lines up the right edge of a box.
- `backslash_continues: true` says that a line comment which ends in a backslash, with or without blank
  space after it, takes in the next line, as in C.
- `tight_markers: true` prefers `#Port 22` to `# Port 22`. It does nothing if there's no line marker.

## Splitting a block
`uncomment` and `toggle` switch a whole block on, unless you pass `split: true`. Then the lines above and
below the selected ones stay off, as two pieces. The option affects only uncommenting.

```text
Before     After toggle(c, text, caret_on_c, split: true)
/*         /*
a;         a;
b;         b;
c;         */
d;         c;
*/         /* d; */
```

- A block's *text lines* are those of which uncommenting leaves something nonblank. The selection takes each
  on which it has anything nonblank of the block, even a gutter. If those cut a comment or a string in the
  block's uncommented text, read by itself and ignoring `backslash_continues`, its lines are taken too.
- The block comes off whole if all its text lines are taken, or if the whole selection is on its opener's or
  closer's line and that's no text line. Otherwise, with none taken, it stays as it is.
- Each block is judged by itself, and nothing but a block is split.
- A piece is written as `comment` would write it, in the first declared block, without the blank lines at its
  ends. It's boxed if the old block loses a top and a bottom rule, unless the piece shares a line. A top rule
  may have words after it, as in `/***** Title`.
- The new selection runs from the first nonblank character that's switched on to just after the last. A caret
  that switches on one line stays a caret, with its character. Commenting again doesn't rejoin the pieces.

If a piece would be misread, the whole call fails with `:cannot_split`, which gives the offset of the old
block's opener. The known causes are:
- A line that's switched on leaves a block or a string open into the piece below, even if nothing closes it.
- Under `backslash_continues`, a backslash would take in a piece's opener and so switch its lines on. Or one
  takes in an earlier opener, so that a compiler would read the piece as part of a string or another block.
- An earlier block or string is never closed, and the split would close it around a piece's opener.
- Commenting the piece would be ambiguous, for one of the causes below.

## Tight line markers
`tight_markers` is only a preference, so it never makes a call fail. It affects only the space after line markers.
- `comment` and `toggle` leave out the space after each marker. If that couldn't be undone, all the markers get
  their space. That's when one would run into a word (`REMecho`) or a longer mark (`--[[`), or the lines would
  make a box.
- `uncomment` looks at the selected line comments that have something nonblank after the marker, apart from any
  box that comes off as one. It takes the space after the markers if every one of them has it, and in at least
  one something nonblank comes next. Otherwise it stays as indentation, so `#  port: 5` gives `  port: 5`.
- `restyle` works on *runs*, which are the comments of any kind that have consecutive lines to themselves. It takes
  the space after a run's markers if `uncomment` would, either from that run alone or from all the comments that
  the call converts. Otherwise it stays. A comment that shares its line is converted as it is without the
  declaration, and restyling always writes `// a`.

NOTES.md has two rare cases in which the spaces come off anyway, so that no call fails.

## Backslashes
Under `backslash_continues`, commenting out `#define A \` alone would switch off the line below it too,
and putting `// a \` in a block would switch that line on.
- `comment` and `toggle` then fail with `:continues_line`, which gives the backslash's offset in the text
  that you passed. They do the same if a new block would begin in a line that's taken in and end after it.
- `restyle` passes over such a comment, and fails with `:continues_line` if there's no other.
- Taking in a blank line or another line comment is harmless, and is allowed.

## Limits
The package gives no warning in any of these cases. In the examples, `⏎` is a line ending.

**It knows only what's declared.**
- There's no way to declare regular expression literals, heredocs, line endings other than LF, CR LF and CR, or
  delimiters that have to start a line. A comment can be misread or misplaced near those.
- The same goes for a quote that you leave out. Rust's `'"'` opens a string if only `"` is declared.
- It doesn't join `*\` to a `/` on the next line, as C does.
- What counts as commented ignores `backslash_continues`, and so does uncommenting, except to check the pieces of a
  split. A line that's taken in doesn't count as commented, and uncommenting `// a \` switches that line on.

**A selection can reach less or more than you expect.**
- Only the selected part of a line counts, so `f(/* a */)` is commented if just the block is selected.
- A caret between CR and LF toggles nothing.
- In a box that has a comment on each line, only the selected ones are looked at, so a caret on `# a #` gives
  `a #`, with or without `split`.
- A caret restyles a `#!` line or a doc comment that's next to its comment, and a converted `///` is no longer
  documentation.
- Two touching comments that are undone in the order they were made may leave extra spaces.
- If uncommenting the upper piece of a split would leave a block or a string open into the lower, uncomment the
  lower piece first. Otherwise either order works.

**A hand-written block may not come off cleanly.**
- Uncommenting one can switch off the code beside it, as in `/* a(); // old */ b();`, or join two words, as in
  `int/**/y`.
- An escape in one is undone like one of ours, so `/* a*\/b */` becomes `a*/b`.
- Marks next to its delimiters, or down its left, can be taken for decoration. So `/*i ++;*/` gives `i`, and
  `/* x = a⏎ * b; */` gives `x = a⏎b;`. Front matter in `<!-- ---⏎title: x⏎--- -->` loses both rules.
- In a ruled block, bars down both sides are a border, so a table there loses its outer bars.
- Some decoration stays as text: the dash of `/*-`, a gutter of `**`, the dashes of Lua's `--]]`, and the edge of a
  box that has a title in its top rule.
- Decoration is told by the opener that was read. If `/**` is listed, its star is no longer decoration, so
  uncommenting keeps the last star of `/** a **/`, and stars above a row of `/* */`.

**Boxes can be misread, or very large.**
- The text can't always tell a border from code. `#---` above and below `#a` is code, and so is `///*` if `/*` is
  declared. But `#---` above and below `#  a` is a box, so uncommenting or restyling drops both lines, even if they
  were YAML that was commented out in two steps.
- Nor can it tell two boxes from one. The selected borders on consecutive line comments are paired from the top, if
  that leaves none over and a row in each pair, and each pair is judged by itself. Otherwise they're one box with
  dividers. So a box with two dividers is read as two, and the rows between those are in neither and keep any edge.
- One comment with no space after its marker shifts a box that's uncommented with it by a space.
- A box has no greatest width, and pads every line to the widest. One line of 20 KB above 10,000 short ones makes a
  box of 200 MB.

**Tight markers can be misread.**
- They can spell something that isn't declared, such as Haskell's `-->>=` or Rust's `//!`.
- A lone `# a` gives `a`, even where its space was meant as indentation.
- For the same reason, code that's toggled off and restyled to blocks or boxes comes back with its indentation, with
  one exception. A run whose least indented line is just one space further in than the markers loses that space, as
  `# b` does if a blank line parts it from `#a:`.
- Restyling to lines writes `// a` whatever the indentation. If that mixes tabs and spaces, so that no line is the
  least indented, uncommenting then keeps the added space.

## When a call is ambiguous
`comment` and `restyle` fail with `:ambiguous` when the result would be misread. The known causes are:
- A block or a string in the text is never closed, and the change would close it.
- A block would cut a word next to a marker that's a word, as after `THEO` in `THEOREM`.
- A closer that's a word, such as `\fi`, would run into a word after the selection.
- A marker or an empty comment has a space in it that padding could supply, as the closer `end end` does.
- A box's stars could spell a marker, an empty comment or a forbidden sequence, as with the closer `**`,
  or a second opener `/**` that nests differently.
- The first block nests, and the selection has another's empty comment that looks like an opener and a
  stray closer to match it, as `/**/ a */` does in a `/**`.
- Two of a block's delimiters or forbidden sequences are single characters, and the code of one begins
  the other's, as U+1F60 begins U+1F600.

## The conditions of the proofs
The claims are in commenting.stet, and on `tokens.find`, `protect`, `unprotecting_undoes_protecting`,
`own_delimiters_decide` and `split_needs_a_cut_block` in core/. They hold for every text, selection and syntax, apart
from the conditions below. Which characters are letters, accents and numbers is taken on trust from Stet's tables.

- **What counts as commented** is proved of the comments that reading from left to right gives, as far as the first
  block or string that's never closed. After that, each one that's found starts with a declared marker and ends
  where its line or block does, but which are found is only tested, by examples.
- **That a new block doesn't close early** is proved when you comment with a block, or a box of one. The blocks that
  restyling and splitting write are left to the checks.
  - It holds for delimiters that have no spaces, and for Django's. For a box, they mustn't be all stars, and an
    opener that nests mustn't start with one. `is_sure_to_close` has the exact condition.
  - The block may take more than was selected. How much more is only tested, as it is for line markers.
  - Three mishaps are left to the checks: the new opener runs into what's next to it, a backslash takes it in, or
    the block nests and another's empty comment looks like its opener, as `/**/` does in a `/**`. `is_neutral` says
    when that last one can't happen.
- **The rule about line markers** holds with or without `split` and `tight_markers`.
  - The text's blocks and strings have to be closed. No opener or quote may begin with a byte order mark, and none
    of those and no empty comment may begin with the first line marker and a space.
  - Nothing is proved about uncommenting any other selection. If you uncomment two tight passages at once, they can
    make a box.
  - Whether the markers are tight is only tested.
- **Two panics are written out,** for a box or a text of more than 2^56 columns or bytes. Running out of memory isn't
  covered, and nor is a panic inside Stet's own libraries.

These smaller rules are proved too:
- `split` changes nothing unless a block is partly selected, and `:cannot_split` gives the opener of such a block.
  Telling whether a block is partly selected is only tested.
- Escapes can be undone exactly, unless one code begins another, as above.
- `comment` is refused only with `:bad_offset`, `:not_declared`, `:unclosed`, `:continues_line` or `:ambiguous`, and
  with the first three only when that's so. That it accepts an ordinary block or box is only tested.
- `comment` and `restyle` give `:continues_line` only under `backslash_continues`, and there's a backslash at its
  offset.

A check that doesn't pass gives `:ambiguous`, `:continues_line` or `:cannot_split`. There are two more checks:
- Uncommenting tight markers, with the selection that was returned, gives back the exact text, with or without
  `split`. If it wouldn't, they get their spaces, in place of a failure.
- Under `backslash_continues`, no backslash has `comment` switch code outside the new comment off or on, has
  `restyle` switch any, or switches on any of a split's piece. The reading that heeds backslashes, which this uses,
  is only tested.

## What the tests cover
The tests generate texts in ten real syntaxes, and compare the answers with a separate plain reader. They try the
rules above, and these:
- The check that a new comment can be undone refuses no text whose blocks and strings are closed. Under made-up
  syntaxes, a call is `:ambiguous` only for the causes listed above, and no new block holds a forbidden sequence.
- Toggling code off and on again gives back the text, and so does uncommenting a new block or box with `split`.
- The default style, the markers' column, how far a block reaches and where a caret goes are as described.
- Restyling keeps what comments say and gives them the new style, and is refused only when it should
  be. Whole lines that were commented out, with no comment next to them, come back exactly after any
  restyling. Under `tight_markers`, that's tested for restyling to blocks or boxes, outside the exception above.
- Code that was commented out by hand comes back, with its indentation and any operator that ends its
  lines, from among borders. With no space after its markers, it keeps its own blocks, and each rule that has an
  unindented line below it. Boxes and line comments that touch come back as they would apart, if every line
  comment has a space after its marker.
- Any letter or accent outside ASCII does just what an ASCII letter would, next to a marker or in one.
- A split switches on the lines that it should and no others, places the selection as described, and is what
  uncommenting the block and commenting the rest would give. Uncommenting its pieces, in either order that the
  limits allow, gives the text of the call without `split`. In a text whose blocks and strings are closed, it's
  refused only if what the block says can leave one open, or a backslash would switch a piece on.
- `tight_markers` makes no call fail, under made-up syntaxes too. It changes only spaces and the width of a
  box, and only where line markers go on or come off. They're left out and taken as described above.
- Nothing in a string counts as commented, and an empty comment is read as one under rival openers.
- In four of the syntaxes, `backslash_continues` changes what a call does just when code would be
  switched off or on.

How a box looks, which other hand-written borders are removed, which of them split into boxes, and which
backslash a refusal gives, are tested by examples.
