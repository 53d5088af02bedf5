# Reviews

## 2027-01-08, at cfb5573
The notation is the ticket's: `‹›` is the selection, `⏎` is LF and `⇥` is a tab. H has only `#`, S has `//` and
`/* */`, and Ht and St are those with `tight_markers`. With no selection shown, all of the text is selected.

**Tried,** through a caller that isn't committed:
- About 290,000 random chains of comment, restyle and toggle, and splits at random carets, in 21 syntaxes, with and
  without tight markers. Only blank space ever came back changed, under tight markers (the first two gaps below).
- 876 real C headers and Python files, in each style. Each came back exactly from commenting, and restyling
  dropped only marks that borders are made of.
- About 100 cases by hand: text that looks like a border, a marker or an escape, passages that were commented
  separately, and most of README.md's limits.
- 15 awkward shapes of text, at two sizes up to 12 MB. Time grew in step with size, and nothing panicked.

### Bugs
**1. Uncommenting tight markers deletes lines such as `/**`, `/*`, `*/` and `---`, with no warning.**
- Under Ht, toggle `‹---⏎a: 1›⏎---⏎b: 2`, and then toggle its last two lines. That gives `#---⏎#a: 1⏎#---⏎#b: 2`.
  Now toggle all of it.
  - Right: `---⏎a: 1⏎---⏎b: 2`, which the same steps give under H. SPEC.md says that commenting and then
    uncommenting restores the exact text, and every one of those markers was written by the package.
  - Got: `a: 1⏎b: 2`. Two YAML documents have become one.
- Under St, do the same with the two halves of `/**⏎ * A⏎ */⏎int a;⏎/**⏎ * B⏎ */⏎int b;`.
  - Right: that text, "including comments that were already there".
  - Got: ` * A⏎ */⏎int a;⏎ * B⏎ */⏎int b;`, which no longer compiles.
- Under S or St, toggle `///*⏎//old();⏎//*/⏎//now();`, which is how an editor that writes no space leaves it.
  - Right: `/*⏎old();⏎*/⏎now();`, since uncommenting removes one layer.
  - Got: `old();⏎now();`. It compiles, and `old()` is switched on. Restyling to a block drops the same two lines.

NOTES.md's definition of a rule does take in these lines, but they're the user's text, and no owner would want them
lost. It isn't rare: with `//` put before each nonblank line, 59 of 708 system C headers lost text on uncommenting.

**2. A marker that's a word is found inside a longer word, if the next letter isn't ASCII.**
- With the line markers `'` and `REM`, toggle `‹›REMÉDIO = 1`.
  - Right: `' ‹›REMÉDIO = 1`, as `REMEDIO = 1` gets. NOTES.md says that such a marker has to be a whole word.
  - Got: `‹›ÉDIO = 1`. The line counts as commented, and three letters of the name are deleted.
- With `REM` as the first marker and `tight_markers`, toggle `‹›área = 1`.
  - Right: `REM ‹›área = 1`. README.md says that a marker gets its space if it would run into a word.
  - Got: `REM‹›área = 1`.

### Gaps that could hurt a user, for the owner to decide
Each follows from the ticket, README.md or NOTES.md, so none is counted as a bug. None gives a warning.
- **Restyling tight comments changes the indentation of the code in them.** Under Ht, toggle `def f():⏎    a⏎⏎    b`,
  restyle it to boxed and toggle again. `b` comes back with three spaces, which breaks Python or YAML. The ticket
  asks that restyling ignore the declaration, but this meets any indented paragraph after a blank line.
- **It can also add a space.** Under St, `/*⏎ a⏎⇥b⏎*/` restyled to lines and toggled gives `  a⏎ ⇥b`.
- **A caret restyles a `#!` line or a doc comment that's next to its comment.** Under H, boxing
  `#!/bin/sh⏎# ‹›Title` puts `# !/bin/sh #` in the box. With `///` declared, restyling `/* note */⏎/// doc` to
  lines gives `// note⏎// doc`.
- **Marks of code are taken for decoration in a hand-written block.** `/*i ++;*/` gives `i`, `/* x = a⏎ * b; */`
  gives `x = a⏎b;`, and `<!--### Title-->` gives `Title`. A table in a ruled block loses its outer bars.
- **One tight comment shifts a box that's uncommented with it.** Under H or Ht, `#######⏎# a:  #⏎#######⏎#b` gives
  ` a:⏎b`.
- **Tight markers can spell something that isn't declared.** In Haskell, `>>= f` gives `-->>= f`, which is an
  operator and not a comment.
- **What can't be declared can mislead a call far away.** In JavaScript, toggling the middle line of
  `s = x.replace(/\/*/, 1);⏎‹›f();⏎/* c */` deletes the `/*` of the first line and the `*/` of the last. In Rust,
  `'"'` opens a string, so a `// a` below it doesn't count as commented.
- **In C, a backslash can close a new block early.** Under `backslash_continues`, `a *\⏎/ b;` goes into a block
  unchanged, and gcc ends the comment at that `/`. Also, uncommenting `// a \` switches the next line on.
- **As README.md says,** `/* a*\/b */` gives `a*/b`, a tight `# b` alone loses its indentation, and a 40 KB text can
  make a box of 200 MB.
