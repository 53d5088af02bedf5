# Reviews

## 2027-01-08, at cfb5573
The notation is the ticket's: `‹›` is the selection, `⏎` is LF and `⇥` is a tab. H has only `#`, S has `//` and
`/* */`, and Ht and St are those with `tight_markers`. With no selection shown, all of the text is selected.

**Tried,** through a caller that isn't committed:
- About 290,000 random chains of comment, restyle and toggle, and splits at random carets, in 21 syntaxes, with and
  without tight markers. Only blank space ever came back changed, under tight markers (the first two gaps below).
- 876 real C headers and Python files, in each style. Each came back exactly from commenting, and restyling
  dropped only marks that borders are made of.
- About 100 cases by hand: text that looks like a border, a marker or an escape, passages that were commented
  separately, and most of README.md's limits.
- 15 awkward shapes of text, at two sizes up to 12 MB. Time grew in step with size, and nothing panicked.

### Bugs
**1. Uncommenting tight markers deletes lines such as `/**`, `/*`, `*/` and `---`, with no warning.**
- Under Ht, toggle `‹---⏎a: 1›⏎---⏎b: 2`, and then toggle its last two lines. That gives `#---⏎#a: 1⏎#---⏎#b: 2`.
  Now toggle all of it.
  - Right: `---⏎a: 1⏎---⏎b: 2`, which the same steps give under H. SPEC.md says that commenting and then
    uncommenting restores the exact text, and every one of those markers was written by the package.
  - Got: `a: 1⏎b: 2`. Two YAML documents have become one.
- Under St, do the same with the two halves of `/**⏎ * A⏎ */⏎int a;⏎/**⏎ * B⏎ */⏎int b;`.
  - Right: that text, "including comments that were already there".
  - Got: ` * A⏎ */⏎int a;⏎ * B⏎ */⏎int b;`, which no longer compiles.
- Under S or St, toggle `///*⏎//old();⏎//*/⏎//now();`, which is how an editor that writes no space leaves it.
  - Right: `/*⏎old();⏎*/⏎now();`, since uncommenting removes one layer.
  - Got: `old();⏎now();`. It compiles, and `old()` is switched on. Restyling to a block drops the same two lines.

NOTES.md's definition of a rule does take in these lines, but they're the user's text, and no owner would want them
lost. It isn't rare: with `//` put before each nonblank line, 59 of 708 system C headers lost text on uncommenting.

**2. A marker that's a word is found inside a longer word, if the next letter isn't ASCII.**
- With the line markers `'` and `REM`, toggle `‹›REMÉDIO = 1`.
  - Right: `' ‹›REMÉDIO = 1`, as `REMEDIO = 1` gets. NOTES.md says that such a marker has to be a whole word.
  - Got: `‹›ÉDIO = 1`. The line counts as commented, and three letters of the name are deleted.
- With `REM` as the first marker and `tight_markers`, toggle `‹›área = 1`.
  - Right: `REM ‹›área = 1`. README.md says that a marker gets its space if it would run into a word.
  - Got: `REM‹›área = 1`.

### Gaps that could hurt a user, for the owner to decide
Each follows from the ticket, README.md or NOTES.md, so none is counted as a bug. None gives a warning.
- **Restyling tight comments changes the indentation of the code in them.** Under Ht, toggle `def f():⏎    a⏎⏎    b`,
  restyle it to boxed and toggle again. `b` comes back with three spaces, which breaks Python or YAML. The ticket
  asks that restyling ignore the declaration, but this meets any indented paragraph after a blank line.
- **It can also add a space.** Under St, `/*⏎ a⏎⇥b⏎*/` restyled to lines and toggled gives `  a⏎ ⇥b`.
- **A caret restyles a `#!` line or a doc comment that's next to its comment.** Under H, boxing
  `#!/bin/sh⏎# ‹›Title` puts `# !/bin/sh #` in the box. With `///` declared, restyling `/* note */⏎/// doc` to
  lines gives `// note⏎// doc`.
- **Marks of code are taken for decoration in a hand-written block.** `/*i ++;*/` gives `i`, `/* x = a⏎ * b; */`
  gives `x = a⏎b;`, and `<!--### Title-->` gives `Title`. A table in a ruled block loses its outer bars.
- **One tight comment shifts a box that's uncommented with it.** Under H or Ht, `#######⏎# a:  #⏎#######⏎#b` gives
  ` a:⏎b`.
- **Tight markers can spell something that isn't declared.** In Haskell, `>>= f` gives `-->>= f`, which is an
  operator and not a comment.
- **What can't be declared can mislead a call far away.** In JavaScript, toggling the middle line of
  `s = x.replace(/\/*/, 1);⏎‹›f();⏎/* c */` deletes the `/*` of the first line and the `*/` of the last. In Rust,
  `'"'` opens a string, so a `// a` below it doesn't count as commented.
- **In C, a backslash can close a new block early.** Under `backslash_continues`, `a *\⏎/ b;` goes into a block
  unchanged, and gcc ends the comment at that `/`. Also, uncommenting `// a \` switches the next line on.
- **As README.md says,** `/* a*\/b */` gives `a*/b`, a tight `# b` alone loses its indentation, and a 40 KB text can
  make a box of 200 MB.

## 2027-01-08, a second review, at c13b56e
The notation is as above. The code hasn't changed since that review, so its two bugs are still open.

**Tried,** through a caller that isn't committed, in 52 syntaxes of real languages:
- About 57,000 texts of up to three passages, each commented separately in a random style, and then restyled and
  uncommented together. This found bug 1.
- About 19,000 comments undone in other ways: from inside a block, a line at a time, after restyling part of a line,
  or after a split. Only the space that NOTES.md gives a restyled line marker ever stayed.
- 463 real C and C++ headers, with gcc as the judge. Restyling changed no code, and 2,763 random selections were
  commented with no code around them changed. None of 2,588 splits was refused with `:cannot_split`.
- Uncommenting 93,000 real comments in C, Go, JavaScript, Perl and Python. In a sample of those that lost marks, all
  were borders.
- About 90 cases by hand, and README.md's example as another project imports it.
- 31 more awkward shapes of text, at 100 KB and 400 KB. No call took over 0.2 s, and nothing panicked.

### Bugs
**1. A line comment between two boxes is taken for a row of a box, and can lose the end of its code, with no warning.**
Unlike the first bug above, this needs no tight markers.
- With only the line marker `!`, as in Fortran, take `a = 1⏎print *⏎b = 2`. Comment the first line in the boxed style,
  toggle the second and box the third. Now toggle all of this:
  ```text
  !********
  ! a = 1 *
  !********
  ! print *
  !********
  ! b = 2 *
  !********
  ```
  - Right: `a = 1⏎print *⏎b = 2`. SPEC.md says that commenting and then uncommenting restores the exact text, and the
    package wrote all three comments. The middle one is in neither box.
  - Got: `a = 1⏎print⏎b = 2`. Restyling to lines, with a caret on `a`, drops the star too.
- In the same steps, `del *` becomes `del` under `REM`, and TeX's `\centering %` becomes `\centering` under `%`. It
  takes no blank line between the boxes, and every line there has to end in a space and the marker or a box's star.
- Under Ht, toggle `######⏎# DB #⏎######⏎#  port: 5⏎#######⏎# Log #⏎#######`.
  - Right: `DB⏎  port: 5⏎Log`, since the ticket keeps that space outside a box. It's kept if the second box is left
    out, or has a blank line above it.
  - Got: `DB⏎ port: 5⏎Log`, which is the loss of indentation that the ticket set out to stop.

**2. Restyling a block that starts after code puts the later line markers in column 0.** Nothing is lost, but the layout
is spoiled, and it's common: 337 of 7,480 system headers have such a comment.
- Under S, restyle `    x; /* a⏎       b */` to the line style.
  - Right: a second marker that's indented, as in `    x; // a⏎       // b`. NOTES.md says that markers go in the column
    of the least indented line, and no line here has less than four spaces. Without `x; `, both markers get four.
  - Got: `    x; // a⏎//        b`.
- If the words start below the opener, the markers of two equally indented lines don't line up either:
  `    x; /*⏎        * a⏎        * b⏎        */` gives `    x; ⏎        // * a⏎//         * b⏎       `.

### More gaps that could hurt a user, for the owner to decide
All are in hand-written comments, and none gives a warning.
- **Uncommenting can switch off code that wasn't selected.** Under S, `‹/* a(); // old */› b();` gives
  `a(); // old b();`. The idiom `/*⏎‹›a⏎/**/⏎b();⏎/* c */` gives `a⏎/*⏎b();⏎/* c */`, where `b()` is now in a block.
  Each is exactly one layer less, but no rule protects the neighbors in uncommenting, as rule 4 does in commenting.
- **Text that starts and ends with a rule loses both.** In HTML, `<!-- ---⏎title: x⏎--- -->`, which is front matter
  with a delimiter put at each end, gives `title: x`.
- **A box with a title in its top rule keeps its edge.** Under S, `/***** Title *****⏎ * a();  *⏎ * b();  *⏎ *****/`
  gives `Title *****⏎a();  *⏎b();  *`. Splitting counts that line as a top rule, so a piece gets a second edge.
