# Notes

## Open questions about the spec
None.

## Rules that must always hold
1. If I comment a passage and then uncomment it, with or without the option to split, I get back exactly the text
   that I had, with the comments, continued lines and continued strings that were already in it.
2. My selection counts as commented only if every nonblank line of it is.
3. Nothing in my selection can close the new comment early.
4. Commenting switches off all that I selected, and leaves the lines around it alone. No declared backslash has it
   switch code outside the new comment off or on.
5. Changing a comment's style changes neither what it says nor the code around it. No words or lines of code are
   joined or split, none is indented differently, and no declared backslash switches any off or on.
6. Uncommenting and restyling drop nothing that I wrote but markers, padding, escapes and the borders that are
   described below.
7. Splitting a block switches on the lines that are taken, and none of its others. Uncommenting each piece then
   gives exactly the text that the call would have given without the option, in the orders that README.md allows.
8. Declaring tight line markers never makes a call fail that succeeds without them, and changes nothing about
   blocks, boxes, splitting a block or what counts as commented.
9. If I toggle whole lines off, with no comment next to them, and restyle them all to blocks or boxes, uncommenting
   gives back my indentation. README.md's limits give the one exception, which is under tight markers.

## Other rules that a user would notice

### Selections
- Blank means spaces, tabs, form feeds and line endings. Commenting or uncommenting a blank selection changes nothing.
- A bad offset is reported before any other problem, and the anchor's before the head's.
- Commenting grows to take in any comment or string that the selection cuts.
- Unless a block is split, the new selection covers the old one and all that changed, and keeps its direction. A
  caret stays a caret, with its character, when one line changes and none is added.

### Reading a text
- A block or a string that's never closed is read as plain text, and no block can be put after it, though one that's
  there already can be split. Nor is a later opener of the same kind a comment. A string that can't span lines ends
  with its line.
- An empty comment wins over a shorter opener inside a block that nests, too. Nothing else of another kind of block
  counts there.
- A backslash that's itself escaped, or has a space after it, continues no string. But one continues a line comment
  even after another backslash. It may take in a line of block comments, if they end there.

### Writing a comment
- Added lines use the ending that's next to them, and a byte order mark stays first in the file.
- Line markers and boxes take whole lines. Markers go in the column of the least indented line, and blank lines get
  none. A box keeps a line's trailing space after its right edge.
- A block of several whole lines has its delimiters on lines of their own. Any other is inline.
- An opener that would run into the text before it gets a space first, as in `a/ /*  b */`. The second space inside
  tells uncommenting to take it out again, if the text before it still calls for it. A line marker gets such a space
  too when a block is restyled, and there it stays.
- A closer in a new block gets a backslash, and so does an opener if blocks nest. Comments that nest properly are
  left as they are. A delimiter of one character is written as its code, such as `U+007D`.

### The space after a line marker
- Uncommenting leaves it if any of the lines has none, to keep their indentation in step.
- Under tight markers, a marker with only blank space after it follows the others, and by itself leaves that space.
  A comment that restyling leaves alone or passes over has no say in the others' spaces.
- With the markers `#` and `# a`, the text ` a⏎⇥b` can only become `#  a⏎# ⇥b`. So under tight markers, spaces that
  every marker has are also taken if the blanks right after them differ, but only in a syntax with a marker,
  delimiter or quote that has blank space after the first line marker's last byte.
- If a space that's kept would have a split or a restyling refused, it's made as if tight markers weren't declared,
  and rule 7 holds of the call without them. That can happen in splitting after `a /# / /*`, or when a box's gutter
  and a kept space would spell the closer `*  b`.

### Borders
- A border is a rule, a gutter or an edge. A rule is a row of the marks `*-=#~_+/|%;`, next to a delimiter or a
  marker, or on a line of its own in a box. A gutter is one of those marks down the left of a block, under the
  opener's last mark and the same as it, or a star under any star of the declared opener, or `*`, `|` or `#` between
  two rules.
- A mark that ends every line of a box is its edge, if it's the line marker or the gutter's mark, or `*` or `|` after
  a line marker. A star is one only if the top rule ends in a star. In a box of line comments, `|` is one only if the
  top rule ends in `+` or `|`. A star or two before a closer is decoration only if the opener has some too.
- A box that has a comment on each line needs a row between two selected borders, all of one kind of comment. No row
  of line comments may have something nonblank right after its marker.
- A border of such a box has no space after its marker, so `# -----` and `/* ----- */` are text. One that's a line
  comment has at least four marks, counting any that end its marker, and no declared block's opener or closer after
  that marker.
- A block that shares its line keeps any gutter, edge or top rule as text when it's uncommented.

### Restyling
- A run is treated as one comment, and a caret converts all of it. A comment that's empty or has the style already is
  left alone, but a box is redrawn.
- A comment that shares its line can't be boxed, and becomes a line comment only if it's last there. Restyling passes
  over those, and fails if there are no others. A block that shares its line has the block style already, however
  it's decorated.
- When a block that starts after code or another comment becomes line comments, the markers on its later lines go in
  the column of the least indented of those lines.
- If converting all the selected comments would have a backslash switch code, each is judged as if it were the only
  one converted. One that's empty or has the style already keeps the call from failing. If some share their lines and
  a backslash is in the way of the rest, the problem is the backslash.

### Splitting
- Blank space at a selection's ends doesn't count, so `/*` and its line ending are a selection on the opener's line.
  Code beside a delimiter doesn't make its line a text line.
- A caret whose character is gone, such as one on a gutter, goes to where that was.
- If two blocks are split, a refusal gives the first whose piece would be misread.
- A backslash may take in a piece's opener if all of the piece stays off, as one of a single line does.
