# Notes

## Open questions about the spec
None.

## Rules that must always hold
1. If I comment a passage and then uncomment it, I get back exactly the text that I had, with the
   comments, continued lines and continued strings that were already in it. That's so with or without
   the option to split.
2. My selection counts as commented only if every nonblank line of it is.
3. Nothing in my selection can close the new comment early.
4. Commenting switches off all that I selected, and leaves the lines around it alone.
5. Changing a comment's style changes neither what it says nor the code around it. No words or lines
   of code are joined or split, and none is indented differently.
6. Uncommenting and restyling drop nothing that I wrote but markers, padding, escapes and the borders
   that are described below.
7. If my syntax says that a backslash continues a line comment, commenting switches no code outside the
   new comment off or on, and restyling switches none at all.
8. Splitting a block switches on the lines that are taken, and none of its others.
9. Uncommenting each piece of a split block gives exactly the text that the call would have given without
   the option, in either order. But if uncommenting the upper piece would leave a block or a string open
   into the lower, it's enough that this holds with the lower one first.
10. Tight line markers are only a preference. Declaring them never makes a call fail that succeeds without
    them, and changes nothing about blocks, boxes, splitting a block or what counts as commented.
11. If I toggle whole lines off, with no comment next to them, and restyle them all to blocks or boxes,
    uncommenting gives back my indentation. Under tight markers there's one exception: a run whose least
    indented line is just one space further in than the markers.

## Other rules that a user would notice
- A line ends with LF, CR LF or CR, and nothing else. Added lines use the ending that's next to them.
- Blank means spaces, tabs, form feeds and line endings. A byte order mark stays first in the file.
- Commenting or uncommenting a blank selection changes nothing, and it doesn't count as commented.
- Line markers and boxes take whole lines. Markers go in the column of the least indented line, with
  a space after them unless they're tight, and blank lines get none.
- The markers of one call are all tight or all have their space, since uncommenting treats them alike.
- Commenting grows to take in any comment or string that the selection cuts.
- Unless a block is split, the new selection covers the old one and all that changed, and keeps its
  direction. A caret stays a caret when one line changes and none is added. It stays with its character.
- A block of several whole lines has its delimiters on lines of their own. Any other is inline.
- An opener that would run into the text before it gets a space first, as in `a/ /*  b */`. The second
  space inside tells uncommenting to take it out again, if the text before it still calls for it. A line
  marker gets such a space too when a block is restyled, and there it stays.
- A closer in a new block gets a backslash, as in `*\/`, and so does an opener if blocks nest.
  Comments that nest properly are left as they are. A delimiter of one character is written as its
  code, such as `U+007D`.
- Uncommenting leaves the space after the line markers if any of the lines has none, to keep their
  indentation in step. That goes for the rows of a box that's uncommented with it too.
- Where tight markers are preferred, uncommenting takes that space outside a box only if every line comment
  there that says something has it, and one has something nonblank right after it. A marker with only blank
  space after it has no say, and follows the others. By itself, it leaves that space.
- With the markers `#` and `# a`, the text ` a⏎⇥b` can only become `#  a⏎# ⇥b`. So under tight markers the spaces
  are also taken if the blanks right after them differ, but only in a syntax with a marker, delimiter or quote
  that has blank space after the first line marker's last byte.
- If a space that's kept would have a split refused, as `a /# / /*` can, the split is made as if tight markers
  weren't declared, and rule 9 holds of the call without that declaration. Restyling gives way in the same way,
  as when a box's gutter and a kept space would spell the closer `*  b`.
- A block or a string that's never closed is read as plain text, and no block can be put after it,
  though one that's there already can be split. Nor is a later opener of the same kind a comment. A string
  that can't span lines ends with its line.
- A backslash that's itself escaped, or has a space after it, continues no string.
- An empty comment wins over a shorter opener inside a block that nests, too. Nothing else of another
  kind of block counts there.
- A marker or a delimiter that's a word, such as `REM` or `\fi`, has to be a whole word, in the case
  that was declared. That's so even in a script that has no spaces, so `注释` doesn't begin with the marker `注`.
- A box keeps a line's trailing space after its right edge.
- A box of line comments, or of a block on each line, is uncommented as a box only if both its borders
  are selected. A border has no space after its marker, so `# -----` and `/* ----- */` are text.
- A line comment is no border if what follows its marker holds a declared block's opener or closer. Borders that
  are line comments make no box if a row between them has something nonblank right after its marker.
- If a run of line comments has an even number of borders, and pairing them from the top leaves a row in each
  pair, each pair is judged by itself as a box, and comments between the pairs are outside any box. Otherwise
  the borders are judged as one box with dividers. Only the selected borders count.
- A border is a rule, a gutter or an edge. A rule is a row of the marks `*-=#~_+/|%;`, next to a
  delimiter or a marker, or on a line of its own in a box. A gutter is one of those marks down the left
  of a block, under the opener's last mark and the same as it, or a star under any star of the declared
  opener, or `*`, `|` or `#` between two rules.
- A mark that ends every line of a box is its edge, if it's the line marker or the gutter's mark, or
  `*` or `|` after a line marker. A star is one only if the top rule ends in a star. In a box of line
  comments, `|` is one only if the top rule ends in `+` or `|`. A star or two before a closer is
  decoration only if the opener has some too.
- A block that shares its line keeps any gutter, edge or top rule as text when it's uncommented.
- Restyling treats comments on consecutive lines as one, and a caret converts all of them. It leaves
  alone a comment that's empty or has the style already, but redraws a box.
- A comment that shares its line can't be boxed, and becomes a line comment only if it's last there.
  Restyling passes over those, and fails if there are no others. A block that shares its line
  has the block style already, however it's decorated.
- Under tight markers, the run that restyling judges by itself is all the comments on consecutive lines, even
  with a block among them. A comment that's left alone or passed over has no say in the others' spaces.
- When a block that starts after code or another comment becomes line comments, the markers on its later lines
  go in the column of the least indented of those lines.
- If converting all the selected comments would have a backslash switch code, each is judged as if it
  were the only one converted. One that's empty or has the style already keeps the call from failing.
  If some share their lines and a backslash is in the way of the rest, the problem is the backslash.
- A backslash continues a line comment even after another backslash. It may take in a line of block
  comments, if they end there. A new block can't start in a line that's taken in and end after it.
- In splitting, blank space at a selection's ends doesn't count, so `/*` and its line ending are a
  selection on the opener's line. Code beside a delimiter doesn't make its line a text line.
- A rule with words after it, as in `/***** Title`, is a top rule, so such a block can split into boxes.
- After a split, a caret whose character is gone, such as one on a gutter, goes to where that was.
- A block or a string that's left open into a piece has the call refused even if nothing ever closes it.
  If two blocks are split, the offset is that of the first whose piece would be misread.
- A backslash may take in a piece's opener if all of the piece stays off, as one of a single line does.
