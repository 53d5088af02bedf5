# Notes

## Open questions about the spec
- **Is a line "commented" if only the selected part of it is?** I took it that only the selected
  part counts, or a comment on part of a line could never be toggled off. A caret selects its line.
- **What if a selection cuts through a comment?** I have it grow to the whole comment. So
  uncommenting one line of a block comment switches the whole block on, and doesn't split it.
- **The spec doesn't mention strings,** but `"src/*.c"` looks like the start of a comment. So a
  syntax may also declare its quotes.

## Rules that must always hold
1. If I comment a passage and then uncomment it, I get back exactly the text that I had, with the
   comments that were already in it.
2. My selection counts as commented only if every nonblank line of it is.
3. Nothing in my selection can close the new comment early.
4. Commenting switches off all that I selected, and leaves the lines around it alone.
5. Changing a comment's style changes neither what it says nor the code around it.
