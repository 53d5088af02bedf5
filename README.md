# commenting

Comments, uncomments and restyles selected text, under any comment syntax that you declare.
