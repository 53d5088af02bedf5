// Comparing the code of two texts, whatever their comments are.

import ./spans { Span }
import ./syntaxes { Syntax }
import ./tokens

// The code between two comments, without the blank space at its edges. Its lead is all that's
// before it, back to the previous code or to a line ending, which is included.
data Stretch { lead: Str, code: Str }

// Two texts may differ only in comments and blank space that no code follows on the same line. So
// their words, their lines of code and their indentation are all the same. If backslashes continue
// line comments, that has to hold whether they're heeded or not.
pub fn is_same(syntax: Syntax, before: Str, after: Str) -> Bool {
  reads_same(syntax, before, after, continues: false)
    and (not syntax.backslash_continues or reads_same(syntax, before, after, continues: true))
}

fn reads_same(syntax: Syntax, before: Str, after: Str, continues: Bool) -> Bool {
  stretches(syntax, before, continues) == stretches(syntax, after, continues)
}

fn stretches(syntax: Syntax, text: Str, continues: Bool) -> List<Stretch> {
  var found = List<Stretch>(), previous_end = 0
  spans = between_comments(syntax, text, continues)
  for i, between in spans {
    invariant text.is_boundary(previous_end) and (i == spans.size or previous_end <= spans[i].start)

    code = between.trimmed(text)
    if code.is_empty() { continue }

    gap = text[previous_end..code.start]
    last_break = gap.bytes.find_last_where(byte => byte is '\n' | '\r')
    found.push(Stretch { lead: gap[(last_break else 0)..], code: code.of(text) })
    previous_end = code.end
  }

  found
}

fn between_comments(syntax: Syntax, text: Str, continues: Bool) -> List<Span> {
  claim are_in_order(text, result)

  var spans = List<Span>(), start = 0
  found = tokens.find(syntax, text, continues).all
  for i, token in found {
    invariant every later in i..found.size { start <= found[later].span.start }

    if token.kind is :string(_) { continue }
    spans.push(Span { start, end: token.span.start })
    start = token.span.end
  }

  spans.push(Span { start, end: text.size })
  spans
}

spec fn are_in_order(text: Str, spans: [Span]) -> Bool {
  (every span in spans { span.fits(text) })
    and every i in 1..spans.size { spans[i - 1].end <= spans[i].start }
}
