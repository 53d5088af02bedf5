// Protecting a text, or undoing that, as one small change for each escape or code. A caret between
// two of them then stays with its character.

import ./spans { Span }
import ./spelling { Spelling }
import ./splices { Splice, applied_between, are_within }

// The changes that turn a span into `new`.
pub fn rewrite(text: Str, span: Span, new: Str) -> List<Splice> {
  proved require span.fits(text)

  claim are_within(text, span, result)
  claim applied_between(text, span.start, span.end, result) == new

  var changes = List<Splice>(), at = span.start, done = 0
  loop {
    invariant span.start <= at <= span.end and text.is_boundary(at) and new.is_boundary(done)
    invariant are_within(text, Span { ..span, end: at }, changes)
    invariant applied_between(text, span.start, at, changes) == new.bytes[..done]
    decreases (span.end - at) + (new.size - done)

    same = text[at..span.end].common_prefix(new[done..]).size
    at += same
    done += same
    if at == span.end and done == new.size { return changes }

    (removed, added) = first_difference(text[at..span.end], new[done..])
    changes.push(Splice {
      span: Span { start: at, end: at + removed },
      text: new[done..done + added],
    })

    at += removed
    done += added
  }
}

// How much of each text's start differs. The longer one is the protected one, so it starts with an
// escape, or with the code of the other's first character.
fn first_difference(before: Str, after: Str) -> (Int, Int) {
  proved require before.size + after.size > 0

  claim before.is_boundary(result.0) and after.is_boundary(result.1) and result.0 + result.1 > 0

  if before.size < after.size { return first_protection(before, after) }
  (plain, protected) = first_protection(after, before)
  (protected, plain)
}

fn first_protection(plain: Str, protected: Str) -> (Int, Int) {
  proved require protected.size > 0

  claim plain.is_boundary(result.0) and protected.is_boundary(result.1) and result.1 > 0

  first = plain.first_chars(1)
  if protected.starts_with("U+") and first.char_list() is [only] {
    code = Text.from_chars(Spelling.of(only).code)
    if protected.starts_with(code) { return (first.size, code.size) }
  }

  (0, protected.first_chars(1).size)
}
