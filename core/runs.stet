// Grouping comments into runs. A *run* is the comments that have consecutive lines to themselves,
// which a reader takes for one. A comment that shares its line is a run by itself.

import ./lines
import ./spans { Span }
import ./syntaxes { Syntax }
import ./tokens { Token }

pub data Run { span: Span, comments: List<Token> }

pub spec fn Run.fits(self, text: Str) -> Bool {
  @comments.size > 0
    and tokens.are_comments(text, @comments)
    and @span.start == @comments[0].span.start
    and @span.end == @comments[@comments.size - 1].span.end
    and @span.fits(text)
}

pub spec fn Run.is_in(self, syntax: Syntax, text: Str) -> Bool {
  @fits(text) and tokens.are_in(syntax, text, @comments)
}

pub spec fn are_in_order(all: [Run]) -> Bool {
  every j in 0..all.size {
    every i in 0..j { all[i].span.end <= all[j].span.start }
  }
}

// The runs that have a byte in the span.
pub fn overlapping(text: Str, found: [Token], span: Span) -> List<Run> {
  proved require tokens.are_apart(found), every token in found { token.fits(text) }

  claim are_made_of(text, found, result)

  all_in(text, found).filter(each => each.span.overlaps(span))
}

spec fn are_made_of(text: Str, found: [Token], all: [Run]) -> Bool {
  are_in_order(all) and every each in all {
    each.fits(text) and every comment in each.comments { found.has(comment) }
  }
}

fn all_in(text: Str, found: [Token]) -> List<Run> {
  proved require tokens.are_apart(found), every token in found { token.fits(text) }

  claim are_made_of(text, found, result)

  comments = found.filter(token => token.kind is not :string(_))
  group(text, comments).map(each => {
    Run { span: each[0].span.union(each[each.size - 1].span), comments: each }
  })
}

fn group(text: Str, comments: [Token]) -> List<[Token]> {
  proved require tokens.are_comments(text, comments)

  claim are_groups_of(comments, result)
  claim every comment in comments {
    any each in result { each.has(comment) }
  }

  var groups = List<[Token]>(), start = 0
  for last in 0..comments.size {
    invariant 0 <= start <= last and are_groups_of(comments, groups)
    invariant every done in 0..start {
      any each in groups { each.has(comments[done]) }
    }

    invariant every each in groups {
      start > 0 and each[each.size - 1].span.end <= comments[start - 1].span.end
    }

    goes_on = comments.get(last + 1) is some(next) and are_consecutive(text, comments[last], next)
    if not goes_on {
      groups.push(comments[start..last + 1])
      start = last + 1
    }
  }

  groups
}

spec fn are_groups_of(comments: [Token], groups: [[Token]]) -> Bool {
  (every each in groups {
    each.size > 0 and tokens.are_apart(each) and every comment in each { comments.has(comment) }
  })
    and every j in 0..groups.size {
      every i in 0..j {
        groups[i][groups[i].size - 1].span.end <= groups[j][0].span.start
      }
    }
}

// Whether both have their lines to themselves, and one is just above the other.
pub fn are_consecutive(text: Str, upper: Token, lower: Token) -> Bool {
  proved require upper.fits(text), lower.fits(text), upper.span.end <= lower.span.start

  gap = Span { start: upper.span.end, end: lower.span.start }
  lines.stands_alone(text, upper.span)
    and lines.stands_alone(text, lower.span)
    and lines.is_blank(gap.of(text))
    and lines.split(text, gap).size == 2
}
