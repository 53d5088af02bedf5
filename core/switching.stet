// Switching a passage off or on, in whichever style it takes.

import ./block_comments
import ./box_drawing
import ./boxes
import ./closing
import ./line_comments { unmark_all, unmarks }
import ./lines { Span }
import ./splices { Splice }
import ./styles { Style }
import ./syntaxes { Syntax }
import ./tokens { Token }

// Only the block style takes a passage that isn't whole lines.
pub fn switch_off(syntax: Syntax, style: Style, text: Str, passage: Span) -> List<Splice> {
  proved require styles.is_declared(syntax, style), passage.fits(text)

  claim splices.are_within(text, passage.room(text), result)
  claim if style == :line {
    splices.are_within(text, passage, result)
      and line_comments.marks_each_line(
        line_comments.lead(syntax.line_markers[0], true),
        text,
        passage,
        result,
      )
      and line_comments.follow_common_indent(text, result)
  }

  claim if styles.is_sure_to_close(syntax, style)
      and closing.can_enclose(syntax.blocks[0], text, passage) {
    closing.encloses(syntax.blocks[0], text, passage, splices.applied(text, result))
  }

  match style {
    :line => line_comments.write(syntax.line_markers[0], text, passage)
    :block => block_comments.write(syntax, syntax.blocks[0], text, passage)
    :boxed if styles.uses_block(syntax, style) =>
      box_drawing.write_block(syntax.blocks[0], syntax.tab_width, text, passage)
    :boxed => box_drawing.write_lines(syntax.line_markers[0], syntax.tab_width, text, passage)
  }
}

// Whether a space after a line marker comes off with it.
data Padding { in_boxes: Bool, elsewhere: Bool }

fn Padding.of(syntax: Syntax, text: Str, runs: [[Token]], may_be_tight: Bool) -> Padding {
  proved require every run in runs { tokens.are_in(syntax, text, run) }

  claim every comments: [Token] {
    is_padded = takes_space(syntax, text, comments, may_be_tight)
    if are_runs_of(comments, runs) and line_comments.come_off_plainly(text, comments, is_padded) {
      result.elsewhere == is_padded
    }
  }

  // The rows of a box are all padded, so it's the other comments that decide.
  unboxed = outside_boxes(syntax, text, runs)
  in_boxes = line_comments.are_padded(text, unboxed)
  if not may_be_tight { return Padding { in_boxes, elsewhere: in_boxes } }

  prove every comments: [Token] {
    if are_runs_of(comments, runs) and tokens.are_set_off(text, comments) {
      takes_space(syntax, text, comments, true) == takes_space(syntax, text, unboxed, true)
    }
  } by {
    line_comments.padding_ignores_order(syntax, text, comments, unboxed)
  }

  Padding { in_boxes, elsewhere: line_comments.are_clearly_padded(syntax, text, unboxed) }
}

fn outside_boxes(syntax: Syntax, text: Str, runs: [[Token]]) -> List<Token> {
  proved require every run in runs { tokens.are_in(syntax, text, run) }

  spec are_set_off = every run in runs { tokens.are_set_off(text, run) }

  claim every comment in result { comment.fits(text) }
  claim if are_set_off { are_runs_of(result, runs) }

  var outside = List<Token>()
  for run in runs { outside.append(boxes.without_box(syntax, text, run)) }

  outside
}

spec fn are_runs_of(comments: [Token], runs: [[Token]]) -> Bool {
  (every run in runs {
    every comment in run { comments.has(comment) }
  })
    and every comment in comments {
      any run in runs { run.has(comment) }
    }
}

// The same for line comments that are in no box, and that all have a space unless they may be
// tight.
pub spec fn takes_space(syntax: Syntax, text: Str, comments: [Token], may_be_tight: Bool) -> Bool {
  opaque

  not may_be_tight or line_comments.have_clear_padding(syntax, text, comments)
}

// Removes one layer of commenting from each of the comments.
pub fn switch_on(
  syntax: Syntax,
  text: Str,
  comments: [Token],
  may_be_tight: Bool = false,
) -> List<Splice> {
  proved require tokens.are_comments(text, comments),
    every comment in comments { comment.is_in(syntax, text) }

  spec reach = tokens.reach_of(text, comments)
  spec is_padded = takes_space(syntax, text, comments, may_be_tight)
  spec is_plain = line_comments.come_off_plainly(text, comments, is_padded)

  claim splices.are_within(text, reach, result)
  claim if is_plain { unmark_all(result, comments, is_padded) }

  proof tokens.reaches_are_apart(text, comments)
  runs = runs_of(syntax, text, comments)
  padding = Padding.of(syntax, text, runs, may_be_tight)
  var changes = List<Splice>()
  for i, run in runs {
    invariant splices.are_within(text, reach, changes)
    invariant every splice in changes {
      i > 0 and splice.span.end <= tokens.reach_of(text, runs[i - 1]).end
    }

    invariant if is_plain {
      every splice in changes {
        any comment in comments { unmarks(splice, comment, is_padded) }
      }
    }

    invariant if is_plain {
      every done in 0..i {
        every comment in runs[done] {
          any splice in changes { unmarks(splice, comment, is_padded) }
        }
      }
    }

    changes.append(switch_on_stack(syntax, text, run, padding))
  }

  changes
}

// A box comes off as a whole, and the comments above and below it one by one.
fn switch_on_stack(syntax: Syntax, text: Str, stack: [Token], padding: Padding) -> List<Splice> {
  proved require tokens.are_comments(text, stack), tokens.are_in(syntax, text, stack)

  claim splices.are_within(text, tokens.reach_of(text, stack), result)
  claim if line_comments.come_off_plainly(text, stack, padding.elsewhere) {
    unmark_all(result, stack, padding.elsewhere)
  }

  proof tokens.reaches_are_apart(text, stack)
  (top, bottom) = boxes.find_in(syntax, text, stack)
    else return switch_on_each(syntax, text, stack, padding.elsewhere)
  above = switch_on_each(syntax, text, stack[..top], padding.elsewhere)
  box = boxes.remove(syntax, text, stack[top..bottom], padding.in_boxes)
  below = switch_on_each(syntax, text, stack[bottom..], padding.elsewhere)
  proof splices.stay_in_order(text, tokens.reach_of(text, stack), above, box, below)
  above + [box] + below
}

fn switch_on_each(syntax: Syntax, text: Str, comments: [Token], is_padded: Bool) -> List<Splice> {
  proved require tokens.are_comments(text, comments), tokens.are_in(syntax, text, comments)

  spec is_plain = line_comments.come_off_plainly(text, comments, is_padded)

  claim splices.are_within(text, tokens.reach_of(text, comments), result)
  claim comments.size > 0 or result.size == 0
  claim if is_plain { unmark_all(result, comments, is_padded) }

  proof tokens.reaches_are_apart(text, comments)
  var changes = List<Splice>()
  for i, comment in comments {
    invariant every splice in changes { i > 0 and splice.span.end <= comments[i - 1].span.end }

    if comment.kind is :block(index) {
      changes.append(block_comments.remove(syntax, syntax.blocks[index], text, comment.span))
    } else {
      changes.push(line_comments.remove(text, comment, is_padded))
    }
  }

  changes
}

// Whether some of the comments make a box, with one of them for each of its lines.
pub fn has_box(syntax: Syntax, text: Str, comments: [Token]) -> Bool {
  proved require tokens.are_comments(text, comments), tokens.are_in(syntax, text, comments)

  runs_of(syntax, text, comments).any(run => boxes.find_in(syntax, text, run) is not none)
}

// Those of the comments that are in no such box.
pub fn without_boxes(syntax: Syntax, text: Str, comments: [Token]) -> List<Token> {
  proved require tokens.are_comments(text, comments), tokens.are_in(syntax, text, comments)

  claim every comment in result { comment.fits(text) }

  outside_boxes(syntax, text, runs_of(syntax, text, comments))
}

// Groups the comments so that each box is in a group of its own, with any comments next to it.
fn runs_of(syntax: Syntax, text: Str, comments: [Token]) -> List<[Token]> {
  proved require tokens.are_comments(text, comments), tokens.are_in(syntax, text, comments)

  claim are_groups_of(comments, result)
  claim every comment in comments {
    any each in result { each.has(comment) }
  }

  stacked = group(text, comments, :alike)
  var runs = List<[Token]>()
  for i, stack in stacked {
    invariant are_groups_of(comments, runs)
    invariant every each in runs {
      i > 0 and each[each.size - 1].span.end <= stacked[i - 1][stacked[i - 1].size - 1].span.end
    }

    invariant every done in 0..i {
      every comment in stacked[done] {
        any each in runs { each.has(comment) }
      }
    }

    runs.append(divided(stack, boxes.divisions_of(syntax, text, stack)))
  }

  runs
}

fn divided(stack: [Token], divisions: [Int]) -> List<[Token]> {
  proved require stack.size > 0, tokens.are_apart(stack)
  proved require every at in divisions { 0 < at < stack.size }
  proved require every i in 1..divisions.size { divisions[i - 1] < divisions[i] }

  claim are_groups_of(stack, result)
  claim every comment in stack {
    any each in result { each.has(comment) }
  }

  var parts = List<[Token]>(), start = 0
  for i, end in divisions {
    invariant start == if i == 0 { 0 } else { divisions[i - 1] }

    parts.push(stack[start..end])
    start = end
  }

  parts.push(stack[start..])
  parts
}

// Groups the comments that have consecutive lines to themselves.
pub fn stacks(text: Str, comments: [Token]) -> List<[Token]> {
  proved require tokens.are_comments(text, comments)

  claim are_groups_of(comments, result)
  claim every comment in comments {
    any each in result { each.has(comment) }
  }

  group(text, comments, :all)
}

// Which comments on consecutive lines go in one group. Any other is a group by itself.
type Neighbors = all | alike

fn group(text: Str, comments: [Token], neighbors: Neighbors) -> List<[Token]> {
  proved require tokens.are_comments(text, comments)

  claim are_groups_of(comments, result)
  claim every comment in comments {
    any each in result { each.has(comment) }
  }

  var groups = List<[Token]>(), start = 0
  for last in 0..comments.size {
    invariant 0 <= start <= last and are_groups_of(comments, groups)
    invariant every done in 0..start {
      any each in groups { each.has(comments[done]) }
    }

    invariant every each in groups {
      start > 0 and each[each.size - 1].span.end <= comments[start - 1].span.end
    }

    goes_on = comments.get(last + 1) is some(next)
      and (neighbors == :all or are_alike(text, comments[last], next))
      and are_stacked(text, comments[last], next)

    if not goes_on {
      groups.push(comments[start..last + 1])
      start = last + 1
    }
  }

  groups
}

pub spec fn are_groups_of(comments: [Token], groups: [[Token]]) -> Bool {
  (every each in groups {
    each.size > 0 and tokens.are_apart(each) and every comment in each { comments.has(comment) }
  })
    and every j in 0..groups.size {
      every i in 0..j {
        groups[i][groups[i].size - 1].span.end <= groups[j][0].span.start
      }
    }
}

// They could be two lines of one box.
fn are_alike(text: Str, upper: Token, lower: Token) -> Bool {
  proved require upper.fits(text), lower.fits(text)

  upper.kind == lower.kind
    and not lines.has_break(upper.span.of(text))
    and not lines.has_break(lower.span.of(text))
}

fn are_stacked(text: Str, upper: Token, lower: Token) -> Bool {
  proved require upper.fits(text), lower.fits(text), upper.span.end <= lower.span.start

  gap = Span { start: upper.span.end, end: lower.span.start }
  lines.stands_alone(text, upper.span)
    and lines.stands_alone(text, lower.span)
    and lines.is_blank(gap.of(text))
    and lines.split(text, gap).size == 2
}
