// Switching a passage off or on, in whichever style it takes.

import ./block_comments
import ./box_drawing
import ./boxes
import ./line_comments { unmark_all }
import ./padding { Padding }
import ./proofs/closing
import ./spans { Span }
import ./splices { Splice }
import ./styles { Style }
import ./syntaxes { Syntax }
import ./tokens { Token }

// Only the block style takes a passage that isn't whole lines.
pub fn switch_off(syntax: Syntax, style: Style, text: Str, passage: Span) -> List<Splice> {
  proved require styles.is_declared(syntax, style), passage.fits(text)

  claim splices.are_within(text, passage.room(text), result)
  claim if style == :line {
    splices.are_within(text, passage, result)
      and line_comments.marks_each_line(
        line_comments.lead(syntax.line_markers[0], true),
        text,
        passage,
        result,
      )
      and line_comments.follow_common_indent(text, result)
  }

  claim if styles.is_sure_to_close(syntax, style)
      and closing.can_enclose(syntax.blocks[0], text, passage) {
    closing.encloses(syntax.blocks[0], text, passage, splices.applied(text, result))
  }

  match style {
    :line => line_comments.write(syntax.line_markers[0], text, passage)
    :block => block_comments.write(syntax, syntax.blocks[0], text, passage)
    :boxed if styles.uses_block(syntax, style) =>
      box_drawing.write_block(syntax.blocks[0], syntax.tab_width, text, passage)
    :boxed => box_drawing.write_lines(syntax.line_markers[0], syntax.tab_width, text, passage)
  }
}

// Removes one layer of commenting. A box comes off as a whole, and the other comments one by one.
pub fn switch_on(syntax: Syntax, text: Str, comments: [Token]) -> List<Splice> {
  proved require tokens.are_comments(text, comments),
    every comment in comments { comment.is_in(syntax, text) }

  spec reach = tokens.reach_of(text, comments)
  spec is_padded = padding.takes_space(syntax, text, comments)
  spec is_plain = line_comments.come_off_plainly(text, comments, is_padded)

  claim splices.are_within(text, reach, result)
  claim if is_plain { unmark_all(result, comments, is_padded) }

  proof tokens.reaches_are_apart(text, comments)
  found = boxes.find(syntax, text, comments)
  Padding { in_boxes, elsewhere } = Padding.of(syntax, text, boxes.unboxed(comments, found))
  var changes = List<Splice>(), done = 0
  for i, box in found {
    invariant done == if i == 0 { 0 } else { found[i - 1].end }
    invariant splices.are_within(text, reach, changes)
    invariant every splice in changes { i > 0 and splice.span.end <= comments[done - 1].span.end }

    changes.append(switch_on_each(syntax, text, comments[done..box.start], elsewhere))
    changes.push(boxes.remove(syntax, text, comments, box, in_boxes))
    done = box.end
  }

  changes.append(switch_on_each(syntax, text, comments[done..], elsewhere))
  changes
}

fn switch_on_each(syntax: Syntax, text: Str, comments: [Token], is_padded: Bool) -> List<Splice> {
  proved require tokens.are_comments(text, comments), tokens.are_in(syntax, text, comments)

  spec is_plain = line_comments.come_off_plainly(text, comments, is_padded)

  claim splices.are_within(text, tokens.reach_of(text, comments), result)
  claim comments.size > 0 or result.size == 0
  claim if is_plain { unmark_all(result, comments, is_padded) }

  proof tokens.reaches_are_apart(text, comments)
  var changes = List<Splice>()
  for i, comment in comments {
    invariant every splice in changes { i > 0 and splice.span.end <= comments[i - 1].span.end }

    if comment.kind is :block(index) {
      changes.append(block_comments.remove(syntax, syntax.blocks[index], text, comment.span))
    } else {
      changes.push(line_comments.remove(text, comment, is_padded))
    }
  }

  changes
}
