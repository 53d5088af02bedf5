// Converting comments to another style, by switching them on and then off again. What they say is
// never scanned in between, since prose needn't have balanced quotes.

part proofs/restyling

import ./backslashes { Continued }
import ./borders
import ./boxes
import ./code
import ./line_comments
import ./lines
import ./padding { Padding }
import ./runs { Run }
import ./selections { Edit, Selection }
import ./spans { Span }
import ./splices { Splice }
import ./styles { Style }
import ./switching
import ./syntaxes { Syntax }
import ./tokens { Token, Tokens }

pub fn able_to_take(text: Str, style: Style, all: [Run]) -> List<Run> {
  proved require runs.are_in_order(all), every each in all { each.span.fits(text) }

  claim runs.are_in_order(result) and every each in result { all.has(each) }

  all.filter(each => can_take(text, each, style))
}

// A line marker would take in the rest of its line, and a box needs lines of its own.
fn can_take(text: Str, run: Run, style: Style) -> Bool {
  proved require run.span.fits(text)

  match style {
    :line => lines.is_last_on_line(text, run.span.end)
    :block => true
    :boxed => lines.stands_alone(text, run.span)
  }
}

// Such a run is left alone, so that a `///` or a `/**` keeps its meaning. A box is always
// redrawn, which lines up its edge after an edit. A block that shares its line isn't a box, and
// rewriting it could move a line ending out of it and into the code.
fn has_style(syntax: Syntax, text: Str, run: Run, style: Style) -> Bool {
  proved require run.is_in(syntax, text)

  if not boxes.find(syntax, text, run.comments).is_empty() { return false }
  match style {
    :line => run.comments.all(each => each.kind == :line)
    :block => run.comments.all(each => {
      body = each.body(text)
      top = body[..lines.end_of(body, 0)]
      is_ruled = lines.has_break(body) and borders.is_rule(top.trim())
      each.kind is :block(_) and not (is_ruled and lines.stands_alone(text, each.span))
    })
    :boxed => false
  }
}

// The backslash at this offset would switch code off or on.
pub data InTheWay { at: Int }

// The runs that have no backslash in the way of their conversion. There has to be one.
pub fn clear_of_backslashes(
  syntax: Syntax,
  style: Style,
  text: Str,
  found: Tokens,
  all: [Run],
) -> List<Run> fails InTheWay {
  proved require tokens.are_in(syntax, text, found.all)
  proved require runs.are_in_order(all), every each in all { each.is_in(syntax, text) }

  claim if succeeds {
    runs.are_in_order(result) and every each in result { all.has(each) }
  }

  claim if fails backslash { text.get(backslash.at) == '\\' }

  // A preference for tight markers mustn't change which runs are passed over.
  untight = syntax.without_tight_markers()
  continued = backslashes.read(syntax, text)
  clear = all.filter(each => backslash_in_way(untight, style, text, each, found, continued) is none)
  if clear.is_empty()
      and all.first() is some(first)
      and backslash_in_way(untight, style, text, first, found, continued) is some(at) {
    fail InTheWay { at }
  }

  clear
}

// The backslash that would switch code off or on, if this run alone were converted.
fn backslash_in_way(
  syntax: Syntax,
  style: Style,
  text: Str,
  run: Run,
  found: Tokens,
  continued: Continued,
) -> Int? {
  proved require run.is_in(syntax, text),
    tokens.are_in(syntax, text, found.all),
    continued.fits(text)

  claim if result is some(at) { text.get(at) == '\\' }

  if has_style(syntax, text, run, style) { return none }
  changes = switching.switch_on(syntax, text, run.comments)
  said = splices.apply_within(text, splices.extent(run.span, changes), changes)
  if lines.is_blank(said) { return none }

  // An earlier backslash has taken in an opener, so a compiler reads this run differently.
  if not continued.agrees_on(text, run.span) { return continued.last_before(run.span.end) }

  // It would do the same to a new block of several lines.
  is_tall = styles.uses_block(syntax, style) and (style == :boxed or lines.has_break(said))
  if is_tall and continued.takes_in(run.span.start) { return continued.last_before(run.span.start) }

  // A run that changes style is last on its line. If it ends in CR, that would join an LF.
  end = lines.end_of(text, run.span.end)
  words = if text[run.span.end..].starts_with("\n") { said.trim_suffix("\r") } else { said[..] }
  will_continue = style == :line and lines.final_backslash(words, words.size) is not none
  if will_continue == continued.takes_in(end) or backslashes.can_take_next(found, text, end) {
    return none
  }

  last = run.comments[run.comments.size - 1]
  closer_size = if last.kind is :block(index) { syntax.blocks[index].close.size } else { 0 }
  text.bytes[..last.span.end - closer_size].find_last('\\')
}

// The conversion would change the code around the comments.
pub data ChangesCode {}

pub fn convert(syntax: Syntax, style: Style, text: Str, selection: Selection, chosen: [Run]) -> Edit
    fails ChangesCode {
  proved require styles.is_declared(syntax, style), selection.fits(text)
  proved require runs.are_in_order(chosen), every each in chosen { each.is_in(syntax, text) }

  claim if succeeds {
    result.selection.fits(result.text) and code.is_same(syntax, text, result.text)
  }

  // Each run's spaces are judged by themselves, unless they'd come off all the runs together.
  is_all_padded = syntax.tight_markers
    and Padding.of(syntax, text, unboxed_in(syntax, style, text, chosen)).elsewhere
  preferred = if is_all_padded { syntax.without_tight_markers() } else { syntax }

  padding.with_fallback(preferred, tried => {
    restyled = strip_and_rewrite(tried, style, text, selection, chosen)
    if not code.is_same(syntax, text, restyled.text) { fail ChangesCode {} }
    restyled
  })
}

// The comments that are to be converted, and are in no box.
fn unboxed_in(syntax: Syntax, style: Style, text: Str, chosen: [Run]) -> List<Token> {
  proved require every each in chosen { each.is_in(syntax, text) }

  claim every comment in result { comment.fits(text) }

  var unboxed = List<Token>()
  for run in chosen {
    if has_style(syntax, text, run, style) { continue }
    unboxed.append(boxes.unboxed(run.comments, boxes.find(syntax, text, run.comments)))
  }

  unboxed
}

fn strip_and_rewrite(
  syntax: Syntax,
  style: Style,
  text: Str,
  selection: Selection,
  chosen: [Run],
) -> Edit {
  proved require styles.is_declared(syntax, style), selection.fits(text)
  proved require runs.are_in_order(chosen), every each in chosen { each.is_in(syntax, text) }

  claim result.selection.fits(result.text)

  stripped = strip(syntax, style, text, chosen)
  if stripped.bare.is_empty() { return Edit { text, selection } }

  Stripped { removals, bare, span } = stripped
  plain = selections.change(text, selection, span, removals)
  proof rest_is_kept(text, stripped)
  plain_span = Span { ..span, end: bare[bare.size - 1].span.end }
  additions = rewrite_all(syntax, style, plain.text, bare)
  selections.change(plain.text, plain.selection, plain_span, additions)
}

// What a run says, as a span of the text that the removals leave.
data Bare { span: Span, stands_alone: Bool }

// Some uncommented runs, and the span of the original text from the first to the last.
data Stripped { removals: List<Splice>, bare: List<Bare>, span: Span }

fn strip(syntax: Syntax, style: Style, text: Str, chosen: [Run]) -> Stripped {
  proved require runs.are_in_order(chosen), every each in chosen { each.is_in(syntax, text) }

  claim result.fits(text)

  untight = syntax.without_tight_markers()
  var stripped = Stripped { removals: [], bare: [], span: Span { start: 0, end: 0 } }
  for i, run in chosen {
    invariant every later in i..chosen.size { stripped.span.end <= chosen[later].span.start }

    if has_style(syntax, text, run, style) { continue }

    // A comment that shares its line has no indentation to keep.
    changes = if lines.stands_alone(text, run.span) {
      switching.switch_on(syntax, text, run.comments)
    } else {
      switching.switch_on(untight, text, run.comments)
    }

    stripped.add(text, run.span, changes)
  }

  stripped
}

// Adds the next run, unless it says nothing.
fn Stripped.add(edit self, text: Str, run: Span, take changes: List<Splice>) {
  proved require @fits(text), @span.end <= run.start < run.end, run.fits(text)
  proved require lines.has_ink_at(text, run.start), tokens.can_end_comment(text, run.end)
  proved require splices.are_within(
    text,
    Span { ..run, start: lines.spaces_start(text, run.start) },
    changes,
  )

  claim @fits(text)

  span = splices.extent(run, changes)
  said = splices.apply_within(text, span, changes)
  if lines.is_blank(said) { return }

  stands_alone = lines.stands_alone(text, run)

  start = @plain_end() + (span.start - @span.end)
  end = Size.of(start + said.size) else panic("an uncommented text fits in memory")
  next = Bare { span: Span { start, end }, stands_alone }
  proof one_more_is_stripped(text, self, span, changes, said, next)
  if @bare.is_empty() { @span.start = span.start }
  @span.end = span.end
  @bare.push(next)
  @removals.append(changes)
}

fn Stripped.plain_end(self) -> Int { @bare.last()?.span.end else 0 }

fn rewrite_all(syntax: Syntax, style: Style, text: Str, bare: [Bare]) -> List<Splice> {
  proved require styles.is_declared(syntax, style), are_parted(text, bare)

  claim splices.are_within(text, spans.all_of(text), result)

  spec var previous = Span { start: 0, end: 0 }
  var additions = List<Splice>()
  for i, said in bare {
    invariant i == 0 or bare[i - 1].has_passage(text, previous)
    invariant every splice in additions { i > 0 and splice.span.end <= previous.room(text).end }

    passage = said.passage(text)

    // A new comment may take in blank space around its passage, but never its neighbor's.
    prove if i > 0 { previous.room(text).end <= passage.room(text).start }

    additions.append(rewrite(syntax, style, text, passage))
    spec previous = passage
  }

  additions
}

fn Bare.passage(self, text: Str) -> Span {
  proved require @span.fits(text), @span.has_ink(text)

  claim @has_passage(text, result)

  if @stands_alone { lines.around(text, @span) } else { @span.trimmed(text) }
}

fn rewrite(syntax: Syntax, style: Style, text: Str, passage: Span) -> List<Splice> {
  proved require styles.is_declared(syntax, style), passage.fits(text)

  claim splices.are_within(text, passage.room(text), result)

  if style != :line { return switching.switch_off(syntax, style, text, passage) }

  // Marking the empty lines keeps the comment in one run.
  marker = syntax.line_markers[0]
  if lines.indent_before(text, passage.start) is some(indent) {
    whole = Span { ..passage, start: passage.start - indent.size }
    return line_comments.write(marker, text, whole, marks_empty_lines: true)
  }

  // The first line has code before it, so it has no say in the column of the others.
  space = if tokens.would_merge(syntax, text[..passage.start], marker) { " " } else { "" }
  var changes: List<Splice> = [splices.insert(passage.start, "{space}{marker} ")]
  if lines.split(text, passage).get(1) is some(second) {
    below = Span { ..passage, start: second.start }
    changes.append(line_comments.write(marker, text, below, marks_empty_lines: true))
  }

  changes
}
