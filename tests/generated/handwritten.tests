// Code that a person or another editor commented out has to come back as it was, too.

import commenting { Block, Selection, Syntax }
import random { Rng }
import ../helpers { Language, hash, slashes, tight }
import ../model { boxes_among, is_border }
import ../samples { few_samples, pick, styles_of }

const statements: List<Text> = ["a", "if b:", "f(x, y)", "é = 1", "import *", "char **", "a*"]

const punctuation = `!"#$%&'()*+,-./:;<=>?@[\]^_{|}~`

// The first line isn't indented, so it shows whether the markers have a space after them.
fn random_code(edit rng: Rng) -> List<Text> {
  List.filled_by(1 + rng.below(4), i => {
    indent = if i == 0 { "" } else { pick(edit rng, ["", " ", "    ", "\t"]) }
    indent + pick(edit rng, statements)
  })
}

// Puts a border above and below some of the rows, and perhaps more between them.
fn with_borders(edit rng: Rng, rows: [Text], border: Str) -> List<Text> {
  top = rng.below(rows.size)
  bottom = top + rng.below(rows.size - top)
  var bordered = List<Text>()
  for i, row in rows {
    if i == top or rng.below(4) == 0 { bordered.push(border) }
    bordered.push(row)
    if i == bottom { bordered.push(border) }
  }

  bordered
}

// With no space after the markers, some borders make no box, and come back as code.
fn outside_borders(syntax: Syntax, bodies: [Text]) -> List<Text> {
  boxes = boxes_among(syntax, bodies)
  var code = List<Text>()
  for at, body in bodies {
    is_in_box = boxes.any(((top, bottom)) => top <= at <= bottom)
    if not (is_in_box and is_border(syntax, body)) { code.push(body) }
  }

  code
}

// The rows give the code when they're uncommented, either at once or after any restyling.
fn check_comes_back(edit rng: Rng, syntax: Syntax, rows: [Text], code: [Text]) {
  margin = pick(edit rng, ["", "  ", "\t"])
  ending = pick(edit rng, ["\n", "\r\n"])
  text = rows.map(row => "{margin}{row}").join(ending)
  plain = code.map(line => "{margin}{line}").join(ending)
  all = Selection { anchor: 0, head: text.size }
  expect commenting.uncomment(syntax, text, all).text == plain
  for style in styles_of(syntax) {
    restyled = commenting.restyle(syntax, text, all, style)
    expect commenting.uncomment(syntax, restyled.text, restyled.selection).text == plain
  }
}

test "code comes back from line comments, whatever borders are among them" (seed: u64) {
  syntax = each(Language.all).syntax()
  marker = syntax.line_markers.first() else return
  var rng = random.new(seed)
  for _ in 0..few_samples {
    var code = random_code(edit rng)
    space = pick(edit rng, ["", " "])

    // A marker that's a word can't do without its space.
    if space.is_empty() and marker[0].is_letter() { continue }
    var rows = code.map(line => "{marker}{space}{line}")
    if rng.below(3) > 0 {
      rows = with_borders(edit rng, rows, marker + pick(edit rng, ["-", "=", "#"]).repeat(8))
      if space.is_empty() {
        code = outside_borders(syntax, rows.map(row => row[marker.size..]))
      }
    } else if syntax.blocks.first() is some(block) {
      at = 1 + rng.below(rows.size)
      rows.insert(at, "{block.open} c {block.close}")
      code.insert(at, "c")
    }

    check_comes_back(edit rng, syntax, rows, code)
  }
}

// Code with lines that are all marks: the ends of its own blocks, and rules such as YAML's `---`.
// An unindented line follows each rule, or README.md says that it can't be told from a border.
fn random_ruled_code(edit rng: Rng, syntax: Syntax) -> List<Text> {
  var code = random_code(edit rng)
  for _ in 0..=rng.below(4) {
    rule = pick(edit rng, ["-", "=", "*", "#", "/"]).repeat(rng.below(6))
    if rng.below(2) == 0 and rng.choice(syntax.blocks) is some(block) {
      inside = random_code(edit rng).map(line => " {line}")
      code.append([block.open + rule] + inside + [rule + block.close])
    } else {
      code.append(["{rule}---"] + random_code(edit rng))
    }
  }

  code
}

test "no line is lost from code that has no space after its markers" (seed: u64) {
  plain = each(
    hash(),
    slashes(),
    Syntax.new(["//"], slashes().blocks + [Block { open: "/+", close: "+/", nests: true }]),
    Syntax.new([";"], [Block { open: "#|", close: "|#", nests: true }]),
  )

  var rng = random.new(seed)
  for syntax in [plain, tight(plain)] {
    code = random_ruled_code(edit rng, syntax)
    check_comes_back(edit rng, syntax, code.map(line => syntax.line_markers[0] + line), code)
  }
}

// Each line may end in what a box's edge is made of. A tight comment is indented, since one with no
// space after its marker has the boxes keep theirs.
test "boxes and line comments that touch come back as they would apart" (seed: u64) {
  marker = each("!", "#", "%", "REM", "//")
  is_tight = each(false, true)
  syntax = Syntax.new([marker], tight_markers: is_tight)
  var rng = random.new(seed), rows = List<Text>(), code = List<Text>()
  for _ in 0..=rng.below(5) {
    end = pick(edit rng, ["", " *", " |", " {marker}"])
    passage = random_code(edit rng).map(line => line + end)
    if rng.below(2) == 0 {
      text = passage.join("\n")
      box = commenting.comment(syntax, text, Selection { anchor: 0, head: text.size }, :boxed).text
      rows.append(box.lines().map(line => "{line}"))
      code.append(passage)
    } else {
      rows.append(passage.map(line => "{marker}{if is_tight { "  " } else { " " }}{line}"))
      code.append(passage.map(line => if is_tight { "  {line}" } else { line }))
    }
  }

  check_comes_back(edit rng, syntax, rows, code)
}

// A mark that's in a comment's own markers could be its edge, or its end.
fn random_operator(edit rng: Rng, syntax: Syntax) -> Char {
  marks = syntax.line_markers + syntax.blocks.map(block => block.open + block.close)
  operators = punctuation.char_list().filter(each => not marks.join("").contains("{each}"))
  operators[rng.below(operators.size)]
}

test "an operator that ends every line comes back from between plain dividers" (seed: u64) {
  syntax = each(Language.all).syntax()
  var rng = random.new(seed)
  for _ in 0..few_samples {
    operator = random_operator(edit rng, syntax)
    code = random_code(edit rng).map(line => "{line} {operator}")
    rule = pick(edit rng, ["-", "=", "#", "~"]).repeat(8)
    for marker in syntax.line_markers {
      rows = code.map(line => "{marker} {line}")
      check_comes_back(edit rng, syntax, with_borders(edit rng, rows, marker + rule), code)
    }

    for block in syntax.blocks {
      rows = code.map(line => "{block.open} {line} {block.close}")
      border = block.open + rule + block.close
      check_comes_back(edit rng, syntax, with_borders(edit rng, rows, border), code)
    }
  }
}

test "code comes back from a block that isn't drawn in stars" (seed: u64) {
  syntax = each(Language.all).syntax()
  block = syntax.blocks.first() else return
  var rng = random.new(seed)
  for _ in 0..few_samples {
    code = random_code(edit rng)
    rule = pick(edit rng, ["-----", "====="])
    ruled = [block.open + rule] + code.map(line => " * {line}") + [" *{rule}{block.close}"]
    check_comes_back(edit rng, syntax, ruled, code)

    left = pick(edit rng, ["", " "])
    right = pick(edit rng, ["", " "])
    check_comes_back(
      edit rng,
      syntax,
      ["{block.open}{left}{code[0]}{right}{block.close}"],
      code[..1],
    )
  }
}

test "code comes back from a block on each line, whatever borders are among them" (seed: u64) {
  syntax = each(Language.all).syntax()
  block = syntax.blocks.first() else return
  var rng = random.new(seed)
  for _ in 0..few_samples {
    code = random_code(edit rng)
    border = block.open + pick(edit rng, ["*", "=", "#"]).repeat(8) + block.close
    rows = code.map(line => "{block.open} {line} {block.close}")
    check_comes_back(edit rng, syntax, with_borders(edit rng, rows, border), code)

    filled_out = code.map(line => "{block.open} {line.pad_end(16)} {block.close}")
    check_comes_back(edit rng, syntax, [border] + filled_out + [border], code)
  }
}
