// Generated texts with letters and accents of any script, next to markers and in them.

import commenting { Block, Selection, Syntax }
import random { Rng }
import unicode
import ../samples { pick, random_selection, some_samples }

fn random_letter_or_accent(edit rng: Rng) -> Text {
  ranges = unicode.category_ranges(pick(edit rng, ["L", "L", "M"])) else panic("it's a category")
  character = Char.of(u32(ranges[2 * rng.below(ranges.size / 2)])) else panic("it's assigned")
  if character is 'A'..='z' { "é" } else { "{character}" }
}

// Every mark has the letter at one end or neither.
fn words_with(letter: Str, is_tight: Bool) -> Syntax {
  blocks: List<Block> = [
    Block { open: "if", close: "fi{letter}", nests: true },
    Block { open: "{letter}(", close: ")" },
  ]

  Syntax.new(["REM", "r{letter}", "#"], blocks, tight_markers: is_tight)
}

// The new text, or the kind of problem.
fn outcome(syntax: Syntax, text: Str, selection: Selection) -> Text {
  commenting.toggle(syntax, text, selection).text catch problem {
    if problem is :ambiguous { "ambiguous" } else { "refused" }
  }
}

test "any letter or accent does just what an ASCII letter would" (seed: u64) {
  is_tight = each(false, true)
  var rng = random.new(seed)
  letter = random_letter_or_accent(edit rng)
  (ascii, foreign) = (words_with("q", is_tight), words_with(letter, is_tight))
  parts: List<Text> = ["q", "q", "q", "REM", "r", "#", "if", "fi", "fiq", "(", ")", " ", " ", "\n"]
  for _ in 0..some_samples {
    text = List.filled_by(rng.below(10), _ => pick(edit rng, parts)).join("")
    Selection { anchor, head } = random_selection(edit rng, text)
    moved = Selection {
      anchor: text[..anchor].replace("q", letter).size,
      head: text[..head].replace("q", letter).size,
    }

    expect outcome(foreign, text.replace("q", letter), moved)
      == outcome(ascii, text, Selection { anchor, head }).replace("q", letter)
  }
}
