// Making a text safe to put in a block comment, and getting it back.

import ./escaping { Escaping }
import ./nesting
import ./spelling { Spelling }
import ./syntaxes { Block }

// Returns a text that can't close the block or keep it open. Comments that nest properly in the
// block are harmless, and are left as they are.
pub fn protect(block: Block, text: Str) -> Text {
  if nests_properly(block, text) { return text }

  // One character can't be broken up, so it's replaced by its code. Any such code that's already in
  // the text is broken up first, to tell the two apart.
  spellings = spellings_of(block)
  unlike_codes = codes_of(spellings, block.escape).add(text.char_list())
  Text.from_chars(sequences_of(block).add(spelling.spell_out(spellings, unlike_codes)))
}

// Undoes protect. A text with a bare hazard in it was never protected, so it's left as it is.
pub fn unprotect(block: Block, text: Str) -> Text {
  if block.hazards().any(hazard => text.contains(hazard)) { return text }

  spellings = spellings_of(block)
  unlike_codes = spelling.read_back(spellings, sequences_of(block).remove(text.char_list()))
  Text.from_chars(codes_of(spellings, block.escape).remove(unlike_codes))
}

fn nests_properly(block: Block, text: Str) -> Bool {
  if not block.nests or not text.contains(block.open) { return false }
  if block.forbidden.any(sequence => text.contains(sequence)) { return false }

  closed = "{text} {block.close}"
  nesting.block_end(block, closed, 0) == closed.size
}

fn sequences_of(block: Block) -> Escaping {
  hazards = block.hazards().map(hazard => hazard.char_list())
  Escaping { sequences: hazards.filter(hazard => hazard.size > 1), escape: block.escape }
}

fn spellings_of(block: Block) -> List<Spelling> {
  block.hazards()
    .filter_map(hazard => if hazard.char_list() is [only] { Spelling.of(only) } else { none })
}

fn codes_of(spellings: [Spelling], escape: Char) -> Escaping {
  Escaping { sequences: spellings.map(each => each.code), escape }
}
