// Making a text safe to put in a block comment, and getting it back.

part proofs/protection

import ./escaping { Escaping, appears }
import ./nesting
import ./proofs/closing
import ./spelling { Spelling }
import ./syntaxes { Block }

// Returns a text that can't close the block or keep it open. Comments that nest properly in the
// block are harmless, and are left as they are.
pub fn protect(block: Block, text: Str) -> Text {
  proved require block.is_valid()

  claim if nests_properly(block, text) { result == text } else { has_no_hazard(block, result) }
  claim if closing.can_be_padded(block) { closing.is_balanced(block, result) }

  if nests_properly(block, text) { return text }

  // One character can't be broken up, so it's replaced by its code. Any such code that's already in
  // the text is broken up first, to tell the two apart.
  spellings = spellings_of(block)
  unlike_codes = codes_of(spellings, block.escape).add(text.char_list())
  coded = spelling.spell_out(spellings, unlike_codes)
  sequences = sequences_of(block)
  characters = sequences.add(coded)
  safe = text_of(characters)
  proof no_hazard_is_left(block, sequences, spellings, unlike_codes, safe)
  proof closing.plain_text_is_ignored(block, safe, 0, 1)
  safe
}

// Undoes protect. A text with a bare hazard in it was never protected, so it's left as it is.
pub fn unprotect(block: Block, text: Str) -> Text {
  if block.hazards().any(hazard => text.contains(hazard)) { return text }

  spellings = spellings_of(block)
  unlike_codes = spelling.read_back(spellings, sequences_of(block).remove(text.char_list()))
  text_of(codes_of(spellings, block.escape).remove(unlike_codes))
}

// Whatever a text holds, it comes back exactly. The condition only rules out a block that has two
// hazards of one character, where the code of one begins the code of the other.
pub proof fn unprotecting_undoes_protecting(block: Block, text: Str) {
  require block.is_valid()

  claim if spelling.are_distinct(spellings_of(block)) {
    unprotect(block, protect(block, text)) == text
  }

  if spellings_of(block) returns spellings
      and sequences_of(block) returns sequences
      and codes_of(spellings, block.escape) returns codes
      and spelling.are_distinct(spellings) {
    each_step_is_undone(codes, spellings, sequences, text.chars.remaining())
    if unprotect(block, protect(block, text)) returns restored { utf8_back(restored, text) }
  }
}

pub spec fn has_no_hazard(block: Block, text: [u8]) -> Bool {
  every hazard in block.hazard_list() { not text.contains(hazard) }
}

fn nests_properly(block: Block, text: Str) -> Bool {
  proved require block.is_valid()

  claim if result and closing.can_be_padded(block) { closing.is_balanced(block, text) } by {
    closing.closed_text_is_balanced(block, text)
  }

  if not block.nests or not text.contains(block.open) { return false }
  if block.forbidden.any(sequence => text.contains(sequence)) { return false }

  closed = "{text} {block.close}"
  nesting.block_end(block, closed, 0) == closed.size
}

fn sequences_of(block: Block) -> Escaping {
  claim result.escape == block.escape
  claim breaks_up_long_hazards(block, result)

  hazards = block.hazards().map(hazard => hazard.char_list())
  Escaping { sequences: hazards.filter(hazard => hazard.size > 1), escape: block.escape }
}

fn spellings_of(block: Block) -> List<Spelling> {
  claim spells_short_hazards(block, result)

  block.hazards()
    .filter_map(hazard => if hazard.char_list() is [only] { Spelling.of(only) } else { none })
}

fn codes_of(spellings: [Spelling], escape: Char) -> Escaping {
  Escaping { sequences: spellings.map(each => each.code), escape }
}

fn text_of(characters: [Char]) -> Text {
  claim result.chars.remaining() == characters

  Text.from_chars(characters)
}
