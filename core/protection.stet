// Making a text safe to put in a block comment, and getting it back.

import ./escaping { Escaping }
import ./syntaxes { Block }
import ./nesting

// Returns a text that can't close the block or keep it open. Comments that nest properly in the
// block are harmless, and are left as they are.
pub fn protect(block: Block, text: Str) -> Text {
  if nests_properly(block, text) { return text }

  // One character can't be broken up, so it's replaced by its code. Any such code that's already in
  // the text is broken up first, to tell the two apart.
  var safe = escape(codes_of(block), block.escape, text)
  for single in singles_of(block) { safe = safe.replace("{single}", code_of(single)) }
  escape(sequences_of(block), block.escape, safe)
}

// Undoes protect. A text with a bare hazard in it was never protected, so it's left as it is.
pub fn unprotect(block: Block, text: Str) -> Text {
  if block.hazards().any(hazard => text.contains(hazard)) { return text }

  var plain = unescape(sequences_of(block), block.escape, text)
  for single in singles_of(block) { plain = plain.replace(code_of(single), "{single}") }
  unescape(codes_of(block), block.escape, plain)
}

fn nests_properly(block: Block, text: Str) -> Bool {
  if not block.nests or not text.contains(block.open) { return false }
  if block.forbidden.any(sequence => text.contains(sequence)) { return false }

  closed = "{text} {block.close}"
  nesting.block_end(block, closed, 0) == closed.size
}

fn sequences_of(block: Block) -> List<Text> {
  block.hazards().filter(hazard => hazard.char_count() > 1)
}

fn singles_of(block: Block) -> List<Char> {
  block.hazards().filter_map(hazard => if hazard.char_list() is [only] { only } else { none })
}

fn codes_of(block: Block) -> List<Text> { singles_of(block).map(code_of) }

fn code_of(character: Char) -> Text { "U+{Int(character).hex(4).upper_ascii()}" }

fn escape(sequences: [Text], mark: Char, text: Str) -> Text {
  Text.from_chars(escaping_of(sequences, mark).add(text.char_list()))
}

fn unescape(sequences: [Text], mark: Char, text: Str) -> Text {
  Text.from_chars(escaping_of(sequences, mark).remove(text.char_list()))
}

fn escaping_of(sequences: [Text], mark: Char) -> Escaping {
  Escaping { sequences: sequences.map(sequence => sequence.char_list()), escape: mark }
}
