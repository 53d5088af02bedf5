// A marker or a delimiter that's a word has to be a whole one, so REMOVE doesn't begin a REM
// comment, and `\fill` doesn't close a block that `\fi` would.

import unicode
import ./proofs/reading { splits_word }

// Whether the byte at an offset is part of a word.
pub fn has_word_at(text: [u8], at: Int) -> Bool {
  claim result == reading.is_in_word(text, at)

  byte = text.get(at) else return false
  if byte < 128 { return is_ascii_word(byte) }
  for back in 0..4 {
    if character_size(text, at - back) > back { return true }
  }

  false
}

pub fn is_inside_word(text: [u8], at: Int) -> Bool {
  claim result == splits_word(text, at)

  at > 0 and has_word_at(text, at - 1) and has_word_at(text, at)
}

// The size of the word that a text starts with, or 1 if it starts with any other byte.
pub fn first_size(text: [u8]) -> Int {
  claim result == step(text)

  var size = 0
  loop {
    invariant 0 <= size <= text.size
    invariant every at in 0..size { reading.is_in_word(text, at) }
    invariant size == 0
      or reading.word_character_size(text, size - 1) == 1
      or reading.word_character_size(text, size - 2) == 2
      or reading.word_character_size(text, size - 3) == 3
      or reading.word_character_size(text, size - 4) == 4
    decreases text.size - size

    next = character_size(text, size)
    if next == 0 { return max(size, 1) }
    size += next
  }
}

// The size of the character that starts at an offset, or 0 unless it's one that words are made of.
fn character_size(text: [u8], at: Int) -> Int {
  claim result == reading.word_character_size(text, at)

  byte = text.get(at) else return 0
  if byte < 128 {
    return if is_ascii_word(byte) { 1 } else { 0 }
  }

  (character, size) = text.decode_char(at) else return 0
  prove u32(character) == utf8_point(text, at)
  if unicode.category(character).label[0] is 'L' | 'M' | 'N' { size } else { 0 }
}

fn is_ascii_word(byte: u8) -> Bool { byte.is_letter() or byte.is_digit() or byte == '_' }

pub spec fn step(text: [u8]) -> Int {
  opaque

  claim 1 <= result <= max(text.size, 1) and not splits_word(text, result)
  claim every at in 1..result { splits_word(text, at) }

  word_end(text, 1)
}

spec fn word_end(text: [u8], at: Int) -> Int {
  decreases text.size - at

  claim at <= result <= max(text.size, at) and not splits_word(text, result)
  claim every inside in at..result { splits_word(text, inside) }

  if splits_word(text, at) { word_end(text, at + 1) } else { at }
}
