// A marker or a delimiter that's a word has to be a whole one, so REMOVE doesn't begin a REM
// comment, and `\fill` doesn't close a block that `\fi` would.

import ./reading { splits_word }

pub fn is_word_byte(byte: u8) -> Bool { byte.is_letter() or byte.is_digit() or byte == '_' }

pub fn is_inside_word(text: [u8], at: Int) -> Bool {
  claim result == splits_word(text, at)

  0 < at < text.size and is_word_byte(text[at - 1]) and is_word_byte(text[at])
}

// The size of the word that a text starts with, or 1 if it starts with any other byte.
pub fn first_size(text: [u8]) -> Int {
  claim result == step(text)

  var size = 1
  while is_inside_word(text, size) {
    decreases text.size - size

    size += 1
  }

  size
}

pub spec fn step(text: [u8]) -> Int {
  opaque

  decreases text.size

  claim 1 <= result <= max(text.size, 1) and not splits_word(text, result)
  claim every at in 1..result { splits_word(text, at) }

  if splits_word(text, 1) { 1 + step(text[1..]) } else { 1 }
}
