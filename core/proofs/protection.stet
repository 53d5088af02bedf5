part of protection

spec fn breaks_up_long_hazards(block: Block, sequences: Escaping) -> Bool {
  every hazard in block.hazard_list() {
    hazard.chars.remaining().size <= 1 or sequences.sequences.has(hazard.chars.remaining())
  }
}

spec fn spells_short_hazards(block: Block, spellings: [Spelling]) -> Bool {
  every hazard in block.hazard_list() {
    characters = hazard.chars.remaining()
    characters.size != 1 or any each in spellings { each.character == characters[0] }
  }
}

proof fn no_hazard_is_left(
  block: Block,
  sequences: Escaping,
  spellings: [Spelling],
  text: [Char],
  safe: Str,
) {
  require block.can_be_protected(), sequences.escape == block.escape
  require breaks_up_long_hazards(block, sequences), spells_short_hazards(block, spellings)
  require safe.chars.remaining() == sequences.added(spelling.spelled(spellings, text))

  claim has_no_hazard(block, safe)

  prove every hazard in block.hazard_list() { not safe.contains(hazard) } by {
    prove hazard.size > 0
    prove hazard.chars.remaining().size > 0
    hazard_is_gone(sequences, spellings, text, hazard.chars.remaining())
    match_is_of_characters(safe, hazard)
  }
}

proof fn hazard_is_gone(
  sequences: Escaping,
  spellings: [Spelling],
  text: [Char],
  hazard: List<Char>,
) {
  require hazard.size > 0, not hazard.has(sequences.escape)
  require if hazard.size > 1 {
    sequences.sequences.has(hazard)
  } else {
    not spelling.is_in_codes(hazard[0]) and any each in spellings { each.character == hazard[0] }
  }

  spec coded = spelling.spelled(spellings, text)
  spec safe = sequences.added(coded)

  claim every at in 0..safe.size { not appears(safe, hazard, at) }

  if hazard.size > 1 {
    prove every at in 0..safe.size { not appears(safe, hazard, at) } by {
      escaping.never_appears(sequences, coded, hazard, at)
    }
  } else {
    // Its code took its place, and escaping can't bring it back.
    spelling.no_character_is_left(spellings, text, hazard[0])
    only_escapes_are_added(sequences, coded, hazard[0])
  }
}

proof fn only_escapes_are_added(sequences: Escaping, text: [Char], character: Char) {
  require character != sequences.escape, not text.has(character)

  claim not sequences.added(text).has(character)

  if text.size > 0 { only_escapes_are_added(sequences, text[1..], character) }
}

// If one text's bytes are in another's, so are its characters.
proof fn match_is_of_characters(text: Str, part: Str) {
  require part.size > 0

  spec characters = text.chars.remaining()

  claim if text.contains(part) {
    any at in 0..characters.size { appears(characters, part.chars.remaining(), at) }
  }

  at = text.bytes.find_bytes(part) else return
  utf8_match(text, part, at)
  utf8_chars_cut(text, at)
  utf8_chars_cut(text.bytes[at..], part.size)
  before = utf8_chars(text.bytes[..at])
  after = utf8_chars(text.bytes[at..][part.size..])
  characters_are_code_points(text)
  code_points_match(text.chars.remaining(), part.chars.remaining(), before, after)
}

proof fn characters_are_code_points(text: Str) {
  claim text.chars.remaining().map(c => Int(u32(c))) == utf8_chars(text)
}

proof fn code_points_match(text: [Char], part: [Char], before: [Int], after: [Int]) {
  require text.map(c => Int(u32(c))) == before + part.map(c => Int(u32(c))) + after

  claim appears(text, part, before.size)
}

proof fn each_step_is_undone(
  codes: Escaping,
  spellings: [Spelling],
  sequences: Escaping,
  text: [Char],
) {
  require spelling.are_distinct(spellings), not spelling.is_in_codes(codes.escape)
  require every each in spellings { codes.sequences.has(each.code) }

  spec unlike_codes = codes.added(text)
  spec coded = spelling.spelled(spellings, unlike_codes)

  claim sequences.removed(sequences.added(coded)) == coded
  claim spelling.unspelled(spellings, coded) == unlike_codes
  claim codes.removed(unlike_codes) == text

  prove every each in spellings {
    every at in 0..unlike_codes.size { not appears(unlike_codes, each.code, at) }
  } by {
    escaping.never_appears(codes, text, each.code, at)
  }

  escaping.round_trip(sequences, coded)
  spelling.reads_back(spellings, unlike_codes)
}
