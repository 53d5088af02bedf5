// Writing a character as its code, such as U+007D, for a delimiter that's too short to break up.

import ./escaping { appears }

pub type Spelling { pub readonly character: Char, pub readonly code: List<Char> }
  claim @code.size >= 2 and every each in @code { is_in_codes(each) }
  claim every i, each in @code { (each == 'U') == (i == 0) }

pub fn is_in_codes(character: Char) -> Bool { character is 'U' | '+' | '0'..='9' | 'A'..='F' }

pub fn Spelling.of(character: Char) -> Spelling {
  claim result.character == character

  var code: List<Char> = ['U', '+']
  for place in reverse 0..6 {
    digits = Int(character) >> (4 * place)
    if place < 4 or digits > 0 { code.push(Char("0123456789ABCDEF"[digits % 16])) }
  }

  Spelling { character, code }
}

pub fn spell_out(spellings: [Spelling], text: [Char]) -> List<Char> {
  claim result == spelled(spellings, text)

  var coded = List<Char>()
  for at, character in text {
    invariant coded + spelled(spellings, text[at..]) == spelled(spellings, text)

    if spellings.find_where(each => each.character == character) is some(index) {
      coded.extend(spellings[index].code)
    } else {
      coded.push(character)
    }
  }

  coded
}

pub fn read_back(spellings: [Spelling], text: [Char]) -> List<Char> {
  claim result == unspelled(spellings, text)

  var plain = List<Char>(), rest = text
  while not rest.is_empty() {
    invariant plain + unspelled(spellings, rest) == unspelled(spellings, text)
    decreases rest.size

    if spellings.find_where(each => rest.first_items(each.code.size) == each.code) is some(index) {
      plain.push(spellings[index].character)
      rest = rest[spellings[index].code.size..]
    } else {
      plain.push(rest[0])
      rest = rest[1..]
    }
  }

  plain
}

// None of the characters is left in a text that's spelled out.
pub proof fn no_character_is_left(spellings: [Spelling], text: [Char], character: Char) {
  require not is_in_codes(character), any each in spellings { each.character == character }

  claim not spelled(spellings, text).has(character)

  if text.size > 0 { no_character_is_left(spellings, text[1..], character) }
}

// A text that had none of the codes reads back exactly.
pub proof fn reads_back(spellings: [Spelling], text: [Char]) {
  require are_distinct(spellings)
  require every each in spellings {
    every at in 0..text.size { not appears(text, each.code, at) }
  }

  claim unspelled(spellings, spelled(spellings, text)) == text

  if text.size == 0 { return }

  reads_back(spellings, text[1..])
  coded = spelled(spellings, text)
  if spellings.find_where(each => each.character == text[0]) is none {
    prove every each in spellings { not appears(coded, each.code, 0) } by {
      no_code_is_completed(spellings, text[1..], each.code[1..])
      prove not appears(text, each.code, 0)
    }
  }
}

// No code begins another, as U+1F60 begins U+1F600.
pub spec fn are_distinct(spellings: [Spelling]) -> Bool {
  every a in spellings {
    every b in spellings {
      if a.code.is_prefix_of(b.code) { a == b }
    }
  }
}

pub spec fn spelled(spellings: [Spelling], text: [Char]) -> [Char] {
  if text.size == 0 { return [] }
  rest = spelled(spellings, text[1..])
  index = spellings.find_where(each => each.character == text[0]) else return [text[0]] + rest
  spellings[index].code + rest
}

pub spec fn unspelled(spellings: [Spelling], text: [Char]) -> [Char] {
  decreases text.size

  if text.size == 0 { return [] }
  if spellings.find_where(each => appears(text, each.code, 0)) is some(index) {
    return [spellings[index].character] + unspelled(spellings, text[spellings[index].code.size..])
  }

  [text[0]] + unspelled(spellings, text[1..])
}

// Every code begins with U, so a new one can't supply the rest of one that began before it.
proof fn no_code_is_completed(spellings: [Spelling], text: [Char], rest: [Char]) {
  require not rest.has('U')

  claim if appears(spelled(spellings, text), rest, 0) { appears(text, rest, 0) }

  if text.size > 0 and rest.size > 0 { no_code_is_completed(spellings, text[1..], rest[1..]) }
}
