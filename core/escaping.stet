// Breaking up sequences, such as `*/`, in a way that can be undone.
//
// An escape goes after the first character of each sequence. One that's already broken up gets
// another, so `*/` becomes `*\/` and `*\/` becomes `*\\/`, and no two texts end up the same. As
// escapes are skipped when matching, this also works for sequences that overlap, as in `""""`.

pub data Escaping { sequences: List<List<Char>>, escape: Char }

pub fn Escaping.add(self, text: [Char]) -> List<Char> {
  claim result == @added(text)

  var escaped = List<Char>()
  for at in 0..text.size {
    invariant escaped + @added(text[at..]) == @added(text)

    escaped.push(text[at])
    if @is_at_sequence(text[at..]) { escaped.push(@escape) }
  }

  escaped
}

pub fn Escaping.remove(self, text: [Char]) -> List<Char> {
  claim result == @removed(text)

  var plain = List<Char>(), rest = text
  while not rest.is_empty() {
    decreases rest.size

    plain.push(rest[0])
    rest =
      rest[if rest.size > 1 and rest[1] == @escape and @is_at_sequence(rest) { 2 } else { 1 }..]
  }

  plain
}

fn Escaping.is_at_sequence(self, text: [Char]) -> Bool {
  claim result == @begins_sequence(text)

  not text.is_empty()
    and text[0] != @escape
    and @sequences.any(sequence => starts_with_skipping(text, sequence, @escape))
}

fn starts_with_skipping(text: [Char], sequence: [Char], escape: Char) -> Bool {
  claim result == spells(text, sequence, escape)

  var rest = sequence
  for character in text {
    if rest.is_empty() { return true }
    if character == escape { continue }
    if character != rest[0] { return false }
    rest = rest[1..]
  }

  rest.is_empty()
}

pub spec fn appears(text: [Char], sequence: [Char], at: Int) -> Bool {
  0 <= at and at + sequence.size <= text.size and text[at..at + sequence.size] == sequence
}

// Whether the text starts with the sequence, if its escapes are ignored.
spec fn spells(text: [Char], sequence: [Char], escape: Char) -> Bool {
  if sequence.size == 0 { return true }
  if text.size == 0 { return false }
  if text[0] == escape { return spells(text[1..], sequence, escape) }
  text[0] == sequence[0] and spells(text[1..], sequence[1..], escape)
}

spec fn Escaping.begins_sequence(self, text: [Char]) -> Bool {
  text.size > 0
    and text[0] != @escape
    and any sequence in @sequences { spells(text, sequence, @escape) }
}

pub spec fn Escaping.added(self, text: [Char]) -> [Char] {
  if text.size == 0 { return [] }
  if @begins_sequence(text) { return [text[0], @escape] + @added(text[1..]) }
  [text[0]] + @added(text[1..])
}

pub spec fn Escaping.removed(self, text: [Char]) -> [Char] {
  if text.size == 0 { return [] }
  is_escaped = text.size > 1 and text[1] == @escape and @begins_sequence(text)
  [text[0]] + @removed(text[if is_escaped { 2 } else { 1 }..])
}

proof fn spelling_is_kept(escaping: Escaping, text: [Char], sequence: [Char]) {
  claim spells(escaping.added(text), sequence, escaping.escape)
    == spells(text, sequence, escaping.escape)

  if text.size > 0 and sequence.size > 0 {
    spelling_is_kept(escaping, text[1..], sequence)
    spelling_is_kept(escaping, text[1..], sequence[1..])
  }
}

proof fn beginning_is_kept(escaping: Escaping, text: [Char]) {
  claim escaping.begins_sequence(escaping.added(text)) == escaping.begins_sequence(text)

  prove every sequence in escaping.sequences {
    spells(escaping.added(text), sequence, escaping.escape)
      == spells(text, sequence, escaping.escape)
  } by {
    spelling_is_kept(escaping, text, sequence)
  }
}

// Whatever the text and the sequences are, removing the escapes gives the text back.
pub proof fn round_trip(escaping: Escaping, text: [Char]) {
  claim escaping.removed(escaping.added(text)) == text

  if text.size > 0 {
    beginning_is_kept(escaping, text)
    round_trip(escaping, text[1..])
  }
}

proof fn appearing_is_spelling(text: [Char], sequence: [Char], escape: Char) {
  require appears(text, sequence, 0), not sequence.has(escape)

  claim spells(text, sequence, escape)

  if sequence.size > 0 { appearing_is_spelling(text[1..], sequence[1..], escape) }
}

// No sequence of two or more characters is left anywhere in an escaped text.
pub proof fn never_appears(escaping: Escaping, text: [Char], sequence: List<Char>, at: Int) {
  require escaping.sequences.has(sequence), sequence.size >= 2, not sequence.has(escaping.escape)

  claim not appears(escaping.added(text), sequence, at)

  if text.size > 0 {
    if appears(escaping.added(text), sequence, 0) {
      appearing_is_spelling(escaping.added(text), sequence, escaping.escape)
      beginning_is_kept(escaping, text)
    }

    never_appears(
      escaping,
      text[1..],
      sequence,
      at - if escaping.begins_sequence(text) { 2 } else { 1 },
    )
  }
}
