part of tokens

spec fn is_declared(syntax: Syntax, mark: Text, kind: Kind) -> Bool {
  syntaxes.is_mark(mark) and match kind {
    :line => syntax.line_markers.has(mark)
    :block(index) => syntax.blocks.get(index) is some(block) and block.open == mark
    :string(index) => syntax.quotes.get(index) is some(quote) and quote.mark == mark
  }
}

spec fn are_openers_of(syntax: Syntax, openers: [Opener]) -> Bool {
  (every opener in openers { is_declared(syntax, opener.mark, opener.kind) })
    and (every marker in syntax.line_markers { has_mark(openers, marker) })
    and (every block in syntax.blocks { has_mark(openers, block.open) })
    and (every quote in syntax.quotes { has_mark(openers, quote.mark) })
    and every j in 0..openers.size {
      every i in 0..j { openers[i].mark.size >= openers[j].mark.size }
    }
}

spec fn has_mark(openers: [Opener], mark: [u8]) -> Bool {
  any opener in openers { opener.mark == mark }
}

spec fn is_whole_at(text: [u8], mark: [u8], at: Int) -> Bool {
  appears_at(text, mark, at)
    and not reading.splits_word(text, at)
    and not reading.splits_word(text, at + mark.size)
}

spec fn strength_of(syntax: Syntax, text: [u8], opener: Opener, at: Int) -> Int {
  if is_whole_at(text, opener.mark, at) {
    reading.strength(syntax, text, at, opener.mark.size)
  } else {
    0
  }
}

// The leader is the first of the strongest openers, or none if no opener is there.
spec fn is_ahead(
  syntax: Syntax,
  text: [u8],
  openers: [Opener],
  at: Int,
  leader: Int?,
  lead: Int,
) -> Bool {
  (every opener in openers { strength_of(syntax, text, opener, at) <= lead })
    and if leader is some(index) {
      0 <= index < openers.size
        and 0 < lead == strength_of(syntax, text, openers[index], at)
        and every earlier in 0..index { strength_of(syntax, text, openers[earlier], at) < lead }
    } else {
      lead == 0
    }
}

spec fn wins_at(syntax: Syntax, text: [u8], opener: Opener, at: Int) -> Bool {
  reading.opener_size(syntax, text, at) == opener.mark.size
    and reading.kind_at(syntax, text, at) == opener.kind
}

proof fn opener_is_listed(syntax: Syntax, text: [u8], openers: [Opener], at: Int) {
  require are_openers_of(syntax, openers)

  spec size = reading.opener_size(syntax, text, at)

  claim size == 0 or any opener in openers {
    opener.mark.size == size and is_whole_at(text, opener.mark, at)
  }
}

proof fn leader_wins(
  syntax: Syntax,
  text: [u8],
  openers: [Opener],
  at: Int,
  leader: Int?,
  lead: Int,
) {
  require is_ahead(syntax, text, openers, at, leader, lead)

  claim if are_openers_of(syntax, openers) {
    if leader is some(index) {
      wins_at(syntax, text, openers[index], at)
    } else {
      reading.opener_size(syntax, text, at) == 0
    }
  }

  if not are_openers_of(syntax, openers) { return }
  opener_is_listed(syntax, text, openers, at)
  index = leader else return
  Opener { mark, kind } = openers[index]
  prove text[at..at + mark.size] == mark and reading.kind_of(syntax, mark) == kind
  prove reading.is_opener(syntax, text, at, mark.size)
}
