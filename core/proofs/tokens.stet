part of tokens

spec fn is_declared(syntax: Syntax, mark: Text, kind: Kind) -> Bool {
  syntaxes.is_mark(mark) and match kind {
    :line => syntax.line_markers.has(mark)
    :block(index) => syntax.blocks.get(index) is some(block) and block.open == mark
    :string(index) => syntax.quotes.get(index) is some(quote) and quote.mark == mark
  }
}

spec fn are_openers_of(syntax: Syntax, openers: [Opener]) -> Bool {
  (every opener in openers { is_declared(syntax, opener.mark, opener.kind) })
    and (every marker in syntax.line_markers { has_mark(openers, marker) })
    and (every block in syntax.blocks { has_mark(openers, block.open) })
    and (every quote in syntax.quotes { has_mark(openers, quote.mark) })
    and every j in 0..openers.size {
      every i in 0..j { openers[i].mark.size >= openers[j].mark.size }
    }
}

spec fn has_mark(openers: [Opener], mark: [u8]) -> Bool {
  any opener in openers { opener.mark == mark }
}

spec fn is_whole_at(text: [u8], mark: [u8], at: Int) -> Bool {
  appears_at(text, mark, at)
    and not reading.splits_word(text, at)
    and not reading.splits_word(text, at + mark.size)
}

spec fn is_first_at(text: [u8], openers: [Opener], index: Int, at: Int) -> Bool {
  0 <= index < openers.size
    and is_whole_at(text, openers[index].mark, at)
    and every earlier in 0..index { not is_whole_at(text, openers[earlier].mark, at) }
}

spec fn is_longest(syntax: Syntax, text: [u8], opener: Opener, at: Int) -> Bool {
  reading.opener_size(syntax, text, at) == opener.mark.size
    and reading.kind_at(syntax, text, at) == opener.kind
}

proof fn first_opener_is_longest(syntax: Syntax, text: [u8], openers: [Opener], at: Int) {
  require are_openers_of(syntax, openers)

  spec size = reading.opener_size(syntax, text, at)

  claim size == 0 or any opener in openers { is_whole_at(text, opener.mark, at) }
  claim every index in 0..openers.size {
    if is_first_at(text, openers, index, at) { is_longest(syntax, text, openers[index], at) }
  }

  prove every index in 0..openers.size {
    if is_first_at(text, openers, index, at) { is_longest(syntax, text, openers[index], at) }
  } by {
    Opener { mark, kind } = openers[index]
    prove text[at..at + mark.size] == mark and reading.kind_of(syntax, mark) == kind
  }
}
