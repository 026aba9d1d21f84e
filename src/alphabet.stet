// Numbers the symbols that entries have, so that the rest of the package never compares a symbol.

import masks
import ./remainders { Code }

// While there are no more symbols than this, comparing with all of them is quicker than hashing.
const few = 32

pub type Alphabet<Symbol: Key + Copy + Owned> {
  // Nothing is removed, so a position never changes. A symbol's code is its position plus 1.
  known: Map<Symbol, ()> = Map(),

  // The same symbols in order, and then copies of the first, so that there are at least `few`.
  padded: List<Symbol> = [],
}

pub fn Alphabet.new() -> Alphabet<Symbol> { Alphabet<Symbol> {} }

// A symbol that no entry has can't be part of a shared remainder, so all of those get this code.
pub fn Alphabet.unknown(self) -> Code { Code(@known.size + 1) }

pub fn Alphabet.extend(edit self, sequence: [Symbol]) {
  for symbol in sequence {
    at = @known.position_or_insert(symbol, ())
    if at < @known.size - 1 { continue }
    @padded.grow_to(max(few, at + 1), symbol)
    @padded[at] = symbol
  }
}

pub simd fn Alphabet.encode(self, sequence: [Symbol]) -> List<Code> {
  unknown = @unknown()
  if @padded.size != few {
    return sequence.map(symbol => Code(1 + (@known.position(symbol) else @known.size)))
  }

  sequence.map(symbol => {
    equal = masks.bitmask_x32(k => @padded[k] == symbol)
    min(Code(1 + equal.trailing_zeros()), unknown)
  })
}

pub inline fn Alphabet.symbol(self, code: Code) -> read Symbol { @padded[code - 1] }
