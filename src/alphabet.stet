// Numbers the symbols that entries have, so that the rest of the package never compares a symbol.

import masks
import ./limits
import ./remainders { Code }

// While there are no more symbols than this, comparing with all of them is quicker than hashing.
const few = 32

pub type Alphabet<Symbol: Key + Copy + Owned> {
  // Nothing is removed, so a position never changes. A symbol's code is its position plus 1.
  known: Map<Symbol, ()> = Map(),

  // The same symbols in order, and then copies of the first, so that there are at least `few`.
  padded: List<Symbol> = [],
}
  claim @known.size < Code.max_value()
  claim @padded.size == if @known.size == 0 { 0 } else { max(few, @known.size) }
  claim every at in 0..@known.size { @padded[at] == @known.key_at(at) }

pub fn Alphabet.new() -> Alphabet<Symbol> { Alphabet<Symbol> {} }

// A symbol that no entry has can't be part of a shared remainder, so all of those get this code.
pub fn Alphabet.unknown(self) -> Code { Code(@known.size + 1) }

pub fn Alphabet.extend(edit self, sequence: [Symbol]) {
  claim @spells(sequence) and @keeps_codes(old self)

  for symbol in sequence { @add(symbol) }
}

inline fn Alphabet.add(edit self, symbol: Symbol) {
  claim @known.has(symbol) and @keeps_codes(old self)

  at = @known.position_or_insert(symbol, ())
  if at < @known.size - 1 { return }
  if @known.size == Code.max_value() { limits.too_large() }
  @padded.grow_to(max(few, at + 1), symbol)
  @padded[at] = symbol
}

pub simd fn Alphabet.encode(self, sequence: [Symbol]) -> List<Code> {
  claim @encodes(sequence, result)

  unknown = @unknown()
  if @padded.size != few {
    return sequence.map(symbol => Code(1 + (@known.position(symbol) else @known.size)))
  }

  sequence.map(symbol => @scan(symbol, unknown))
}

inline fn Alphabet.scan(self, symbol: Symbol, unknown: Code) -> Code {
  require @padded.size == few
  proved require unknown == @unknown()
  claim result == @code_of(symbol)

  equal = masks.bitmask_x32(k => @padded[k] == symbol)
  min(Code(1 + equal.trailing_zeros()), unknown)
}

pub inline fn Alphabet.symbol(self, code: Code) -> read Symbol {
  @padded.get(Int(code) - 1) else panic("an entry's code is always of a symbol")
}

// The claims above, and the dictionary's, are written in terms of these definitions.

pub spec fn Alphabet.code_of(self, symbol: Symbol) -> Int {
  1 + (@known.position(symbol) else @known.size)
}

pub spec fn Alphabet.encodes(self, sequence: [Symbol], codes: [Code]) -> Bool {
  codes.size == sequence.size and every at in 0..codes.size { codes[at] == @code_of(sequence[at]) }
}

// Whether each of the symbols has a code of its own.
pub spec fn Alphabet.spells(self, sequence: [Symbol]) -> Bool {
  every symbol in sequence { @code_of(symbol) < @unknown() }
}

pub spec fn Alphabet.keeps_codes(self, before: Alphabet<Symbol>) -> Bool {
  before.known.size <= @known.size
    and every at in 0..before.known.size { @known.key_at(at) == before.known.key_at(at) }
}

pub spec fn Alphabet.knows(self, codes: [Code]) -> Bool {
  every code in codes { 0 < code < @unknown() }
}

pub spec fn Alphabet.symbol_of(self, code: Code) -> Symbol {
  require 0 < code < @unknown()

  @known.key_at(code - 1)
}

pub spec fn Alphabet.symbols_of(self, codes: [Code]) -> [Symbol] {
  opaque

  require @knows(codes)
  claim result.size == codes.size
    and every at in 0..codes.size { result[at] == @symbol_of(codes[at]) }

  codes.map(code => @symbol_of(code))
}

pub proof fn symbols_differ<Symbol: Key + Copy + Owned>(
  alphabet: Alphabet<Symbol>,
  a: [Code],
  b: [Code],
) {
  require alphabet.knows(a), alphabet.knows(b), alphabet.symbols_of(a) == alphabet.symbols_of(b)
  claim a == b
}
