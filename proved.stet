// This file is only here for its proofs. A generic function is proved for the types that it's
// called with, so these functions call the package with the commonest kinds of symbol.

import ./didyoumean { Dictionary, Distance, Frequency }

pub fn with_bytes(sequence: [u8], frequency: Frequency, limit: Distance) {
  add_then_look_up(sequence, frequency, limit)
}

pub fn with_chars(sequence: [Char], frequency: Frequency, limit: Distance) {
  add_then_look_up(sequence, frequency, limit)
}

pub fn with_numbers(sequence: [Int], frequency: Frequency, limit: Distance) {
  add_then_look_up(sequence, frequency, limit)
}

pub fn with_words(sequence: [Text], frequency: Frequency, limit: Distance) {
  add_then_look_up(sequence, frequency, limit)
}

fn add_then_look_up<Symbol: Key + Copy + Owned>(
  sequence: [Symbol],
  frequency: Frequency,
  limit: Distance,
) {
  var dictionary = Dictionary<Symbol>.new(limit)
  dictionary.add(sequence, frequency)
  _ = dictionary.frequency(sequence)
  _ = dictionary.lookup(sequence, limit)
}
