// Compares the package with measuring every entry, on dictionaries that are large enough for the
// index to grow, and whose entries vary in size, alphabet and frequency.

import random
import ./helpers { Twins }

// Symbols are Ints, so that there can be more of them than a byte holds.
data Shape { alphabet: Int, min_size: Int, max_size: Int, max_distance: Int, count: Int }

fn Shape.sequence(self, edit rng: random.Rng) -> List<Int> {
  List.filled_by(@min_size + rng.below(@max_size - @min_size + 1), _ => rng.below(@alphabet))
}

// Makes up to three mistakes, which may bring in one symbol that's outside the alphabet.
fn Shape.mistype(self, sequence: [Int], edit rng: random.Rng) -> List<Int> {
  var typed = copy sequence
  for _ in 0..rng.below(4) {
    at = rng.below(typed.size + 1)
    match rng.below(4) {
      0 if at < typed.size => _ = typed.remove(at)
      1 if at < typed.size => typed[at] = rng.below(@alphabet + 1)
      2 if at + 1 < typed.size => typed.swap(at, at + 1)
      else => typed.insert(at, rng.below(@alphabet + 1))
    }
  }

  typed
}

// Adds entries, of which some are near earlier ones, and looks up a few between the adds.
fn expect_agreement(shape: Shape, frequencies: [Int], seed: u64) {
  var rng = random.new(seed), twins = Twins<Int>.new(shape.max_distance)
  for _ in 0..shape.count {
    sequence = if twins.entries.is_empty() or rng.below(4) > 0 {
      shape.sequence(edit rng)
    } else {
      shape.mistype(twins.entries[rng.below(twins.entries.size)].sequence, edit rng)
    }

    frequency = frequencies[rng.below(frequencies.size)]
    twins.add(sequence, frequency)
    if rng.below(shape.count) >= 40 { continue }

    query = shape.mistype(twins.entries[rng.below(twins.entries.size)].sequence, edit rng)
    twins.expect_same_matches(query)
  }

  for entry in twins.entries {
    expect twins.dictionary.frequency(entry.sequence) == entry.frequency
  }
}

test "short entries that have many neighbors agree" {
  shape = Shape { alphabet: 5, min_size: 0, max_size: 6, max_distance: each(0..=3), count: 800 }
  expect_agreement(shape, [0, 1, 2], 1)
}

test "entries of about a barcode's size agree" {
  shape = Shape { alphabet: 4, min_size: 14, max_size: 18, max_distance: each(1..=3), count: 300 }
  expect_agreement(shape, [1], 2)
}

test "long entries agree" {
  shape = Shape { alphabet: 3, min_size: 28, max_size: 40, max_distance: 2, count: 80 }
  expect_agreement(shape, [1, 5], 3)
}

// Each range of sizes has both indexed entries and costly ones.
test "entries that are about to be costly agree" {
  (max_distance, min_size, max_size) = each((3, 82, 92), (5, 24, 31), (9, 10, 22))
  shape = Shape { alphabet: 26, min_size, max_size, max_distance, count: 60 }
  expect_agreement(shape, [1, 5], 7)
}

test "large alphabets agree" {
  alphabet = each(31, 40, 256, 3000)
  shape = Shape { alphabet, min_size: 1, max_size: 7, max_distance: 2, count: 400 }
  expect_agreement(shape, [1, 5], 4)
}

test "huge frequencies are ranked as small ones are" {
  huge = 1 << each(31, 50, 52, 53, 54, 55, 56)
  shape = Shape { alphabet: 4, min_size: 3, max_size: 6, max_distance: 2, count: 200 }
  expect_agreement(shape, [0, 1, huge - 1, huge], 5)
}

type Tiny = Int where 0 <= it <= 3

test "any small shape agrees" (seed: u64, symbols: Tiny, size: Tiny, max_distance: Tiny) {
  shape = Shape {
    alphabet: 1 + symbols,
    min_size: 5 * size,
    max_size: 5 * size + 3,
    max_distance,
    count: 8,
  }

  expect_agreement(shape, [0, 1], seed)
}

// Shifting a sequence by one symbol pushes its last out of the packed bytes, where it still counts.
test "looking up each entry itself agrees, among pairs that are just within or beyond the limit" {
  size = each(15, 16, 17)
  var rng = random.new(6), twins = Twins<Int>.new(2)
  shape = Shape { alphabet: 4, min_size: size, max_size: size, max_distance: 2, count: 70 }
  for _ in 0..shape.count / 2 {
    first = shape.sequence(edit rng)
    second = shape.mistype(
      if rng.below(2) == 0 { first[1..] + [0] } else { [0] + first[..size - 1] },
      edit rng,
    )
    for sequence in [first, second] { twins.add(sequence, 1) }
  }

  for entry in twins.entries { twins.expect_same_matches(entry.sequence) }
}
