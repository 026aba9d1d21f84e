// Compares the package, as its users see it, with measuring the query against every entry.

import didyoumean { Dictionary, DistanceTooLarge, FrequencyOverflow, Match }
import random
import ./helpers { Twins }
import ./model

// With few letters and small frequencies, there are many matches, repeats and ties.
type Letter = u8 where it < 4
type Word = List<Letter> where it.size <= 7
type Small = Int where 0 <= it <= 4
type Step = add(Word, Small) | lookup(Word, Small)

test "any adds and lookups agree with a plain list" (max_distance: Small, steps: List<Step>) {
  var twins = Twins<u8>.new(max_distance)
  for step in steps {
    match step {
      :add(word, frequency) => {
        sequence = word.map(letter => u8(letter))
        twins.add(sequence, frequency)
        expect twins.dictionary.size() == twins.entries.size
      }
      :lookup(word, limit) => {
        query = word.map(letter => u8(letter))
        if limit > max_distance {
          expect twins.dictionary.lookup(query, limit) fails DistanceTooLarge { .. }
        } else {
          twins.expect_same_matches(query)
        }
      }
    }
  }
}

test "every short query agrees, in a dictionary of every short sequence" {
  max_distance = each(0..=3)
  var twins = Twins<u8>.new(max_distance)
  for at, sequence in model.all_sequences("abc", 4).reversed() { twins.add(sequence, at % 3) }

  // No entry has an x.
  for query in model.all_sequences("abx", 4) { twins.expect_same_matches(query) }
}

fn misread(sequence: [u8], mistakes: Int, edit rng: random.Rng) -> List<u8> {
  var bases = copy sequence
  for _ in 0..mistakes {
    at = rng.below(bases.size - 1)
    match rng.below(4) {
      0 => bases.insert(at, "ACGTN"[rng.below(5)])
      1 => _ = bases.remove(at)
      2 => bases[at] = "ACGTN"[rng.below(5)]
      else => bases.swap(at, at + 1)
    }
  }

  bases
}

test "misreadings of one long barcode agree" (seed: u64) {
  var rng = random.new(seed)
  barcode = List.filled_by(16, _ => "ACGT"[rng.below(4)])
  var twins = Twins<u8>.new(3)
  for at in 0..12 {
    sequence = misread(barcode, at % 4, edit rng)
    twins.add(sequence, 1)
  }

  for mistakes in 0..=3 {
    twins.expect_same_matches(misread(barcode, mistakes, edit rng))
  }
}

type Base = a | c | g | t

test "symbols can be a caller's own variant" {
  var barcodes = Dictionary<Base>.new(1)
  barcodes.add([:a, :c, :g, :t], 1)
  barcodes.add([:t, :t, :g, :g], 1)
  expect barcodes.lookup([:c, :a, :g, :t], 1).map(found => found.id) == [0]
}

test "symbols can be whole words" {
  var titles = Dictionary<Text>.new(1)
  title: List<Text> = ["war", "and", "peace"]
  titles.add(title, 1)
  expect titles.lookup(["war", "or", "peace"], 1).map(found => found.sequence) == [title]
  expect titles.lookup(["peace", "and", "war"], 1).is_empty()
}

test "an accented letter is one Char, but two bytes" {
  var by_char = Dictionary<Char>.new(2), by_byte = Dictionary<u8>.new(2)
  by_char.add("café".char_list(), 1)
  by_byte.add("café", 1)
  expect by_char.lookup("cafe".char_list(), 2).map(found => found.distance) == [1]
  expect by_byte.lookup("cafe", 2).map(found => found.distance) == [2]
}

test "an add changes just its own entry, or nothing if the total would overflow" (
  adds: List<(Word, Small)>,
) {
  frequencies = [0, 1, 2, Int.max_value() - 1, Int.max_value()]
  var twins = Twins<u8>.new(2)
  for (word, choice) in adds.first_items(40) {
    sequence = word.map(letter => u8(letter))
    frequency = frequencies[choice]
    before = twins.entries.first_where(entry => entry.sequence == sequence)?.frequency
    expect twins.dictionary.frequency(sequence) == before
    if (before else 0) > Int.max_value() - frequency {
      expect twins.dictionary.add(sequence, frequency) fails FrequencyOverflow {}
    } else {
      twins.add(sequence, frequency)
    }

    expect twins.dictionary.size() == twins.entries.size and twins.dictionary.max_distance == 2
    for id, entry in twins.entries {
      expect twins.dictionary.lookup(entry.sequence, 0)
        == [Match { sequence: entry.sequence, distance: 0, frequency: entry.frequency, id }]
    }
  }
}
