// A dictionary that suggests the entries that a mistyped or misread sequence could have been.
//
//     var commands = Dictionary<Char>.new(max_distance: 2)
//     commands.add("status".char_list(), frequency: 90)
//     matches = commands.lookup("stauts".char_list(), max_distance: 1)
//
// If two sequences are within d edits, deleting at most d symbols from each leaves the same
// remainder. So each entry is indexed under its remainders, and a lookup only has to measure the
// entries that share one with the query.

pub module

must only panic explicitly

part src/proofs/dictionary

import ./src/distance
import ./src/index { EntryId, Index }
import ./src/remainders { Code, Fingerprint, fingerprints }

// A number of edits. An insertion, a deletion, a substitution and a swap of two adjacent symbols
// are one edit each, and no symbol is edited twice (optimal string alignment).
pub type Distance = Int where it >= 0

// How common an entry is, in any unit.
pub type Frequency = Int where it >= 0

// An entry that a lookup found. Its id is the number of entries that were added before it, so it
// can be the index of your own data about that entry.
pub data Match<Symbol: Owned> {
  sequence: List<Symbol>,
  distance: Distance,
  frequency: Frequency,
  id: Size,
}

// A lookup asked for more edits than the dictionary was made for.
pub data DistanceTooLarge { requested: Distance, max_distance: Distance }

DistanceTooLarge is Shown {
  fn text(self) -> Text {
    "can't look up to distance {@requested} in a dictionary whose max_distance is {@max_distance}"
  }
}

// Adding a sequence again would have made its frequency too large for an Int.
pub data FrequencyOverflow {}

FrequencyOverflow is Shown {
  fn text(self) -> Text { "the entry's total frequency would be too large for an Int" }
}

// A Symbol is anything that can be a Map's key, such as a byte, a Char, a Text or your own variant.
pub type Dictionary<Symbol: Key + Copy + Owned> {
  pub readonly max_distance: Distance,

  // Nothing is removed from either Map, so a position in one never changes. An entry's position is
  // its id, and a symbol's is its code.
  entries: Map<List<Symbol>, Frequency>,
  alphabet: Map<Symbol, ()>,
  index: Index,

  // The size of the longest entry.
  longest: Size,
}
  claim every id in 0..@entries.size { @entries.key_at(id).size <= @longest }

  // Each entry is filed under all of its remainders, and nothing but entries is filed.
  claim every id in 0..@entries.size { is_spelled_in(@alphabet, @entries.key_at(id)) }
  claim every id in 0..@entries.size {
    is_filed(@index, id, codes_of(@alphabet, @entries.key_at(id)), @max_distance)
  }
  claim every fingerprint: Fingerprint {
    every id: EntryId { not @index.has(fingerprint, id) or id < @entries.size }
  }

// Makes an empty dictionary, whose lookups may ask for up to `max_distance` edits.
//
// Careful: an entry of n symbols is indexed once for each way to delete up to `max_distance` of
// them, so memory grows steeply with both. For 10 symbols, that's 11, 56 and 176 ways at distances
// of 1, 2 and 3.
pub fn Dictionary.new(max_distance: Distance) -> Dictionary<Symbol> {
  claim result.size() == 0 and result.max_distance == max_distance

  Dictionary { max_distance, entries: Map(), alphabet: Map(), index: Index.new(), longest: 0 }
}

// Returns the number of entries.
pub fn Dictionary.size(self) -> Size { @entries.size }

// Returns the frequency of exactly this sequence, or none if it isn't an entry.
pub fn Dictionary.frequency(self, sequence: [Symbol]) -> Frequency? {
  claim (result is not none) == any id in 0..@size() { @sequence_at(id) == sequence }
  claim every id in 0..@size() {
    if @sequence_at(id) == sequence { result is some(found) and found == @frequency_at(id) }
  }

  @entries.get(sequence)
}

// Adds an entry, and returns its id. If the sequence is already an entry, that one keeps its id,
// and this frequency is added to its own.
pub fn Dictionary.add(edit self, sequence: [Symbol], frequency: Frequency) -> ignorable Size
    fails FrequencyOverflow {
  spec total = ((old self).frequency(sequence) else 0) + frequency

  claim terminates
  claim fails == (total > Int.max_value())
  claim if fails { identical(self, old self) }
  claim @max_distance == old @max_distance

  // The sequence has the id that's returned, which is the next one if it's new.
  claim if succeeds {
    result < @size() and @sequence_at(result) == sequence and @frequency_at(result) == total
  }

  claim if succeeds {
    if (old self).frequency(sequence) is none {
      result == (old self).size() and @size() == result + 1
    } else {
      @size() == (old self).size()
    }
  }

  // Every other entry is left as it was.
  claim if succeeds {
    every id in 0..(old self).size() {
      @sequence_at(id) == (old self).sequence_at(id)
        and (id == result or @frequency_at(id) == (old self).frequency_at(id))
    }
  }

  if @entries.position(sequence) is some(id) {
    edit stored = @entries.value_at(id)
    stored = stored.checked_add(frequency) else fail FrequencyOverflow {}
    return id
  }

  id = @entries.size
  extend_alphabet(edit @alphabet, sequence)

  // The earlier entries keep their codes, so they're still filed in the right places.
  prove every other in 0..id {
    is_spelled_in(@alphabet, @entries.key_at(other))
      and codes_of(@alphabet, @entries.key_at(other))
        == codes_of(old @alphabet, @entries.key_at(other))
  } by {
    codes_are_kept(old @alphabet, @alphabet, @entries.key_at(other))
  }

  @index.add(EntryId(id), fingerprints(encode(@alphabet, sequence), @max_distance))
  @entries[sequence] = frequency
  @longest = max(@longest, sequence.size)
  id
}

// Returns every entry that's within `max_distance` edits of the query. Nearer ones come first, then
// more frequent ones, and then those that were added earlier.
pub fn Dictionary.lookup(self, query: [Symbol], max_distance: Distance) -> List<Match<Symbol>>
    fails DistanceTooLarge {
  claim terminates
  claim fails == (max_distance > @max_distance)

  // No entry that's near enough is missed.
  claim if succeeds {
    every id in 0..@size() {
      if distance.between(query, @sequence_at(id)) <= max_distance {
        any found in result { found.id == id }
      }
    }
  }

  // Each match is an entry that's near enough, with its true distance and frequency.
  claim if succeeds {
    every found in result {
      @is_true_match(query, found) and found.distance <= max_distance
    }
  }

  // No sequence appears twice.
  claim if succeeds {
    every later in 0..result.size {
      every earlier in 0..later { result[earlier].sequence != result[later].sequence }
    }
  }

  // The matches are in order.
  claim if succeeds {
    every at in 1..result.size { is_better(result[at - 1], result[at]) }
  }

  if max_distance > @max_distance {
    fail DistanceTooLarge { requested: max_distance, max_distance: @max_distance }
  }

  // A very long query has a vast number of remainders, and none of them is short enough to match.
  if query.size - max_distance > @longest { return [] }

  probes = fingerprints(encode(@alphabet, query), max_distance)
  candidates = @index.candidates(probes)
  prove every id in 0..@size() {
    if distance.between(query, @sequence_at(id)) <= max_distance { candidates.has(EntryId(id)) }
  } by {
    near_entry_is_filed(self, query, max_distance, probes, id)
  }

  // Entries are scattered in memory, and waiting for all of them at once is quicker than in turn.
  for id in candidates { @entries.key_at(id).prefetch(0) }

  var matches = List<Match<Symbol>>(), scratch = List<Int>()
  for done, id in candidates {
    invariant every found in matches {
      @is_true_match(query, found) and found.distance <= max_distance
    }

    invariant every found in matches { done > 0 and found.id <= candidates[done - 1] }
    invariant every later in 0..matches.size {
      every earlier in 0..later { matches[earlier].id < matches[later].id }
    }

    invariant every earlier in candidates[..done] {
      if distance.between(query, @sequence_at(earlier)) <= max_distance {
        any found in matches { found.id == earlier }
      }
    }

    sequence = @entries.key_at(id)
    edits = distance.within(query, sequence, max_distance, edit scratch) else continue
    matches.push(Match { sequence, distance: edits, frequency: @entries.value_at(id), id })
  }

  matches.sort_with(ranks_before)

  prove every later in 0..matches.size {
    every earlier in 0..later { matches[earlier].sequence != matches[later].sequence }
  } by {
    entries_differ(self, matches[earlier].id, matches[later].id)
  }

  matches
}

fn ranks_before<Symbol: Owned>(a: Match<Symbol>, b: Match<Symbol>) -> Bool {
  (a.distance, b.frequency, a.id) < (b.distance, a.frequency, b.id)
}

fn extend_alphabet<Symbol: Key + Copy + Owned>(edit alphabet: Map<Symbol, ()>, sequence: [Symbol]) {
  claim is_spelled_in(alphabet, sequence) and keeps_codes(old alphabet, alphabet)

  for symbol in sequence { alphabet[symbol] = () }
}

// A symbol that no entry has can't be part of a shared remainder, so all of those get one code.
fn encode<Symbol: Key>(alphabet: Map<Symbol, ()>, sequence: [Symbol]) -> List<Code> {
  claim result == codes_of(alphabet, sequence)

  sequence.map(symbol => Code(alphabet.position(symbol) else alphabet.size))
}

// The claims above are written in terms of these definitions.

// The sequence of the entry that has this id.
pub spec fn Dictionary.sequence_at(self, id: Int) -> [Symbol] {
  require 0 <= id < @size()

  @entries.key_at(id)
}

// The frequency of the entry that has this id.
pub spec fn Dictionary.frequency_at(self, id: Int) -> Int {
  require 0 <= id < @size()

  @entries.value_at(id)
}

// Whether a match tells the truth about one of the entries.
pub spec fn Dictionary.is_true_match(self, query: [Symbol], found: Match<Symbol>) -> Bool {
  found.id < @size()
    and found.sequence == @sequence_at(found.id)
    and found.frequency == @frequency_at(found.id)
    and found.distance == distance.between(query, @sequence_at(found.id))
}

// Nearer matches come first, then more frequent ones, then those that were added earlier.
pub spec fn is_better<Symbol: Owned>(a: Match<Symbol>, b: Match<Symbol>) -> Bool {
  if a.distance != b.distance { return a.distance < b.distance }
  if a.frequency != b.frequency { return a.frequency > b.frequency }
  a.id < b.id
}
