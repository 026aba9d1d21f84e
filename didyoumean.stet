// A dictionary that suggests the entries that a mistyped or misread sequence could have been.
//
//     var commands = Dictionary<Char>.new(max_distance: 2)
//     commands.add("status".char_list(), frequency: 90)
//     matches = commands.lookup("stauts".char_list(), max_distance: 1)
//
// If two sequences are within d edits, deleting at most d symbols from each leaves the same
// remainder. So each entry is indexed under its remainders, and a lookup only has to measure the
// entries that share one with the query.

pub module

import ./src/alphabet { Alphabet }
import ./src/distance
import ./src/entries { Entries, Hit, Query }
import ./src/index { Index }
import ./src/search

// A number of edits. An insertion, a deletion, a substitution and a swap of two adjacent symbols
// are one edit each, and no symbol is edited twice (optimal string alignment).
pub type Distance = Int where it >= 0

// How common an entry is, in any unit.
pub type Frequency = Int where it >= 0

// An entry that a lookup found. Its id is the number of entries that were added before it, so it
// can be the index of your own data about that entry.
pub data Match<Symbol: Owned> {
  sequence: List<Symbol>,
  distance: Distance,
  frequency: Frequency,
  id: Size,
}

// A lookup asked for more edits than the dictionary was made for.
pub data DistanceTooLarge { requested: Distance, max_distance: Distance }

DistanceTooLarge is Shown {
  fn text(self) -> Text {
    "can't look up to distance {@requested} in a dictionary whose max_distance is {@max_distance}"
  }
}

// Adding a sequence again would have made its frequency too large for an Int.
pub data FrequencyOverflow {}

FrequencyOverflow is Shown {
  fn text(self) -> Text { "the entry's total frequency would be too large for an Int" }
}

// A Symbol is anything that can be a Map's key, such as a byte, a Char, a Text or your own variant.
pub type Dictionary<Symbol: Key + Copy + Owned> {
  pub readonly max_distance: Distance,
  alphabet: Alphabet<Symbol>,
  entries: Entries,
  index: Index,

  // This predicts whether the next add will be of a new entry too.
  last_add_was_new: Bool = false,
}

// Makes an empty dictionary, whose lookups may ask for up to `max_distance` edits.
//
// Careful: an entry of n symbols is indexed once for each way to delete up to `max_distance` of
// them, so memory grows steeply with both. For 10 symbols, that's 11, 56 and 176 ways at distances
// of 1, 2 and 3.
pub fn Dictionary.new(max_distance: Distance) -> Dictionary<Symbol> {
  claim result.size() == 0 and result.max_distance == max_distance

  Dictionary {
    max_distance,
    alphabet: Alphabet.new(),
    entries: Entries.new(),
    index: Index.new(max_distance),
  }
}

// Returns the number of entries.
pub fn Dictionary.size(self) -> Size { @entries.size() }

// Returns the frequency of exactly this sequence, or none if it isn't an entry.
pub fn Dictionary.frequency(self, sequence: [Symbol]) -> Frequency? {
  @entries.frequency(try @entries.id_of(@query(sequence)))
}

// Adds an entry, and returns its id. If the sequence is already an entry, that one keeps its id,
// and this frequency is added to its own.
pub fn Dictionary.add(edit self, sequence: [Symbol], frequency: Frequency) -> ignorable Size
    fails FrequencyOverflow {
  spec total = ((old self).frequency(sequence) else 0) + frequency

  claim fails == (total > Int.max_value())
  claim if fails { identical(self, old self) }
  claim @max_distance == old @max_distance

  var query = @query(sequence)
  has_new_symbol = query.codes.has(@alphabet.unknown())

  // This work is done while `id_of` would only be waiting for memory.
  is_early = @last_add_was_new and not has_new_symbol and @index.is_quick_to_list(sequence.size)
  early = if is_early { @index.list(query.codes) } else { none }
  if @entries.id_of(query) is some(id) {
    sum = @entries.frequency(id).checked_add(frequency) else fail FrequencyOverflow {}
    @entries.set_frequency(id, sum)
    @last_add_was_new = false
    return id
  }

  if has_new_symbol {
    @alphabet.extend(sequence)
    query = @query(sequence)
  }

  @last_add_was_new = true
  id = @entries.add(query, frequency)
  @index.add(@entries, early else @index.list(query.codes))
  id
}

// Returns every entry that's within `max_distance` edits of the query. Nearer ones come first, then
// more frequent ones, and then those that were added earlier.
pub fn Dictionary.lookup(self, query: [Symbol], max_distance: Distance) -> List<Match<Symbol>>
    fails DistanceTooLarge {
  claim terminates
  claim fails == (max_distance > @max_distance)

  if max_distance > @max_distance {
    fail DistanceTooLarge { requested: max_distance, max_distance: @max_distance }
  }

  if not @index.has_size_near(query.size, max_distance) { return [] }

  @matches(search.hits(@index, @entries, @query(query), max_distance))
}

simd fn Dictionary.matches(self, hits: [Hit]) -> List<Match<Symbol>> {
  hits.map(hit => Match {
    sequence: @decode(hit.id),
    distance: hit.distance,
    frequency: @entries.frequency(hit.id),
    id: hit.id,
  })
}

fn Dictionary.query(self, sequence: [Symbol]) -> Query {
  @entries.query(@alphabet.encode(sequence))
}

inline fn Dictionary.decode(self, id: Int) -> List<Symbol> {
  @entries.map_codes(id, code => copy @alphabet.symbol(code))
}

// These definitions are for stating what a dictionary holds and what a lookup returns.

// The sequence of the entry that has this id.
pub spec fn Dictionary.sequence_at(self, id: Int) -> [Symbol] {
  require 0 <= id < @size()

  @decode(id)
}

// The frequency of the entry that has this id.
pub spec fn Dictionary.frequency_at(self, id: Int) -> Int {
  require 0 <= id < @size()

  @entries.frequency(id)
}

// Whether a match tells the truth about one of the entries.
pub spec fn Dictionary.is_true_match(self, query: [Symbol], found: Match<Symbol>) -> Bool {
  found.id < @size()
    and found.sequence == @sequence_at(found.id)
    and found.frequency == @frequency_at(found.id)
    and found.distance == distance.between(query, @sequence_at(found.id))
}

// Nearer matches come first, then more frequent ones, then those that were added earlier.
pub spec fn is_better<Symbol: Owned>(a: Match<Symbol>, b: Match<Symbol>) -> Bool {
  if a.distance != b.distance { return a.distance < b.distance }
  if a.frequency != b.frequency { return a.frequency > b.frequency }
  a.id < b.id
}
