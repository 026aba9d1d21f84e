// A dictionary that suggests the entries that a mistyped or misread sequence could have been.
//
//     var commands = Dictionary<Char>.new(max_distance: 2)
//     commands.add("status".char_list(), frequency: 90)
//     matches = commands.lookup("stauts".char_list(), max_distance: 1)
//
// If two sequences are within d edits, deleting at most d symbols from each leaves the same
// remainder. So an entry is indexed under its remainders, and a lookup only has to measure the
// entries that share one with the query. An entry that has too many remainders is *costly*. It
// isn't indexed, and is measured by each lookup that could match it.

pub module

must only panic explicitly

part src/proofs/dictionary

import ./src/alphabet { Alphabet }
import ./src/distance
import ./src/entries { Entries, Hit, Query }
import ./src/ids { Ids }
import ./src/index { Index }
import ./src/limits
import ./src/listing { Listing }
import ./src/ranking
import ./src/rebuilding
import ./src/relinking
import ./src/remainders { Code }
import ./src/search
import ./src/shard { Position }

// A number of edits. An insertion, a deletion, a substitution and a swap of two adjacent symbols
// are one edit each, and no symbol is edited twice (optimal string alignment).
pub type Distance = Int where it >= 0

// How common an entry is, in any unit.
pub type Frequency = Int where it >= 0

// An entry, as it's read back.
pub data Entry<Symbol: Owned> { sequence: List<Symbol>, frequency: Frequency, id: Size }

// An entry that a lookup found. Its id is the number of ids that were given out before it. That
// never changes or comes to mean another entry, so it can be the key of your own data.
pub data Match<Symbol: Owned> {
  sequence: List<Symbol>,
  distance: Distance,
  frequency: Frequency,
  id: Size,
}

// All that's needed to carry on with a dictionary in another run of a program.
pub data Saved<Symbol: Owned> {
  max_distance: Distance,
  entries: List<Entry<Symbol>>,

  // The id that the next new entry gets. The entries can't tell that, since the newest ones may
  // have been removed, and their ids mustn't be given out again.
  next_id: Size,
}

// A lookup asked for more edits than the dictionary was made for.
pub data DistanceTooLarge { requested: Distance, max_distance: Distance }

DistanceTooLarge is Shown {
  fn text(self) -> Text {
    "can't look up to distance {@requested} in a dictionary whose max_distance is {@max_distance}"
  }
}

// Adding a sequence again would have made its frequency too large for an Int.
pub data FrequencyOverflow {}

FrequencyOverflow is Shown {
  fn text(self) -> Text { "the entry's total frequency would be too large for an Int" }
}

// What's wrong with data that no dictionary could have saved. Each number is an id.
pub type DamagedData =
  | repeated_sequence(Size)
  | repeated_id(Size)
  | ids_out_of_order(earlier: Size, later: Size)
  | id_too_large(Size)
  | next_id_too_small(next_id: Size, last_id: Size)
  | next_id_too_large(Size)

DamagedData is Shown {
  fn text(self) -> Text {
    problem = match self {
      :repeated_sequence(id) => "id {id} has the same sequence as an earlier entry"
      :repeated_id(id) => "id {id} appears twice"
      :ids_out_of_order(earlier, later) => "id {earlier} comes before id {later}"
      :id_too_large(id) => "id {id} is over the limit of {limits.id_count - 1}"
      :next_id_too_small(next_id, last_id) => "the next id, {next_id}, isn't above id {last_id}"
      :next_id_too_large(id) => "the next id, {id}, is over the limit of {limits.id_count}"
    }

    "the saved dictionary is damaged: {problem}"
  }
}

// A Symbol is anything that can be a Map's key, such as a byte, a Char, a Text or your own variant.
pub type Dictionary<Symbol: Key + Copy + Owned> {
  pub readonly max_distance: Distance,
  alphabet: Alphabet<Symbol>,
  stored: Entries,
  index: Index,
  ids: Ids,

  // This predicts whether the next add will be of a new entry too.
  last_add_was_new: Bool = false,
}
  claim every codes in @stored.sequences { @alphabet.knows(codes) }
  claim @index.is_up_to_date(@stored) and @index.max_distance == @max_distance
  claim @ids.kept.size <= @stored.position_count()
    and @ids.dropped + @stored.position_count() <= limits.id_count

// Makes an empty dictionary, whose lookups may ask for up to `max_distance` edits.
//
// Careful: an entry of n symbols is indexed once for each way to delete up to `max_distance` of
// them, so memory grows steeply with both. For 10 symbols, that's 11, 56 and 176 ways at distances
// of 1, 2 and 3. An entry with over 100,000 ways isn't indexed, and a lookup that could match it
// measures it instead.
pub fn Dictionary.new(max_distance: Distance) -> Dictionary<Symbol> {
  claim result.size() == 0 and result.next_id() == 0 and result.max_distance == max_distance

  Dictionary {
    max_distance,
    alphabet: Alphabet.new(),
    stored: Entries.new(),
    index: Index.new(max_distance),
    ids: Ids.new(),
  }
}

// Returns the number of entries.
pub fn Dictionary.size(self) -> Size { @stored.present_count() }

// Returns the frequency of exactly this sequence, or none if it isn't an entry.
pub fn Dictionary.frequency(self, sequence: [Symbol]) -> Frequency? {
  claim never panics
  claim terminates
  claim (result is not none) == any id: Int { @is_id_of(id, sequence) }
  claim every id: Int {
    if @is_id_of(id, sequence) { result is some(found) and found == @frequency_at(id) }
  }

  query = @query(sequence)
  position = @stored.position_of(query)
  proof is_found_by_its_codes(self, sequence, query.codes, position)
  @stored.frequency(try position)
}

// Returns the entry that has this id, or none if no entry does.
pub fn Dictionary.entry(self, id: Int) -> Entry<Symbol>? {
  claim never panics
  claim terminates
  claim (result is not none) == @has_id(id)
  claim if result is some(found) { found.id == id and @is_true_entry(found) }

  position = try @ids.position_of(id)
  if @stored.is_present(position) { @read_back(position) } else { none }
}

// Returns all the entries, lowest id first. Adding them to a new dictionary in this order keeps the
// order of its suggestions.
pub fn Dictionary.entries(self) -> List<Entry<Symbol>> {
  claim never panics
  claim terminates
  claim result.size == @size() and every found in result { @is_true_entry(found) }
  claim every id: Int {
    if @has_id(id) {
      any found in result { found.id == id }
    }
  }

  claim every later in 0..result.size {
    every earlier in 0..later { result[earlier].id < result[later].id }
  }

  positions = @stored.present()
  var all = List<Entry<Symbol>>()
  for done, position in positions {
    invariant all.size == done and every at in 0..done {
      @is_true_entry(all[at]) and all[at].id == @ids.id_at(positions[at])
    }

    all.push(@read_back(position))
  }

  all
}

// Returns plain data, from which `restore` can make this dictionary again.
pub fn Dictionary.save(self) -> Saved<Symbol> {
  claim never panics
  claim terminates
  claim @is_saved_in(result) and is_undamaged(result)

  Saved {
    max_distance: @max_distance,
    entries: @entries(),
    next_id: @ids.dropped + @stored.position_count(),
  }
}

// Makes a dictionary that carries on where the saved one left off, with the same ids. It takes
// about as long as adding the entries.
pub fn Dictionary.restore(saved: Saved<Symbol>) -> Dictionary<Symbol> fails DamagedData {
  claim terminates
  claim never panics except [limits.too_large]
  claim succeeds == is_undamaged(saved)
  claim if succeeds { result.is_saved_in(saved) }

  saved_ids = saved.entries.map(entry => entry.id)
  check_ids(saved_ids, saved.next_id)

  // Until the ids are replaced, each entry's id is its place in the list.
  var restored = Dictionary<Symbol>.new(saved.max_distance)
  for at, entry in saved.entries {
    invariant restored.max_distance == saved.max_distance
    invariant restored.has_in_order(saved.entries[..at])

    // Only a sequence that's already there can overflow, or get an earlier place.
    place = restored.add(entry.sequence, entry.frequency) catch FrequencyOverflow(_) {
      fail :repeated_sequence(entry.id)
    }

    if place != at { fail :repeated_sequence(entry.id) }
  }

  restored.ids = Ids.resume(saved_ids, saved.next_id)
  restored
}

fn check_ids(saved_ids: [Size], next_id: Size) fails DamagedData {
  claim succeeds == ids.could_be_given(saved_ids, next_id)

  for at, id in saved_ids {
    if id >= limits.id_count { fail :id_too_large(id) }
    previous = saved_ids.get(at - 1) else continue
    if id == previous { fail :repeated_id(id) }
    if id < previous { fail :ids_out_of_order(previous, id) }
  }

  if next_id > limits.id_count { fail :next_id_too_large(next_id) }
  if saved_ids.last() is some(last) and next_id <= last { fail :next_id_too_small(next_id, last) }
}

// Adds an entry, and returns its id. If the sequence is already an entry, that one keeps its id,
// and this frequency is added to its own.
pub fn Dictionary.add(edit self, sequence: [Symbol], frequency: Frequency) -> ignorable Size
    fails FrequencyOverflow {
  spec total = ((old self).frequency(sequence) else 0) + frequency

  claim terminates
  claim never panics except [limits.too_large]
  claim fails == (total > Int.max_value())
  claim if fails { identical(self, old self) }
  claim @max_distance == old @max_distance

  // The sequence has the id that's returned, which is the next one if it's new.
  claim if succeeds {
    @is_id_of(result, sequence) and @frequency_at(result) == total
  }

  claim if succeeds {
    if (old self).frequency(sequence) is none {
      result == (old self).next_id()
        and @next_id() == result + 1
        and @size() == (old self).size() + 1
    } else {
      (old self).is_id_of(result, sequence)
        and @next_id() == (old self).next_id()
        and @size() == (old self).size()
    }
  }

  claim if succeeds { @keeps_others(old self, result) }

  var query = @query(sequence)
  proof is_found_by_its_codes(self, sequence, query.codes, @stored.position_of(query))
  proof codes_stand_for_symbols(self, sequence, query.codes)
  has_new_symbol = query.codes.has(@alphabet.unknown())

  // This work is done while `position_of` would only be waiting for memory.
  is_early =
    @last_add_was_new and not has_new_symbol and listing.is_quick(sequence.size, @max_distance)
  early = if is_early { Listing.new(query.codes, @max_distance) } else { none }
  if @stored.position_of(query) is some(position) {
    sum = @stored.frequency(position).checked_add(frequency) else fail FrequencyOverflow {}
    @stored.set_frequency(position, sum)
    @last_add_was_new = false
    return @ids.id_at(position)
  }

  if @ids.dropped + @stored.position_count() == limits.id_count { limits.too_large() }
  if has_new_symbol {
    @alphabet.extend(sequence)
    prove every codes in @stored.sequences {
      @alphabet.knows(codes) and @alphabet.symbols_of(codes) == (old @alphabet).symbols_of(codes)
    }

    query = @query(sequence)
    proof codes_stand_for_symbols(self, sequence, query.codes)
  }

  proof codes_compare_alike(@alphabet, sequence, query.codes, query.codes)
  @last_add_was_new = true
  position = @stored.add(query, frequency)
  @index.add(@stored, early else Listing.new(query.codes, @max_distance))
  @ids.id_at(position)
}

// Removes an entry, and returns the id that it had, which is never given out again. If the sequence
// isn't an entry, it returns none and changes nothing.
//
// An occasional removal takes one to three times as long as building the dictionary.
pub fn Dictionary.remove(edit self, sequence: [Symbol]) -> ignorable Size? {
  claim terminates
  claim never panics except [limits.too_large, limits.too_many_edits]
  claim (result is none) == ((old self).frequency(sequence) is none)
  claim @max_distance == old @max_distance and @next_id() == (old self).next_id()
  claim every id: Int { not @is_id_of(id, sequence) }
  claim if result is some(id) {
    (old self).is_id_of(id, sequence)
      and not @has_id(id)
      and @size() == (old self).size() - 1
      and @keeps_others(old self, id)
  } else {
    identical(self, old self)
  }

  query = @query(sequence)
  spec found = @stored.position_of(query)
  proof is_found_by_its_codes(self, sequence, query.codes, found)
  position = try @stored.remove(query)
  id = @ids.id_at(position)
  @index.remove(@stored, position, Listing.new(query.codes, @max_distance))
  prove not @has_id(id) and @keeps_others(old self, id)
  if rebuilding.is_due(@stored, @index) {
    @rebuild()
  } else {
    relinking.after_removal(@stored, edit @index, position)
  }

  id
}

fn Dictionary.rebuild(edit self) {
  claim @max_distance == old @max_distance and @next_id() == (old self).next_id()
  claim @size() == (old self).size()
  claim every id: Int { @keeps_entry(old self, id) }

  count = @stored.position_count()
  kept = rebuilding.rebuild(edit @stored, edit @index)
  @ids.keep(kept, count)
  prove every id: Int { @keeps_entry(old self, id) } by { keeps_its_id(old self, self, kept, id) }
}

// Gives an entry this frequency, and returns the one that it had. If the sequence isn't an entry,
// it returns none and adds nothing.
pub fn Dictionary.set_frequency(
  edit self,
  sequence: [Symbol],
  frequency: Frequency,
) -> ignorable Frequency? {
  claim never panics
  claim terminates
  claim result == (old self).frequency(sequence)
  claim if result is none { identical(self, old self) }
  claim @max_distance == old @max_distance and @next_id() == (old self).next_id()
  claim @size() == (old self).size()
  claim every id: Int {
    if (old self).is_id_of(id, sequence) {
      @is_id_of(id, sequence) and @frequency_at(id) == frequency
    } else {
      @keeps_entry(old self, id)
    }
  }

  query = @query(sequence)
  proof is_found_by_its_codes(self, sequence, query.codes, @stored.position_of(query))
  position = try @stored.position_of(query)
  replaced = @stored.frequency(position)
  @stored.set_frequency(position, frequency)
  replaced
}

// Returns every entry that's within `max_distance` edits of the query. Nearer ones come first, then
// more frequent ones, and then those that were added earlier.
pub fn Dictionary.lookup(self, query: [Symbol], max_distance: Distance) -> List<Match<Symbol>>
    fails DistanceTooLarge {
  claim terminates
  claim never panics except [limits.too_many_edits]
  claim fails == (max_distance > @max_distance)

  // No entry that's near enough is missed.
  claim if succeeds {
    every id: Int {
      if @has_id(id) and distance.between(query, @sequence_at(id)) <= max_distance {
        any found in result { found.id == id }
      }
    }
  }

  // Each match is an entry that's near enough, with its true distance and frequency.
  claim if succeeds {
    every found in result {
      @is_true_match(query, found) and found.distance <= max_distance
    }
  }

  // No sequence appears twice.
  claim if succeeds {
    every later in 0..result.size {
      every earlier in 0..later { result[earlier].sequence != result[later].sequence }
    }
  }

  // The matches are in order.
  claim if succeeds {
    every at in 1..result.size { is_better(result[at - 1], result[at]) }
  }

  if max_distance > @max_distance {
    fail DistanceTooLarge { requested: max_distance, max_distance: @max_distance }
  }

  if not @index.has_size_near(query.size, max_distance) { return [] }

  encoded = @query(query)
  proof codes_stand_for_symbols(self, query, encoded.codes)
  hits = search.hits(@index, @stored, encoded, max_distance)
  matches = @matches(hits)
  prove every later in 0..hits.size {
    every earlier in 0..later { matches[earlier].sequence != matches[later].sequence }
  } by {
    ranking.order_is_transitive(hits, @stored, earlier, later)
    alphabet.symbols_differ(
      @alphabet,
      @stored.sequences[hits[earlier].position],
      @stored.sequences[hits[later].position],
    )
  }

  matches
}

simd fn Dictionary.matches(self, hits: [Hit]) -> List<Match<Symbol>> {
  proved require ranking.are_stored(hits, @stored)
  claim result.size == hits.size and every at in 0..hits.size { @is_match_of(result[at], hits[at]) }

  hits.map(hit => Match {
    sequence: @decode(hit.position),
    distance: hit.distance,
    frequency: @stored.frequency(hit.position),
    id: @ids.id_at(hit.position),
  })
}

fn Dictionary.read_back(self, position: Position) -> Entry<Symbol> {
  proved require @stored.is_present(position)
  claim @is_true_entry(result) and result.id == @ids.id_at(position)

  Entry {
    sequence: @decode(position),
    frequency: @stored.frequency(position),
    id: @ids.id_at(position),
  }
}

fn Dictionary.query(self, sequence: [Symbol]) -> Query {
  claim @alphabet.encodes(sequence, result.codes)

  @stored.query(@alphabet.encode(sequence))
}

inline fn Dictionary.decode(self, position: Position) -> List<Symbol> {
  proved require position < @stored.position_count()
  claim result == @alphabet.symbols_of(@stored.sequences[position])

  @stored.map_codes(position, code => copy @alphabet.symbol(code))
}

// The claims above are written in terms of these definitions.

// The number of ids that have been given out.
pub spec fn Dictionary.next_id(self) -> Int { @ids.dropped + @stored.position_count() }

// Whether a present entry has this id.
pub spec fn Dictionary.has_id(self, id: Int) -> Bool {
  claim if result { 0 <= id < @next_id() }

  @stored.is_present(@ids.find(id))
}

// The sequence of the entry that has this id.
pub spec fn Dictionary.sequence_at(self, id: Int) -> [Symbol] {
  require @has_id(id)

  @alphabet.symbols_of(@stored.sequences[@ids.find(id)])
}

// The frequency of the entry that has this id.
pub spec fn Dictionary.frequency_at(self, id: Int) -> Int {
  require @has_id(id)

  @stored.frequency(@ids.find(id))
}

pub spec fn Dictionary.is_id_of(self, id: Int, sequence: [Symbol]) -> Bool {
  @has_id(id) and @sequence_at(id) == sequence
}

// Whether this id means what it did before: the same sequence and frequency, or no entry.
pub spec fn Dictionary.keeps_entry(self, before: Dictionary<Symbol>, id: Int) -> Bool {
  if not before.has_id(id) { return not @has_id(id) }
  @is_id_of(id, before.sequence_at(id)) and @frequency_at(id) == before.frequency_at(id)
}

// Whether every id but this one does.
pub spec fn Dictionary.keeps_others(self, before: Dictionary<Symbol>, id: Int) -> Bool {
  every other: Int { other == id or @keeps_entry(before, other) }
}

pub spec fn Dictionary.is_true_entry(self, found: Entry<Symbol>) -> Bool {
  @is_id_of(found.id, found.sequence) and found.frequency == @frequency_at(found.id)
}

// Whether the data has the dictionary's largest distance, its next id and just its entries.
pub spec fn Dictionary.is_saved_in(self, saved: Saved<Symbol>) -> Bool {
  saved.max_distance == @max_distance
    and saved.next_id == @next_id()
    and saved.entries.size == @size()
    and (every found in saved.entries { @is_true_entry(found) })
    and every id: Int {
      if @has_id(id) {
        any found in saved.entries { found.id == id }
      }
    }
}

// The ids rise, up to a next one that's within the limit, and no sequence appears twice.
pub spec fn is_undamaged<Symbol: Key + Copy + Owned>(saved: Saved<Symbol>) -> Bool {
  saved.next_id <= 1 << 55 and every later in 0..saved.entries.size {
    saved.entries[later].id < saved.next_id and every earlier in 0..later {
      saved.entries[earlier].id < saved.entries[later].id
        and saved.entries[earlier].sequence != saved.entries[later].sequence
    }
  }
}

// Whether a match tells the truth about one of the entries.
pub spec fn Dictionary.is_true_match(self, query: [Symbol], found: Match<Symbol>) -> Bool {
  @is_id_of(found.id, found.sequence)
    and found.frequency == @frequency_at(found.id)
    and found.distance == distance.between(query, @sequence_at(found.id))
}

// Nearer matches come first, then more frequent ones, then those that were added earlier.
pub spec fn is_better<Symbol: Owned>(a: Match<Symbol>, b: Match<Symbol>) -> Bool {
  if a.distance != b.distance { return a.distance < b.distance }
  if a.frequency != b.frequency { return a.frequency > b.frequency }
  a.id < b.id
}
