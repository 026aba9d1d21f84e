// What the tests of the package's calls share. src/helpers.tests is for those of its insides.

import didyoumean { Dictionary, Distance, Entry }
import ./model

// Returns each match's id and distance.
pub fn ids_near<Symbol: Key + Copy + Owned>(
  dictionary: Dictionary<Symbol>,
  query: [Symbol],
  max_distance: Distance = 2,
) -> List<(Int, Int)> {
  dictionary.lookup(query, max_distance).map(found => (found.id, found.distance))
}

// A dictionary, and a plain list that has had the same changes. Each change has to return the same
// from both.
pub data Twins<Symbol: Key + Copy + Owned> {
  dictionary: Dictionary<Symbol>,
  entries: List<model.Entry<Symbol>> = [],
}

pub fn Twins.new(max_distance: Distance) -> Twins<Symbol> {
  Twins { dictionary: Dictionary<Symbol>.new(max_distance) }
}

pub fn Twins.add(edit self, sequence: [Symbol], frequency: Int) {
  expect @dictionary.add(sequence, frequency) == model.add(edit @entries, sequence, frequency)
}

pub fn Twins.remove(edit self, sequence: [Symbol]) {
  expect @dictionary.remove(sequence) == model.remove(edit @entries, sequence)
}

pub type Change = add | remove | set_frequency

pub fn Twins.change(edit self, change: Change, sequence: [Symbol], frequency: Int) {
  match change {
    :add => @add(sequence, frequency)
    :remove => @remove(sequence)
    :set_frequency => {
      replaced = model.set_frequency(edit @entries, sequence, frequency)
      expect @dictionary.set_frequency(sequence, frequency) == replaced
    }
  }
}

// The plain list doesn't notice a restart.
pub fn Twins.restart(edit self) { @dictionary = Dictionary<Symbol>.restore(@dictionary.save()) }

// Compares the query's lookup at each distance up to the largest, and its frequency.
pub fn Twins.expect_same_matches(self, query: [Symbol]) {
  expected = model.lookup(@entries, query, @dictionary.max_distance)
  for limit in 0..=@dictionary.max_distance {
    rows: List<model.Row<Symbol>> = @dictionary.lookup(query, limit)
      .map(found => (found.sequence, found.distance, found.frequency, found.id))
    expect rows == expected.filter(row => row.1 <= limit)
  }

  expect @dictionary.frequency(query)
    == model.id_of(@entries, query).map(id => @entries[id].frequency)
}

pub fn Twins.expect_same_entries(self) {
  var present = List<Entry<Symbol>>()
  for id, entry in @entries {
    if entry.is_present {
      present.push(Entry { sequence: entry.sequence, frequency: entry.frequency, id })
      expect @dictionary.entry(id) == present.last()
    } else {
      expect @dictionary.entry(id) is none
    }
  }

  expect @dictionary.entries() == present and @dictionary.size() == present.size
  expect @dictionary.entry(-1) is none and @dictionary.entry(@entries.size) is none
}
