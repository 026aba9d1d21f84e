// This file is only here for its proofs. A generic function is proved for the types that it's
// called with, so these functions call the package with the commonest kinds of symbol. The claims
// here are about harm, and are worded without the package's own rules.

import ./didyoumean { Dictionary, Distance, Frequency }
import ./src/distance
import ./src/proofs/restarts

pub fn with_bytes(edit dictionary: Dictionary<u8>, sequence: [u8], frequency: Frequency) {
  use_every_call(edit dictionary, sequence, frequency)
}

pub fn with_chars(edit dictionary: Dictionary<Char>, sequence: [Char], frequency: Frequency) {
  use_every_call(edit dictionary, sequence, frequency)
}

pub fn with_numbers(edit dictionary: Dictionary<Int>, sequence: [Int], frequency: Frequency) {
  use_every_call(edit dictionary, sequence, frequency)
}

pub fn with_words(edit dictionary: Dictionary<Text>, sequence: [Text], frequency: Frequency) {
  use_every_call(edit dictionary, sequence, frequency)
}

pub type Base = a | c | g | t

pub fn with_a_variant(edit dictionary: Dictionary<Base>, sequence: [Base], frequency: Frequency) {
  use_every_call(edit dictionary, sequence, frequency)
}

fn use_every_call<Symbol: Key + Copy + Owned>(
  edit dictionary: Dictionary<Symbol>,
  sequence: [Symbol],
  frequency: Frequency,
) {
  _ = Dictionary<Symbol>.new(dictionary.max_distance).frequency(sequence)
  _ = is_suggested_first(edit dictionary, sequence, frequency, dictionary.max_distance)
  _ = is_never_suggested(edit dictionary, sequence, sequence, dictionary.max_distance)
  _ = keeps_its_meaning(edit dictionary, sequence, frequency, 0)
  _ = survives_a_restart(dictionary)
  _ = suggests_the_same(dictionary, sequence, dictionary.max_distance)
  _ = is_never_given_again(edit dictionary, sequence, sequence, frequency)
}

// A sequence that's typed correctly is never "corrected": once it's added, it's the first
// suggestion for itself, however frequent the entries near it are.
fn is_suggested_first<Symbol: Key + Copy + Owned>(
  edit dictionary: Dictionary<Symbol>,
  sequence: [Symbol],
  frequency: Frequency,
  limit: Distance,
) -> Bool {
  claim if succeeds { result }

  id = dictionary.add(sequence, frequency)
  matches = dictionary.lookup(sequence, limit)
  proof distance.is_zero_if_equal(sequence, dictionary.sequence_at(id))
  prove every at in 0..matches.size { matches[0].distance <= matches[at].distance }
  best = matches.first() else return false
  best.sequence == sequence
}

// Once a mistake has been removed, no query brings it back.
fn is_never_suggested<Symbol: Key + Copy + Owned>(
  edit dictionary: Dictionary<Symbol>,
  mistake: [Symbol],
  query: [Symbol],
  limit: Distance,
) -> Bool {
  claim if succeeds { result }

  dictionary.remove(mistake)
  dictionary.lookup(query, limit).all(found => found.sequence != mistake)
}

// Data that's keyed by an id never comes to belong to another entry. Whatever is done to a
// sequence, that id gives the entry that it did before, or none if it was this sequence's.
fn keeps_its_meaning<Symbol: Key + Copy + Owned>(
  edit dictionary: Dictionary<Symbol>,
  sequence: [Symbol],
  frequency: Frequency,
  id: Size,
) -> Bool {
  claim if succeeds { result }

  before = dictionary.entry(id) else return true
  dictionary.set_frequency(sequence, frequency)
  dictionary.remove(sequence)
  dictionary.add(sequence, frequency)
  after = dictionary.entry(id) else return before.sequence == sequence
  before.sequence != sequence
    and after.sequence == before.sequence
    and after.frequency == before.frequency
}

// A restart is never refused, and changes nothing in the list.
fn survives_a_restart<Symbol: Key + Copy + Owned>(dictionary: Dictionary<Symbol>) -> Bool {
  claim succeeds and result

  restored = Dictionary<Symbol>.restore(dictionary.save())
  (before, after) = (dictionary.entries(), restored.entries())
  proof restarts.lists_agree(before, after, before.size)
  after == before
}

// Nor does it change any lookup's matches, or their order.
fn suggests_the_same<Symbol: Key + Copy + Owned>(
  dictionary: Dictionary<Symbol>,
  query: [Symbol],
  limit: Distance,
) -> Bool {
  claim if limit <= dictionary.max_distance { succeeds and result }

  restored = Dictionary<Symbol>.restore(dictionary.save())
  prove every id: Int { restored.keeps_entry(dictionary, id) }
  (before, after) = (dictionary.lookup(query, limit), restored.lookup(query, limit))
  proof restarts.matches_agree(before, after)
  after == before
}

// No barcode inherits the sample of one that was removed before a restart, even the newest.
fn is_never_given_again<Symbol: Key + Copy + Owned>(
  edit dictionary: Dictionary<Symbol>,
  removed: [Symbol],
  added: [Symbol],
  frequency: Frequency,
) -> Bool {
  claim if succeeds { result }

  id = dictionary.remove(removed) else return true
  var restored = Dictionary<Symbol>.restore(dictionary.save())
  restored.add(added, frequency) != id
}

// The claims rest on a recurrence. These check it against what a person means by one mistake,
// anywhere in a sequence of any size.
pub proof fn one_mistake_is_one_edit(before: [Int], after: [Int], x: Int, y: Int) {
  claim distance.between(before + [x] + after, before + after) == 1
  claim distance.between(before + after, before + [x] + after) == 1
  claim if x != y {
    distance.between(before + [x] + after, before + [y] + after) == 1
  }

  claim if x != y {
    distance.between(before + [x, y] + after, before + [y, x] + after) == 1
  }

  distance.one_edit_apart(before + [x] + after, before + after, before.size, after.size)
  distance.is_symmetric(before + [x] + after, before + after)
  if x != y {
    distance.one_edit_apart(before + [x] + after, before + [y] + after, before.size, after.size)
    distance.one_edit_apart(
      before + [x, y] + after,
      before + [y, x] + after,
      before.size,
      after.size,
    )
  }
}
