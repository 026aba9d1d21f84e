// Compares the package with a plain list, while entries come and go and their frequencies change.

import random
import ./helpers { Change, Twins }

// With few words and small frequencies, there are many matches, repeats and ties.
type Letter = u8 where it < 2
type Word = List<Letter> where it.size <= 3
type Small = Int where 0 <= it <= 3

test "any changes agree with a plain list" (
  max_distance: Small,
  steps: List<(Change, Word, Small)>,
) {
  var twins = Twins<u8>.new(max_distance)
  for (change, word, frequency) in steps.first_items(60) {
    sequence = word.map(letter => u8(letter))
    twins.change(change, sequence, frequency)
    twins.expect_same_matches(sequence)
    twins.expect_same_entries()
  }
}

test "changes agree with a plain list, wherever the restarts come" (
  max_distance: Small,
  steps: List<(Change, Word, Small, Bool)>,
) {
  var twins = Twins<u8>.new(max_distance)
  for (change, word, frequency, is_restarted) in steps.first_items(40) {
    sequence = word.map(letter => u8(letter))
    twins.change(change, sequence, frequency)
    if is_restarted { twins.restart() }
    twins.expect_same_matches(sequence)
    twins.expect_same_entries()
  }
}

// Each entry ends with the same letters, so that long ones are near each other too. At distance 3,
// only the longer entries are costly.
test "a dictionary that grows, shrinks and is emptied agrees with a plain list" {
  (max_distance, ending, count) =
    each((0, 0, 600), (1, 0, 600), (2, 0, 600), (2, 12, 300), (1, 40, 100), (3, 81, 20))
  is_restarted = each(false, true)
  var rng = random.new(1), twins = Twins<u8>.new(max_distance)
  pool = List.filled_by(count, _ => {
    List.filled_by(rng.below(7), _ => "ACGT"[rng.below(4)])
      + List.filled_by(ending, at => "abcdefghij"[at % 10])
  })

  for usual in [Change.add, :remove, :add, :set_frequency, :remove, :remove, :add] {
    for _ in 0..count {
      change = if rng.below(2) == 0 { usual } else { Change.all[rng.below(3)] }
      twins.change(change, pool[rng.below(count)], rng.below(3))
      if rng.below(count) < 10 { twins.expect_same_matches(pool[rng.below(count)]) }
    }

    if is_restarted { twins.restart() }
    twins.expect_same_entries()
  }

  for change in [Change.remove, :add] {
    for sequence in pool { twins.change(change, sequence, 1) }
    if is_restarted { twins.restart() }
    twins.expect_same_matches(pool[0])
    twins.expect_same_entries()
  }
}

// Each crowd makes the dictionary stop remembering neighbors, and its removal makes it catch up.
test "entries that outlast one crowd after another agree with a plain list" {
  max_distance = each(2, 3)
  var rng = random.new(1), twins = Twins<u8>.new(max_distance)
  crowd = List.filled_by(300, n => copy "{n}".bytes)
  pool = List.filled_by(40, _ => List.filled_by(2 + rng.below(6), _ => "ACGT"[rng.below(4)]))
  for change in [Change.add, :remove].repeat(2) {
    for at, sequence in crowd {
      twins.change(change, sequence, 1)
      if at % 10 == 0 {
        twins.change(Change.all[rng.below(2)], pool[rng.below(40)], 1)
      }
    }

    for query in pool { twins.expect_same_matches(query) }
  }
}
