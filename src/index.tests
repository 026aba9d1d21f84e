import random
import ./helpers { Changing, codes_of, index_of, met_by, neighbors_of, random_words }
import ./probing

test "nothing is lost as the buckets are doubled, even several times for one entry" {
  long = "abcdefghijklmnopqrstuvwxyz".repeat(5)
  index = index_of(2, ["cat", long, "dog"])
  expect index.posting_count > 2 * batch_postings
  expect met_by(index, "cut", 1) == [0]
  expect met_by(index, long[2..], 2).has(1)
}

test "an entry is unfiled until its batch is full" {
  var both = Changing.new(1)
  for position in 0..batch_entries {
    expect both.index.unfiled == List.filled_by(position, at => Position(at))
    expect met_by(both.index, "word 0", 1) == []
    both.add_one("word {position}")
  }

  expect both.index.unfiled == [] and met_by(both.index, "word 0", 0) == [0]
}

// Every lookup measures the unfiled entries, and these can't be measured in lanes.
test "few entries are unfiled, if they're slow to measure and have hundreds of postings" {
  (max_distance, size) = each((3, 12), (3, 16), (2, 30), (1, 300))
  var both = Changing.new(max_distance), rng = random.new(1)
  for word in random_words(40, "abcdefghijklmnopqrstuvwxyz", size, edit rng) {
    both.add_one(word)
    expect both.index.unfiled.size <= 3
  }
}

// At distance 2, a sequence of 446 symbols has up to 99,682 remainders, and one of 447 has 100,129.
test "an entry is costly just if it has too many remainders, however long it is" {
  long = "abcdefghij".repeat(45)
  index = index_of(2, [long[..446], long[..447], "-".repeat(4000)])
  expect index.costly.positions == [1] and index.posting_count == 99_682 + 3
}

// Measuring or searching needlessly wouldn't make an answer wrong, so no other test would notice.
test "costly entries and short ones cost each other's lookups nothing" {
  long = "abcdefghij".repeat(100)
  var both = Changing.new(2)
  for word in ["status", long] { both.add_one(word) }

  expect both.index.unfiled == [] and neighbors_of(both.index, 0, 2) == [(0, 0)]
  expect both.index.costly_near(each(6, 997, 1003), 2) == []
  expect both.index.costly_near(each(998, 1002), 2) == [1]
  expect probing.candidates(both.index, codes_of(long), 2, budget: 0) is some([])
}

test "the room for a batch's pairs isn't kept, if there were many" {
  long = "abcdefghijklmno"
  index = index_of(8, ["{long}x", "{long}y"])
  expect index.neighbors.is_kept and neighbors_of(index, 0, 1) == [(0, 0), (1, 1)]
  expect index.parts.all(part => part.near_pairs.is_empty())
}

// A lookup leaves out the removed entries that it meets, so no other test would notice these.
test "a search doesn't meet a word's earlier entries, however often it has come and gone" {
  var both = Changing.new(2)
  both.add(["stash", "status"])
  for _ in 0..100 {
    both.remove(["status"])
    both.add(["status"])
  }

  expect met_by(both.index, "stats", 2) == [0, 101]
}

test "removed entries, costly or not, no longer make a lookup measure or search" {
  long = "abcdefghij".repeat(100)
  var both = Changing.new(2)
  both.add(["status", long, long[..100], long[..500]])
  both.remove([long[..100], long[..500]])
  expect both.index.costly_near(1000, 2) == [1] and both.index.indexed.positions == [0]
  expect not both.index.has_size_near(each(100, 500), 2)
}

// Entries that take up positions, and have few postings or none.
type Slight = costly | tiny | same_word_gone | other_words_gone
type Count = Int where 0 <= it <= 1500
type Past = List<(Slight, Count)> where it.size <= 2

fn live_through(edit both: Changing, past: Past) {
  for (kind, count) in past {
    for _ in 0..count {
      position = both.stored.position_count()
      word: Text = match kind {
        :costly => "{"abcdefghij".repeat(45)}{position}"
        :tiny => "{Char(u8('a' + position % 26))}{position / 26}"
        :same_word_gone => "test"
        :other_words_gone => "{position}"
      }

      both.add([word])
      if kind is :same_word_gone | :other_words_gone { both.remove([word]) }
    }
  }
}

// These queries have no symbol of any entry's, so all that they meet is met needlessly.
test "whatever came before an index's barcodes, most searches meet no needless entry" (
  past: Past,
  seed: u64,
) {
  var both = Changing.new(2), rng = random.new(seed)
  live_through(edit both, past)
  both.add(random_words(1000, "ACGT", 16, edit rng))
  queries = random_words(100, "WXYZ", 16, edit rng)
  expect queries.sum(query => met_by(both.index, query, 2).size) <= 20
}
