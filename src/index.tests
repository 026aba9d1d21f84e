import random
import ../test/model
import ./helpers { Changing, candidates, codes_of, index_of, random_words }
import ./probing

test "the candidates are the entries that share a remainder" {
  index = index_of(2, ["abcd", "cdxy", "wxyz", "abcdef", "ab", "abcdefg"])
  expect candidates(index, "abcd", 2) == [0, 1, 3, 4]
}

// Extra candidates wouldn't make an answer wrong, so no other test would notice them.
test "a lookup below the largest distance meets no entry by its deepest remainders" {
  index = index_of(2, ["abcd", "abcxy", "abcdxy", "abcx"])
  expect candidates(index, "abcd", 1) == [0, 3]
}

// Giving up too soon wouldn't make an answer wrong either.
test "a search gives up only if its remainders or its postings are over the budget" {
  index = index_of(1, List.filled_by(10, n => "abc{n}"))

  // Each of these has five remainders, and one of the second's leads to all ten entries.
  expect probing.candidates(index, codes_of("wxyz"), 1, budget: 4) is none
  expect probing.candidates(index, codes_of("wxyz"), 1, budget: 5) is some([])
  expect probing.candidates(index, codes_of("abcx"), 1, budget: 9) is none
  expect probing.candidates(index, codes_of("abcx"), 1, budget: 10)?.size == 10
}

type RunSize = Int where 1 <= it <= 60
type Runs = List<RunSize> where 1 <= it.size <= 8
type Limit = Int where 1 <= it <= 3

// The entry has the query's size and none of its symbols, so there are no postings to count.
test "a search gives up just if the query has more remainders than the budget, whatever its runs" (
  runs: Runs,
  limit: Limit,
) {
  query = List.filled_by(runs.size, at => "ab"[at % 2..][..1].repeat(runs[at])).join("")
  index = index_of(limit, ["-".repeat(query.size)])
  count = Listing.new(codes_of(query), index.max_distance).fingerprints.size
  expect probing.candidates(index, codes_of(query), limit, budget: count) is not none
  expect probing.candidates(index, codes_of(query), limit, budget: count - 1) is none
}

test "nothing is lost as the buckets are doubled, even several times for one entry" {
  long = "abcdefghijklmnopqrstuvwxyz".repeat(5)
  index = index_of(2, ["cat", long, "dog"])
  expect index.posting_count > 2 * batch_postings
  expect candidates(index, "cut", 1) == [0]
  expect candidates(index, long[2..], 2).has(1)
}

test "an entry is unfiled until its batch is full" {
  var both = Changing.new(1)
  for position in 0..batch_entries {
    expect both.index.unfiled == List.filled_by(position, at => Position(at))
    expect candidates(both.index, "word 0", 1) == []
    both.add_one("word {position}")
  }

  expect both.index.unfiled == [] and candidates(both.index, "word 0", 0) == [0]
}

// Every lookup measures the unfiled entries, and these can't be measured in lanes.
test "few entries are unfiled, if they're slow to measure and have hundreds of postings" {
  (max_distance, size) = each((3, 12), (3, 16), (2, 30), (1, 300))
  var both = Changing.new(max_distance), rng = random.new(1)
  for word in random_words(40, "abcdefghijklmnopqrstuvwxyz", size, edit rng) {
    both.add_one(word)
    expect both.index.unfiled.size <= 3
  }
}

fn neighbors_of(index: Index, position: Position, limit: Int) -> List<(Int, Int)>? {
  var hits = List<entries.Hit>()
  if not index.neighbors.list(position, limit, edit hits) { return none }
  hits.map(hit => (Int(hit.position), Int(hit.distance))).sorted()
}

test "an entry's neighbors are known, unless there are too many or one is too far" {
  long = "long".repeat(5)
  index =
    index_of(2, ["alone", "barge", "large", "larger", "cup", "cut", "cub", "cud", long, "{long}s"])
  expect neighbors_of(index, 0, 2) == [(0, 0)]
  expect neighbors_of(index, 1, 2) == [(1, 0), (2, 1), (3, 2)]
  expect neighbors_of(index, 1, 1) == [(1, 0), (2, 1)]
  expect neighbors_of(index, each(Position(4), 7), 2) is none
  expect neighbors_of(index, 8, 2) == [(8, 0), (9, 1)]
  expect neighbors_of(index, 9, 2) == [(8, 1), (9, 0)]
  expect neighbors_of(index_of(3, ["abcd", "axyz"]), 0, 3) is none
}

test "an entry that shares a remainder with another, and isn't near it, isn't its neighbor" {
  stem = each("", "long".repeat(5))
  expect neighbors_of(index_of(3, ["{stem}abcdef", "{stem}defxyz"]), 0, 3) == [(0, 0)]
}

// Measuring these against each other would take billions of steps.
test "neighbors aren't kept if the largest distance is huge" {
  expect not index_of(Int.max_value(), ["a".repeat(50_000), "b".repeat(50_000)]).neighbors.is_kept
}

test "a crowd stops the keeping of neighbors" {
  words = List.filled_by(600, n => "{n}")
  index = index_of(2, ["lonely"] + words)
  expect not index.neighbors.is_kept and neighbors_of(index, 0, 2) is none
}

// Its pairs are all with itself, so it's the work that's over the budget, and not their number.
test "neighbors aren't kept once an entry has the same remainders thousands of times" {
  index = index_of(8, ["lonely", "AC".repeat(8) + "A"])
  expect index.costly.positions.is_empty()
  expect not index.neighbors.is_kept and candidates(index, "lonely", 0) == [0]
}

// At distance 2, a sequence of 446 symbols has up to 99,682 remainders, and one of 447 has 100,129.
test "an entry is costly just if it has too many remainders, however long it is" {
  long = "abcdefghij".repeat(45)
  index = index_of(2, [long[..446], long[..447], "-".repeat(4000)])
  expect index.costly.positions == [1] and index.posting_count == 99_682 + 3
}

// Measuring or searching needlessly wouldn't make an answer wrong, so no other test would notice.
test "costly entries and short ones cost each other's lookups nothing" {
  long = "abcdefghij".repeat(100)
  var both = Changing.new(2)
  for word in ["status", long] { both.add_one(word) }

  expect both.index.unfiled == [] and neighbors_of(both.index, 0, 2) == [(0, 0)]
  expect both.index.costly_near(each(6, 997, 1003), 2) == []
  expect both.index.costly_near(each(998, 1002), 2) == [1]
  expect probing.candidates(both.index, codes_of(long), 2, budget: 0) is some([])
}

test "the room for a batch's pairs isn't kept, if there were many" {
  long = "abcdefghijklmno"
  index = index_of(8, ["{long}x", "{long}y"])
  expect index.neighbors.is_kept and neighbors_of(index, 0, 1) == [(0, 0), (1, 1)]
  expect index.parts.all(part => part.near_pairs.is_empty())
}

// A lookup leaves out the removed entries that it meets, so no other test would notice these.
test "a search doesn't meet a word's earlier entries, however often it has come and gone" {
  var both = Changing.new(2)
  both.add(["stash", "status"])
  for _ in 0..100 {
    both.remove(["status"])
    both.add(["status"])
  }

  expect candidates(both.index, "stats", 2) == [0, 101]
}

test "removed entries, costly or not, no longer make a lookup measure or search" {
  long = "abcdefghij".repeat(100)
  var both = Changing.new(2)
  both.add(["status", long, long[..100], long[..500]])
  both.remove([long[..100], long[..500]])
  expect both.index.costly_near(1000, 2) == [1] and both.index.indexed.positions == [0]
  expect not both.index.has_size_near(each(100, 500), 2)
}

test "a neighbor that comes and goes doesn't make an entry overfull" {
  var both = Changing.new(2)
  both.add(["barge", "bargee"])
  for _ in 0..5 {
    both.add(["large"])
    both.remove(["large"])
  }

  expect neighbors_of(both.index, 0, 2) == [(0, 0), (1, 1)]
}

test "an overfull entry's neighbors are known again as soon as it's down to two" {
  var both = Changing.new(1)
  family = List.filled_by(9, n => "barge{n}")
  both.add(["barge"] + family)
  for word in family[..7] {
    expect neighbors_of(both.index, 0, 1) is none
    both.remove([word])
  }

  expect neighbors_of(both.index, 0, 1) == [(0, 0), (8, 1), (9, 1)]
}

// Among this many others, some of its buckets have spilled, and keep its postings for a while.
test "an entry that comes and goes isn't made overfull by its earlier selves" {
  var both = Changing.new(2), rng = random.new(1)
  others = List.filled_by(1300, _ => List.filled_by(8, _ => u8('a' + rng.below(26))).utf8_lossy())
  both.add(others)
  for position in 1300..1310 {
    both.add(["0123456789"])
    expect neighbors_of(both.index, Position(position), 2) == [(position, 0)]
    both.remove(["0123456789"])
  }
}

// Together, these would be over the budget of pairs several times.
test "neighbors are still kept after many small families have passed through" {
  var both = Changing.new(2)
  (size, rounds) = each((8, 600), (30, 60))
  for round in 0..rounds {
    family = List.filled_by(size, at => "{round} family {Char(u8('A' + at))}")
    both.add(family)
    both.remove(family)
  }

  expect both.index.neighbors.is_kept
}

test "neighbors are kept again once a crowd is removed, even of the entries that came after it" {
  crowd = each(List.filled_by(600, n => "{n}"), ["AC".repeat(220), "CA".repeat(220)])
  var both = Changing.new(2)
  both.add(["barge"])
  both.add(crowd)
  both.add(["large", "lonely", "abcdefghij".repeat(100), "larger"])
  expect not both.index.neighbors.is_kept

  both.remove(crowd)
  large = 1 + crowd.size
  expect both.index.neighbors.is_kept
  expect neighbors_of(both.index, 0, 2) == [(0, 0), (large, 1), (large + 3, 2)]
  expect neighbors_of(both.index, Position(large), 1) == [(0, 1), (large, 0), (large + 3, 1)]
  expect neighbors_of(both.index, Position(large + 1), 2) == [(large + 1, 0)]
}

// Their pairs are slow to measure, so a small crowd of them is over the budget.
test "neighbors are kept again once a small crowd of long entries is removed" {
  crowd =
    List.filled_by(144, n => "abcdefghijklmnop{Char(u8('A' + n / 12))}{Char(u8('M' + n % 12))}")
  var both = Changing.new(2)
  both.add(crowd)
  expect not both.index.neighbors.is_kept
  both.remove(crowd)
  expect both.index.neighbors.is_kept
}

// The words are scattered, so they make no crowd, but they have several budgets of pairs.
test "catching up on many pairs is spread over several removals" {
  var both = Changing.new(2), rng = random.new(1)
  crowd = List.filled_by(600, n => "{n}")
  both.add(crowd + random_words(3000, "ACGT", 8, edit rng))
  var steps = Set.of([both.index.neighbors.linked_count()])
  for word in crowd {
    both.remove([word])
    steps.add(both.index.neighbors.linked_count())
  }

  expect both.index.neighbors.is_kept and steps.size > 3
}

test "neighbors aren't kept again while most of the crowd is there" {
  words = List.filled_by(600, n => "{n}")
  var both = Changing.new(2)
  both.add(words)
  for word in words[..200] {
    both.remove([word])
    expect not both.index.neighbors.is_kept
  }
}

// Entries that take up positions, and have few postings or none.
type Slight = costly | tiny | same_word_gone | other_words_gone
type Count = Int where 0 <= it <= 1500
type Past = List<(Slight, Count)> where it.size <= 2

fn live_through(edit both: Changing, past: Past) {
  for (kind, count) in past {
    for _ in 0..count {
      position = both.stored.position_count()
      word: Text = match kind {
        :costly => "{"abcdefghij".repeat(45)}{position}"
        :tiny => "{Char(u8('a' + position % 26))}{position / 26}"
        :same_word_gone => "test"
        :other_words_gone => "{position}"
      }

      both.add([word])
      if kind is :same_word_gone | :other_words_gone { both.remove([word]) }
    }
  }
}

// These queries have no symbol of any entry's, so all that they meet is met needlessly.
test "whatever came before an index's barcodes, most searches meet no needless entry" (
  past: Past,
  seed: u64,
) {
  var both = Changing.new(2), rng = random.new(seed)
  live_through(edit both, past)
  both.add(random_words(1000, "ACGT", 16, edit rng))
  queries = random_words(100, "WXYZ", 16, edit rng)
  expect queries.sum(query => candidates(both.index, query, 2).size) <= 20
}

type Letter = Int where 0 <= it <= 2
type Ending = List<Letter> where it.size <= 5
type Change = add(Ending) | remove(u8)
type Changes = List<Change> where it.size <= 20

fn apply(edit both: Changing, change: Change, stem: Str, edit present: List<Text>) {
  match change {
    :add(ending) => {
      word: Text = "{stem}{ending.map(letter => "abc"[letter]).utf8_lossy()}"
      if not present.has(word) {
        both.add([word])
        present.push(word)
      }
    }
    :remove(number) => if not present.is_empty() {
      both.remove([present.remove(number % present.size)])
    }
  }
}

// An entry's lookup needs a search just if it has over two neighbors, or one that's 3 edits away.
fn expect_neighbors(both: Changing, present: [Text]) {
  positions = present.map(
    word => both.stored.position_of(both.stored.query(codes_of(word))) else panic("it's there")
  )
  for at, word in present {
    near = List
      .filled_by(present.size, other => {
        (Int(positions[other]), model.distance(word.bytes, present[other].bytes))
      })
      .filter(each => each.1 <= both.index.max_distance)

    known = neighbors_of(both.index, positions[at], both.index.max_distance)
    if near.size <= 3 and near.all(each => each.1 <= 2) {
      expect known == near
    } else {
      expect known is none
    }
  }
}

// The crowd makes the index stop keeping neighbors, and is near the shortest words.
test "whose neighbors are known depends on nothing but the present entries" (
  max_distance: Limit,
  is_long: Bool,
  first: Changes,
  in_a_crowd: Changes?,
  last: Changes,
) {
  var both = Changing.new(max_distance), present = List<Text>()
  stem = if is_long { "ABCDEFGHIJKLMNOPQ" } else { "" }
  for change in first {
    apply(edit both, change, stem, edit present)
    expect_neighbors(both, present)
  }

  if in_a_crowd is some(changes) and max_distance > 1 {
    crowd = List.filled_by(400, n => "{n}")
    both.add(crowd)
    expect not both.index.neighbors.is_kept
    for change in changes { apply(edit both, change, stem, edit present) }
    both.remove(crowd)
    expect_neighbors(both, present)
  }

  for change in last {
    apply(edit both, change, stem, edit present)
    expect_neighbors(both, present)
  }
}
