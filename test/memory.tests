// Checks that a call's memory is in proportion to the dictionary, whatever the call is given.

import didyoumean { Dictionary }
import random
import tasks
import ../src/index { is_indexed }
import ./helpers { Twins }
import ./model

// Returns the matches, or fails if the lookup needs more memory than this.
fn suggest_within(memory: Size, dictionary: Dictionary<u8>, query: [u8], limit: Int) -> List<Text> {
  tasks.isolated(
    limits: tasks.Limits { memory },
    () => dictionary.lookup(query, limit).map(found => found.sequence.utf8_lossy()),
  )
}

fn commands(max_distance: Int) -> Dictionary<u8> {
  var dictionary = Dictionary<u8>.new(max_distance)
  for word in "status commit push".words() { dictionary.add(word, 1) }
  dictionary
}

test "a pasted query is cheap, even if one entry is longer still" {
  var dictionary = commands(3)
  dictionary.add("-".repeat(4000), 1)
  expect is_indexed("-".repeat(4000), 3)
  expect suggest_within(1 << 20, dictionary, "pasted".repeat(500), 3) == []
}

test "a long query is cheap, even if the largest distance is huge" {
  query = "git push --force-with-lease origin main status"
  expect suggest_within(1 << 20, commands(Int.max_value()), query, Int.max_value())
    == ["status", "commit", "push"]
}

// The entries are all cheap to add: a crowd of short ones, and a few runs of one symbol.
data Shape {
  crowd: Int where 0 <= it <= 1500,
  size: Int where 0 <= it <= 8,
  runs: List<Length> where it.size <= 3,
}

type Length = Int where 0 <= it <= 120
type Choice = Int where 0 <= it <= 6

const distances = [0, 1, 2, 3, 5, 8, Int.max_value()]

// Each of the dictionary's entries, and of the query's symbols, is allowed a few hundred bytes.
fn expect_cheap_and_right(twins: Twins<u8>, query: [u8], limit: Int) {
  memory = (512 << 10) + 256 * (twins.entries.size + query.size)
  expect suggest_within(memory, twins.dictionary, query, limit)
    == model.lookup(twins.entries, query, limit).map(row => row.0.utf8_lossy())
}

fn bases(size: Size, edit rng: random.Rng) -> List<u8> {
  List.filled_by(size, _ => "ACGT"[rng.below(4)])
}

test "any lookup needs about as much memory as measuring every entry" (
  shape: Shape,
  largest: Choice,
  query_size: Length,
  seed: u64,
) {
  var rng = random.new(seed), twins = Twins<u8>.new(distances[largest])
  runs = shape.runs.map(size => List.filled(size, u8('-')))
  expect runs.all(run => is_indexed(run, distances[largest]))
  for sequence in runs + List.filled_by(shape.crowd, _ => bases(shape.size, edit rng)) {
    twins.add(sequence, 1)
  }

  for limit in distances[..largest + 1] {
    expect_cheap_and_right(twins, bases(query_size, edit rng), limit)
  }
}

test "a lookup is cheap even if it shares dozens of remainders with each entry" {
  var rng = random.new(1), twins = Twins<u8>.new(8)
  for _ in 0..300 { twins.add(bases(12, edit rng), 1) }

  expect_cheap_and_right(twins, "ACGTACGTACGT", 8)
}

// Adds the sequences to a new dictionary, and returns the ids that a lookup of each one finds. It
// fails if that needs more memory than this.
fn neighbors_within(memory: Size, sequences: [List<u8>], max_distance: Int) -> List<List<Int>> {
  tasks.isolated(limits: tasks.Limits { memory }, () => {
    var dictionary = Dictionary<u8>.new(max_distance)
    for sequence in sequences { dictionary.add(sequence, 1) }
    sequences.map(query => dictionary.lookup(query, max_distance).map(found => Int(found.id)))
  })
}

// Each has 65,536 ways to lose up to 8 bases, so their index should take about 2 MB.
test "barcodes that repeat themselves take no more memory to add than others" {
  barcodes = ["ACACACACACACACACA", "CACACACACACACACAC", "ACACACACACACACACG"]
  expect barcodes.all(barcode => is_indexed(barcode, 8))
  expect neighbors_within(12 << 20, barcodes.map(barcode => copy barcode.bytes), 8)
    == [[0, 2, 1], [1, 0, 2], [2, 0, 1]]
}

// Entries that repeat one short unit, each with a few mistakes, share remainders many times over.
data Family {
  unit: Int where 1 <= it <= 5,
  size: Int where 12 <= it <= 17,
  count: Int where 1 <= it <= 5,
}

// The ways to delete up to `most` symbols from a sequence of this size.
fn ways(size: Int, most: Int) -> Int {
  if size == 0 or most == 0 { 1 } else { ways(size - 1, most) + ways(size - 1, most - 1) }
}

test "adding needs memory in proportion to the ways to delete, whatever the entries are" (
  family: Family,
  largest: Choice,
  seed: u64,
) {
  var rng = random.new(seed), entries = List<model.Entry<u8>>()
  max_distance = distances[largest]
  sequences = List.filled_by(family.count, mistakes => {
    var sequence = List.filled_by(family.size, at => "ACGTN"[at % family.unit])
    for _ in 0..mistakes { sequence[rng.below(family.size)] = "ACGT"[rng.below(4)] }
    sequence
  })

  // Only the longest can be costly, and only with no limit on the distance.
  expect (family.size == 17 and max_distance == Int.max_value())
    or sequences.all(sequence => is_indexed(sequence, max_distance))

  for sequence in sequences { _ = model.add(edit entries, sequence, 1) }
  memory = (8 << 20) + 48 * family.count * ways(family.size, max_distance)
  expect neighbors_within(memory, sequences, max_distance)
    == sequences.map(query => model.lookup(entries, query, max_distance).map(row => row.3))
}

// The first letters of "abcdefghij" repeated without end.
fn letters(size: Size) -> List<u8> { List.filled_by(size, at => "abcdefghij"[at % 10]) }

test "one entry that isn't a word doesn't use up the memory" {
  (max_distance, size) = each((2, 66_000), (3, 3000), (3, 1000))
  expect neighbors_within(12 << 20, [copy "status".bytes, letters(size)], max_distance)
    == [[0], [1]]
}

test "one command line doesn't use up the memory, even if the largest distance is huge" {
  entries = ["status", "git push --force-with-lease origin main status"]
  expect neighbors_within(10 << 20, entries.map(entry => copy entry.bytes), Int.max_value())
    == [[0, 1], [1, 0]]
}

// An entry of any size, from a few symbols to tens of thousands. It's made of runs of equal
// symbols, which are either drawn at random or repeat a unit.
data Pasted {
  scale: Int where 0 <= it <= 10,
  size: Int where 0 <= it <= 32,
  symbols: Int where 1 <= it <= 26,
  run: Int where 1 <= it <= 40,
  is_random: Bool,
}

fn Pasted.sequence(self, edit rng: random.Rng) -> List<u8> {
  size = @size << @scale
  runs = List.filled_by(size.ceil_div(@run), at => {
    u8('A' + if @is_random { rng.below(@symbols) } else { at % @symbols })
  })

  List.filled_by(size, at => runs[at / @run])
}

test "any entry is added within 10 MB and a little for each symbol, and is then found" (
  pasted: Pasted,
  largest: Choice,
  seed: u64,
) {
  var rng = random.new(seed)
  entry = pasted.sequence(edit rng)
  max_distance = distances[largest]

  // The entry has none of the word's letters.
  are_near = max(entry.size, 6) <= max_distance
  memory = (10 << 20) + 64 * entry.size
  expect neighbors_within(memory, [copy "status".bytes, entry], max_distance)
    == if are_near { [[0, 1], [1, 0]] } else { [[0], [1]] }
}

// Each list of sizes goes from about 50,000 ways to delete to 400,000 or more. Entries that share
// most of their remainders take the most room.
test "any entry is kept in about 2 MB" {
  (max_distance, sizes) = each(
    (2, [320, 446, 550, 900]),
    (3, [67, 84, 100, 140]),
    (8, [16, 17, 18, 22]),
    (Int.max_value(), [15, 16, 17, 19]),
  )

  size = sizes[each(0..4)]
  count = 20
  expect tasks.isolated(limits: tasks.Limits { memory: (10 << 20) + count * (2 << 20) }, () => {
    var dictionary = Dictionary<u8>.new(max_distance)
    for last in 0..count { dictionary.add(letters(size - 1) + [u8(last)], 1) }
    dictionary.size()
  }) == count
}

// A large index in which few entries meet, so that it remembers neighbors. Each entry has 65,536
// remainders, and their buckets take 32 MB, with room for as many again.
fn sparse_dictionary() -> Dictionary<u8> {
  var rng = random.new(1), dictionary = Dictionary<u8>.new(8)
  for _ in 0..50 {
    dictionary.add(List.filled_by(17, _ => u8(rng.below(200))), 1)
  }

  dictionary
}

// Adds the sequences to a copy of that dictionary, and fails if it needs another 10 MB.
fn expect_cheap_to_add(sparse: Dictionary<u8>, sequences: [List<u8>]) {
  expect sequences.all(sequence => is_indexed(sequence, 8))
  expect tasks.isolated(limits: tasks.Limits { memory: (33 + 10) << 20 }, () => {
    var dictionary = copy sparse
    for sequence in sequences { dictionary.add(sequence, 1) }
    dictionary.size()
  }) == sparse.size() + Set.of(sequences).size
}

test "a barcode that repeats itself takes no more memory to add to a large dictionary" {
  barcodes = ["ACACACACACACACA", "CACACACACACACAC"]
  expect_cheap_to_add(sparse_dictionary(), barcodes.map(barcode => copy barcode.bytes))
}

test "no family of entries takes more memory to add to a large dictionary" {
  sparse = sparse_dictionary()
  for unit in [1, 2, 3, 4, 17] {
    for size in 13..=17 {
      // Each starts one symbol further into the unit.
      expect_cheap_to_add(sparse, List.filled_by(3, shift => {
        List.filled_by(size, at => u8('A' + (shift + at) % unit))
      }))
    }
  }
}

// If the removed entries were kept, each of these would take over 8 MB.
test "removed entries don't pile up, whether they're all different or all the same" {
  (max_distance, size, count) = each((0, 60, 30_000), (2, 100, 500), (2, 10_000, 300))
  is_same = each(false, true)
  expect tasks.isolated(limits: tasks.Limits { memory: 3 << 20 }, () => {
    var rng = random.new(1), dictionary = commands(max_distance)
    for _ in 0..count {
      sequence = if is_same { letters(size) } else { bases(size, edit rng) }
      dictionary.add(sequence, 1)
      dictionary.remove(sequence)
    }

    dictionary.add("pull", 1)
  }) == 3 + count
}
