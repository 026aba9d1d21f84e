// What the tests of the package's insides share.

import random
import ./entries { Entries, Hit }
import ./index { Index, file_now }
import ./listing { Listing }
import ./probing
import ./relinking
import ./remainders { Code }
import ./shard { Position }

pub fn codes_of(letters: [u8]) -> List<Code> { letters.map(letter => Code(letter)) }

// An index and its entries, which come and go as they do in a dictionary that's never rebuilt.
pub data Changing { index: Index, stored: Entries = Entries.new() }

pub fn Changing.new(max_distance: Int) -> Changing { Changing { index: Index.new(max_distance) } }

// Adds a word, which may be left waiting for its batch.
pub fn Changing.add_one(edit self, word: Str) {
  _ = @stored.add(@stored.query(codes_of(word)), 1)
  @index.add(@stored, Listing.new(codes_of(word), @index.max_distance))
}

// Adds the words, and files them all.
pub fn Changing.add(edit self, words: [Text]) {
  for word in words { @add_one(word) }
  file_now(edit @index, @stored)
}

pub fn Changing.remove(edit self, words: [Text]) {
  for word in words {
    position = @stored.remove(@stored.query(codes_of(word))) else panic("it's an entry")
    @index.remove(@stored, position, Listing.new(codes_of(word), @index.max_distance))
    relinking.after_removal(@stored, edit @index, position)
  }
}

pub fn index_of(max_distance: Int, words: [Text]) -> Index {
  var both = Changing.new(max_distance)
  both.add(words)
  both.index
}

// Returns each entry that a search meets, once and in order.
pub fn met_by(index: Index, query: Str, limit: Int) -> List<Position> {
  positions = probing.candidates(index, codes_of(query), limit, budget: 1 << 20)
    else panic("the budget is ample")
  Set.of(positions).keys().sorted()
}

// Returns up to `count` different words of this size.
pub fn random_words(count: Size, letters: Str, size: Size, edit rng: random.Rng) -> List<Text> {
  all = List.filled_by(count, _ => List.filled_by(size, _ => letters[rng.below(letters.size)]))
  Set.of(all).keys().map(word => word.utf8_lossy())
}

// Returns the position and distance of an entry and each neighbor, or none if it takes a search.
pub fn neighbors_of(index: Index, position: Position, limit: Int) -> List<(Int, Int)>? {
  var hits = List<Hit>()
  if not index.neighbors.list(position, limit, edit hits) { return none }
  hits.map(hit => (Int(hit.position), Int(hit.distance))).sorted()
}
