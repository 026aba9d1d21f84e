// Spreads the index's postings over a few shards, so that each can be filed by a core of its own. A
// fingerprint picks both its shard and its key there.

import ./distance
import ./entries { Entries, is_among }
import ./limits { too_large }
import ./pairing { NearPair }
import ./remainders { Code, Fingerprint }
import ./shard { Hash, Pair, Position, Shard, lookahead }

pub const shard_count = 4

// A shard, and all else that its core writes while a batch is filed.
pub data Part {
  shard: Shard = Shard.new(),

  // What the last batch's pairs in this shard cost of the budget, which of them were near, and
  // whether they were all listed.
  pair_cost: Size = 0,
  near_pairs: List<NearPair> = [],
  is_paired: Bool = true,
  is_too_large: Bool = false,

  // Keeps the cores that work on two parts from writing to one cache line.
  padding: [u8; 128] = [0; 128],
}

pub fn prefetch(parts: [Part], fingerprint: Fingerprint) {
  proved require parts.size == shard_count

  parts[shard_of(fingerprint)].shard.prefetch(key_of(fingerprint))
}

pub fn key_of(fingerprint: Fingerprint) -> Hash { u32(fingerprint >> 32) }

pub fn shard_of(fingerprint: Fingerprint) -> Size { Int((fingerprint >> 30) % shard_count) }

// Drops a removed entry's postings, and returns about how many postings shared their keys.
pub simd fn drop_postings(
  edit parts: [Part],
  fingerprints: [Fingerprint],
  position: Position,
  stored: Entries,
) -> Size {
  proved require are_valid(parts, stored.position_count()),
    shard.is_marked(position, stored.is_removed)
  claim have_dropped(parts, old parts, stored.is_removed)

  var met: Size = 0
  for each in fingerprints.first_items(lookahead) { prefetch(parts, each) }
  for at, each in fingerprints {
    invariant have_dropped(parts, old parts, stored.is_removed)

    if fingerprints.get(at + lookahead) is some(later) { prefetch(parts, later) }
    edit table = parts[shard_of(each)].shard
    count = table.remove(key_of(each), position, stored.is_removed) catch _ { too_large() }
    met = Size.of(met + count) else too_large()
  }

  met
}

pub fn congestion(parts: [Part]) -> i128 { parts.sum(part => i128(part.shard.congestion)) }

// The claims above, and other modules', are written in terms of these definitions.

pub spec fn Part.is_valid(self, entry_count: Int) -> Bool {
  @shard.is_valid()
    and every position: Position { not @shard.has_position(position) or position < entry_count }
}

pub spec fn are_valid(parts: [Part], entry_count: Int) -> Bool {
  parts.size == shard_count and every part in parts { part.is_valid(entry_count) }
}

pub spec fn has_posting(
  parts: [Part],
  fingerprint: Fingerprint,
  is_deep: Bool,
  position: Int,
) -> Bool {
  parts.size == shard_count
    and 0 <= position <= Position.max_value()
    and parts[shard_of(fingerprint)].shard.has(key_of(fingerprint), is_deep, Position(position))
}

// Whether each entry that isn't skipped is filed under all of its remainders.
pub spec fn are_filed(
  parts: [Part],
  filed: [List<Code>],
  skipped: [Position],
  max_distance: Int,
) -> Bool {
  opaque

  every position in 0..filed.size {
    every deletions in 0..max_distance + 1 {
      every fingerprint: Fingerprint {
        if not is_among(position, skipped)
            and remainders.leaves(filed[position], filed[position].size, deletions, fingerprint) {
          has_posting(parts, fingerprint, deletions == max_distance, position)
        }
      }
    }
  }
}

pub spec fn have_dropped(parts: [Part], before: [Part], is_removed: [Bool]) -> Bool {
  parts.size == before.size and every at in 0..parts.size {
    parts[at].shard.is_valid() and parts[at].shard.has_dropped(before[at].shard, is_removed)
  }
}

pub spec fn Part.has_true_pairs(self, stored: Entries) -> Bool {
  every near in @near_pairs { near.is_true(stored.sequences) }
}

// Whether it lists each new entry with every near one that it shares a key with, either way round.
pub spec fn Part.has_all_pairs(self, first_position: Int, limit: Int, stored: Entries) -> Bool {
  every a: Position {
    every b: Position {
      if @shard.shares_key(a, b)
          and b < a
          and first_position <= a
          and stored.is_present(a)
          and stored.is_present(b)
          and distance.between(stored.sequences[a], stored.sequences[b]) <= limit {
        any near in @near_pairs {
          near.pair == Pair { new: a, other: b } or near.pair == Pair { new: b, other: a }
        }
      }
    }
  }
}

pub proof fn same_shards(
  before: [Part],
  after: [Part],
  filed: [List<Code>],
  skipped: [Position],
  max_distance: Int,
) {
  require are_valid(before, filed.size), are_filed(before, filed, skipped, max_distance)
  require after.size == before.size
  require every at in 0..after.size { identical(after[at].shard, before[at].shard) }
  claim are_valid(after, filed.size) and are_filed(after, filed, skipped, max_distance)
}

pub proof fn is_filed_under(
  parts: [Part],
  filed: [List<Code>],
  skipped: [Position],
  max_distance: Int,
  position: Int,
  deletions: Int,
  fingerprint: Fingerprint,
) {
  require are_filed(parts, filed, skipped, max_distance), deletions <= max_distance
  require 0 <= position < filed.size, not is_among(position, skipped)
  require remainders.leaves(filed[position], filed[position].size, deletions, fingerprint)
  claim has_posting(parts, fingerprint, deletions == max_distance, position)
}
