// Finds the entries that share a remainder with a query.
//
// If a query of n symbols and an entry of m are within d edits, they share a remainder of exactly
// max(n, m) - d symbols, or the empty one. So one of the two loses all d, and a lookup skips the
// pairs in which neither does.
//
// Filing an entry is mostly waiting for memory, and several cores can wait at once. So the newest
// few entries are kept back until there's a batch of them, and until then a lookup measures them
// all.

import masks
import ./entries { Entries }
import ./neighbors { NearPair, Neighbors }
import ./remainders { Code, Fingerprint }
import ./shard { EntryId, Hash, Pair, Shard, Spill, deep_bit, lookahead }

const shard_count = 4

// A batch is filed once it has this many entries or postings.
const batch_entries = 32
const batch_postings = 4096

// Other cores only help with a large batch, and an index that doesn't fit in one core's cache.
const threaded_batch = 400
const threaded_index = 500_000

// A fingerprint that's waiting to be filed. Its lowest bits are replaced by whether it's deep, and
// its entry's place in the batch.
type Pending = u64

const pending_deep: Pending = batch_entries
const pending_fingerprint: Pending = ~(2 * pending_deep - 1)

type Part {
  shard: Shard = Shard.new(),

  // What the last batch met in this shard.
  pair_count: Size = 0,
  near_pairs: List<NearPair> = [],

  // Keeps the cores that work on two parts from writing to one cache line.
  padding: [u8; 128] = [0; 128],
}

pub type Index {
  max_distance: Int where it >= 0,
  parts: List<Part>,
  pub readonly neighbors: Neighbors = Neighbors.new(),
  posting_count: Size = 0,

  // The newest entries, which no search meets yet, and their fingerprints.
  pub readonly unfiled: List<EntryId> = [],
  pending: List<Pending> = [],

  // The sizes of the shortest entry and the longest.
  shortest: Int = Int.max_value(),
  longest: Size = 0,
}

pub fn Index.new(max_distance: Int) -> Index {
  require max_distance >= 0

  Index { max_distance, parts: List.filled(shard_count, Part {}) }
}

// Whether any entry's size is within the limit of this one. A very long query has a vast number of
// remainders, so ask this first.
pub fn Index.has_size_near(self, size: Size, limit: Int) -> Bool {
  size - @longest <= limit and @shortest - size <= limit
}

// The remainders that an entry is filed under. The deep ones come last.
pub type Listing { size: Size, fingerprints: List<Fingerprint>, deep_start: Size }

pub fn Index.list(self, codes: [Code]) -> Listing {
  var fingerprints = List<Fingerprint>()
  fingerprints.reserve(128)
  deep_start = remainders.list(codes, 0, @max_distance, edit fingerprints)
  Listing { size: codes.size, fingerprints, deep_start }
}

// Whether `list` is so little work that it's worth doing before it's known to be needed.
pub fn Index.is_quick_to_list(self, size: Size) -> Bool { size <= 16 and @max_distance <= 2 }

// Adds the newest of the stored entries.
pub simd fn Index.add(edit self, stored: Entries, listing: Listing) {
  @shortest = min(@shortest, listing.size)
  @longest = max(@longest, listing.size)

  // A lookup at distance 0 doesn't search.
  if @max_distance == 0 { return }

  shallow = Pending(@unfiled.size)
  deep = shallow | pending_deep
  @pending.reserve(listing.fingerprints.size)
  for each in listing.fingerprints[..listing.deep_start] {
    @pending.push((each & pending_fingerprint) | shallow)
  }

  for each in listing.fingerprints[listing.deep_start..] {
    @pending.push((each & pending_fingerprint) | deep)
  }

  @unfiled.push(EntryId(stored.size() - 1))
  if @unfiled.size == batch_entries or @pending.size >= batch_postings { @file_batch(stored) }
}

fn Index.file_batch(edit self, stored: Entries) {
  @posting_count += @pending.size
  batch = Batch {
    pending: @pending,
    first_id: @unfiled[0],
    share: @posting_count / shard_count,
    near_limit: if @neighbors.is_kept { @max_distance } else { none },
  }

  if @pending.size >= threaded_batch and @posting_count >= threaded_index {
    @parts.parallel_each((number, edit part) => batch.file(number, edit part, stored))
  } else {
    for number, edit part in @parts { batch.file(number, edit part, stored) }
  }

  @neighbors.start_batch(stored.size(), @posting_count, @parts.sum(part => part.pair_count))
  for part in @parts { @neighbors.add(part.near_pairs) }
  @unfiled.clear()

  // One long entry can have millions of fingerprints, and that much room isn't worth keeping.
  if @pending.size > 2 * batch_postings { @pending = [] } else { @pending.clear() }
}

type Batch {
  pending: [Pending],
  first_id: EntryId,

  // The number of postings that each shard will have on average.
  share: Size,

  // The distance within which neighbors are wanted, if they are.
  near_limit: Int?,
}

// Files the postings that belong in one part.
simd fn Batch.file(self, number: Int, edit part: Part, stored: Entries) {
  edit table = part.shard
  table.reserve(@share, EntryId(stored.size() - 1))

  var own = @share_of(number), pairs = List<Pair>()
  for edit each in own {
    depth = if each & pending_deep == 0 { 0 } else { deep_bit }
    each = table.place(key_of(each), depth, @first_id + EntryId(each % batch_entries))
  }

  pairs.reserve(own.size / 2)
  table.add_all(edit own, @near_limit is not none, edit pairs, other => stored.prefetch(other))

  part.pair_count = pairs.size
  part.near_pairs = neighbors.near_pairs(stored, @first_id, pairs, @near_limit else 0)
}

inline fn Batch.share_of(self, number: Int) -> List<Pending> {
  var own = List<Pending>()
  own.reserve(@pending.size / 2)
  whole = @pending.size / 64 * 64
  for start in 0..whole by 64 {
    block = @pending[start..][..64]
    var found = masks.bitmask_x64(k => shard_of(block[k]) == number)
    while found != 0 {
      own.push(block[masks.first_set_bit(found)])
      found = masks.clear_first_set_bit(found)
    }
  }

  for each in @pending[whole..] {
    if shard_of(each) == number { own.push(each) }
  }

  own
}

// Returns every filed entry that's within the limit of the query, and some that aren't. One may be
// listed several times.
pub simd fn Index.search(self, query: [Code], limit: Int) -> List<EntryId> {
  require 0 <= limit <= @max_distance

  // A query that loses fewer than `limit` symbols is only near entries that are longer than it.
  var probes = List<Fingerprint>()
  probes.reserve(128)
  fewest = min(limit - max(@longest - query.size, 0), query.size)
  var deep_start = remainders.list(query, fewest, limit, edit probes)
  if limit > query.size {
    // The empty remainder is the last, and is shared with entries of any size up to the limit.
    deep_start = probes.size - 1
  } else if query.size < @shortest {
    // One that loses them all is only near entries that are no longer than it.
    probes.truncate(deep_start)
  }

  // Below the largest distance no deep posting matters. At it, a shallow probe needs a deep one.
  is_largest = limit == @max_distance
  depth = if is_largest { deep_bit } else { 0 }
  var ids = List<EntryId>()
  ids.reserve(256)
  var spills = List<(Size, Spill)>()
  for probe in probes.first_items(lookahead) { @prefetch(probe) }
  for at, probe in probes {
    if probes.get(at + lookahead) is some(later) { @prefetch(later) }
    depth_mask = if is_largest and at >= deep_start { 0 } else { deep_bit }
    if @parts[shard_of(probe)].shard.search(key_of(probe), depth, depth_mask, edit ids)
        is some(spill) {
      spills.push((shard_of(probe), spill))
    }
  }

  for (part, spill) in spills { @parts[part].shard.search_spill(spill, edit ids) }
  ids
}

fn Index.prefetch(self, fingerprint: Fingerprint) {
  @parts[shard_of(fingerprint)].shard.prefetch(key_of(fingerprint))
}

fn key_of(fingerprint: Fingerprint) -> Hash { u32(fingerprint >> 32) }

fn shard_of(fingerprint: Fingerprint) -> Size { Int((fingerprint >> 30) % shard_count) }
