// Finds the entries that share a remainder with a query.
//
// If a query of n symbols and an entry of m are within d edits, they share a remainder of exactly
// max(n, m) - d symbols, or the empty one. So one of the two loses all d, and a lookup skips the
// pairs in which neither does.

import ./remainders { Code, Fingerprint }
import ./shard { EntryId, RemainderKey, Shard, Spill, deep_bit }

const shard_count = 4

// The buckets are doubled when they hold more postings than this on average.
const max_load = 12

// How many buckets are being loaded while one is read. Waiting for memory is most of the work.
const lookahead = 24

pub type Index {
  max_distance: Int where it >= 0,
  shards: [Shard; shard_count],
  posting_count: Size = 0,

  // The sizes of the shortest entry and the longest.
  shortest: Int = Int.max_value(),
  longest: Size = 0,
}

pub fn Index.new(max_distance: Int) -> Index {
  require max_distance >= 0

  Index { max_distance, shards: [Shard.new(), Shard.new(), Shard.new(), Shard.new()] }
}

// Whether any entry's size is within the limit of this one. A very long query has a vast number of
// remainders, so ask this first.
pub fn Index.has_size_near(self, size: Size, limit: Int) -> Bool {
  size - @longest <= limit and @shortest - size <= limit
}

// Files a new entry under each of its remainders.
pub fn Index.add(edit self, id: EntryId, codes: [Code]) {
  var fingerprints = List<Fingerprint>()
  deep_start = remainders.list(codes, 0, @max_distance, edit fingerprints)
  @shortest = min(@shortest, codes.size)
  @longest = max(@longest, codes.size)
  @posting_count += fingerprints.size
  for edit part in @shards {
    while @posting_count > max_load * shard_count * part.bucket_count() and part.can_double() {
      part.double()
    }

    part.make_room_for(id)
  }

  for fingerprint in fingerprints.first_items(lookahead) { @prefetch(fingerprint) }
  for at, fingerprint in fingerprints {
    if fingerprints.get(at + lookahead) is some(later) { @prefetch(later) }
    @shards[shard_of(fingerprint)].add(
      key_of(fingerprint),
      if at < deep_start { 0 } else { deep_bit },
      id,
    )
  }
}

// Calls `meet` with every entry that's within the limit of the query, and with some that aren't.
// It may meet one several times.
pub inline fn Index.search(self, query: [Code], limit: Int, meet: fn(EntryId)) {
  require 0 <= limit <= @max_distance

  // A query that loses fewer than `limit` symbols is only near entries that are longer than it.
  var probes = List<Fingerprint>()
  probes.reserve(128)
  fewest = min(limit - max(@longest - query.size, 0), query.size)
  var deep_start = remainders.list(query, fewest, limit, edit probes)
  if limit > query.size {
    // The empty remainder is the last, and is shared with entries of any size up to the limit.
    deep_start = probes.size - 1
  } else if query.size < @shortest {
    // One that loses them all is only near entries that are no longer than it.
    probes.truncate(deep_start)
  }

  // Below the largest distance no deep posting matters. At it, a shallow probe needs a deep one.
  is_largest = limit == @max_distance
  depth = if is_largest { deep_bit } else { 0 }
  var spills = List<(Size, Spill)>()
  for probe in probes.first_items(lookahead) { @prefetch(probe) }
  for at, probe in probes {
    if probes.get(at + lookahead) is some(later) { @prefetch(later) }
    depth_mask = if is_largest and at >= deep_start { 0 } else { deep_bit }
    if @shards[shard_of(probe)].search(key_of(probe), depth, depth_mask, meet) is some(spill) {
      spills.push((shard_of(probe), spill))
    }
  }

  for (part, spill) in spills { @shards[part].search_spill(spill, meet) }
}

fn Index.prefetch(self, fingerprint: Fingerprint) {
  @shards[shard_of(fingerprint)].prefetch(key_of(fingerprint))
}

fn key_of(fingerprint: Fingerprint) -> RemainderKey { u32(fingerprint >> 32) }

fn shard_of(fingerprint: Fingerprint) -> Size { Int((fingerprint >> 30) % shard_count) }
