// Searches the index for the entries that share a remainder with a query.
//
// If a query of n symbols and an entry of m are within d edits, they share a remainder of exactly
// max(n, m) - d symbols, or the empty one. So one of the two loses all d, and a search skips the
// pairs in which neither does.

part proofs/probing

import ./distance
import ./entries { is_among }
import ./index { Index }
import ./remainders { Code, Fingerprint }
import ./shard { Position, Spill, deep_bit, lookahead }
import ./sharding { Part, are_filed, are_valid, has_posting, key_of, prefetch, shard_of }

// Returns every filed entry that's within the limit of the query and isn't skipped, and some
// others. One may be listed several times. It gives up, and returns none, if the query has more
// remainders than the budget, or if they lead to more postings than that.
pub simd fn candidates(index: Index, query: [Code], limit: Int, budget: Size) -> List<Position>? {
  require 0 <= limit <= index.max_distance
  proved require index.is_consistent()
  claim if result is some(positions) {
    every position in positions { position < index.filed.size }
  }

  claim if result is some(positions) {
    every position in 0..index.filed.size {
      is_among(position, index.skipped)
        or distance.between(query, index.filed[position]) > limit
        or is_among(position, positions)
    }
  }

  if not index.indexed.has_size_near(query.size, limit) { return some([]) }
  if remainders.outnumber(budget, query, limit) { return none }

  // A query that loses fewer than `limit` symbols is only near entries that are longer than it.
  var probes = List<Fingerprint>()
  probes.reserve(128)
  fewest = min(limit - max(index.indexed.longest - query.size, 0), query.size)
  var deep_start = remainders.list(query, fewest, limit, edit probes)
  spec (listed, listed_start) = (probes, deep_start)
  if limit > query.size {
    // The empty remainder is the last, and is shared with entries of any size up to the limit.
    deep_start = probes.size - 1
  } else if query.size < index.indexed.shortest {
    // One that loses them all is only near entries that are no longer than it.
    probes.truncate(deep_start)
  }

  prove every position in 0..index.filed.size {
    is_among(position, index.skipped)
      or distance.between(query, index.filed[position]) > limit
      or is_probed(index.parts, probes, deep_start, limit == index.max_distance, position)
  } by {
    near_entry_is_probed(
      index, query, limit, fewest, listed, listed_start, probes, deep_start, position,
    )
  }

  positions_under(index, probes, deep_start, limit == index.max_distance, budget)
}

// Below the largest distance no deep posting matters. At it, a shallow probe needs a deep one.
inline fn positions_under(
  index: Index,
  probes: [Fingerprint],
  deep_start: Size,
  is_largest: Bool,
  budget: Int,
) -> List<Position>? {
  proved require are_valid(index.parts, index.filed.size)
  claim if result is some(positions) {
    every position in positions { position < index.filed.size }
  }

  claim if result is some(positions) {
    every position: Position {
      if is_probed(index.parts, probes, deep_start, is_largest, position) {
        positions.has(position)
      }
    }
  }

  depth = if is_largest { deep_bit } else { 0 }
  var positions = List<Position>()
  positions.reserve(256)
  var spills = List<(Size, Spill)>()
  for probe in probes.first_items(lookahead) { prefetch(index.parts, probe) }
  for at, probe in probes {
    invariant every earlier in 0..at {
      every position: Position {
        if meets(index.parts, probes[earlier], earlier >= deep_start, is_largest, position) {
          positions.has(position) or is_spilled(index.parts, spills, position)
        }
      }
    }

    if probes.get(at + lookahead) is some(later) { prefetch(index.parts, later) }
    depth_mask = if is_largest and at >= deep_start { 0 } else { deep_bit }
    if index.parts[shard_of(probe)].shard.search(key_of(probe), depth, depth_mask, edit positions)
        is some(spill) {
      spills.push((shard_of(probe), spill))
    }
  }

  if positions.size + spills.sum(((_, spill)) => i128(spill.count)) > budget { return none }
  search_spills(index, spills, edit positions)
  positions
}

inline fn search_spills(index: Index, spills: [(Size, Spill)], edit positions: List<Position>) {
  proved require are_valid(index.parts, index.filed.size),
    are_spills(index.parts, spills),
    every position in positions { position < index.filed.size }
  claim (old positions).is_prefix_of(positions)
    and every position in positions { position < index.filed.size }
  claim every position: Position {
    if is_spilled(index.parts, spills, position) { positions.has(position) }
  }

  for (part, spill) in spills { index.parts[part].shard.search_spill(spill, edit positions) }
}
