// Why an entry that's near a query is always met.

part of probing

// Whether a probe meets an entry, given the depths that a search reads.
spec fn meets(
  parts: [Part],
  probe: Fingerprint,
  is_deep: Bool,
  is_largest: Bool,
  position: Int,
) -> Bool {
  has_posting(parts, probe, is_largest, position)
    or (is_largest and is_deep and has_posting(parts, probe, false, position))
}

spec fn is_probed(
  parts: [Part],
  probes: [Fingerprint],
  deep_start: Int,
  is_largest: Bool,
  position: Int,
) -> Bool {
  opaque

  claim if result { 0 <= position <= Position.max_value() }

  any at in 0..probes.size {
    meets(parts, probes[at], at >= deep_start, is_largest, position)
  }
}

spec fn are_spills(parts: [Part], spills: [(Size, Spill)]) -> Bool {
  every each in spills { each.0 < parts.size and parts[each.0].shard.is_spill(each.1) }
}

spec fn is_spilled(parts: [Part], spills: [(Size, Spill)], position: Position) -> Bool {
  any each in spills {
    each.0 < parts.size and parts[each.0].shard.spill_has(each.1, position)
  }
}

// `listed` is the query's remainders, and `probes` is those that the search keeps.
proof fn near_entry_is_probed(
  index: Index,
  query: [Code],
  limit: Int,
  fewest: Int,
  listed: [Fingerprint],
  listed_start: Int,
  probes: [Fingerprint],
  deep_start: Int,
  position: Int,
) {
  require index.has_sizes(), are_filed(index.parts, index.filed, index.skipped, index.max_distance)
  require limit <= index.max_distance,
    0 <= position < index.filed.size,
    not is_among(position, index.skipped),
    distance.between(query, index.filed[position]) <= limit
  require fewest == min(limit - max(index.indexed.longest - query.size, 0), query.size),
    0 <= listed_start <= listed.size
  require every deletions in fewest..limit {
    remainders.has_all(query, deletions, listed[..listed_start])
  }

  require remainders.has_all(query, limit, listed[listed_start..])
  require if limit > query.size {
    listed.last() == 0 and probes == listed and deep_start == listed.size - 1
  } else {
    deep_start == listed_start
      and probes
        == if query.size < index.indexed.shortest { listed[..listed_start] } else { listed }
  }

  claim is_probed(index.parts, probes, deep_start, limit == index.max_distance, position)

  entry = index.filed[position]
  size = max(max(query.size, entry.size) - limit, 0)
  shared = remainders.shared_fingerprint(query, entry, limit)

  // The entry is filed under the remainder that it shares with the query.
  sharding.is_filed_under(
    index.parts,
    index.filed,
    index.skipped,
    index.max_distance,
    position,
    entry.size - size,
    shared,
  )

  // That's among the probes, as the empty remainder, one of the query's deepest or a shallower one.
  is_largest = limit == index.max_distance
  if limit > query.size and size == 0 {
    prove meets(index.parts, probes[deep_start], true, is_largest, position)
  } else if query.size - size == limit {
    at = listed_start + (listed[listed_start..].find(shared) else 0)
    prove at < probes.size
      and probes[at] == shared
      and meets(index.parts, probes[at], true, is_largest, position)
  } else {
    prove remainders.has_all(query, query.size - size, listed[..listed_start])
    at = listed[..listed_start].find(shared) else 0
    prove at < probes.size
      and probes[at] == shared
      and meets(index.parts, probes[at], false, is_largest, position)
  }
}
