// Finds the entries that are near a query.

import ./distance
import ./entries { Entries, Hit, Query, is_among }
import ./index { Index }
import ./neighbors
import ./probing
import ./ranking
import ./shard { Position }

// A search may take this many remainders or postings, and this many more for each entry. Past that,
// it's less work to measure every entry.
const base_budget = 4096
const entry_budget = 4

// Returns each present entry that's within the limit, once, in a lookup's order.
pub fn hits(index: Index, stored: Entries, query: Query, limit: Int) -> List<Hit> {
  proved require index.is_up_to_date(stored), 0 <= limit <= index.max_distance
  claim are_exact(result, stored, query, limit) and ranking.is_ranked(result, stored)

  if limit == 0 {
    prove every position in 0..stored.position_count() {
      (distance.between(query.codes, stored.sequences[position]) == 0)
        == (query.codes == stored.sequences[position])
    } by {
      distance.is_zero_if_equal(query.codes, stored.sequences[position])
    }

    return if stored.position_of(query) is some(position) {
      [Hit { position, distance: 0 }]
    } else {
      []
    }
  }

  var found = List<Hit>()
  found.reserve(64)

  // This comes first, so that it's done while `find`'s bucket is being loaded.
  stored.measure(query, index.unfiled, limit, edit found)
  prove every position in index.filed.size..stored.position_count() {
    stored.is_covered(position, found, query.codes, limit)
  } by {
    prove index.unfiled[position - index.filed.size] == position
  }

  costly = index.costly_near(query.codes.size, limit)
  if not costly.is_empty() { stored.measure(query, costly, limit, edit found) }

  if not add_neighbors(index, stored, query, limit, costly, edit found) {
    add_searched(index, stored, query, limit, edit found)
  }

  prove every position in 0..stored.position_count() {
    stored.is_covered(position, found, query.codes, limit)
  }

  if stored.removed_count > 0 { found.retain(hit => stored.is_present(hit.position)) }
  prove are_exact(found, stored, query, limit)
  ranking.rank(edit found, stored)
  found
}

// Adds the indexed entries that are within the limit, if the query is an entry whose neighbors are
// known. Otherwise it returns false. A costly entry's are never known.
inline fn add_neighbors(
  index: Index,
  stored: Entries,
  query: Query,
  limit: Int,
  costly: [Position],
  edit found: List<Hit>,
) -> Bool {
  proved require index.is_up_to_date(stored), 0 <= limit <= index.max_distance
  proved require every position in index.skipped {
    stored.is_removed[position] or stored.sequences[position] != query.codes or costly.has(position)
  }

  claim stored.adds_hits(found, old found, query.codes, limit)
  claim if result { covers_indexed(found, index, stored, query, limit) }

  if not index.neighbors.is_kept { return false }
  position = stored.find(query, each => index.neighbors.prefetch(each)) else return false
  if costly.has(position) { return false }
  proof if index.neighbors.knows(position) {
    neighbors.lists_truly(
      index.neighbors, index.filed, index.skipped, index.max_distance, position, limit,
    )
  }

  index.neighbors.list(position, limit, edit found)
}

// Adds the indexed entries that are within the limit, by a search of the index or by measuring them
// all.
inline fn add_searched(
  index: Index,
  stored: Entries,
  query: Query,
  limit: Int,
  edit found: List<Hit>,
) {
  proved require index.is_up_to_date(stored), 0 <= limit <= index.max_distance
  claim stored.adds_hits(found, old found, query.codes, limit)
  claim covers_indexed(found, index, stored, query, limit)

  all = index.indexed.positions
  match take probing.candidates(index, query.codes, limit, base_budget + entry_budget * all.size) {
    some(positions) => stored.measure(query, without_most_repeats(positions), limit, edit found)
    none => stored.measure(query, all, limit, edit found)
  }
}

// An entry often shares many remainders with the query. Most of those repeats are left out here,
// and ranking removes the rest.
pub fn without_most_repeats(take positions: List<Position>) -> List<Position> {
  claim (every position in result { (old positions).has(position) })
    and every position in old positions { result.has(position) }

  var kept = positions, recent = [Position(0); 256], count = 0
  recent[0] = 1  // Or entry 0 would seem to have been met already.
  for at in 0..kept.size {
    invariant every slot in 0..256 {
      recent[slot] % 256 != slot or kept[..count].has(recent[slot])
    }

    position = kept[at]
    kept[count] = position
    count += Int(recent[position % 256] != position)
    recent[position % 256] = position
  }

  kept.truncate(count)
  kept
}

// Whether the hits are just the present entries that are within the limit, with their true
// distances.
pub spec fn are_exact(found: [Hit], stored: Entries, query: Query, limit: Int) -> Bool {
  (every hit in found {
    stored.is_true_hit(hit, query.codes, limit) and not stored.is_removed[hit.position]
  })
    and every position in 0..stored.position_count() {
      stored.is_covered(position, found, query.codes, limit)
    }
}

// Whether each filed entry is skipped, among the hits or too far to be one.
spec fn covers_indexed(
  found: [Hit],
  index: Index,
  stored: Entries,
  query: Query,
  limit: Int,
) -> Bool {
  every position in 0..index.filed.size {
    is_among(position, index.skipped) or stored.is_covered(position, found, query.codes, limit)
  }
}
