// Finds the entries that are near a query.

import ./distance
import ./entries { Entries, Hit, Query, is_among }
import ./index { Index }
import ./neighbors
import ./ranking
import ./shard { Position }

// A search may take this many remainders or postings, and this many more for each entry. Past that,
// it's less work to measure every entry.
const base_budget = 4096
const entry_budget = 4

// Returns each present entry that's within the limit, once, in a lookup's order.
pub fn hits(filed: Index, stored: Entries, query: Query, limit: Int) -> List<Hit> {
  proved require filed.is_up_to_date(stored), 0 <= limit <= filed.max_distance
  claim are_exact(result, stored, query, limit) and ranking.is_ranked(result, stored)

  if limit == 0 {
    prove every position in 0..stored.size() {
      (distance.between(query.codes, stored.sequences[position]) == 0)
        == (query.codes == stored.sequences[position])
    } by {
      distance.is_zero_if_equal(query.codes, stored.sequences[position])
    }

    return if stored.position_of(query) is some(position) {
      [Hit { position, distance: 0 }]
    } else {
      []
    }
  }

  var found = List<Hit>()
  found.reserve(64)

  // This comes first, so that it's done while `find`'s bucket is being loaded.
  stored.measure(query, filed.unfiled, limit, edit found)
  prove every position in filed.filed.size..stored.size() {
    stored.is_covered(position, found, query.codes, limit)
  } by {
    prove filed.unfiled[position - filed.filed.size] == position
  }

  costly = filed.costly_near(query.codes.size, limit)
  if not costly.is_empty() { stored.measure(query, costly, limit, edit found) }

  if not add_neighbors(filed, stored, query, limit, costly, edit found) {
    add_searched(filed, stored, query, limit, edit found)
  }

  prove every position in 0..stored.size() {
    stored.is_covered(position, found, query.codes, limit)
  }

  if stored.removed_count > 0 { found.retain(hit => stored.is_present(hit.position)) }
  prove are_exact(found, stored, query, limit)
  ranking.rank(edit found, stored)
  found
}

// Adds the indexed entries that are within the limit, if the query is an entry whose neighbors are
// known. Otherwise it returns false. A costly entry's are never known.
inline fn add_neighbors(
  filed: Index,
  stored: Entries,
  query: Query,
  limit: Int,
  costly: [Position],
  edit found: List<Hit>,
) -> Bool {
  proved require filed.is_up_to_date(stored), 0 <= limit <= filed.max_distance
  proved require every position in filed.skipped {
    stored.is_removed[position] or stored.sequences[position] != query.codes or costly.has(position)
  }

  claim stored.adds_hits(found, old found, query.codes, limit)
  claim if result { covers_indexed(found, filed, stored, query, limit) }

  if not filed.neighbors.is_kept { return false }
  position = stored.find(query, each => filed.neighbors.prefetch(each)) else return false
  if costly.has(position) { return false }
  proof if filed.neighbors.knows(position) {
    neighbors.lists_truly(
      filed.neighbors, filed.filed, filed.skipped, filed.max_distance, position, limit,
    )
  }

  filed.neighbors.list(position, limit, edit found)
}

// Adds the indexed entries that are within the limit, by a search of the index or by measuring them
// all.
inline fn add_searched(
  filed: Index,
  stored: Entries,
  query: Query,
  limit: Int,
  edit found: List<Hit>,
) {
  proved require filed.is_up_to_date(stored), 0 <= limit <= filed.max_distance
  claim stored.adds_hits(found, old found, query.codes, limit)
  claim covers_indexed(found, filed, stored, query, limit)

  all = filed.indexed.positions
  match take filed.search(query.codes, limit, base_budget + entry_budget * all.size) {
    some(positions) => stored.measure(query, without_most_repeats(positions), limit, edit found)
    none => stored.measure(query, all, limit, edit found)
  }
}

// An entry often shares many remainders with the query. Most of those repeats are left out here,
// and ranking removes the rest.
pub fn without_most_repeats(take positions: List<Position>) -> List<Position> {
  claim (every position in result { (old positions).has(position) })
    and every position in old positions { result.has(position) }

  var kept = positions, recent = [Position(0); 256], count = 0
  recent[0] = 1  // Or entry 0 would seem to have been met already.
  for at in 0..kept.size {
    invariant every slot in 0..256 {
      recent[slot] % 256 != slot or kept[..count].has(recent[slot])
    }

    position = kept[at]
    kept[count] = position
    count += Int(recent[position % 256] != position)
    recent[position % 256] = position
  }

  kept.truncate(count)
  kept
}

// Whether the hits are just the present entries that are within the limit, with their true
// distances.
pub spec fn are_exact(found: [Hit], stored: Entries, query: Query, limit: Int) -> Bool {
  (every hit in found {
    stored.is_true_hit(hit, query.codes, limit) and not stored.is_removed[hit.position]
  })
    and every position in 0..stored.size() {
      stored.is_covered(position, found, query.codes, limit)
    }
}

// Whether each filed entry is skipped, among the hits or too far to be one.
spec fn covers_indexed(
  found: [Hit],
  filed: Index,
  stored: Entries,
  query: Query,
  limit: Int,
) -> Bool {
  every position in 0..filed.filed.size {
    is_among(position, filed.skipped) or stored.is_covered(position, found, query.codes, limit)
  }
}
