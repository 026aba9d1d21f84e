// Finds the entries that are near a query.

import ./entries { Entries, Hit, Query }
import ./index { Index }
import ./ranking
import ./shard { EntryId }

// Returns each entry that's within the limit, once, in a lookup's order.
pub fn hits(filed: Index, stored: Entries, query: Query, limit: Int) -> List<Hit> {
  if limit == 0 {
    return if stored.id_of(query) is some(id) { [Hit { id, distance: 0 }] } else { [] }
  }

  var found = List<Hit>()
  found.reserve(64)

  // This comes first, so that it's done while `find`'s bucket is being loaded.
  stored.measure(query, filed.unfiled, limit, edit found)
  is_known = filed.neighbors.is_kept
    and stored.find(query, id => filed.neighbors.prefetch(id)) is some(id)
    and filed.neighbors.list(id, limit, edit found)
  if not is_known {
    stored.measure(query, without_most_repeats(filed.search(query.codes, limit)), limit, edit found)
  }

  ranking.rank(edit found, stored)
  found
}

// An entry often shares many remainders with the query. Most of those repeats are left out here,
// and ranking removes the rest.
fn without_most_repeats(take ids: List<EntryId>) -> List<EntryId> {
  var kept = ids, recent = [EntryId(0); 256], count = 0
  recent[0] = 1  // Or entry 0 would seem to have been met already.
  for at in 0..kept.size {
    id = kept[at]
    kept[count] = id
    count += Int(recent[id % 256] != id)
    recent[id % 256] = id
  }

  kept.truncate(count)
  kept
}
