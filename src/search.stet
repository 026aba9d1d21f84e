// Finds the entries that are near a query.

import ./entries { Entries, Hit }
import ./index { Index }
import ./ranking
import ./remainders { Code }
import ./shard { EntryId }

// Returns each entry that's within the limit, once, in a lookup's order.
pub fn hits(filed: Index, stored: Entries, query: [Code], limit: Int) -> List<Hit> {
  if limit == 0 {
    return if stored.find(query) is some(id) { [Hit { id, distance: 0 }] } else { [] }
  }

  var found = List<Hit>()
  found.reserve(64)
  stored.measure(query, filed.unfiled, limit, edit found)
  is_known = filed.neighbors.is_kept
    and stored.find(query) is some(id)
    and filed.neighbors.list(id, limit, edit found)
  if not is_known {
    stored.measure(query, candidates(filed, stored, query, limit), limit, edit found)
  }

  ranking.rank(edit found, stored)
  found
}

// An entry often shares many remainders with the query. Most of those repeats are left out here,
// and ranking removes the rest.
simd fn candidates(filed: Index, stored: Entries, query: [Code], limit: Int) -> List<EntryId> {
  var ids = List<EntryId>(), recent = [EntryId(0); 256]
  ids.reserve(256)
  recent[0] = 1
  filed.search(query, limit, id => {
    if recent[id % 256] != id {
      recent[id % 256] = id
      stored.prefetch(id)
      ids.push(id)
    }
  })

  ids
}
