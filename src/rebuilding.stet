// Takes back the room of removed entries, by storing and indexing the present ones again.
//
// That's as much work as adding them, so it waits until the removals have been nearly as much.
// Entries are weighed by their bytes and not counted, since one may take as much as thousands do.

import ./entries { Entries }
import ./index { Index }
import ./search
import ./shard { EntryId }

// Keeps a small dictionary from being rebuilt after every few removals.
const spare_bytes = 1 << 19

pub fn is_due(stored: Entries, filed: Index) -> Bool {
  present = stored.present_bytes() + filed.present_bytes()
  stored.removed_bytes() + filed.removed_bytes() > spare_bytes + present / 4 * 3
}

// Drops the removed entries, and returns the positions that the others had.
pub fn rebuild(edit stored: Entries, edit filed: Index) -> List<EntryId> {
  // The old index is freed first, since it's most of the memory.
  filed = Index.new(filed.max_distance)
  before = replace(edit stored, Entries.new())
  kept = before.present()
  for id in kept {
    sequence = stored.query(before.map_codes(id, code => code))
    _ = stored.add(sequence, before.frequency(id))
    filed.add(stored, filed.list(sequence.codes))
  }

  kept
}

// Finds the neighbors of the entries that were filed while those weren't kept, and keeps them
// again. Each takes one lookup. A rebuild would do as well, but a small crowd's removals don't pay
// for one.
pub fn catch_up(stored: Entries, edit filed: Index) {
  for id in filed.neighbors.linked_count()..stored.size() - filed.unfiled.size {
    query = stored.query(stored.map_codes(id, code => code))
    needs_links = stored.is_present(id) and not filed.is_costly(query.codes)
    near = if needs_links { search.hits(filed, stored, query, filed.max_distance) } else { [] }
    filed.link_next(near)
  }

  filed.resume_neighbors()
}
