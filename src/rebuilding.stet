// Takes back the room of removed entries, by storing and indexing the present ones again.
//
// That's as much work as adding them, so it waits until the removals have been nearly as much.
// Entries are weighed by their bytes and not counted, since one may take as much as thousands do.

import ./entries { Entries }
import ./index { Index }
import ./listing { Listing }
import ./shard { Position }

// Keeps a small dictionary from being rebuilt after every few removals.
const spare_bytes = 1 << 19

pub fn is_due(stored: Entries, index: Index) -> Bool {
  present = stored.present_bytes() + index.present_bytes()
  stored.removed_bytes() + index.removed_bytes() > spare_bytes + present / 4 * 3
}

// Drops the removed entries, and returns the positions that the others had.
pub fn rebuild(edit stored: Entries, edit index: Index) -> List<Position> {
  claim (old stored).are_the_present(result) and result.size == (old stored).present_count()
  claim has_copied(stored, old stored, result)
  claim index.is_up_to_date(stored) and index.max_distance == old index.max_distance

  // The old index is freed first, since it's most of the memory.
  index = Index.new(index.max_distance)
  before = replace(edit stored, Entries.new())
  kept = before.present()
  for done, position in kept {
    invariant has_copied(stored, before, kept[..done])
    invariant index.is_up_to_date(stored) and index.max_distance == old index.max_distance

    sequence = stored.query(before.codes(position))
    _ = stored.add(sequence, before.frequency(position))
    index.add(stored, Listing.new(sequence.codes, index.max_distance))
  }

  kept
}

// Whether the stored entries are all present, and are just those that had these positions.
pub spec fn has_copied(stored: Entries, before: Entries, positions: [Position]) -> Bool {
  stored.position_count() == positions.size
    and stored.removed_count == 0
    and every at in 0..positions.size {
      positions[at] < before.position_count()
        and not stored.is_removed[at]
        and stored.sequences[at] == before.sequences[positions[at]]
        and stored.frequency(at) == before.frequency(positions[at])
    }
}
