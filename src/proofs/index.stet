// Why each entry is filed under all its remainders, and why two that are near each other are
// linked.

part of index

// Nothing is asked of a skipped entry, so what held still does if there are more of them.
proof fn more_are_skipped(index: Index, skipped: [Position]) {
  require index.is_consistent(), index.skipped.is_prefix_of(skipped)
  claim are_filed(index.parts, index.filed, skipped, index.max_distance)
  claim index.neighbors.are_of(index.filed, skipped, index.max_distance)
  claim index.max_distance == 0
    or are_pending(index.pending, index.waiting, index.filed.size, skipped, index.max_distance)
}

// Whether this is the batch of its waiting entries.
spec fn Index.has_batch(self, batch: Batch, stored: Entries) -> Bool {
  @is_consistent()
    and @sequences() == stored.sequences
    and @is_removed == stored.is_removed
    and @unfiled.size > 0
    and batch.pending == @pending
    and batch.first_position == @filed.size
    and (not @neighbors.is_kept or batch.near_limit == @max_distance)
    and (batch.near_limit else 0) >= 0
}

proof fn remainder_is_filed(
  index: Index,
  batch: Batch,
  parts: [Part],
  stored: Entries,
  position: Int,
  deletions: Int,
  fingerprint: Fingerprint,
) {
  spec number = shard_of(fingerprint)

  require index.has_batch(batch, stored), parts.size == shard_count
  require batch.is_filed(number, parts[number], index.parts[number], stored)
  require 0 <= position < stored.position_count(),
    not is_among(position, index.skipped),
    deletions <= index.max_distance
  require remainders.leaves(
    stored.sequences[position],
    stored.sequences[position].size,
    deletions,
    fingerprint,
  )

  claim has_posting(parts, fingerprint, deletions == index.max_distance, position)

  is_deep = deletions == index.max_distance
  if position < index.filed.size {
    prove has_posting(index.parts, fingerprint, is_deep, position)
  } else {
    place = position - index.filed.size
    prove batch.pending.has(filing.pending_of(fingerprint, is_deep, place))

    filing.pending_reads_back(fingerprint, is_deep, place)
  }
}

proof fn batch_is_filed(index: Index, batch: Batch, parts: [Part], stored: Entries) {
  require index.has_batch(batch, stored), parts.size == shard_count
  require every number in 0..shard_count {
    batch.is_filed(number, parts[number], index.parts[number], stored)
  }

  claim are_valid(parts, stored.position_count())
    and are_filed(parts, stored.sequences, index.skipped, index.max_distance)
  claim every part in parts { part.has_true_pairs(stored) }
  claim every part in parts {
    not index.neighbors.is_kept
      or not part.is_paired
      or part.has_all_pairs(index.filed.size, index.max_distance, stored)
  }

  prove every position in 0..stored.position_count() {
    every deletions in 0..index.max_distance + 1 {
      every fingerprint: Fingerprint {
        if not is_among(position, index.skipped)
            and remainders.leaves(
              stored.sequences[position],
              stored.sequences[position].size,
              deletions,
              fingerprint,
            ) {
          has_posting(parts, fingerprint, deletions == index.max_distance, position)
        }
      }
    }
  } by {
    remainder_is_filed(index, batch, parts, stored, position, deletions, fingerprint)
  }
}

proof fn all_are_filed(index: Index, parts: [Part]) {
  require index.has_sizes()
  require every position in index.indexed.positions {
    position >= index.filed.size
      or is_among(position, index.skipped)
      or refiling.is_filed_in(parts, index.filed[position], position, index.max_distance)
  }

  claim are_filed(parts, index.filed, index.skipped, index.max_distance)
}

proof fn others_are_still_filed(index: Index, parts: [Part]) {
  require index.is_consistent(), sharding.have_dropped(parts, index.parts, index.is_removed)
  claim are_valid(parts, index.filed.size)
  claim are_filed(parts, index.filed, index.skipped, index.max_distance)
}

proof fn new_entry_is_linked(
  parts: [Part],
  known: Neighbors,
  stored: Entries,
  first_position: Int,
  skipped: [Position],
  max_distance: Int,
  a: Int,
  b: Int,
) {
  spec all = stored.sequences

  require are_filed(parts, all, skipped, max_distance), 0 <= b < a, first_position <= a < all.size
  require not is_among(a, skipped), not is_among(b, skipped)
  require stored.is_present(a), stored.is_present(b)
  require distance.between(all[a], all[b]) <= max_distance
  require every part in parts {
    part.has_all_pairs(first_position, max_distance, stored) and known.has_linked(part, stored)
  }

  claim known.are_linked(a, b)

  shared = remainders.shared_fingerprint(all[a], all[b], max_distance)
  part = parts[shard_of(shared)]
  prove part.shard.shares_key(Position(a), Position(b))
}

proof fn batch_is_linked(
  index: Index,
  batch: Batch,
  parts: [Part],
  known: Neighbors,
  stored: Entries,
) {
  spec all = stored.sequences

  require index.has_batch(batch, stored), are_filed(parts, all, index.skipped, index.max_distance)
  require if known.is_kept {
    index.neighbors.is_kept
      and known.keeps_links(index.neighbors)
      and known.has_true_links(all)
      and known.linked_count() == all.size
      and every part in parts {
        part.has_all_pairs(index.filed.size, index.max_distance, stored)
          and known.has_linked(part, stored)
      }
  } else {
    known.has_same_links(index.neighbors)
  }

  claim known.are_of(all, index.skipped, index.max_distance)

  prove every a in 0..all.size {
    every b in 0..a {
      not known.is_kept
        or is_among(a, index.skipped)
        or is_among(b, index.skipped)
        or distance.between(all[a], all[b]) > index.max_distance
        or known.are_linked(a, b)
    }
  } by {
    // Two older entries were linked already.
    if a >= index.filed.size {
      new_entry_is_linked(
        parts, known, stored, index.filed.size, index.skipped, index.max_distance, a, b,
      )
    }
  }
}
