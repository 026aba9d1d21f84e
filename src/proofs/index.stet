// Why each entry is filed under all its remainders, and why two that are near each other are
// linked.

part of index

// The same of those that are waiting, and nothing is pending for any other entry.
spec fn are_pending(
  pending: [Pending],
  waiting: [List<Code>],
  first_position: Int,
  skipped: [Position],
  max_distance: Int,
) -> Bool {
  opaque

  waiting.size <= batch_entries
    and (every each in pending { each % batch_entries < waiting.size })
    and every place in 0..waiting.size {
      every deletions in 0..max_distance + 1 {
        every fingerprint: Fingerprint {
          if not is_among(first_position + place, skipped)
              and remainders.leaves(waiting[place], waiting[place].size, deletions, fingerprint) {
            pending.has(pending_of(fingerprint, deletions == max_distance, place))
          }
        }
      }
    }
}

// Nothing is asked of a skipped entry, so what held still does if there are more of them.
proof fn more_are_skipped(index: Index, skipped: [Position]) {
  require index.is_consistent(), index.skipped.is_prefix_of(skipped)
  claim are_filed(index.parts, index.filed, skipped, index.max_distance)
  claim index.neighbors.are_of(index.filed, skipped, index.max_distance)
  claim index.max_distance == 0
    or are_pending(index.pending, index.waiting, index.filed.size, skipped, index.max_distance)
}

proof fn pending_reads_back(fingerprint: Fingerprint, is_deep: Bool, place: Size) {
  spec each = pending_of(fingerprint, is_deep, place)

  require place < batch_entries

  claim each % batch_entries == place and (each & pending_deep != 0) == is_deep by bits
  claim key_of(each) == key_of(fingerprint) and shard_of(each) == shard_of(fingerprint) by bits
}

proof fn one_more_is_pending(
  before: [Pending],
  middle: [Pending],
  after: [Pending],
  waiting: [List<Code>],
  first_position: Int,
  skipped: [Position],
  codes: [Code],
  listing: Listing,
  max_distance: Int,
) {
  spec (shallow, deep) =
    (listing.fingerprints[..listing.deep_start], listing.fingerprints[listing.deep_start..])

  require listing.is_of(codes, max_distance), waiting.size < batch_entries
  require not listing.is_costly or is_among(first_position + waiting.size, skipped)
  require are_pending(before, waiting, first_position, skipped, max_distance)
  require middle == before + shallow.map(each => pending_of(each, false, waiting.size))
  require after == middle + deep.map(each => pending_of(each, true, waiting.size))

  claim are_pending(after, waiting + [codes], first_position, skipped, max_distance)

  prove every each in shallow {
    after.has(pending_of(each, false, waiting.size))
      and pending_of(each, false, waiting.size) % batch_entries == waiting.size
  }

  prove every each in deep {
    after.has(pending_of(each, true, waiting.size))
      and pending_of(each, true, waiting.size) % batch_entries == waiting.size
  }

  prove every deletions in 0..max_distance + 1 {
    every fingerprint: Fingerprint {
      if not listing.is_costly and remainders.leaves(codes, codes.size, deletions, fingerprint) {
        after.has(pending_of(fingerprint, deletions == max_distance, waiting.size))
      }
    }
  }
}

spec fn Batch.position_of(self, each: Pending) -> Int {
  @first_position + Int(each % batch_entries)
}

spec fn Batch.is_ready(self, stored: Entries) -> Bool {
  @first_position < stored.position_count()
    and (@near_limit else 0) >= 0
    and every each in @pending { @position_of(each) < stored.position_count() }
}

// Whether `own` has all of pending[..end] that belong in this part, and nothing that isn't pending.
spec fn is_share(own: [Pending], pending: [Pending], end: Int, number: Int) -> Bool {
  (every each in own { pending.has(each) }) and every at in 0..min(end, pending.size) {
    shard_of(pending[at]) != number or own.has(pending[at])
  }
}

spec fn Batch.has_share_in(self, number: Int, table: Shard) -> Bool {
  every each in @pending {
    shard_of(each) != number
      or (@position_of(each) <= Position.max_value()
        and table.has(key_of(each), each & pending_deep != 0, Position(@position_of(each))))
  }
}

spec fn Batch.is_filed(self, number: Int, part: Part, before: Part, stored: Entries) -> Bool {
  opaque

  part.is_valid(stored.position_count())
    and part.shard.keeps_entries(before.shard)
    and @has_share_in(number, part.shard)
    and part.has_true_pairs(stored)
    and (not part.is_paired
      or @near_limit is not some(limit)
      or part.has_all_pairs(@first_position, limit, stored))
}

spec fn Batch.has_placed(
  self,
  share: [Pending],
  placements: [shard.Placement],
  table: Shard,
  stored: Entries,
) -> Bool {
  @is_ready(stored)
    and table.is_valid()
    and table.has_room_for(Position(stored.position_count() - 1))
    and placements.size == share.size
    and every at in 0..share.size {
      @position_of(share[at]) < stored.position_count()
        and placements[at] == table.place(
          key_of(share[at]),
          shard.depth_of(share[at] & pending_deep != 0),
          Position(@position_of(share[at])),
        )
    }
}

proof fn placements_are_new(
  batch: Batch,
  share: [Pending],
  placements: [shard.Placement],
  table: Shard,
  stored: Entries,
) {
  require batch.has_placed(share, placements, table, stored)
  claim every placement in placements {
    table.is_placement(placement)
      and batch.first_position <= table.position_in(placement) < stored.position_count()
  }
}

proof fn share_is_filed(
  batch: Batch,
  number: Int,
  share: [Pending],
  placements: [shard.Placement],
  before: Shard,
  after: Shard,
  stored: Entries,
) {
  require batch.has_placed(share, placements, before, stored), after.has_added(before, placements)
  require is_share(share, batch.pending, batch.pending.size, number)
  claim batch.has_share_in(number, after)
}

proof fn pairs_are_near(
  before: Shard,
  part: Part,
  pairs: [Pair],
  first_position: Int,
  limit: Int,
  stored: Entries,
) {
  require part.shard.has_paired(before, pairs),
    every position: Position {
      not before.has_position(position) or position < first_position
    }

  require every pair in pairs {
    neighbors.is_kept_if_near(pair, part.near_pairs, stored, limit)
  }

  claim part.has_all_pairs(first_position, limit, stored)

  prove every a in 0..stored.position_count() {
    every b in 0..a {
      distance.between(stored.sequences[a], stored.sequences[b])
        == distance.between(stored.sequences[b], stored.sequences[a])
    }
  } by {
    distance.is_symmetric(stored.sequences[a], stored.sequences[b])
  }
}

// Whether this is the batch of an index's waiting entries.
spec fn Batch.is_of(self, index: Index, stored: Entries) -> Bool {
  index.is_consistent()
    and index.sequences() == stored.sequences
    and index.is_removed == stored.is_removed
    and index.unfiled.size > 0
    and @pending == index.pending
    and @first_position == index.filed.size
    and (not index.neighbors.is_kept or @near_limit == index.max_distance)
    and (@near_limit else 0) >= 0
}

proof fn remainder_is_filed(
  index: Index,
  batch: Batch,
  parts: [Part],
  stored: Entries,
  position: Int,
  deletions: Int,
  fingerprint: Fingerprint,
) {
  spec number = shard_of(fingerprint)

  require batch.is_of(index, stored), parts.size == shard_count
  require batch.is_filed(number, parts[number], index.parts[number], stored)
  require 0 <= position < stored.position_count(),
    not is_among(position, index.skipped),
    deletions <= index.max_distance
  require remainders.leaves(
    stored.sequences[position],
    stored.sequences[position].size,
    deletions,
    fingerprint,
  )

  claim has_posting(parts, fingerprint, deletions == index.max_distance, position)

  is_deep = deletions == index.max_distance
  if position < index.filed.size {
    prove has_posting(index.parts, fingerprint, is_deep, position)
  } else {
    place = position - index.filed.size
    prove batch.pending.has(pending_of(fingerprint, is_deep, place))

    pending_reads_back(fingerprint, is_deep, place)
  }
}

proof fn batch_is_filed(index: Index, batch: Batch, parts: [Part], stored: Entries) {
  require batch.is_of(index, stored), parts.size == shard_count
  require every number in 0..shard_count {
    batch.is_filed(number, parts[number], index.parts[number], stored)
  }

  claim are_valid(parts, stored.position_count())
    and are_filed(parts, stored.sequences, index.skipped, index.max_distance)
  claim every part in parts { part.has_true_pairs(stored) }
  claim every part in parts {
    not index.neighbors.is_kept
      or not part.is_paired
      or part.has_all_pairs(index.filed.size, index.max_distance, stored)
  }

  prove every position in 0..stored.position_count() {
    every deletions in 0..index.max_distance + 1 {
      every fingerprint: Fingerprint {
        if not is_among(position, index.skipped)
            and remainders.leaves(
              stored.sequences[position],
              stored.sequences[position].size,
              deletions,
              fingerprint,
            ) {
          has_posting(parts, fingerprint, deletions == index.max_distance, position)
        }
      }
    }
  } by {
    remainder_is_filed(index, batch, parts, stored, position, deletions, fingerprint)
  }
}

proof fn all_are_filed(index: Index, parts: [Part]) {
  require index.has_sizes()
  require every position in index.indexed.positions {
    position >= index.filed.size
      or is_among(position, index.skipped)
      or refiling.is_filed_in(parts, index.filed[position], position, index.max_distance)
  }

  claim are_filed(parts, index.filed, index.skipped, index.max_distance)
}

proof fn others_are_still_filed(index: Index, parts: [Part]) {
  require index.is_consistent(), sharding.have_dropped(parts, index.parts, index.is_removed)
  claim are_valid(parts, index.filed.size)
  claim are_filed(parts, index.filed, index.skipped, index.max_distance)
}

proof fn new_entry_is_linked(
  parts: [Part],
  known: Neighbors,
  stored: Entries,
  first_position: Int,
  skipped: [Position],
  max_distance: Int,
  a: Int,
  b: Int,
) {
  spec all = stored.sequences

  require are_filed(parts, all, skipped, max_distance), 0 <= b < a, first_position <= a < all.size
  require not is_among(a, skipped), not is_among(b, skipped)
  require stored.is_present(a), stored.is_present(b)
  require distance.between(all[a], all[b]) <= max_distance
  require every part in parts {
    part.has_all_pairs(first_position, max_distance, stored) and part.is_linked_in(known, stored)
  }

  claim known.are_linked(a, b)

  shared = remainders.shared_fingerprint(all[a], all[b], max_distance)
  part = parts[shard_of(shared)]
  prove part.shard.shares_key(Position(a), Position(b))
}

proof fn batch_is_linked(
  index: Index,
  batch: Batch,
  parts: [Part],
  grown: Neighbors,
  known: Neighbors,
  stored: Entries,
) {
  spec all = stored.sequences

  require batch.is_of(index, stored), are_filed(parts, all, index.skipped, index.max_distance)
  require if known.is_kept {
    index.neighbors.is_kept
      and grown.keeps_links(index.neighbors)
      and known.keeps_links(grown)
      and known.has_true_links(all)
      and known.linked_count() == all.size
      and every part in parts {
        part.has_all_pairs(index.filed.size, index.max_distance, stored)
          and part.is_linked_in(known, stored)
      }
  } else {
    known.has_same_links(index.neighbors)
  }

  claim known.are_of(all, index.skipped, index.max_distance)

  prove every a in 0..all.size {
    every b in 0..a {
      not known.is_kept
        or is_among(a, index.skipped)
        or is_among(b, index.skipped)
        or distance.between(all[a], all[b]) > index.max_distance
        or known.are_linked(a, b)
    }
  } by {
    // Two older entries were linked already.
    if a >= index.filed.size {
      new_entry_is_linked(
        parts, known, stored, index.filed.size, index.skipped, index.max_distance, a, b,
      )
    }
  }
}
