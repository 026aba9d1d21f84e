// Why a batch loses no posting, and no pair of entries that are near each other.

part of filing

pub proof fn pending_reads_back(fingerprint: Fingerprint, is_deep: Bool, place: Size) {
  spec each = pending_of(fingerprint, is_deep, place)

  require place < batch_entries

  claim each % batch_entries == place and (each & pending_deep != 0) == is_deep by bits
  claim key_of(each) == key_of(fingerprint) and shard_of(each) == shard_of(fingerprint) by bits
}

pub proof fn one_more_is_pending(
  before: [Pending],
  middle: [Pending],
  after: [Pending],
  waiting: [List<Code>],
  first_position: Int,
  skipped: [Position],
  codes: [Code],
  listing: Listing,
  max_distance: Int,
) {
  spec (shallow, deep) =
    (listing.fingerprints[..listing.deep_start], listing.fingerprints[listing.deep_start..])

  require listing.is_of(codes, max_distance), waiting.size < batch_entries
  require not listing.is_costly or is_among(first_position + waiting.size, skipped)
  require are_pending(before, waiting, first_position, skipped, max_distance)
  require middle == before + shallow.map(each => pending_of(each, false, waiting.size))
  require after == middle + deep.map(each => pending_of(each, true, waiting.size))

  claim are_pending(after, waiting + [codes], first_position, skipped, max_distance)

  prove every each in shallow {
    after.has(pending_of(each, false, waiting.size))
      and pending_of(each, false, waiting.size) % batch_entries == waiting.size
  }

  prove every each in deep {
    after.has(pending_of(each, true, waiting.size))
      and pending_of(each, true, waiting.size) % batch_entries == waiting.size
  }

  prove every deletions in 0..max_distance + 1 {
    every fingerprint: Fingerprint {
      if not listing.is_costly and remainders.leaves(codes, codes.size, deletions, fingerprint) {
        after.has(pending_of(fingerprint, deletions == max_distance, waiting.size))
      }
    }
  }
}

// Whether `own` has all of pending[..end] that belong in this part, and nothing that isn't pending.
spec fn is_share(own: [Pending], pending: [Pending], end: Int, number: Int) -> Bool {
  (every each in own { pending.has(each) }) and every at in 0..min(end, pending.size) {
    shard_of(pending[at]) != number or own.has(pending[at])
  }
}

spec fn Batch.has_placed(
  self,
  share: [Pending],
  placements: [shard.Placement],
  table: Shard,
  stored: Entries,
) -> Bool {
  @is_ready(stored)
    and table.is_valid()
    and table.has_room_for(Position(stored.position_count() - 1))
    and placements.size == share.size
    and every at in 0..share.size {
      @position_of(share[at]) < stored.position_count()
        and placements[at] == table.place(
          key_of(share[at]),
          shard.depth_of(share[at] & pending_deep != 0),
          Position(@position_of(share[at])),
        )
    }
}

proof fn placements_are_new(
  batch: Batch,
  share: [Pending],
  placements: [shard.Placement],
  table: Shard,
  stored: Entries,
) {
  require batch.has_placed(share, placements, table, stored)
  claim every placement in placements {
    table.is_placement(placement)
      and batch.first_position <= table.position_in(placement) < stored.position_count()
  }
}

proof fn share_is_filed(
  batch: Batch,
  number: Int,
  share: [Pending],
  placements: [shard.Placement],
  before: Shard,
  after: Shard,
  stored: Entries,
) {
  require batch.has_placed(share, placements, before, stored), after.has_added(before, placements)
  require is_share(share, batch.pending, batch.pending.size, number)
  claim batch.has_share_in(number, after)
}

proof fn pairs_are_near(
  before: Shard,
  part: Part,
  pairs: [Pair],
  first_position: Int,
  limit: Int,
  stored: Entries,
) {
  require part.shard.has_paired(before, pairs),
    every position: Position {
      not before.has_position(position) or position < first_position
    }

  require every pair in pairs {
    pairing.is_kept_if_near(pair, part.near_pairs, stored, limit)
  }

  claim part.has_all_pairs(first_position, limit, stored)

  prove every a in 0..stored.position_count() {
    every b in 0..a {
      distance.between(stored.sequences[a], stored.sequences[b])
        == distance.between(stored.sequences[b], stored.sequences[a])
    }
  } by {
    distance.is_symmetric(stored.sequences[a], stored.sequences[b])
  }
}
