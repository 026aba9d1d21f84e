// Keeps each entry filed under its remainders, as entries come and go.
//
// The newest few entries wait until there's a batch of them, which filing.stet puts in the shards.
// probing.stet searches those.
//
// An entry with too many remainders is costly, and is filed under none of them. No search meets it,
// so a lookup measures the costly entries too, unless their sizes rule them out.

part proofs/index

import ./distance
import ./entries { Entries, is_among }
import ./filing { Batch, Pending, are_pending, batch_entries, batch_postings, push_pending }
import ./limits { too_large }
import ./listing { Listing, has_too_many }
import ./neighbors { Neighbors }
import ./packed
import ./refiling
import ./remainders { Code, Fingerprint }
import ./roster { Roster }
import ./shard { Position }
import ./sharding { Part, are_filed, are_valid, has_posting, shard_count, shard_of }

// About how much a posting takes, with its share of the unused slots.
const posting_bytes = 8

pub type Index {
  pub readonly max_distance: Int where it >= 0,
  pub readonly parts: List<Part>,

  // The index only tells these of each batch and each removal. relinking.stet mends them.
  pub neighbors: Neighbors,

  // The number of postings that have been filed, and how many of those were of removed entries.
  pub readonly posting_count: Size = 0,
  removed_postings: Size = 0,

  // The newest entries, which no search meets yet, and their fingerprints.
  pub readonly unfiled: List<Position> = [],
  pending: List<Pending> = [],

  // The costly entries have their own range of sizes, so that they don't widen the others'.
  pub readonly costly: Roster = Roster.new(),
  pub readonly indexed: Roster = Roster.new(),

  // For proofs, the codes of the entries whose batches have been filed, and of the newer ones.
  pub readonly filed: ProofOnly<List<List<Code>>> = proof_only([]),
  waiting: ProofOnly<List<List<Code>>> = proof_only([]),

  // For proofs too. An entry is *skipped* if it's costly or removed, and then no search has to meet
  // it.
  pub readonly is_removed: ProofOnly<List<Bool>> = proof_only([]),
  pub readonly skipped: ProofOnly<List<Position>> = proof_only([]),
}

pub fn Index.new(max_distance: Int) -> Index {
  require max_distance >= 0
  claim result.is_of([]) and result.max_distance == max_distance

  Index {
    max_distance,
    parts: List.filled(shard_count, Part {}),
    neighbors: Neighbors.new(max_distance),
  }
}

// If this is false, no entry is within the limit of a query of this size.
pub fn Index.has_size_near(self, size: Size, limit: Int) -> Bool {
  claim every position in 0..@sequences().size {
    result
      or not @has_sizes()
      or @is_removed[position]
      or (@sequences()[position].size - size).abs() > limit
  }

  @indexed.has_size_near(size, limit) or @costly.has_size_near(size, limit)
}

// Returns the costly entries, unless none can be within the limit of a query of this size.
pub fn Index.costly_near(self, size: Size, limit: Int) -> [Position] {
  proved require @has_sizes()
  claim every position in result { position < @sequences().size }
  claim every position in @skipped {
    @is_removed[position]
      or (@sequences()[position].size - size).abs() > limit
      or result.has(position)
  }

  if @costly.has_size_near(size, limit) { @costly.positions } else { [] }
}

// Adds the newest of the stored entries.
pub simd fn Index.add(edit self, stored: Entries, listing: Listing) {
  spec codes = stored.sequences[stored.position_count() - 1]
  proved require stored.position_count() > 0,
    @is_of(stored.sequences[..stored.position_count() - 1])
  proved require listing.is_of(codes, @max_distance)
  proved require stored.is_removed == @is_removed + [false]
  claim @is_up_to_date(stored) and @max_distance == old @max_distance

  position = Position(stored.position_count() - 1)
  edit members = if listing.is_costly { @costly } else { @indexed }
  members.add(position, listing.size)
  @waiting = proof_only(@waiting + [codes])
  @is_removed = proof_only(stored.is_removed)
  @skipped = proof_only(if listing.is_costly { @skipped + [position] } else { @skipped })
  proof more_are_skipped(old self, @skipped)
  prove @has_sizes()

  // A lookup at distance 0 doesn't search.
  if @max_distance == 0 { return }

  @pending.reserve(listing.fingerprints.size)
  push_pending(listing.fingerprints[..listing.deep_start], false, @unfiled.size, edit @pending)
  spec middle = @pending
  push_pending(listing.fingerprints[listing.deep_start..], true, @unfiled.size, edit @pending)
  @unfiled.push(position)
  proof filing.one_more_is_pending(
    old @pending,
    middle,
    @pending,
    old @waiting,
    @filed.size,
    @skipped,
    codes,
    listing,
    @max_distance,
  )

  is_slow = @max_distance > packed.max_edits or stored.is_unpacked(position)

  // A costly entry ends its batch, or every lookup would measure it until the batch was full.
  if listing.is_costly or filing.is_due(@unfiled.size, @pending.size, is_slow) {
    @file_batch(stored)
  }
}

// Drops an entry that has just been removed from those that are stored.
pub fn Index.remove(edit self, stored: Entries, position: Position, listing: Listing) {
  proved require @is_of(stored.sequences),
    entries.marks_one(stored.is_removed, @is_removed, position)
  proved require listing.is_of(stored.sequences[position], @max_distance)
  claim @is_up_to_date(stored) and @max_distance == old @max_distance

  @strike_off(stored, position, listing)
  if @max_distance == 0 { return }

  if @unfiled.has(position) { @file_batch(stored) }
  spec before = self
  @removed_postings = Size.of(@removed_postings + listing.fingerprints.size) else too_large()
  congestion = sharding.congestion(@parts)
  met = sharding.drop_postings(edit @parts, listing.fingerprints, position, stored)
  proof others_are_still_filed(before, @parts)
  @neighbors.note_removal(met, congestion)
  prove @neighbors.are_of(@filed, @skipped, @max_distance)
}

// Takes a removed entry off its roster.
inline fn Index.strike_off(edit self, stored: Entries, position: Position, listing: Listing) {
  proved require @is_of(stored.sequences),
    entries.marks_one(stored.is_removed, @is_removed, position)
  proved require listing.is_of(stored.sequences[position], @max_distance)
  claim @is_up_to_date(stored) and @max_distance == old @max_distance

  edit members = if listing.is_costly { @costly } else { @indexed }
  members.remove(position, listing.size, stored.is_removed)
  (@is_removed, @skipped) = (proof_only(stored.is_removed), proof_only(@skipped + [position]))
  proof more_are_skipped(old self, @skipped)
  prove @has_sizes()
}

pub fn Index.present_bytes(self) -> Int { posting_bytes * (@posting_count - @removed_postings) }

pub fn Index.removed_bytes(self) -> Int { posting_bytes * @removed_postings }

fn Index.file_batch(edit self, stored: Entries) {
  proved require @is_consistent(), @sequences() == stored.sequences, @unfiled.size > 0
  proved require @is_removed == stored.is_removed
  claim @is_up_to_date(stored) and @max_distance == old @max_distance

  @posting_count = Size.of(@posting_count + @pending.size) else too_large()
  postings_per_shard = Size.of((@posting_count - @removed_postings) / shard_count) else too_large()

  // The shards all grow alike, so one can speak for the others.
  if @parts[0].shard.would_waste_tags(postings_per_shard, Position(stored.position_count() - 1)) {
    @refile(stored, postings_per_shard)
  }

  spec ready = self

  batch = Batch {
    pending: @pending,
    first_position: @unfiled[0],
    postings_per_shard,
    near_limit: if @neighbors.is_kept { @max_distance } else { none },
    pair_budget: neighbors.pair_budget(@posting_count),
  }

  batch.file_all(edit @parts, @posting_count, stored)
  if @parts.any(part => part.is_too_large) { too_large() }
  proof batch_is_filed(ready, batch, @parts, stored)

  pair_cost = Size.of(@parts.sum(part => part.pair_cost)) else too_large()
  @neighbors.link_batch(@parts, pair_cost, @posting_count, stored)
  proof batch_is_linked(ready, batch, @parts, @neighbors, stored)

  @unfiled.clear()
  (@filed, @waiting) = (proof_only(stored.sequences), proof_only([]))

  // One long entry can have far more fingerprints or pairs than a batch, and that much room isn't
  // worth keeping.
  if @pending.size > 2 * batch_postings { @pending = [] } else { @pending.clear() }
  spec linked = @parts
  if pair_cost > batch_postings { filing.drop_pairs(edit @parts) }
  proof sharding.same_shards(linked, @parts, stored.sequences, @skipped, @max_distance)
}

// Moves the filed entries to new shards that each have room for this many postings.
fn Index.refile(edit self, stored: Entries, postings_per_shard: Size) {
  proved require @is_consistent(), @sequences() == stored.sequences, @unfiled.size > 0
  proved require @is_removed == stored.is_removed
  claim @is_consistent() and identical(self, Index { ..old self, parts: @parts })

  @parts = []  // The old shards are freed first, since they're most of the memory.
  @parts =
    refiling.new_parts(stored, @indexed.positions, @unfiled[0], @max_distance, postings_per_shard)
  proof all_are_filed(old self, @parts)
}

// The claims above, and the dictionary's, are written in terms of these definitions.

pub spec fn Index.sequences(self) -> [List<Code>] { @filed + @waiting }

// Whether it's the index of these entries.
pub spec fn Index.is_of(self, sequences: [List<Code>]) -> Bool {
  @is_consistent() and @sequences() == sequences and @unfiled.size < batch_entries
}

// The same, and it knows which of them are removed.
pub spec fn Index.is_up_to_date(self, stored: Entries) -> Bool {
  @is_of(stored.sequences) and @is_removed == stored.is_removed
}

pub spec fn Index.is_same_but_for_neighbors(self, before: Index) -> Bool {
  identical(self, Index { ..before, neighbors: @neighbors })
}

pub spec fn Index.is_consistent(self) -> Bool {
  @has_sizes()
    and are_valid(@parts, @filed.size)
    and are_filed(@parts, @filed, @skipped, @max_distance)
    and @neighbors.are_of(@filed, @skipped, @max_distance)
    and @unfiled.size <= batch_entries
    and (every at in 0..@unfiled.size { @unfiled[at] == @filed.size + at })
    and if @max_distance == 0 {
      @unfiled.is_empty()
    } else {
      @unfiled.size == @waiting.size
        and are_pending(@pending, @waiting, @filed.size, @skipped, @max_distance)
    }
}

// Whether each present entry is on the right roster, with its size, and the right ones are skipped.
pub spec fn Index.has_sizes(self) -> Bool {
  all = @sequences()
  @is_removed.size == all.size
    and (every position in @skipped { position < all.size })
    and (every position in @costly.positions { position < all.size })
    and (every position in @indexed.positions { position < all.size })
    and every position in 0..all.size {
      if @is_removed[position] {
        is_among(position, @skipped)
      } else if has_too_many(all[position], @max_distance) {
        is_among(position, @skipped) and @costly.has(position, all[position].size)
      } else {
        not is_among(position, @skipped) and @indexed.has(position, all[position].size)
      }
    }
}
