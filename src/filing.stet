// Files the newest entries' postings in the shards, a batch at a time.
//
// Filing an entry is mostly waiting for memory, and several cores can wait at once. So the newest
// few entries are kept back until there's a batch of them, and until then a lookup measures them
// all.

part proofs/filing

import masks
import ./distance
import ./entries { Entries, is_among }
import ./listing { Listing }
import ./pairing
import ./remainders { Code, Fingerprint }
import ./shard { Pair, Position, Shard, deep_bit }
import ./sharding { Part, are_valid, key_of, shard_of }

// A batch is filed once it has this many entries or postings.
pub const batch_entries = 32
pub const batch_postings = 4096

// Other cores only help with a large batch, and an index that doesn't fit in one core's cache.
const threaded_batch = 400
const threaded_index = 500_000

// Each lookup measures the entries that are waiting, so a batch of those that are slow to measure
// ends early. But if it ended any earlier than this, no other core would help to file it.
const slow_batch_postings = threaded_batch

// A fingerprint that's waiting to be filed. Its lowest bits are replaced by whether it's deep, and
// its entry's place in the batch.
pub type Pending = u64

const pending_deep: Pending = batch_entries
const pending_fingerprint: Pending = ~(2 * pending_deep - 1)

// Whether a batch of this many entries and postings is due. A slow entry is one that can't be
// measured in a lane.
pub fn is_due(entry_count: Size, posting_count: Size, is_slow: Bool) -> Bool {
  enough = if is_slow { slow_batch_postings } else { batch_postings }
  entry_count == batch_entries or posting_count >= enough
}

pub inline fn push_pending(
  fingerprints: [Fingerprint],
  is_deep: Bool,
  place: Size,
  edit pending: List<Pending>,
) {
  claim pending == old pending + fingerprints.map(each => pending_of(each, is_deep, place))

  for each in fingerprints { pending.push(pending_of(each, is_deep, place)) }
}

pub inline fn pending_of(fingerprint: Fingerprint, is_deep: Bool, place: Size) -> Pending {
  (fingerprint & pending_fingerprint) | (if is_deep { pending_deep } else { 0 }) | Pending(place)
}

pub data Batch {
  pending: [Pending],
  first_position: Position,

  // How many each shard will have on average, once the batch is filed.
  postings_per_shard: Int,

  // The distance within which neighbors are wanted, if they are.
  near_limit: Int?,

  // An entry that repeats itself has the same remainder many times, so even one batch can have far
  // more pairs than postings. A shard stops listing them after about this many.
  pair_budget: Size,
}

// Files the batch in an index that will then have this many postings.
pub fn Batch.file_all(self, edit parts: [Part], posting_count: Size, stored: Entries) {
  proved require @is_ready(stored), are_valid(parts, @first_position)
  claim every number in 0..parts.size {
    parts[number].is_too_large or @is_filed(number, parts[number], (old parts)[number], stored)
  }

  if @pending.size >= threaded_batch and posting_count >= threaded_index {
    parts.parallel_each((number, edit part) => @try_to_file(number, edit part, stored))
  } else {
    for number, edit part in parts { @try_to_file(number, edit part, stored) }
  }
}

// The prover can't follow a parallel loop that fails or panics, so this only notes a failure.
fn Batch.try_to_file(self, number: Int, edit part: Part, stored: Entries) {
  proved require @is_ready(stored), part.is_valid(@first_position)
  claim part.is_too_large or @is_filed(number, part, old part, stored)

  @file(number, edit part, stored) catch shard.TooLarge(_) { part.is_too_large = true }
}

// Files the postings that belong in one part.
simd fn Batch.file(self, number: Int, edit part: Part, stored: Entries) {
  proved require @is_ready(stored), part.is_valid(@first_position)
  claim if succeeds { @is_filed(number, part, old part, stored) }

  edit table = part.shard
  table.reserve(@postings_per_shard, Position(stored.position_count() - 1))
  spec reserved = table

  var own = @share_of(number), pairs = List<Pair>()
  spec share = own
  for edit each in own { each = @place(each, table) }
  spec placements = own
  proof placements_are_new(self, share, placements, reserved, stored)

  pairs.reserve(own.size / 2)
  part.is_paired = table.add_all(
    edit own,
    @near_limit is not none,
    @pair_budget,
    edit pairs,
    other => stored.prefetch(other),
  )

  (part.near_pairs, part.pair_cost) =
    pairing.near_pairs(stored, @first_position, pairs, @near_limit else 0)
  proof share_is_filed(self, number, share, placements, reserved, part.shard, stored)
  proof if part.is_paired and @near_limit is some(limit) {
    pairs_are_near(reserved, part, pairs, @first_position, limit, stored)
  }
}

inline fn Batch.place(self, each: Pending, table: Shard) -> shard.Placement {
  depth = if each & pending_deep == 0 { 0 } else { deep_bit }
  table.place(key_of(each), depth, @first_position + Position(each % batch_entries))
}

// Returns the postings that belong in one part.
inline fn Batch.share_of(self, number: Int) -> List<Pending> {
  claim is_share(result, @pending, @pending.size, number)

  var own = List<Pending>()
  own.reserve(@pending.size / 2)
  whole = @pending.size / 64 * 64
  for start in 0..whole by 64 {
    block = @pending[start..][..64]
    var found = masks.bitmask_x64(k => shard_of(block[k]) == number)
    while found != 0 {
      invariant is_share(own, @pending, start, number)
      invariant every at in start..start + 64 {
        shard_of(@pending[at]) != number or has_bit(found, at - start) or own.has(@pending[at])
      }

      own.push(block[masks.first_set_bit(found)])
      found = masks.clear_first_set_bit(found)
    }
  }

  for done, each in @pending[whole..] {
    invariant is_share(own, @pending, whole + done, number)

    if shard_of(each) == number { own.push(each) }
  }

  own
}

// Frees the room that the last batch's pairs took.
pub fn drop_pairs(edit parts: [Part]) {
  claim every at in 0..parts.size { identical(parts[at].shard, (old parts)[at].shard) }

  for edit part in parts { part.near_pairs = [] }
}

// The claims above, and the index's, are written in terms of these definitions.

// Whether all the remainders of each waiting entry that isn't skipped are pending, and nothing is
// pending for any other entry.
pub spec fn are_pending(
  pending: [Pending],
  waiting: [List<Code>],
  first_position: Int,
  skipped: [Position],
  max_distance: Int,
) -> Bool {
  opaque

  waiting.size <= batch_entries
    and (every each in pending { each % batch_entries < waiting.size })
    and every place in 0..waiting.size {
      every deletions in 0..max_distance + 1 {
        every fingerprint: Fingerprint {
          if not is_among(first_position + place, skipped)
              and remainders.leaves(waiting[place], waiting[place].size, deletions, fingerprint) {
            pending.has(pending_of(fingerprint, deletions == max_distance, place))
          }
        }
      }
    }
}

pub spec fn Batch.position_of(self, each: Pending) -> Int {
  @first_position + Int(each % batch_entries)
}

pub spec fn Batch.is_ready(self, stored: Entries) -> Bool {
  @first_position < stored.position_count()
    and (@near_limit else 0) >= 0
    and every each in @pending { @position_of(each) < stored.position_count() }
}

pub spec fn Batch.has_share_in(self, number: Int, table: Shard) -> Bool {
  every each in @pending {
    shard_of(each) != number
      or (@position_of(each) <= Position.max_value()
        and table.has(key_of(each), each & pending_deep != 0, Position(@position_of(each))))
  }
}

pub spec fn Batch.is_filed(self, number: Int, part: Part, before: Part, stored: Entries) -> Bool {
  opaque

  part.is_valid(stored.position_count())
    and part.shard.keeps_entries(before.shard)
    and @has_share_in(number, part.shard)
    and part.has_true_pairs(stored)
    and (not part.is_paired
      or @near_limit is not some(limit)
      or part.has_all_pairs(@first_position, limit, stored))
}
