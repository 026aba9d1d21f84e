// Files the entries again in new shards, where doubling the old ones would leave their tags too
// short. It's only done in place of a doubling, so on average it takes a fixed time for each
// posting.

import ./entries { Entries }
import ./limits { too_large }
import ./listing { Listing, has_too_many }
import ./remainders { Code, Fingerprint }
import ./shard { Position, Shard, deep_bit, lookahead }
import ./sharding { Part, are_valid, has_posting, key_of, prefetch, shard_count, shard_of }

// Files those of the entries that are present and come before `end`. Each shard has room for
// that many postings, and for every stored entry's position.
pub fn new_parts(
  stored: Entries,
  positions: [Position],
  end: Position,
  max_distance: Int,
  postings_per_shard: Size,
) -> List<Part> {
  proved require end < stored.position_count(), max_distance >= 0
  claim are_valid(result, end) and have_filed(result, stored, positions, end, max_distance)

  last = Position(stored.position_count() - 1)
  var parts = List.filled(shard_count, new_part(postings_per_shard, last))
  for done, position in positions {
    invariant are_valid(parts, end) and have_room(parts, last)
    invariant have_filed(parts, stored, positions[..done], end, max_distance)

    if position >= end or not stored.is_present(position) { continue }
    spec before = parts
    listing = Listing.new(stored.codes(position), max_distance)
    put_postings(edit parts, listing, position, proof_only(last), proof_only(Size(end)))
    proof one_more_is_filed(before, parts, stored.sequences, listing, position, max_distance)
  }

  parts
}

fn new_part(postings_per_shard: Size, last: Position) -> Part {
  claim result.is_valid(0) and result.shard.has_room_for(last)

  var table = Shard.new()
  table.reserve(postings_per_shard, last) catch _ { too_large() }
  Part { shard: table }
}

simd fn put_postings(
  edit parts: [Part],
  listing: Listing,
  position: Position,
  last: ProofOnly<Position>,
  count: ProofOnly<Size>,
) {
  proved require are_valid(parts, count), have_room(parts, last), position <= last, position < count
  claim are_valid(parts, count) and have_room(parts, last) and keep_entries(parts, old parts)
  claim every at in 0..listing.fingerprints.size {
    has_posting(parts, listing.fingerprints[at], at >= listing.deep_start, position)
  }

  fingerprints = listing.fingerprints
  for each in fingerprints.first_items(lookahead) { prefetch(parts, each) }
  for at, each in fingerprints {
    invariant are_valid(parts, count) and have_room(parts, last) and keep_entries(parts, old parts)
    invariant every done in 0..at {
      has_posting(parts, fingerprints[done], done >= listing.deep_start, position)
    }

    if fingerprints.get(at + lookahead) is some(later) { prefetch(parts, later) }
    edit table = parts[shard_of(each)].shard
    depth = if at < listing.deep_start { 0 } else { deep_bit }
    table.add(table.place(key_of(each), depth, position)) catch _ { too_large() }
  }
}

// The claims above, and the index's, are written in terms of these definitions.

// Whether each of the entries that comes before `end` is filed, unless it's removed or costly.
pub spec fn have_filed(
  parts: [Part],
  stored: Entries,
  positions: [Position],
  end: Int,
  max_distance: Int,
) -> Bool {
  every position in positions {
    position >= end
      or not stored.is_present(position)
      or has_too_many(stored.sequences[position], max_distance)
      or is_filed_in(parts, stored.sequences[position], position, max_distance)
  }
}

spec fn have_room(parts: [Part], position: Position) -> Bool {
  every part in parts { part.shard.has_room_for(position) }
}

spec fn keep_entries(parts: [Part], before: [Part]) -> Bool {
  parts.size == before.size
    and every at in 0..parts.size { parts[at].shard.keeps_entries(before[at].shard) }
}

// Whether one entry is filed under all of its remainders.
pub spec fn is_filed_in(parts: [Part], codes: [Code], position: Int, max_distance: Int) -> Bool {
  opaque

  every deletions in 0..max_distance + 1 {
    every fingerprint: Fingerprint {
      if remainders.leaves(codes, codes.size, deletions, fingerprint) {
        has_posting(parts, fingerprint, deletions == max_distance, position)
      }
    }
  }
}

proof fn one_more_is_filed(
  before: [Part],
  parts: [Part],
  filed: [List<Code>],
  listing: Listing,
  position: Int,
  max_distance: Int,
) {
  require keep_entries(parts, before),
    0 <= position < filed.size,
    listing.is_of(filed[position], max_distance)
  require every at in 0..listing.fingerprints.size {
    has_posting(parts, listing.fingerprints[at], at >= listing.deep_start, position)
  }

  claim listing.is_costly or is_filed_in(parts, filed[position], position, max_distance)
  claim every other in 0..filed.size {
    if is_filed_in(before, filed[other], other, max_distance) {
      is_filed_in(parts, filed[other], other, max_distance)
    }
  }
}
