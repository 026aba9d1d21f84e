// Puts a lookup's hits in order.

part proofs/ranking

import sorted/numbers
import ./entries { Entries, Hit }
import ./shard { Position }

// From its lowest bit up, a sort key has the position, the frequency and, from this bit, the
// distance.
const frequency_end = 61
const frequency_mask: u64 = (1 << frequency_end) - 1

type PositionBits = Int where 0 <= it <= frequency_end

// Removes repeats, and puts nearer hits first, then more frequent ones, then earlier ones.
pub fn rank(edit hits: List<Hit>, stored: Entries) {
  proved require are_stored(hits, stored)
  claim has_same_hits(hits, old hits) and is_ranked(hits, stored)

  if hits.size < 2 { return }

  // Sorting is several times quicker if the three numbers fit in one, with the frequency inverted.
  // Whether they did is only known afterward, and if not, the keys are thrown away.
  position_bits = PositionBits(u64(stored.position_count()).bit_width())
  var keys = List<u64>(), frequencies: u64 = 0, distances: u32 = 0
  keys.reserve(hits.size)
  for done, hit in hits {
    invariant keys.size == done
    invariant every at in 0..done {
      keys[at] == key_of(hits[at], u64(stored.frequency(hits[at].position)), position_bits)
    }

    invariant every at in 0..done {
      stored.frequency(hits[at].position) <= frequencies and hits[at].distance <= distances
    }

    frequency = u64(stored.frequency(hit.position))
    frequencies |= frequency
    distances |= hit.distance
    keys.push(key_of(hit, frequency, position_bits))
  }

  if u64(distances).bit_width() > 64 - frequency_end
      or position_bits + frequencies.bit_width() > frequency_end {
    return sort_by_fields(edit hits, stored)
  }

  proof keys_stand_for_hits(keys, hits, position_bits, stored)
  sort_by_keys(edit hits, edit keys, position_bits, stored)
}

fn sort_by_fields(edit hits: List<Hit>, stored: Entries) {
  proved require are_stored(hits, stored)
  claim has_same_hits(hits, old hits) and is_ranked(hits, stored)

  hits.sort_by(hit => (hit.distance, -stored.frequency(hit.position), hit.position))
  hits.dedup()
}

inline fn sort_by_keys(
  edit hits: List<Hit>,
  edit keys: [u64],
  position_bits: PositionBits,
  stored: Entries,
) {
  proved require hits.size > 0, are_keys(keys, hits, position_bits, stored)
  claim has_same_hits(hits, old hits) and is_ranked(hits, stored)

  numbers.sort_u64s(edit keys)
  prove every key in keys { (old keys).has(key) }
  var count = 0, previous = ~keys[0]
  for done, key in keys {
    invariant if done == 0 {
      previous != keys[0]
    } else {
      count > 0
        and previous == keys[done - 1]
        and hits[count - 1] == hit_of(previous, position_bits)
    }

    invariant every at in 0..count { (old hits).has(hits[at]) }
    invariant every at in 0..done { hits[..count].has(hit_of(keys[at], position_bits)) }

    hits[count] = hit_of(key, position_bits)
    count += Int(key != previous)
    previous = key
  }

  hits.truncate(count)
}

inline fn key_of(hit: Hit, frequency: u64, position_bits: PositionBits) -> u64 {
  (u64(hit.distance) <<% frequency_end)
    | ((~frequency <<% position_bits) & frequency_mask)
    | hit.position
}

inline fn hit_of(key: u64, position_bits: PositionBits) -> Hit {
  Hit {
    position: u32.wrap(key & ((u64(1) << position_bits) - 1)),
    distance: u32(key >> frequency_end),
  }
}

// The claims above are written in terms of these definitions.

pub spec fn are_stored(hits: [Hit], stored: Entries) -> Bool {
  every hit in hits { hit.position < stored.position_count() }
}

pub spec fn has_same_hits(a: [Hit], b: [Hit]) -> Bool {
  (every hit in a { b.has(hit) }) and every hit in b { a.has(hit) }
}

pub spec fn is_ranked(hits: [Hit], stored: Entries) -> Bool {
  every at in 1..hits.size { comes_before(hits[at - 1], hits[at], stored) }
}

pub spec fn comes_before(a: Hit, b: Hit, stored: Entries) -> Bool {
  if a.position >= stored.position_count() or b.position >= stored.position_count() { return false }
  if a.distance != b.distance { return a.distance < b.distance }
  if stored.frequency(a.position) != stored.frequency(b.position) {
    return stored.frequency(a.position) > stored.frequency(b.position)
  }

  a.position < b.position
}
