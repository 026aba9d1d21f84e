// Why sorting the keys sorts the hits.

part of ranking

spec fn fits_key(hit: Hit, frequency: Int, position_bits: PositionBits) -> Bool {
  hit.distance < 8
    and hit.position < u64(1) << position_bits
    and 0 <= frequency < u64(1) << (frequency_end - position_bits)
}

// Whether each key gives its hit back, and a smaller key is a better hit.
spec fn are_keys(keys: [u64], hits: [Hit], position_bits: PositionBits, stored: Entries) -> Bool {
  keys.size == hits.size
    and (every at in 0..keys.size { hit_of(keys[at], position_bits) == hits[at] })
    and every i in 0..keys.size {
      every j in 0..keys.size {
        if keys[i] < keys[j] { comes_before(hits[i], hits[j], stored) }
      }
    }
}

proof fn key_reads_back(hit: Hit, frequency: u64, position_bits: PositionBits) {
  require fits_key(hit, frequency, position_bits)
  claim hit_of(key_of(hit, frequency, position_bits), position_bits) == hit by bits
}

proof fn keys_are_in_order(
  a: Hit,
  a_frequency: u64,
  b: Hit,
  b_frequency: u64,
  position_bits: PositionBits,
) {
  require fits_key(a, a_frequency, position_bits), fits_key(b, b_frequency, position_bits)
  require key_of(a, a_frequency, position_bits) < key_of(b, b_frequency, position_bits)
  claim a.distance <= b.distance by bits
  claim if a.distance == b.distance { a_frequency >= b_frequency } by bits
  claim if a.distance == b.distance and a_frequency == b_frequency {
    a.position < b.position
  } by bits
}

proof fn keys_stand_for_hits(
  keys: [u64],
  hits: [Hit],
  position_bits: PositionBits,
  stored: Entries,
) {
  require keys.size == hits.size, are_stored(hits, stored)
  require every at in 0..hits.size {
    fits_key(hits[at], stored.frequency(hits[at].position), position_bits)
      and keys[at] == key_of(hits[at], u64(stored.frequency(hits[at].position)), position_bits)
  }

  claim are_keys(keys, hits, position_bits, stored)

  prove every at in 0..keys.size { hit_of(keys[at], position_bits) == hits[at] } by {
    key_reads_back(hits[at], u64(stored.frequency(hits[at].position)), position_bits)
  }

  prove every i in 0..keys.size {
    every j in 0..keys.size {
      if keys[i] < keys[j] { comes_before(hits[i], hits[j], stored) }
    }
  } by {
    keys_are_in_order(
      hits[i],
      u64(stored.frequency(hits[i].position)),
      hits[j],
      u64(stored.frequency(hits[j].position)),
      position_bits,
    )
  }
}

pub proof fn order_is_transitive(hits: [Hit], stored: Entries, earlier: Int, later: Int) {
  require is_ranked(hits, stored), 0 <= earlier < later < hits.size
  decreases later
  claim comes_before(hits[earlier], hits[later], stored)

  if earlier < later - 1 { order_is_transitive(hits, stored, earlier, later - 1) }
}
