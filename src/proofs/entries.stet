// Why a record's bytes stand for just one sequence, whether or not it's packed.

part of entries

spec fn is_stored(bytes: Packed, unpacked_codes: [Code], codes: [Code]) -> Bool {
  opaque

  start = bytes.load_le64(0) >> 8
  packed.are_codes(codes)
    and if packed.fits(codes) {
      packed.holds(bytes, codes)
    } else {
      bytes[0] == 0
        and bytes.load_le64(8) == codes.size
        and start + codes.size <= unpacked_codes.size
        and unpacked_codes[start..start + codes.size] == codes
    }
}

spec fn unpacked_hash_of(codes: [Code]) -> Hash {
  opaque

  if codes.size <= 1 << 48 { hash_unpacked(codes) } else { 0 }
}

spec fn hash_of(bytes: Packed, codes: [Code]) -> Hash {
  opaque

  if packed.fits(codes) { hash_packed(bytes) } else { unpacked_hash_of(codes) }
}

proof fn reads_stored(bytes: Packed, unpacked_codes: [Code], codes: [Code]) {
  spec start = bytes.load_le64(0) >> 8

  require is_stored(bytes, unpacked_codes, codes)

  claim packed.are_codes(codes) and is_unpacked(bytes) == not packed.fits(codes)
  claim if packed.fits(codes) { packed.holds(bytes, codes) }
  claim if bytes[0] == 0 {
    bytes.load_le64(8) == codes.size
      and start + codes.size <= unpacked_codes.size
      and unpacked_codes[start..start + codes.size] == codes
  }
}

proof fn compares_truly(bytes: Packed, unpacked_codes: [Code], codes: [Code], query: Query) {
  require is_stored(bytes, unpacked_codes, codes)
  claim if query.bytes is some(short) { (bytes == short) == (codes == query.codes) }
  claim if codes == query.codes { hash_of(bytes, codes) == query.hash }
}

proof fn counts_low_bits(mask: u16, size: Int) {
  require 0 <= size <= packed.capacity,
    every k in 0..packed.capacity { has_bit(mask, k) == (k < size) }
  claim mask.count_ones() == size by bits
}

pub proof fn lane_is_estimate(stored: Entries, pattern: Pattern, query: [Code], position: Int) {
  require 0 <= position < stored.position_count(), pattern.is_for(query), packed.are_codes(query)
  claim stored.is_estimate(pattern.edits_to(stored.bytes(position)), query, position)

  bytes = stored.bytes(position)
  if is_unpacked(bytes) {
    prove every k in 8..packed.capacity {
      if bytes[k] != 0 { pattern.edits_to(bytes) == packed.not_packed }
    } by {
      packed.notices_unpacked(pattern, query, bytes, k)
    }
  } else {
    packed.measures_truly(pattern, query, bytes, stored.sequences[position])
  }
}
