// Works out which remainders an entry is filed under, and whether it has too many to be filed.

import ./remainders { Code, Fingerprint }

// An entry with more remainders than this is costly. One with this many takes about 1 MB, or 2 MB
// if other entries share them all.
const max_remainders = 100_000

// The remainders that an entry is filed under. The deep ones come last.
pub type Listing {
  pub readonly size: Size,
  pub readonly is_costly: Bool = false,
  pub readonly fingerprints: List<Fingerprint> = [],
  pub readonly deep_start: Size = 0,
}

pub fn Listing.new(codes: [Code], max_distance: Int) -> Listing {
  proved require max_distance >= 0
  claim result.is_of(codes, max_distance)

  if is_costly_at(codes, max_distance) { return Listing { size: codes.size, is_costly: true } }

  var fingerprints = List<Fingerprint>()
  fingerprints.reserve(128)
  deep_start = remainders.list(codes, 0, max_distance, edit fingerprints)
  Listing { size: codes.size, fingerprints, deep_start }
}

pub fn is_costly_at(codes: [Code], max_distance: Int) -> Bool {
  proved require max_distance >= 0
  claim result == has_too_many(codes, max_distance)

  remainders.outnumber(max_remainders, codes, max_distance)
}

// Whether a listing is so little work that it's worth making before it's known to be needed.
pub fn is_quick(size: Size, max_distance: Int) -> Bool { size <= 16 and max_distance <= 2 }

// The claims above, and other modules', are written in terms of these definitions.

pub spec fn has_too_many(codes: [Code], max_distance: Int) -> Bool {
  opaque

  codes.size <= 1 << 48
    and 0 <= max_distance <= Int.max_value()
    and remainders.outnumber(max_remainders, codes, max_distance)
}

pub spec fn Listing.is_of(self, codes: [Code], max_distance: Int) -> Bool {
  @size == codes.size
    and @is_costly == has_too_many(codes, max_distance)
    and @deep_start <= @fingerprints.size
    and (@is_costly or @has_all(codes, max_distance))
}

spec fn Listing.has_all(self, codes: [Code], max_distance: Int) -> Bool {
  require @deep_start <= @fingerprints.size

  (every deletions in 0..max_distance {
    remainders.has_all(codes, deletions, @fingerprints[..@deep_start])
  }) and remainders.has_all(codes, max_distance, @fingerprints[@deep_start..])
}
