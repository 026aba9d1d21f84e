// Finds the entries that were filed under a fingerprint.
//
// This is nearly all of a dictionary's memory. Most fingerprints have only one entry, so a Map with
// a List for each would be mostly overhead. Here several fingerprints share each List instead.

import ./remainders { Fingerprint }

// An entry's position in the dictionary.
pub type EntryId = u32

// The buckets are doubled when they hold more postings than this on average.
const max_load = 24

data Posting { fingerprint: Fingerprint, id: EntryId }

// The number of buckets is a power of two, and a fingerprint's low bits choose one.
pub type Index { buckets: List<List<Posting>>, posting_count: Size }

pub fn Index.new() -> Index { Index { buckets: [[]], posting_count: 0 } }

// Files a new entry under each of its fingerprints.
pub fn Index.add(edit self, id: EntryId, fingerprints: [Fingerprint]) {
  @posting_count += fingerprints.size
  while @posting_count > max_load * @buckets.size { double(edit @buckets) }

  @prefetch(fingerprints)
  for fingerprint in fingerprints {
    @buckets[bucket_of(fingerprint, @buckets.size)].push(Posting { fingerprint, id })
  }
}

// Returns each entry that's filed under any of the fingerprints, once, in the order of their ids.
pub fn Index.candidates(self, fingerprints: [Fingerprint]) -> List<EntryId> {
  @prefetch(fingerprints)
  var ids = List<EntryId>()
  for fingerprint in fingerprints {
    for posting in @buckets[bucket_of(fingerprint, @buckets.size)] {
      if posting.fingerprint == fingerprint { ids.push(posting.id) }
    }
  }

  ids.sort()
  ids.dedup()
  ids
}

// Starts loading all of the buckets, so that the waits for memory overlap.
fn Index.prefetch(self, fingerprints: [Fingerprint]) {
  for fingerprint in fingerprints {
    bucket = @buckets[bucket_of(fingerprint, @buckets.size)]
    bucket.prefetch(0)
    bucket.prefetch(bucket.size - 1)
  }
}

fn bucket_of(fingerprint: Fingerprint, bucket_count: Size) -> Size {
  Int(fingerprint) & (bucket_count - 1)
}

// Splits the buckets one at a time, so that there's never a second copy of the whole index.
fn double(edit buckets: List<List<Posting>>) {
  half = buckets.size
  for at in 0..half {
    buckets.push(buckets[at].filter(posting => bucket_of(posting.fingerprint, 2 * half) != at))
    buckets[at].retain(posting => bucket_of(posting.fingerprint, 2 * half) == at)
  }
}
