// Finds the entries that were filed under a fingerprint.
//
// This is nearly all of a dictionary's memory. Most fingerprints have only one entry, so a Map with
// a List for each would be mostly overhead. Here several fingerprints share each List instead.

type Fingerprint = u32

// An entry's position in the dictionary.
pub type EntryId = u32

// The buckets are doubled when they hold more postings than this on average.
const max_load = 24

data Posting { fingerprint: Fingerprint, id: EntryId }

pub type Index { buckets: List<List<Posting>>, posting_count: i128 }
  claim @buckets.size.is_power_of_two()

pub fn Index.new() -> Index {
  claim every fingerprint: Fingerprint {
    every id: EntryId { not result.has(fingerprint, id) }
  }

  Index { buckets: [[]], posting_count: 0 }
}

// Files a new entry under each of its fingerprints.
pub fn Index.add(edit self, id: EntryId, fingerprints: [Fingerprint]) {
  claim every fingerprint: Fingerprint {
    every other: EntryId {
      @has(fingerprint, other)
        == ((old self).has(fingerprint, other) or (other == id and fingerprints.has(fingerprint)))
    }
  }

  @posting_count += fingerprints.size
  while @posting_count > max_load * @buckets.size {
    decreases @posting_count - @buckets.size

    double(edit @buckets)
  }

  @prefetch(fingerprints)
  for done, fingerprint in fingerprints {
    invariant every posting: Posting {
      holds(@buckets, posting)
        == (holds(old @buckets, posting)
          or (posting.id == id and fingerprints[..done].has(posting.fingerprint)))
    }

    @buckets[bucket_of(fingerprint, @buckets.size)].push(Posting { fingerprint, id })
  }
}

// Returns each entry that's filed under any of the fingerprints, once, in the order of their ids.
pub fn Index.candidates(self, fingerprints: [Fingerprint]) -> List<EntryId> {
  claim every id: EntryId {
    result.has(id) == any fingerprint in fingerprints { @has(fingerprint, id) }
  }

  claim every later in 0..result.size {
    every earlier in 0..later { result[earlier] < result[later] }
  }

  @prefetch(fingerprints)
  var ids = List<EntryId>()
  for done, fingerprint in fingerprints {
    invariant every id: EntryId {
      ids.has(id) == any earlier in fingerprints[..done] { @has(earlier, id) }
    }

    spec before = ids
    bucket = @buckets[bucket_of(fingerprint, @buckets.size)]
    for at, posting in bucket {
      invariant every id: EntryId {
        ids.has(id) == (before.has(id) or bucket[..at].has(Posting { fingerprint, id }))
      }

      if posting.fingerprint == fingerprint { ids.push(posting.id) }
    }
  }

  ids.sort()
  ids.dedup()
  ids
}

// Starts loading all of the buckets, so that the waits for memory overlap.
fn Index.prefetch(self, fingerprints: [Fingerprint]) {
  for fingerprint in fingerprints {
    bucket = @buckets[bucket_of(fingerprint, @buckets.size)]
    bucket.prefetch(0)
    bucket.prefetch(bucket.size - 1)
  }
}

fn bucket_of(fingerprint: Fingerprint, bucket_count: Size) -> Size {
  claim if bucket_count.is_power_of_two() { result == Int(fingerprint) % bucket_count }

  Int(fingerprint) & (bucket_count - 1)
}

// Splits the buckets one at a time, so that there's never a second copy of the whole index.
fn double(edit buckets: List<List<Posting>>) {
  proved require buckets.size.is_power_of_two()
  claim buckets.size == 2 * old buckets.size and buckets.size.is_power_of_two()
  claim every posting: Posting { holds(buckets, posting) == holds(old buckets, posting) }

  half = buckets.size
  for at in 0..half {
    invariant buckets.size == half + at
    invariant every later in at..half { buckets[later] == (old buckets)[later] }
    invariant every posting: Posting {
      Int(posting.fingerprint) % half >= at
        or is_in(buckets, Int(posting.fingerprint) % (2 * half), posting)
          == holds(old buckets, posting)
    }

    // A posting either stays where it is, or moves to the new bucket.
    prove every fingerprint: Fingerprint {
      Int(fingerprint) % (2 * half) == Int(fingerprint) % half
        or Int(fingerprint) % (2 * half) == Int(fingerprint) % half + half
    }

    buckets.push(buckets[at].filter(posting => bucket_of(posting.fingerprint, 2 * half) != at))
    buckets[at].retain(posting => bucket_of(posting.fingerprint, 2 * half) == at)
    prove every posting: Posting {
      buckets[half + at].has(posting)
        == ((old buckets)[at].has(posting) and Int(posting.fingerprint) % (2 * half) != at)
    }

    prove every posting: Posting {
      buckets[at].has(posting)
        == ((old buckets)[at].has(posting) and Int(posting.fingerprint) % (2 * half) == at)
    }
  }
}

// Whether an entry is filed under a fingerprint.
pub spec fn Index.has(self, fingerprint: Fingerprint, id: EntryId) -> Bool {
  holds(@buckets, Posting { fingerprint, id })
}

spec fn holds(buckets: [List<Posting>], posting: Posting) -> Bool {
  buckets.size > 0 and is_in(buckets, Int(posting.fingerprint) % buckets.size, posting)
}

spec fn is_in(buckets: [List<Posting>], at: Int, posting: Posting) -> Bool {
  0 <= at < buckets.size and buckets[at].has(posting)
}
