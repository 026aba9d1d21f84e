// Finds the entries that were filed under a fingerprint.

import ./remainders { Fingerprint }

// An entry's position in the dictionary.
pub type EntryId = u32

pub type Index { buckets: Map<Fingerprint, List<EntryId>> }

pub fn Index.new() -> Index { Index { buckets: Map() } }

// Files a new entry under each of its fingerprints.
pub fn Index.add(edit self, id: EntryId, fingerprints: [Fingerprint]) {
  for fingerprint in fingerprints {
    edit bucket = @buckets.get_or_insert(fingerprint, [])
    if bucket.last() != id { bucket.push(id) }
  }
}

// Returns each entry that's filed under any of the fingerprints, once, in the order of their ids.
pub fn Index.candidates(self, fingerprints: [Fingerprint]) -> List<EntryId> {
  var ids = List<EntryId>()
  for fingerprint in fingerprints {
    if @buckets.get(fingerprint) is some(bucket) { ids.extend(bucket) }
  }

  ids.sort()
  ids.dedup()
  ids
}
