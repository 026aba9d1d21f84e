test "an entry is found once, however many fingerprints it shares with the query" {
  var index = Index.new()
  index.add(0, [5, 6, 5])
  index.add(1, [7])
  index.add(2, [6, 5])
  expect index.candidates([6, 5, 6]) == [0, 2]
  expect index.candidates([8]) == []
}

test "the candidates are the entries that share a fingerprint" (
  entries: List<List<u8>>,
  query: List<u8>,
) {
  var index = Index.new()
  for id, entry in entries { index.add(EntryId(id), entry.map(n => Fingerprint(n))) }

  var expected = List<EntryId>()
  for id, entry in entries {
    if entry.any(n => query.has(n)) { expected.push(EntryId(id)) }
  }

  expect index.candidates(query.map(n => Fingerprint(n))) == expected
}

test "nothing is lost as the buckets are doubled, even several times for one entry" {
  var index = Index.new()
  for id in 0..500 {
    index.add(EntryId(id), [Fingerprint(id), Fingerprint(id + 1)])
  }

  index.add(500, List.filled_by(10_000, n => Fingerprint(1000 + n)))

  expect index.buckets.all(bucket => bucket.size <= 2 * max_load)
  for id in 1..500 {
    expect index.candidates([Fingerprint(id)]) == [EntryId(id - 1), EntryId(id)]
  }

  for n in 1000..11_000 { expect index.candidates([Fingerprint(n)]) == [500] }
}
