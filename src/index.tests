test "an entry is found once, however many fingerprints it shares with the query" {
  var index = Index.new()
  index.add(0, [5, 6, 5])
  index.add(1, [7])
  index.add(2, [6, 5])
  expect index.candidates([6, 5, 6]) == [0, 2]
  expect index.candidates([8]) == []
}

test "the candidates are the entries that share a fingerprint" (
  entries: List<List<u8>>,
  query: List<u8>,
) {
  var index = Index.new()
  for id, entry in entries { index.add(EntryId(id), entry.map(n => Fingerprint(n))) }

  var expected = List<EntryId>()
  for id, entry in entries {
    if entry.any(n => query.has(n)) { expected.push(EntryId(id)) }
  }

  expect index.candidates(query.map(n => Fingerprint(n))) == expected
}
