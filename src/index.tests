fn index_of(max_distance: Int, words: [Str]) -> Index {
  var index = Index.new(max_distance)
  for word in words { index.add(codes_of(word)) }
  if index.filed_count < words.size { index.file_batch() }
  index
}

fn codes_of(word: Str) -> List<Code> { word.bytes.map(letter => Code(letter)) }

fn candidates(index: Index, query: Str, limit: Int) -> List<EntryId> {
  var ids = Set<EntryId>()
  index.search(codes_of(query), limit, id => { ids.add(id) })
  ids.keys().sorted()
}

test "the candidates are the entries that share a remainder" {
  index = index_of(2, ["abcd", "cdxy", "wxyz", "abcdef", "ab", "abcdefg"])
  expect candidates(index, "abcd", 2) == [0, 1, 3, 4]
}

// Extra candidates wouldn't make an answer wrong, so no other test would notice them.
test "a lookup below the largest distance meets no entry by its deepest remainders" {
  index = index_of(2, ["abcd", "abcxy", "abcdxy", "abcx"])
  expect candidates(index, "abcd", 1) == [0, 3]
}

test "nothing is lost as the buckets are doubled, even several times for one entry" {
  long = "abcdefghijklmnopqrstuvwxyz".repeat(4)
  index = index_of(2, ["cat", long, "dog"])
  expect index.posting_count > 5000
  expect candidates(index, "cut", 1) == [0]
  expect candidates(index, long[2..], 2).has(1)
}

test "every search meets the entries that aren't filed yet" {
  var index = index_of(1, ["cat"])
  for _ in 1..batch_entries { index.add(codes_of("dog")) }
  expect candidates(index, "cut", 1).size == batch_entries

  index.add(codes_of("dog"))
  expect candidates(index, "cut", 1) == [0]
  expect candidates(index, "dig", 1).size == batch_entries
}
