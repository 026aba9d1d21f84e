fn dictionary_of(max_distance: Distance, entries: [(Str, Int)]) -> Dictionary<u8> {
  var dictionary = Dictionary<u8>.new(max_distance)
  for (word, frequency) in entries { dictionary.add(word, frequency) }
  dictionary
}

fn suggest(dictionary: Dictionary<u8>, query: Str, max_distance: Distance) -> List<Text> {
  dictionary.lookup(query, max_distance).map(found => found.sequence.utf8_lossy())
}

test "each kind of mistake is one edit" {
  dictionary = dictionary_of(2, [("clone", 3), ("status", 7)])
  query = each("statuss", "staus", "stetus", "stauts", "tsatus", "statsu")
  expect dictionary.lookup(query, 1)
    == [Match { sequence: copy "status".bytes, distance: 1, frequency: 7, id: 1 }]
  expect suggest(dictionary, query, 0) == []
}

test "nearer matches come first, then more frequent ones, then earlier ones" {
  dictionary = dictionary_of(2, [("coats", 99), ("rat", 5), ("bat", 5), ("hat", 8), ("cat", 0)])
  expect suggest(dictionary, "cat", 2) == ["cat", "hat", "rat", "bat", "coats"]
  expect suggest(dictionary, "cat", 1) == ["cat", "hat", "rat", "bat"]
}

test "an entry that shares a remainder with the query may still be too far" {
  expect suggest(dictionary_of(1, [("abc", 1)]), "bcd", 1) == []
  expect suggest(dictionary_of(2, [("abc", 1)]), "ca", 2) == []
}

test "asking for more than the largest distance is refused" {
  dictionary = dictionary_of(1, [("cat", 1)])
  requested = each(2, Int.max_value())
  refusal = DistanceTooLarge { requested, max_distance: 1 }
  expect dictionary.lookup(each("", "cat", "much longer than any entry"), requested) fails refusal
  expect "{refusal}"
    == "can't look up to distance {requested} in a dictionary whose max_distance is 1"
}

test "adding a sequence again adds to its frequency, and keeps its place" {
  var dictionary = dictionary_of(1, [("bat", 2), ("rat", 5)])
  expect dictionary.add("bat", 3) == 0
  expect dictionary.size() == 2
  expect dictionary.frequency("bat") == 5 and dictionary.frequency("cat") is none
  expect suggest(dictionary, "cat", 1) == ["bat", "rat"]
}

test "a frequency that would overflow is refused, and changes nothing" {
  var dictionary = dictionary_of(1, [("cat", Int.max_value() - 1), ("cat", 1)])
  expect dictionary.add("cat", 1) fails FrequencyOverflow {}
  expect dictionary.frequency("cat") == Int.max_value()
  expect "{FrequencyOverflow {}}" == "the entry's total frequency would be too large for an Int"
}

test "the empty sequence is an entry and a query like any other" {
  expect suggest(dictionary_of(2, []), "", 2) == []
  dictionary = dictionary_of(2, [("abc", 1), ("ab", 1), ("", 1)])
  expect suggest(dictionary, "", 2) == ["", "ab"]
  expect suggest(dictionary, "x", 1) == [""]
}

test "the largest distance may be as large as an Int" {
  dictionary = dictionary_of(Int.max_value(), [("kitten", 1), ("sitting", 1)])
  expect suggest(dictionary, "sit", Int.max_value()) == ["kitten", "sitting"]
}

test "a query that's far longer than any entry is answered at once" {
  expect suggest(dictionary_of(3, [("abcd", 1)]), "abcd".repeat(50_000), 3) == []
}
