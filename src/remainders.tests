import ../tests/model

fn codes_of(letters: [u8]) -> List<Code> { letters.map(letter => Code(letter)) }

fn whole_fingerprint(codes: [Code]) -> Fingerprint { fingerprints(codes, 0)[0] }

test "the fingerprints are those of the remainders, each taken as a sequence of its own" {
  for letters in model.all_sequences("abc", 5) {
    codes = codes_of(letters)
    for max_deletions in 0..=3 {
      expected = model.remainders(codes, max_deletions).map(whole_fingerprint)
      expect Set.of(fingerprints(codes, max_deletions)) == Set.of(expected)
    }
  }
}

// Shared fingerprints wouldn't make an answer wrong, so no other test would notice a weak hash.
test "short sequences all have different fingerprints" {
  sequences = model.all_sequences([0, 1, 2, 3], 6)
  expect Set.of(sequences.map(letters => whole_fingerprint(codes_of(letters)))).size
    == sequences.size
}

test "a run of one symbol has one remainder of each size, whatever the limit" {
  expect fingerprints(List.filled(200, Code(7)), Int.max_value()).size == 201
}

test "a long sequence takes time in proportion to its remainders" {
  expect fingerprints(List.filled_by(200_000, at => Code(at % 4)), 1).size == 200_001
}
