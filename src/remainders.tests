import ../test/model
import ./helpers { codes_of }

fn fingerprints(codes: [Code], most: Int) -> List<Fingerprint> {
  var found = List<Fingerprint>()
  _ = list(codes, 0, most, edit found)
  found
}

fn whole_fingerprint(codes: [Code]) -> Fingerprint { fingerprints(codes, 0)[0] }

test "the fingerprints are those of the remainders, each taken as a sequence of its own" {
  most = each(0..=3)
  fewest = each(0..=most)
  for letters in model.all_sequences("abc", 5) {
    codes = codes_of(letters)
    var shallow = Set<Fingerprint>(), deepest = Set<Fingerprint>()
    for remainder in model.remainders(codes, most) {
      deletions = codes.size - remainder.size
      if deletions == most {
        deepest.add(whole_fingerprint(remainder))
      } else if deletions >= fewest {
        shallow.add(whole_fingerprint(remainder))
      }
    }

    var found: List<Fingerprint> = [99]
    start = list(codes, fewest, most, edit found)
    expect found[0] == 99
      and Set.of(found[1..start]) == shallow
      and Set.of(found[start..]) == deepest
  }
}

// Shared fingerprints wouldn't make an answer wrong, so no other test would notice a weak hash.
test "short sequences all have different fingerprints, even in their high halves" {
  sequences = model.all_sequences([1, 2, 3, 4], 6)
  expect Set.of(sequences.map(letters => whole_fingerprint(codes_of(letters)) >> 32)).size
    == sequences.size
}

test "a run of one symbol has one remainder of each size, whatever the limit" {
  expect fingerprints(List.filled(200, Code(7)), Int.max_value()).size == 201
}

test "a long sequence takes time in proportion to its remainders" {
  expect fingerprints(List.filled_by(200_000, at => Code(1 + at % 4)), 1).size == 200_001
}

test "the remainders of different symbols are counted exactly without listing them" {
  size = each(0..=9)
  most = each(0, 1, 2, 5, Int.max_value())
  count = fingerprints(List.filled_by(size, at => Code(1 + at)), most).size
  expect may_outnumber(count - 1, size, most) and not may_outnumber(count, size, most)
}

test "the remainders of any sequence are counted exactly without listing them" {
  most = each(0, 1, 2, 3, Int.max_value())
  for letters in model.all_sequences("ab", 8) {
    codes = codes_of(letters)
    count = fingerprints(codes, most).size
    expect outnumber(count - 1, codes, most) and not outnumber(count, codes, most)
  }
}

test "counting the remainders of long runs is quick, whatever the limit" {
  codes = List.filled_by(200_000, at => Code(1 + at / 100_000))
  expect outnumber(1 << 20, codes, Int.max_value()) and not outnumber(10, codes, 3)
}

test "counting the remainders of a huge sequence doesn't overflow" {
  expect may_outnumber(1 << 50, 1 << 40, each(2, Int.max_value()))
}
