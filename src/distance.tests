import ../test/model

fn measure(a: Str, b: Str, limit: Int) -> Int? {
  var rows = List<Int>()
  within(a.bytes, b.bytes, limit, edit rows)
}

test measure {
  "", "", 0                            => 0
  "git", "git", 0                      => 0
  "git", "grit", 1                     => 1
  "git", "gt", 1                       => 1
  "git", "got", 1                      => 1
  "git", "gti", 1                      => 1
  "git", "gti", 0                      => none
  "", "git", 3                         => 3
  "git", "", 2                         => none
  "abcd", "badc", 2                    => 2
  "kitten", "sitting", 3               => 3
  "kitten", "sitting", 2               => none
  "kitten", "sitting", Int.max_value() => 3
}

test "symbols that were swapped aren't edited again" {
  // Unrestricted Damerau-Levenshtein distance would be 2, by way of "ac".
  expect measure("ca", "abc", 9) == 3
}

test "every pair of short sequences has the full table's distance, at every limit" {
  sequences = model.all_sequences("abc", 4)
  var rows = List<Int>()
  for a in sequences {
    for b in sequences {
      expected = model.distance(a, b)
      for limit in 0..=5 {
        expect within(a, b, limit, edit rows) == if expected <= limit { expected } else { none }
      }
    }
  }
}

test "longer sequences have the full table's distance" (a: List<Bool>, b: List<Bool>) {
  expected = model.distance(a, b)
  var rows = List<Int>()
  expect within(a, b, expected + each(0, 1, 100), edit rows) == expected
  expect within(a, b, expected - 1, edit rows) is none
}
