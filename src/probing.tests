import ./helpers { codes_of, index_of, met_by }
import ./listing { Listing }

test "the candidates are the entries that share a remainder" {
  index = index_of(2, ["abcd", "cdxy", "wxyz", "abcdef", "ab", "abcdefg"])
  expect met_by(index, "abcd", 2) == [0, 1, 3, 4]
}

// Extra candidates wouldn't make an answer wrong, so no other test would notice them.
test "a lookup below the largest distance meets no entry by its deepest remainders" {
  index = index_of(2, ["abcd", "abcxy", "abcdxy", "abcx"])
  expect met_by(index, "abcd", 1) == [0, 3]
}

// Giving up too soon wouldn't make an answer wrong either.
test "a search gives up only if its remainders or its postings are over the budget" {
  index = index_of(1, List.filled_by(10, n => "abc{n}"))

  // Each of these has five remainders, and one of the second's leads to all ten entries.
  expect candidates(index, codes_of("wxyz"), 1, budget: 4) is none
  expect candidates(index, codes_of("wxyz"), 1, budget: 5) is some([])
  expect candidates(index, codes_of("abcx"), 1, budget: 9) is none
  expect candidates(index, codes_of("abcx"), 1, budget: 10)?.size == 10
}

type RunSize = Int where 1 <= it <= 60
type Runs = List<RunSize> where 1 <= it.size <= 8
type Limit = Int where 1 <= it <= 3

// The entry has the query's size and none of its symbols, so there are no postings to count.
test "a search gives up just if the query has more remainders than the budget, whatever its runs" (
  runs: Runs,
  limit: Limit,
) {
  query = List.filled_by(runs.size, at => "ab"[at % 2..][..1].repeat(runs[at])).join("")
  index = index_of(limit, ["-".repeat(query.size)])
  count = Listing.new(codes_of(query), index.max_distance).fingerprints.size
  expect candidates(index, codes_of(query), limit, budget: count) is not none
  expect candidates(index, codes_of(query), limit, budget: count - 1) is none
}
