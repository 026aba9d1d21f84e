// Why two lists that have the same members, in the same strict order, are equal.

import /didyoumean { Entry, Match, is_better }

spec fn are_among<T: Exact + Equal>(items: [T], others: [T]) -> Bool {
  every item in items {
    any other in others { other == item }
  }
}

spec fn is_by_id<Symbol: Key + Copy + Owned>(entries: [Entry<Symbol>]) -> Bool {
  every later in 0..entries.size {
    every earlier in 0..later { entries[earlier].id < entries[later].id }
  }
}

// The first `count` entries of each are the same.
pub proof fn lists_agree<Symbol: Key + Copy + Owned>(
  a: [Entry<Symbol>],
  b: [Entry<Symbol>],
  count: Int,
) {
  require 0 <= count <= a.size == b.size, is_by_id(a), is_by_id(b), are_among(a, b), are_among(b, a)
  claim every at in 0..count { a[at] == b[at] }

  if count > 0 { lists_agree(a, b, count - 1) }
}

spec fn is_ranked<Symbol: Key + Copy + Owned>(matches: [Match<Symbol>]) -> Bool {
  every at in 1..matches.size { is_better(matches[at - 1], matches[at]) }
}

pub proof fn matches_agree<Symbol: Key + Copy + Owned>(a: [Match<Symbol>], b: [Match<Symbol>]) {
  require is_ranked(a), is_ranked(b), are_among(a, b), are_among(b, a)
  claim a == b

  if a.size == 0 or b.size == 0 { return }

  // Each list starts with the best of the same matches, so they start alike.
  first_is_best(a)
  first_is_best(b)  // The same holds of the other list.
  matches_agree(a[1..], b[1..])
}

proof fn first_is_best<Symbol: Key + Copy + Owned>(matches: [Match<Symbol>]) {
  require is_ranked(matches)
  claim every at in 1..matches.size { is_better(matches[0], matches[at]) }

  if matches.size > 1 { first_is_best(matches[..matches.size - 1]) }
}
