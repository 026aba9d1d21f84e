// Why no remainder is left out, and why two sequences that are close have one in common.

part of remainders

// No proof depends on what the hash is.
spec fn exact_hash(code: Code, position: Int) -> Fingerprint {
  opaque

  if Int.min_value() <= position <= Int.max_value() { hash(code, position) } else { 0 }
}

spec fn tail(codes: [Code], deletions: Int, from: Int) -> Fingerprint {
  require 0 <= from <= codes.size
  decreases codes.size - from

  if from == codes.size { return 0 }
  tail(codes, deletions, from + 1) ^ exact_hash(codes[from], from - deletions)
}

spec fn are_tails(codes: [Code], deletions: Int, tails: [Fingerprint]) -> Bool {
  tails.size == codes.size + 1
    and every from in 0..tails.size { tails[from] == tail(codes, deletions, from) }
}

spec fn lists(level: [Remainder], fingerprint: Fingerprint, end: Int) -> Bool {
  any remainder in level {
    remainder.fingerprint == fingerprint and remainder.from <= end
  }
}

// Whether a level has every remainder with this many deletions, each with a `from` that's early
// enough for any further deletion.
spec fn is_level(codes: [Code], deletions: Int, level: [Remainder]) -> Bool {
  every end in 0..codes.size + 1 {
    every head: Fingerprint {
      if leaves(codes, end, deletions, head) {
        lists(level, head ^ tail(codes, deletions, end), end)
      }
    }
  }
}

spec fn has_all(codes: [Code], deletions: Int, found: [Fingerprint]) -> Bool {
  every fingerprint: Fingerprint {
    if leaves(codes, codes.size, deletions, fingerprint) { found.has(fingerprint) }
  }
}

// The fingerprint after one more deletion.
spec fn child(codes: [Code], deletions: Int, parent: Fingerprint, at: Int) -> Fingerprint {
  require 0 <= at < codes.size

  parent ^ tail(codes, deletions, at) ^ tail(codes, deletions + 1, at + 1)
}

spec fn has_children(
  codes: [Code],
  deletions: Int,
  parent: Remainder,
  end: Int,
  next: [Remainder],
) -> Bool {
  every at in parent.from..min(end, codes.size) {
    lists(next, child(codes, deletions, parent.fingerprint, at), at + 1)
  }
}

proof fn same_child(codes: [Code], deletions: Int, parent: Fingerprint, at: Int) {
  require 0 < at < codes.size, codes[at] == codes[at - 1]
  claim child(codes, deletions, parent, at) == child(codes, deletions, parent, at - 1)
}

proof fn nothing_deleted(codes: [Code], end: Int, head: Fingerprint) {
  require 0 <= end <= codes.size, leaves(codes, end, 0, head)
  decreases end
  claim head ^ tail(codes, 0, end) == tail(codes, 0, 0)

  if end > 0 {
    nothing_deleted(codes, end - 1, head ^ exact_hash(codes[end - 1], end - 1))
  }
}

proof fn first_level(codes: [Code], level: [Remainder]) {
  require lists(level, tail(codes, 0, 0), 0)
  claim is_level(codes, 0, level)

  prove every end in 0..codes.size + 1 {
    every head: Fingerprint {
      if leaves(codes, end, 0, head) { lists(level, head ^ tail(codes, 0, end), end) }
    }
  } by {
    nothing_deleted(codes, end, head)
  }
}

// Either the symbol before `end` is the one that was deleted last, or it was kept.
proof fn next_level_lists(
  codes: [Code],
  deletions: Int,
  level: [Remainder],
  next: [Remainder],
  end: Int,
  head: Fingerprint,
) {
  require deletions >= 0, is_level(codes, deletions, level)
  require every parent in level { has_children(codes, deletions, parent, codes.size, next) }
  require 0 <= end <= codes.size, leaves(codes, end, deletions + 1, head)
  decreases end
  claim lists(next, head ^ tail(codes, deletions + 1, end), end)

  if leaves(codes, end - 1, deletions, head) {
    parent = head ^ tail(codes, deletions, end - 1)
    prove lists(level, parent, end - 1)
  } else {
    shorter = head ^ exact_hash(codes[end - 1], end - 2 - deletions)
    next_level_lists(codes, deletions, level, next, end - 1, shorter)
  }
}

proof fn next_level(codes: [Code], deletions: Int, level: [Remainder], next: [Remainder]) {
  require deletions >= 0, is_level(codes, deletions, level)
  require every parent in level { has_children(codes, deletions, parent, codes.size, next) }
  claim is_level(codes, deletions + 1, next)

  prove every end in 0..codes.size + 1 {
    every head: Fingerprint {
      if leaves(codes, end, deletions + 1, head) {
        lists(next, head ^ tail(codes, deletions + 1, end), end)
      }
    }
  } by {
    next_level_lists(codes, deletions, level, next, end, head)
  }
}

proof fn level_is_found(codes: [Code], deletions: Int, level: [Remainder], found: [Fingerprint]) {
  require is_level(codes, deletions, level)
  require every remainder in level { found.has(remainder.fingerprint) }
  claim has_all(codes, deletions, found)
}

proof fn all_deleted(codes: [Code], end: Int) {
  require 0 <= end <= codes.size
  decreases end
  claim leaves(codes, end, end, 0)

  if end > 0 { all_deleted(codes, end - 1) }
}

proof fn last_is_kept(codes: [Code], end: Int, size: Int, head: Fingerprint) {
  require 0 <= end < codes.size, leaves(codes, end, end - size, head)
  claim leaves(codes, end + 1, end - size, head ^ exact_hash(codes[end], size))
}

spec data Shared { size: Int, fingerprint: Fingerprint }

// Follows the edits from a[..row] to b[..column], and keeps each symbol that they leave alone, and
// one of each pair that they swap. So an edit deletes at most one symbol from each side.
spec fn shared<Symbol: Exact>(
  a: [Symbol],
  b: [Symbol],
  a_codes: [Code],
  b_codes: [Code],
  row: Int,
  column: Int,
) -> Shared {
  require 0 <= row <= a.size, 0 <= column <= b.size, codes_agree(a, b, a_codes, b_codes)
  decreases row + column
  claim max(row, column) - result.size <= distance.cell(a, b, row, column)
  claim leaves(a_codes, row, row - result.size, result.fingerprint)
  claim leaves(b_codes, column, column - result.size, result.fingerprint)

  if row == 0 or column == 0 {
    proof all_deleted(a_codes, row)
    proof all_deleted(b_codes, column)
    return Shared { size: 0, fingerprint: 0 }
  }

  edits = distance.cell(a, b, row, column)
  if edits == distance.cell(a, b, row - 1, column) + 1 {
    return shared(a, b, a_codes, b_codes, row - 1, column)
  }

  if edits == distance.cell(a, b, row, column - 1) + 1 {
    return shared(a, b, a_codes, b_codes, row, column - 1)
  }

  if edits == distance.cell(a, b, row - 1, column - 1) + 1 {
    return shared(a, b, a_codes, b_codes, row - 1, column - 1)
  }

  // The last symbol of a is either left alone or swapped.
  is_left_alone = a[row - 1] == b[column - 1] and edits == distance.cell(a, b, row - 1, column - 1)
  step = if is_left_alone { 1 } else { 2 }
  prove row >= step and column >= step and a_codes[row - 1] == b_codes[column - step]
  before = shared(a, b, a_codes, b_codes, row - step, column - step)
  proof last_is_kept(a_codes, row - 1, before.size, before.fingerprint)
  proof last_is_kept(b_codes, column - step, before.size, before.fingerprint)
  fingerprint = before.fingerprint ^ exact_hash(a_codes[row - 1], before.size)
  Shared { size: before.size + 1, fingerprint }
}
