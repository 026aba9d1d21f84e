// Why no remainder is left out, and why two sequences that are close have one in common.

part of remainders

// base^(position + 1), in wrapping arithmetic.
spec fn power_at(position: Int) -> u64 {
  opaque

  decreases max(position, -position)

  if position == 0 { return base }
  if position > 0 { power_at(position - 1) *% base } else { power_at(position + 1) *% inverse }
}

// What a code adds to a fingerprint at this position.
spec fn term(code: Code, position: Int) -> Fingerprint {
  opaque

  code *% power_at(position)
}

// The fingerprint of codes[..end], if each of them is moved this many places to the left.
spec fn moved(codes: [Code], places: Int, end: Int) -> Fingerprint {
  require 0 <= end <= codes.size
  decreases end

  if end == 0 {
    0
  } else {
    moved(codes, places, end - 1) +% term(codes[end - 1], end - 1 - places)
  }
}

// What deleting codes[at] adds to a partial's changes, after this many earlier deletions.
spec fn change_at(codes: [Code], deletions: Int, at: Int) -> Fingerprint {
  require 0 <= at < codes.size

  moved(codes, deletions, at) -% moved(codes, deletions + 1, at + 1)
}

proof fn wrapping_associates(x: u64, y: u64, z: u64) { claim (x *% y) *% z == x *% (y *% z) }

proof fn inverse_undoes_base(x: u64) {
  claim (x *% base) *% inverse == x and (x *% inverse) *% base == x

  wrapping_associates(x, base, inverse)
  wrapping_associates(x, inverse, base)
}

proof fn next_power(position: Int) {
  claim power_at(position + 1) == power_at(position) *% base
  claim power_at(position) == power_at(position + 1) *% inverse

  inverse_undoes_base(power_at(position))
  inverse_undoes_base(power_at(position + 1))
}

proof fn term_moves(code: Code, position: Int) {
  claim term(code, position) *% inverse == term(code, position - 1)

  next_power(position - 1)
  wrapping_associates(code, power_at(position), inverse)
}

proof fn moves_again(codes: [Code], places: Int, end: Int) {
  require 0 <= end <= codes.size
  decreases end
  claim moved(codes, places, end) *% inverse == moved(codes, places + 1, end)

  if end > 0 {
    moves_again(codes, places, end - 1)
    term_moves(codes[end - 1], end - 1 - places)
  }
}

proof fn same_change(codes: [Code], deletions: Int, at: Int) {
  require 0 < at < codes.size, codes[at] == codes[at - 1]
  claim change_at(codes, deletions, at) == change_at(codes, deletions, at - 1)
}

spec fn is_run(codes: [Code], deletions: Int, run: Run, start: Int, end: Int) -> Bool {
  0 <= start < end <= codes.size
    and run.size == end - start
    and every at in start..end { run.change == change_at(codes, deletions, at) }
}

// `starts` has where each run starts, and then where the last one ends.
spec fn are_runs(codes: [Code], deletions: Int, runs: [Run], starts: [Int]) -> Bool {
  starts.size == runs.size + 1
    and starts[0] == 0
    and starts[runs.size] == codes.size
    and every r in 0..runs.size { is_run(codes, deletions, runs[r], starts[r], starts[r + 1]) }
}

proof fn starts_rise(
  codes: [Code],
  deletions: Int,
  runs: [Run],
  starts: [Int],
  from: Int,
  to: Int,
) {
  require are_runs(codes, deletions, runs, starts), 0 <= from <= to <= runs.size
  decreases to - from
  claim starts[from] + to - from <= starts[to]

  if from < to { starts_rise(codes, deletions, runs, starts, from, to - 1) }
}

proof fn change_moves_again(codes: [Code], deletions: Int, at: Int) {
  require 0 <= at < codes.size
  claim change_at(codes, deletions, at) *% inverse == change_at(codes, deletions + 1, at)

  moves_again(codes, deletions, at)
}

proof fn runs_move_again(codes: [Code], deletions: Int, before: [Run], runs: [Run], starts: [Int]) {
  require are_runs(codes, deletions, before, starts), runs.size == before.size
  require every r in 0..runs.size {
    runs[r].size == before[r].size and runs[r].change == before[r].change *% inverse
  }

  claim are_runs(codes, deletions + 1, runs, starts)

  prove every r in 0..runs.size {
    every at in starts[r]..starts[r + 1] { runs[r].change == change_at(codes, deletions + 1, at) }
  } by {
    change_moves_again(codes, deletions, at)
  }
}

// The first position at which a partial may lose another symbol.
spec fn position(starts: [Int], partial: Partial) -> Int {
  if partial.run < starts.size { starts[partial.run] + partial.used } else { 0 }
}

// Whether a partial is at a real position. If it has lost all before that, nothing is left of them.
spec fn is_partial(codes: [Code], deletions: Int, starts: [Int], partial: Partial) -> Bool {
  at = position(starts, partial)
  partial.run < starts.size
    and 0 <= deletions <= at <= codes.size
    and (if partial.run + 1 < starts.size {
      at < starts[partial.run + 1] <= codes.size
    } else {
      partial.used == 0
    })
    and (at > deletions or partial.changes +% moved(codes, deletions, at) == 0)
}

spec fn lists(starts: [Int], level: [Partial], changes: Fingerprint, end: Int) -> Bool {
  any partial in level {
    partial.changes == changes and position(starts, partial) <= end
  }
}

// Whether a level has every remainder with this many deletions, each at a position that's early
// enough for any further deletion.
spec fn is_level(codes: [Code], deletions: Int, starts: [Int], level: [Partial]) -> Bool {
  (every partial in level { is_partial(codes, deletions, starts, partial) })
    and every end in 0..codes.size + 1 {
      every head: Fingerprint {
        if leaves(codes, end, deletions, head) {
          lists(starts, level, head -% moved(codes, deletions, end), end)
        }
      }
    }
}

spec fn has_children(
  codes: [Code],
  deletions: Int,
  starts: [Int],
  parent: Partial,
  end: Int,
  next: [Partial],
) -> Bool {
  every at in max(position(starts, parent), 0)..min(end, codes.size) {
    lists(starts, next, parent.changes +% change_at(codes, deletions, at), at + 1)
  }
}

proof fn first_level(codes: [Code], starts: [Int], level: [Partial]) {
  require starts.size > 0, starts[0] == 0, starts.size == 1 or 0 < starts[1] <= codes.size
  require level == [Partial { changes: 0, run: 0, used: 0 }]
  claim is_level(codes, 0, starts, level)
}

proof fn next_child(
  codes: [Code],
  deletions: Int,
  runs: [Run],
  starts: [Int],
  parent: Partial,
  r: Size,
  before: [Partial],
  next: [Partial],
) {
  require are_runs(codes, deletions, runs, starts), is_partial(codes, deletions, starts, parent)
  require parent.run <= r < runs.size,
    has_children(codes, deletions, starts, parent, starts[r], before)
  require next == before + [child_of(parent, runs[r], r)]
  claim has_children(codes, deletions, starts, parent, starts[r + 1], next)
  claim is_partial(codes, deletions + 1, starts, next[before.size])

  if r > parent.run {
    starts_rise(codes, deletions, runs, starts, parent.run + 1, r)
  }
}

// Where the last deletion was, in a remainder that has one more than this.
spec fn last_deletion(codes: [Code], deletions: Int, end: Int, head: Fingerprint) -> Deletion {
  require deletions >= 0, 0 <= end <= codes.size, leaves(codes, end, deletions + 1, head)
  decreases end
  claim 0 <= result.at < end and leaves(codes, result.at, deletions, result.head)
  claim head -% moved(codes, deletions + 1, end)
    == (result.head -% moved(codes, deletions, result.at)) +% change_at(codes, deletions, result.at)

  if leaves(codes, end - 1, deletions, head) { return Deletion { at: end - 1, head } }
  last_deletion(codes, deletions, end - 1, head -% term(codes[end - 1], end - 2 - deletions))
}

// `head` is the fingerprint of what's left before it.
spec data Deletion { at: Int, head: Fingerprint }

proof fn next_level(
  codes: [Code],
  deletions: Int,
  starts: [Int],
  level: [Partial],
  next: [Partial],
) {
  require deletions >= 0, is_level(codes, deletions, starts, level)
  require every child in next { is_partial(codes, deletions + 1, starts, child) }
  require every parent in level {
    has_children(codes, deletions, starts, parent, codes.size, next)
  }

  claim is_level(codes, deletions + 1, starts, next)

  prove every end in 0..codes.size + 1 {
    every head: Fingerprint {
      if leaves(codes, end, deletions + 1, head) {
        lists(starts, next, head -% moved(codes, deletions + 1, end), end)
      }
    }
  }
}

// The run that has this position, which is known not to be before run `from`.
spec fn run_at(starts: [Int], from: Int, at: Int) -> Int {
  require 0 <= from < starts.size, starts[from] <= at < starts[starts.size - 1]
  decreases starts.size - from
  claim from <= result < starts.size - 1 and starts[result] <= at < starts[result + 1]

  if at < starts[from + 1] { from } else { run_at(starts, from + 1, at) }
}

proof fn last_level_is_found(
  codes: [Code],
  deletions: Int,
  runs: [Run],
  starts: [Int],
  level: [Partial],
  found: [Fingerprint],
  fingerprint: Fingerprint,
) {
  spec whole = moved(codes, deletions + 1, codes.size)

  require deletions >= 0,
    are_runs(codes, deletions, runs, starts),
    is_level(codes, deletions, starts, level)
  require every parent in level {
    every r in parent.run..runs.size { found.has(whole +% parent.changes +% runs[r].change) }
  }

  require leaves(codes, codes.size, deletions + 1, fingerprint)

  claim found.has(fingerprint)

  last = last_deletion(codes, deletions, codes.size, fingerprint)
  changes = last.head -% moved(codes, deletions, last.at)
  prove lists(starts, level, changes, last.at)
  prove every parent in level {
    if parent.changes == changes and position(starts, parent) <= last.at { found.has(fingerprint) }
  } by {
    r = run_at(starts, parent.run, last.at)
    prove runs[r].change == change_at(codes, deletions, last.at)
    prove fingerprint == whole +% parent.changes +% runs[r].change
  }
}

// Once every symbol is deleted, there's just the empty remainder, with no run left to delete from.
proof fn empty_level(codes: [Code], starts: [Int], level: [Partial]) {
  require is_level(codes, codes.size, starts, level)
  claim level.size > 0
  claim every partial in level {
    partial.run == starts.size - 1 and moved(codes, codes.size, codes.size) +% partial.changes == 0
  }

  all_deleted(codes, codes.size)
}

proof fn all_deleted(codes: [Code], end: Int) {
  require 0 <= end <= codes.size
  decreases end
  claim leaves(codes, end, end, 0)

  if end > 0 { all_deleted(codes, end - 1) }
}

proof fn last_is_kept(codes: [Code], end: Int, size: Int, head: Fingerprint) {
  require 0 <= end < codes.size, leaves(codes, end, end - size, head)
  claim leaves(codes, end + 1, end - size, head +% term(codes[end], size))
}

// Follows the edits from a[..row] to b[..column], and keeps each symbol that they leave alone, and
// one of each pair that they swap, until it has `size` of them. So an edit deletes at most one
// symbol from each side.
spec fn shared(a: [Code], b: [Code], row: Int, column: Int, size: Int) -> Fingerprint {
  require 0 <= row <= a.size, 0 <= column <= b.size
  require 0 <= size <= max(row, column) - distance.cell(a, b, row, column) or size == 0
  decreases row + column
  claim leaves(a, row, row - size, result) and leaves(b, column, column - size, result)
  claim if size == 0 { result == 0 }

  if size == 0 {
    proof all_deleted(a, row)
    proof all_deleted(b, column)
    return 0
  }

  edits = distance.cell(a, b, row, column)
  if edits == distance.cell(a, b, row - 1, column) + 1 {
    return shared(a, b, row - 1, column, size)
  }

  if edits == distance.cell(a, b, row, column - 1) + 1 {
    return shared(a, b, row, column - 1, size)
  }

  if edits == distance.cell(a, b, row - 1, column - 1) + 1 {
    return shared(a, b, row - 1, column - 1, size)
  }

  // The last symbol of a is either left alone or swapped.
  is_left_alone = a[row - 1] == b[column - 1] and edits == distance.cell(a, b, row - 1, column - 1)
  step = if is_left_alone { 1 } else { 2 }
  prove row >= step and column >= step and a[row - 1] == b[column - step]
  before = shared(a, b, row - step, column - step, size - 1)
  proof last_is_kept(a, row - 1, size - 1, before)
  proof last_is_kept(b, column - step, size - 1, before)
  before +% term(a[row - 1], size - 1)
}
