// Lists what remains of a sequence after a few deletions.
//
// A remainder is never built. It's known by its fingerprint, which is the sum of each symbol's code
// times a power of `base` for its position. Deleting a symbol divides the rest of that sum by
// `base`, so a fingerprint takes one addition however long the sequence is. Two remainders may
// share one. That only gives a lookup another candidate to measure.

part proofs/remainders

import ./distance

// A number that stands for a symbol. Equal symbols have the same one, and none has 0.
pub type Code = u32

// Only the high bits depend on every bit of every code, so those are the ones to use.
pub type Fingerprint = u64

const base: u64 = 0xd134_2543_de82_ef95
const inverse: u64 = 0x572b_5ee7_7a54_e3bd

expect base *% inverse == 1

// Equal symbols in a row. Deleting any one of them leaves the same remainder.
data Run { change: Fingerprint, size: Size }

// A remainder that may lose more symbols. It only loses them from `run` on, so that the same
// deletions aren't made again in another order. `used` of that run's symbols are already gone.
data Partial { changes: Fingerprint, run: Size, used: Size }

// Adds to `found` the fingerprint of every remainder that has from `fewest` to `most` deletions.
// One that's left by different deletions may be listed more than once. Those with just `most`
// deletions come last, and the result is where they start.
pub fn list(codes: [Code], fewest: Int, most: Int, edit found: List<Fingerprint>) -> Size {
  require most >= 0
  claim result <= found.size
  claim every deletions in fewest..most { has_all(codes, deletions, found[..result]) }
  claim has_all(codes, most, found[result..])

  // If every symbol may be deleted with some to spare, the empty remainder is the last.
  claim if fewest <= codes.size < most { found.last() == 0 }

  var (runs, whole, starts) = runs_of(codes)

  // After k deletions, a fingerprint is whole * inverse^k plus a change for each deletion. The
  // symbols of a later one have already moved left, so its change is scaled by `inverse` too.
  var level: List<Partial> = [Partial { changes: 0, run: 0, used: 0 }]
  proof first_level(codes, starts, level)
  for deletions in 0..min(most, codes.size + 1) {
    invariant deletions < most or most == 0
    invariant whole == moved(codes, deletions, codes.size)
      and are_runs(codes, deletions, runs, starts)
    invariant is_level(codes, deletions, starts, level)
    invariant every fewer in fewest..deletions { has_all(codes, fewer, found) }
    invariant if fewest <= codes.size < deletions { found.last() == 0 }

    if deletions >= fewest { add_level(level, whole, edit found) }
    proof if deletions == codes.size { empty_level(codes, starts, level) }

    whole *%= inverse
    proof moves_again(codes, deletions, codes.size)
    if deletions + 1 == most {
      return finish(
        level,
        runs,
        whole,
        edit found,
        proof_only(codes),
        proof_only(deletions),
        starts,
      )
    }

    level = delete_one_more(level, runs, proof_only(codes), proof_only(deletions), starts)
    spec before = runs
    for edit run in runs { run.change *%= inverse }
    proof runs_move_again(codes, deletions, before, runs, starts)
  }

  start = found.size
  if most == 0 { found.push(whole) }
  start
}

// Whether there are more ways than `count` to delete up to `most` symbols from a sequence of this
// size. If there aren't, `list` finds no more than that.
fn may_outnumber(count: Int, size: Size, most: Int) -> Bool {
  var spare = count, ways = 1
  for deletions in 0..min(most, size) {
    if ways > spare { return true }
    spare -= ways
    ways = (ways.checked_mul(size - deletions) else return true) / (deletions + 1)
  }

  ways > spare
}

// Whether `list` would find more than `count` remainders with up to `most` deletions. Runs can make
// those far fewer than the size suggests. This takes time in proportion to the count and the size.
pub fn outnumber(count: Size, codes: [Code], most: Int) -> Bool {
  proved require most >= 0

  if not may_outnumber(count, codes.size, most) { return false }

  // ways[k] is the number of ways to delete k symbols from the runs so far.
  var ways: List<Int> = [1], total = 1
  for run in codes.chunks_by(code => code) {
    invariant 1 <= total <= max(count, 1) and every way in ways { 0 <= way <= total }

    reached = ways.size
    ways.grow_to(min(reached - 1 + run.size, most) + 1, 0)
    for before in reverse 0..reached {
      invariant 1 <= total <= max(count, 1) and every way in ways { 0 <= way <= total }

      for after in before + 1..min(before + run.size + 1, ways.size) {
        invariant 1 <= total <= max(count, 1) and every way in ways { 0 <= way <= total }

        total += ways[before]
        if total > count { return true }
        ways[after] += ways[before]
      }
    }
  }

  total > count
}

// Returns a sequence's runs and its own fingerprint. For proofs, it also says where each run
// starts.
inline fn runs_of(codes: [Code]) -> (List<Run>, Fingerprint, ProofOnly<List<Int>>) {
  claim are_runs(codes, 0, result.0, result.2) and result.1 == moved(codes, 0, codes.size)

  var runs = List<Run>(), whole: Fingerprint = 0, power = base, run_count = 0
  spec var starts: List<Int> = [0]
  runs.grow_to(codes.size, Run { change: 0, size: 0 })
  for at, code in codes {
    invariant runs.size == codes.size and 0 <= run_count <= at and starts.size == run_count + 1
    invariant whole == moved(codes, 0, at) and power == power_at(at)
    invariant starts[0] == 0 and starts[run_count] == at
    invariant every r in 0..run_count { is_run(codes, 0, runs[r], starts[r], starts[r + 1]) }
    invariant every r in run_count..runs.size { runs[r].size == 0 }

    before = whole
    whole +%= code *% power
    power *%= base
    is_new = at == 0 or code != codes[at - 1]
    run_count += Int(is_new)
    spec starts = starts[..run_count] + [at + 1]
    proof next_power(at)
    proof moves_again(codes, 0, at + 1)
    proof if not is_new { same_change(codes, 0, at) }
    edit run = runs[run_count - 1]
    run = Run { change: before -% whole *% inverse, size: run.size + 1 }
  }

  runs.truncate(run_count)
  (runs, whole, proof_only(starts))
}

inline fn add_level(level: [Partial], whole: Fingerprint, edit found: List<Fingerprint>) {
  claim found == old found + level.map(partial => whole +% partial.changes)

  for partial in level { found.push(whole +% partial.changes) }
}

fn delete_one_more(
  level: [Partial],
  runs: [Run],
  codes: ProofOnly<List<Code>>,
  deletions: ProofOnly<Size>,
  starts: ProofOnly<List<Int>>,
) -> List<Partial> {
  proved require are_runs(codes, deletions, runs, starts), is_level(codes, deletions, starts, level)
  claim is_level(codes, deletions + 1, starts, result)

  var next = List<Partial>()
  next.reserve(runs.size)
  for done, partial in level {
    for at in partial.run..runs.size {
      invariant every child in next { is_partial(codes, deletions + 1, starts, child) }
      invariant every parent in level[..done] {
        has_children(codes, deletions, starts, parent, codes.size, next)
      }

      // This parent has its children so far, which lose a symbol before the current run.
      invariant has_children(codes, deletions, starts, partial, starts[at], next)

      spec before = next
      next.push(child_of(partial, runs[at], at))
      proof next_child(codes, deletions, runs, starts, partial, at, before, next)
    }
  }

  proof next_level(codes, deletions, starts, level, next)
  next
}

// Deletes one symbol of the run that's at this position.
inline fn child_of(partial: Partial, run: Run, at: Size) -> Partial {
  used = if at == partial.run { partial.used + 1 } else { 1 }
  is_spent = used == run.size
  Partial {
    changes: partial.changes +% run.change,
    run: at + Int(is_spent),
    used: if is_spent { 0 } else { used },
  }
}

// Makes the last deletion, which is where most of the remainders come from.
fn finish(
  level: [Partial],
  runs: [Run],
  whole: Fingerprint,
  edit found: List<Fingerprint>,
  codes: ProofOnly<List<Code>>,
  deletions: ProofOnly<Size>,
  starts: ProofOnly<List<Int>>,
) -> Size {
  proved require are_runs(codes, deletions, runs, starts), is_level(codes, deletions, starts, level)
  proved require whole == moved(codes, deletions + 1, codes.size)
  claim result == old found.size and result <= found.size and found[..result] == old found
  claim has_all(codes, deletions + 1, found[result..])
  claim if every partial in level { partial.run == runs.size } { found.size == result }

  start = found.size
  for partial in level {
    add_children(runs[partial.run..], whole +% partial.changes, edit found)
  }

  prove every fingerprint: Fingerprint {
    if leaves(codes, codes.size, deletions + 1, fingerprint) { found[start..].has(fingerprint) }
  } by {
    last_level_is_found(codes, deletions, runs, starts, level, found[start..], fingerprint)
  }

  start
}

inline fn add_children(runs: [Run], parent: Fingerprint, edit found: List<Fingerprint>) {
  claim found == old found + runs.map(run => parent +% run.change)

  for run in runs { found.push(parent +% run.change) }
}

// The claims above, and the index's, are written in terms of these definitions.

// Whether exactly this many deletions from codes[..end] can leave a remainder with this
// fingerprint.
pub spec fn leaves(codes: [Code], end: Int, deletions: Int, fingerprint: Fingerprint) -> Bool {
  require 0 <= end <= codes.size
  decreases end
  claim if result { 0 <= deletions <= end }

  if deletions < 0 or deletions > end { return false }
  if end == 0 { return fingerprint == 0 }
  leaves(codes, end - 1, deletions - 1, fingerprint)
    or leaves(codes, end - 1, deletions, fingerprint -% term(codes[end - 1], end - 1 - deletions))
}

// Whether the list has every remainder with just this many deletions.
pub spec fn has_all(codes: [Code], deletions: Int, found: [Fingerprint]) -> Bool {
  every fingerprint: Fingerprint {
    if leaves(codes, codes.size, deletions, fingerprint) { found.has(fingerprint) }
  }
}

// The fact that the index rests on: two sequences that are within a limit share a remainder that's
// that much shorter than the longer of them, or else the empty one.
pub spec fn shared_fingerprint(a: [Code], b: [Code], limit: Int) -> Fingerprint {
  opaque

  spec size = max(max(a.size, b.size) - limit, 0)

  require distance.between(a, b) <= limit

  claim leaves(a, a.size, a.size - size, result) and leaves(b, b.size, b.size - size, result)
  claim if size == 0 { result == 0 }

  shared(a, b, a.size, b.size, max(max(a.size, b.size) - limit, 0))
}
