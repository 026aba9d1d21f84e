// Lists what remains of a sequence after a few deletions.
//
// A remainder is never built. It's known by its fingerprint, which is the sum of each symbol's code
// times a power of `base` for its position. Deleting a symbol divides the rest of that sum by
// `base`, so a fingerprint takes one addition however long the sequence is. Two remainders may
// share one. That only gives a lookup another candidate to measure.

// A number that stands for a symbol. Equal symbols have the same one, and none has 0.
pub type Code = u32

// Only the high bits depend on every bit of every code, so those are the ones to use.
pub type Fingerprint = u64

const base: u64 = 0xd134_2543_de82_ef95
const inverse: u64 = 0x572b_5ee7_7a54_e3bd

expect base *% inverse == 1

// Equal symbols in a row. Deleting any one of them leaves the same remainder.
data Run { change: Fingerprint, size: Size }

// A remainder that may lose more symbols. It only loses them from `run` on, so that the same
// deletions aren't made again in another order. `used` of that run's symbols are already gone.
data Partial { changes: Fingerprint, run: Size, used: Size }

// Adds to `found` the fingerprint of every remainder that has from `fewest` to `most` deletions.
// One that's left by different deletions may be listed more than once. Those with just `most`
// deletions come last, and the result is where they start.
pub fn list(codes: [Code], fewest: Int, most: Int, edit found: List<Fingerprint>) -> Size {
  require most >= 0

  var runs = List<Run>(), whole: Fingerprint = 0, power = base, run_count = 0
  runs.grow_to(codes.size, Run { change: 0, size: 0 })
  for at, code in codes {
    before = whole
    whole +%= code *% power
    power *%= base
    run_count += Int(at == 0 or code != codes[at - 1])
    edit run = runs[run_count - 1]
    run = Run { change: before -% whole *% inverse, size: run.size + 1 }
  }

  runs.truncate(run_count)

  // After k deletions, a fingerprint is whole * inverse^k plus a change for each deletion. The
  // symbols of a later one have already moved left, so its change is scaled by `inverse` too.
  var level: List<Partial> = [Partial { changes: 0, run: 0, used: 0 }]
  for deletions in 0..min(most, codes.size + 1) {
    if deletions >= fewest {
      for partial in level { found.push(whole +% partial.changes) }
    }

    whole *%= inverse
    if deletions + 1 == most { return finish(level, runs, whole, edit found) }
    level = delete_one_more(level, runs)
    for edit run in runs { run.change *%= inverse }
  }

  start = found.size
  if most == 0 { found.push(whole) }
  start
}

fn delete_one_more(level: [Partial], runs: [Run]) -> List<Partial> {
  var next = List<Partial>()
  next.reserve(runs.size)
  for partial in level {
    for at in partial.run..runs.size {
      used = if at == partial.run { partial.used + 1 } else { 1 }
      is_spent = used == runs[at].size
      next.push(Partial {
        changes: partial.changes +% runs[at].change,
        run: at + Int(is_spent),
        used: if is_spent { 0 } else { used },
      })
    }
  }

  next
}

// Makes the last deletion, which is where most of the remainders come from.
fn finish(
  level: [Partial],
  runs: [Run],
  whole: Fingerprint,
  edit found: List<Fingerprint>,
) -> Size {
  start = found.size
  for partial in level {
    for run in runs[partial.run..] { found.push(whole +% partial.changes +% run.change) }
  }

  start
}
