// Measures the pairs of entries that filing meets, to find those that are neighbors.

import masks
import ./distance
import ./entries { Entries }
import ./packed { Pattern, Window }
import ./remainders { Code }
import ./shard { Pair, Position }

// Meeting a pair costs 1 of the budget, and measuring it symbol by symbol costs this much more.
const slow_pair_cost = 4

// A pair that's within the largest distance. Its `distance` is `unknown` if a link can't hold it.
pub data NearPair { pair: Pair, distance: u32 }

pub const unknown: u32 = packed.far

// Returns the pairs that are within the limit, and how much of the budget they all cost. Their new
// entries have positions from `first_position` on.
pub simd fn near_pairs(
  stored: Entries,
  first_position: Position,
  pairs: [Pair],
  limit: Int,
) -> (List<NearPair>, Size) {
  proved require limit >= 0, first_position <= stored.position_count()
  proved require every pair in pairs { is_pair(pair, first_position, stored) }
  claim every found in result.0 { found.is_true(stored.sequences) }
  claim every pair in pairs { is_kept_if_near(pair, result.0, stored, limit) }

  var near = List<NearPair>()
  if pairs.is_empty() { return (near, 0) }
  patterns = List.filled_by(
    stored.position_count() - first_position,
    at => pattern_of(stored, first_position + at),
  )
  var undecided = Set<Pair>()
  for start in 0..pairs.size by packed.lanes {
    invariant every found in near { found.is_true(stored.sequences) }
    invariant every pair in undecided { is_pair(pair, 0, stored) }
    invariant every at in 0..min(start, pairs.size) {
      undecided.has(pairs[at]) or is_kept_if_near(pairs[at], near, stored, limit)
    }

    group = pairs[start..].first_items(packed.lanes)
    edits = measure(stored, first_position, patterns, group)
    collect(stored, group, edits, limit, edit near, edit undecided)
    prove every at in start..start + group.size { pairs[at] == group[at - start] }
  }

  decide(stored, undecided, limit, edit near)
  (near, pairs.size + slow_pair_cost * undecided.size)
}

// Adds to `near` each of the pairs that's within the limit. Many only meet by chance, and those
// mustn't make an entry overfull.
fn decide(stored: Entries, pairs: Set<Pair>, limit: Int, edit near: List<NearPair>) {
  proved require every pair in pairs { is_pair(pair, 0, stored) }
  proved require every found in near { found.is_true(stored.sequences) }
  claim (old near).is_prefix_of(near) and every found in near { found.is_true(stored.sequences) }
  claim every pair in pairs { is_kept_if_near(pair, near, stored, limit) }

  var rows = List<Int>()
  for pair in pairs {
    if not stored.is_present(pair.other) { continue }
    edits = stored.measure_pair(pair.new, pair.other, limit, edit rows) else continue
    near.push(NearPair { pair, distance: u32(min(edits, unknown)) })
  }
}

inline fn pattern_of(stored: Entries, position: Int) -> Pattern {
  proved require 0 <= position < stored.position_count()
  claim stored.is_unpacked(position) or result.is_for(stored.sequences[position])

  Pattern.new(Window.of_packed(stored.bytes(position)))
}

// Measures a few pairs, given a pattern for each entry from `first_position` on.
inline fn measure(
  stored: Entries,
  first_position: Position,
  patterns: [Pattern],
  group: [Pair],
) -> packed.Row {
  // An importer's check can't prove the closure's index from the `proved require` lines alone.
  require group.all(pair => first_position <= pair.new < first_position + patterns.size)
  proved require group.size <= packed.lanes,
    every pair in group { is_pair(pair, first_position, stored) }
  proved require patterns.size == stored.position_count() - first_position
  proved require every at in 0..patterns.size {
    stored.is_unpacked(first_position + at)
      or patterns[at].is_for(stored.sequences[first_position + at])
  }

  claim every lane in 0..group.size { is_estimate(result[lane], group[lane], stored) }

  var edits = packed.pair_distances(
    group.size,
    lane => patterns[group[lane].new - first_position],
    lane => stored.bytes(group[lane].other),
  )

  prove every lane in 0..group.size {
    stored.is_unpacked(group[lane].new) or is_estimate(edits[lane], group[lane], stored)
  } by {
    pair = group[lane]
    entries.lane_is_estimate(
      stored,
      patterns[pair.new - first_position],
      stored.sequences[pair.new],
      pair.other,
    )
  }

  for lane, pair in group {
    if stored.is_unpacked(pair.new) { edits[lane] = packed.not_packed }
  }

  edits
}

// Adds to `near` each of a few pairs whose lane says that it's within the limit, and to `undecided`
// each whose lane can't tell.
inline fn collect(
  stored: Entries,
  group: [Pair],
  edits: packed.Row,
  limit: Int,
  edit near: List<NearPair>,
  edit undecided: Set<Pair>,
) {
  proved require limit >= 0, group.size <= packed.lanes
  proved require every lane in 0..group.size { is_estimate(edits[lane], group[lane], stored) }
  claim (old near).is_prefix_of(near) and undecided.has_all(old undecided)
  claim every at in old near.size..near.size { near[at].is_true(stored.sequences) }
  claim every pair in undecided { (old undecided).has(pair) or group.has(pair) }
  claim every lane in 0..group.size {
    undecided.has(group[lane]) or is_kept_if_near(group[lane], near, stored, limit)
  }

  most = u32(min(limit, unknown))
  var found =
    packed.lanes_where(group.size, lane => edits[lane] <= most or edits[lane] == packed.not_packed)
  while found != 0 {
    invariant every at in old near.size..near.size { near[at].is_true(stored.sequences) }
    invariant every lane in 0..64 { not has_bit(found, lane) or lane < group.size }
    invariant every lane in 0..group.size {
      has_bit(found, lane)
        or undecided.has(group[lane])
        or is_kept_if_near(group[lane], near, stored, limit)
    }

    lane = masks.first_set_bit(found)
    if edits[lane] < unknown {
      near.push(NearPair { pair: group[lane], distance: edits[lane] })
    } else {
      undecided.add(group[lane])
    }

    found = masks.clear_first_set_bit(found)
  }
}

// The claims above, and other modules', are written in terms of these definitions.

pub spec fn is_pair(pair: Pair, first_position: Int, stored: Entries) -> Bool {
  first_position <= pair.new < stored.position_count()
    and pair.other < stored.position_count()
    and pair.other != pair.new
}

spec fn is_estimate(edits: u32, pair: Pair, stored: Entries) -> Bool {
  is_pair(pair, 0, stored) and stored.is_estimate(edits, stored.sequences[pair.new], pair.other)
}

pub spec fn NearPair.is_true(self, filed: [List<Code>]) -> Bool {
  @pair.new < filed.size
    and @pair.other < filed.size
    and @pair.new != @pair.other
    and (@distance == unknown
      or @distance == distance.between(filed[@pair.new], filed[@pair.other]) < unknown)
}

pub spec fn is_kept_if_near(pair: Pair, near: [NearPair], stored: Entries, limit: Int) -> Bool {
  pair.new < stored.position_count()
    and pair.other < stored.position_count()
    and (stored.is_removed[pair.other]
      or distance.between(stored.sequences[pair.new], stored.sequences[pair.other]) > limit
      or any found in near { found.pair == pair })
}
