fn Shard.positions_under(self, key: Hash, depth: u32, depth_mask: u32) -> List<Position> {
  var positions = List<Position>()
  if @search(key, depth, depth_mask, edit positions) is some(spill) {
    @search_spill(spill, edit positions)
  }

  if depth_mask == 0 {
    // `find` meets the same entries, in the same order.
    var met = List<Position>()
    expect @find(key, position => met.push(position), _ => false) is none
    expect met == positions
    if positions.last() is some(last) {
      expect @find(key, _ => {}, position => position == last) == last
    }
  }

  positions.sorted()
}

type Few = u32 where it < 12
type Copies = Int where 1 <= it <= 40
type Step = add(Few, Bool, Copies) | double

// Small keys and positions leave every tag whole, so the answers are exact.
test "a search finds just what was filed under its key, however the table has grown" (
  steps: List<Step>,
) {
  var shard = Shard.new(), filed = List<(Hash, u32)>()
  for step in steps.first_items(30) {
    match step {
      :add(key, is_deep, copies) => {
        depth = if is_deep { deep_bit } else { 0 }
        shard.reserve(0, Position(filed.size + copies))
        var placements =
          List.filled_by(copies, at => shard.place(key, depth, Position(filed.size + at)))
        is_meeting = copies % 2 == 0
        var pairs = List<Pair>(), expected = List<(Position, Position)>()
        expect shard.add_all(edit placements, is_meeting, 1 << 20, edit pairs, _ => {})
          == is_meeting
        met = pairs.map(pair => (max(pair.new, pair.other), min(pair.new, pair.other)))
        for _ in 0..copies {
          for other, posting in filed {
            if is_meeting and posting.0 == key {
              expected.push((Position(filed.size), Position(other)))
            }
          }

          filed.push((key, depth))
        }

        expect met.sorted() == expected
      }
      :double => if shard.buckets.size < 64 { shard.double() }
    }
  }

  for key in 0..12 {
    for (depth, depth_mask) in [(u32(0), deep_bit), (deep_bit, deep_bit), (0, 0)] {
      var expected = List<Position>()
      for position, posting in filed {
        if posting.0 == key and posting.1 & depth_mask == depth {
          expected.push(Position(position))
        }
      }

      expect shard.positions_under(Hash(key), depth, depth_mask) == expected
    }
  }
}

test "pairing stops once it's over the budget, and everything is still filed" {
  (budget, is_paired, pair_count) = each((45, true, 45), (44, false, 45), (5, false, 6))
  var shard = Shard.new(), pairs = List<Pair>()
  shard.reserve(0, 9)
  var placements = List.filled_by(10, position => shard.place(7, 0, Position(position)))
  expect shard.add_all(edit placements, true, budget, edit pairs, _ => {}) == is_paired
  expect pairs.size == pair_count
  expect shard.positions_under(7, 0, 0) == List.filled_by(10, position => Position(position))
}

test "an entry is still found when the positions leave little or no room for a tag" {
  var shard = Shard.new()
  key: Hash = 0xfedc_ba97
  for _ in 0..20 { shard.add(shard.place(key, deep_bit, 0)) }
  for bits in 1..=32 {
    position = Position((1 << bits) - 1)
    shard.reserve(0, position)
    shard.add(shard.place(key, deep_bit, position))
    if bits == 5 { shard.double() }
    positions = shard.positions_under(key, deep_bit, deep_bit)
    expect positions.size == 20 + bits and positions.last() == position and positions[19] == 0
  }

  expect not shard.can_double()
}

// The keys 0, 2, 4 and so on share a bucket, as do the odd ones.
test "removing entries loses no other, and leaves few of their postings" (
  steps: List<(Few, Copies, Copies)>,
) {
  var shard = Shard.new(), keys = List<Hash>(), is_removed = List<Bool>()
  for (key, added, removed) in steps.first_items(30) {
    for _ in 0..added {
      shard.reserve(0, Position(keys.size))
      shard.add(shard.place(key, 0, Position(keys.size)))
      keys.push(key)
      is_removed.push(false)
    }

    for position in keys.size - min(removed, keys.size)..keys.size {
      if is_removed[position] { continue }
      is_removed[position] = true
      shard.remove(keys[position], Position(position), is_removed)
    }

    found = List.filled_by(12, each => shard.positions_under(Hash(each), 0, 0))
    for position, each in keys {
      expect is_removed[position] or found[each].has(Position(position))
    }

    all = found.flat_map(positions => positions)
    expect all.count(position => is_removed[position]) <= all.size / sweep_ratio
  }
}

test "a bucket that fills and empties again and again reuses its chunks" {
  var shard = Shard.new(), is_removed = List<Bool>()
  for _ in 0..20 {
    positions = List.filled_by(100, at => Position(is_removed.size + at))
    is_removed.grow_by(100, false)
    shard.reserve(0, positions[99])
    for position in positions { shard.add(shard.place(7, 0, position)) }
    expect shard.congestion == 68 * 67 / 2
    for position in positions {
      is_removed[position] = true
      shard.remove(7, position, is_removed)
    }

    expect shard.positions_under(7, 0, 0) == [] and shard.spilled.size == 1 + 2 + 4 + 8 + 16
    expect shard.congestion == 0
  }
}
