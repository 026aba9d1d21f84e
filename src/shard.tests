fn Shard.ids_under(self, key: Hash, depth: u32, depth_mask: u32) -> List<EntryId> {
  var ids = List<EntryId>()
  if @search(key, depth, depth_mask, edit ids) is some(spill) { @search_spill(spill, edit ids) }
  if depth_mask == 0 {
    // `find` meets the same entries, in the same order.
    var met = List<EntryId>()
    expect @find(key, id => met.push(id), _ => false) is none
    expect met == ids
    if ids.last() is some(last) {
      expect @find(key, _ => {}, id => id == last) == last
    }
  }

  ids.sorted()
}

type Few = u32 where it < 12
type Copies = Int where 1 <= it <= 40
type Step = add(Few, Bool, Copies) | double

// Small keys and ids leave every tag whole, so the answers are exact.
test "a search finds just what was filed under its key, however the table has grown" (
  steps: List<Step>,
) {
  var shard = Shard.new(), filed = List<(Hash, u32)>()
  for step in steps.first_items(30) {
    match step {
      :add(key, is_deep, copies) => {
        depth = if is_deep { deep_bit } else { 0 }
        shard.reserve(0, EntryId(filed.size + copies))
        var placements =
          List.filled_by(copies, at => shard.place(key, depth, EntryId(filed.size + at)))
        is_meeting = copies % 2 == 0
        var pairs = List<Pair>(), expected = List<(EntryId, EntryId)>()
        expect shard.add_all(edit placements, is_meeting, 1 << 20, edit pairs, _ => {})
          == is_meeting
        met = pairs.map(pair => (max(pair.new, pair.other), min(pair.new, pair.other)))
        for _ in 0..copies {
          for other, posting in filed {
            if is_meeting and posting.0 == key {
              expected.push((EntryId(filed.size), EntryId(other)))
            }
          }

          filed.push((key, depth))
        }

        expect met.sorted() == expected
      }
      :double => if shard.buckets.size < 64 { shard.double() }
    }
  }

  for key in 0..12 {
    for (depth, depth_mask) in [(u32(0), deep_bit), (deep_bit, deep_bit), (0, 0)] {
      var expected = List<EntryId>()
      for id, posting in filed {
        if posting.0 == key and posting.1 & depth_mask == depth { expected.push(EntryId(id)) }
      }

      expect shard.ids_under(Hash(key), depth, depth_mask) == expected
    }
  }
}

test "pairing stops once it's over the budget, and everything is still filed" {
  (budget, is_paired, pair_count) = each((45, true, 45), (44, false, 45), (5, false, 6))
  var shard = Shard.new(), pairs = List<Pair>()
  shard.reserve(0, 9)
  var placements = List.filled_by(10, id => shard.place(7, 0, EntryId(id)))
  expect shard.add_all(edit placements, true, budget, edit pairs, _ => {}) == is_paired
  expect pairs.size == pair_count
  expect shard.ids_under(7, 0, 0) == List.filled_by(10, id => EntryId(id))
}

test "an entry is still found when the ids leave little or no room for a tag" {
  var shard = Shard.new()
  key: Hash = 0xfedc_ba97
  for _ in 0..20 { shard.add(shard.place(key, deep_bit, 0)) }
  for bits in 1..=32 {
    id = EntryId((1 << bits) - 1)
    shard.reserve(0, id)
    shard.add(shard.place(key, deep_bit, id))
    if bits == 5 { shard.double() }
    ids = shard.ids_under(key, deep_bit, deep_bit)
    expect ids.size == 20 + bits and ids.last() == id and ids[19] == 0
  }

  expect not shard.can_double()
}

// The keys 0, 2, 4 and so on share a bucket, as do the odd ones.
test "removing entries loses no other, and leaves few of their postings" (
  steps: List<(Few, Copies, Copies)>,
) {
  var shard = Shard.new(), keys = List<Hash>(), is_removed = List<Bool>()
  for (key, added, removed) in steps.first_items(30) {
    for _ in 0..added {
      shard.reserve(0, EntryId(keys.size))
      shard.add(shard.place(key, 0, EntryId(keys.size)))
      keys.push(key)
      is_removed.push(false)
    }

    for id in keys.size - min(removed, keys.size)..keys.size {
      if is_removed[id] { continue }
      is_removed[id] = true
      shard.remove(keys[id], EntryId(id), is_removed)
    }

    found = List.filled_by(12, each => shard.ids_under(Hash(each), 0, 0))
    for id, each in keys { expect is_removed[id] or found[each].has(EntryId(id)) }
    all = found.flat_map(ids => ids)
    expect all.count(id => is_removed[id]) <= all.size / sweep_ratio
  }
}

test "a bucket that fills and empties again and again reuses its chunks" {
  var shard = Shard.new(), is_removed = List<Bool>()
  for _ in 0..20 {
    ids = List.filled_by(100, at => EntryId(is_removed.size + at))
    is_removed.grow_by(100, false)
    shard.reserve(0, ids[99])
    for id in ids { shard.add(shard.place(7, 0, id)) }
    expect shard.crowding == 68 * 67 / 2
    for id in ids {
      is_removed[id] = true
      shard.remove(7, id, is_removed)
    }

    expect shard.ids_under(7, 0, 0) == [] and shard.spilled.size == 1 + 2 + 4 + 8 + 16
    expect shard.crowding == 0
  }
}
