// Why a search meets whatever was filed under its key, and so does a later entry that's filed
// there.

part of shard

proof fn placement_reads_back(table: Shard, key: Hash, depth: u32, position: Position) {
  spec posting = table.label(key, depth) | position
  spec placement = (u64(table.bucket_of(key)) << 32) | table.label(key, depth) | position
  claim bucket_in(placement) == table.bucket_of(key) and u32.wrap(placement) == posting by bits
  claim table.bucket_of(key) < 1 << table.bucket_bits by bits
  claim if table.has_room_for(position) { posting & table.position_mask() == position } by bits
}

proof fn passes_filter(
  table: Shard,
  key: Hash,
  depth: u32,
  depth_mask: u32,
  is_deep: Bool,
  position: Position,
) {
  spec posting = table.label(key, depth_of(is_deep)) | position

  require table.has(key, is_deep, position), depth == 0 or depth == deep_bit
  require depth_mask == 0 or (depth_mask == deep_bit and depth == depth_of(is_deep))

  claim table.holds(table.bucket_of(key), posting) and posting & table.position_mask() == position
  claim table.filter(key, depth, depth_mask).accepts(posting)

  prove table.has_room_for(position) and table.holds(table.bucket_of(key), posting)

  placement_reads_back(table, key, depth_of(is_deep), position)
  prove table.filter(key, depth, depth_mask).accepts(posting) by bits
}

spec fn Shard.holds_placed(self, placement: Placement) -> Bool {
  @holds(bucket_in(placement), u32.wrap(placement))
}

spec fn has_placement(placements: [Placement], at: Int, posting: Posting) -> Bool {
  any placement in placements {
    bucket_in(placement) == at and u32.wrap(placement) == posting
  }
}

// Whether it holds what it did before, and nothing else but some of the placements.
spec fn Shard.holds_more(self, before: Shard, placements: [Placement]) -> Bool {
  @buckets.size == before.buckets.size
    and @bucket_bits == before.bucket_bits
    and @position_bits == before.position_bits
    and every at in 0..@buckets.size {
      every p: Posting {
        if before.holds(at, p) {
          @holds(at, p)
        } else {
          not @holds(at, p) or has_placement(placements, at, p)
        }
      }
    }
}

proof fn holds_position(table: Shard, at: Int, posting: Posting) {
  require table.holds(at, posting)
  claim table.has_position(posting & table.position_mask())
}

proof fn keeps_positions(before: Shard, after: Shard) {
  require after.position_bits == before.position_bits
  require every at in 0..before.buckets.size {
    every p: Posting {
      if before.holds(at, p) { after.holds(at, p) }
    }
  }

  claim every position: Position {
    if before.has_position(position) { after.has_position(position) }
  }
}

proof fn placements_are_filed(before: Shard, after: Shard, placements: [Placement]) {
  require before.is_valid(), after.holds_more(before, placements)
  require every placement in placements { after.holds_placed(placement) }
  claim after.has_added(before, placements)

  prove every key: Hash {
    every is_deep: Bool {
      every position: Position {
        if before.has(key, is_deep, position)
            or (before.has_room_for(position)
              and placements.has(before.place(key, depth_of(is_deep), position))) {
          after.has(key, is_deep, position)
        }
      }
    }
  } by {
    placement_reads_back(before, key, depth_of(is_deep), position)
  }

  prove every at in 0..after.buckets.size {
    every p: Posting {
      if after.holds(at, p) {
        before.has_position(p & after.position_mask())
          or before.places_position(placements, p & after.position_mask())
      }
    }
  } by {
    if before.holds(at, p) { holds_position(before, at, p) }
  }

  prove every position: Position {
    if after.has_position(position) {
      before.has_position(position) or before.places_position(placements, position)
    }
  }
}

// Whether a bucket has the postings that it had, and then this one if it was added.
spec fn has_taken(bucket: Bucket, before: Bucket, posting: Posting, is_added: Bool) -> Bool {
  had = Int(before[count_slot])
  bucket[count_slot] == had + Int(is_added)
    and (not is_added or (had < count_slot and bucket[had] == posting))
    and every k in 0..min(had, count_slot) { bucket[k] == before[k] }
}

// Whether bucket `at` has only gained placements, in its own slots, and each of them is the first
// with its tag if that's wanted.
spec fn is_topped_up(
  bucket: Bucket,
  before: Bucket,
  at: Int,
  placements: [Placement],
  is_meeting: Bool,
  tag_mask: u32,
) -> Bool {
  (had, count) = (Int(before[count_slot]), Int(bucket[count_slot]))
  (count == had or had < count <= count_slot)
    and (every k in 0..min(had, count_slot) { bucket[k] == before[k] })
    and every k in had..min(count, count_slot) {
      has_placement(placements, at, bucket[k])
        and (not is_meeting or every j in 0..k { (bucket[j] ^ bucket[k]) & tag_mask != 0 })
    }
}

spec fn is_inside(buckets: [Bucket], placement: Placement) -> Bool {
  at = bucket_in(placement)
  at < buckets.size
    and buckets[at][count_slot] <= count_slot
    and any k in 0..Int(buckets[at][count_slot]) { buckets[at][k] == u32.wrap(placement) }
}

// Whether each placement is in its bucket or is left, and nothing else is left.
spec fn are_sorted_out(buckets: [Bucket], placements: [Placement], left: [Placement]) -> Bool {
  (every placement in placements { is_inside(buckets, placement) or left.has(placement) })
    and every placement in left { placements.has(placement) }
}

spec fn Shard.is_same_tag(self, a: Posting, b: Posting) -> Bool { (a ^ b) & @tag_mask() == 0 }

// Whether any two postings in a bucket that have the same tag are paired, or were there before.
spec fn Shard.has_met(self, before: Shard, pairs: [Pair]) -> Bool {
  every at in 0..@buckets.size {
    every p: Posting {
      every q: Posting {
        if @holds(at, p) and @holds(at, q) and @is_same_tag(p, q) and not before.holds(at, p) {
          are_paired(pairs, p & @position_mask(), q & @position_mask())
        }
      }
    }
  }
}

proof fn easy_ones_are_held(
  before: Shard,
  after: Shard,
  all: [Placement],
  left: [Placement],
  is_meeting: Bool,
) {
  require before.is_valid(), identical(after, Shard { ..before, buckets: after.buckets })
  require after.buckets.size == before.buckets.size, are_sorted_out(after.buckets, all, left)
  require every at in 0..after.buckets.size {
    is_topped_up(after.buckets[at], before.buckets[at], at, all, is_meeting, before.tag_mask())
  }

  claim after.is_valid() by { keeps_layout(before, after) }
  claim after.holds_more(before, all) by {
    prove every at in 0..after.buckets.size {
      every p: Posting {
        if before.holds(at, p) {
          after.holds(at, p)
        } else {
          not after.holds(at, p) or has_placement(all, at, p)
        }
      }
    }
  }

  claim every placement in all { after.holds_placed(placement) or left.has(placement) }

  claim if is_meeting { after.has_met(before, []) }
}

proof fn meets_one_more(
  first: Shard,
  before: Shard,
  after: Shard,
  placement: Placement,
  earlier: [Pair],
  pairs: [Pair],
) {
  spec (at, posting) = (bucket_in(placement), u32.wrap(placement))

  require before.has_met(first, earlier), earlier.is_prefix_of(pairs)
  require after.buckets.size == before.buckets.size, after.position_bits == before.position_bits
  require every b in 0..after.buckets.size {
    every p: Posting {
      after.holds(b, p) == (before.holds(b, p) or (b == at and p == posting))
    }
  }

  require every p: Posting {
    if before.holds(at, p) and before.is_same_tag(p, posting) {
      are_paired(pairs, before.position_in(placement), p & before.position_mask())
    }
  }

  claim after.has_met(first, pairs)
}

proof fn entries_are_paired(before: Shard, after: Shard, pairs: [Pair]) {
  require after.is_valid(),
    after.position_bits == before.position_bits,
    after.has_met(before, pairs)
  claim after.has_paired(before, pairs)

  prove every key: Hash {
    every a: Position {
      every b: Position {
        if (after.has(key, false, a) or after.has(key, true, a))
            and (after.has(key, false, b) or after.has(key, true, b))
            and not before.has_position(a) {
          are_paired(pairs, a, b)
        }
      }
    }
  } by {
    (is_a_deep, is_b_deep) = (after.has(key, true, a), after.has(key, true, b))
    (p, q) = (after.label(key, depth_of(is_a_deep)) | a, after.label(key, depth_of(is_b_deep)) | b)
    passes_filter(after, key, 0, 0, is_a_deep, a)
    passes_filter(after, key, 0, 0, is_b_deep, b)
    tags_agree(after, key, p, q)
    if before.holds(after.bucket_of(key), p) { holds_position(before, after.bucket_of(key), p) }
  }
}

proof fn tags_agree(table: Shard, key: Hash, p: Posting, q: Posting) {
  require table.filter(key, 0, 0).accepts(p), table.filter(key, 0, 0).accepts(q)
  claim table.is_same_tag(p, q) by bits
}

proof fn slots_are_listed(
  table: Shard,
  at: Int,
  filter: Filter,
  found: u16,
  positions: [Position],
) {
  spec bucket = table.buckets[at]

  require table.is_in_use(at), is_choice(positions, bucket, found, table.position_mask())
  require every k in 0..64 {
    has_bit(found, k) == (k < inside_of(bucket) and filter.accepts(bucket[k]))
  }

  claim every position in positions { table.has_position(position) }
  claim every k in 0..Int(inside_of(bucket)) {
    not filter.accepts(table.posting_at(at, k))
      or positions.has(table.posting_at(at, k) & table.position_mask())
  }

  prove every k in 0..Int(inside_of(bucket)) {
    table.has_position(bucket[k] & table.position_mask())
  } by {
    holds_posting(table, at, k)
  }
}

spec fn Shard.spilled_at(self, spill: Spill, k: Int) -> Posting {
  chunk = spill.start + k / chunk_size
  if k >= 0 and chunk < @spilled.size { @spilled[chunk][k % chunk_size] } else { 0 }
}

spec fn Shard.is_spill_of(self, spill: Spill, at: Int) -> Bool {
  @count_at(at) > count_slot
    and spill.start == @start_at(at)
    and spill.count == @count_at(at) - spill_slot
}

proof fn bucket_has_spill(table: Shard, at: Int, spill: Spill) {
  require table.is_valid(), table.is_spill_of(spill, at)
  claim table.is_spill(spill)

  prove every k in 0..Int(spill.count) {
    table.has_position(table.spilled_at(spill, k) & table.position_mask())
  } by {
    holds_posting(table, at, spill_slot + k)
  }
}

proof fn spill_has_posting(table: Shard, at: Int, spill: Spill, k: Int) {
  require table.is_spill_of(spill, at), spill_slot <= k < table.count_at(at)
  require spill.filter.accepts(table.posting_at(at, k))
  claim table.spill_has(spill, table.posting_at(at, k) & table.position_mask())
}

proof fn chunk_is_listed(
  table: Shard,
  spill: Spill,
  at: Int,
  found: u8,
  before: [Position],
  positions: [Position],
) {
  spec chunk = table.spilled[spill.start + at]

  require table.is_spill(spill), 0 <= at, spill.start + at < table.spilled.size
  require before.is_prefix_of(positions),
    is_choice(positions[before.size..], chunk, found, table.position_mask())
  require every k in 0..chunk_size {
    has_bit(found, k) == (k < spill.count - at * chunk_size and spill.filter.accepts(chunk[k]))
  }

  claim table.lists_more(positions, before)
  claim every k in at * chunk_size..min((at + 1) * chunk_size, Int(spill.count)) {
    not spill.filter.accepts(table.spilled_at(spill, k))
      or positions.has(table.spilled_at(spill, k) & table.position_mask())
  }

  prove every k in 0..chunk_size {
    not has_bit(found, k) or table.has_position(chunk[k] & table.position_mask())
  } by {
    prove table.spilled_at(spill, at * chunk_size + k) == chunk[k]
  }
}
