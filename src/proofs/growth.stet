// Why an entry is still found under its key after the buckets are doubled, or the positions are
// widened.

part of shard

// Whether `chosen` has just the chosen postings, each with only the bits of `mask`.
spec fn is_choice(chosen: [u32], postings: [Posting], choice: u64, mask: u32) -> Bool {
  (every k in 0..postings.size { not has_bit(choice, k) or chosen.has(postings[k] & mask) })
    and every each in chosen {
      any k in 0..postings.size { has_bit(choice, k) and postings[k] & mask == each }
    }
}

// The number of chosen items before this one.
spec fn rank(choice: u8, k: Int) -> Int {
  if 0 <= k < 8 { (choice & ((u8(1) << k) - 1)).count_ones() } else { 0 }
}

proof fn chosen_slots_are_right(choice: u8) {
  spec slots = chosen_slots[choice]
  claim choice.count_ones() <= 8
  claim every k in 0..8 {
    not has_bit(choice, k)
      or (rank(choice, k) < choice.count_ones() and slots[rank(choice, k)] == k)
  }

  claim every at in 0..8 {
    at >= choice.count_ones() or (slots[at] < 8 and has_bit(choice, slots[at]))
  }
}

proof fn halves_of_choice(choice: u16) {
  spec (first, second) = (u8.wrap(choice), u8(choice >> 8))

  require choice < 1 << count_slot

  claim choice.count_ones() == first.count_ones() + second.count_ones() by bits
  claim first.count_ones() <= 8 and second.count_ones() <= 7 by bits
  claim every k in 0..8 {
    has_bit(first, k) == has_bit(choice, k) and has_bit(second, k) == has_bit(choice, 8 + k)
  } by bits
}

proof fn joins_choices(
  all: [u32],
  first: [u32],
  second: [u32],
  from: Bucket,
  choice: u16,
  mask: u32,
) {
  require all == first + second, choice < 1 << count_slot
  require is_choice(first, from[..8], u8.wrap(choice), mask)
  require is_choice(second, from[8..], u8(choice >> 8), mask)
  claim is_choice(all, from, choice, mask)
}

proof fn choices_split(count: u32, moving: u16) {
  spec in_use = u16((1 << count) - 1)

  require count <= count_slot

  claim in_use & ~moving < 1 << count_slot and in_use & moving < 1 << count_slot by bits
  claim every k in 0..16 {
    has_bit(in_use & ~moving, k) == (k < count and not has_bit(moving, k))
      and has_bit(in_use & moving, k) == (k < count and has_bit(moving, k))
  } by bits
}

proof fn holds_inside(table: Shard, at: Int) {
  require table.is_in_use(at), table.count_at(at) <= count_slot
  claim every p: Posting {
    table.holds(at, p) == table.buckets[at][..table.count_at(at)].has(p)
  }
}

// Whether the split of this bucket has begun, and the later ones are as they were.
spec fn Shard.is_splitting(self, before: Shard, at: Int) -> Bool {
  @buckets.size == before.buckets.size + 1
    and @unsplit_start == at + 1
    and @unsplit_end == before.unsplit_end
    and @bucket_bits == before.bucket_bits
    and @position_bits == before.position_bits
    and every b in 0..before.buckets.size { b == at or @buckets[b] == before.buckets[b] }
}

// Whether two buckets have just the first postings of another, which go by whether they have a bit.
spec fn Shard.has_halves(
  self,
  low: Int,
  high: Int,
  from: Bucket,
  spilled: [Chunk],
  count: Int,
  bit: u32,
) -> Bool {
  (every k in 0..count {
    posting = posting_in(from, spilled, k)
    @holds(if posting & bit == 0 { low } else { high }, posting & ~bit)
  })
    and every p: Posting {
      if @holds(low, p) or @holds(high, p) {
        any k in 0..count { posting_in(from, spilled, k) & ~bit == p }
      }
    }
}

spec fn Shard.has_split(self, whole: Shard, at: Int, bit: u32) -> Bool {
  half = whole.buckets.size
  0 <= at < half
    and @has_halves(at, half + at, whole.buckets[at], whole.spilled, whole.count_at(at), bit)
}

proof fn starts_split(before: Shard, after: Shard, at: Int) {
  require before.is_laid_out(), after.is_splitting(before, at), before.unsplit_start == at
  require before.unsplit_end <= before.buckets.size
  require after.spilled == before.spilled, after.free == before.free
  require after.count_at(at) <= count_slot, after.count_at(before.buckets.size) <= count_slot
  claim after.is_laid_out()
  claim every b in 0..before.buckets.size {
    every p: Posting { b == at or after.holds(b, p) == before.holds(b, p) }
  }
}

proof fn same_buckets(before: Shard, after: Shard) {
  require before.is_laid_out(), after.buckets == before.buckets
  require after.spilled == before.spilled, after.free == before.free
  require before.unsplit_start == before.unsplit_end, after.unsplit_start == after.unsplit_end
  claim after.is_laid_out()
  claim every b in 0..after.buckets.size {
    every p: Posting { after.holds(b, p) == before.holds(b, p) }
  }
}

// The tag's lowest bit is the one that the new bucket's number has gained.
proof fn posting_after_doubling(
  before: Shard,
  after: Shard,
  key: Hash,
  depth: u32,
  position: Position,
) {
  spec bit = u32(1) << before.position_bits
  spec posting = before.label(key, depth) | position

  require before.position_bits < 31,
    depth == 0 or depth == deep_bit,
    position <= before.position_mask()
  require after.position_bits == before.position_bits + 1,
    after.bucket_bits == before.bucket_bits + 1

  claim position <= after.position_mask()
    and posting & ~bit == after.label(key, depth) | position by bits
  claim after.bucket_of(key)
    == before.bucket_of(key) + if posting & bit == 0 { 0 } else { 1 << before.bucket_bits } by bits
}

proof fn position_after_doubling(before: Shard, after: Shard, posting: Posting) {
  require before.position_bits < 31, after.position_bits == before.position_bits + 1
  claim (posting & ~(u32(1) << before.position_bits)) & after.position_mask()
    == posting & before.position_mask() by bits
}

// Where a bucket has a posting.
spec fn Shard.find_posting(self, at: Int, posting: Posting) -> Int {
  opaque

  require @holds(at, posting)
  claim 0 <= result < @count_at(at) and @posting_at(at, result) == posting

  unfold @holds(at, posting)
  found = range_list(0, @count_at(at)).find_where(k => @posting_at(at, k) == posting)
  found else 0
}

proof fn holds_posting(table: Shard, at: Int, k: Int) {
  require 0 <= k < table.count_at(at)
  claim table.holds(at, table.posting_at(at, k))
  claim table.has_position(table.posting_at(at, k) & table.position_mask())
}

proof fn doubling_keeps_entries(before: Shard, after: Shard, bit: u32) {
  require before.is_valid(), before.position_bits < 31, bit == u32(1) << before.position_bits
  require after.position_bits == before.position_bits + 1,
    after.bucket_bits == before.bucket_bits + 1
  require after.buckets.size == 2 * before.buckets.size
  require every at in 0..before.buckets.size { after.has_split(before, at, bit) }
  claim every key: Hash {
    every is_deep: Bool {
      every position: Position {
        if before.has(key, is_deep, position) { after.has(key, is_deep, position) }
      }
    }
  } by {
    unfold after.has(key, is_deep, position)
    posting_after_doubling(before, after, key, depth_of(is_deep), position)
  }

  claim every position: Position {
    if after.has_position(position) { before.has_position(position) }
  }

  prove every at in 0..after.buckets.size {
    every p: Posting {
      if after.holds(at, p) { before.has_position(p & after.position_mask()) }
    }
  } by {
    from = if at < before.buckets.size { at } else { at - before.buckets.size }
    prove every k in 0..before.count_at(from) {
      if posting_in(before.buckets[from], before.spilled, k) & ~bit == p {
        before.has_position(p & after.position_mask())
      }
    } by {
      holds_posting(before, from, k)
      position_after_doubling(before, after, before.posting_at(from, k))
    }
  }
}

spec fn is_widened(bucket: Bucket, before: Bucket, position_mask: u32, label_mask: u32) -> Bool {
  inside = if before[count_slot] <= count_slot { count_slot } else { spill_slot }
  every k in 0..16 {
    bucket[k] == if k < inside { widen(before[k], position_mask, label_mask) } else { before[k] }
  }
}

proof fn posting_after_widening(
  before: Shard,
  after: Shard,
  key: Hash,
  depth: u32,
  position: Position,
) {
  require depth == 0 or depth == deep_bit, position <= before.position_mask()
  require after.position_bits == before.position_bits + 1, after.bucket_bits == before.bucket_bits
  claim position <= after.position_mask() by bits
  claim widen(before.label(key, depth) | position, before.position_mask(), ~after.position_mask())
    == after.label(key, depth) | position

  tag_after_widening(u64(key) >> before.bucket_bits, depth, position, before.position_bits)
}

proof fn tag_after_widening(rest: u64, depth: u32, position: Position, position_bits: Bits) {
  spec (narrow, wide) = (u32((1 << position_bits) - 1), u32((1 << (position_bits + 1)) - 1))

  require position_bits < 32, depth == 0 or depth == deep_bit, position <= narrow

  claim widen(
    ((depth | (u32.wrap(rest <<% position_bits) & ~deep_bit)) & ~narrow) | position,
    narrow,
    ~wide,
  ) == ((depth | (u32.wrap(rest <<% (position_bits + 1)) & ~deep_bit)) & ~wide) | position by bits
}

proof fn position_after_widening(before: Shard, after: Shard, posting: Posting) {
  require after.position_bits == before.position_bits + 1
  claim widen(posting, before.position_mask(), ~after.position_mask()) & after.position_mask()
    == posting & before.position_mask() by bits
}

proof fn widening_keeps_entries(before: Shard, after: Shard) {
  spec (position_mask, label_mask) = (before.position_mask(), ~after.position_mask())

  require before.is_valid(), after.position_bits == before.position_bits + 1
  require identical(after, Shard {
    ..before,
    buckets: after.buckets,
    spilled: after.spilled,
    position_bits: after.position_bits,
  })

  require after.buckets.size == before.buckets.size, after.spilled.size == before.spilled.size
  require every at in 0..after.buckets.size {
    is_widened(after.buckets[at], before.buckets[at], position_mask, label_mask)
  }

  require every at in 0..after.spilled.size {
    every k in 0..chunk_size {
      after.spilled[at][k] == widen(before.spilled[at][k], position_mask, label_mask)
    }
  }

  claim after.is_valid()
  claim every key: Hash {
    every is_deep: Bool {
      every position: Position {
        if before.has(key, is_deep, position) { after.has(key, is_deep, position) }
      }
    }
  } by {
    unfold after.has(key, is_deep, position)
    at = Int(before.bucket_of(key))
    holds_posting(
      after,
      at,
      before.find_posting(at, before.label(key, depth_of(is_deep)) | position),
    )
    posting_after_widening(before, after, key, depth_of(is_deep), position)
  }

  claim every position: Position {
    if after.has_position(position) { before.has_position(position) }
  }

  keeps_layout(before, after)
  prove every at in 0..after.buckets.size {
    every k in 0..before.count_at(at) {
      after.posting_at(at, k)
        == widen(before.posting_at(at, k), before.position_mask(), ~after.position_mask())
    }
  }

  prove every at in 0..after.buckets.size {
    every p: Posting {
      if after.holds(at, p) { before.has_position(p & after.position_mask()) }
    }
  } by {
    k = after.find_posting(at, p)
    holds_posting(before, at, k)
    position_after_widening(before, after, before.posting_at(at, k))
  }
}
