// Why a bucket never loses a posting: no chunk belongs to two buckets, or to one and a free list.

part of shard

spec fn Shard.is_in_use(self, at: Int) -> Bool {
  0 <= at < @buckets.size and not (@unsplit_start <= at < @unsplit_end)
}

spec fn Shard.count_at(self, at: Int) -> Int {
  if @is_in_use(at) { @buckets[at][count_slot] } else { 0 }
}

// A bucket's postings are numbered in the order that they were added.
spec fn posting_in(bucket: Bucket, spilled: [Chunk], k: Int) -> Posting {
  extra = k - spill_slot
  if 0 <= k < count_slot and (extra < 0 or bucket[count_slot] <= count_slot) { return bucket[k] }
  chunk = bucket[spill_slot] + extra / chunk_size
  if extra >= 0 and chunk < spilled.size { spilled[chunk][extra % chunk_size] } else { 0 }
}

spec fn Shard.posting_at(self, at: Int, k: Int) -> Posting {
  if @is_in_use(at) { posting_in(@buckets[at], @spilled, k) } else { 0 }
}

spec fn Shard.holds(self, at: Int, posting: Posting) -> Bool {
  opaque

  any k in 0..@count_at(at) { @posting_at(at, k) == posting }
}

// The number of chunks that a bucket with this many postings owns.
spec fn chunks_for(count: Int) -> Int {
  opaque

  claim if count_slot < count <= u32.max_value() {
    count - spill_slot <= chunk_size * result
  } else {
    result == 0
  } by bits

  if count_slot < count <= u32.max_value() {
    1 << u64((count - count_slot) / chunk_size).bit_width()
  } else {
    0
  }
}

// A stretch is outgrown just when `spill` takes it to be, and the next is twice its size.
proof fn next_count(count: u32) {
  spec extra = u32(count - spill_slot)
  spec order = Int(extra / chunk_size).trailing_zeros()

  require count >= count_slot

  claim if count == count_slot { chunks_for(count + 1) == 1 }
  claim if count_slot < count < u32.max_value()
      and not (extra >= chunk_size and extra.is_power_of_two()) {
    chunks_for(count + 1) == chunks_for(count)
  } by {
    unfold chunks_for(count)
    unfold chunks_for(count + 1)
  }

  claim if extra >= chunk_size and extra.is_power_of_two() {
    order < 31
      and chunks_for(count) == extra / chunk_size
      and chunks_for(count) == 1 << order
      and chunks_for(count + 1) == 1 << (order + 1)
  } by {
    unfold chunks_for(count)
    unfold chunks_for(count + 1)
  }
}

spec fn Shard.start_at(self, at: Int) -> Int {
  if @is_in_use(at) { @buckets[at][spill_slot] } else { 0 }
}

spec fn Shard.chunks_at(self, at: Int) -> Int { chunks_for(@count_at(at)) }

spec fn are_apart(start: Int, size: Int, other_start: Int, other_size: Int) -> Bool {
  size == 0 or other_size == 0 or start + size <= other_start or other_start + other_size <= start
}

spec fn Shard.is_in_no_bucket(self, start: Int, size: Int) -> Bool {
  start + size <= @spilled.size
    and every at in 0..@buckets.size { are_apart(start, size, @start_at(at), @chunks_at(at)) }
}

spec fn Shard.is_unused(self, start: Int, size: Int) -> Bool {
  @is_in_no_bucket(start, size) and every order in 0..@free.size {
    every i in 0..@free[order].size { are_apart(start, size, @free[order][i], 1 << order) }
  }
}

spec fn Shard.is_laid_out(self) -> Bool {
  opaque

  @spilled.size <= u32.max_value()
    and @free.size <= 32
    and (every at in 0..@buckets.size {
      @chunks_at(at) == 0 or @start_at(at) + @chunks_at(at) <= @spilled.size
    })
    and (every a in 0..@buckets.size {
      every b in 0..@buckets.size {
        a == b or are_apart(@start_at(a), @chunks_at(a), @start_at(b), @chunks_at(b))
      }
    })
    and (every order in 0..@free.size {
      every i in 0..@free[order].size { @is_in_no_bucket(@free[order][i], 1 << order) }
    })
    and every a in 0..@free.size {
      every i in 0..@free[a].size {
        every b in 0..@free.size {
          every j in 0..@free[b].size {
            (a == b and i == j) or are_apart(@free[a][i], 1 << a, @free[b][j], 1 << b)
          }
        }
      }
    }
}

// Whether all is as it was, but for one bucket and the chunks.
spec fn Shard.only_changed(self, before: Shard, at: Int) -> Bool {
  identical(self, Shard {
    ..before,
    buckets: @buckets,
    spilled: @spilled,
    free: @free,
    congestion: @congestion,
  })
    and @buckets.size == before.buckets.size
    and every b in 0..@buckets.size { b == at or @buckets[b] == before.buckets[b] }
}

spec fn Shard.has_appended(self, before: Shard, at: Int, posting: Posting) -> Bool {
  @count_at(at) == before.count_at(at) + 1
    and @posting_at(at, before.count_at(at)) == posting
    and every b in 0..@buckets.size {
      every k in 0..before.count_at(b) { @posting_at(b, k) == before.posting_at(b, k) }
    }
}

proof fn keeps_layout(before: Shard, after: Shard) {
  require before.is_laid_out(), after.spilled.size == before.spilled.size, after.free == before.free
  require after.buckets.size >= before.buckets.size
  require every at in 0..after.buckets.size {
    after.chunks_at(at) == 0
      or (after.chunks_at(at) == before.chunks_at(at) and after.start_at(at) == before.start_at(at))
  }

  claim after.is_laid_out()
}

// A bucket moves to an unused stretch, and any that it had goes to a free list.
proof fn moves_stretch(before: Shard, after: Shard, at: Int) {
  require before.is_laid_out(), after.only_changed(before, at), before.is_in_use(at)
  require after.spilled.size == before.spilled.size, after.free.size == before.free.size
  require before.is_unused(after.start_at(at), after.chunks_at(at))
  require every order in 0..after.free.size {
    every i in 0..after.free[order].size {
      if i < before.free[order].size {
        after.free[order][i] == before.free[order][i]
      } else {
        i == before.free[order].size
          and after.free[order][i] == before.start_at(at)
          and 1 << order == before.chunks_at(at)
      }
    }
  }

  claim after.is_laid_out()
}

spec fn is_in_range(bucket: Bucket, spilled: [Chunk]) -> Bool {
  bucket[count_slot] <= count_slot
    or bucket[spill_slot] + chunks_for(bucket[count_slot]) <= spilled.size
}

proof fn stretch_is_in_range(table: Shard, at: Int) {
  require table.is_laid_out(), table.is_in_use(at), table.count_at(at) > count_slot
  claim table.start_at(at) + table.chunks_at(at) <= table.spilled.size <= u32.max_value()
}

proof fn same_postings(before: Shard, after: Shard) {
  require before.is_laid_out(), before.spilled.is_prefix_of(after.spilled)
  require identical(after, Shard { ..before, spilled: after.spilled, free: after.free })
  claim every at in 0..before.buckets.size {
    every k in 0..before.count_at(at) { after.posting_at(at, k) == before.posting_at(at, k) }
  }
}

proof fn writes_own_stretch(before: Shard, after: Shard, at: Int) {
  require after.is_laid_out(),
    after.only_changed(before, at),
    after.spilled.size == before.spilled.size
  require after.is_in_use(at)
  require every chunk in 0..after.spilled.size {
    0 <= chunk - after.start_at(at) < after.chunks_at(at)
      or after.spilled[chunk] == before.spilled[chunk]
  }

  claim every b in 0..after.buckets.size {
    every k in 0..before.count_at(b) {
      b == at or after.posting_at(b, k) == before.posting_at(b, k)
    }
  }
}
