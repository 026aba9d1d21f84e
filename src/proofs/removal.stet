// Why dropping a removed entry's postings loses no other entry's.

part of shard

// Whether it holds nothing new, and all that it did of the entries that aren't removed.
spec fn Shard.holds_present(self, before: Shard, is_removed: [Bool]) -> Bool {
  @buckets.size == before.buckets.size
    and @bucket_bits == before.bucket_bits
    and @position_bits == before.position_bits
    and every at in 0..@buckets.size {
      every p: Posting {
        if before.holds(at, p) {
          @holds(at, p) or is_marked(p & @position_mask(), is_removed)
        } else {
          not @holds(at, p)
        }
      }
    }
}

proof fn present_ones_are_kept(before: Shard, after: Shard, is_removed: [Bool]) {
  require before.is_valid(), after.holds_present(before, is_removed)
  claim after.has_dropped(before, is_removed)

  prove every key: Hash {
    every is_deep: Bool {
      every position: Position {
        if before.has(key, is_deep, position) {
          after.has(key, is_deep, position) or is_marked(position, is_removed)
        }
      }
    }
  } by {
    placement_reads_back(before, key, depth_of(is_deep), position)
  }
}

proof fn others_hold_the_same(before: Shard, after: Shard, at: Int) {
  require after.only_changed(before, at), after.spilled == before.spilled
  claim every b in 0..after.buckets.size {
    every p: Posting { b == at or after.holds(b, p) == before.holds(b, p) }
  }
}

proof fn lists_its_postings(table: Shard, at: Int, postings: [Posting]) {
  require postings.size == table.count_at(at)
  require every k in 0..postings.size { postings[k] == table.posting_at(at, k) }
  claim every p: Posting { postings.has(p) == table.holds(at, p) }
}

proof fn stretch_has_order(count: u32) {
  spec order = u64((count - count_slot) / chunk_size).bit_width()

  require count > count_slot

  claim order < 31 and chunks_for(count) == 1 << order
}
