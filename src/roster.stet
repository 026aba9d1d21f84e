// Lists some of the entries, and knows the range of their sizes.

import ./entries { is_among }
import ./limits
import ./shard { Position, is_marked }

pub type Roster {
  // The removed ones are only swept out once they're a quarter of the list.
  pub readonly positions: List<Position> = [],
  stale_count: Size = 0,

  // How many present entries have each size, so that the range can narrow again.
  counts: Map<Size, Int> = Map(),
  pub readonly shortest: Int where it >= 0 = Int.max_value(),
  pub readonly longest: Size = 0,

  // The present entries, for proofs.
  members: ProofOnly<List<Member>> = proof_only([]),
}
  claim every member in @members {
    @positions.has(member.position) and @shortest <= member.size <= @longest
  }
  claim every size: Size { count_of(size, @members) <= (@counts.get(size) else 0) }

data Member { position: Position, size: Size }

pub fn Roster.new() -> Roster {
  claim result.positions.is_empty()

  Roster {}
}

// Whether this size is within the limit of the range. If it isn't, none of the entries is near a
// query of that size.
pub fn Roster.has_size_near(self, size: Size, limit: Int) -> Bool {
  size - @longest <= limit and @shortest - size <= limit
}

pub fn Roster.add(edit self, position: Position, size: Size) {
  claim @has(position, size)
    and @keeps_members(old self, [])
    and @positions == old @positions + [position]

  @positions.push(position)
  @members = proof_only(@members + [Member { position, size }])
  edit count = @counts.get_or_insert(size, 0)
  count = count.checked_add(1) else limits.too_large()
  @shortest = min(@shortest, size)
  @longest = max(@longest, size)
}

// Takes account of an entry that has just been removed.
pub fn Roster.remove(edit self, position: Position, size: Size, is_removed: [Bool]) {
  proved require @has(position, size),
    is_marked(position, is_removed),
    every each in @positions { each < is_removed.size }
  claim @keeps_members(old self, is_removed)
    and every each in @positions { (old @positions).has(each) }

  prove every other: Size {
    count_of(other, present_of(@members, is_removed)) + Int(other == size)
      <= count_of(other, @members)
  } by {
    counts_fall(@members, is_removed, Member { position, size }, other)
  }

  @members = proof_only(present_of(@members, is_removed))
  if @stale_count < @positions.size / 4 {
    @stale_count += 1
  } else {
    @stale_count = 0
    @positions.retain(each => not is_removed[each])
  }

  if @counts.get(size) is some(count) and count > 1 {
    @counts[size] = count - 1
    return
  }

  @counts.swap_remove(size)
  prove every member in @members { @counts.has(member.size) }
  if size == @shortest or size == @longest {
    sizes = @counts.keys()
    @shortest = sizes.min() else Int.max_value()
    @longest = sizes.max() else 0
  }
}

// The claims above, and the index's, are written in terms of these definitions.

pub spec fn Roster.has(self, position: Int, size: Int) -> Bool {
  opaque

  claim if result {
    @shortest <= size <= @longest and is_among(position, @positions)
  }

  any member in @members { member.position == position and member.size == size }
}

// Whether it has all that it had, apart from removed entries.
pub spec fn Roster.keeps_members(self, before: Roster, is_removed: [Bool]) -> Bool {
  every position: Int {
    every size: Int {
      if before.has(position, size) { @has(position, size) or is_marked(position, is_removed) }
    }
  }
}

spec fn count_of(size: Int, members: [Member]) -> Int {
  members.count(member => member.size == size)
}

spec fn present_of(members: [Member], is_removed: [Bool]) -> [Member] {
  members.filter(member => not is_marked(member.position, is_removed))
}

proof fn counts_fall(members: [Member], is_removed: [Bool], removed: Member, size: Int) {
  require is_marked(removed.position, is_removed)
  claim count_of(size, present_of(members, is_removed))
      + Int(members.has(removed) and removed.size == size)
    <= count_of(size, members)

  if members.size > 0 {
    counts_fall(members[..members.size - 1], is_removed, removed, size)
  }
}
