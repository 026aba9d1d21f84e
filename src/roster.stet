// Lists some of the entries, and knows the range of their sizes.

import ./shard { EntryId }

pub type Roster {
  // The removed ones are only swept out once they're a quarter of the list.
  pub readonly ids: List<EntryId> = [],
  stale_count: Size = 0,

  // How many present entries have each size, so that the range can narrow again.
  counts: Map<Size, Int> = Map(),
  pub readonly shortest: Int where it >= 0 = Int.max_value(),
  pub readonly longest: Size = 0,
}

pub fn Roster.new() -> Roster { Roster {} }

// Whether this size is within the limit of the range. If it isn't, none of the entries is near a
// query of that size.
pub fn Roster.has_size_near(self, size: Size, limit: Int) -> Bool {
  size - @longest <= limit and @shortest - size <= limit
}

pub fn Roster.add(edit self, id: EntryId, size: Size) {
  @ids.push(id)
  @counts.increment(size)
  @shortest = min(@shortest, size)
  @longest = max(@longest, size)
}

// Takes account of an entry of this size that has just been removed.
pub fn Roster.remove(edit self, size: Size, is_removed: [Bool]) {
  if @stale_count < @ids.size / 4 {
    @stale_count += 1
  } else {
    @stale_count = 0
    @ids.retain(id => not is_removed[id])
  }

  if @counts.get(size) is some(count) and count > 1 {
    @counts[size] = count - 1
    return
  }

  @counts.swap_remove(size)
  if size == @shortest or size == @longest {
    sizes = @counts.keys()
    @shortest = sizes.min() else Int.max_value()
    @longest = sizes.max() else 0
  }
}

pub spec fn Roster.has_size(self, size: Int) -> Bool { @shortest <= size <= @longest }
