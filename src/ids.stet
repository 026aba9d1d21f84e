// Gives each entry the id that callers know it by.
//
// The other modules know an entry by its position, which they call an EntryId. A rebuild drops the
// removed entries, and so changes the others' positions, but not their ids or their order.

import ./limits
import ./shard { EntryId }

pub type Ids {
  // The ids of the entries that the last rebuild kept.
  kept: List<Size> = [],

  // How many entries all the rebuilds have dropped. A newer entry's id is this plus its position.
  pub readonly dropped: Dropped = 0,
}

// Any position can be added to this.
type Dropped = Int where 0 <= it <= 1 << 55

pub fn Ids.new() -> Ids { Ids {} }

pub fn Ids.id_at(self, position: EntryId) -> Size { @kept.get(position) else (@dropped + position) }

// Returns where the entry with this id is, or will be once it's added.
pub fn Ids.position_of(self, id: Int) -> EntryId? {
  if id >= @dropped + @kept.size { return EntryId.of(id - @dropped) }
  position = @kept.partition_point(each => each < id)
  if @kept.get(position) is some(found) and found == id { EntryId(position) } else { none }
}

// Of `count` entries, keeps just those at these positions, which are in order.
pub fn Ids.keep(edit self, positions: [EntryId], count: Size) {
  kept = positions.map(position => @id_at(position))
  @dropped = Dropped.of(@dropped + count - kept.size) else limits.too_large()
  @kept = kept
}
