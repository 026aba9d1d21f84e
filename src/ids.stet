// Gives each entry the id that callers know it by.
//
// The other modules know an entry only by its Position. A rebuild drops the removed entries, and so
// changes the others' positions, but not their ids or their order.

import ./entries { are_rising }
import ./limits
import ./shard { Position }

pub type Ids {
  // The ids of the entries that the last rebuild kept, or of those restored before the last gap.
  pub readonly kept: List<Size> = [],

  // How many of the ids given out have no position now. A newer entry's id is this plus its own.
  pub readonly dropped: Dropped = 0,
}
  claim every id in @kept { id < @dropped + @kept.size }
  claim every later in 0..@kept.size {
    every earlier in 0..later { @kept[earlier] < @kept[later] }
  }
  claim @kept.size <= Position.max_value() + 1

// Any position can be added to this.
type Dropped = Int where 0 <= it <= limits.id_count

pub fn Ids.new() -> Ids { Ids {} }

// The first entries have these ids, and later ones are numbered from `next_id`.
pub fn Ids.resume(ids: [Size], next_id: Size) -> Ids {
  proved require could_be_given(ids, next_id), ids.size <= Position.max_value() + 1
  claim result.kept.size <= ids.size and result.dropped + ids.size == next_id
  claim every at in 0..ids.size { result.is_at(ids[at], at) }

  proof leave_room(ids, next_id)

  // Reading an id from `kept` slows a lookup, so it leaves out those that come after the last gap.
  dropped = next_id - ids.size
  var count = ids.size
  while count > 0 and ids[count - 1] == dropped + count - 1 { count -= 1 }
  Ids { kept: ids[..count], dropped }
}

pub fn Ids.id_at(self, position: Position) -> Size {
  claim @find(result) == position

  @kept.get(position) else (@dropped + position)
}

// Returns where the entry with this id is, or will be once it's added.
pub fn Ids.position_of(self, id: Int) -> Position? {
  claim if result is some(position) { position == @find(id) } else { @find(id) == -1 }

  if id >= @dropped + @kept.size { return Position.of(id - @dropped) }
  position = @kept.partition_point(each => each < id)
  if @kept.get(position) is some(found) and found == id { Position(position) } else { none }
}

// Of `count` entries, keeps just those at these positions, which are in order.
pub fn Ids.keep(edit self, positions: [Position], count: Size) {
  proved require @kept.size <= count <= Position.max_value() + 1, are_rising(positions)
  proved require positions.size <= count, every position in positions { position < count }
  proved require @dropped + count <= limits.id_count
  claim @kept.size == positions.size and @dropped + positions.size == old @dropped + count
  claim every at in 0..positions.size { @kept[at] == (old self).id_at(positions[at]) }

  kept = positions.map(position => @id_at(position))
  @dropped = @dropped + count - kept.size
  @kept = kept
}

// The claims above, and the dictionary's, are written in terms of these definitions.

pub spec fn could_be_given(ids: [Size], next_id: Int) -> Bool {
  0 <= next_id <= limits.id_count and every later in 0..ids.size {
    ids[later] < next_id and every earlier in 0..later { ids[earlier] < ids[later] }
  }
}

proof fn leave_room(ids: [Size], next_id: Int) {
  require could_be_given(ids, next_id)
  claim ids.size <= next_id

  if ids.last() is some(last) { leave_room(ids[..ids.size - 1], last) }
}

pub spec fn Ids.is_at(self, id: Int, position: Int) -> Bool {
  0 <= position <= Position.max_value()
    and id == if position < @kept.size { @kept[position] } else { @dropped + position }
}

// The position that has this id, or -1 if none does.
pub spec fn Ids.find(self, id: Int) -> Int {
  opaque

  claim result == -1 or @is_at(id, result)
  claim every position: Int {
    if @is_at(id, position) { result == position }
  }

  if @is_at(id, id - @dropped) {
    id - @dropped
  } else {
    @kept.find_where(each => each == id) else -1
  }
}
