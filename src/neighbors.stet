// Remembers which entries are near each other, so that looking up an entry itself needs no search.
//
// Most queries have no mistake in them. Filing an entry reads the same buckets as searching for it
// would, so it costs little more to measure the entries that are met there. That only pays while
// entries have few neighbors, so a dictionary that turns out to be crowded stops doing it.

import masks
import ./entries { Entries, Hit }
import ./packed { Pattern, Window }
import ./shard { EntryId, Pair }

// A pair that may be within the largest distance. Its `distance` is `unknown` if it wasn't
// measured.
pub data NearPair { pair: Pair, distance: u32 }

const unknown: u32 = packed.far

// A neighbor's id times 4 plus its distance, or 0 for none.
type Link = u32

// In place of the links of an entry that has too many, or one that doesn't fit in a Link.
const crowded = [Link(unknown), unknown]

pub type Neighbors {
  // While this is true, each filed entry is `crowded`, or has a link to every other filed entry
  // that's within the largest distance.
  pub readonly is_kept: Bool = true,
  links: List<[Link; 2]> = [],
  pair_count: Size = 0,
}

pub fn Neighbors.new() -> Neighbors { Neighbors {} }

pub fn Neighbors.prefetch(self, id: EntryId) { @links.prefetch(id) }

// Adds to `hits` an entry and the filed ones within the limit of it, or returns false if it can't.
pub inline fn Neighbors.list(self, id: EntryId, limit: Int, edit hits: List<Hit>) -> Bool {
  links = @links.get(id) else return false
  if links == crowded { return false }
  hits.push(Hit { id, distance: 0 })
  for link in links {
    if link != 0 and link % 4 <= limit { hits.push(Hit { id: link / 4, distance: link % 4 }) }
  }

  true
}

// Starts on a batch, after which there are this many entries and postings. It gives up for good if
// the batches have met more than about one pair for every four postings.
pub fn Neighbors.start_batch(edit self, entry_count: Size, posting_count: Size, pair_count: Size) {
  @pair_count += pair_count
  if @pair_count > 50_000 + posting_count / 4 { @is_kept = false }
  if @is_kept { @links.grow_to(entry_count, [0, 0]) } else { @links = [] }
}

pub fn Neighbors.add(edit self, near_pairs: [NearPair]) {
  if not @is_kept { return }
  for near in near_pairs { @links.prefetch(near.pair.other) }
  for near in near_pairs {
    link(edit @links[near.pair.new], near.pair.other, near.distance)
    link(edit @links[near.pair.other], near.pair.new, near.distance)
  }
}

fn link(edit links: [Link; 2], to: EntryId, distance: u32) {
  new = Link.of(4 * Int(to) + distance) else unknown
  if distance == unknown or new == unknown {
    links = crowded
  } else if links[0] == 0 or links[0] == new {
    links[0] = new
  } else if links[1] == 0 or links[1] == new {
    links[1] = new
  } else {
    links = crowded
  }
}

// Returns the pairs that may be within the limit. Their new entries have ids from `first_id` on.
pub simd fn near_pairs(
  stored: Entries,
  first_id: EntryId,
  pairs: [Pair],
  limit: Int,
) -> List<NearPair> {
  var near = List<NearPair>()
  if pairs.is_empty() { return near }
  patterns = List.filled_by(
    stored.size() - first_id,
    at => Pattern.new(Window.of_packed(stored.bytes(first_id + at))),
  )
  most = u32(min(limit, unknown))
  for group in pairs.chunks(packed.lanes) {
    var edits = packed.pair_distances(
      group.size,
      lane => patterns[group[lane].new - first_id],
      lane => stored.bytes(group[lane].other),
    )

    for lane, pair in group {
      if stored.is_long(pair.new) { edits[lane] = packed.not_packed }
    }

    in_use = (u64(1) << group.size) - 1
    var found =
      in_use & masks.bitmask_x16(lane => edits[lane] <= most or edits[lane] == packed.not_packed)
    while found != 0 {
      lane = masks.first_set_bit(found)
      near.push(NearPair { pair: group[lane], distance: min(edits[lane], unknown) })
      found = masks.clear_first_set_bit(found)
    }
  }

  near
}
