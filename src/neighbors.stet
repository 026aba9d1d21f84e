// Remembers which entries are near each other, so that looking up an entry itself needs no search.
//
// Most queries have no mistake in them. Filing an entry reads the same buckets as searching for it
// would, so it costs little more to measure the entries that are met there. That only pays while
// entries have few neighbors, and upkeep.stet says when it stops and starts again.

part upkeep

import ./distance
import ./entries { Entries, Hit, is_among }
import ./limits
import ./pairing { NearPair, unknown }
import ./remainders { Code }
import ./shard { Pair, Position }
import ./sharding { Part }

// A neighbor's position times 4 plus its distance, or 0 for none.
type Link = u32

const max_links = 2
type Links = [Link; max_links]

// In place of the links of an entry that has too many neighbors, or one that doesn't fit in a Link.
const overfull = [Link(unknown), unknown]

pub type Neighbors {
  // The oldest entries are *linked*, and while this is true, all the filed ones are.
  pub readonly is_kept: Bool,

  // Each linked entry is `overfull`, or has a link to every other that's within the largest
  // distance. That leaves out each pair in which one is costly or removed.
  links: List<Links> = [],

  // How many more neighbors an overfull entry can lose and surely still have too many. Without
  // this, each removal from a crowd would search for every other member's.
  surpluses: Map<Position, Size> = Map(),

  // The other fields are for upkeep.stet. This is false if the largest distance rules out keeping.
  can_be_kept: Bool,

  // How much of the budget the batches' pairs have cost, less what removals have given back.
  spent: Int = 0,

  // The most congestion that a removal has found in the shards since neighbors were last kept.
  peak_congestion: i128 = 0,
}

pub fn Neighbors.linked_count(self) -> Size { @links.size }

pub fn Neighbors.prefetch(self, position: Position) { @links.prefetch(position) }

// Adds to `hits` an entry and the filed ones within the limit of it, or returns false if it can't.
pub inline fn Neighbors.list(self, position: Position, limit: Int, edit hits: List<Hit>) -> Bool {
  claim result == @knows(position)
    and hits == old hits + if result { @hits_of(position, limit) } else { [] }

  links = @links.get(position) else return false
  if links == overfull or not @is_kept { return false }
  hits.push(Hit { position, distance: 0 })
  for link in links {
    if link != 0 and link % 4 <= limit { hits.push(hit_of(link)) }
  }

  true
}

inline fn hit_of(link: Link) -> Hit { Hit { position: link / 4, distance: link % 4 } }

// Links the oldest entry that isn't linked, given the entries that are near it.
pub fn Neighbors.link_next(edit self, near: [Hit], filed: ProofOnly<List<List<Code>>>) {
  spec next = old @links.size
  proved require @has_true_links(filed), next < filed.size, next <= Position.max_value()
  proved require every hit in near {
    hit.position >= next or 0 < hit.distance == distance.between(filed[next], filed[hit.position])
  }

  claim @has_true_links(filed) and @keeps_links(old self) and @is_kept == old @is_kept
  claim @links.size == next + 1
    and every hit in near { hit.position >= next or @are_linked(next, hit.position) }

  position = Position(@links.size)
  @links.push([0, 0])
  for hit in near {
    if hit.position >= position { continue }
    proof distance.is_symmetric(filed[position], filed[hit.position])
    @link(position, hit.position, min(hit.distance, unknown), filed)
    @link(hit.position, position, min(hit.distance, unknown), filed)
  }
}

// Returns an entry's neighbors, or none if it's overfull.
pub fn Neighbors.linked_to(
  self,
  position: Position,
  filed: ProofOnly<List<List<Code>>>,
) -> List<Hit>? {
  proved require @has_true_links(filed), position < @links.size
  claim if result is some(near) {
    every hit in near { hit.position < @links.size }
  }

  if @links[position] == overfull { return none }
  var near = List<Hit>()
  for link in @links[position] {
    if link != 0 { near.push(hit_of(link)) }
  }

  near
}

// Frees an entry's link to a removed neighbor. If it's overfull instead, this returns whether it
// may have few enough neighbors to be relinked.
pub fn Neighbors.unlink(
  edit self,
  position: Position,
  removed: Position,
  filed: ProofOnly<List<List<Code>>>,
) -> Bool {
  proved require @has_true_links(filed), position < @links.size
  claim @has_true_links(filed) and @only_unlinks(old self, removed)

  if @links[position] != overfull {
    for edit link in @links[position] {
      if link / 4 == removed { link = 0 }
    }

    return false
  }

  edit surplus = @surpluses.get(position) else return true
  if surplus == 0 { return true }
  surplus -= 1
  false
}

// Replaces an entry's links, given all its neighbors.
pub fn Neighbors.relink(
  edit self,
  position: Position,
  near: [Hit],
  filed: ProofOnly<List<List<Code>>>,
) {
  proved require @has_true_links(filed), position < @links.size
  proved require every hit in near {
    hit.position < @links.size
      and 0 < hit.distance == distance.between(filed[position], filed[hit.position])
  }

  claim @has_true_links(filed) and @only_relinks(old self, position, near)

  @links[position] = [0, 0]
  for hit in near {
    @link(position, hit.position, min(hit.distance, unknown), filed)
  }

  // It takes one neighbor more than `max_links` to be overfull, and any others are a surplus.
  surplus = near.size - (max_links + 1)
  if surplus > 0 { @surpluses[position] = surplus }
}

// Links the near pairs that a batch has left in the parts, unless it ends the keeping of neighbors.
pub fn Neighbors.link_batch(
  edit self,
  parts: [Part],
  pair_cost: Size,
  posting_count: Size,
  stored: Entries,
) {
  proved require not @is_kept or @has_true_links(stored.sequences)
  proved require every part in parts { part.has_true_pairs(stored) }
  claim if @is_kept {
    old @is_kept
      and @has_true_links(stored.sequences)
      and @keeps_links(old self)
      and @links.size == stored.position_count()
      and every part in parts { part.is_paired and @has_linked(part, stored) }
  } else {
    @has_same_links(old self)
  }

  is_paired = parts.all(part => part.is_paired)
  @start_batch(stored.position_count(), posting_count, pair_cost, is_paired)
  for part in parts { @add(part.near_pairs, stored) }
}

fn Neighbors.add(edit self, near_pairs: [NearPair], stored: Entries) {
  spec filed = stored.sequences
  proved require if @is_kept {
    @has_true_links(filed)
      and @links.size == filed.size
      and every near in near_pairs { near.is_true(filed) }
  }

  claim @is_kept == old @is_kept and @links.size == old @links.size
  claim if @is_kept {
    @has_true_links(filed) and @keeps_links(old self)
  } else {
    @has_same_links(old self)
  }

  claim if @is_kept {
    every near in near_pairs { @links_if_present(near.pair, stored) }
  }

  if not @is_kept { return }
  for near in near_pairs { @links.prefetch(near.pair.other) }
  for done, near in near_pairs {
    invariant every earlier in near_pairs[..done] { @links_if_present(earlier.pair, stored) }

    // A bucket that has spilled may still have a removed entry's postings.
    if not stored.is_present(near.pair.new) or not stored.is_present(near.pair.other) { continue }
    proof distance.is_symmetric(filed[near.pair.new], filed[near.pair.other])
    proof distance.is_zero_if_equal(filed[near.pair.new], filed[near.pair.other])
    @link(near.pair.new, near.pair.other, near.distance, stored.sequences)
    @link(near.pair.other, near.pair.new, near.distance, stored.sequences)
  }
}

inline fn Neighbors.link(
  edit self,
  from: Position,
  to: Position,
  edits: u32,
  filed: ProofOnly<List<List<Code>>>,
) {
  proved require @has_true_links(filed), from < @links.size, to < @links.size
  proved require edits == unknown
    or (0 < edits < unknown and edits == distance.between(filed[from], filed[to]))
  claim @has_true_links(filed) and @keeps_links(old self) and @is_kept == old @is_kept
  claim @links.size == old @links.size and leads_to(@links[from], to)

  link(edit @links[from], to, edits)
}

fn link(edit links: Links, to: Position, distance: u32) {
  new = Link.of(4 * Int(to) + distance) else unknown
  if distance == unknown or new == unknown {
    links = overfull
  } else if links[0] == 0 or links[0] == new {
    links[0] = new
  } else if links[1] == 0 or links[1] == new {
    links[1] = new
  } else {
    links = overfull
  }
}

// The claims above, and the index's, are written in terms of these definitions.

// Whether a lookup of an entry that has these links would either list this neighbor, or search.
spec fn leads_to(links: Links, position: Int) -> Bool {
  links == overfull
    or (links[0] != 0 and links[0] / 4 == position)
    or (links[1] != 0 and links[1] / 4 == position)
}

pub spec fn Neighbors.are_linked(self, a: Int, b: Int) -> Bool {
  0 <= a < @links.size
    and 0 <= b < @links.size
    and leads_to(@links[a], b)
    and leads_to(@links[b], a)
}

pub spec fn Neighbors.links_if_present(self, pair: Pair, stored: Entries) -> Bool {
  not stored.is_present(pair.new)
    or not stored.is_present(pair.other)
    or @are_linked(pair.new, pair.other)
}

pub spec fn Neighbors.has_linked(self, part: Part, stored: Entries) -> Bool {
  every near in part.near_pairs { @links_if_present(near.pair, stored) }
}

pub spec fn Neighbors.keeps_links(self, before: Neighbors) -> Bool {
  @links.size >= before.links.size and every a in 0..before.links.size {
    every b in 0..before.links.size { not leads_to(before.links[a], b) or leads_to(@links[a], b) }
  }
}

pub spec fn Neighbors.has_same_links(self, before: Neighbors) -> Bool { @links == before.links }

// Whether the only links that it has lost led to this entry.
pub spec fn Neighbors.only_unlinks(self, before: Neighbors, position: Int) -> Bool {
  @is_kept == before.is_kept and @links.size == before.links.size and every a in 0..@links.size {
    every b in 0..@links.size {
      b == position or not leads_to(before.links[a], b) or leads_to(@links[a], b)
    }
  }
}

// Whether one entry's links lead to all of these, and the others' are as they were.
pub spec fn Neighbors.only_relinks(self, before: Neighbors, position: Int, near: [Hit]) -> Bool {
  @is_kept == before.is_kept and @links.size == before.links.size and every a in 0..@links.size {
    if a == position {
      every hit in near { leads_to(@links[a], hit.position) }
    } else {
      @links[a] == before.links[a]
    }
  }
}

// Whether the links are as they were, and each new entry has none.
pub spec fn Neighbors.has_grown(self, before: Neighbors, entry_count: Int) -> Bool {
  before.links.is_prefix_of(@links)
    and @links.size == max(entry_count, before.links.size)
    and every position in before.links.size..@links.size { @links[position] == [0, 0] }
}

spec fn Neighbors.is_true_link(self, link: Link, position: Int, filed: [List<Code>]) -> Bool {
  link == 0
    or (0 <= position < filed.size
      and link / 4 < @links.size <= filed.size
      and link % 4 == distance.between(filed[position], filed[link / 4]) < unknown)
}

pub spec fn Neighbors.has_true_links(self, filed: [List<Code>]) -> Bool {
  @links.size <= filed.size and every position in 0..@links.size {
    @links[position] == overfull
      or (@is_true_link(@links[position][0], position, filed)
        and @is_true_link(@links[position][1], position, filed))
  }
}

// Whether the links are those of the oldest of these entries, and of them all if they're kept.
pub spec fn Neighbors.are_of(
  self,
  filed: [List<Code>],
  skipped: [Position],
  max_distance: Int,
) -> Bool {
  opaque

  claim if result {
    @has_true_links(filed) and (not @is_kept or @links.size == filed.size)
  }

  @has_true_links(filed)
    and (not @is_kept or @links.size == filed.size)
    and every a in 0..@links.size {
      every b in 0..a {
        is_among(a, skipped)
          or is_among(b, skipped)
          or distance.between(filed[a], filed[b]) > max_distance
          or @are_linked(a, b)
      }
    }
}

pub spec fn Neighbors.knows(self, position: Position) -> Bool {
  @is_kept and position < @links.size and @links[position] != overfull
}

pub spec fn Neighbors.hits_of(self, position: Position, limit: Int) -> [Hit] {
  require @knows(position)

  [Hit { position, distance: 0 }]
    + hit_within(@links[position][0], limit)
    + hit_within(@links[position][1], limit)
}

spec fn hit_within(link: Link, limit: Int) -> [Hit] {
  if link != 0 and link % 4 <= limit { [hit_of(link)] } else { [] }
}

// What's listed for an entry is just the filed entries that are within the limit of it, unless one
// of the two is skipped.
pub proof fn lists_truly(
  known: Neighbors,
  filed: [List<Code>],
  skipped: [Position],
  max_distance: Int,
  position: Position,
  limit: Int,
) {
  require known.is_kept,
    known.are_of(filed, skipped, max_distance),
    known.knows(position),
    0 <= limit <= max_distance
  claim position < filed.size and every hit in known.hits_of(position, limit) {
    hit.position < filed.size
      and hit.distance == distance.between(filed[position], filed[hit.position]) <= limit
  }

  claim every other in 0..filed.size {
    is_among(position, skipped)
      or is_among(other, skipped)
      or distance.between(filed[position], filed[other]) > limit
      or any hit in known.hits_of(position, limit) { hit.position == other }
  } by {
    distance.is_symmetric(filed[position], filed[other])
  }

  distance.is_zero_if_equal(filed[position], filed[position])
}

pub proof fn relinking_keeps_links(
  before: Neighbors,
  after: Neighbors,
  filed: [List<Code>],
  skipped: [Position],
  max_distance: Int,
  position: Int,
  near: [Hit],
) {
  require before.are_of(filed, skipped, max_distance), 0 <= position < before.links.size
  require after.has_true_links(filed), after.only_relinks(before, position, near)
  require every other in 0..before.links.size {
    other == position
      or is_among(other, skipped)
      or distance.between(filed[position], filed[other]) > max_distance
      or any hit in near { hit.position == other }
  }

  claim after.are_of(filed, skipped, max_distance)

  prove every other in 0..before.links.size {
    distance.between(filed[position], filed[other])
      == distance.between(filed[other], filed[position])
  } by {
    distance.is_symmetric(filed[position], filed[other])
  }
}
