// A hash table from keys to entries' positions, whose buckets are each one cache line. A key may
// have many positions, and a search may meet some that were filed under other keys.
//
// A posting is a single u32, which holds an entry's position and as much of the key as there is
// room for. From its highest bit down, it has:
//
//     the deep bit | the tag, which is the key's next bits after the bucket's number | the position
//
// When the table doubles, each tag's lowest bit picks the posting's new bucket, and then becomes
// part of the position. So nothing is hashed again, and there's room for twice as many entries. A
// tag never gets a bit back, even if the positions don't need that room.

part proofs/chunks, proofs/growth, proofs/postings, proofs/removal

import masks

// Where an entry is stored. A rebuild changes that, so a caller is never given one. The number that
// callers know is the entry's id, which ids.stet works out from this.
pub type Position = u32

pub type Hash = u32

type Posting = u32

// Set in the postings of remainders that have as many deletions as the dictionary allows.
pub const deep_bit: u32 = 1 << 31

// The last slot is the number of postings. If they don't all fit in the others, the slot before it
// says where in `spilled` the rest of them start.
type Bucket = [u32; 16]

const count_slot = 15
const spill_slot = 14

// The buckets are doubled when they hold more postings than this on average.
const max_load = 12

// A bucket that has spilled is swept once one in this many of its postings is stale.
const sweep_ratio = 4

// A bucket seldom has more postings than this, unless many of them share a key.
const short_bucket = 32

// Each bit that the positions have and don't need doubles the needless entries that a search meets.
// A table whose positions and postings grow together has no more of those bits than this.
const max_spare_bits = 2

const chunk_size = 8
type Chunk = [Posting; chunk_size]

type Bits = Int where 0 <= it <= 32

pub type Shard {
  buckets: List<Bucket> = [[0; 16], [0; 16]],
  bucket_bits: Bits = 1,
  position_bits: Bits = 0,

  // A bucket's extra postings are in consecutive chunks, whose number is a power of two.
  spilled: List<Chunk> = [],

  // free[k] has the starts of unused stretches of 2^k chunks.
  free: List<List<u32>> = [],

  // For each bucket that has spilled, about how many of its postings are of removed entries. It's
  // empty until one is.
  stale: List<u32> = [],

  // How overlong the buckets are. It's the number of pairs of postings that share one, leaving out
  // each one's first `short_bucket`.
  pub readonly congestion: Int = 0,

  // While the table is being doubled, these buckets still point into the old chunks.
  unsplit_start: ProofOnly<Size> = proof_only(0),
  unsplit_end: ProofOnly<Size> = proof_only(0),
}

// A bucket has more postings, or the table more chunks, than a u32 can count. The table is then of
// no more use. This isn't a panic, since a parallel loop that may panic can't be proved to end.
pub data TooLarge {}

pub fn Shard.new() -> Shard {
  claim result.is_valid() and every position: Position { not result.has_position(position) }

  Shard {}
}

// Selects the postings whose bits under `mask` are those of `label`.
pub data Filter { label: u32, mask: u32 }

// The chunks of a bucket that a search has still to read.
pub data Spill { start: u32, count: u32, filter: Filter }

pub fn Shard.prefetch(self, key: Hash) { @buckets.prefetch(@bucket_of(key)) }

// A bucket's number in the high half, and a posting for it in the low half. It's only good until
// the next `reserve`.
pub type Placement = u64

// `depth` is `deep_bit` or 0, and `reserve` has made room for the position.
pub fn Shard.place(self, key: Hash, depth: u32, position: Position) -> Placement {
  claim if @is_valid() and @has_room_for(position) {
    @is_placement(result) and @position_in(result) == position
  }

  (u64(@bucket_of(key)) << 32) | @label(key, depth) | position
}

pub inline fn Shard.add(edit self, placement: Placement) {
  proved require @is_valid(), @is_placement(placement)
  claim if succeeds { @is_valid() and @has_added(old self, [placement]) }

  @put(bucket_in(placement), u32.wrap(placement))
  proof placements_are_filed(old self, self, [placement])
}

// How many buckets are being loaded while one is used. Waiting for memory is most of the work.
pub const lookahead = 48

// An entry that was being filed, and another that it met.
pub data Pair { new: Position, other: Position }

// However large the table is, no more pairs than about this are listed at once.
const max_pairs = 50_000

// Adds the placements, which it uses as scratch space. If `is_meeting`, it adds to `pairs` each
// one's entry with every other that may have been filed under the same key before it, and passes
// that other entry to `prefetch`. It stops pairing once it has met more postings than the budget,
// or has over `max_pairs`, and returns whether it has listed all the pairs.
pub inline fn Shard.add_all(
  edit self,
  edit placements: [Placement],
  is_meeting: Bool,
  budget: Size,
  edit pairs: List<Pair>,
  prefetch: fn(Position),
) -> Bool {
  proved require @is_valid(), every placement in placements { @is_placement(placement) }
  proved require pairs.is_empty()
  claim if succeeds { @is_valid() and @has_added(old self, old placements) }
  claim if succeeds and result { @has_paired(old self, pairs) }
  claim if succeeds {
    every pair in pairs { @is_pair(pair, old placements) }
  }

  spec all = placements
  tag_mask = @tag_mask()
  left = if is_meeting {
    add_easy(edit @buckets, edit placements, true, tag_mask)
  } else {
    add_easy(edit @buckets, edit placements, false, tag_mask)
  }

  proof easy_ones_are_held(old self, self, all, placements[..left], is_meeting)
  for placement in placements[..left] {
    bucket = @buckets[bucket_in(placement)]
    last = bucket[spill_slot] + (Int(bucket[count_slot]) - spill_slot) / chunk_size
    @spilled.prefetch(last * Int(bucket[count_slot] > count_slot))
  }

  var met = List<Position>(), is_pairing = is_meeting, spare: Int = budget
  for done, placement in placements[..left] {
    invariant every each in all { @holds_placed(each) or placements[done..left].has(each) }
    invariant not is_pairing or (spare >= 0 and @has_met(old self, pairs))

    spec (before, earlier) = (self, pairs)
    if is_pairing {
      @meet(placement, edit met, edit pairs, prefetch)
      spare -= met.size
      is_pairing = spare >= 0 and pairs.size <= max_pairs
    }

    @put(bucket_in(placement), u32.wrap(placement))
    proof keeps_positions(before, self)
    proof if is_pairing {
      meets_one_more(old self, before, self, placement, earlier, pairs)
    }
  }

  proof placements_are_filed(old self, self, all)
  proof if is_pairing { entries_are_paired(old self, self, pairs) }
  is_pairing
}

// Pairs a placement's entry with each other that has the same tag. It leaves in `met` the entry of
// each posting that it met, which may be the placement's own.
inline fn Shard.meet(
  self,
  placement: Placement,
  edit met: List<Position>,
  edit pairs: List<Pair>,
  prefetch: fn(Position),
) {
  spec position = @position_in(placement)
  proved require @is_valid(), @is_placement(placement)
  claim (old pairs).is_prefix_of(pairs)
  claim every at in old pairs.size..pairs.size {
    pairs[at].new == position and pairs[at].other != position and @has_position(pairs[at].other)
  }

  claim every p: Posting {
    if @holds(bucket_in(placement), p) and @is_same_tag(p, u32.wrap(placement)) {
      are_paired(pairs, position, p & @position_mask())
    }
  }

  met.clear()
  filter = Filter { label: u32.wrap(placement), mask: @tag_mask() }
  if @search_bucket(bucket_in(placement), filter, edit met) is some(spill) {
    @search_spill(spill, edit met)
  }

  new = u32.wrap(placement) & @position_mask()
  for done, other in met {
    invariant every earlier in met[..done] { are_paired(pairs, new, earlier) }

    if other != new {
      prefetch(other)
      pairs.push(Pair { new, other })
    }
  }
}

// Adds each placement whose bucket has room, with no branches. If `is_meeting`, the bucket also has
// to have nothing with the same tag. It moves the others to the front, and returns how many there
// are.
inline fn add_easy(
  edit buckets: [Bucket],
  edit placements: [Placement],
  is_meeting: Bool,
  tag_mask: u32,
) -> Size {
  proved require every placement in placements { bucket_in(placement) < buckets.size }
  claim result <= placements.size
  claim are_sorted_out(buckets, old placements, placements[..result])
  claim every b in 0..buckets.size {
    is_topped_up(buckets[b], (old buckets)[b], b, old placements, is_meeting, tag_mask)
  }

  for placement in placements.first_items(lookahead) { buckets.prefetch(bucket_in(placement)) }
  var left: Size = 0
  for at in 0..placements.size {
    if at + lookahead < placements.size { buckets.prefetch(bucket_in(placements[at + lookahead])) }
    placement = placements[at]
    is_added =
      try_to_add(edit buckets[bucket_in(placement)], u32.wrap(placement), is_meeting, tag_mask)
    placements[left] = placement
    left += Int(not is_added)
  }

  left
}

inline fn try_to_add(
  edit bucket: Bucket,
  posting: Posting,
  is_meeting: Bool,
  tag_mask: u32,
) -> Bool {
  spec had = (old bucket)[count_slot]
  claim has_taken(bucket, old bucket, posting, result)
  claim if result and is_meeting {
    every k in 0..Int(had) { ((old bucket)[k] ^ posting) & tag_mask != 0 }
  }

  count = bucket[count_slot]
  is_alone = not is_meeting or masks.bitmask_x16(k => (bucket[k] ^ posting) & tag_mask == 0) == 0
  is_added = (count < count_slot) & is_alone

  // This slot is either unused or about to be written again.
  bucket[min(count, count_slot)] = posting
  bucket[count_slot] = count + u32(is_added)
  is_added
}

// Drops a removed entry from the key's bucket, and returns about how many postings had that key. A
// bucket that has spilled may be very long, so it waits until enough of it is stale to pay for a
// sweep.
pub inline fn Shard.remove(
  edit self,
  key: Hash,
  position: Position,
  is_removed: [Bool],
) -> ignorable u32 {
  proved require @is_valid(), @has_positions_below(is_removed.size), is_marked(position, is_removed)
  claim if succeeds { @is_valid() and @has_dropped(old self, is_removed) } by {
    present_ones_are_kept(old self, self, is_removed)
  }

  at = Int(@bucket_of(key))
  bucket = copy @buckets[at]
  count = bucket[count_slot]
  if count <= count_slot {
    @drop_inside(at, position, proof_only(is_removed))
    return u32(@filter(key, 0, 0).slots(bucket).count_ones())
  }

  @stale.grow_to(@buckets.size, 0)
  is_due = @stale[at] >= count / sweep_ratio
  @stale[at] = if is_due { 0 } else { @stale[at] + 1 }
  proof same_buckets(old self, self)
  if is_due { @sweep(at, is_removed) }
  count
}

inline fn Shard.drop_inside(
  edit self,
  at: Size,
  position: Position,
  is_removed: ProofOnly<List<Bool>>,
) {
  proved require @is_valid(), at < @buckets.size, @count_at(at) <= count_slot
  proved require is_marked(position, is_removed)
  claim @is_valid() and @holds_present(old self, is_removed)

  bucket = copy @buckets[at]
  position_mask = @position_mask()
  own = masks.bitmask_x16(k => bucket[k] & position_mask == position)
  proof choices_split(bucket[count_slot], own)
  fill(edit @buckets[at], bucket, u16((1 << bucket[count_slot]) - 1) & ~own, u32.max_value())
  proof keeps_layout(old self, self)
  proof holds_inside(old self, at)
  proof holds_inside(self, at)
  proof others_hold_the_same(old self, self, at)
}

// Empties a bucket that has spilled, and puts back the postings of the entries that aren't removed.
fn Shard.sweep(edit self, at: Size, is_removed: [Bool]) {
  proved require @is_valid(), @has_positions_below(is_removed.size), @count_at(at) > count_slot
  claim if succeeds { @is_valid() and @holds_present(old self, is_removed) }

  postings = @drain(at)
  spec drained = self
  for done, posting in postings {
    invariant every b in 0..@buckets.size {
      every p: Posting {
        @holds(b, p)
          == (drained.holds(b, p)
            or (b == at
              and postings[..done].has(p)
              and not is_marked(p & @position_mask(), is_removed)))
      }
    }

    proof holds_position(old self, at, posting)
    if not is_removed[posting & @position_mask()] { @put(at, posting) }
  }
}

// Takes all the postings out of a bucket that has spilled, and frees its chunks.
fn Shard.drain(edit self, at: Size) -> List<Posting> {
  proved require @is_valid(), @count_at(at) > count_slot
  claim if succeeds { @is_valid() and @only_changed(old self, at) }
  claim if succeeds {
    every p: Posting { result.has(p) == (old self).holds(at, p) }
  }

  claim if succeeds {
    every b in 0..@buckets.size {
      every p: Posting { @holds(b, p) == (b != at and (old self).holds(b, p)) }
    }
  }

  bucket = copy @buckets[at]
  proof stretch_is_in_range(self, at)
  postings = List.filled_by(bucket[count_slot], k => spilled_posting(bucket, @spilled, k))
  proof lists_its_postings(self, at, postings)
  for k in short_bucket..postings.size {
    @congestion = @congestion.checked_sub(k - short_bucket) else fail TooLarge {}
  }

  order = u64((bucket[count_slot] - count_slot) / chunk_size).bit_width()
  proof stretch_has_order(bucket[count_slot])
  @free.grow_to(order + 1, [])
  spec roomy = self
  prove roomy.is_laid_out()
  @free[order].push(bucket[spill_slot])
  @buckets[at] = [0; 16]
  proof moves_stretch(roomy, self, at)
  proof others_hold_the_same(old self, self, at)
  postings
}

// Returns one of the postings of a bucket that has spilled.
inline fn spilled_posting(bucket: Bucket, spilled: [Chunk], k: Int) -> Posting {
  proved require bucket[count_slot] > count_slot,
    is_in_range(bucket, spilled),
    0 <= k < bucket[count_slot]
  claim result == posting_in(bucket, spilled, k)

  extra = k - spill_slot
  if extra < 0 {
    bucket[k]
  } else {
    spilled[bucket[spill_slot] + extra / chunk_size][extra % chunk_size]
  }
}

// Adds to `positions` each entry in the key's bucket that may have been filed under that key, and
// with this depth if `depth_mask` is `deep_bit`. If there are more to read, it starts to load them,
// and returns what `search_spill` needs.
pub inline fn Shard.search(
  self,
  key: Hash,
  depth: u32,
  depth_mask: u32,
  edit positions: List<Position>,
) -> Spill? {
  proved require @is_valid(),
    depth == 0 or depth == deep_bit,
    depth_mask == 0 or depth_mask == deep_bit
  claim @lists_more(positions, old positions) and (result is not some(spill) or @is_spill(spill))
  claim every is_deep: Bool {
    every position: Position {
      if @has(key, is_deep, position) and (depth_mask == 0 or depth == depth_of(is_deep)) {
        positions.has(position) or (result is some(spill) and @spill_has(spill, position))
      }
    }
  } by {
    passes_filter(self, key, depth, depth_mask, is_deep, position)
  }

  @search_bucket(@bucket_of(key), @filter(key, depth, depth_mask), edit positions)
}

inline fn Shard.search_bucket(
  self,
  at: Size,
  filter: Filter,
  edit positions: List<Position>,
) -> Spill? {
  proved require @is_valid(), at < @buckets.size
  claim @lists_more(positions, old positions) and (result is not some(spill) or @is_spill(spill))
  claim every p: Posting {
    if @holds(at, p) and filter.accepts(p) {
      positions.has(p & @position_mask())
        or (result is some(spill) and @spill_has(spill, p & @position_mask()))
    }
  } by {
    k = @find_posting(at, p)
    if result is some(spill) and k >= spill_slot { spill_has_posting(self, at, spill, k) }
  }

  bucket = @buckets[at]
  position_mask = @position_mask()
  found = filter.slots(bucket)
  push_chosen(bucket[..8], u8.wrap(found), position_mask, edit positions)
  push_chosen(bucket[8..], u8(found >> 8), position_mask, edit positions)
  proof slots_are_listed(self, at, filter, found, positions[old positions.size..])

  count = bucket[count_slot]
  if count <= count_slot { return none }
  spill = Spill { start: bucket[spill_slot], count: count - spill_slot, filter }
  proof bucket_has_spill(self, at, spill)
  for chunk in 0..min(Int(spill.count).ceil_div(chunk_size), 32) by 2 {
    @spilled.prefetch(spill.start + chunk)
  }

  spill
}

// Returns an entry that may have been filed under the key, at any depth, and that's the wanted one.
// `prefetch` is given each entry just before `is_wanted` is.
pub inline fn Shard.find(
  self,
  key: Hash,
  prefetch: fn(Position),
  is_wanted: fn(Position) -> Bool,
) -> Position? {
  proved require @is_valid()
  claim if result is some(position) { @has_position(position) and is_wanted(position) }
  claim every position: Position {
    if result is none and @has(key, false, position) { not is_wanted(position) }
  } by {
    passes_filter(self, key, 0, 0, false, position)
  }

  at = @bucket_of(key)
  bucket = @buckets[at]
  filter = @filter(key, 0, 0)
  position_mask = @position_mask()
  slots = filter.slots(bucket)
  var found = u64(slots)
  while found != 0 {
    invariant every k in 0..64 { not has_bit(found, k) or has_bit(slots, k) }
    invariant every k in 0..count_slot {
      not has_bit(slots, k) or has_bit(found, k) or not is_wanted(bucket[k] & position_mask)
    }

    slot = masks.first_set_bit(found)
    proof holds_posting(self, at, slot)
    position = bucket[slot] & position_mask
    prefetch(position)
    if is_wanted(position) { return position }
    found = masks.clear_first_set_bit(found)
  }

  if bucket[count_slot] <= count_slot { return none }
  proof stretch_is_in_range(self, at)
  for extra in 0..Int(bucket[count_slot] - spill_slot) {
    invariant every k in spill_slot..spill_slot + extra {
      not filter.accepts(@posting_at(at, k)) or not is_wanted(@posting_at(at, k) & position_mask)
    }

    posting = @spilled[bucket[spill_slot] + extra / chunk_size][extra % chunk_size]
    proof holds_posting(self, at, spill_slot + extra)
    if not filter.accepts(posting) { continue }
    prefetch(posting & position_mask)
    if is_wanted(posting & position_mask) { return posting & position_mask }
  }

  none
}

pub inline fn Shard.search_spill(self, spill: Spill, edit positions: List<Position>) {
  proved require @is_spill(spill)
  claim @lists_more(positions, old positions)
  claim every position: Position {
    if @spill_has(spill, position) { positions.has(position) }
  }

  position_mask = @position_mask()
  for at, chunk in @spilled[spill.start..][..Int(spill.count).ceil_div(chunk_size)] {
    invariant every k in 0..min(at * chunk_size, Int(spill.count)) {
      not spill.filter.accepts(@spilled_at(spill, k))
        or positions.has(@spilled_at(spill, k) & position_mask)
    }

    found = spill.filter.chunk_slots(chunk, spill.count - at * chunk_size)
    spec before = positions
    push_chosen(chunk, found, position_mask, edit positions)
    proof chunk_is_listed(self, spill, at, found, before, positions)
  }
}

// For each choice among 8 items, the slots of the chosen ones.
const chosen_slots: List<[u8; 8]> = List.filled_by(256, choice => slots_of(u8(choice)))

fn slots_of(choice: u8) -> [u8; 8] {
  var slots = [u8(0); 8], count = 0
  for k in 0..8 {
    slots[count] = u8(k)
    count += (choice >> k) & 1
  }

  slots
}

// Adds the positions of the chosen postings, with no branch on which they are.
inline fn push_chosen(
  postings: [Posting],
  choice: u8,
  position_mask: u32,
  edit positions: List<Position>,
) {
  require postings.size == 8
  claim (old positions).is_prefix_of(positions)
    and is_choice(positions[old positions.size..], postings, choice, position_mask)

  size = positions.size + choice.count_ones()
  positions.extend(choose(postings, choice, position_mask))
  positions.truncate(size)
}

// Returns the chosen postings and then some others, each with only the bits of `mask`.
inline fn choose(postings: [Posting], choice: u8, mask: u32) -> [u32; 8] {
  require postings.size == 8
  claim choice.count_ones() <= 8
    and is_choice(result[..choice.count_ones()], postings, choice, mask)

  proof chosen_slots_are_right(choice)
  slots = chosen_slots[choice]
  var all = [Posting(0); 8], chosen = [u32(0); 8]
  for k in 0..8 { all[k] = postings[k] }
  for k in 0..8 { chosen[k] = all[slots[k] & 7] & mask }
  chosen
}

// Makes room for this many postings in all, and for positions up to this one.
pub inline fn Shard.reserve(edit self, posting_count: Int, position: Position) {
  proved require @is_valid()
  claim if succeeds {
    @is_valid() and @has_same_entries(old self) and @has_room_for(position)
  }

  while posting_count > max_load * @buckets.size and @can_double() {
    decreases 32 - @position_bits

    @double()
  }

  while position > @position_mask() {
    decreases 32 - @position_bits

    @widen_positions()
  }
}

// Whether that `reserve` would leave much shorter tags than it would in a new table. It does if the
// positions had outgrown the postings, and the postings are now catching up.
pub fn Shard.would_waste_tags(self, posting_count: Size, position: Position) -> Bool {
  bucket_bits = max(@bucket_bits, u64(max(posting_count - 1, 0) / max_load).bit_width())
  position_bits = @position_bits + bucket_bits - @bucket_bits
  position_bits > max(position.bit_width(), bucket_bits - 1) + max_spare_bits
}

// Whether the tags have a bit left to pick a new bucket by.
fn Shard.can_double(self) -> Bool { @position_bits < 31 }

// Splits each bucket in two, in place, so that there's never a second copy of them.
simd fn Shard.double(edit self) {
  require @can_double()
  proved require @is_valid()
  claim if succeeds {
    @is_valid() and @has_same_entries(old self) and @position_bits == old @position_bits + 1
  }

  half = @buckets.size
  bit = u32(1) << @position_bits
  spilled = @spilled.take()
  @free.clear()
  @congestion = 0
  @unsplit_end = proof_only(half)
  @buckets.reserve_exact(half)
  for at in 0..half {
    invariant every b in at..half { @buckets[b] == (old @buckets)[b] }
    invariant every b in 0..at { @has_split(old self, b, bit) }

    @split(at, half, bit, spilled)
  }

  spec before = self
  (@unsplit_start, @unsplit_end) = (proof_only(0), proof_only(0))
  @bucket_bits += 1
  @position_bits += 1
  proof same_buckets(before, self)
  proof doubling_keeps_entries(old self, self, bit)
}

// Moves a bucket's postings that have this bit to a new bucket, and clears the bit.
inline fn Shard.split(edit self, at: Size, half: Size, bit: u32, spilled: [Chunk]) {
  spec from = (old @buckets)[at]
  proved require @is_laid_out(), at < half, @buckets.size == half + at
  proved require @unsplit_start == at, @unsplit_end == half, is_in_range(@buckets[at], spilled)
  claim if succeeds { @is_laid_out() and @is_splitting(old self, at) }
  claim if succeeds {
    every b in 0..old @buckets.size {
      every p: Posting { b == at or @holds(b, p) == (old self).holds(b, p) }
    }
  }

  claim if succeeds {
    @has_halves(at, half + at, from, spilled, Int(from[count_slot]), bit)
  }

  bucket = copy @buckets[at]
  count = bucket[count_slot]
  @buckets.push([0; 16])
  @unsplit_start = proof_only(at + 1)
  if count <= count_slot {
    in_use = u16((1 << count) - 1)
    moving = masks.bitmask_x16(k => bucket[k] & bit != 0)
    proof choices_split(count, moving)
    fill(edit @buckets[at], bucket, in_use & ~moving, ~bit)
    fill(edit @buckets[half + at], bucket, in_use & moving, ~bit)
    proof starts_split(old self, self, at)
    proof holds_inside(self, at)
    proof holds_inside(self, half + at)
    return
  }

  @buckets[at][count_slot] = 0
  for k in 0..Int(count) {
    // No other bucket changes.
    invariant every b in 0..old @buckets.size {
      every p: Posting { b == at or @holds(b, p) == (old self).holds(b, p) }
    }

    // The two halves have just the postings so far.
    invariant @has_halves(at, half + at, bucket, spilled, k, bit)

    posting = spilled_posting(bucket, spilled, k)
    @put(at + half * Int(posting & bit != 0), posting & ~bit)
  }
}

// Gives the positions another bit, which each tag loses from its high end.
fn Shard.widen_positions(edit self) {
  proved require @is_valid(), @position_bits < 32
  claim @is_valid() and @has_same_entries(old self) and @position_bits == old @position_bits + 1

  position_mask = @position_mask()
  @position_bits += 1
  label_mask = ~@position_mask()
  for edit bucket in @buckets { widen_bucket(edit bucket, position_mask, label_mask) }

  for edit chunk in @spilled { widen_all(edit chunk, position_mask, label_mask) }

  proof widening_keeps_entries(old self, self)
}

inline fn widen_bucket(edit bucket: Bucket, position_mask: u32, label_mask: u32) {
  claim is_widened(bucket, old bucket, position_mask, label_mask)

  inside = if bucket[count_slot] <= count_slot { count_slot } else { spill_slot }
  widen_all(edit bucket[..inside], position_mask, label_mask)
}

inline fn widen_all(edit postings: [Posting], position_mask: u32, label_mask: u32) {
  claim every k in 0..postings.size {
    postings[k] == widen((old postings)[k], position_mask, label_mask)
  }

  for edit posting in postings { posting = widen(posting, position_mask, label_mask) }
}

fn widen(posting: Posting, position_mask: u32, label_mask: u32) -> Posting {
  label = (posting & deep_bit) | ((posting <<% 1) & ~deep_bit)
  (label & label_mask) | (posting & position_mask)
}

// Gives a bucket just the chosen postings of another, each with only the bits of `mask`.
inline fn fill(edit bucket: Bucket, from: Bucket, choice: u16, mask: u32) {
  proved require choice < 1 << count_slot
  claim bucket[count_slot] <= count_slot
  claim is_choice(bucket[..bucket[count_slot]], from, choice, mask)

  first = u8.wrap(choice)
  proof halves_of_choice(choice)
  bucket[..8].copy_from(choose(from[..8], first, mask))
  bucket[first.count_ones()..][..8].copy_from(choose(from[8..], u8(choice >> 8), mask))
  bucket[count_slot] = u32(choice.count_ones())
  proof joins_choices(
    bucket[..bucket[count_slot]],
    bucket[..first.count_ones()],
    bucket[first.count_ones()..bucket[count_slot]],
    from,
    choice,
    mask,
  )
}

inline fn Shard.put(edit self, at: Size, posting: Posting) {
  proved require @is_laid_out(), @is_in_use(at)
  claim if succeeds { @is_laid_out() and @only_changed(old self, at) }
  claim if succeeds {
    every b in 0..@buckets.size {
      every p: Posting {
        @holds(b, p) == ((old self).holds(b, p) or (b == at and p == posting))
      }
    }
  }

  edit bucket = @buckets[at]
  count = bucket[count_slot]
  if count < count_slot {
    bucket[count] = posting
    bucket[count_slot] = count + 1
  } else {
    @spill(at, posting)
  }
}

fn Shard.spill(edit self, at: Size, posting: Posting) {
  proved require @is_laid_out(), @is_in_use(at), @count_at(at) >= count_slot
  claim if succeeds {
    @is_laid_out() and @only_changed(old self, at) and @has_appended(old self, at, posting)
  }

  count = @buckets[at][count_slot]
  extra = count - spill_slot
  var start = @buckets[at][spill_slot]
  spec var roomy = self
  proof next_count(count)
  if count == count_slot {
    displaced = start
    start = @allocate(0)
    spec roomy = self
    @spilled[start][0] = displaced
  } else if extra >= chunk_size and extra.is_power_of_two() {
    chunks = Int(extra / chunk_size)
    outgrown = start
    start = @allocate(chunks.trailing_zeros() + 1)
    spec roomy = self
    @spilled.copy_items(outgrown, start, chunks)
    @free[chunks.trailing_zeros()].push(outgrown)
  }

  @spilled[start + extra / chunk_size][extra % chunk_size] = posting
  @buckets[at][spill_slot] = start
  @buckets[at][count_slot] = count.checked_add(1) else fail TooLarge {}
  @congestion = @congestion.checked_add(max(Int(count) - short_bucket, 0)) else fail TooLarge {}
  proof if count == count_slot or chunks_for(count + 1) > chunks_for(count) {
    moves_stretch(roomy, self, at)
  }

  proof same_postings(old self, roomy)
  proof writes_own_stretch(roomy, self, at)
}

// Returns the start of 2^order unused chunks.
fn Shard.allocate(edit self, order: Size) -> u32 {
  proved require @is_laid_out(), order < 32
  claim if succeeds {
    @is_laid_out() and @is_unused(result, 1 << order) and order < @free.size
  }

  claim if succeeds {
    identical(self, Shard { ..old self, spilled: @spilled, free: @free })
  }

  claim if succeeds { (old @spilled).is_prefix_of(@spilled) }

  @free.grow_to(order + 1, [])
  if @free[order].pop() is some(start) { return start }

  end = @spilled.size
  if end + (1 << order) > u32.max_value() { fail TooLarge {} }
  @spilled.grow_by(1 << order, [0; chunk_size])
  u32(end)
}

fn Filter.accepts(self, posting: Posting) -> Bool { (posting ^ @label) & @mask == 0 }

// Returns a bit for each of a bucket's own slots that has an accepted posting.
inline fn Filter.slots(self, bucket: Bucket) -> u16 {
  claim result < 1 << count_slot
  claim every k in 0..64 {
    has_bit(result, k) == (k < inside_of(bucket) and @accepts(bucket[k]))
  }

  inside = inside_of(bucket)
  masks.bitmask_x16(k => @accepts(bucket[k])) & u16((1 << inside) - 1)
}

// The same for a chunk, of which at most `count` slots are in use.
inline fn Filter.chunk_slots(self, chunk: Chunk, count: Size) -> u8 {
  claim every k in 0..chunk_size { has_bit(result, k) == (k < count and @accepts(chunk[k])) }

  var found: u32 = 0
  for k in 0..chunk_size {
    found |= if @accepts(chunk[k]) { u32(1) << k } else { 0 }
  }

  u8(found & ((u32(1) << min(count, chunk_size)) - 1))
}

// The number of postings that are in a bucket's own slots.
inline fn inside_of(bucket: Bucket) -> u32 {
  if bucket[count_slot] <= count_slot { bucket[count_slot] } else { spill_slot }
}

fn Shard.filter(self, key: Hash, depth: u32, depth_mask: u32) -> Filter {
  Filter { label: @label(key, depth), mask: (~deep_bit | depth_mask) & ~@position_mask() }
}

fn Shard.tag_mask(self) -> u32 { ~deep_bit & ~@position_mask() }

fn Shard.bucket_of(self, key: Hash) -> u32 { key & u32((1 << @bucket_bits) - 1) }

fn Shard.position_mask(self) -> u32 { u32((1 << @position_bits) - 1) }

fn Shard.label(self, key: Hash, depth: u32) -> u32 {
  tag = u32.wrap((u64(key) >> @bucket_bits) <<% @position_bits) & ~deep_bit
  (depth | tag) & ~@position_mask()
}

fn bucket_in(placement: Placement) -> Size { Int(placement >> 32) }

// The claims above are written in terms of these definitions.

pub spec fn Shard.is_valid(self) -> Bool {
  @buckets.size == 1 << @bucket_bits
    and @bucket_bits <= @position_bits + 1
    and @unsplit_start == 0
    and @unsplit_end == 0
    and @is_laid_out()
}

pub spec fn Shard.has_room_for(self, position: Position) -> Bool { position <= @position_mask() }

// Whether an entry is filed under this key, or one that the table can't tell from it.
pub spec fn Shard.has(self, key: Hash, is_deep: Bool, position: Position) -> Bool {
  opaque

  @has_room_for(position) and @holds(@bucket_of(key), @label(key, depth_of(is_deep)) | position)
}

// Whether any posting is of this entry.
pub spec fn Shard.has_position(self, position: Position) -> Bool {
  opaque

  any at in 0..@buckets.size {
    any posting: Posting {
      @holds(at, posting) and posting & @position_mask() == position
    }
  }
}

pub spec fn Shard.keeps_entries(self, before: Shard) -> Bool {
  every key: Hash {
    every is_deep: Bool {
      every position: Position {
        if before.has(key, is_deep, position) { @has(key, is_deep, position) }
      }
    }
  }
}

pub spec fn Shard.has_same_entries(self, before: Shard) -> Bool {
  @keeps_entries(before) and every position: Position {
    if @has_position(position) { before.has_position(position) }
  }
}

pub spec fn Shard.has_positions_below(self, end: Int) -> Bool {
  every position: Position { not @has_position(position) or position < end }
}

pub spec fn is_marked(position: Int, is_removed: [Bool]) -> Bool {
  0 <= position < is_removed.size and is_removed[position]
}

// Whether it has gained no positions, and lost nothing but postings of removed entries.
pub spec fn Shard.has_dropped(self, before: Shard, is_removed: [Bool]) -> Bool {
  (every position: Position { not @has_position(position) or before.has_position(position) })
    and every key: Hash {
      every is_deep: Bool {
        every position: Position {
          if before.has(key, is_deep, position) {
            @has(key, is_deep, position) or is_marked(position, is_removed)
          }
        }
      }
    }
}

pub spec fn depth_of(is_deep: Bool) -> u32 {
  if is_deep { deep_bit } else { 0 }
}

pub spec fn Shard.is_placement(self, placement: Placement) -> Bool {
  bucket_in(placement) < @buckets.size
}

pub spec fn Shard.position_in(self, placement: Placement) -> Position {
  u32.wrap(placement) & @position_mask()
}

pub spec fn Shard.places_position(self, placements: [Placement], position: Position) -> Bool {
  any placement in placements { @position_in(placement) == position }
}

// Whether it has what it had before, and the placements, and no other positions.
pub spec fn Shard.has_added(self, before: Shard, placements: [Placement]) -> Bool {
  @position_bits == before.position_bits
    and @keeps_entries(before)
    and (every position: Position {
      if @has_position(position) {
        before.has_position(position) or before.places_position(placements, position)
      }
    })
    and every key: Hash {
      every is_deep: Bool {
        every position: Position {
          if before.has_room_for(position)
              and placements.has(before.place(key, depth_of(is_deep), position)) {
            @has(key, is_deep, position)
          }
        }
      }
    }
}

pub spec fn Shard.is_pair(self, pair: Pair, placements: [Placement]) -> Bool {
  @places_position(placements, pair.new) and @has_position(pair.other) and pair.other != pair.new
}

pub spec fn are_paired(pairs: [Pair], a: Position, b: Position) -> Bool {
  a == b or pairs.has(Pair { new: a, other: b }) or pairs.has(Pair { new: b, other: a })
}

pub spec fn Shard.shares_key(self, a: Position, b: Position) -> Bool {
  opaque

  any key: Hash {
    (@has(key, false, a) or @has(key, true, a)) and (@has(key, false, b) or @has(key, true, b))
  }
}

// Whether each new entry is paired with all that it shares a key with.
pub spec fn Shard.has_paired(self, before: Shard, pairs: [Pair]) -> Bool {
  every a: Position {
    every b: Position {
      if @shares_key(a, b) and not before.has_position(a) { are_paired(pairs, a, b) }
    }
  }
}

// Whether `positions` is `before` and then some of this table's entries.
pub spec fn Shard.lists_more(self, positions: [Position], before: [Position]) -> Bool {
  before.is_prefix_of(positions)
    and every at in before.size..positions.size { @has_position(positions[at]) }
}

pub spec fn Shard.is_spill(self, spill: Spill) -> Bool {
  opaque

  spill.count <= chunk_size * (@spilled.size - spill.start)
    and every k in 0..Int(spill.count) { @has_position(@spilled_at(spill, k) & @position_mask()) }
}

// Whether `search_spill` would list this entry.
pub spec fn Shard.spill_has(self, spill: Spill, position: Position) -> Bool {
  opaque

  any k in 0..Int(spill.count) {
    spill.filter.accepts(@spilled_at(spill, k))
      and @spilled_at(spill, k) & @position_mask() == position
  }
}
