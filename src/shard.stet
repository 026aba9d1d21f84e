// A hash table from keys to entries' ids, whose buckets are each one cache line. A key may have
// many ids, and a search may meet some that were filed under other keys.
//
// A posting is a single u32, which holds an entry's id and as much of the key as there is room for.
// From its highest bit down, it has:
//
//     the deep bit | the tag, which is the key's next bits after the bucket's number | the id
//
// When the table doubles, each tag's lowest bit picks the posting's new bucket, and then becomes
// part of the id. So nothing is hashed again, and there's room for twice as many entries.

part proofs/chunks, proofs/growth

import masks

// An entry's position in the dictionary.
pub type EntryId = u32

pub type Hash = u32

type Posting = u32

// Set in the postings of remainders that have as many deletions as the dictionary allows.
pub const deep_bit: u32 = 1 << 31

// The last slot is the number of postings. If they don't all fit in the others, the slot before it
// says where in `spilled` the rest of them start.
type Bucket = [u32; 16]

const count_slot = 15
const spill_slot = 14

// The buckets are doubled when they hold more postings than this on average.
const max_load = 12

const chunk_size = 8
type Chunk = [Posting; chunk_size]

type Bits = Int where 0 <= it <= 32

pub type Shard {
  buckets: List<Bucket> = [[0; 16], [0; 16]],
  bucket_bits: Bits = 1,
  id_bits: Bits = 0,

  // A bucket's extra postings are in consecutive chunks, whose number is a power of two.
  spilled: List<Chunk> = [],

  // free[k] has the starts of unused stretches of 2^k chunks.
  free: List<List<u32>> = [],

  // While the table is being doubled, these buckets still point into the old chunks.
  unsplit_start: ProofOnly<Size> = proof_only(0),
  unsplit_end: ProofOnly<Size> = proof_only(0),
}

pub fn Shard.new() -> Shard {
  claim result.is_valid() and every id: EntryId { not result.has_id(id) }

  Shard {}
}

// Selects the postings whose bits under `mask` are those of `label`.
pub data Filter { label: u32, mask: u32 }

// The chunks of a bucket that a search has still to read.
pub data Spill { start: u32, count: u32, filter: Filter }

pub fn Shard.prefetch(self, key: Hash) { @buckets.prefetch(@bucket_of(key)) }

// A bucket's number in the high half, and a posting for it in the low half. It's only good until
// the next `reserve`.
pub type Placement = u64

// `depth` is `deep_bit` or 0, and `reserve` has made room for the id.
pub fn Shard.place(self, key: Hash, depth: u32, id: EntryId) -> Placement {
  (u64(@bucket_of(key)) << 32) | @label(key, depth) | id
}

pub inline fn Shard.add(edit self, placement: Placement) {
  @put(bucket_in(placement), u32.wrap(placement))
}

// How many buckets are being loaded while one is used. Waiting for memory is most of the work.
pub const lookahead = 48

// Adds the placements, which it uses as scratch space. If `is_meeting`, it calls `meet` with each
// one's entry and every entry that `search_all` would have met just before it was added.
pub inline fn Shard.add_all(
  edit self,
  edit placements: [Placement],
  is_meeting: Bool,
  meet: fn(EntryId, EntryId),
) {
  tag_mask = ~deep_bit & ~@id_mask()
  left = if is_meeting {
    add_easy(edit @buckets, edit placements, (bucket, posting) => {
      masks.bitmask_x16(k => (bucket[k] ^ posting) & tag_mask == 0) == 0
    })
  } else {
    add_easy(edit @buckets, edit placements, (_, _) => true)
  }

  for placement in placements[..left] {
    bucket = @buckets[bucket_in(placement)]
    last = bucket[spill_slot] + (Int(bucket[count_slot]) - spill_slot) / chunk_size
    @spilled.prefetch(last * Int(bucket[count_slot] > count_slot))
  }

  id_mask = @id_mask()
  for placement in placements[..left] {
    if is_meeting {
      posting = u32.wrap(placement)
      @visit(
        bucket_in(placement),
        Filter { label: posting, mask: tag_mask },
        other => meet(posting & id_mask, other),
      )
    }

    @add(placement)
  }
}

// Adds each placement whose bucket has room and passes the test, with no branches. It moves the
// others to the front, and returns how many there are.
inline fn add_easy(
  edit buckets: [Bucket],
  edit placements: [Placement],
  is_easy: fn(Bucket, Posting) -> Bool,
) -> Size {
  for placement in placements.first_items(lookahead) { buckets.prefetch(bucket_in(placement)) }
  var left: Size = 0
  for at in 0..placements.size {
    if at + lookahead < placements.size { buckets.prefetch(bucket_in(placements[at + lookahead])) }
    placement = placements[at]
    edit bucket = buckets[bucket_in(placement)]
    count = bucket[count_slot]
    is_added = (count < count_slot) & is_easy(bucket, u32.wrap(placement))

    // This slot is either unused or about to be written again.
    bucket[min(count, count_slot)] = u32.wrap(placement)
    bucket[count_slot] = count + u32(is_added)
    placements[left] = placement
    left += Int(not is_added)
  }

  left
}

// Adds to `ids` each entry in the key's bucket that may have been filed under that key, and with
// this depth if `depth_mask` is `deep_bit`. If there are more to read, it starts to load them, and
// returns what `search_spill` needs.
pub inline fn Shard.search(
  self,
  key: Hash,
  depth: u32,
  depth_mask: u32,
  edit ids: List<EntryId>,
) -> Spill? {
  bucket = @buckets[@bucket_of(key)]
  id_mask = @id_mask()
  filter = @filter(key, depth, depth_mask)
  found = filter.slots(bucket)
  push_chosen(bucket[..8], u8.wrap(found), id_mask, edit ids)
  push_chosen(bucket[8..], u8(found >> 8), id_mask, edit ids)

  count = bucket[count_slot]
  if count <= count_slot { return none }
  spill = Spill { start: bucket[spill_slot], count: count - spill_slot, filter }
  for at in 0..min(Int(spill.count).ceil_div(chunk_size), 32) by 2 {
    @spilled.prefetch(spill.start + at)
  }

  spill
}

// Calls `meet` with each entry that may have been filed under the key, at any depth.
pub inline fn Shard.search_all(self, key: Hash, meet: fn(EntryId)) {
  @visit(@bucket_of(key), @filter(key, 0, 0), meet)
}

inline fn Shard.visit(self, at: Size, filter: Filter, meet: fn(EntryId)) {
  bucket = @buckets[at]
  id_mask = @id_mask()
  var found = u64(filter.slots(bucket))
  while found != 0 {
    meet(bucket[masks.first_set_bit(found)] & id_mask)
    found = masks.clear_first_set_bit(found)
  }

  if bucket[count_slot] <= count_slot { return }
  for extra in 0..Int(bucket[count_slot] - spill_slot) {
    posting = @spilled[bucket[spill_slot] + extra / chunk_size][extra % chunk_size]
    if filter.accepts(posting) { meet(posting & id_mask) }
  }
}

pub inline fn Shard.search_spill(self, spill: Spill, edit ids: List<EntryId>) {
  id_mask = @id_mask()
  for at, chunk in @spilled[spill.start..][..Int(spill.count).ceil_div(chunk_size)] {
    var found: u32 = 0
    for k in 0..chunk_size {
      found |= if spill.filter.accepts(chunk[k]) { u32(1) << k } else { 0 }
    }

    found &= (u32(1) << min(spill.count - at * chunk_size, chunk_size)) - 1
    push_chosen(chunk, u8(found), id_mask, edit ids)
  }
}

// For each choice among 8 items, the positions of the chosen ones.
const chosen_positions: List<[u8; 8]> = List.filled_by(256, choice => positions_of(u8(choice)))

fn positions_of(choice: u8) -> [u8; 8] {
  var positions = [u8(0); 8], count = 0
  for k in 0..8 {
    positions[count] = u8(k)
    count += (choice >> k) & 1
  }

  positions
}

// Adds the ids of the chosen postings, with no branch on which they are.
inline fn push_chosen(postings: [Posting], choice: u8, id_mask: u32, edit ids: List<EntryId>) {
  require postings.size == 8

  size = ids.size + choice.count_ones()
  ids.extend(choose(postings, choice, id_mask))
  ids.truncate(size)
}

// Returns the chosen postings and then some others, each with only the bits of `mask`.
inline fn choose(postings: [Posting], choice: u8, mask: u32) -> [u32; 8] {
  require postings.size == 8
  claim choice.count_ones() <= 8
    and is_choice(result[..choice.count_ones()], postings, choice, mask)

  proof positions_are_right(choice)
  positions = chosen_positions[choice]
  var all = [Posting(0); 8], chosen = [u32(0); 8]
  for k in 0..8 { all[k] = postings[k] }
  for k in 0..8 { chosen[k] = all[positions[k] & 7] & mask }
  chosen
}

// Makes room for this many postings in all, and for ids up to this one.
pub inline fn Shard.reserve(edit self, posting_count: Size, id: EntryId) {
  proved require @is_valid()
  claim @is_valid() and @has_same_entries(old self) and @has_room_for(id)

  while posting_count > max_load * @buckets.size and @can_double() {
    invariant @is_valid() and @has_same_entries(old self)
    decreases 32 - @id_bits

    @double()
  }

  while id > @id_mask() {
    invariant @is_valid() and @has_same_entries(old self)
    decreases 32 - @id_bits

    @widen_ids()
  }
}

// Whether the tags have a bit left to pick a new bucket by.
fn Shard.can_double(self) -> Bool { @id_bits < 31 }

// Splits each bucket in two, in place, so that there's never a second copy of them.
simd fn Shard.double(edit self) {
  require @can_double()
  proved require @is_valid()
  claim @is_valid() and @has_same_entries(old self) and @id_bits == old @id_bits + 1

  half = @buckets.size
  bit = u32(1) << @id_bits
  spilled = @spilled.take()
  @free.clear()
  @unsplit_end = proof_only(half)
  @buckets.reserve_exact(half)
  prove @is_laid_out() by { unfold @is_laid_out() }
  for at in 0..half {
    invariant @is_laid_out() and @buckets.size == half + at
    invariant @unsplit_start == at and @unsplit_end == half
    invariant @bucket_bits == old @bucket_bits and @id_bits == old @id_bits
    invariant every b in at..half { @buckets[b] == (old @buckets)[b] }
    invariant every b in 0..at { @has_split(old self, b, bit) }

    spec before = self
    @split(at, half, bit, spilled)
    proof splits_one_more(old self, before, self, at, bit)
  }

  spec before = self
  (@unsplit_start, @unsplit_end) = (proof_only(0), proof_only(0))
  @bucket_bits += 1
  @id_bits += 1
  proof same_buckets(before, self)
  proof doubling_keeps_entries(old self, self, bit)
}

// Moves a bucket's postings that have this bit to a new bucket, and clears the bit.
inline fn Shard.split(edit self, at: Size, half: Size, bit: u32, spilled: [Chunk]) {
  spec from = (old @buckets)[at]
  proved require @is_laid_out(), at < half, @buckets.size == half + at
  proved require @unsplit_start == at, @unsplit_end == half
  claim @is_laid_out() and @is_splitting(old self, at)
  claim every b in 0..old @buckets.size {
    every p: Posting { b == at or @holds(b, p) == (old self).holds(b, p) }
  }

  claim @has_halves(at, half + at, from, spilled, Int(from[count_slot]), bit)

  bucket = copy @buckets[at]
  count = bucket[count_slot]
  @buckets.push([0; 16])
  @unsplit_start = proof_only(at + 1)
  if count <= count_slot {
    in_use = u16((1 << count) - 1)
    moving = masks.bitmask_x16(k => bucket[k] & bit != 0)
    proof choices_split(count, moving)
    fill(edit @buckets[at], bucket, in_use & ~moving, ~bit)
    fill(edit @buckets[half + at], bucket, in_use & moving, ~bit)
    proof starts_split(old self, self, at)
    proof holds_inside(self, at)
    proof holds_inside(self, half + at)
    return
  }

  @buckets[at][count_slot] = 0
  proof starts_split(old self, self, at)
  proof holds_inside(self, at)
  proof holds_inside(self, half + at)
  for k in 0..Int(count) {
    invariant @is_laid_out() and @is_splitting(old self, at)
    invariant every b in 0..old @buckets.size {
      every p: Posting { b == at or @holds(b, p) == (old self).holds(b, p) }
    }

    invariant @has_halves(at, half + at, bucket, spilled, k, bit)

    extra = k - spill_slot
    posting = if extra < 0 {
      bucket[k]
    } else {
      spilled[bucket[spill_slot] + extra / chunk_size][extra % chunk_size]
    }

    prove posting == posting_in(bucket, spilled, k)
    @put(at + half * Int(posting & bit != 0), posting & ~bit)
  }
}

// Gives the ids another bit, which each tag loses from its high end.
fn Shard.widen_ids(edit self) {
  proved require @is_valid(), @id_bits < 32
  claim @is_valid() and @has_same_entries(old self) and @id_bits == old @id_bits + 1

  id_mask = @id_mask()
  @id_bits += 1
  label_mask = ~@id_mask()
  for edit bucket in @buckets { widen_bucket(edit bucket, id_mask, label_mask) }

  for edit chunk in @spilled { widen_all(edit chunk, id_mask, label_mask) }

  proof widening_keeps_entries(old self, self)
}

inline fn widen_bucket(edit bucket: Bucket, id_mask: u32, label_mask: u32) {
  claim is_widened(bucket, old bucket, id_mask, label_mask)

  inside = if bucket[count_slot] <= count_slot { count_slot } else { spill_slot }
  widen_all(edit bucket[..inside], id_mask, label_mask)
}

inline fn widen_all(edit postings: [Posting], id_mask: u32, label_mask: u32) {
  claim every k in 0..postings.size { postings[k] == widen((old postings)[k], id_mask, label_mask) }

  for edit posting in postings { posting = widen(posting, id_mask, label_mask) }
}

fn widen(posting: Posting, id_mask: u32, label_mask: u32) -> Posting {
  label = (posting & deep_bit) | ((posting <<% 1) & ~deep_bit)
  (label & label_mask) | (posting & id_mask)
}

// Gives a bucket just the chosen postings of another, each with only the bits of `mask`.
inline fn fill(edit bucket: Bucket, from: Bucket, choice: u16, mask: u32) {
  proved require choice < 1 << count_slot
  claim bucket[count_slot] <= count_slot
  claim is_choice(bucket[..bucket[count_slot]], from, choice, mask)

  first = u8.wrap(choice)
  proof halves_of_choice(choice)
  bucket[..8].copy_from(choose(from[..8], first, mask))
  bucket[first.count_ones()..][..8].copy_from(choose(from[8..], u8(choice >> 8), mask))
  bucket[count_slot] = u32(choice.count_ones())
  prove bucket[..first.count_ones()] == choose(from[..8], first, mask)[..first.count_ones()]
  prove bucket[first.count_ones()..bucket[count_slot]]
    == choose(from[8..], u8(choice >> 8), mask)[..u8(choice >> 8).count_ones()]
  proof joins_choices(
    bucket[..bucket[count_slot]],
    bucket[..first.count_ones()],
    bucket[first.count_ones()..bucket[count_slot]],
    from,
    choice,
    mask,
  )
}

inline fn Shard.put(edit self, at: Size, posting: Posting) {
  proved require @is_laid_out(), @is_in_use(at)
  claim @is_laid_out() and @only_changed(old self, at)
  claim every b in 0..@buckets.size {
    every p: Posting {
      @holds(b, p) == ((old self).holds(b, p) or (b == at and p == posting))
    }
  }

  edit bucket = @buckets[at]
  count = bucket[count_slot]
  if count < count_slot {
    bucket[count] = posting
    bucket[count_slot] = count + 1
    proof keeps_layout(old self, self)
  } else {
    @spill(at, posting)
  }

  proof holds_one_more(old self, self, at, posting)
}

fn Shard.spill(edit self, at: Size, posting: Posting) {
  proved require @is_laid_out(), @is_in_use(at), @count_at(at) >= count_slot
  claim @is_laid_out() and @only_changed(old self, at) and @has_appended(old self, at, posting)

  count = @buckets[at][count_slot]
  extra = count - spill_slot
  var start = @buckets[at][spill_slot]
  spec var roomy = self
  proof next_count(count)
  if count == count_slot {
    displaced = start
    start = @allocate(0)
    spec roomy = self
    @spilled[start][0] = displaced
  } else if extra >= chunk_size and extra.is_power_of_two() {
    chunks = Int(extra / chunk_size)
    outgrown = start
    start = @allocate(chunks.trailing_zeros() + 1)
    spec roomy = self
    @spilled.copy_items(outgrown, start, chunks)
    @free[chunks.trailing_zeros()].push(outgrown)
  }

  @spilled[start + extra / chunk_size][extra % chunk_size] = posting
  @buckets[at][spill_slot] = start
  @buckets[at][count_slot] = count + 1
  proof if count == count_slot or chunks_for(count + 1) > chunks_for(count) {
    moves_stretch(roomy, self, at)
  } else {
    keeps_layout(roomy, self)
  }

  proof same_postings(old self, roomy)
  proof writes_own_stretch(roomy, self, at)
  prove every k in 0..Int(count) { @posting_at(at, k) == roomy.posting_at(at, k) } by {
    unfold roomy.is_laid_out()
  }
}

// Returns the start of 2^order unused chunks.
fn Shard.allocate(edit self, order: Size) -> u32 {
  proved require @is_laid_out(), order < 32
  claim @is_laid_out() and @is_unused(result, 1 << order) and order < @free.size
  claim identical(self, Shard { ..old self, spilled: @spilled, free: @free })
  claim (old @spilled).is_prefix_of(@spilled)

  @free.grow_to(order + 1, [])
  if @free[order].pop() is some(start) {
    proof takes_free_stretch(old self, self, order, start)
    return start
  }

  end = @spilled.size
  if end + (1 << order) > u32.max_value() { panic("the index is too large") }
  @spilled.grow_by(1 << order, [0; chunk_size])
  proof adds_stretch(old self, self)
  u32(end)
}

fn Filter.accepts(self, posting: Posting) -> Bool { (posting ^ @label) & @mask == 0 }

// Returns a bit for each of a bucket's own slots that has an accepted posting.
inline fn Filter.slots(self, bucket: Bucket) -> u16 {
  inside = if bucket[count_slot] <= count_slot { bucket[count_slot] } else { spill_slot }
  masks.bitmask_x16(k => @accepts(bucket[k])) & u16((1 << inside) - 1)
}

fn Shard.filter(self, key: Hash, depth: u32, depth_mask: u32) -> Filter {
  Filter { label: @label(key, depth), mask: (~deep_bit | depth_mask) & ~@id_mask() }
}

fn Shard.bucket_of(self, key: Hash) -> u32 { key & u32((1 << @bucket_bits) - 1) }

fn Shard.id_mask(self) -> u32 { u32((1 << @id_bits) - 1) }

fn Shard.label(self, key: Hash, depth: u32) -> u32 {
  tag = u32.wrap((u64(key) >> @bucket_bits) <<% @id_bits) & ~deep_bit
  (depth | tag) & ~@id_mask()
}

fn bucket_in(placement: Placement) -> Size { Int(placement >> 32) }

// The claims above are written in terms of these definitions.

pub spec fn Shard.is_valid(self) -> Bool {
  @buckets.size == 1 << @bucket_bits
    and @bucket_bits <= @id_bits + 1
    and @unsplit_start == 0
    and @unsplit_end == 0
    and @is_laid_out()
}

pub spec fn Shard.has_room_for(self, id: EntryId) -> Bool { id <= @id_mask() }

// Whether an entry is filed under this key, or one that the table can't tell from it.
pub spec fn Shard.has(self, key: Hash, is_deep: Bool, id: EntryId) -> Bool {
  opaque

  @has_room_for(id) and @holds(@bucket_of(key), @label(key, depth_of(is_deep)) | id)
}

// Whether any posting is of this entry.
pub spec fn Shard.has_id(self, id: EntryId) -> Bool {
  opaque

  any at in 0..@buckets.size {
    any posting: Posting { @holds(at, posting) and posting & @id_mask() == id }
  }
}

pub spec fn Shard.keeps_entries(self, before: Shard) -> Bool {
  every key: Hash {
    every is_deep: Bool {
      every id: EntryId {
        if before.has(key, is_deep, id) { @has(key, is_deep, id) }
      }
    }
  }
}

pub spec fn Shard.has_same_entries(self, before: Shard) -> Bool {
  @keeps_entries(before) and every id: EntryId {
    if @has_id(id) { before.has_id(id) }
  }
}

pub spec fn depth_of(is_deep: Bool) -> u32 {
  if is_deep { deep_bit } else { 0 }
}
