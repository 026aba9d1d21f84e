// Stores each entry's codes and frequency, and finds an entry by its codes.
//
// A removed entry keeps its record and its position, and is only marked. The others are *present*.

part proofs/entries

import masks
import splitmix
import ./distance
import ./limits
import ./packed { Packed, Pattern, Window }
import ./remainders { Code }
import ./shard { Hash, Position, Shard }

// This has to be declared there. A program that saves a dictionary as bytes records which module
// the type is from, and wouldn't build if it moved.
import ../didyoumean { Frequency }

// An entry that can't be packed has its codes in `unpacked_codes`. Then `bytes` has a 0, their
// start in seven bytes, and their number. No packed sequence looks like that, since only the empty
// one begins with a 0.
type Record { bytes: Packed, frequency: Frequency }

// About how much an entry takes, apart from its unpacked codes and its remainders.
const entry_bytes = 40
const code_bytes = 4

pub type Entries {
  records: List<Record> = [],
  unpacked_codes: List<Code> = [],

  pub readonly is_removed: List<Bool> = [],
  pub readonly removed_count: Size = 0,

  // How many of `unpacked_codes` are of removed entries.
  removed_codes: Size = 0,

  // Each present entry is filed under the hash of its codes.
  table: Shard = Shard.new(),

  // Each entry's codes, for proofs.
  pub readonly sequences: ProofOnly<List<List<Code>>> = proof_only([]),
}
  claim @sequences.size == @records.size and @records.size <= Position.max_value() + 1
  claim every at in 0..@records.size {
    is_stored(@records[at].bytes, @unpacked_codes, @sequences[at])
  }
  claim @is_removed.size == @records.size and @removed_count == @is_removed.count(each => each)
  claim are_distinct(@sequences, @is_removed)
  claim @table.is_valid() and @table.has_positions_below(@records.size)
  claim every at in 0..@records.size {
    @is_removed[at] or @table.has(hash_of(@records[at].bytes, @sequences[at]), false, Position(at))
  }

// A sequence in each of the forms that it's searched for by.
pub type Query { pub readonly codes: List<Code>, window: Window, bytes: Packed?, hash: Hash }
  claim packed.are_codes(@codes) and @window.shows(@codes)
  claim if @bytes is some(short) {
    packed.holds(short, @codes) and @hash == hash_packed(short)
  } else {
    not packed.fits(@codes) and @hash == unpacked_hash_of(@codes)
  }

pub fn Entries.new() -> Entries {
  claim result.position_count() == 0

  Entries {}
}

// A removed entry has a position too, so this can be more than `present_count`.
pub fn Entries.position_count(self) -> Size { @records.size }

pub fn Entries.present_count(self) -> Size { @records.size - @removed_count }

pub fn Entries.present_bytes(self) -> Int {
  entry_bytes * @present_count() + code_bytes * (@unpacked_codes.size - @removed_codes)
}

pub fn Entries.removed_bytes(self) -> Int {
  entry_bytes * @removed_count + code_bytes * @removed_codes
}

// While nothing is removed, this doesn't have to wait for memory.
pub fn Entries.is_present(self, position: Int) -> Bool {
  claim result == (0 <= position < @position_count() and not @is_removed[position])

  0 <= position < @position_count() and (@removed_count == 0 or not @is_removed[position])
}

// Returns the present entries, in order.
pub fn Entries.present(self) -> List<Position> {
  claim result.size == @present_count() and @are_the_present(result)

  var positions = List<Position>()
  for position in 0..@position_count() {
    invariant positions.size == position - @is_removed[..position].count(each => each)
    invariant every each in positions { each < position and not @is_removed[each] }
    invariant every earlier in 0..position { @is_removed[earlier] or is_among(earlier, positions) }

    if @is_present(position) { positions.push(Position(position)) }
  }

  positions
}

pub fn Entries.frequency(self, position: Int) -> Frequency {
  proved require 0 <= position < @position_count()

  @records[position].frequency
}

pub fn Entries.set_frequency(edit self, position: Position, frequency: Frequency) {
  proved require position < @position_count()
  claim @sequences == old @sequences and @is_removed == old @is_removed
  claim @frequency(position) == frequency
  claim every other in 0..@position_count() {
    other == position or @frequency(other) == (old self).frequency(other)
  }

  @records[position].frequency = frequency
}

pub fn Entries.prefetch(self, position: Position) { @records.prefetch(position) }

// These bytes are the entry's codes, unless it's unpacked.
pub inline fn Entries.bytes(self, position: Int) -> read Packed {
  (@records.get(position) else panic("a position is always of an entry")).bytes
}

// Whether an entry couldn't be packed, because it's too long or has too large a code.
pub fn Entries.is_unpacked(self, position: Int) -> Bool {
  proved require 0 <= position < @position_count()

  is_unpacked(@records[position].bytes)
}

// Returns what `f` makes of each of an entry's codes. It may call `f` on the first code again.
pub inline fn Entries.map_codes<T>(self, position: Int, f: fn(Code) -> T) -> List<T> {
  proved require 0 <= position < @position_count()
  claim result.size == @sequences[position].size
  claim every at in 0..result.size { identical(result[at], f(@sequences[position][at])) }

  bytes = @bytes(position)
  proof reads_stored(bytes, @unpacked_codes, @sequences[position])
  if bytes[0] == 0 { return @unpacked(bytes).map(f) }

  // A loop whose size the processor can't predict costs more than making too many and dropping
  // some.
  var padded = [u8(0); packed.capacity]
  for k in 0..packed.capacity {
    padded[k] = if bytes[k] == 0 { bytes[0] } else { bytes[k] }
  }

  in_use = masks.bitmask_x16(k => bytes[k] != 0)
  size = in_use.count_ones()
  proof counts_low_bits(in_use, @sequences[position].size)
  var all = if size <= 8 {
    List.filled_by(8, k => f(padded[k]))
  } else {
    List.filled_by(packed.capacity, k => f(padded[k]))
  }

  all.truncate(size)
  all
}

pub fn Entries.codes(self, position: Int) -> List<Code> {
  proved require 0 <= position < @position_count()
  claim result == @sequences[position] and packed.are_codes(result)

  @map_codes(position, code => code)
}

// This also starts to load what `find` will read first.
pub simd fn Entries.query(self, take codes: List<Code>) -> Query {
  proved require packed.are_codes(codes)
  claim result.codes == old codes

  window = Window.new(codes)
  bytes = window.packed()
  hash = if bytes is some(short) { hash_packed(short) } else { hash_unpacked(codes) }
  @table.prefetch(hash)
  Query { codes, window, bytes, hash }
}

// How many candidates are being loaded while one is measured.
const lookahead = 32

// An entry that's within a lookup's limit.
pub data Hit { position: Position, distance: u32 }

// Adds to `hits` each of the candidates that's within the limit of the query. It may leave out
// those that are removed.
pub simd fn Entries.measure(
  self,
  query: Query,
  candidates: [Position],
  limit: Int,
  edit hits: List<Hit>,
) {
  proved require limit >= 0, every position in candidates { position < @position_count() }
  claim @adds_hits(hits, old hits, query.codes, limit)
  claim every position in candidates { @is_covered(position, hits, query.codes, limit) }
  claim every at in old hits.size..hits.size { candidates.has(hits[at].position) }

  pattern = Pattern.new(query.window)
  var rows = List<Int>()
  for position in candidates.first_items(lookahead) { @prefetch(position) }
  for start in 0..candidates.size by packed.lanes {
    invariant every at in 0..min(start, candidates.size) {
      @is_covered(candidates[at], hits, query.codes, limit)
    }

    rest = candidates[start..]
    positions = rest.first_items(packed.lanes)
    edits = pattern.distances(positions.size, lane => {
      @prefetch(rest[min(lane + lookahead, rest.size - 1)])
      @bytes(positions[lane])
    })

    prove every lane in 0..positions.size {
      @is_estimate(edits[lane], query.codes, positions[lane])
    } by {
      lane_is_estimate(self, pattern, query.codes, positions[lane])
    }

    @collect(query.codes, positions, edits, limit, edit rows, edit hits)
    prove every at in start..start + positions.size { candidates[at] == positions[at - start] }
  }
}

// Adds to `hits` each of a few entries that's within the limit, given what their lanes said.
inline fn Entries.collect(
  self,
  query: [Code],
  positions: [Position],
  edits: packed.Row,
  limit: Int,
  edit rows: List<Int>,
  edit hits: List<Hit>,
) {
  proved require limit >= 0, positions.size <= packed.lanes
  proved require every lane in 0..positions.size {
    @is_estimate(edits[lane], query, positions[lane])
  }

  claim @adds_hits(hits, old hits, query, limit)
  claim every lane in 0..positions.size { @is_covered(positions[lane], hits, query, limit) }
  claim every at in old hits.size..hits.size { positions.has(hits[at].position) }

  most = u32(min(limit, packed.max_edits))
  undecided = if limit > most { packed.far } else { packed.not_packed }
  var near = packed.lanes_where(positions.size, lane => edits[lane] <= most)
  var slow = packed.lanes_where(positions.size, lane => edits[lane] >= undecided)
  while slow != 0 {
    invariant @adds_hits(hits, old hits, query, limit)
    invariant every at in old hits.size..hits.size { positions.has(hits[at].position) }
    invariant every lane in 0..64 { not has_bit(slow, lane) or lane < positions.size }
    invariant every lane in 0..positions.size {
      edits[lane] < undecided
        or has_bit(slow, lane)
        or @is_covered(positions[lane], hits, query, limit)
    }

    position = positions[masks.first_set_bit(slow)]
    if @is_present(position) and @measure_slowly(query, position, limit, edit rows) is some(found) {
      hits.push(Hit { position, distance: u32.of(found) else limits.too_many_edits() })
    }

    slow = masks.clear_first_set_bit(slow)
  }

  while near != 0 {
    invariant @adds_hits(hits, old hits, query, limit)
    invariant every at in old hits.size..hits.size { positions.has(hits[at].position) }
    invariant every lane in 0..64 {
      not has_bit(near, lane) or (lane < positions.size and edits[lane] <= most)
    }

    invariant every lane in 0..positions.size {
      has_bit(near, lane) or @is_covered(positions[lane], hits, query, limit)
    }

    lane = masks.first_set_bit(near)
    hits.push(Hit { position: positions[lane], distance: edits[lane] })
    near = masks.clear_first_set_bit(near)
  }
}

// Returns an entry's distance from the query, or none if it's over the limit. A near entry is read
// to its end, so even a few removed ones could take most of a lookup's time.
fn Entries.measure_slowly(
  self,
  query: [Code],
  position: Position,
  limit: Int,
  edit rows: List<Int>,
) -> Size? {
  spec edits = distance.between(query, @sequences[position])
  proved require @is_present(position)
  claim if result is some(found) { found == edits <= limit } else { edits > limit }

  bytes = @records[position].bytes
  proof reads_stored(bytes, @unpacked_codes, @sequences[position])
  if is_unpacked(bytes) {
    return distance.within(query, @unpacked(bytes), limit, edit rows)
  }

  var codes = [Code(0); packed.capacity]
  for at, byte in bytes { codes[at] = byte }
  distance.within(query, codes[..packed.size_of(bytes)], limit, edit rows)
}

// The same, with another entry for the query. An unpacked one isn't copied, since that would take
// far longer than finding that the two are far apart.
pub fn Entries.measure_pair(
  self,
  from: Position,
  position: Position,
  limit: Int,
  edit rows: List<Int>,
) -> Size? {
  spec edits = distance.between(@sequences[from], @sequences[position])
  proved require from < @position_count(), @is_present(position)
  claim if result is some(found) { found == edits <= limit } else { edits > limit }

  bytes = @records[from].bytes
  proof reads_stored(bytes, @unpacked_codes, @sequences[from])
  if is_unpacked(bytes) {
    return @measure_slowly(@unpacked(bytes), position, limit, edit rows)
  }

  @measure_slowly(@codes(from), position, limit, edit rows)
}

pub fn Entries.position_of(self, query: Query) -> Position? {
  claim @is_position_of(result, query.codes)

  @find(query, _ => {})
}

// The same, and `prefetch` is given each entry that's about to be compared.
pub simd fn Entries.find(self, query: Query, prefetch: fn(Position)) -> Position? {
  claim @is_position_of(result, query.codes)

  prove every position in 0..@position_count() {
    if not @is_removed[position] and @sequences[position] == query.codes {
      @table.has(query.hash, false, Position(position))
    }
  } by {
    compares_truly(@records[position].bytes, @unpacked_codes, @sequences[position], query)
  }

  @table.find(query.hash, prefetch, position => @is_same(position, query))
}

inline fn Entries.is_same(self, position: Position, query: Query) -> Bool {
  claim result == (@is_present(position) and @sequences[position] == query.codes)

  if not @is_present(position) { return false }
  stored = @bytes(position)
  proof reads_stored(stored, @unpacked_codes, @sequences[position])
  if query.bytes is some(bytes) {
    stored == bytes
  } else {
    is_unpacked(stored) and @unpacked(stored) == query.codes
  }
}

// Stores a sequence that isn't an entry yet.
pub fn Entries.add(edit self, sequence: Query, frequency: Frequency) -> Position {
  proved require @is_position_of(none, sequence.codes)
  claim result == old @position_count() and @sequences == old @sequences + [sequence.codes]
  claim @is_removed == old @is_removed + [false]
  claim @frequency(result) == frequency
  claim every position in 0..old @position_count() {
    @frequency(position) == (old self).frequency(position)
  }

  position = Position.of(@records.size) else limits.too_large()
  bytes = sequence.bytes else store_unpacked(sequence.codes, edit @unpacked_codes)
  prove is_stored(bytes, @unpacked_codes, sequence.codes)

  prove every other in 0..@records.size {
    is_stored(@records[other].bytes, @unpacked_codes, @sequences[other])
  }

  @records.push(Record { bytes, frequency })
  @is_removed.push(false)
  @sequences = proof_only(@sequences + [sequence.codes])
  @table.reserve(@records.size, position) catch _ { limits.too_large() }
  @table.add(@table.place(sequence.hash, 0, position)) catch _ { limits.too_large() }
  prove @table.has(sequence.hash, false, position)
    and sequence.hash == hash_of(bytes, sequence.codes)
  position
}

// Removes the entry that has this sequence, if there is one.
pub simd fn Entries.remove(edit self, sequence: Query) -> Position? {
  claim (old self).is_position_of(result, sequence.codes) and @sequences == old @sequences
  claim every position in 0..@position_count() {
    @frequency(position) == (old self).frequency(position)
  }

  claim if result is some(position) {
    marks_one(@is_removed, old @is_removed, position) and @removed_count == old @removed_count + 1
  } else {
    identical(self, old self)
  }

  position = try @position_of(sequence)
  if @is_unpacked(position) {
    @removed_codes = Size.of(@removed_codes + sequence.codes.size) else limits.too_large()
  }

  @is_removed[position] = true
  @removed_count += 1
  @table.remove(sequence.hash, position, @is_removed) catch _ { limits.too_large() }
  position
}

fn store_unpacked(codes: [Code], edit unpacked_codes: List<Code>) -> Packed {
  claim unpacked_codes == old unpacked_codes + codes
  claim result[0] == 0 and result.load_le64(0) >> 8 == old unpacked_codes.size
  claim result.load_le64(8) == codes.size

  var bytes = [u8(0); packed.capacity]
  bytes.store_le64(0, u64(unpacked_codes.size) << 8)
  bytes.store_le64(8, u64(codes.size))
  unpacked_codes.extend(codes)
  bytes
}

fn is_unpacked(bytes: Packed) -> Bool { bytes[0] == 0 and bytes.load_le64(8) != 0 }

fn Entries.unpacked(self, bytes: Packed) -> [Code] {
  proved require (bytes.load_le64(0) >> 8) + bytes.load_le64(8) <= @unpacked_codes.size

  @unpacked_codes[Int(bytes.load_le64(0) >> 8)..][..Int(bytes.load_le64(8))]
}

// Each constant has a byte that no packed sequence has, so neither factor is ever 0.
fn hash_packed(bytes: Packed) -> Hash {
  low = bytes.load_le64(0) ^ 0xa076_1d64_78bd_ff2f
  high = bytes.load_le64(8) ^ 0xe703_7ed1_a0ff_28db
  folded = low.mul_high(high) ^ (low *% high)
  u32.wrap(folded ^ (folded >> 32))
}

fn hash_unpacked(codes: [Code]) -> Hash {
  var hash: u64 = 0
  for code in codes { hash = (hash.rotate_left(26) ^ code) *% splitmix.increment }
  Hash(splitmix.mix(hash) >> 32)
}

// The claims above, and other modules', are written in terms of these definitions.

// Whether the present entries all differ.
pub spec fn are_distinct(sequences: [List<Code>], is_removed: [Bool]) -> Bool {
  is_removed.size == sequences.size and every later in 0..sequences.size {
    every earlier in 0..later {
      is_removed[earlier] or is_removed[later] or sequences[earlier] != sequences[later]
    }
  }
}

// Whether this entry has just been removed, and no other.
pub spec fn marks_one(is_removed: [Bool], before: [Bool], position: Int) -> Bool {
  is_removed.size == before.size
    and 0 <= position < before.size
    and not before[position]
    and every other in 0..before.size { is_removed[other] == (before[other] or other == position) }
}

pub spec fn are_rising(positions: [Position]) -> Bool {
  every later in 0..positions.size {
    every earlier in 0..later { positions[earlier] < positions[later] }
  }
}

// Whether these are just the present entries, in order.
pub spec fn Entries.are_the_present(self, positions: [Position]) -> Bool {
  are_rising(positions)
    and (every position in positions { position < @position_count() and not @is_removed[position] })
    and every position in 0..@position_count() {
      @is_removed[position] or is_among(position, positions)
    }
}

pub spec fn is_among(position: Int, positions: [Position]) -> Bool {
  any each in positions { each == position }
}

// Whether this is the present entry that has these codes, or none if there's no such entry.
pub spec fn Entries.is_position_of(self, found: Position?, codes: [Code]) -> Bool {
  if found is some(position) {
    position < @position_count() and not @is_removed[position] and @sequences[position] == codes
  } else {
    every position in 0..@position_count() {
      @is_removed[position] or @sequences[position] != codes
    }
  }
}

pub spec fn Entries.is_true_hit(self, hit: Hit, query: [Code], limit: Int) -> Bool {
  hit.position < @position_count()
    and hit.distance == distance.between(query, @sequences[hit.position]) <= limit
}

// Whether `hits` is `before` and then some true ones.
pub spec fn Entries.adds_hits(self, hits: [Hit], before: [Hit], query: [Code], limit: Int) -> Bool {
  before.is_prefix_of(hits)
    and every at in before.size..hits.size { @is_true_hit(hits[at], query, limit) }
}

// Whether an entry is among the hits, too far to be one, or removed.
pub spec fn Entries.is_covered(
  self,
  position: Int,
  hits: [Hit],
  query: [Code],
  limit: Int,
) -> Bool {
  0 <= position < @position_count()
    and (@is_removed[position]
      or distance.between(query, @sequences[position]) > limit
      or any hit in hits { hit.position == position })
}

// What a lane of the packed measure says of an entry.
pub spec fn Entries.is_estimate(self, edits: u32, query: [Code], position: Int) -> Bool {
  0 <= position < @position_count()
    and (edits == packed.not_packed
      or edits == min(distance.between(query, @sequences[position]), packed.far))
}
