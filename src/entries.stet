// Stores each entry's codes and frequency, and finds an entry by its codes.

import masks
import splitmix
import ./distance
import ./packed { Packed, Pattern, Window }
import ./remainders { Code }
import ./shard { EntryId, Hash, Shard }

pub type Frequency = Int where it >= 0

// An entry that can't be packed has its codes in `long_codes`. Then `bytes` has a 0, their start in
// seven bytes, and their number. No packed sequence looks like that, since only the empty one
// begins with a 0.
type Record { bytes: Packed, frequency: Frequency }

pub type Entries {
  records: List<Record> = [],
  long_codes: List<Code> = [],

  // Each entry is filed under the hash of its codes.
  table: Shard = Shard.new(),
}

// A sequence in each of the forms that it's searched for by.
pub type Query { pub readonly codes: List<Code>, window: Window, bytes: Packed?, hash: Hash }

pub fn Entries.new() -> Entries { Entries {} }

pub fn Entries.size(self) -> Size { @records.size }

pub fn Entries.frequency(self, id: Int) -> edit Frequency { @records[id].frequency }

pub fn Entries.prefetch(self, id: EntryId) { @records.prefetch(id) }

// These bytes are the entry's codes, unless it's long.
pub inline fn Entries.bytes(self, id: Int) -> read Packed { @records[id].bytes }

// Whether an entry couldn't be packed.
pub fn Entries.is_long(self, id: Int) -> Bool { is_long(@records[id].bytes) }

// Returns what `f` makes of each of an entry's codes. It may call `f` on the first code again.
pub inline fn Entries.map_codes<T>(self, id: Int, f: fn(Code) -> T) -> List<T> {
  bytes = @records[id].bytes
  if bytes[0] == 0 { return @long(bytes).map(f) }

  // A loop whose size the processor can't predict costs more than making too many and dropping
  // some.
  var padded = [u8(0); packed.capacity]
  for k in 0..packed.capacity {
    padded[k] = if bytes[k] == 0 { bytes[0] } else { bytes[k] }
  }

  size = masks.bitmask_x16(k => bytes[k] != 0).count_ones()
  var all = if size <= 8 {
    List.filled_by(8, k => f(padded[k]))
  } else {
    List.filled_by(packed.capacity, k => f(padded[k]))
  }

  all.truncate(size)
  all
}

// This also starts to load what `find` will read first.
pub simd fn Entries.query(self, take codes: List<Code>) -> Query {
  window = Window.new(codes)
  bytes = window.packed()
  hash = if bytes is some(short) { hash_packed(short) } else { hash_long(codes) }
  @table.prefetch(hash)
  Query { codes, window, bytes, hash }
}

// How many candidates are being loaded while one is measured.
const lookahead = 32

// An entry that's within a lookup's limit.
pub data Hit { id: EntryId, distance: u32 }

// Adds to `hits` each of the candidates that's within the limit of the query.
pub simd fn Entries.measure(
  self,
  query: Query,
  candidates: [EntryId],
  limit: Int,
  edit hits: List<Hit>,
) {
  pattern = Pattern.new(query.window)
  most = u32(min(limit, packed.max_edits))
  undecided = if limit > most { packed.far } else { packed.not_packed }
  var rows = List<Int>()
  for id in candidates.first_items(lookahead) { @prefetch(id) }
  for start in 0..candidates.size by packed.lanes {
    rest = candidates[start..]
    ids = rest.first_items(packed.lanes)
    edits = pattern.distances(ids.size, lane => {
      @prefetch(rest[min(lane + lookahead, rest.size - 1)])
      @records[ids[lane]].bytes
    })

    in_use = (u64(1) << ids.size) - 1
    var near = in_use & masks.bitmask_x16(lane => edits[lane] <= most)
    var slow = in_use & masks.bitmask_x16(lane => edits[lane] >= undecided)
    while slow != 0 {
      if @measure_slowly(query.codes, ids[masks.first_set_bit(slow)], limit, edit rows)
          is some(hit) {
        hits.push(hit)
      }

      slow = masks.clear_first_set_bit(slow)
    }

    while near != 0 {
      lane = masks.first_set_bit(near)
      hits.push(Hit { id: ids[lane], distance: edits[lane] })
      near = masks.clear_first_set_bit(near)
    }
  }
}

fn Entries.measure_slowly(
  self,
  query: [Code],
  id: EntryId,
  limit: Int,
  edit rows: List<Int>,
) -> Hit? {
  bytes = @records[id].bytes
  edits = if is_long(bytes) {
    distance.within(query, @long(bytes), limit, edit rows)
  } else {
    var codes = [Code(0); packed.capacity]
    for at, byte in bytes { codes[at] = byte }
    distance.within(query, codes[..packed.size_of(bytes)], limit, edit rows)
  }

  Hit { id, distance: u32(try edits) }
}

pub fn Entries.id_of(self, query: Query) -> EntryId? {
  @find(query, _ => {})
}

// The same, and `prefetch` is given each entry that's about to be compared.
pub simd fn Entries.find(self, query: Query, prefetch: fn(EntryId)) -> EntryId? {
  @table.find(query.hash, prefetch, id => @is_same(id, query))
}

inline fn Entries.is_same(self, id: EntryId, query: Query) -> Bool {
  stored = @records[id].bytes
  if query.bytes is some(bytes) {
    stored == bytes
  } else {
    is_long(stored) and @long(stored) == query.codes
  }
}

// Stores a sequence that isn't an entry yet.
pub fn Entries.add(edit self, sequence: Query, frequency: Frequency) -> EntryId {
  id = EntryId(@records.size)
  @records.push(Record { bytes: sequence.bytes else @store_long(sequence.codes), frequency })
  @table.reserve(@records.size, id)
  @table.add(@table.place(sequence.hash, 0, id))
  id
}

fn Entries.store_long(edit self, codes: [Code]) -> Packed {
  var bytes = [u8(0); packed.capacity]
  bytes.store_le64(0, u64(@long_codes.size) << 8)
  bytes.store_le64(8, u64(codes.size))
  @long_codes.extend(codes)
  bytes
}

fn is_long(bytes: Packed) -> Bool { bytes[0] == 0 and bytes.load_le64(8) != 0 }

fn Entries.long(self, bytes: Packed) -> [Code] {
  @long_codes[Int(bytes.load_le64(0) >> 8)..][..Int(bytes.load_le64(8))]
}

// Each constant has a byte that no packed sequence has, so neither factor is ever 0.
fn hash_packed(bytes: Packed) -> Hash {
  low = bytes.load_le64(0) ^ 0xa076_1d64_78bd_ff2f
  high = bytes.load_le64(8) ^ 0xe703_7ed1_a0ff_28db
  folded = low.mul_high(high) ^ (low *% high)
  u32.wrap(folded ^ (folded >> 32))
}

fn hash_long(codes: [Code]) -> Hash {
  var hash: u64 = 0
  for code in codes { hash = (hash.rotate_left(26) ^ code) *% splitmix.increment }
  Hash(splitmix.mix(hash) >> 32)
}
