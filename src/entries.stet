// Stores each entry's codes and frequency, and finds an entry by its codes.

import arrays
import masks
import splitmix
import ./distance
import ./packed { Packed, Pattern }
import ./remainders { Code }
import ./shard { EntryId }

pub type Frequency = Int where it >= 0

// An entry that can't be packed has its codes in `long_codes`. Then `bytes` has a 0, their start in
// seven bytes, and their number. No packed sequence looks like that, since only the empty one
// begins with a 0.
type Record { bytes: Packed, frequency: Frequency }

pub type Entries {
  records: List<Record> = [],
  long_codes: List<Code> = [],

  // A hash table with linear probing, whose size is a power of two. A slot is 0 if it's empty.
  // Otherwise it has an id plus 1, and in the bits that this leaves, some of the entry's hash.
  slots: List<u32> = [0, 0, 0, 0],
}

pub fn Entries.new() -> Entries { Entries {} }

pub fn Entries.size(self) -> Size { @records.size }

pub fn Entries.frequency(self, id: Int) -> edit Frequency { @records[id].frequency }

pub fn Entries.prefetch(self, id: EntryId) { @records.prefetch(id) }

// Returns what `f` makes of each of an entry's codes.
pub inline fn Entries.map_codes<T>(self, id: Int, f: fn(Code) -> T) -> List<T> {
  bytes = @records[id].bytes
  if is_long(bytes) { return @long(bytes).map(f) }
  bytes[..packed.size_of(bytes)].map(byte => f(byte))
}

// An entry that's within a lookup's limit.
pub data Hit { id: EntryId, distance: u32 }

// Adds to `hits` each of the candidates that's within the limit of the query.
pub simd fn Entries.measure(
  self,
  query: [Code],
  candidates: [EntryId],
  limit: Int,
  edit hits: List<Hit>,
) {
  pattern = Pattern.new(query)
  most = u32(min(limit, packed.max_edits))
  is_decisive = limit <= packed.max_edits and @long_codes.is_empty()
  var rows = List<Int>()
  for ids in candidates.chunks(packed.lanes) {
    edits = pattern.distances(ids.size, lane => @records[ids[lane]].bytes)
    var near = u64(masks.bitmask_x16(lane => edits[lane] <= most)) & ((u64(1) << ids.size) - 1)
    if not is_decisive {
      for lane, id in ids {
        if is_long(@records[id].bytes) or (limit > most and edits[lane] > most) {
          near &= ~(u64(1) << lane)
          if @measure_slowly(query, id, limit, edit rows) is some(hit) { hits.push(hit) }
        }
      }
    }

    while near != 0 {
      lane = masks.first_set_bit(near)
      hits.push(Hit { id: ids[lane], distance: edits[lane] })
      near = masks.clear_first_set_bit(near)
    }
  }
}

fn Entries.measure_slowly(
  self,
  query: [Code],
  id: EntryId,
  limit: Int,
  edit rows: List<Int>,
) -> Hit? {
  bytes = @records[id].bytes
  edits = if is_long(bytes) {
    distance.within(query, @long(bytes), limit, edit rows)
  } else {
    codes = arrays.map(bytes, byte => Code(byte))
    distance.within(query, codes[..packed.size_of(bytes)], limit, edit rows)
  }

  Hit { id, distance: u32(try edits) }
}

pub fn Entries.find(self, codes: [Code]) -> EntryId? {
  bytes = packed.pack(codes)
  hash = if bytes is some(short) { hash_packed(short) } else { hash_long(codes) }
  id_mask = @id_mask()
  var at = Int(hash & u64(@slots.size - 1))
  while @slots[at] != 0 {
    if @slots[at] & ~id_mask == tag_of(hash, id_mask) {
      id = (@slots[at] & id_mask) - 1
      stored = @records[id].bytes
      if bytes == stored or (bytes is none and is_long(stored) and @long(stored) == codes) {
        return id
      }
    }

    at = (at + 1) & (@slots.size - 1)
  }

  none
}

// Stores a sequence that isn't an entry yet.
pub fn Entries.add(edit self, codes: [Code], frequency: Frequency) -> EntryId {
  id = EntryId(@records.size)
  @records.push(Record { bytes: packed.pack(codes) else @store_long(codes), frequency })
  if 4 * @records.size <= 3 * @slots.size {
    @put(id)
  } else {
    size = 2 * @slots.size
    @slots.clear()
    @slots.grow_to(size, 0)
    for each in 0..=id { @put(EntryId(each)) }
  }

  id
}

fn Entries.put(edit self, id: EntryId) {
  bytes = @records[id].bytes
  hash = if is_long(bytes) { hash_long(@long(bytes)) } else { hash_packed(bytes) }
  var at = Int(hash & u64(@slots.size - 1))
  while @slots[at] != 0 { at = (at + 1) & (@slots.size - 1) }
  @slots[at] = tag_of(hash, @id_mask()) | (id + 1)
}

fn Entries.store_long(edit self, codes: [Code]) -> Packed {
  var bytes = [u8(0); packed.capacity]
  bytes.store_le64(0, u64(@long_codes.size) << 8)
  bytes.store_le64(8, u64(codes.size))
  @long_codes.extend(codes)
  bytes
}

fn is_long(bytes: Packed) -> Bool { bytes[0] == 0 and bytes.load_le64(8) != 0 }

fn Entries.long(self, bytes: Packed) -> [Code] {
  @long_codes[Int(bytes.load_le64(0) >> 8)..][..Int(bytes.load_le64(8))]
}

fn Entries.id_mask(self) -> u32 { u32(min(@slots.size - 1, u32.max_value())) }

fn tag_of(hash: u64, id_mask: u32) -> u32 { u32(hash >> 32) & ~id_mask }

fn hash_packed(bytes: Packed) -> u64 {
  splitmix.mix(bytes.load_le64(0) +% splitmix.mix(bytes.load_le64(8)))
}

fn hash_long(codes: [Code]) -> u64 {
  var hash: u64 = 0
  for code in codes { hash = (hash.rotate_left(26) ^ code) *% splitmix.increment }
  splitmix.mix(hash)
}
