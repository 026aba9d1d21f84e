// Holds a short sequence in one vector, with a byte for each code, and measures a query against
// many such sequences at once.

part proofs/packed

import masks
import ./distance
import ./remainders { Code }

pub const capacity = 16

// The bytes after the sequence are 0.
pub type Packed = [u8; capacity]

// No packed sequence has this code or a larger one.
const other: u8 = 255

// A query that's longer than this is too far from any packed sequence, and so is its start.
const max_window = 24

// The start of any sequence, as bytes. It comes after `max_edits` zeros, so that it can be moved
// that far either way.
pub type Window { bytes: [u8; 32], size: Int where 0 <= it <= max_window }

pub inline fn Window.new(codes: [Code]) -> Window {
  claim result.shows(codes)

  var bytes = [u8(0); 32]
  start = codes.first_items(max_window)
  for at, code in start { bytes[max_edits + at] = u8(min(code, other)) }

  Window { bytes, size: start.size }
}

pub inline fn Window.of_packed(sequence: Packed) -> Window {
  claim every codes: List<Code> {
    if holds(sequence, codes) { result.shows(codes) }
  }

  var bytes = [u8(0); 32]
  bytes[max_edits..max_edits + capacity].copy_from(sequence)
  Window { bytes, size: size_of(sequence) }
}

// Returns none if the sequence is too long, or has too large a code.
pub inline fn Window.packed(self) -> Packed? {
  claim every codes: List<Code> {
    if @shows(codes) and are_codes(codes) {
      if result is some(sequence) { holds(sequence, codes) } else { not fits(codes) }
    }
  }

  var sequence = [u8(0); capacity]
  sequence.copy_from(@bytes[max_edits..max_edits + capacity])
  if @size <= capacity and masks.bitmask_x16(k => sequence[k] == other) == 0 {
    sequence
  } else {
    none
  }
}

pub fn size_of(bytes: Packed) -> Size {
  claim result <= capacity
  claim every codes: List<Code> {
    if holds(bytes, codes) { result == codes.size }
  }

  (bytes.load_le64(0).bit_width() + 7) / 8 + (bytes.load_le64(8).bit_width() + 7) / 8
}

// The largest distance that `Pattern.distances` can tell.
pub const max_edits = 2

// How many sequences are measured at once.
pub const lanes = 16

pub type Row = [u32; lanes]

// Returns a bit for each of the first `count` lanes that passes the test.
pub inline fn lanes_where(count: Int, is_chosen: fn(masks.Lane16) -> Bool) -> u64 {
  require 0 <= count <= lanes
  claim every lane in 0..64 { has_bit(result, lane) == (lane < count and is_chosen(lane)) }

  ((u64(1) << count) - 1) & masks.bitmask_x16(is_chosen)
}

// A query, as it's compared with packed sequences.
pub type Pattern {
  // Each half of these is the query, moved by one of -2, -1, 0, 1 and 2. The last half is zeros.
  shifts: [[u8; 2 * capacity]; 3],

  // A bit for each of the query's symbols.
  symbols: u32,
}

pub inline fn Pattern.new(window: Window) -> Pattern {
  claim every codes: List<Code> {
    if window.shows(codes) { result.is_for(codes) }
  }

  var shifts = [[u8(0); 2 * capacity]; 3]
  for shift in 0..5 {
    for k in 0..capacity {
      shifts[shift / 2][shift % 2 * capacity + k] = window.bytes[shift + k]
    }
  }

  Pattern { shifts, symbols: (u32(1) << window.size) - 1 }
}

// In place of a distance that's more than `max_edits`.
pub const far: u32 = max_edits + 1

// In place of the distance to bytes that aren't a packed sequence, since a 0 comes before a code.
pub const not_packed: u32 = max_edits + 2

// Returns the distance to each of `count` sequences.
pub inline fn Pattern.distances(self, count: Int, sequence: fn(Int) -> read Packed) -> Row {
  claim every lane in 0..count { result[lane] == @edits_to(sequence(lane)) }

  distances(count, [@symbols; lanes], _ => self, sequence)
}

// The same, with a different query in each lane.
pub inline fn pair_distances(
  count: Int,
  pattern: fn(Int) -> read Pattern,
  sequence: fn(Int) -> read Packed,
) -> Row {
  require 0 <= count <= lanes
  claim every lane in 0..count { result[lane] == pattern(lane).edits_to(sequence(lane)) }

  var symbols = [u32(0); lanes]
  for lane in 0..count { symbols[lane] = pattern(lane).symbols }
  distances(count, symbols, pattern, sequence)
}

// This is the method of distance.stet, with no branches. Both sequences are taken to go on forever
// with zeros, which changes no distance. A diagonal is a mask of the rows at which they differ, and
// the furthest row that some edits reach is a mask of that row and all later ones. So `&` picks the
// further of two, `<<%` steps down a row, and 0 means that the edits reach the end.
inline fn distances(
  count: Int,
  symbols: Row,
  pattern: fn(Int) -> read Pattern,
  sequence: fn(Int) -> read Packed,
) -> Row {
  require 0 <= count <= lanes
  claim every lane in 0..count {
    result[lane] == edits_of(
      pattern(lane).equal_mask(sequence(lane), 0),
      pattern(lane).equal_mask(sequence(lane), 1),
      pattern(lane).equal_mask(sequence(lane), 2),
      symbols[lane],
    )
  }

  var equal = [[u32(0); lanes]; 3]
  for lane in 0..count {
    invariant every done in 0..lane {
      every at in 0..3 {
        equal[at][done] == pattern(done).equal_mask(sequence(done), at)
      }
    }

    bytes = sequence(lane)
    query = pattern(lane)
    for at in 0..3 { equal[at][lane] = query.equal_mask(bytes, at) }
  }

  var edits = [u32(0); lanes]
  for lane in 0..lanes {
    edits[lane] = edits_of(equal[0][lane], equal[1][lane], equal[2][lane], symbols[lane])
  }

  edits
}

// Compares the bytes with both halves of one of the shifts.
inline fn Pattern.equal_mask(self, bytes: Packed, at: Int) -> u32 {
  require 0 <= at < 3
  claim every k in 0..2 * capacity {
    has_bit(result, k) == (bytes[k % capacity] == @shifts[at][k])
  }

  var twice = [u8(0); 2 * capacity]
  for k in 0..2 * capacity { twice[k] = bytes[k % capacity] }
  masks.bitmask_x32(k => twice[k] == @shifts[at][k])
}

// One lane's distance, from its three masks of equal bytes.
inline fn edits_of(first: u32, second: u32, third: u32, symbols: u32) -> u32 {
  distance = count_edits(
    unequal(first, symbols <<% 2),
    unequal(first >> 16, symbols <<% 1),
    unequal(second, symbols),
    unequal(second >> 16, symbols >> 1),
    unequal(third, symbols >> 2),
  )

  codes = ~third >> 16
  if codes & (codes +% 1) == 0 { distance } else { not_packed }
}

inline fn count_edits(left2: u32, left: u32, middle: u32, right: u32, right2: u32) -> u32 {
  start = slide(middle)
  one_left = slide(left & (start <<% 1))
  one_middle = slide(middle & step_over(start, left, right))
  one_right = slide(right & start)

  is_within_one = min(min(one_left, one_middle), one_right) == 0
  two_left =
    min(left2 & (one_left <<% 1), left & step_over(one_left, left2, middle) & (one_middle <<% 1))
  two_middle = middle & step_over(one_middle, left, right) & one_left & (one_right <<% 1)
  two_right = min(right2 & one_right, right & step_over(one_right, middle, right2) & one_middle)
  is_within_two = min(min(two_left, two_middle), two_right) == 0
  u32(start != 0) + u32(not is_within_one) + u32(not is_within_two)
}

// Past the end of the packed bytes, the sequences differ wherever the query has a symbol.
inline fn unequal(equal: u32, query: u32) -> u32 { (~equal & 0xffff) | (query & 0xffff_0000) }

// Follows a diagonal to the first of these rows at which the symbols differ.
inline fn slide(rows: u32) -> u32 { rows | (0 -% rows) }

// Steps over one symbol, or over two if the diagonals on each side show that they're swapped.
inline fn step_over(reached: u32, left: u32, right: u32) -> u32 {
  next = reached <<% 1
  swapped = (reached ^ next) & ~(right | (left >> 1))
  next ^ (swapped <<% 1)
}

// The claims above are written in terms of these definitions.

pub spec fn are_codes(codes: [Code]) -> Bool {
  every code in codes { code != 0 }
}

pub spec fn fits(codes: [Code]) -> Bool {
  codes.size <= capacity and every code in codes { 0 < code < other }
}

// Whether these bytes are the packed form of the codes.
pub spec fn holds(bytes: Packed, codes: [Code]) -> Bool {
  fits(codes) and every k in 0..capacity {
    bytes[k] == if k < codes.size { codes[k] } else { 0 }
  }
}

pub spec fn Window.shows(self, codes: [Code]) -> Bool {
  @size == min(codes.size, max_window)
    and every k in 0..32 { @bytes[k] == byte_at(codes, k - max_edits) }
}

pub spec fn Pattern.is_for(self, codes: [Code]) -> Bool {
  @symbols == (1 << min(codes.size, max_window)) - 1 and every k in 0..capacity {
    @shifts[0][k] == byte_at(codes, k - 2)
      and @shifts[0][capacity + k] == byte_at(codes, k - 1)
      and @shifts[1][k] == byte_at(codes, k)
      and @shifts[1][capacity + k] == byte_at(codes, k + 1)
      and @shifts[2][k] == byte_at(codes, k + 2)
      and @shifts[2][capacity + k] == 0
  }
}

// What one lane of `distances` gives.
pub spec fn Pattern.edits_to(self, bytes: Packed) -> u32 {
  opaque

  edits_of(@equal_mask(bytes, 0), @equal_mask(bytes, 1), @equal_mask(bytes, 2), @symbols)
}
