// Holds a short sequence in one vector, with a byte for each code, and measures a query against
// many such sequences at once.

import masks
import ./remainders { Code }

pub const capacity = 16

// The bytes after the sequence are 0.
pub type Packed = [u8; capacity]

// No packed sequence has this code or a larger one.
const other: u8 = 255

// A query that's longer than this is too far from any packed sequence, and so is its start.
const max_window = 24

// The start of any sequence, as bytes. It comes after `max_edits` zeros, so that it can be moved
// that far either way.
pub type Window { bytes: [u8; 32], size: Int where 0 <= it <= max_window }

pub inline fn Window.new(codes: [Code]) -> Window {
  var bytes = [u8(0); 32]
  start = codes.first_items(max_window)
  for at, code in start { bytes[max_edits + at] = u8(min(code, other)) }
  Window { bytes, size: start.size }
}

pub inline fn Window.of_packed(sequence: Packed) -> Window {
  var bytes = [u8(0); 32]
  bytes[max_edits..max_edits + capacity].copy_from(sequence)
  Window { bytes, size: size_of(sequence) }
}

// Returns none if the sequence is too long, or has too large a code.
pub inline fn Window.packed(self) -> Packed? {
  var sequence = [u8(0); capacity]
  sequence.copy_from(@bytes[max_edits..max_edits + capacity])
  if @size <= capacity and masks.bitmask_x16(k => sequence[k] == other) == 0 {
    sequence
  } else {
    none
  }
}

pub fn size_of(bytes: Packed) -> Size {
  (bytes.load_le64(0).bit_width() + 7) / 8 + (bytes.load_le64(8).bit_width() + 7) / 8
}

// The largest distance that `Pattern.distances` can tell.
pub const max_edits = 2

// How many sequences are measured at once.
pub const lanes = 16

pub type Row = [u32; lanes]

// A query, as it's compared with packed sequences.
pub type Pattern {
  // Each half of these is the query, moved by one of -2, -1, 0, 1 and 2. The last half is zeros.
  shifts: [[u8; 2 * capacity]; 3],

  // A bit for each of the query's symbols.
  symbols: u32,
}

pub inline fn Pattern.new(window: Window) -> Pattern {
  var shifts = [[u8(0); 2 * capacity]; 3]
  for shift in 0..5 {
    for k in 0..capacity {
      shifts[shift / 2][shift % 2 * capacity + k] = window.bytes[shift + k]
    }
  }

  Pattern { shifts, symbols: (u32(1) << window.size) - 1 }
}

// In place of a distance that's more than `max_edits`.
pub const far: u32 = max_edits + 1

// In place of the distance to bytes that aren't a packed sequence, since a 0 comes before a code.
pub const not_packed: u32 = max_edits + 2

// Returns the distance to each of `count` sequences.
pub inline fn Pattern.distances(self, count: Int, sequence: fn(Int) -> read Packed) -> Row {
  distances(count, [@symbols; lanes], _ => self, sequence)
}

// The same, with a different query in each lane.
pub inline fn pair_distances(
  count: Int,
  pattern: fn(Int) -> read Pattern,
  sequence: fn(Int) -> read Packed,
) -> Row {
  require 0 <= count <= lanes

  var symbols = [u32(0); lanes]
  for lane in 0..count { symbols[lane] = pattern(lane).symbols }
  distances(count, symbols, pattern, sequence)
}

// This is the method of distance.stet, with no branches. Both sequences are taken to go on forever
// with zeros, which changes no distance. A diagonal is a mask of the rows at which they differ, and
// the furthest row that some edits reach is a mask of that row and all later ones. So `&` picks the
// further of two, `<<%` steps down a row, and 0 means that the edits reach the end.
inline fn distances(
  count: Int,
  symbols: Row,
  pattern: fn(Int) -> read Pattern,
  sequence: fn(Int) -> read Packed,
) -> Row {
  require 0 <= count <= lanes

  var equal = [[u32(0); lanes]; 3]
  for lane in 0..count {
    bytes = sequence(lane)
    query = pattern(lane)
    var twice = [u8(0); 2 * capacity]
    for k in 0..2 * capacity { twice[k] = bytes[k % capacity] }
    for at in 0..3 {
      equal[at][lane] = masks.bitmask_x32(k => twice[k] == query.shifts[at][k])
    }
  }

  var edits = [u32(0); lanes]
  for lane in 0..lanes {
    left2 = unequal(equal[0][lane], symbols[lane] <<% 2)
    left = unequal(equal[0][lane] >> 16, symbols[lane] <<% 1)
    middle = unequal(equal[1][lane], symbols[lane])
    right = unequal(equal[1][lane] >> 16, symbols[lane] >> 1)
    right2 = unequal(equal[2][lane], symbols[lane] >> 2)
    codes = ~equal[2][lane] >> 16

    start = slide(middle)
    one_left = slide(left & (start <<% 1))
    one_middle = slide(middle & step_over(start, left, right))
    one_right = slide(right & start)

    is_within_one = min(min(one_left, one_middle), one_right) == 0
    two_left =
      min(left2 & (one_left <<% 1), left & step_over(one_left, left2, middle) & (one_middle <<% 1))
    two_middle = middle & step_over(one_middle, left, right) & one_left & (one_right <<% 1)
    two_right = min(right2 & one_right, right & step_over(one_right, middle, right2) & one_middle)
    is_within_two = min(min(two_left, two_middle), two_right) == 0
    distance = u32(start != 0) + u32(not is_within_one) + u32(not is_within_two)
    edits[lane] = if codes & (codes +% 1) == 0 { distance } else { not_packed }
  }

  edits
}

// Past the end of the packed bytes, the sequences differ wherever the query has a symbol.
inline fn unequal(equal: u32, query: u32) -> u32 { (~equal & 0xffff) | (query & 0xffff_0000) }

// Follows a diagonal to the first of these rows at which the symbols differ.
inline fn slide(rows: u32) -> u32 { rows | (0 -% rows) }

// Steps over one symbol, or over two if the diagonals on each side show that they're swapped.
inline fn step_over(reached: u32, left: u32, right: u32) -> u32 {
  next = reached <<% 1
  swapped = (reached ^ next) & ~(right | (left >> 1))
  next ^ (swapped <<% 1)
}
