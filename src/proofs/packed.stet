// Why the masks give the distance. Each one stands for a row that `distance.reach` defines.

part of packed

// A sequence as it's compared: a byte for each of its first codes, with zeros on both sides.
spec fn byte_at(codes: [Code], at: Int) -> u8 {
  if 0 <= at < min(codes.size, max_window) { u8(min(codes[at], other)) } else { 0 }
}

// This is enough for every diagonal to have a row for each of a mask's bits.
const padded_size = 40

spec fn padded(codes: [Code]) -> [u8] {
  opaque

  claim result.size == padded_size
    and every at in 0..padded_size { result[at] == byte_at(codes, at) }

  range_list(0, padded_size).map(at => byte_at(codes, at))
}

// The mask of a row and all later ones.
spec fn from_row(row: Int) -> u32 {
  if row <= 0 { 0xffff_ffff } else if row >= 32 { 0 } else { u32(0xffff_ffff) <<% row }
}

proof fn further_row(a: Int, b: Int) {
  require -2 <= a <= 64, -2 <= b <= 64
  claim from_row(a) & from_row(b) == from_row(max(a, b)) by bits
}

proof fn next_row(row: Int) {
  require 0 <= row <= 64
  claim from_row(row) <<% 1 == from_row(row + 1) by bits
  claim (from_row(row) == 0) == (row >= 32) by bits
}

proof fn row_after_step(row: Int, left: u32, right: u32) {
  require 0 <= row <= 64
  claim step_over(from_row(row), left, right)
    == from_row(row + if has_bit(right, row) or has_bit(left, row + 1) { 1 } else { 2 }) by bits
}

proof fn row_after_slide(mask: u32, from: Int, to: Int) {
  require 0 <= from <= to <= 64, to >= 32 or has_bit(mask, to)
  require every k in 0..32 { not (from <= k < to and has_bit(mask, k)) }
  claim slide(mask & from_row(from)) == from_row(to) by bits
}

// Whether a mask has the rows at which the symbols on a diagonal differ.
spec fn is_diagonal(mask: u32, a: [u8], b: [u8], diagonal: Int) -> Bool {
  a.size == padded_size
    and b.size == padded_size
    and -max_edits <= diagonal <= max_edits
    and (every row in 0..32 {
      row + diagonal < 0 or has_bit(mask, row) == (a[row] != b[row + diagonal])
    })
    and every row in 32..padded_size {
      row + diagonal >= padded_size or a[row] == b[row + diagonal]
    }
}

spec fn reached(a: [u8], b: [u8], edits: Size, diagonal: Int) -> u32 {
  from_row(distance.reach(a, b, edits, diagonal))
}

proof fn slides_along(a: [u8], b: [u8], diagonal: Int, mask: u32, from: Int) {
  require is_diagonal(mask, a, b, diagonal),
    0 <= from <= padded_size,
    0 <= from + diagonal <= padded_size
  claim slide(mask & from_row(from)) == from_row(distance.slide_end(a, b, diagonal, from))

  row_after_slide(mask, from, distance.slide_end(a, b, diagonal, from))
}

proof fn with_no_edits(a: [u8], b: [u8], mask: u32) {
  require is_diagonal(mask, a, b, 0)
  claim slide(mask) == reached(a, b, 0, 0)

  slides_along(a, b, 0, mask, 0)
}

// The outermost diagonals are only reached from the one beside them.
proof fn leftmost(a: [u8], b: [u8], edits: Int, mask: u32) {
  require 1 <= edits <= max_edits, is_diagonal(mask, a, b, -edits)
  claim slide(mask & (reached(a, b, edits - 1, 1 - edits) <<% 1)) == reached(a, b, edits, -edits)

  right = distance.reach(a, b, edits - 1, 1 - edits)
  from = min(right + 1, padded_size)
  next_row(right)
  slides_along(a, b, -edits, mask, from)
}

proof fn rightmost(a: [u8], b: [u8], edits: Int, mask: u32) {
  require 1 <= edits <= max_edits, is_diagonal(mask, a, b, edits)
  claim slide(mask & reached(a, b, edits - 1, edits - 1)) == reached(a, b, edits, edits)

  from = min(distance.reach(a, b, edits - 1, edits - 1), padded_size - edits)
  slides_along(a, b, edits, mask, from)
}

// A diagonal that fewer edits reach too. Its neighbors may not have been reached yet.
proof fn inner(a: [u8], b: [u8], edits: Int, diagonal: Int, left: u32, mask: u32, right: u32) {
  require 1 <= edits <= max_edits, -edits < diagonal < edits, is_diagonal(mask, a, b, diagonal)
  require is_diagonal(left, a, b, diagonal - 1), is_diagonal(right, a, b, diagonal + 1)

  spec replaced = step_over(reached(a, b, edits - 1, diagonal), left, right)
  spec inserted = if diagonal == 1 - edits {
    u32(0xffff_ffff)
  } else {
    reached(a, b, edits - 1, diagonal - 1)
  }

  spec deleted = if diagonal == edits - 1 {
    u32(0xffff_ffff)
  } else {
    reached(a, b, edits - 1, diagonal + 1) <<% 1
  }

  claim slide(mask & (replaced & (inserted & deleted))) == reached(a, b, edits, diagonal)

  left_row = distance.reach(a, b, edits - 1, diagonal - 1)
  here = distance.reach(a, b, edits - 1, diagonal)
  right_row = distance.reach(a, b, edits - 1, diagonal + 1)
  stepped = here + if distance.is_swap_at(a, b, diagonal, here) { 2 } else { 1 }
  prove replaced == from_row(stepped) by { row_after_step(here, left, right) }
  prove inserted == from_row(left_row)
  prove deleted == from_row(right_row + 1)

  further_row(stepped, max(left_row, right_row + 1))

  from = distance.furthest_edit(a, b, diagonal, left_row, here, right_row)
  slides_along(a, b, diagonal, mask, from)
}

// Whether these edits get past the end of the masks on any diagonal.
spec fn is_within(a: [u8], b: [u8], edits: Size) -> Bool {
  reached(a, b, edits, -2) == 0
    or reached(a, b, edits, -1) == 0
    or reached(a, b, edits, 0) == 0
    or reached(a, b, edits, 1) == 0
    or reached(a, b, edits, 2) == 0
}

proof fn is_within_distance(a: [u8], b: [u8], a_size: Int, b_size: Int, edits: Int) {
  require a.size == padded_size, b.size == padded_size, 0 <= edits <= max_edits
  require distance.is_padded(a, a_size),
    distance.is_padded(b, b_size),
    a_size <= max_window,
    b_size <= max_window
  claim is_within(a, b, edits) == (distance.cell(a, b, a_size, b_size) <= edits)

  distance.reaches_the_padding(a, b, a_size, b_size, edits, -2, 32)
  distance.reaches_the_padding(a, b, a_size, b_size, edits, -1, 32)
  distance.reaches_the_padding(a, b, a_size, b_size, edits, 0, 32)
  distance.reaches_the_padding(a, b, a_size, b_size, edits, 1, 32)
  distance.reaches_the_padding(a, b, a_size, b_size, edits, 2, 32)
}

// `count_edits` in the form that the lemmas above have, given the masks for 0 edits and for 1.
proof fn count_is_of_masks(
  left2: u32,
  left: u32,
  middle: u32,
  right: u32,
  right2: u32,
  start: u32,
  one_left: u32,
  one_middle: u32,
  one_right: u32,
) {
  spec all = u32(0xffff_ffff)

  require start == slide(middle),
    one_left == slide(left & (start <<% 1)),
    one_right == slide(right & start)
  require one_middle == slide(middle & (step_over(start, left, right) & (all & all)))

  spec is_within_two = slide(left2 & (one_left <<% 1)) == 0
    or slide(left & (step_over(one_left, left2, middle) & (all & (one_middle <<% 1)))) == 0
    or slide(middle & (step_over(one_middle, left, right) & (one_left & (one_right <<% 1)))) == 0
    or slide(right & (step_over(one_right, middle, right2) & (one_middle & all))) == 0
    or slide(right2 & one_right) == 0
  claim count_edits(left2, left, middle, right, right2)
    == u32(start != 0)
      + u32(one_left != 0 and one_middle != 0 and one_right != 0)
      + u32(not is_within_two) by bits
}

proof fn edits_are_counted(
  a: [u8],
  b: [u8],
  left2: u32,
  left: u32,
  middle: u32,
  right: u32,
  right2: u32,
) {
  require is_diagonal(left2, a, b, -2), is_diagonal(left, a, b, -1), is_diagonal(middle, a, b, 0)
  require is_diagonal(right, a, b, 1), is_diagonal(right2, a, b, 2)
  claim count_edits(left2, left, middle, right, right2)
    == u32(not is_within(a, b, 0)) + u32(not is_within(a, b, 1)) + u32(not is_within(a, b, 2))

  with_no_edits(a, b, middle)

  // One edit reaches three diagonals, and two reach five.
  leftmost(a, b, 1, left)
  inner(a, b, 1, 0, left, middle, right)
  rightmost(a, b, 1, right)  // This is the third of one edit's diagonals.
  leftmost(a, b, 2, left2)
  inner(a, b, 2, -1, left2, left, middle)
  inner(a, b, 2, 0, left, middle, right)
  inner(a, b, 2, 1, middle, right, right2)
  rightmost(a, b, 2, right2)
  count_is_of_masks(
    left2,
    left,
    middle,
    right,
    right2,
    reached(a, b, 0, 0),
    reached(a, b, 1, -1),
    reached(a, b, 1, 0),
    reached(a, b, 1, 1),
  )
}

proof fn bits_of_symbols(symbols: u32, size: Int, k: Int) {
  require 0 <= size <= max_window, symbols == (1 << size) - 1, capacity <= k < 32
  claim has_bit(symbols <<% 2, k) == (k - 2 < size) by bits
  claim has_bit(symbols <<% 1, k) == (k - 1 < size) by bits
  claim has_bit(symbols, k) == (k < size) by bits
  claim has_bit(symbols >> 1, k) == (k + 1 < size) by bits
  claim has_bit(symbols >> 2, k) == (k + 2 < size) by bits
}

proof fn bits_of_high_half(mask: u32, k: Int) {
  require 0 <= k < capacity
  claim has_bit(mask >> 16, k) == has_bit(mask, capacity + k) by bits
}

proof fn makes_diagonal(query: [Code], entry: [Code], diagonal: Int, equal: u32, symbols: u32) {
  require are_codes(query), entry.size <= capacity, -max_edits <= diagonal <= max_edits
  require every k in 0..capacity {
    has_bit(equal, k) == (byte_at(entry, k) == byte_at(query, k + diagonal))
  }

  require every k in capacity..32 {
    has_bit(symbols, k) == (k + diagonal < min(query.size, max_window))
  }

  claim is_diagonal(unequal(equal, symbols), padded(entry), padded(query), diagonal)
}

// The last half of the third mask has the bytes that are 0.
proof fn zeros_come_last(third: u32, size: Int) {
  require 0 <= size <= capacity,
    every k in 0..capacity { has_bit(third, capacity + k) == (k >= size) }
  claim (~third >> 16) & ((~third >> 16) +% 1) == 0 by bits
}

proof fn a_zero_comes_first(third: u32, k: Int) {
  require 0 < k < capacity, has_bit(third, capacity), not has_bit(third, capacity + k)
  claim (~third >> 16) & ((~third >> 16) +% 1) != 0 by bits
}

proof fn padding_keeps_distance(query: [Code], entry: [Code]) {
  require are_codes(query), fits(entry)

  spec size = min(query.size, max_window)
  claim distance.is_padded(padded(entry), entry.size) and distance.is_padded(padded(query), size)
  claim min(distance.cell(padded(entry), padded(query), entry.size, size), far)
    == min(distance.between(query, entry), far)

  if query.size <= max_window {
    distance.is_symmetric(query, entry)
    distance.only_compares(entry, query, padded(entry), padded(query), entry.size, query.size)
  }
}

// A lane gives the distance to a packed sequence, or `far` if that's more than `max_edits`.
pub proof fn measures_truly(pattern: Pattern, query: [Code], bytes: Packed, entry: [Code]) {
  require pattern.is_for(query), are_codes(query), holds(bytes, entry)
  claim pattern.edits_to(bytes) == min(distance.between(query, entry), far)

  first = pattern.equal_mask(bytes, 0)
  second = pattern.equal_mask(bytes, 1)
  third = pattern.equal_mask(bytes, 2)
  symbols = pattern.symbols
  size = min(query.size, max_window)
  prove every k in 0..capacity { bytes[k] == byte_at(entry, k) }
  prove every k in 0..capacity {
    has_bit(first >> 16, k) == (byte_at(entry, k) == byte_at(query, k - 1))
      and has_bit(second >> 16, k) == (byte_at(entry, k) == byte_at(query, k + 1))
  } by {
    bits_of_high_half(first, k)
  }

  prove every k in capacity..32 {
    has_bit(symbols <<% 2, k) == (k - 2 < size)
      and has_bit(symbols <<% 1, k) == (k - 1 < size)
      and has_bit(symbols, k) == (k < size)
      and has_bit(symbols >> 1, k) == (k + 1 < size)
      and has_bit(symbols >> 2, k) == (k + 2 < size)
  } by {
    bits_of_symbols(symbols, size, k)
  }

  makes_diagonal(query, entry, -2, first, symbols <<% 2)
  makes_diagonal(query, entry, -1, first >> 16, symbols <<% 1)
  makes_diagonal(query, entry, 0, second, symbols)
  makes_diagonal(query, entry, 1, second >> 16, symbols >> 1)
  makes_diagonal(query, entry, 2, third, symbols >> 2)
  zeros_come_last(third, entry.size)

  (a, b) = (padded(entry), padded(query))
  edits_are_counted(
    a,
    b,
    unequal(first, symbols <<% 2),
    unequal(first >> 16, symbols <<% 1),
    unequal(second, symbols),
    unequal(second >> 16, symbols >> 1),
    unequal(third, symbols >> 2),
  )
  padding_keeps_distance(query, entry)
  is_within_distance(a, b, entry.size, size, 0)
  is_within_distance(a, b, entry.size, size, 1)
  is_within_distance(a, b, entry.size, size, 2)
}

// A lane notices bytes that start with a 0, and have something else later.
pub proof fn notices_unpacked(pattern: Pattern, query: [Code], bytes: Packed, k: Int) {
  require pattern.is_for(query), 0 < k < capacity, bytes[0] == 0, bytes[k] != 0
  claim pattern.edits_to(bytes) == not_packed

  a_zero_comes_first(pattern.equal_mask(bytes, 2), k)
}
