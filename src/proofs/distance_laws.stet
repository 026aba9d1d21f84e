// Facts about the distance that the other modules' proofs rest on.

part of distance

pub proof fn is_symmetric<Symbol: Exact>(a: [Symbol], b: [Symbol]) {
  claim between(a, b) == between(b, a)

  cells_are_symmetric(a, b, a.size, b.size)
}

proof fn cells_are_symmetric<Symbol: Exact>(a: [Symbol], b: [Symbol], row: Int, column: Int) {
  require 0 <= row <= a.size, 0 <= column <= b.size
  decreases row + column
  claim cell(a, b, row, column) == cell(b, a, column, row)

  if row > 0 and column > 0 {
    cells_are_symmetric(a, b, row - 1, column)
    cells_are_symmetric(a, b, row, column - 1)
    cells_are_symmetric(a, b, row - 1, column - 1)
    if row > 1 and column > 1 { cells_are_symmetric(a, b, row - 2, column - 2) }
  }
}

pub proof fn is_zero_if_equal<Symbol: Exact>(a: [Symbol], b: [Symbol]) {
  claim (between(a, b) == 0) == (a == b)

  if a.size == b.size { cell_is_zero_if_equal(a, b, a.size) }
}

proof fn cell_is_zero_if_equal<Symbol: Exact>(a: [Symbol], b: [Symbol], end: Int) {
  require 0 <= end <= a.size, end <= b.size
  decreases end
  claim (cell(a, b, end, end) == 0) == every at in 0..end { a[at] == b[at] }

  if end > 0 { cell_is_zero_if_equal(a, b, end - 1) }
}

// Two sequences that only differ by one edit, which is after `start` symbols and before the last
// `end`.
pub proof fn one_edit_apart<Symbol: Exact>(a: [Symbol], b: [Symbol], start: Int, end: Int) {
  spec (row, column) = (a.size - end, b.size - end)

  require a != b, 0 <= start <= min(row, column), end >= 0
  require every at in 0..start { a[at] == b[at] }
  require every at in row..a.size { a[at] == b[at + column - row] }
  require max(row, column) <= start + 1
    or (row == start + 2
      and column == row
      and a[start] == b[start + 1]
      and a[start + 1] == b[start])

  claim between(a, b) == 1

  is_zero_if_equal(a, b)
  cell_is_zero_if_equal(a, b, start)
  sliding_is_free(a, b, b.size - a.size, a.size - end, a.size)
}

// Whether c and d start with symbols that are equal just where those of a and b are.
pub spec fn compare_alike<Symbol: Exact, Other: Exact>(
  a: [Symbol],
  b: [Symbol],
  c: [Other],
  d: [Other],
) -> Bool {
  a.size <= c.size and b.size <= d.size and every i in 0..a.size {
    every j in 0..b.size { (a[i] == b[j]) == (c[i] == d[j]) }
  }
}

// So symbols can be replaced by codes.
pub proof fn only_compares<Symbol: Exact, Other: Exact>(
  a: [Symbol],
  b: [Symbol],
  c: [Other],
  d: [Other],
  row: Int,
  column: Int,
) {
  require compare_alike(a, b, c, d), 0 <= row <= a.size, 0 <= column <= b.size
  decreases row + column
  claim cell(a, b, row, column) == cell(c, d, row, column)

  if row > 0 and column > 0 {
    only_compares(a, b, c, d, row - 1, column)
    only_compares(a, b, c, d, row, column - 1)
    only_compares(a, b, c, d, row - 1, column - 1)
    if row > 1 and column > 1 { only_compares(a, b, c, d, row - 2, column - 2) }
  }
}

// Whether a has zeros just from `size` on.
pub spec fn is_padded(a: [u8], size: Int) -> Bool {
  0 <= size <= a.size and every at in 0..a.size { (a[at] == 0) == (at >= size) }
}

proof fn padding_is_no_shortcut(a: [u8], b: [u8], a_size: Int, b_size: Int, row: Int, column: Int) {
  require is_padded(a, a_size), is_padded(b, b_size), 0 <= row <= a.size, 0 <= column <= b.size
  decreases row + column
  claim cell(a, b, row, column) >= cell(a, b, min(row, a_size), min(column, b_size))

  if row > 0 and column > 0 and (row > a_size or column > b_size) {
    padding_is_no_shortcut(a, b, a_size, b_size, row - 1, column)
    padding_is_no_shortcut(a, b, a_size, b_size, row, column - 1)
    padding_is_no_shortcut(a, b, a_size, b_size, row - 1, column - 1)
    if row > 1 and column > 1 {
      padding_is_no_shortcut(a, b, a_size, b_size, row - 2, column - 2)
    }
  }
}

// The furthest row of a diagonal that these edits reach, or -2 if they don't get to it.
pub spec fn reach(a: [u8], b: [u8], edits: Int, diagonal: Int) -> Int {
  opaque

  require edits >= 0
  decreases edits
  claim is_known(a, b, edits, diagonal, result)

  if not is_possible(a, b, edits, diagonal) { return unreached }
  if edits == 0 {
    proof first_frontier(a, b, slide_end(a, b, 0, 0))
    return slide_end(a, b, 0, 0)
  }

  left = reach(a, b, edits - 1, diagonal - 1)
  here = reach(a, b, edits - 1, diagonal)
  right = reach(a, b, edits - 1, diagonal + 1)
  from = furthest_edit(a, b, diagonal, left, here, right)
  proof next_frontier(
    a,
    b,
    edits,
    diagonal,
    left,
    here,
    right,
    from,
    slide_end(a, b, diagonal, from),
  )
  slide_end(a, b, diagonal, from)
}

pub spec fn slide_end(a: [u8], b: [u8], diagonal: Int, from: Int) -> Int {
  require is_cell(a, b, diagonal, from)
  decreases a.size - from
  claim is_slide(a, b, diagonal, from, result)

  if is_cell(a, b, diagonal, from + 1) and a[from] == b[from + diagonal] {
    slide_end(a, b, diagonal, from + 1)
  } else {
    from
  }
}

pub spec fn furthest_edit(
  a: [u8],
  b: [u8],
  diagonal: Int,
  left: Int,
  here: Int,
  right: Int,
) -> Int {
  replaced = here + if is_swap_at(a, b, diagonal, here) { 2 } else { 1 }
  min(max(replaced, max(left, right + 1)), min(a.size, b.size - diagonal))
}

// Two padded sequences are within some edits just if those get past the end of both, on any
// diagonal. `row` is any row that's far enough past them.
pub proof fn reaches_the_padding(
  a: [u8],
  b: [u8],
  a_size: Int,
  b_size: Int,
  edits: Int,
  diagonal: Int,
  row: Int,
) {
  require is_padded(a, a_size), is_padded(b, b_size), edits >= 0
  require a_size <= row <= a.size, b_size + edits <= row <= b.size - edits
  claim if reach(a, b, edits, diagonal) >= row { cell(a, b, a_size, b_size) <= edits }
  claim if diagonal == b_size - a_size and cell(a, b, a_size, b_size) <= edits {
    reach(a, b, edits, diagonal) >= row
  }

  frontier = reach(a, b, edits, diagonal)
  if frontier >= row {
    padding_is_no_shortcut(a, b, a_size, b_size, frontier, frontier + diagonal)
  } else if diagonal == b_size - a_size and cell(a, b, a_size, b_size) <= edits {
    sliding_is_free(a, b, diagonal, a_size, row)
    beyond_frontier(a, b, edits, diagonal, frontier, row)
  }
}
