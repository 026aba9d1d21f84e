// Why the furthest row of each diagonal is enough to know the distance.

part of distance

spec fn is_cell<Symbol: Exact>(a: [Symbol], b: [Symbol], diagonal: Int, row: Int) -> Bool {
  0 <= row <= a.size and 0 <= row + diagonal <= b.size
}

// Whether a diagonal is in the table, and its first cell takes no more than these edits.
spec fn is_possible<Symbol: Exact>(a: [Symbol], b: [Symbol], edits: Int, diagonal: Int) -> Bool {
  -edits <= diagonal <= edits and -a.size <= diagonal <= b.size
}

spec fn is_near(diagonal: Int, goal: Int, spare: Int) -> Bool {
  goal - spare <= diagonal <= goal + spare
}

// Whether the cells of a diagonal that take at most these edits are just those up to this row.
spec fn is_frontier<Symbol: Exact>(
  a: [Symbol],
  b: [Symbol],
  edits: Int,
  diagonal: Int,
  row: Int,
) -> Bool {
  is_cell(a, b, diagonal, row)
    and cell(a, b, row, row + diagonal) <= edits
    and (not is_cell(a, b, diagonal, row + 1) or cell(a, b, row + 1, row + 1 + diagonal) > edits)
}

// What `within` knows of a diagonal after these edits.
spec fn is_known<Symbol: Exact>(
  a: [Symbol],
  b: [Symbol],
  edits: Int,
  diagonal: Int,
  row: Int,
) -> Bool {
  if is_possible(a, b, edits, diagonal) {
    is_frontier(a, b, edits, diagonal, row)
  } else {
    row == unreached
  }
}

// Whether the symbols are equal between two rows of a diagonal, and no further.
spec fn is_slide<Symbol: Exact>(
  a: [Symbol],
  b: [Symbol],
  diagonal: Int,
  from: Int,
  to: Int,
) -> Bool {
  is_cell(a, b, diagonal, from)
    and is_cell(a, b, diagonal, to)
    and from <= to
    and (every row in from..to { a[row] == b[row + diagonal] })
    and (not is_cell(a, b, diagonal, to + 1) or a[to] != b[to + diagonal])
}

proof fn next_column_is_close<Symbol: Exact>(a: [Symbol], b: [Symbol], row: Int, column: Int) {
  require 0 <= row <= a.size, 0 <= column < b.size
  decreases row
  claim cell(a, b, row, column) <= cell(a, b, row, column + 1) + 1

  if row > 0 { next_column_is_close(a, b, row - 1, column) }
}

proof fn next_row_is_close<Symbol: Exact>(a: [Symbol], b: [Symbol], row: Int, column: Int) {
  require 0 <= row < a.size, 0 <= column <= b.size
  decreases column
  claim cell(a, b, row, column) <= cell(a, b, row + 1, column) + 1

  if column > 0 { next_row_is_close(a, b, row, column - 1) }
}

proof fn diagonals_never_fall<Symbol: Exact>(
  a: [Symbol],
  b: [Symbol],
  diagonal: Int,
  from: Int,
  to: Int,
) {
  require is_cell(a, b, diagonal, from), is_cell(a, b, diagonal, to), from <= to
  decreases to - from
  claim cell(a, b, from, from + diagonal) <= cell(a, b, to, to + diagonal)

  if from < to {
    diagonals_never_fall(a, b, diagonal, from, to - 1)
    next_column_is_close(a, b, to - 1, to - 1 + diagonal)
    next_row_is_close(a, b, to - 1, to - 1 + diagonal)
  }
}

proof fn sliding_is_free<Symbol: Exact>(
  a: [Symbol],
  b: [Symbol],
  diagonal: Int,
  from: Int,
  to: Int,
) {
  require is_cell(a, b, diagonal, from), is_cell(a, b, diagonal, to), from <= to
  require every row in from..to { a[row] == b[row + diagonal] }
  decreases to - from
  claim cell(a, b, to, to + diagonal) <= cell(a, b, from, from + diagonal)

  if from < to { sliding_is_free(a, b, diagonal, from, to - 1) }
}

proof fn beyond_frontier<Symbol: Exact>(
  a: [Symbol],
  b: [Symbol],
  edits: Int,
  diagonal: Int,
  frontier: Int,
  row: Int,
) {
  require is_known(a, b, edits, diagonal, frontier)
  claim if row > frontier and is_cell(a, b, diagonal, row) {
    cell(a, b, row, row + diagonal) > edits
  }

  if row > frontier and is_cell(a, b, diagonal, row) and is_possible(a, b, edits, diagonal) {
    diagonals_never_fall(a, b, diagonal, frontier + 1, row)
  }
}

proof fn first_frontier<Symbol: Exact>(a: [Symbol], b: [Symbol], row: Int) {
  require is_slide(a, b, 0, 0, row)
  claim is_frontier(a, b, 0, 0, row)

  sliding_is_free(a, b, 0, 0, row)
}

pub spec fn is_swap_at<Symbol: Exact>(a: [Symbol], b: [Symbol], diagonal: Int, row: Int) -> Bool {
  is_cell(a, b, diagonal, row)
    and is_cell(a, b, diagonal, row + 2)
    and a[row] == b[row + diagonal + 1]
    and a[row + 1] == b[row + diagonal]
}

spec fn is_furthest_edit<Symbol: Exact>(
  a: [Symbol],
  b: [Symbol],
  diagonal: Int,
  left: Int,
  here: Int,
  right: Int,
  row: Int,
) -> Bool {
  replaced = here + if is_swap_at(a, b, diagonal, here) { 2 } else { 1 }
  row == min(max(replaced, max(left, right + 1)), min(a.size, b.size - diagonal))
}

proof fn next_frontier<Symbol: Exact>(
  a: [Symbol],
  b: [Symbol],
  edits: Int,
  diagonal: Int,
  left: Int,
  here: Int,
  right: Int,
  from: Int,
  to: Int,
) {
  require edits >= 1, is_possible(a, b, edits, diagonal)
  require is_known(a, b, edits - 1, diagonal - 1, left)
  require is_known(a, b, edits - 1, diagonal, here)
  require is_known(a, b, edits - 1, diagonal + 1, right)
  require is_furthest_edit(a, b, diagonal, left, here, right, from)
  require is_slide(a, b, diagonal, from, to)
  claim is_frontier(a, b, edits, diagonal, to)

  sliding_is_free(a, b, diagonal, from, to)

  // The next cell has unequal symbols, and each edit that leads to it starts beyond a frontier.
  beyond_frontier(a, b, edits - 1, diagonal - 1, left, to + 1)
  beyond_frontier(a, b, edits - 1, diagonal + 1, right, to)

  // A swap starts a row further back. If that's the frontier, `after_edit` has already made it.
  beyond_frontier(a, b, edits - 1, diagonal, here, to - 1)
}
