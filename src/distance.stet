// Measures optimal string alignment distance, and gives up once it's known to be over a limit.
//
// Picture the usual table, where the cell at (row, column) is the distance between a[..row] and
// b[..column]. Distances never fall along a diagonal, so it's enough to know the furthest row that
// each diagonal reaches with 0 edits, then with 1, and so on (Ukkonen's method). With a limit of 2
// that's five steps at most, and the rest of the work is skipping over equal symbols.

part proofs/distance, proofs/distance_laws

// Optimal string alignment distance. This is the definition that the package's claims rest on.
pub spec fn between<Symbol: Exact>(a: [Symbol], b: [Symbol]) -> Int { cell(a, b, a.size, b.size) }

// The distance between a[..row] and b[..column].
pub spec fn cell<Symbol: Exact>(a: [Symbol], b: [Symbol], row: Int, column: Int) -> Int {
  require 0 <= row <= a.size, 0 <= column <= b.size
  decreases row + column
  claim max(row - column, column - row) <= result <= max(row, column)

  if row == 0 or column == 0 { return row + column }
  deleted = cell(a, b, row - 1, column) + 1
  inserted = cell(a, b, row, column - 1) + 1
  replaced = cell(a, b, row - 1, column - 1) + if a[row - 1] == b[column - 1] { 0 } else { 1 }
  best = min(min(deleted, inserted), replaced)
  if row > 1 and column > 1 and a[row - 1] == b[column - 2] and a[row - 2] == b[column - 1] {
    min(best, cell(a, b, row - 2, column - 2) + 1)
  } else {
    best
  }
}

// The row of a diagonal that takes more edits to get to. A step from it is still outside the table.
const unreached = -2

// Returns the distance between a and b, or none if it's more than the limit. `rows` is scratch
// space, which a caller keeps so that measuring many sequences allocates only once.
pub fn within<Symbol: Equal>(a: [Symbol], b: [Symbol], limit: Int, edit rows: List<Int>) -> Size? {
  claim (result is not none) == (between(a, b) <= limit)
  claim if result is some(edits) { edits == between(a, b) }

  // A diagonal is numbered column - row, and the table's last cell is on this one.
  goal = b.size - a.size
  if goal.abs() > limit { return none }

  // No distance is more than the longer size, so a huge limit needs no more space than that.
  most = min(limit, max(a.size, b.size))
  center = most + 1
  rows.clear()
  rows.grow_to(2 * center + 1, unreached)
  rows[center] = slide(a, b, 0, 0)
  proof first_frontier(a, b, rows[center])
  proof beyond_frontier(a, b, 0, goal, rows[center + goal], a.size)
  if rows[center + goal] == a.size { return 0 }

  for edits in 1..most + 1 {
    // Fewer edits weren't enough, and each diagonal that still matters has its furthest row.
    invariant between(a, b) >= edits
    invariant rows.size == 2 * center + 1
    invariant every at in 0..rows.size {
      if is_possible(a, b, edits - 1, at - center) {
        not is_near(at - center, goal, most - edits + 1)
          or is_frontier(a, b, edits - 1, at - center, rows[at])
      } else {
        rows[at] == unreached
      }
    }

    // The diagonals that these edits can get to, and that the spare ones can leave for the goal.
    spare = most - edits
    first = max(max(-edits, -a.size), goal - spare)
    last = min(min(edits, b.size), goal + spare)

    spec before = rows
    var left = rows[center + first - 1]
    for diagonal in first..last + 1 {
      invariant rows.size == before.size and left == before[center + diagonal - 1]
      invariant every at in 0..rows.size {
        if first <= at - center < diagonal {
          is_frontier(a, b, edits, at - center, rows[at])
        } else {
          rows[at] == before[at]
        }
      }

      here = rows[center + diagonal]
      right = rows[center + diagonal + 1]
      from = after_edit(a, b, diagonal, left, here, right)
      to = slide(a, b, diagonal, from)
      proof next_frontier(a, b, edits, diagonal, left, here, right, from, to)
      rows[center + diagonal] = to
      left = here
    }

    proof beyond_frontier(a, b, edits, goal, rows[center + goal], a.size)
    if rows[center + goal] == a.size { return edits }
  }

  none
}

// Returns the furthest row of a diagonal that one more edit gets to, given the rows that it and its
// two neighbors have reached.
fn after_edit<Symbol: Equal>(
  a: [Symbol],
  b: [Symbol],
  diagonal: Int,
  left: Int,
  here: Int,
  right: Int,
) -> Int {
  proved require -a.size <= diagonal <= b.size
  proved require here == unreached or is_cell(a, b, diagonal, here)
  proved require right <= a.size
  claim is_furthest_edit(a, b, diagonal, left, here, right, result)

  end = min(a.size, b.size - diagonal)
  is_swap =
    0 <= here < end - 1 and a[here] == b[here + diagonal + 1] and a[here + 1] == b[here + diagonal]

  replaced = here + if is_swap { 2 } else { 1 }
  inserted = left
  deleted = right + 1
  min(max(replaced, max(inserted, deleted)), end)
}

// Follows a diagonal for as long as the symbols are equal, which takes no edits.
fn slide<Symbol: Equal>(a: [Symbol], b: [Symbol], diagonal: Int, from: Int) -> Int {
  proved require is_cell(a, b, diagonal, from)
  claim is_slide(a, b, diagonal, from, result)

  end = min(a.size, b.size - diagonal)
  for row in from..end {
    if a[row] != b[row + diagonal] { return row }
  }

  end
}
