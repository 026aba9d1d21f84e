// Measures optimal string alignment distance, and gives up once it's known to be over a limit.
//
// Picture the usual table, where the cell at (row, column) is the distance between a[..row] and
// b[..column]. Distances never fall along a diagonal, so it's enough to know the furthest row that
// each diagonal reaches with 0 edits, then with 1, and so on (Ukkonen's method). With a limit of 2
// that's five steps at most, and the rest of the work is skipping over equal symbols.

// The row of a diagonal that takes more edits to get to. A step from it is still outside the table.
const unreached = -2

// Returns the distance between a and b, or none if it's more than the limit. `rows` is scratch
// space, which a caller keeps so that measuring many sequences allocates only once.
pub fn within<Symbol: Equal>(a: [Symbol], b: [Symbol], limit: Int, edit rows: List<Int>) -> Size? {
  // A diagonal is numbered column - row, and the table's last cell is on this one.
  goal = b.size - a.size
  if goal.abs() > limit { return none }

  // No distance is more than the longer size, so a huge limit needs no more space than that.
  most = min(limit, max(a.size, b.size))
  center = most + 1
  rows.clear()
  rows.grow_to(2 * center + 1, unreached)
  rows[center] = slide(a, b, 0, 0)
  if rows[center + goal] == a.size { return 0 }

  for edits in 1..most + 1 {
    // The diagonals that these edits can get to, and that the spare ones can leave for the goal.
    spare = most - edits
    first = max(max(-edits, -a.size), goal - spare)
    last = min(min(edits, b.size), goal + spare)

    var left = rows[center + first - 1]
    for diagonal in first..last + 1 {
      here = rows[center + diagonal]
      right = rows[center + diagonal + 1]
      rows[center + diagonal] = slide(a, b, diagonal, after_edit(a, b, diagonal, left, here, right))
      left = here
    }

    if rows[center + goal] == a.size { return edits }
  }

  none
}

// Returns the furthest row of a diagonal that one more edit gets to, given the rows that it and its
// two neighbors have reached.
fn after_edit<Symbol: Equal>(
  a: [Symbol],
  b: [Symbol],
  diagonal: Int,
  left: Int,
  here: Int,
  right: Int,
) -> Int {
  end = min(a.size, b.size - diagonal)
  is_swap =
    0 <= here < end - 1 and a[here] == b[here + diagonal + 1] and a[here + 1] == b[here + diagonal]

  replaced = here + if is_swap { 2 } else { 1 }
  inserted = left
  deleted = right + 1
  min(max(replaced, max(inserted, deleted)), end)
}

// Follows a diagonal for as long as the symbols are equal, which takes no edits.
fn slide<Symbol: Equal>(a: [Symbol], b: [Symbol], diagonal: Int, from: Int) -> Int {
  end = min(a.size, b.size - diagonal)
  for row in from..end {
    if a[row] != b[row + diagonal] { return row }
  }

  end
}
