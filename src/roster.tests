type Short = Size where it < 6

// A range that's too wide, or a list that's too long, wouldn't make an answer wrong.
test "a roster has just its present entries' range of sizes, and few of the removed ones" (
  steps: List<(Bool, Short)>,
) {
  var roster = Roster.new(), sizes = List<Size>(), is_removed = List<Bool>()
  var present = List<Position>()
  for (is_added, number) in steps {
    if is_added or present.is_empty() {
      present.push(Position(sizes.size))
      roster.add(Position(sizes.size), number)
      sizes.push(number)
      is_removed.push(false)
    } else {
      position = present.remove(number % present.size)
      is_removed[position] = true
      roster.remove(position, sizes[position], is_removed)
    }

    expect roster.positions.filter(position => not is_removed[position]) == present
    expect roster.positions.size - present.size <= roster.positions.size / 4
    expect roster.shortest == (present.map(position => sizes[position]).min() else Int.max_value())
    expect roster.longest == (present.map(position => sizes[position]).max() else 0)
  }
}
