type Short = Size where it < 6

// A range that's too wide, or a list that's too long, wouldn't make an answer wrong.
test "a roster has just its present entries' range of sizes, and few of the removed ones" (
  steps: List<(Bool, Short)>,
) {
  var roster = Roster.new(), sizes = List<Size>(), is_removed = List<Bool>()
  var present = List<EntryId>()
  for (is_added, number) in steps {
    if is_added or present.is_empty() {
      present.push(EntryId(sizes.size))
      roster.add(EntryId(sizes.size), number)
      sizes.push(number)
      is_removed.push(false)
    } else {
      id = present.remove(number % present.size)
      is_removed[id] = true
      roster.remove(id, sizes[id], is_removed)
    }

    expect roster.ids.filter(id => not is_removed[id]) == present
    expect roster.ids.size - present.size <= roster.ids.size / 4
    expect roster.shortest == (present.map(id => sizes[id]).min() else Int.max_value())
    expect roster.longest == (present.map(id => sizes[id]).max() else 0)
  }
}
