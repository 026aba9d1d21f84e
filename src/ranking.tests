// The frequencies and distances are on both sides of what fits in one number.
test "hits are in order and distinct, whatever the sizes of their numbers" {
  high = (1 << each(1, 57, 58, 59, 62)) - 1
  far = each(u32(2), 7, 8, u32.max_value())
  var stored = Entries.new()
  for at, frequency in [0, high, high, high - 1, 0, high] {
    _ = stored.add(stored.query([u32(at + 1)]), frequency)
  }

  distances = [1, far, 1, 1, 0, 1]
  var hits = [5, 0, 1, 2, 5, 3, 4, 1].map(position => Hit {
    position: Position(position),
    distance: distances[position],
  })

  rank(edit hits, stored)
  expect hits.map(hit => Int(hit.position))
    == if high > 1 { [4, 2, 5, 3, 0, 1] } else { [4, 2, 5, 0, 3, 1] }
  expect hits.all(hit => hit.distance == distances[hit.position])
}
