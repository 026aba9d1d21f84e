test "a neighbor whose position doesn't fit in a link makes an entry overfull" {
  var links = [Link(0), 0]
  link(edit links, (1 << 30) - 1, 2)
  expect links == [u32.max_value() - 1, 0]
  link(edit links, 1 << 30, 1)
  expect links == overfull
}
