test "each sequence is found and read back, whether or not it can be packed" {
  var entries = Entries.new(), sequences: List<List<Code>> = [[]]
  for size in 1..=20 {
    for code in [Code(1), 2, 128, 254, 255, 256, 257, 70_000] {
      sequences.push(List.filled_by(size, at => if at == size - 1 { code } else { 1 }))
    }
  }

  for position, codes in sequences {
    expect entries.position_of(entries.query(codes)) is none
    expect entries.add(entries.query(codes), 2 * position) == position
  }

  for position, codes in sequences {
    expect entries.position_of(entries.query(codes)) == Position(position)
    expect entries.map_codes(position, code => code) == codes
      and entries.frequency(position) == 2 * position
  }
}

// Shared hashes wouldn't make an answer wrong, so no other test would notice a weak one.
test "sequences that differ in a few places are spread over the buckets" {
  (before, after) = each((0, 0), (0, 10), (5, 5), (10, 0))
  var loads = [0; 512]
  for n in 0..4096 {
    varied = List.filled_by(6, at => Code(1 + ((n >> (2 * at)) & 3)))
    codes = List.filled(before, Code(1)) + varied + List.filled(after, Code(1))
    loads[Entries.new().query(codes).hash % 512] += 1
  }

  expect loads.all(load => load <= 24)
}
