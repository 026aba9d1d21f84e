test "each sequence is found and read back, whether or not it can be packed" {
  var entries = Entries.new(), sequences: List<List<Code>> = [[]]
  for size in 1..=20 {
    for code in [Code(1), 2, 128, 254, 255, 256, 257, 70_000] {
      sequences.push(List.filled_by(size, at => if at == size - 1 { code } else { 1 }))
    }
  }

  for id, codes in sequences {
    expect entries.find(entries.query(codes), _ => {}) is none
    expect entries.add(entries.query(codes), 2 * id) == id
  }

  for id, codes in sequences {
    expect entries.find(entries.query(codes), _ => {}) == EntryId(id)
    expect entries.map_codes(id, code => code) == codes and entries.frequency(id) == 2 * id
  }
}
