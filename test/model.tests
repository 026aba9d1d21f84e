// Slow, plain versions that the tests compare the package with. They're written from SPEC.md and
// NOTES.md, and call nothing of the package's.

// Optimal string alignment distance, by filling in the whole table.
pub fn distance<Symbol: Equal>(a: [Symbol], b: [Symbol]) -> Int {
  var cells = List.filled_by(a.size + 1, i => List.filled_by(b.size + 1, j => i + j))
  for i in 1..=a.size {
    for j in 1..=b.size {
      var best = min(cells[i - 1][j], cells[i][j - 1]) + 1
      best = min(best, cells[i - 1][j - 1] + if a[i - 1] == b[j - 1] { 0 } else { 1 })
      if i > 1 and j > 1 and a[i - 1] == b[j - 2] and a[i - 2] == b[j - 1] {
        best = min(best, cells[i - 2][j - 2] + 1)
      }

      cells[i][j] = best
    }
  }

  cells[a.size][b.size]
}

// Every sequence of these letters up to a size, starting with the empty one.
pub fn all_sequences(letters: [u8], max_size: Size) -> List<List<u8>> {
  var all: List<List<u8>> = [[]], start = 0
  for _ in 0..max_size {
    longer = all[start..].flat_map(shorter => letters.map(letter => concat([shorter, [letter]])))
    start = all.size
    all.append(longer)
  }

  all
}

// What remains of a sequence after at most this many deletions.
pub fn remainders(sequence: [u32], max_deletions: Int) -> Set<List<u32>> {
  var all = Set<List<u32>>()
  all.add(copy sequence)
  if max_deletions == 0 { return all }
  for at in 0..sequence.size {
    all.add_all(remainders(sequence[..at] + sequence[at + 1..], max_deletions - 1))
  }

  all
}

// A removed entry stays in its list, so an entry's id is where it is.
pub data Entry<Symbol: Owned> { sequence: List<Symbol>, frequency: Int, is_present: Bool = true }

pub fn id_of<Symbol: Equal + Owned>(entries: [Entry<Symbol>], sequence: [Symbol]) -> Int? {
  entries.find_where(entry => entry.is_present and entry.sequence == sequence)
}

// Adds an entry to a plain list, and returns where it is.
pub fn add<Symbol: Equal + Copy + Owned>(
  edit entries: List<Entry<Symbol>>,
  sequence: [Symbol],
  frequency: Int,
) -> Int {
  if id_of(entries, sequence) is some(at) {
    entries[at].frequency += frequency
    return at
  }

  entries.push(Entry { sequence, frequency })
  entries.size - 1
}

pub fn remove<Symbol: Equal + Owned>(edit entries: [Entry<Symbol>], sequence: [Symbol]) -> Int? {
  at = try id_of(entries, sequence)
  entries[at].is_present = false
  at
}

pub fn set_frequency<Symbol: Equal + Owned>(
  edit entries: [Entry<Symbol>],
  sequence: [Symbol],
  frequency: Int,
) -> Int? {
  at = try id_of(entries, sequence)
  replace(edit entries[at].frequency, frequency)
}

// A match's sequence, distance, frequency and position.
pub type Row<Symbol> = (List<Symbol>, Int, Int, Int)

// Measures the query against every present entry.
pub fn lookup<Symbol: Equal + Copy + Owned>(
  entries: [Entry<Symbol>],
  query: [Symbol],
  limit: Int,
) -> List<Row<Symbol>> {
  var found = List<Row<Symbol>>()
  for at, entry in entries {
    if not entry.is_present { continue }
    edits = distance(query, entry.sequence)
    if edits <= limit { found.push((entry.sequence, edits, entry.frequency, at)) }
  }

  // The sorts are stable, so the last one decides, and ties are left in the order of adding.
  found.sort_by(row => -row.2)
  found.sort_by(row => row.1)
  found
}
