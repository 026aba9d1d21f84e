import ../test/model
import ./helpers { codes_of }

fn pack(codes: [Code]) -> Packed? { Window.new(codes).packed() }

fn pattern_of(codes: [Code]) -> Pattern { Pattern.new(Window.new(codes)) }

fn expect_distances(query: [u8], sequences: [List<u8>]) {
  pattern = pattern_of(codes_of(query))
  for group in sequences.chunks(lanes) {
    rows = group.map(letters => pack(codes_of(letters)) else panic("it fits"))
    edits = pattern.distances(rows.size, lane => rows[lane])
    for lane, letters in group { expect edits[lane] == min(model.distance(query, letters), 3) }

    // With the roles swapped, each lane has a query of its own.
    bytes = pack(codes_of(query)) else continue
    patterns = rows.map(row => Pattern.new(Window.of_packed(row)))
    expect pair_distances(rows.size, lane => patterns[lane], _ => bytes)[..rows.size]
      == edits[..rows.size]
  }
}

test "every pair of short sequences has the full table's distance" {
  sequences = model.all_sequences("abc", 4)
  for query in sequences { expect_distances(query, sequences) }
}

test "so does every pair that differs around the end of the packed bytes" {
  start = "abcabcaabbcc"
  (before, after) = each((start, ""), ("", start))
  sequences = model.all_sequences("ab", 4).map(part => concat([before, part, after]))
  for part in model.all_sequences("ab", 7) {
    expect_distances(concat([before, part, after]), sequences)
  }
}

test "bytes that have a 0 before a code aren't measured" {
  var bytes = [u8(0); capacity]
  bytes[each(1..capacity)] = 7
  expect pattern_of([7]).distances(1, _ => bytes)[0] == not_packed
}

test "a long query is far from everything" {
  expect_distances("a".repeat(each(18, 19, 24, 25, 32, 100)), [copy "a".repeat(16).bytes, []])
}

test "a query's code that's too large for a byte equals no packed code" {
  bytes = pack([1, 254]) else panic("it fits")
  expect pattern_of([257, each(Code(255), 256, 510)]).distances(1, _ => bytes)[0] == 2
}
