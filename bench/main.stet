// Times adding and looking up, and checks some of the answers against measuring every entry.
//
//     bench words|barcodes ENTRIES MAX_DISTANCE

import didyoumean { Dictionary }
import random
import ./harness { UsageError }
import ./inputs { mistype, random_sequence }

const usage = "bench words|barcodes ENTRIES MAX_DISTANCE"
const query_count = 100_000
const checked_count = 20

data WrongLookup { query: Text }

WrongLookup is Shown {
  fn text(self) -> Text { "the lookup of {@query} differs from measuring every entry" }
}

// A letter is repeated here to make it about as common as it is in English.
table Kind | letters: Str | min_size: Int | max_size: Int {
  words    | "eeeeeetttttaaaaooooiiiinnnnssshhhrrrddllccuummwfgypbvkjxqz" | 3 | 14
  barcodes | "ACGT"       | 16            | 16
}

fn Kind.sequence(self, edit rng: random.Rng) -> List<u8> {
  size = @min_size + rng.below(@max_size - @min_size + 1)
  random_sequence(@letters, size, edit rng)
}

// Optimal string alignment distance by the whole table, of which three rows are kept.
fn plain_distance(a: [u8], b: [u8]) -> Int {
  var row = List.filled_by(b.size + 1, j => j), above = copy row, two_above = copy row
  for i in 1..=a.size {
    swap(edit two_above, edit above)
    swap(edit above, edit row)
    row[0] = i
    for j in 1..=b.size {
      row[j] = min(min(above[j], row[j - 1]) + 1, above[j - 1] + Int(a[i - 1] != b[j - 1]))
      if i > 1 and j > 1 and a[i - 1] == b[j - 2] and a[i - 2] == b[j - 1] {
        row[j] = min(row[j], two_above[j - 2] + 1)
      }
    }
  }

  row[b.size]
}

// Returns each match's distance and id. Frequencies fall as ids rise, so those two give the order.
fn measure_every_entry(entries: [List<u8>], query: [u8], max_distance: Int) -> List<(Int, Int)> {
  var found = List<(Int, Int)>()
  for id, entry in entries {
    edits = plain_distance(query, entry)
    if edits <= max_distance { found.push((edits, id)) }
  }

  found.sorted()
}

fn main() {
  [kind_name, count_text, distance_text] = Env.args() else fail UsageError { usage }
  kind = Kind.from_name(kind_name.utf8_lossy()) else fail UsageError { usage }
  count = count_text.to_int() else fail UsageError { usage }
  max_distance = distance_text.to_int() else fail UsageError { usage }
  if count < 1 or max_distance < 0 { fail UsageError { usage } }

  var rng = random.new(1)
  entries = Set.of(List.filled_by(count, _ => kind.sequence(edit rng))).keys()
  queries = List.filled_by(query_count, _ => {
    var typed = copy entries[rng.below(entries.size)]
    mistype(edit typed, kind.letters, edit rng)
    typed
  })

  start = Clock.monotonic()
  var dictionary = Dictionary<u8>.new(max_distance)
  for id, entry in entries { dictionary.add(entry, frequency: entries.size - id) }

  added = Clock.monotonic()
  match_count = queries.sum(query => dictionary.lookup(query, max_distance).size)

  looked_up = Clock.monotonic()
  for query in queries[..checked_count] {
    found: List<(Int, Int)> =
      dictionary.lookup(query, max_distance).map(each => (each.distance, each.id))
    if found != measure_every_entry(entries, query, max_distance) {
      fail WrongLookup { query: query.utf8_lossy() }
    }
  }

  scan_micros = (Clock.monotonic() - looked_up).micros() / checked_count
  lookup_micros = F64((looked_up - added).micros()) / F64(query_count)
  mean_matches = F64(match_count) / F64(query_count)
  Console.print("{entries.size} entries were added in {(added - start).ms()} ms")
  Console.print("a lookup takes {lookup_micros.to_fixed(1)} us")
  Console.print("it finds {mean_matches.to_fixed(1)} matches")
  Console.print("measuring every entry takes {scan_micros} us")
}
