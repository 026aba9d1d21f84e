// Times loads that are unlike the two jobs, to show whether tuning for those has hurt the others.
// Two builds that print the same checksums gave the same answers.

import didyoumean { Dictionary }
import random

// Makes the dictionary `rounds` times, and looks up each entry with one symbol changed and as it
// is.
fn time<Symbol: Key + Copy + Owned>(
  name: Str,
  entries: [List<Symbol>],
  max_distance: Int,
  rounds: Int = 1,
) {
  var queries = List<List<Symbol>>()
  for at, entry in entries.first_items(20_000) {
    var changed = copy entry
    changed[at % entry.size] = entries[0][0]
    queries.append([changed, entry])
  }

  var adding = 0s, looking = 0s, checksum: u64 = 0
  for _ in 0..rounds {
    start = Clock.monotonic()
    var dictionary = Dictionary<Symbol>.new(max_distance)
    for entry in entries { dictionary.add(entry, frequency: 1) }

    added = Clock.monotonic()
    for query in queries {
      for found in dictionary.lookup(query, max_distance) {
        checksum = checksum *% 31 +% u64(found.id + found.distance + found.frequency)
      }
    }

    adding += added - start
    looking += Clock.monotonic() - added
  }

  Console.print("{name}: {checksum.hex(16)}")
  Log.line("  {adding.ms()} ms to add, {looking.ms()} to look up")
}

fn sequences(count: Int, size: Int, symbols: Int) -> List<List<Int>> {
  var rng = random.new(1)
  List.filled_by(count, _ => List.filled_by(size, _ => rng.below(symbols)))
}

fn main() {
  commands = "status commit push stash pull start checkout".words().map(word => word.char_list())
  time("one command", commands[..1], 2, rounds: 100_000)
  time("seven commands", commands, 2, rounds: 20_000)
  time("distance 0", sequences(500_000, 10, 26), 0)
  time("distance 1", sequences(500_000, 16, 4), 1)
  time("distance 3", sequences(30_000, 12, 26), 3)
  time("crowded", sequences(5000, 5, 6), 2)
  time("long entries", sequences(2000, 100, 26), 2)
  time(
    "one long prefix",
    sequences(20_000, 4, 26).map(end => List.filled_by(30, at => at % 26) + end),
    2,
  )
  time("many symbols", sequences(200_000, 4, 5000), 2)
  time("few words", sequences(50_000, 5, 30).map(title => title.map(n => "word {n}")), 1)
  time("many words", sequences(50_000, 5, 200).map(title => title.map(n => "word {n}")), 1)
  time("counting uses", sequences(2000, 8, 26).repeat(1000), 2)
}
