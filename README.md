# didyoumean

A Stet package that finds every stored sequence within a few edits of a query, such as the commands
that a typo could have been, or the barcodes that a sequencer could have misread. Nearer matches
come first, then more frequent ones, then those that were added earlier.

Add it to your program with `stet add PATH/TO/THIS/FOLDER local/didyoumean`, and then:

```stet
import local/didyoumean { Dictionary }

fn main() {
  var commands = Dictionary<Char>.new(max_distance: 2)
  commands.add("status".char_list(), frequency: 90)
  commands.add("stash".char_list(), frequency: 12)
  commands.add("start".char_list(), frequency: 40)

  for found in commands.lookup("stats".char_list(), max_distance: 2) {
    Console.print("{Text.from_chars(found.sequence)} {found.distance}")
  }
}
```
```text
status 1
start 2
stash 2
```

demo/main.stet is a longer example, with a shell and a lab. To run it:

    stet build demo/main.stet -o tmp/demo && tmp/demo

## Calls

| Call | What it does |
|-|-|
| `Dictionary<Symbol>.new(max_distance)` | Makes an empty dictionary. Its largest distance never changes. |
| `add(sequence, frequency)` | Adds an entry and returns its id, which counts from 0. If the sequence is already there, it keeps its id and the frequencies are added up. A total that's too large for an Int fails with `FrequencyOverflow`. |
| `lookup(query, max_distance)` | Returns a list of `Match { sequence, distance, frequency, id }`. Asking for more than the dictionary's largest distance fails with `DistanceTooLarge`. |
| `frequency(sequence)` | Returns an entry's frequency, or none if there's no such entry. |
| `size()`, `max_distance` | The number of entries, and the largest distance. |

- **A symbol** is any value that can be a Map's key: a byte, a Char, a whole word or your own
  variant. A `Dictionary<u8>` takes strings as they are, which suits ASCII. For other text use Chars,
  or an accented letter counts as several symbols. Case and accents aren't folded.
- **An edit** is an insertion, a deletion, a substitution or a swap of two adjacent symbols. No symbol
  is edited twice (optimal string alignment), so "ca" is 3 edits from "abc".
- **Distances and frequencies** can't be negative. Passing one that is panics, so check a number
  from outside with `Distance.of(n)` or `Frequency.of(n)`.
- **Entries can't be removed.** Build a new dictionary instead.

## Time and memory

Each entry is indexed under a fingerprint of what remains after each way to delete up to
`max_distance` of its symbols, at roughly 20 bytes apiece. A lookup deletes from the query in the
same way, and measures only the entries that it meets. So both suit short entries and small
distances: at distance 3, an entry of 10 symbols has up to 176 remainders, and one of 1,000 has up
to 167 million. The package sets no limit of its own, so limit the size of entries that strangers
supply.

These figures are for random entries, on one core. Words have 3 to 14 letters, and barcodes have 16
bases. Memory is for the whole benchmark.

| Entries | Distance | Adding them | Memory | One lookup | Its matches | Measuring every entry |
|-|-:|-:|-:|-:|-:|-:|
| 96,000 words | 2 | 0.2 s | 90 MB | 19 µs | 84 | 22 ms |
| 910,000 words | 2 | 2.1 s | 770 MB | 58 µs | 191 | 200 ms |
| 1,000,000 barcodes | 1 | 1.2 s | 360 MB | 1.5 µs | 1 | 1.2 s |
| 100,000 barcodes | 2 | 0.4 s | 160 MB | 6 µs | 1 | 110 ms |
| 100,000 barcodes | 3 | 1.6 s | 600 MB | 35 µs | 2 | 120 ms |

    stet build bench/main.stet -o tmp/bench && tmp/bench words 100000 2

## What's proved

For any dictionary of bytes, Chars, Ints or Texts:

- A lookup returns every entry within the distance and nothing else, each once, with its true
  distance and frequency, and in the order above. That holds even when fingerprints collide.
- A lookup is refused exactly when it asks for more than the largest distance.
- `add` stores its sequence with the total frequency, and leaves the other entries and every id as
  they were. It's refused exactly when that total overflows, and then changes nothing.
- Adds and lookups come to an end, and no index is ever out of range. They can still run out of
  memory.

Distance here means the textbook recurrence, which is `cell` in src/distance.stet.

## What's only tested

- Other types of symbol, by an example with a variant.
- That the recurrence is the distance that's meant. Lookups are compared with a separate, plain
  version that measures every entry, on all short sequences, on generated ones, and on a sample of
  queries in dictionaries of about 100,000 entries.
- That fingerprints seldom collide, which only affects speed. The figures above are measured.
