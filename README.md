# didyoumean

This Stet package suggests what a mistyped or misread sequence could have been. You fill a
dictionary with entries, such as a shell's commands or a lab's DNA barcodes, and give each a
frequency that says how common it is. A lookup then returns every entry that's within a few edits of
your query. Nearer matches come first, then more frequent ones, then those that were added earlier.

It suits short entries and distances of up to 2 or 3, where a lookup takes microseconds even among a
million entries. If your entries are long or come from strangers, read
[Limits and warnings](#limits-and-warnings) first.

## Getting suggestions

Add the package to your program with `stet add PATH/TO/THIS/FOLDER local/didyoumean`. The first time
on a machine, that takes a few minutes, while Stet checks the package's proofs. This program then
prints each command that's within two edits of "stats", with its distance:

```stet
import local/didyoumean { Dictionary }

fn main() {
  var commands = Dictionary<Char>.new(max_distance: 2)
  commands.add("status".char_list(), frequency: 90)
  commands.add("stash".char_list(), frequency: 12)
  commands.add("start".char_list(), frequency: 40)

  for found in commands.lookup("stats".char_list(), max_distance: 2) {
    Console.print("{Text.from_chars(found.sequence)} {found.distance}")
  }
}
```
```text
status 1
start 2
stash 2
```

demo/main.stet is a longer example, with a shell and a lab. To run it from this folder:

    stet build demo/main.stet -o tmp/demo && tmp/demo

## Changing and saving a dictionary

You can keep one dictionary up to date for as long as your program runs. Each entry has an id that
never changes, so you can key your own data by it. `save` returns plain data, which your program can
write to disk however it likes. This program turns it into JSON and back:

```stet
import json { Json }
import local/didyoumean { Dictionary, Saved }

data Snapshot is Json { commands: Saved<Char> }

fn main() {
  var commands = Dictionary<Char>.new(max_distance: 2)
  commands.add("status".char_list(), frequency: 90)  // This returns the entry's id, which is 0.
  commands.add("stash".char_list(), frequency: 12)
  commands.add("start".char_list(), frequency: 40)

  commands.remove("status".char_list())
  commands.set_frequency("start".char_list(), frequency: 12)
  commands.add("status".char_list(), frequency: 5)  // It's a new entry, so it gets a new id.

  // The restored dictionary gives the same suggestions in the same order, with the same ids.
  written = json.encode(Snapshot { commands: commands.save() })
  restored = Dictionary<Char>.restore(json.decode<Snapshot>(written).commands)
  for entry in restored.entries() {
    Console.print("{entry.id} {Text.from_chars(entry.sequence)} {entry.frequency}")
  }
}
```
```text
1 stash 12
2 start 12
3 status 5
```

## Calls

| Call | What it does |
|-|-|
| `Dictionary<Symbol>.new(max_distance)` | Makes an empty dictionary. Its largest distance never changes. |
| `add(sequence, frequency)` | Adds an entry and returns its id, which is the number of ids given out before it. If the sequence is already there, it keeps its id and the frequencies are added up. A total that's too large for an Int fails with `FrequencyOverflow`. |
| `lookup(query, max_distance)` | Returns a list of `Match { sequence, distance, frequency, id }`. Asking for more than the dictionary's largest distance fails with `DistanceTooLarge`. |
| `frequency(sequence)` | Returns an entry's frequency, or none if there's no such entry. |
| `remove(sequence)` | Removes an entry, and returns the id that it had. If there's no such entry, it returns none and changes nothing. |
| `set_frequency(sequence, frequency)` | Replaces an entry's frequency, and returns the old one. The entry keeps its id, and 0 doesn't remove it. If there's no such entry, it returns none and adds nothing. |
| `entry(id)` | Returns `Entry { sequence, frequency, id }`, or none for any number that isn't a present entry's id. |
| `entries()` | Returns a list of them all, lowest id first. |
| `save()` | Returns `Saved { max_distance, entries, next_id }`, whose entries are as `entries()` lists them. |
| `Dictionary<Symbol>.restore(saved)` | Makes a dictionary that carries on where the saved one left off. Damaged data fails with `DamagedData`, which says what's wrong. |
| `size()`, `max_distance` | These give the number of entries and the largest distance. |

- **A symbol** is any value that can be a Map's key: a byte, a Char, a whole word or your own
  variant. A `Dictionary<u8>` takes strings as they are, which suits ASCII. For other text use Chars,
  or an accented letter counts as several symbols. Case and accents aren't folded.
- **An edit** is an insertion, a deletion, a substitution or a swap of two adjacent symbols. No symbol
  is edited twice (optimal string alignment), so "ca" is 3 edits from "abc".
- **Distances and frequencies** can't be negative. Passing one that is panics, so check a number
  from outside with `Distance.of(n)` or `Frequency.of(n)`.
- **An id** never changes and is never given out twice, so it can be the key of your own data. A
  sequence that's removed and added again is a new entry, with a new id, and counts as added last.
  The largest id is 2^55 - 1, which is 36,028,797,018,963,967.
- **Write `next_id` to disk with the entries.** It's the id that the next new entry gets. That's one
  more than the last entry's unless the newest entries were removed, and then it keeps their ids
  from being given out again. A restored dictionary knows nothing of the ids that were given out
  after the save, so save it together with the data that's keyed by them.
- **Saved data is damaged** if a sequence or an id appears twice, the ids are out of order, or one
  is over the largest id. So is data whose `next_id` isn't above every id, or is over 2^55. An id is
  a `Size`, so if you build the data by hand, check each with `Size.of(n)`. `json.decode` does that.

## Limits and warnings

- **Memory grows steeply with the largest distance and with an entry's length.** Each entry is
  indexed under its *remainders*, which are what's left after each way to delete up to
  `max_distance` of its symbols. Those take 6 to 11 bytes apiece, and about 40 while the entry is
  being added. At distance 3, an entry of 10 symbols has up to 176, and one of 60 has up to 36,051.
- **The package sets no limit on the number of entries or on their total memory,** so limit how many
  strangers supply. Its hashes are fixed, and 100,000 entries that were chosen to collide took 4.5 s
  to add, where others took 0.1 s.
- **An entry with more than 100,000 remainders is *costly*, and isn't indexed.** It's still found
  like any other, but it slows the lookups of queries that are about as long. Because of this limit,
  any entry at any distance takes at most about 2 MB to keep and 10 MB while it's being added, plus
  a fixed amount for each symbol. That doesn't count the room that a large dictionary takes as a
  whole when it grows. The table below says how long a costly entry is.
- **At distance 3, a DNA read of 100 bases is indexed, and 1,000 of them take over 500 MB.**
  Deleting any one of a run of equal symbols leaves the same remainder, so an entry with runs can be
  longer than the table says and still be indexed. DNA always has runs.
- **A very large symbol may take many times its size.** A Text of 10 MB takes about 35 times that if
  it's the dictionary's first symbol, and 7 times when a lookup returns it.
- **Only the first 254 different symbols to be added are fast.** They keep that place even if a
  costly entry brought them, or their entry has been removed. Words took four times as long to look
  up when 3,000 other symbols came before any of their letters, but were no slower when those came
  after. They took about six to nine times as long after 300 other symbols had come and gone, which
  lasts until a save and restore. To be sure of the fast symbols, first add an entry that has your
  common ones, and remove it.
- **An occasional removal takes one to three times as long as building the dictionary.** Usually
  that's a *rebuild*, in which the dictionary indexes its entries again to free the room of removed
  ones. A rebuild changes no id and no answer.

| Largest distance | 0 | 1 | 2 | 3 | 4 | 5 | 6 | 7 | 8, 9 | More |
|-|-:|-:|-:|-:|-:|-:|-:|-:|-:|-:|
| Fewest symbols in a costly entry | never | 100,000 | 447 | 85 | 40 | 27 | 22 | 20 | 18 | 17 |

## What's proved

These hold for every dictionary of bytes, Chars, Ints or Texts, and for one sample variant, whatever
its size and whatever has been removed from it, and for every entry, costly or not. The claims are
at the top of each function in didyoumean.stet, and your own proofs can rest on them. Those about
several calls are in proved.stet.

- A lookup misses no entry that's within the distance that it asks for.
- It suggests nothing else, and each match has its entry's true sequence, id, frequency and
  distance.
- No sequence is suggested twice, and the matches are in the order above.
- A lookup is refused exactly when it asks for more than the largest distance.
- `frequency` finds just the entries, each with its own frequency.
- `add` stores its sequence and the total frequency under the id that it returns, and a new entry
  gets the next id. It leaves every other entry, and the largest distance, as they were.
- `add` is refused exactly when the total is too large for an Int, and then it changes nothing.
- `remove` takes away just the entry that has its sequence, returns that one's id, and lowers the
  size by one. Every other entry keeps its id, sequence and frequency, even through a rebuild.
- `set_frequency` changes just that entry's frequency, and returns the old one.
- Those two return none exactly when the sequence isn't an entry, and then they change nothing.
- `entry` finds just the present entries' ids, each with its own sequence and frequency.
- `entries` lists each present entry once, lowest id first, and `size` is how many it lists.
- No id is given out twice. The next id is above every entry's, and no call lowers it. But a
  restored dictionary starts from the saved next id, so ids that came after the save are used again.
- A new dictionary has no entries.
- `save` gives the largest distance, the next id and just the present entries, and never damaged
  data. It can't change the dictionary.
- `restore` is refused exactly when the data is damaged in one of the ways listed under Calls. It
  can't tell if an entry has been lost or a frequency changed.
- A restored dictionary has the data's largest distance and next id, and just its entries, each with
  its sequence, frequency and id.
- Whatever `save` returns can be restored, and then the list and every lookup's matches are the
  same, in the same order. The next new entry doesn't get the id of one that was removed before the
  save. Writing the data as JSON and reading it back is only tested.
- A sequence that has just been added is the first suggestion for itself, and one that has just been
  removed is suggested for no query.
- `add`, `lookup`, `frequency`, `remove`, `set_frequency`, `entry`, `entries`, `save` and `restore`
  come to an end, and no index or sum in them can fail. Unless you pass a negative distance or
  frequency, they can only panic in their checks of the limits below.

"Distance" there is the textbook recurrence, `between` in src/distance.stet. It's proved to be 0
just for equal sequences, to be the same in both directions, and to be 1 for any one insertion,
deletion, substitution or adjacent swap.

The proofs say nothing about time, or about running out of memory. They assume the claims of Stet's
own libraries, such as its sorts, and that a parallel loop has a plain loop's result. For another
type of symbol, Stet proves a claim again when your program's own claims rely on it.

## What's checked at run time

The package counts in 32 bits, so it has limits that take tens of gigabytes to reach. `add` panics
at about 4 billion entries or different symbols, or if the index outgrows its counts, which takes
billions of remainders. Removed entries count toward those until the next rebuild, and `remove` and
`restore` can panic at the same limits. `add` also panics for a new entry once the largest id has
been given out. `lookup` and `remove` panic if they meet a match that's over 4 billion edits away.
That these panics don't come sooner is only tested, with up to a million entries, two million ids
and the largest id.

## What's only tested

- Tests show that the recurrence is optimal string alignment at distances over 1. They compare
  lookups with a separate, plain version that fills in the whole table for every entry. They do that
  on all short sequences, on generated dictionaries whose indexing, removals and rebuilds come at
  any point, and on a sample of queries among about 100,000 entries.
- Optimized builds give the same answers, on one core and on four. bench/jobs.stet and
  bench/unusual.stet have to give the checksums that the package gave before it was tuned for speed.
- Another program can add the package and run it, and the two programs above print what's shown.
  slow/importer.sh checks that, and is run by hand.
- A lookup's memory is in proportion to the number of entries and the query's size. Adding's is in
  proportion to the remainders, even for entries that repeat themselves.
- One entry takes no more than about 2 MB to keep and 10 MB to add, and it's costly just if it has
  too many remainders.
- Removed entries don't pile up, in memory or in what a lookup has to measure.
- In the loads of test/history.sh, a lookup takes at most three times as long after costly or
  removed entries, and a removal takes at most three times as long as building.
- While the dictionary remembers which entries are near each other, the lookups that this speeds up
  depend only on the present entries.
- A new dictionary that's made from the list of entries gives the same suggestions in the same
  order.
- Restoring's memory doesn't depend on how large the ids are.
- The three failures are worded correctly, and `DamagedData` names the right kind of damage.
- Whatever only affects speed is tested and not proved. For example, different remainders seldom
  share a hash, a search meets few needless entries, and a word's lookup skips the costly ones. The
  figures below are measured.

## Speed

A lookup deletes symbols from the query as indexing does from an entry, and measures only the
entries that share a remainder with it. Where that would be more work than measuring every entry, as
it is for a very long query, it measures every entry instead. A run counts once here too, so padding
doesn't cause that. Each lookup also measures the newest few entries, which wait to be indexed
together. That may add up to about a microsecond.

- **It's fastest** at distances up to 2, with entries of up to 16 symbols that are all among the
  fast ones. Other entries are measured one at a time.
- **A query that's an entry** usually needs no search, because the dictionary remembers which
  entries are near each other. It stops doing that if a great many are, and never does it if the
  largest distance is over 16.
- **A costly entry** takes 4 bytes a symbol to keep, and costs time instead. If a query's size is
  within the lookup's distance of the range from the shortest costly entry to the longest, the
  lookup measures each of them. That's quick unless the distance is large too, and at worst takes
  time in proportion to the size times the distance. Other lookups, such as those of ordinary words,
  skip them all, whether they were added first or last. The speller below is as fast with 300
  entries of 1,000 to 60,000 letters after its words (`tmp/jobs pasted`).
- **Adding to a large dictionary uses up to four cores.** `STET_CORES=1` keeps it to one, and the
  answers are the same. A lookup always uses one.

These two jobs are timed from the first add to the last lookup, with half of the lookups at
distance 1 and half at 2. Memory is for the whole benchmark. The machine is shared, and its times
can double.

| Job | Entries | Lookups | Matches | Four cores | One core | Memory |
|-|-:|-:|-:|-:|-:|-:|
| A speller | 500,000 | 500,000 | 23 million | 2.9 s | 2.9 s | 210 MB |
| A lab | 1,000,000 | 2,000,000 | 2.3 million | 3.3 s | 4.4 s | 660 MB |

    stet build bench/jobs.stet -o tmp/jobs && tmp/jobs speller

The next figures are for random entries, and queries with one mistake. Words have 3 to 14 letters,
and barcodes have 16 bases.

| Entries | Distance | Adding them | Memory | One lookup | Its matches | Measuring every entry |
|-|-:|-:|-:|-:|-:|-:|
| 96,000 words | 2 | 0.1 s | 50 MB | 6 µs | 84 | 27 ms |
| 910,000 words | 2 | 1.0 s | 370 MB | 17 µs | 191 | 240 ms |
| 1,000,000 barcodes | 1 | 0.6 s | 240 MB | 0.9 µs | 1 | 1.4 s |
| 100,000 barcodes | 2 | 0.2 s | 90 MB | 1.8 µs | 1 | 140 ms |
| 100,000 barcodes | 3 | 0.9 s | 300 MB | 16 µs | 2 | 140 ms |

    stet build bench/main.stet -o tmp/bench && tmp/bench words 100000 2

bench/unusual.stet times other loads, such as tiny dictionaries, long entries and whole words.

### While entries come and go

- **A removal** usually takes as long as one to three adds. Over a run of changes, with the slow
  removals included, it came to five in the worst loads that were measured.
- **A rebuild** takes as long as building the dictionary. It happens once the removed entries take
  three quarters as much memory as the present ones, plus half a megabyte.
- **Removing one of many entries that are all near each other** can take up to about three times as
  long as building. The dictionary may have to find what's near each of those entries, and each
  entry that was added after them.
- **`set_frequency`** is one search of a hash table, and **`entry`** is at most a binary search.
  **`entries`** and **`save`** copy them all.
- **`restore`** takes as long as adding the entries, and up to 16 bytes more for each, however large
  their ids are. Four million barcodes took 8 s either way, and 2% more memory to restore.
- **Memory** stays within about three times that of a new dictionary of the same entries, even
  during a rebuild, plus a few megabytes and the symbols that it has seen. Nothing is kept for a
  removed id after the next rebuild.
- **Lookups** take about as long as in a new dictionary, even those near the removed entries, unless
  those took the fast symbols. There's one other slower case. Once the dictionary has stopped
  remembering which entries are near each other, a query that's an entry needs a search. If one
  group of similar entries caused that, removing the group ends it. If many scattered pairs did, it
  lasts until the next rebuild.

| Load | A removal | An add | A lookup | In a new dictionary |
|-|-:|-:|-:|-:|
| `twins`: a third of 101,000 barcodes are removed | 2.9 µs | 2.4 µs | 0.7 µs | 0.8 µs |
| `queue`: the oldest of 1,000 words is replaced 2,000,000 times, in 8 MB | 1.1 µs | 0.7 µs | 0.5 µs | 0.4 µs |
| `same`: 100 of the speller's words come and go 2,000 times | 1.8 µs | 1.2 µs | 5.9 µs | 6.0 µs |
| `long`: 10,000 entries of 60,000 letters pass through the speller, in 350 MB | 1.6 ms | 0.6 ms | | |
| `emptied`: all the speller's words are removed | 5.7 µs | 1.6 µs | | |

    stet build bench/churn.stet -o tmp/churn && tmp/churn queue

slow/churn.sh runs these and seven more. test/history.sh times pairs of dictionaries side by side,
such as one whose costly entries came first and one whose came last.

## Finding your way in the code

didyoumean.stet has the calls and their claims, and NOTES.md has the rules that must always hold.
Each file in src/ begins by saying what it's for. Those files know an entry by its *position*, which
a rebuild changes, and only src/ids.stet turns that into the id that a caller sees.

| To learn | Read, in src/ |
|-|-|
| How entries are stored | alphabet.stet, entries.stet and ids.stet |
| How they're indexed | index.stet, and then listing.stet, filing.stet, sharding.stet and shard.stet |
| How a lookup works | search.stet, and then probing.stet, packed.stet and ranking.stet |
| How near entries are remembered | neighbors.stet, upkeep.stet, pairing.stet and relinking.stet |
| How room is taken back | rebuilding.stet |

A module's tests are beside it. test/ has the tests that go through the package's calls, the plain
model that they compare it with, and scripts that run the benchmarks in bench/. The scripts in slow/
are run by hand. To check a change, run `stet prove --thorough` and then
`stet test --thorough --scripts`.
