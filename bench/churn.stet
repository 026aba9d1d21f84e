// Times loads in which entries come and go, and fails if one gives a wrong answer. Most of them end
// by comparing their lookups with those of a new dictionary of the same entries.
//
//     churn LOAD

import didyoumean { Dictionary }
import random
import ./harness { WrongAnswer, chosen_load, time_lookups, verify }
import ./inputs { distinct, letters, random_sequence }

type Load =
  | twins
  | queue
  | long
  | same
  | similar
  | costly
  | mixed
  | family
  | crowd
  | emptied
  | restart
  | whole

// A dictionary, and the time that its changes have taken.
type Timed {
  dictionary: Dictionary<u8>,
  adds: Int = 0,
  adding: Duration = 0s,
  removals: Int = 0,
  removing: Duration = 0s,
}

// The entries that it starts with aren't timed.
fn Timed.new(entries: [List<u8>]) -> Timed {
  var dictionary = Dictionary<u8>.new(max_distance: 2)
  for at, entry in entries {
    dictionary.add(entry, 10_000_000 / (1 + at * 7919 % entries.size))
  }

  Timed { dictionary }
}

fn Timed.add(edit self, sequence: [u8], frequency: Int = 1) {
  start = Clock.monotonic()
  @dictionary.add(sequence, frequency)
  @adding += Clock.monotonic() - start
  @adds += 1
}

fn Timed.remove(edit self, sequence: [u8]) {
  start = Clock.monotonic()
  verify(@dictionary.remove(sequence) is not none)
  @removing += Clock.monotonic() - start
  @removals += 1
}

// Half of the lookups are at distance 1, and half at 2.
fn distance_of(at: Size) -> Int { 1 + at % 2 }

// Saves and restores the dictionary, which has to give the same answers as before.
fn Timed.restart(edit self, queries: [List<u8>]) {
  saved = @dictionary.save()
  start = Clock.monotonic()
  restored = Dictionary<u8>.restore(saved)
  Console.print("restoring takes {mean(Clock.monotonic() - start, restored.size())} an entry")

  verify(restored.save() == saved)
  for at, query in queries {
    verify(restored.lookup(query, distance_of(at)) == @dictionary.lookup(query, distance_of(at)))
  }

  @dictionary = restored
}

fn Timed.compare_with_new(self, queries: [List<u8>]) {
  entries = @dictionary.entries()
  var new = Dictionary<u8>.new(max_distance: 2)
  for entry in entries { new.add(entry.sequence, entry.frequency) }
  for at, query in queries {
    var expected = new.lookup(query, distance_of(at))
    for edit found in expected { found.id = entries[found.id].id }
    verify(@dictionary.lookup(query, distance_of(at)) == expected)
  }

  ours = time_lookups(@dictionary, queries, distance_of)
  theirs = time_lookups(new, queries, distance_of)
  Console.print(
    "a lookup takes {ours.to_fixed(2)} us, and {theirs.to_fixed(2)} us in a new dictionary"
  )
}

fn mean(total: Duration, count: Int) -> Text {
  "{(F64(total.micros()) / F64(count)).to_fixed(2)} us"
}

fn as_bytes(all: inputs.Sequences<Char>) -> List<List<u8>> {
  List.filled_by(all.ends.size, at => Text.from_chars(all.at(at)).into_bytes())
}

fn speller() -> Timed { Timed.new(as_bytes(inputs.speller(100).entries)) }

// A third of a lab's barcodes are removed, and so is each one that has a twin.
fn twins(edit rng: random.Rng) -> Timed {
  var timed = Timed.new([]), barcodes = distinct(100_000, "ACGT", 16, edit rng)
  for id in 0..1000 {
    var twin = copy barcodes[id]
    twin[id % 16] = if twin[id % 16] == 'A' { 'C' } else { 'A' }
    barcodes.push(twin)
  }

  for barcode in barcodes { timed.add(barcode) }
  verify(timed.dictionary.size() == 101_000)
  before = barcodes.map(barcode => timed.dictionary.lookup(barcode, 2))
  stays = List.filled_by(barcodes.size, id => id >= 1000 and id % 3 != 0)
  for id, barcode in barcodes {
    if not stays[id] { timed.remove(barcode) }
  }

  for id, barcode in barcodes {
    verify(timed.dictionary.lookup(barcode, 2) == before[id].filter(found => stays[found.id]))
  }

  timed.compare_with_new(barcodes)
  timed
}

// The oldest of 1,000 words is replaced, 2,000,000 times.
fn queue(edit rng: random.Rng) -> Timed {
  var timed = Timed.new(distinct(1000, letters, 8, edit rng))
  for id in 0..2_000_000 {
    oldest = timed.dictionary.entry(id) else fail WrongAnswer {}
    timed.remove(oldest.sequence)
    while timed.dictionary.size() < 1000 {
      word = random_sequence(letters, 8, edit rng)
      if timed.dictionary.frequency(word) is none { timed.add(word) }
    }
  }

  ids = timed.dictionary.entries().map(entry => Int(entry.id))
  verify(ids == List.filled_by(1000, at => 2_000_000 + at))
  timed.compare_with_new(distinct(50_000, letters, 8, edit rng))
  timed
}

// Long entries pass through the speller, one at a time. This load is for measuring memory.
fn long(edit rng: random.Rng) -> Timed {
  var timed = speller()
  for _ in 0..10_000 {
    entry = random_sequence(letters, 60_000, edit rng)
    timed.add(entry)
    timed.remove(entry)
  }

  verify(timed.dictionary.size() == 500_000)
  timed
}

// The speller's first 100 words are removed and added again, 2,000 times over.
fn same() -> Timed {
  var timed = speller()
  first = copy timed.dictionary.entries()[..100]
  for _ in 0..2000 {
    for entry in first { timed.remove(entry.sequence) }
    for entry in first { timed.add(entry.sequence, entry.frequency) }
  }

  verify(timed.dictionary.size() == 500_000)
  for at, entry in first {
    verify(timed.dictionary.entry(699_900 + at)?.sequence == entry.sequence)
  }

  timed.compare_with_new(as_bytes(inputs.speller(100).queries))
  timed.compare_with_new(first.map(entry => entry.sequence).repeat(200))
  timed
}

// Entries that differ only in their last three letters pass through a dictionary, each staying for
// the next 50. The lookups are of such entries too.
fn pass_through(take base: Timed, stem: [u8], count: Int, edit rng: random.Rng) -> Timed {
  var timed = base
  names = distinct(10_000, "abcdefghijklmnopqrstuvwxyz", 3, edit rng).map(ending => stem + ending)
  for at in 0..count {
    timed.add(names[at % names.size])
    if at >= 50 { timed.remove(names[(at - 50) % names.size]) }
  }

  timed.compare_with_new(names)
  timed
}

// A few entries take so much of the room that many words come and go between rebuilds.
fn mixed(edit rng: random.Rng) -> Timed {
  heavy = distinct(100, letters, 400, edit rng)
  timed = pass_through(Timed.new(heavy), "t", 200_000, edit rng)
  timed.compare_with_new(heavy.map(entry => copy entry[1..]).repeat(10))
  timed
}

// Barcodes that are all near each other pass through a lab, which then looks up its own.
fn family(edit rng: random.Rng) -> Timed {
  barcodes = distinct(100_000, "ACGT", 16, edit rng)
  timed = pass_through(Timed.new(barcodes), barcodes[0][3..], 50_000, edit rng)
  timed.compare_with_new(barcodes)
  timed
}

// A crowd makes a lab stop remembering neighbors. It's removed once the lab has all its barcodes.
fn crowd(edit rng: random.Rng) -> Timed {
  barcodes = distinct(100_000, "ACGT", 16, edit rng)
  members = distinct(1000, "ACGT", 5, edit rng)
    .map(ending => barcodes[0][5..] + ending)
    .filter(member => not barcodes.has(member))
  var timed = Timed.new([])
  for entry in members + barcodes { timed.add(entry) }
  for member in members { timed.remove(member) }
  timed.compare_with_new(barcodes)

  // Later crowds come and go with no barcodes behind them.
  for _ in 0..100 {
    for member in members { timed.add(member) }
    for member in members { timed.remove(member) }
  }

  timed.compare_with_new(barcodes)
  timed
}

// The speller's words are all added, and then all removed.
fn emptied() -> Timed {
  var timed = Timed.new([])
  words = as_bytes(inputs.speller(100).entries)
  for word in words { timed.add(word) }
  for word in words { timed.remove(word) }
  verify(timed.dictionary.entries() == [])
  timed
}

// The speller loses every other word, is saved and restored, and then loses all but 1,000.
fn restart() -> Timed {
  var timed = Timed.new([])
  job = inputs.speller(100)
  (words, queries) = (as_bytes(job.entries), as_bytes(job.queries))
  for word in words { timed.add(word) }
  for id in 0..words.size by 2 { timed.remove(words[id]) }
  timed.restart(queries)
  for id in 1..498_000 by 2 { timed.remove(words[id]) }

  ids = timed.dictionary.entries().map(entry => Int(entry.id))
  verify(ids == List.filled_by(1000, at => 498_001 + 2 * at))
  timed
}

// The speller is saved and restored whole, so its lookups should be as fast as a new one's.
fn whole() -> Timed {
  var timed = speller()
  queries = as_bytes(inputs.speller(100).queries)
  timed.restart(queries)
  timed.compare_with_new(queries)
  timed
}

fn main() {
  load = Load.all[chosen_load("churn", Load.all.map(each => each.name))]
  var rng = random.new(1)
  timed = match load {
    :twins => twins(edit rng)
    :queue => queue(edit rng)
    :long => long(edit rng)
    :same => same()
    :similar => pass_through(speller(), "tmpfile", 100_000, edit rng)
    :costly => pass_through(speller(), "abcdefghij".repeat(50), 10_000, edit rng)
    :mixed => mixed(edit rng)
    :family => family(edit rng)
    :crowd => crowd(edit rng)
    :emptied => emptied()
    :restart => restart()
    :whole => whole()
  }

  if timed.removals == 0 { return }
  Console.print(
    "a removal takes {mean(timed.removing, timed.removals)}, and an add {mean(timed.adding, timed.adds)}"
  )
}
