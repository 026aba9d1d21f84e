// Times pairs of dictionaries that should be about as fast as each other. It fails if one of them
// gives a wrong answer, or takes over three times as long as the other.
//
//     history LOAD

import didyoumean { Dictionary }
import random
import ./harness { chosen_load, time_lookups, verify }
import ./inputs { distinct, letters }

type Load =
  | reads_first
  | long_reads_first
  | same_word_gone
  | many_words_gone
  | replaced_read
  | padded
  | crowd_among_costly
  | any_crowd
  | misreadings_gone
  | copies_gone
  | some_misreadings_gone
  | reads_before_few
  | reads_before_words

data TooSlow {}

TooSlow is Shown {
  fn text(self) -> Text { "that's over three times as long" }
}

fn dictionary_of(max_distance: Int, entries: [List<u8>]) -> Dictionary<u8> {
  var dictionary = Dictionary<u8>.new(max_distance)
  for entry in entries { dictionary.add(entry, 1) }
  dictionary
}

// Returns each match's id and distance, at the largest distance.
fn ids_near(dictionary: Dictionary<u8>, query: [u8]) -> List<(Int, Int)> {
  dictionary.lookup(query, dictionary.max_distance).map(found => (found.id, found.distance))
}

fn sequences_near(dictionary: Dictionary<u8>, query: [u8]) -> List<(List<u8>, Int)> {
  dictionary.lookup(query, dictionary.max_distance).map(found => (found.sequence, found.distance))
}

fn compare_times(what: Str, ours: F64, theirs: F64) {
  Console.print("{what} takes {ours.to_fixed(2)} us, against {theirs.to_fixed(2)}")
  if ours > 3.0 * theirs { fail TooSlow {} }
}

// The two take turns, and each one's best counts, so that a busy machine doesn't decide.
fn take_turns(
  what: Str,
  ours: Dictionary<u8>,
  our_queries: [List<u8>],
  theirs: Dictionary<u8>,
  their_queries: [List<u8>],
) {
  var best = (F64.infinity(), F64.infinity())
  for _ in 0..15 {
    best.0 = min(best.0, time_lookups(ours, our_queries, _ => ours.max_distance))
    best.1 = min(best.1, time_lookups(theirs, their_queries, _ => theirs.max_distance))
  }

  compare_times(what, best.0, best.1)
}

fn compare_lookups(what: Str, ours: Dictionary<u8>, theirs: Dictionary<u8>, queries: [List<u8>]) {
  for query in queries {
    verify(sequences_near(ours, query) == sequences_near(theirs, query))
  }

  take_turns(what, ours, queries, theirs, queries)
}

fn misread(barcode: [u8], at: Int) -> List<u8> {
  var bases = copy barcode
  bases[at] = if bases[at] == 'A' { 'C' } else { 'A' }
  bases
}

fn compare_barcodes(ours: Dictionary<u8>, theirs: Dictionary<u8>, barcodes: [List<u8>]) {
  misreadings = List.filled_by(barcodes.size, at => misread(barcodes[at], at % barcodes[at].size))
  compare_lookups("a barcode", ours, theirs, barcodes)
  compare_lookups("a misreading", ours, theirs, misreadings)
}

// 100,000 costly reads are added before the barcodes, or after them.
fn reads_first(max_distance: Int, read_size: Int, barcodes: [List<u8>], edit rng: random.Rng) {
  reads = distinct(100_000, "ACGT", read_size, edit rng)
  ours = dictionary_of(max_distance, reads + barcodes)
  verify(ids_near(ours, barcodes[0]).first() == (100_000, 0))
  verify(ids_near(ours, reads[0][..read_size - 1]) == [(0, 1)])
  compare_barcodes(ours, dictionary_of(max_distance, barcodes + reads), barcodes[..250])
}

// Each word is removed before the next is added, and then come a million barcodes.
fn words_gone(words: [List<u8>], edit rng: random.Rng) {
  barcodes = distinct(1_000_000, "ACGT", 16, edit rng)
  var ours = Dictionary<u8>.new(2)
  for word in words {
    ours.add(word, 1)
    ours.remove(word)
  }

  for barcode in barcodes { ours.add(barcode, 1) }
  verify(ids_near(ours, barcodes[0]).first() == (words.size, 0))
  verify(ours.size() == 1_000_000 and ids_near(ours, words[0]) == [])
  compare_barcodes(ours, dictionary_of(2, barcodes), barcodes[..5000])
}

// The first of 1,000 reads is removed and added again, 240 times.
fn replaced_read(edit rng: random.Rng) {
  reads = distinct(1000, "ACGT", 60_000, edit rng)
  var ours = dictionary_of(2, reads)
  for _ in 0..240 {
    ours.remove(reads[0])
    ours.add(reads[0], 1)
  }

  verify(ours.size() == 1000 and ours.entry(0) is none and ours.entry(1238) is none)
  verify(ids_near(ours, reads[0]) == [(1239, 0)] and ids_near(ours, reads[1]) == [(1, 0)])
  compare_lookups("the replaced read", ours, dictionary_of(2, reads), reads[..1])
}

// Builds a dictionary, and removes in order the crowd that's at entries[from..to]. The best of
// three tries counts.
fn compare_removals(max_distance: Int, entries: [List<u8>], from: Int, to: Int) -> Dictionary<u8> {
  var dictionary = Dictionary<u8>.new(max_distance), best = (forever, forever)
  for _ in 0..3 {
    start = Clock.monotonic()
    dictionary = dictionary_of(max_distance, entries)
    building = Clock.monotonic() - start

    var slowest = 0s
    for id in from..to {
      before = Clock.monotonic()
      verify(dictionary.remove(entries[id]) == id)
      slowest = max(slowest, Clock.monotonic() - before)
    }

    best = (min(best.0, slowest), min(best.1, building))
  }

  verify(dictionary.size() == entries.size - (to - from))
  compare_times("the slowest removal", F64(best.0.micros()), F64(best.1.micros()))
  dictionary
}

fn padded_to(width: Int, names: [List<u8>]) -> List<List<u8>> {
  names.map(name => name + List.filled(width - name.size, u8(' ')))
}

fn test_names() -> List<List<u8>> { List.filled_by(300, n => "test{n.zero_pad(4)}".into_bytes()) }

// Names from a file of fixed width, which begins with 300 that are nearly the same.
fn padded(edit rng: random.Rng) {
  names = distinct(30_000, "abcdefghijklmnopqrstuvwxyz", 12, edit rng)
  narrow = dictionary_of(3, padded_to(90, test_names() + names))
  for width in [90, 100, 120] {
    (crowd, others) = (padded_to(width, test_names()), padded_to(width, names))
    whole = dictionary_of(3, crowd + others)
    take_turns("a name of {width} bytes", whole, others[..100], narrow, padded_to(90, names[..100]))

    ours = compare_removals(3, crowd + others, 0, 300)
    verify(ids_near(ours, crowd[208]) == [] and ids_near(ours, others[0]).first() == (300, 0))
  }
}

// Half of the records fill their width, so they're costly, and are as long as the indexed ones.
fn crowd_among_costly(edit rng: random.Rng) {
  names = padded_to(100, test_names() + distinct(10_000, letters, 12, edit rng))
  _ = compare_removals(3, names + distinct(10_000, letters, 100, edit rng), 0, 300)
}

// Draws a dictionary, and a place in it for a crowd. Its entries may be near each other or far
// apart, be padded on either side, and have costly ones among them.
fn any_crowd(edit rng: random.Rng) {
  max_distance = 2 + rng.below(2)
  alphabet = ["ACGT", letters][rng.below(2)]
  size = 8 + rng.below(9)
  padding = List.filled([0, 0, 40, 600][rng.below(4)], u8(' '))
  is_on_left = rng.below(2) == 0
  count = 3000 + rng.below(12_000)
  from = count * rng.below(3) / 2
  costly_count = 2000 * rng.below(2)
  Console.print(
    "distance {max_distance}, {count} of {size} + {padding.size}, {costly_count} costly:"
  )

  others = distinct(count, alphabet, size, edit rng)
  crowd = List.filled_by(600, n => n.zero_pad(size).into_bytes())
  entries = (others[..from] + crowd + others[from..]).map(entry => if is_on_left {
    padding + entry
  } else {
    entry + padding
  })

  costly = distinct(costly_count, letters, size + 600, edit rng)
  _ = compare_removals(max_distance, entries + costly, from, from + crowd.size)
}

fn three_misreadings(barcode: [u8]) -> List<List<u8>> { [2, 7, 12].map(at => misread(barcode, at)) }

// Of 100,000 barcodes, 100 have three misreadings each, which are then removed.
fn misreadings_gone(edit rng: random.Rng) {
  barcodes = distinct(100_000, "ACGT", 16, edit rng)
  var ours = dictionary_of(2, barcodes)
  before = barcodes[..100].map(barcode => ours.lookup(barcode, 2))
  misreadings = barcodes[..100].flat_map(barcode => three_misreadings(barcode))
  for misreading in misreadings { ours.add(misreading, 1) }
  for misreading in misreadings { ours.remove(misreading) }

  verify(barcodes[..100].map(barcode => ours.lookup(barcode, 2)) == before)
  compare_lookups("a barcode", ours, dictionary_of(2, barcodes), barcodes[..100])
}

// Of 1,000 barcodes that are too long to pack, 700 have one misreading, which is then removed.
fn copies_gone(edit rng: random.Rng) {
  barcodes = distinct(1000, "ACGT", 40, edit rng)
  copies = barcodes[..700].map(barcode => misread(barcode, 2))
  var ours = dictionary_of(2, barcodes + copies)
  for misreading in copies { ours.remove(misreading) }
  for id, barcode in barcodes { verify(ids_near(ours, barcode) == [(id, 0)]) }
  compare_lookups("a barcode", ours, dictionary_of(2, barcodes), barcodes[..700])

  verify(ours.add(copies[0], 1) == 1700 and ids_near(ours, barcodes[0]) == [(0, 0), (1700, 1)])
}

// One of those barcodes has three misreadings, of which two are removed and then the third.
fn some_misreadings_gone(edit rng: random.Rng) {
  barcodes = distinct(1000, "ACGT", 40, edit rng)
  misreadings = three_misreadings(barcodes[0])
  var ours = dictionary_of(2, barcodes + misreadings)
  for misreading in misreadings[..2] { ours.remove(misreading) }
  verify(ids_near(ours, barcodes[0]) == [(0, 0), (1002, 1)])
  compare_lookups(
    "with one left, it",
    ours,
    dictionary_of(2, barcodes + misreadings[2..]),
    barcodes[..1],
  )

  ours.remove(misreadings[2])
  verify(ids_near(ours, barcodes[0]) == [(0, 0)])
  compare_lookups("with none, it", ours, dictionary_of(2, barcodes), barcodes[..1])
}

fn main() {
  load = Load.all[chosen_load("history", Load.all.map(each => each.name))]
  var rng = random.new(1)
  match load {
    :reads_first => reads_first(3, 200, distinct(100_000, "ACGT", 16, edit rng), edit rng)
    :long_reads_first => reads_first(2, 1000, distinct(1_000_000, "ACGT", 16, edit rng), edit rng)
    :same_word_gone => words_gone(List.filled(3000, copy "test".bytes), edit rng)
    :many_words_gone => words_gone(distinct(2100, "ACGT", 6, edit rng), edit rng)
    :replaced_read => replaced_read(edit rng)
    :padded => padded(edit rng)
    :crowd_among_costly => crowd_among_costly(edit rng)
    :any_crowd => for _ in 0..24 { any_crowd(edit rng) }
    :misreadings_gone => misreadings_gone(edit rng)
    :copies_gone => copies_gone(edit rng)
    :some_misreadings_gone => some_misreadings_gone(edit rng)
    :reads_before_few => reads_first(2, 1000, distinct(1000, "ACGT", 40, edit rng), edit rng)
    :reads_before_words => reads_first(3, 200, distinct(3000, letters, 12, edit rng), edit rng)
  }
}
