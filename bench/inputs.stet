// Makes the entries and queries that the benchmarks share. The checksums in test/ depend on each
// number that's drawn here, and on their order.

import random

// A letter is repeated here to make it about as common as it is in English.
pub const letters = "eeeeeeeeeeeetttttttttaaaaaaaaoooooooiiiiiiinnnnnnnsssssshhhhhhrrrrrrddddllllcccuuummwwffggyyppbvkjxqz"
const endings = "s ed ing er ers ly tion ness able ment est ful less al ic ity ive ous"

pub fn random_sequence(alphabet: Str, size: Int, edit rng: random.Rng) -> List<u8> {
  List.filled_by(size, _ => alphabet[rng.below(alphabet.size)])
}

pub fn distinct(count: Int, alphabet: Str, size: Int, edit rng: random.Rng) -> List<List<u8>> {
  var all = Set<List<u8>>()
  while all.size < count { all.add(random_sequence(alphabet, size, edit rng)) }
  all.keys()
}

pub fn mistype(edit typed: List<u8>, alphabet: Str, edit rng: random.Rng) {
  at = rng.below(typed.size - 1)
  match rng.below(4) {
    0 => typed.insert(at, alphabet[rng.below(alphabet.size)])
    1 => _ = typed.remove(at)
    2 => typed[at] = alphabet[rng.below(alphabet.size)]
    else => typed.swap(at, at + 1)
  }
}

// Sequences that are stored end to end, so that the job's input takes little of its memory.
pub data Sequences<Symbol: Plain> { symbols: List<Symbol> = [], ends: List<u32> = [] }

fn Sequences.push(edit self, sequence: [Symbol]) {
  @symbols.extend(sequence)
  @ends.push(u32(@symbols.size))
}

pub fn Sequences.at(self, at: Int) -> [Symbol] {
  @symbols[(if at == 0 { 0 } else { Int(@ends[at - 1]) })..Int(@ends[at])]
}

pub data Job<Symbol: Plain> { entries: Sequences<Symbol>, queries: Sequences<Symbol> }

// Each stem is used by several words, most of which have one of the common endings.
fn random_words(count: Int, edit rng: random.Rng) -> List<List<u8>> {
  suffixes = endings.words().list()
  var words = Set<List<u8>>()
  while words.size < count {
    stem = random_sequence(letters, 3 + rng.below(8), edit rng)
    for _ in 0..=rng.below(6) {
      word = concat([stem, if rng.below(4) == 0 { "" } else { suffixes[rng.below(suffixes.size)] }])
      if word.size <= 14 and words.size < count { words.add(word) }
    }
  }

  var shuffled = words.keys()
  rng.shuffle(edit shuffled)
  shuffled
}

pub fn speller(percent: Int) -> Job<Char> {
  var rng = random.new(1), job = Job { entries: Sequences<Char> {}, queries: Sequences<Char> {} }
  words = random_words(5000 * percent, edit rng)
  for word in words { job.entries.push(word.map(letter => Char(letter))) }
  for _ in 0..5000 * percent {
    var typed = copy words[rng.below(words.size)]
    for _ in 0..rng.below(3) { mistype(edit typed, letters, edit rng) }
    if rng.below(10) == 0 {
      typed = random_sequence(letters, 3 + rng.below(12), edit rng)
    }

    job.queries.push(typed.map(letter => Char(letter)))
  }

  job
}

pub fn lab(percent: Int) -> Job<u8> {
  var rng = random.new(2), job = Job { entries: Sequences<u8> {}, queries: Sequences<u8> {} }
  for _ in 0..10_000 * percent { job.entries.push(random_sequence("ACGT", 16, edit rng)) }
  for _ in 0..20_000 * percent {
    var bases = copy job.entries.at(rng.below(job.entries.ends.size))
    match rng.below(20) {
      0 => bases = random_sequence("ACGT", 16, edit rng)
      1..=4 => for _ in 0..=rng.below(2) { mistype(edit bases, "ACGTN", edit rng) }
      else => {}
    }

    job.queries.push(bases)
  }

  job
}
