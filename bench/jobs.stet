// Times two whole jobs, from the first add to the last lookup. The checksum covers every match and
// its place, so two builds that print the same one gave the same answers.
//
//     jobs speller|pasted|lab [PERCENT OF THE FULL SIZE]
//
// `pasted` is the speller with 300 long entries after its words, which shouldn't slow its lookups.

import didyoumean { Dictionary }
import random

type UsageError {}

UsageError is Shown {
  fn text(self) -> Text { "usage: jobs speller|pasted|lab [PERCENT OF THE FULL SIZE]" }
}

// A letter is repeated here to make it about as common as it is in English.
pub const letters = "eeeeeeeeeeeetttttttttaaaaaaaaoooooooiiiiiiinnnnnnnsssssshhhhhhrrrrrrddddllllcccuuummwwffggyyppbvkjxqz"
const endings = "s ed ing er ers ly tion ness able ment est ful less al ic ity ive ous"

// Sequences that are stored end to end, so that the job's input takes little of its memory.
pub data Sequences<Symbol: Plain> { symbols: List<Symbol> = [], ends: List<u32> = [] }

fn Sequences.push(edit self, sequence: [Symbol]) {
  @symbols.extend(sequence)
  @ends.push(u32(@symbols.size))
}

pub fn Sequences.at(self, at: Int) -> [Symbol] {
  @symbols[(if at == 0 { 0 } else { Int(@ends[at - 1]) })..Int(@ends[at])]
}

pub data Job<Symbol: Plain> { entries: Sequences<Symbol>, queries: Sequences<Symbol> }

pub fn random_sequence(alphabet: Str, size: Int, edit rng: random.Rng) -> List<u8> {
  List.filled_by(size, _ => alphabet[rng.below(alphabet.size)])
}

fn mistype(edit typed: List<u8>, alphabet: Str, edit rng: random.Rng) {
  at = rng.below(typed.size - 1)
  match rng.below(4) {
    0 => typed.insert(at, alphabet[rng.below(alphabet.size)])
    1 => _ = typed.remove(at)
    2 => typed[at] = alphabet[rng.below(alphabet.size)]
    else => typed.swap(at, at + 1)
  }
}

// Each stem is used by several words, most of which have one of the common endings.
fn random_words(count: Int, edit rng: random.Rng) -> List<List<u8>> {
  suffixes = endings.words().list()
  var words = Set<List<u8>>()
  while words.size < count {
    stem = random_sequence(letters, 3 + rng.below(8), edit rng)
    for _ in 0..=rng.below(6) {
      word = concat([stem, if rng.below(4) == 0 { "" } else { suffixes[rng.below(suffixes.size)] }])
      if word.size <= 14 and words.size < count { words.add(word) }
    }
  }

  var shuffled = words.keys()
  rng.shuffle(edit shuffled)
  shuffled
}

pub fn speller(percent: Int) -> Job<Char> {
  var rng = random.new(1), job = Job { entries: Sequences<Char> {}, queries: Sequences<Char> {} }
  words = random_words(5000 * percent, edit rng)
  for word in words { job.entries.push(word.map(letter => Char(letter))) }
  for _ in 0..5000 * percent {
    var typed = copy words[rng.below(words.size)]
    for _ in 0..rng.below(3) { mistype(edit typed, letters, edit rng) }
    if rng.below(10) == 0 {
      typed = random_sequence(letters, 3 + rng.below(12), edit rng)
    }

    job.queries.push(typed.map(letter => Char(letter)))
  }

  job
}

fn pasted_entries() -> List<List<Char>> {
  var rng = random.new(3)
  List.filled_by(300, _ => {
    random_sequence(letters, 1000 + rng.below(59_001), edit rng).map(letter => Char(letter))
  })
}

fn lab(percent: Int) -> Job<u8> {
  var rng = random.new(2), job = Job { entries: Sequences<u8> {}, queries: Sequences<u8> {} }
  for _ in 0..10_000 * percent { job.entries.push(random_sequence("ACGT", 16, edit rng)) }
  for _ in 0..20_000 * percent {
    var bases = copy job.entries.at(rng.below(job.entries.ends.size))
    match rng.below(20) {
      0 => bases = random_sequence("ACGT", 16, edit rng)
      1..=4 => for _ in 0..=rng.below(2) { mistype(edit bases, "ACGTN", edit rng) }
      else => {}
    }

    job.queries.push(bases)
  }

  job
}

// Frequencies follow Zipf's law, in an order that has nothing to do with the order of adding.
fn run<Symbol: Key + Plain>(job: Job<Symbol>, extra_entries: [List<Symbol>] = []) {
  count = job.entries.ends.size
  start = Clock.monotonic()
  var dictionary = Dictionary<Symbol>.new(max_distance: 2)
  for at in 0..count {
    dictionary.add(job.entries.at(at), frequency: 10_000_000 / (1 + at * 7919 % count))
  }

  for entry in extra_entries { dictionary.add(entry, frequency: 1) }

  added = Clock.monotonic()
  var match_count = 0, checksum: u64 = 0
  for at in 0..job.queries.ends.size {
    for found in dictionary.lookup(job.queries.at(at), max_distance: 1 + at % 2) {
      match_count += 1
      checksum =
        checksum *% 31 +% u64(found.id + found.distance + found.frequency + found.sequence.size)
    }
  }

  end = Clock.monotonic()
  Console.print("{dictionary.size()} entries, {match_count} matches, checksum {checksum.hex(16)}")
  Log.line(
    "{(end - start).ms()} ms: {(added - start).ms()} to add, {(end - added).ms()} to look up"
  )
}

fn main() {
  arguments = Env.args()
  name = arguments.first() else fail UsageError {}
  percent = (if arguments.get(1) is some(text) { text.to_int() } else { 100 })
    else fail UsageError {}
  if percent < 1 or arguments.size > 2 { fail UsageError {} }

  match name.utf8_lossy() {
    "speller" => run(speller(percent))
    "pasted" => run(speller(percent), pasted_entries())
    "lab" => run(lab(percent))
    else => fail UsageError {}
  }
}
