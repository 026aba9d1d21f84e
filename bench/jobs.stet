// Times two whole jobs, from the first add to the last lookup. The checksum covers every match and
// its place, so two builds that print the same one gave the same answers.
//
//     jobs speller|pasted|lab [PERCENT OF THE FULL SIZE]
//
// `pasted` is the speller with 300 long entries after its words, which shouldn't slow its lookups.

import didyoumean { Dictionary }
import random
import ./harness { UsageError }
import ./inputs { Job, lab, letters, random_sequence, speller }

const usage = "jobs speller|pasted|lab [PERCENT OF THE FULL SIZE]"

fn pasted_entries() -> List<List<Char>> {
  var rng = random.new(3)
  List.filled_by(300, _ => {
    random_sequence(letters, 1000 + rng.below(59_001), edit rng).map(letter => Char(letter))
  })
}

// Frequencies follow Zipf's law, in an order that has nothing to do with the order of adding.
fn run<Symbol: Key + Plain>(job: Job<Symbol>, extra_entries: [List<Symbol>] = []) {
  count = job.entries.ends.size
  start = Clock.monotonic()
  var dictionary = Dictionary<Symbol>.new(max_distance: 2)
  for at in 0..count {
    dictionary.add(job.entries.at(at), frequency: 10_000_000 / (1 + at * 7919 % count))
  }

  for entry in extra_entries { dictionary.add(entry, frequency: 1) }

  added = Clock.monotonic()
  var match_count = 0, checksum: u64 = 0
  for at in 0..job.queries.ends.size {
    for found in dictionary.lookup(job.queries.at(at), max_distance: 1 + at % 2) {
      match_count += 1
      checksum =
        checksum *% 31 +% u64(found.id + found.distance + found.frequency + found.sequence.size)
    }
  }

  end = Clock.monotonic()
  Console.print("{dictionary.size()} entries, {match_count} matches, checksum {checksum.hex(16)}")
  Log.line(
    "{(end - start).ms()} ms: {(added - start).ms()} to add, {(end - added).ms()} to look up"
  )
}

fn main() {
  arguments = Env.args()
  name = arguments.first() else fail UsageError { usage }
  percent = (if arguments.get(1) is some(text) { text.to_int() } else { 100 })
    else fail UsageError { usage }
  if percent < 1 or arguments.size > 2 { fail UsageError { usage } }

  match name.utf8_lossy() {
    "speller" => run(speller(percent))
    "pasted" => run(speller(percent), pasted_entries())
    "lab" => run(lab(percent))
    else => fail UsageError { usage }
  }
}
