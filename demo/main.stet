// Two programs in one: a shell that corrects mistyped commands, and a lab that matches misread
// barcodes to its samples. Give it your own mistyped commands as arguments.

import didyoumean { Dictionary }

// The commands that have been run. Each use adds 1 to its command's frequency.
const history = "status commit push status stash pull status commit start push checkout stash"

fn correct_commands(typed: [Text]) {
  var commands = Dictionary<Char>.new(max_distance: 2)
  for command in history.words() { commands.add(command.char_list(), frequency: 1) }

  for word in typed {
    matches = commands.lookup(word.char_list(), max_distance: 2)
    names = matches.map(found => Text.from_chars(found.sequence))
    Console.print(match matches {
      [] => "{word}: no such command"
      [best, ..] if best.distance == 0 => "{word}: ok"
      else => "{word}: did you mean {names.join(" or ")}?"
    })
  }
}

data Sample { name: Text, barcode: Text }

const samples: List<Sample> = [
  Sample { name: "soil", barcode: "ACGTACGT" },
  Sample { name: "river", barcode: "TTGGCCAA" },
  Sample { name: "leaf", barcode: "TTGGCCTT" },
]

fn match_barcodes(reads: [Str]) {
  // The barcodes all differ, so an entry's id is its sample's index.
  var barcodes = Dictionary<u8>.new(max_distance: 1)
  for sample in samples { barcodes.add(sample.barcode, frequency: 1) }

  for bases in reads {
    Console.print(match barcodes.lookup(bases, max_distance: 1) {
      [] => "{bases}: no sample"
      // A lab would rather drop a read than give it to the wrong sample.
      [best, next, ..] if next.distance == best.distance => "{bases}: ambiguous"
      [best, ..] => "{bases}: {samples[best.id].name}, at distance {best.distance}"
    })
  }
}

fn main() {
  typed = Env.args().map(argument => argument.utf8_lossy())
  if not typed.is_empty() {
    correct_commands(typed)
    return
  }

  correct_commands(["psuh", "stats", "commit", "rebase"])
  match_barcodes(["ACGTACGT", "ACTGACGT", "TTGCCAA", "TTGGCCAT", "GGGGGGGG"])
}
