// Lists what remains of a sequence after a few deletions.
//
// A remainder is never built. It's known by its fingerprint, which is the XOR of one hash for each
// of its symbols and that symbol's position, so a fingerprint takes constant time however long the
// sequence is. Two remainders may share one. That only gives a lookup another candidate to measure.

import splitmix

// A number that stands for a symbol. Equal symbols have the same one.
pub type Code = u32
pub type Fingerprint = u32

// A remainder whose deletions were all before `from`. Any further ones are made from there on, so
// that the same ones aren't made again in another order.
data Remainder { fingerprint: Fingerprint, from: Size }

// Returns the fingerprint of every remainder with at most this many deletions, which includes the
// whole sequence. One that's left by different deletions may be listed more than once.
pub fn fingerprints(codes: [Code], max_deletions: Int) -> List<Fingerprint> {
  var tails = tail_fingerprints(codes, 0)
  var level: List<Remainder> = [Remainder { fingerprint: tails[0], from: 0 }]
  var found: List<Fingerprint> = [tails[0]]
  for deletions in 0..min(max_deletions, codes.size) {
    moved_tails = tail_fingerprints(codes, deletions + 1)
    level = delete_one_more(codes, level, tails, moved_tails)
    tails = moved_tails
    for remainder in level { found.push(remainder.fingerprint) }
  }

  found
}

// Deleting a symbol moves the rest of the sequence one place to the left. So the tail that starts
// at that symbol leaves the fingerprint, and the next tail enters it in its new place.
fn delete_one_more(
  codes: [Code],
  level: [Remainder],
  tails: [Fingerprint],
  moved_tails: [Fingerprint],
) -> List<Remainder> {
  var next = List<Remainder>()
  for remainder in level {
    for at in remainder.from..codes.size {
      // Any symbol in a run of equal ones leaves the same remainder as the first does.
      if at > remainder.from and codes[at] == codes[at - 1] { continue }
      fingerprint = remainder.fingerprint ^ tails[at] ^ moved_tails[at + 1]
      next.push(Remainder { fingerprint, from: at + 1 })
    }
  }

  next
}

// Returns what each codes[at..] adds to a fingerprint, when this many symbols before it are gone.
fn tail_fingerprints(codes: [Code], deletions: Size) -> List<Fingerprint> {
  var tails = List.filled(codes.size + 1, Fingerprint(0))
  for at in reverse 0..codes.size { tails[at] = tails[at + 1] ^ hash(codes[at], at - deletions) }
  tails
}

fn hash(code: Code, position: Int) -> Fingerprint {
  u32.wrap(splitmix.mix(((u64.wrap(position) <<% 32) | code) +% splitmix.increment))
}
