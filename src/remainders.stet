// Lists what remains of a sequence after a few deletions.
//
// A remainder is never built. It's known by its fingerprint, which is the XOR of one hash for each
// of its symbols and that symbol's position, so a fingerprint takes constant time however long the
// sequence is. Two remainders may share one. That only gives a lookup another candidate to measure.

part proofs/remainders

import splitmix
import ./distance

// A number that stands for a symbol. Equal symbols have the same one.
pub type Code = u32
pub type Fingerprint = u32

// A remainder whose deletions were all before `from`. Any further ones are made from there on, so
// that the same ones aren't made again in another order.
data Remainder { fingerprint: Fingerprint, from: Size }

// Returns the fingerprint of every remainder with at most this many deletions, which includes the
// whole sequence. One that's left by different deletions may be listed more than once.
pub fn fingerprints(codes: [Code], max_deletions: Int) -> List<Fingerprint> {
  claim every fingerprint: Fingerprint {
    if has_remainder(codes, max_deletions, fingerprint) { result.has(fingerprint) }
  }

  var tails = tail_fingerprints(codes, 0)
  var level: List<Remainder> = [Remainder { fingerprint: tails[0], from: 0 }]
  var found: List<Fingerprint> = [tails[0]]
  proof first_level(codes, level)
  for deletions in 0..min(max_deletions, codes.size) {
    // The level has every remainder with just this many deletions.
    invariant are_tails(codes, deletions, tails) and is_level(codes, deletions, level)
    invariant every fewer in 0..deletions + 1 { has_all(codes, fewer, found) }

    moved_tails = tail_fingerprints(codes, deletions + 1)
    level = delete_one_more(codes, level, tails, moved_tails, proof_only(deletions))
    tails = moved_tails
    found.append(level.map(remainder => remainder.fingerprint))
    proof level_is_found(codes, deletions + 1, level, found)
  }

  found
}

// Deleting a symbol moves the rest of the sequence one place to the left. So the tail that starts
// at that symbol leaves the fingerprint, and the next tail enters it in its new place.
fn delete_one_more(
  codes: [Code],
  level: [Remainder],
  tails: [Fingerprint],
  moved_tails: [Fingerprint],
  deletions: ProofOnly<Size>,
) -> List<Remainder> {
  proved require are_tails(codes, deletions, tails), are_tails(codes, deletions + 1, moved_tails)
  proved require is_level(codes, deletions, level)
  claim is_level(codes, deletions + 1, result)

  var next = List<Remainder>()
  for done, remainder in level {
    invariant every parent in level[..done] {
      has_children(codes, deletions, parent, codes.size, next)
    }

    for at in remainder.from..codes.size {
      invariant every parent in level[..done] {
        has_children(codes, deletions, parent, codes.size, next)
      }

      invariant has_children(codes, deletions, remainder, at, next)

      proof if at > remainder.from and codes[at] == codes[at - 1] {
        same_child(codes, deletions, remainder.fingerprint, at)
      }

      // Any symbol in a run of equal ones leaves the same remainder as the first does.
      if at > remainder.from and codes[at] == codes[at - 1] { continue }
      fingerprint = remainder.fingerprint ^ tails[at] ^ moved_tails[at + 1]
      next.push(Remainder { fingerprint, from: at + 1 })
    }
  }

  proof next_level(codes, deletions, level, next)
  next
}

// Returns what each codes[at..] adds to a fingerprint, when this many symbols before it are gone.
fn tail_fingerprints(codes: [Code], deletions: Size) -> List<Fingerprint> {
  claim are_tails(codes, deletions, result)

  var tails = List.filled(codes.size + 1, Fingerprint(0))
  for at in reverse 0..codes.size {
    invariant every from in at..tails.size { tails[from] == tail(codes, deletions, from) }

    tails[at] = tails[at + 1] ^ hash(codes[at], at - deletions)
  }

  tails
}

fn hash(code: Code, position: Int) -> Fingerprint {
  u32.wrap(splitmix.mix(((u64.wrap(position) <<% 32) | code) +% splitmix.increment))
}

// The claims above, and the dictionary's, are written in terms of these definitions.

// Whether exactly this many deletions from codes[..end] can leave a remainder with this
// fingerprint.
pub spec fn leaves(codes: [Code], end: Int, deletions: Int, fingerprint: Fingerprint) -> Bool {
  require 0 <= end <= codes.size
  decreases end
  claim if result { 0 <= deletions <= end }

  if deletions < 0 or deletions > end { return false }
  if end == 0 { return fingerprint == 0 }
  leaves(codes, end - 1, deletions - 1, fingerprint)
    or leaves(
      codes,
      end - 1,
      deletions,
      fingerprint ^ exact_hash(codes[end - 1], end - 1 - deletions),
    )
}

// Whether at most this many deletions can leave a remainder with this fingerprint.
pub spec fn has_remainder(codes: [Code], max_deletions: Int, fingerprint: Fingerprint) -> Bool {
  any deletions in 0..max_deletions + 1 { leaves(codes, codes.size, deletions, fingerprint) }
}

// Whether the equal symbols of two sequences have equal codes.
pub spec fn codes_agree<Symbol: Exact>(
  a: [Symbol],
  b: [Symbol],
  a_codes: [Code],
  b_codes: [Code],
) -> Bool {
  a_codes.size == a.size and b_codes.size == b.size and every i in 0..a.size {
    every j in 0..b.size {
      if a[i] == b[j] { a_codes[i] == b_codes[j] }
    }
  }
}

// The fact that the index rests on: if two sequences are within a limit, then no more than that
// many deletions from each leave the same remainder.
pub spec fn shared_fingerprint<Symbol: Exact>(
  a: [Symbol],
  b: [Symbol],
  a_codes: [Code],
  b_codes: [Code],
  limit: Int,
) -> Fingerprint {
  opaque

  require codes_agree(a, b, a_codes, b_codes), distance.between(a, b) <= limit
  claim has_remainder(a_codes, limit, result) and has_remainder(b_codes, limit, result)

  shared(a, b, a_codes, b_codes, a.size, b.size).fingerprint
}
