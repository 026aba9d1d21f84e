# Notes

## Open questions about the spec
- **What does adding a sequence a second time mean?** The spec says only that a match appears once.
  Here the frequencies are added together, and the entry keeps its first place in the order, so a
  caller can count uses by adding each one.
- **Should `add` refuse an entry that's too costly to index?** The spec says only that memory grows
  steeply. Here nothing is refused, so one entry of 3,000 symbols at distance 3 can need tens of
  gigabytes. The alternatives are a limit that the caller sets, or measuring such entries on every
  lookup without indexing them.
- **Will strangers supply entries?** The spec doesn't say. Here the hashes are fixed, so entries
  that are chosen to collide take quadratic time to add, though the answers stay right. The
  alternative is a secret seed, which each caller would have to pass.

## Rules that must always hold
1. A lookup never misses an entry that's within the distance I asked for.
2. It never suggests anything else, and each match has its true distance and frequency. An
   insertion, a deletion, a substitution and an adjacent swap are one edit each, under optimal
   string alignment.
3. No entry is suggested twice.
4. Nearer matches come first, then more frequent ones, then those that I added earlier.
5. A lookup is refused if I ask for more than the dictionary's largest distance, and never otherwise.
6. Adding an entry never loses or changes another, and an add that's refused changes nothing.
7. No query needs much more memory than measuring every entry would.

## Other rules
- The empty sequence is an entry and a query like any other.
- An entry with a frequency of 0 is still suggested.
