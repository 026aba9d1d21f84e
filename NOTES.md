# Notes

## Open questions about the spec
- **What does adding a sequence a second time mean?** The spec says only that a match appears once.
  Here the frequencies are added together, and the entry keeps its first place in the order, so a
  caller can count uses by adding each one.

## Rules that must always hold
1. A lookup never misses an entry that's within the distance I asked for.
2. It never suggests anything else, and each match has its true distance and frequency. An
   insertion, a deletion, a substitution and an adjacent swap are one edit each, under optimal
   string alignment.
3. No entry is suggested twice.
4. Nearer matches come first, then more frequent ones, then those that I added earlier.
5. A lookup is refused if I ask for more than the dictionary's largest distance, and never otherwise.
6. Adding an entry never loses or changes another, and an add that's refused changes nothing.

## Other rules
- The empty sequence is an entry and a query like any other.
- An entry with a frequency of 0 is still suggested.
