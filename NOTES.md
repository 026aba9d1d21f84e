# Notes

## Open questions about the spec
None.

## Rules that must always hold
1. A lookup never misses an entry that's within the distance I asked for.
2. It never suggests anything else, and each match has its true distance and frequency. An
   insertion, a deletion, a substitution and an adjacent swap are one edit each, under optimal
   string alignment.
3. No entry is suggested twice.
4. Nearer matches come first, then more frequent ones, then those that I added earlier.
5. A lookup is refused if I ask for more than the dictionary's largest distance, and never otherwise.
6. Adding an entry never loses or changes another, and an add that's refused changes nothing.
7. No query needs much more memory than measuring every entry would.
8. No single entry can use up the memory, however long it is and whatever the largest distance. It
   takes at most about 2 MB to keep and 10 MB while it's being added, plus a fixed amount for each
   symbol. Room that a large dictionary takes as a whole when it grows isn't counted.
9. Rules 1 to 6 hold whether the entries are short, long or a mix, and no entry is refused for what
   it costs.

## Other rules
- The empty sequence is an entry and a query like any other.
- An entry with a frequency of 0 is still suggested.
- An entry that's added again keeps its place among those that were added earlier and later.
