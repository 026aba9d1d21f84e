# Notes

## Open questions about the spec
- Does rule 13 cover a dictionary that was only just too full of near pairs to remember neighbors,
  such as a lab with millions of barcodes? If some are removed, a new dictionary of the rest may
  remember them again, while this one waits for its next rebuild. Until then, a query that's an
  entry takes as long as any other, which can be over three times a new dictionary's. I left that,
  since rebuilding sooner would make a removal cost more than a few adds.

## Rules that must always hold
1. A lookup never misses an entry that's within the distance I asked for.
2. It never suggests anything else, and each match has its true distance and frequency. An
   insertion, a deletion, a substitution and an adjacent swap are one edit each, under optimal
   string alignment.
3. No entry is suggested twice.
4. Nearer matches come first, then more frequent ones, then those that I added earlier.
5. A lookup is refused if I ask for more than the dictionary's largest distance, and never otherwise.
6. Adding an entry never loses or changes another, and an add that's refused changes nothing.
7. No query needs much more memory than measuring every entry would.
8. No single entry can use up the memory, however long it is and whatever the largest distance. It
   takes at most about 2 MB to keep and 10 MB while it's being added, plus a fixed amount for each
   symbol. Room that a large dictionary takes as a whole when it grows isn't counted.
9. Rules 1 to 6 hold whether the entries are short, long or a mix, and no entry is refused for what
   it costs.
10. After any adds, removals and changes of frequency, a lookup returns exactly what measuring the
    query against every present entry would. The size, the list, the frequencies and the entries by
    id all agree on which entries those are.
11. Removing an entry, or setting its frequency, never loses or changes another.
12. An id never comes to mean a different entry. An entry's id never changes, and no id is given out
    twice, even after the dictionary has been emptied.
13. Removed entries don't pile up. While entries come and go, memory and the average lookup's time
    stay within about three times those of a new dictionary of the same entries. Beyond that, it may
    keep a few megabytes, 16 bytes for each id ever given out, and the symbols that it has seen.

## Other rules
- The empty sequence is an entry and a query like any other.
- An entry with a frequency of 0 is still suggested.
- An entry that's added again keeps its place among those that were added earlier and later.
- An entry whose frequency is set keeps that place too.
