# Notes

## Open questions about the spec
- Do you accept the exception for the fast symbols in rule 18 too? You accepted that a removed
  entry's symbols keep their places among the 254 fast ones. A costly entry's take those places in
  the same way, so if costly entries come first and bring more symbols than that, words can be about
  four times slower. That breaks rule 18, though never for DNA or ASCII text. Giving the places back
  would make some adds as slow as building the dictionary, so I left it. README.md says how to
  avoid it.
- Is a fixed cost of up to about a microsecond acceptable under rules 13 and 18? Each lookup
  measures the newest few entries, which wait to be indexed together, and how many are waiting
  depends on the order of the adds. A lookup that otherwise takes 0.1 µs can take several times
  that, just as it can in two new dictionaries that differ by one entry. Indexing each at once would
  slow adding.

## Rules that must always hold
1. A lookup never misses an entry that's within the distance I asked for.
2. It never suggests anything else, and each match has its true distance and frequency. An
   insertion, a deletion, a substitution and an adjacent swap are one edit each, under optimal
   string alignment.
3. No entry is suggested twice.
4. Nearer matches come first, then more frequent ones, then those that I added earlier.
5. A lookup is refused if I ask for more than the dictionary's largest distance, and never otherwise.
6. Adding an entry never loses or changes another, and an add that's refused changes nothing.
7. No query needs much more memory than measuring every entry would. There's one exception: a very
   large symbol that a lookup returns may take about 7 times its size.
8. No single entry can use up the memory, however long it is and whatever the largest distance. It
   takes at most about 2 MB to keep and 10 MB while it's being added, plus a fixed amount for each
   symbol. Room that a large dictionary takes as a whole when it grows isn't counted. There's one
   exception: a very large symbol may take many times its size, and about 35 times if it's the
   first.
9. Rules 1 to 6 hold whether the entries are short, long or a mix, and no entry is refused for what
   it costs.
10. After any adds, removals and changes of frequency, a lookup returns exactly what measuring the
    query against every present entry would. The size, the list, the frequencies and the entries by
    id all agree on which entries those are.
11. Removing an entry, or setting its frequency, never loses or changes another.
12. An id never comes to mean a different entry. An entry's id never changes, and no id is given out
    twice, even after the dictionary has been emptied, or saved and restored.
13. Removed entries don't pile up. While entries come and go, memory and the time of lookups, even
    those near the removed entries, stay within about three times those of a new dictionary of the
    same entries. Beyond that, it may keep a few megabytes, 16 bytes for each id ever given out, and
    the symbols that it has seen. There are two exceptions. A dictionary that was too full of
    scattered near pairs may wait for its next rebuild to regain its speed. And a removed entry's
    symbols may keep their places among the fast ones until a save and restore.
14. Whatever a dictionary saves can be restored, and saving changes nothing.
15. A restored dictionary gives the same suggestions in the same order as the saved one did, and the
    same list, ids included.
16. Restoring refuses damaged data with a failure that says what's wrong, and doesn't panic or
    repair it. Data is damaged if a sequence or an id appears twice, the ids are out of order, or an
    id is larger than any that a dictionary could give out. It's damaged too if its next id isn't
    above every entry's, or is more than one past that limit.
17. Restoring takes about as much time and memory as adding the entries does, however large their
    ids are.
18. A lookup that's far from every costly entry's size takes about as long whether those entries
    were added first or last.
19. No removal takes more than about three times as long as building the dictionary.

## Other rules
- The empty sequence is an entry and a query like any other.
- An entry with a frequency of 0 is still suggested.
- An entry that's added again keeps its place among those that were added earlier and later.
- An entry whose frequency is set keeps that place too.
- If saved data is damaged in several ways, the failure names just one of them.
