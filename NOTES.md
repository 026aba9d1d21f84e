# Notes

## Open questions about the spec
There are none.

## Rules that must always hold
1. After any adds, removals and changes of frequency, a lookup returns exactly what measuring the
   query against every present entry would: each entry that's within the distance I asked for, once,
   with its true distance and frequency, and nothing else. An insertion, a deletion, a substitution
   and an adjacent swap are one edit each, under optimal string alignment. The size, the list, the
   frequencies and the entries by id all agree on which entries are present. This rule and the next
   three hold whether the entries are short, long or a mix, and no entry is refused for what it
   costs.
2. Nearer matches come first, then more frequent ones, then those that I added earlier.
3. A lookup is refused if I ask for more than the dictionary's largest distance, and never otherwise.
4. Adding an entry, removing it or setting its frequency never loses or changes another, and an add
   that's refused changes nothing.
5. An id never comes to mean a different entry. An entry's id never changes, and no id is given out
   twice, even after the dictionary has been emptied, or saved and restored.
6. Whatever a dictionary saves can be restored, and saving changes nothing. The restored dictionary
   gives the same suggestions in the same order as the saved one did, and the same list, ids
   included.
7. Restoring refuses damaged data with a failure that says what's wrong, and doesn't panic or
   repair it. Data is damaged if a sequence or an id appears twice, the ids are out of order, or an
   id is larger than any that a dictionary could give out. It's damaged too if its next id isn't
   above every entry's, or is more than one past that limit.
8. Restoring takes about as much time and memory as adding the entries does, however large their
   ids are.
9. No query needs much more memory than measuring every entry would. There's one exception: a very
   large symbol that a lookup returns may take about 7 times its size.
10. No single entry can use up the memory, however long it is and whatever the largest distance. It
    takes at most about 2 MB to keep and 10 MB while it's being added, plus a fixed amount for each
    symbol. Room that a large dictionary takes as a whole when it grows isn't counted. There's one
    exception: a very large symbol may take many times its size, and about 35 times if it's the
    first.
11. Removed entries don't pile up. While entries come and go, memory and the time of lookups, even
    those near the removed entries, stay within about three times those of a new dictionary of the
    same entries. Beyond that, it may keep a few megabytes, 16 bytes for each id ever given out, and
    the symbols that it has seen. There are three exceptions. A dictionary that was too full of
    scattered near pairs may wait for its next rebuild to regain its speed. A removed entry's
    symbols may keep their places among the fast ones until a save and restore. And measuring the
    newest few entries may add up to about a microsecond to any lookup.
12. A lookup that's far from every costly entry's size takes about as long whether those entries
    were added first or last. There are two exceptions. A costly entry's symbols may take the places
    of the fast ones. And measuring the newest few entries may add up to about a microsecond to any
    lookup.
13. No removal takes more than about three times as long as building the dictionary.

## Other rules
- The empty sequence is an entry and a query like any other.
- An entry with a frequency of 0 is still suggested.
- An entry that's added again while it's present, or whose frequency is set, keeps its place among
  those that were added earlier and later.
- If saved data is damaged in several ways, the failure names just one of them.
