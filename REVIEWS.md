# Reviews

## 2027-01-07, of 21770bc

I found no wrong answer and no lost data. I found four bugs in time and one in memory.

### What I tried

Everything ran in optimized builds, from callers that aren't committed.

- 600 random runs of adds, removals, changes of frequency and restarts through JSON, beside a plain
  list with a full-table distance of my own. They had 1 to 600 symbols, entries of up to about 45,
  distances from 0 to the largest Int, many ties, overflowing frequencies, and ids from 0, 2^32 and
  just under 2^55. All 291,430 lookups agreed, and so did the ids and the lists.
- Saved data that's cut short, out of order, repeated or over a limit. Each was refused with a true
  message. Bytes that aren't text, empty Texts and the empty sequence came back as they were.
- The same entries in another order, at another width, and after others had come and gone, to
  compare times. The machine's times can double, so each pair below is from runs made side by side.

### Bugs, worst first

Symbols are bytes unless it says otherwise. Barcodes and reads are distinct, random strings of ACGT.

**1. Costly entries that are added first make short entries' lookups hundreds of times slower.**
- *Input:* At largest distance 3, add 100,000 reads of 200 bases, and then 100,000 barcodes of 16.
  Look up barcodes at 3, with one base changed or none.
- *Right:* About 17 µs each, as it is when the barcodes are added before the reads. The README says
  that lookups far from the costly entries' sizes "skip them all".
- *Seen:* 6,700 µs each, with the same matches. So a million lookups would take nearly two hours and
  not 17 s. With 10,000 reads it's 38 times slower, and with 1,000 it's 3.6 times. At distance 2,
  100,000 reads of 1,000 bases before a million barcodes take a misread barcode from 2.6 µs to
  330 µs, and an exact one from 0.3 µs to 360 µs.

**2. One removal takes over a minute, in a dictionary that's built in a third of a second.**
- *Input:* At largest distance 3, add "test0000" to "test0299", and then 30,000 random names of 12
  letters. Pad each with spaces to 100 bytes, as in a fixed-width file. Remove the 300 in order.
- *Right:* The README says that the slowest removal takes about as long as building the dictionary,
  which is 0.3 s. Padded to 90 bytes, the slowest takes 0.45 s.
- *Seen:* Removing "test0208" took 66 s, and 87 s in a second run. With 15,000 names the slowest took
  22 s, so it grows with the square. Looking up a name at 3 also goes from 16 µs at 90 bytes to
  3,000 µs at 100.

**3. An entry's lookups stay slow after its misreadings have been removed.**
- *Input:* At largest distance 2, add 1,000 barcodes of 40 bases. For each of the first 700, add a
  copy with its third base changed. Then remove those 700 copies, and look up each barcode at 2.
- *Right:* About 1.5 µs each, as in a new dictionary of the same entries. Rule 13 allows three times
  that, and the README says "about as long as in a new dictionary, even those near the removed
  entries". Their one exception is for a dictionary that was too full of near pairs.
- *Seen:* 12 µs on average, which is 8 times as long. A few pairs are enough: among 100,000 barcodes
  of 16, give 100 of them three misreadings each, and then remove all 300. Looking up those 100 takes
  17 times as long as before (1.6 µs against 0.09 µs), though the other barcodes are as fast as ever.

**4. A removed entry's symbols slow every later lookup about five times.**
- *Input:* In a `Dictionary<Char>` at largest distance 2, add one entry of the 300 characters from
  U+4E00 on, and remove it. Add the speller's 500,000 words from bench/jobs.stet, and look up its
  first 100,000 queries at 2.
- *Right:* About 10 µs each, as in a new dictionary of the same entries, or within rule 13's three
  times that. The README says that the first 254 symbols are the fast ones, but also that only one
  case is slower than a new dictionary, and this isn't it. Rule 13 lets it keep the symbols that it
  has seen, which I read as being about memory.
- *Seen:* 45 to 52 µs each. Saving and restoring it brings that back to 10 µs.

**5. The first symbol takes about 35 times its size in memory.**
- *Input:* In a new `Dictionary<Text>`, add one entry whose only symbol is a Text of 10 MB.
- *Right:* About 33 MB for the whole program, as when `["a"]` is added before it. Rule 8 says that no
  single entry can use up the memory, and allows 10 MB plus a fixed amount for each symbol.
- *Seen:* 360 MB. A Text of 1 MB took 35 MB. It only matters where symbols can be very large.

### For the owner to decide

These are named gaps, or follow from the rules as they're written.

- **Should data with no ids left be restored?** With a `next_id` of 2^55, `restore` succeeds, and the
  first `add` of a new entry panics with "the dictionary is too large". So a file can end the program
  later, at a call that has no failure for it.
- **Should `restore` notice a lost entry?** Data with one of its entries left out is restored without
  a warning, since it looks as if that one had been removed. It has no count or checksum.
- **Should there be a limit on all the entries' memory?** At distance 3, a random read of 100 bases
  has enough runs to be indexed, though the README's table has entries costly from 85 symbols. It
  says that runs do this, but DNA always has them. Adding 100,000 such reads, which are 10 MB of
  input, got my program killed on a machine with 24 GB. Reads of 200 bases take a second in all.
- **Should the hashes be seeded?** Adding 100,000 entries of 8 bytes that I chose to collide took
  5.2 s at distance 0, against 0.02 s for others. The README warns of this.

## 2027-01-07, a second review, of 4f88947

I found no wrong answer and no lost data. I found two more bugs in time and a small one in memory.
The code hasn't changed since the review above, so its bugs and questions are still open.

### What I tried

Everything ran from a separate program that had added the package with `stet add`.

- Twelve types of symbol, among them `()`, optionals, lists, tuples, Decimals, i128s, padded records
  and a recursive variant. Runs of adds, removals and restores also went back to earlier copies of
  the dictionary. All 235,988 lookups agreed with a plain list, and so did the ids and the lists. A
  shorter run passed as JavaScript and as Wasm.
- Two million barcodes of 13 to 18 bases, added on four cores between waves of removals, and looked
  up from several cores at once. All 800 sampled lookups agreed with measuring every entry.
- The README's example, odd Chars and the largest numbers through JSON and Bytes, and a release
  whose own claims rest on the package's, for Chars and for a record. They all worked.
- Memory while repetitive entries and families come and go, and after nearly all are removed. Its
  peak was at most 2.2 times the size before the changes, and an idle program gave it back.
- Crowds of misreadings and of wells' names that are then removed, and adding on a busy machine.
  Neither cost more than about twice the time.

### Bugs, worst first

Symbols are bytes unless it says otherwise, and barcodes and reads are random strings of ACGT. Times
are from optimized builds. The "new" dictionary was restored from the slow one in the same run, and
gave as many matches.

**6. A word that came and went in an empty dictionary makes later lookups about 50 times slower.**
- *Input:* At largest distance 2, add "test" and remove it, 3,000 times. Then add 1,000,000 distinct
  barcodes of 16 bases, and look up 5,000 of them at 2.
- *Right:* About 0.8 µs each, or 5 µs with one base changed, as in a new dictionary. Rule 13 allows
  three times that. Its exception doesn't apply, since there were no near pairs among the removed.
- *Seen:* 41 to 46 µs each, and 29 to 46 µs with one base changed. After just 300 times, they take
  8 µs and 11 µs. At distance 3, with 100,000 barcodes, both take 185 µs and not 18 µs. Different
  entries do it too: 2,100 of 6 bases, each removed before the next is added, gave 36 µs. This
  resembles bug 1, but it needs no costly entry, and all of the earlier entries are gone.

**7. A costly entry's lookups get slower each time that it's removed and added again.**
- *Input:* At largest distance 2, add 1,000 reads of 60,000 bases. Remove the first and add it again,
  240 times. Then look it up at 2.
- *Right:* About 0.3 ms, as in a new dictionary. The README says that lookups take about as long as
  there, "even those near the removed entries", and rule 13 allows three times as long.
- *Seen:* 13 to 15 ms, which is 35 to 60 times as long, for the same one match. After 100 times it's
  6 ms. With reads of 10,000 bases it's 14 to 19 times as long, and with 1,000 bases about 4 times.
  The other reads' lookups are as fast as ever.

**8. A lookup takes about seven times the size of a large symbol that it returns.**
- *Input:* In a `Dictionary<Text>` at largest distance 1, add `["a", "b", "c"]`, and then an entry
  whose only symbol is a Text of 10 MB. Look up `["y"]` at 1.
- *Right:* About 10 MB, for the one match. Rule 7 says that no query needs much more memory than
  measuring every entry would.
- *Seen:* The program's peak goes from 31 MB without the lookup to 101 MB with it. Like bug 5, it
  only matters where symbols can be very large.

I have no new questions for the owner.
