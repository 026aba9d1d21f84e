# Reviews

## 2027-01-07, of 21770bc

I found no wrong answer and no lost data. I found four bugs in time and one in memory.

### What I tried

Everything ran in optimized builds, from callers that aren't committed.

- 600 random runs of adds, removals, changes of frequency and restarts through JSON, beside a plain
  list with a full-table distance of my own. They had 1 to 600 symbols, entries of up to about 45,
  distances from 0 to the largest Int, many ties, overflowing frequencies, and ids from 0, 2^32 and
  just under 2^55. All 291,430 lookups agreed, and so did the ids and the lists.
- Saved data that's cut short, out of order, repeated or over a limit. Each was refused with a true
  message. Bytes that aren't text, empty Texts and the empty sequence came back as they were.
- The same entries in another order, at another width, and after others had come and gone, to
  compare times. The machine's times can double, so each pair below is from runs made side by side.

### Bugs, worst first

Symbols are bytes unless it says otherwise. Barcodes and reads are distinct, random strings of ACGT.

**1. Costly entries that are added first make short entries' lookups hundreds of times slower.**
- *Input:* At largest distance 3, add 100,000 reads of 200 bases, and then 100,000 barcodes of 16.
  Look up barcodes at 3, with one base changed or none.
- *Right:* About 17 µs each, as it is when the barcodes are added before the reads. The README says
  that lookups far from the costly entries' sizes "skip them all".
- *Seen:* 6,700 µs each, with the same matches. So a million lookups would take nearly two hours and
  not 17 s. With 10,000 reads it's 38 times slower, and with 1,000 it's 3.6 times. At distance 2,
  100,000 reads of 1,000 bases before a million barcodes take a misread barcode from 2.6 µs to
  330 µs, and an exact one from 0.3 µs to 360 µs.

**2. One removal takes over a minute, in a dictionary that's built in a third of a second.**
- *Input:* At largest distance 3, add "test0000" to "test0299", and then 30,000 random names of 12
  letters. Pad each with spaces to 100 bytes, as in a fixed-width file. Remove the 300 in order.
- *Right:* The README says that the slowest removal takes about as long as building the dictionary,
  which is 0.3 s. Padded to 90 bytes, the slowest takes 0.45 s.
- *Seen:* Removing "test0208" took 66 s, and 87 s in a second run. With 15,000 names the slowest took
  22 s, so it grows with the square. Looking up a name at 3 also goes from 16 µs at 90 bytes to
  3,000 µs at 100.

**3. An entry's lookups stay slow after its misreadings have been removed.**
- *Input:* At largest distance 2, add 1,000 barcodes of 40 bases. For each of the first 700, add a
  copy with its third base changed. Then remove those 700 copies, and look up each barcode at 2.
- *Right:* About 1.5 µs each, as in a new dictionary of the same entries. Rule 13 allows three times
  that, and the README says "about as long as in a new dictionary, even those near the removed
  entries". Their one exception is for a dictionary that was too full of near pairs.
- *Seen:* 12 µs on average, which is 8 times as long. A few pairs are enough: among 100,000 barcodes
  of 16, give 100 of them three misreadings each, and then remove all 300. Looking up those 100 takes
  17 times as long as before (1.6 µs against 0.09 µs), though the other barcodes are as fast as ever.

**4. A removed entry's symbols slow every later lookup about five times.**
- *Input:* In a `Dictionary<Char>` at largest distance 2, add one entry of the 300 characters from
  U+4E00 on, and remove it. Add the speller's 500,000 words from bench/jobs.stet, and look up its
  first 100,000 queries at 2.
- *Right:* About 10 µs each, as in a new dictionary of the same entries, or within rule 13's three
  times that. The README says that the first 254 symbols are the fast ones, but also that only one
  case is slower than a new dictionary, and this isn't it. Rule 13 lets it keep the symbols that it
  has seen, which I read as being about memory.
- *Seen:* 45 to 52 µs each. Saving and restoring it brings that back to 10 µs.

**5. The first symbol takes about 35 times its size in memory.**
- *Input:* In a new `Dictionary<Text>`, add one entry whose only symbol is a Text of 10 MB.
- *Right:* About 33 MB for the whole program, as when `["a"]` is added before it. Rule 8 says that no
  single entry can use up the memory, and allows 10 MB plus a fixed amount for each symbol.
- *Seen:* 360 MB. A Text of 1 MB took 35 MB. It only matters where symbols can be very large.

### For the owner to decide

These are named gaps, or follow from the rules as they're written.

- **Should data with no ids left be restored?** With a `next_id` of 2^55, `restore` succeeds, and the
  first `add` of a new entry panics with "the dictionary is too large". So a file can end the program
  later, at a call that has no failure for it.
- **Should `restore` notice a lost entry?** Data with one of its entries left out is restored without
  a warning, since it looks as if that one had been removed. It has no count or checksum.
- **Should there be a limit on all the entries' memory?** At distance 3, a random read of 100 bases
  has enough runs to be indexed, though the README's table has entries costly from 85 symbols. It
  says that runs do this, but DNA always has them. Adding 100,000 such reads, which are 10 MB of
  input, got my program killed on a machine with 24 GB. Reads of 200 bases take a second in all.
- **Should the hashes be seeded?** Adding 100,000 entries of 8 bytes that I chose to collide took
  5.2 s at distance 0, against 0.02 s for others. The README warns of this.
