# Reviews

## 2027-01-08, of 5f1a0ae
No bug was found. There are three gaps for the owner to decide.

### What was tried
- From a project that imports the package, 2,000 generated archives with 48 million references in
  all, half of them with AVX-512 and half without. Each was built, caught up, saved and opened, and
  3,000 full, partial, mistyped and pasted references were compared with a binary search. They had
  zero and high bytes, stored blanks, references that start others, shared starts of up to 70,000
  bytes, and sizes at the edges of the packing. A planted repeat or swap was always refused rightly.
- 4.4 billion receipts, which is past 32 bits; a restart with 100 million (1.1 s to open, and about
  415 MB); references of 20 MB; and one long branch of 20,000.
- Forged bytes for 10 million records, with forks that tie, rise or fall. None crashed or read
  outside the archive, and the slowest took 7 s to open.
- The demo with odd arguments, the README's example, `stet prove deps`, and an importer's release
  that claims `never panics`.

### For the owner to decide
Each was seen, and README.md and NOTES.md allow each. The likeliest to hurt comes first.

1. **A pasted reference isn't found if it's the start of another.** In ABJ-1, LAG-1, LAG-2, LAG-2-R,
   PHC-1, "LAG-2 " gives none, where the ticket wants LAG-2. Among a million payments of which
   20,000 had a "-R" refund, all 20,000 were missed with a space or a CR LF after them. With plain
   counters, LAG-1 to LAG-1000000, one in ten was missed, with no refunds at all. Those customers
   are still told that there's no record. One read can't do better while a stored reference may end
   with a blank, so this is the first open question in NOTES.md.
2. **If a stored reference ends with a blank, its customer can get a neighbor's receipt.** NOTES.md
   names this for an index that's behind: one that covers LAG-1 and LAG-2 gives LAG-2 for the newly
   added "LAG-2 ". It also happens with a fresh index. In "LAG-2", "LAG-2 ", "LAG-2 -R1",
   "LAG-2 -R2", the second reference pasted with a line feed, "LAG-2 \n", gives LAG-2's receipt.
   Without the two refunds it gives none. Rule 1 permits both. The decision on 1 bears on this too.
3. **Another archive's saved bytes can open with no warning, if the editions are equal.** Save
   ABJ-1, LAG-1, LAG-2 under edition 7, and open that for KAN-1, LAG-7, PHC-1, also at edition 7.
   Then KAN-1 and PHC-1 give none, and "LAG-" gives 2 from position 1, which takes in PHC-1. It's
   the README's gap about a change without a new edition, but mixing up two files is enough, if each
   storage counts its own editions. Should editions have to differ between archives?

## 2027-01-08, of 4ab11ef
No bug was found. This one looked where the last didn't, and adds four gaps to its three.

### What was tried
- An importer whose archive and saved index are real files. Each of 212 archives grew over 20 runs,
  each of which opened what the last had saved. The references were UUIDs, counters, accented names,
  padded columns, URLs, chains of refunds and runs of blanks. All 1.7 million queries agreed with a
  binary search, apart from gap 1 above. The reads were as promised, and every saved file matched
  an encoder that was written apart from the package.
- That importer as a plain, development, `--min` and release build, and the release under valgrind.
  It also builds for ARM, Wasm and JavaScript, but none of those was run.
- 38 tasks looking up while two caught up, under simulation; a deadline and a panic while catching
  up; a lookup inside a `read`; a storage with a `:damaged` failure of its own; records that are
  variants or can't be copied; and copies of a half-built builder.
- The peak memory of opening forged bytes, 200 MB of pasted blanks (0.2 s), and a lookup's time
  before and after the ticket on blanks.
- The benchmarks at tiny sizes. `tmp/load 10 restart` stops with `SavedTooLarge`, since its limit of
  2 bytes a receipt leaves out the fixed 32. That's only the benchmark's own check.

### For the owner to decide
Each was seen. The likeliest to hurt comes first.

4. **Catching up after an insertion succeeds, and gives an index that loses receipts.** In the
   demo's references the city follows the date, so a payment in Abuja after one in Lagos that day
   sorts into the middle. Index the demo's 168,000, insert
   NGPAY-20261228-ABJ-80000000000000000000000000000000 in order, and call `catch_up`. It succeeds,
   but 89 receipts then give none, and "NGPAY-20261228-LAG" counts 0 of its 20. Saved under the
   storage's new edition, that index opens and is just as wrong after a restart. README.md forbids
   inserting, and says that only opening checks the edition. But here the storage did change its
   edition, and `catch_up` has no way to be told. Should it take the edition, as opening does?
5. **References that are stored padded with spaces can't be found without their padding.** With
   "ABJ-1", "LAG-1" and "LAG-2" each padded to 8 bytes, as a fixed-width column has them, "LAG-2"
   and "LAG-2 " give none. README.md says that stored blanks have to be given exactly, but building
   accepts such an archive with no warning. Refusing stored blanks, as proposed for 1 and 2, would
   show this at once, and whoever has such a column would then have to trim it.
6. **Forged bytes can take more memory than README.md gives,** which is "up to 200 bytes for each
   record". Forge forks at bits 8, 1128, 2248 and so on, 1,120 apart, with the right checksum. Opening
   them peaked at 255 bytes a record for a million records, 230 for 10 million, and 318 for 270,000.
   Outsiders can't write the bytes, but the ticket that settled this asks README.md for the figure.
7. **A reference with no blank is a few nanoseconds slower than it was,** where the ticket and rule
   11 say no slower. Against 735f4e0, a full lookup in demo/bench.stet takes about 41 more
   instructions. With 168,000 receipts the best of 100 runs went from 63 to 69 ns, and the median
   from 97 to 99. demo/load.stet with 10 million showed no loss. Beside an 8 ms read nobody would
   notice, so it may only be the rule's wording that should change.
