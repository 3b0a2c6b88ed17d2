# Reviews

## 2027-01-08, of 5f1a0ae
No bug was found. There are three gaps for the owner to decide.

### What was tried
- From a project that imports the package, 2,000 generated archives with 48 million references in
  all, half of them with AVX-512 and half without. Each was built, caught up, saved and opened, and
  3,000 full, partial, mistyped and pasted references were compared with a binary search. They had
  zero and high bytes, stored blanks, references that start others, shared starts of up to 70,000
  bytes, and sizes at the edges of the packing. A planted repeat or swap was always refused rightly.
- 4.4 billion receipts, which is past 32 bits; a restart with 100 million (1.1 s to open, and about
  415 MB); references of 20 MB; and one long branch of 20,000.
- Forged bytes for 10 million records, with forks that tie, rise or fall. None crashed or read
  outside the archive, and the slowest took 7 s to open.
- The demo with odd arguments, the README's example, `stet prove deps`, and an importer's release
  that claims `never panics`.

### For the owner to decide
Each was seen, and README.md and NOTES.md allow each. The likeliest to hurt comes first.

1. **A pasted reference isn't found if it's the start of another.** In ABJ-1, LAG-1, LAG-2, LAG-2-R,
   PHC-1, "LAG-2 " gives none, where the ticket wants LAG-2. Among a million payments of which
   20,000 had a "-R" refund, all 20,000 were missed with a space or a CR LF after them. With plain
   counters, LAG-1 to LAG-1000000, one in ten was missed, with no refunds at all. Those customers
   are still told that there's no record. One read can't do better while a stored reference may end
   with a blank, so this is the first open question in NOTES.md.
2. **If a stored reference ends with a blank, its customer can get a neighbor's receipt.** NOTES.md
   names this for an index that's behind: one that covers LAG-1 and LAG-2 gives LAG-2 for the newly
   added "LAG-2 ". It also happens with a fresh index. In "LAG-2", "LAG-2 ", "LAG-2 -R1",
   "LAG-2 -R2", the second reference pasted with a line feed, "LAG-2 \n", gives LAG-2's receipt.
   Without the two refunds it gives none. Rule 1 permits both. The decision on 1 bears on this too.
3. **Another archive's saved bytes can open with no warning, if the editions are equal.** Save
   ABJ-1, LAG-1, LAG-2 under edition 7, and open that for KAN-1, LAG-7, PHC-1, also at edition 7.
   Then KAN-1 and PHC-1 give none, and "LAG-" gives 2 from position 1, which takes in PHC-1. It's
   the README's gap about a change without a new edition, but mixing up two files is enough, if each
   storage counts its own editions. Should editions have to differ between archives?
