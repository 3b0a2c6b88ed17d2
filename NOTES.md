# Notes

## Open questions about the spec
- What if catching up finds that the index can't be this archive's? That takes forged bytes, or a
  change without a new edition. It shows when the first new reference only adds an ending to the
  last covered one, and the index tests a bit past that one's end. No tree can hold both, so we
  refuse it as mismatched, which the ticket doesn't list. The alternative is to call it damaged,
  but that's promised to come before any read.
- Can outsiders write the saved bytes? We take it that they can't, beyond what rule 8 allows for.
  Forged ones with the right checksum can open, and then miss receipts or give a wrong range. They
  can also describe long branches, which take up to about 200 bytes for each of the archive's
  records to open. With 100 million that's 20 GB, and running out of memory would break rule 8. A
  real archive can have such branches too, so they aren't refused. The alternatives are to sign the
  bytes with a key, or to store long branches in another way.

## Rules that must always hold
1. I'm never handed somebody else's receipt.
2. If my receipt is among those that the index covers, its full reference finds it.
3. A lookup reads at most one record, whether the reference is full or partial.
4. A partial reference tells me exactly how many of the covered receipts match, and where they are.
5. An archive with unsorted or repeated references gets no index, and any other archive gets one.
6. The index keeps none of the references, so it fits in memory when they don't. Nor do its saved
   bytes.
7. An index that was opened or caught up covers the whole archive, and answers every lookup exactly
   as one built afresh does.
8. No bytes, even forged ones, make opening or a later lookup crash, hang or read outside the
   archive, or make a full reference give me somebody else's receipt.
9. Saved bytes depend only on the edition and on the bits at which neighbors first differ, and
   every later version opens them.
10. Saving and catching up leave the old index as it was, whatever happens.

## Other rules that a user would notice
- The empty partial reference matches every receipt, and a full reference is a partial one of itself.
- The empty reference is a valid one, and a reference may be the start of another.
- An empty archive gets an index, and lookups in it read nothing.
- Positions count from 0. When nothing matches a partial reference, `start` is 0.
- An index doesn't remember an edition. The caller gives one each time that it saves or opens.
- Bytes in a format that this version doesn't know are refused as damaged.
