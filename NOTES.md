# Notes

## Open questions about the spec
None.

## Rules that must always hold
1. I'm never handed somebody else's receipt. Its reference is the one that I gave, without any
   blanks at its end. No other slip is forgiven.
2. If my receipt is among those that the index covers, its full reference finds it, with any
   blanks after it and whatever its neighbors are.
3. A lookup reads at most one record, whether the reference is full or partial.
4. A partial reference tells me exactly how many of the covered receipts match, and where they are.
5. An archive gets an index exactly when each reference sorts after the one before it and none ends
   with a blank. Bytes that an earlier version saved for such a reference still open, since that
   can't be seen in them. Rules 2 and 7 don't hold for that archive, and "LAG-2 " counts as LAG-2
   there too.
6. The index keeps none of the references, so it fits in memory when they don't. Nor do its saved
   bytes.
7. An index that was opened or caught up covers the whole archive, and answers every lookup exactly
   as one built afresh does.
8. No bytes, even forged ones, make opening or a later lookup crash, hang or read outside the
   archive, or make a full reference give me somebody else's receipt. This supposes that memory
   doesn't run out.
9. Saved bytes depend only on the edition and on the bits at which neighbors first differ, and
   every later version opens them.
10. Saving and catching up leave the old index as it was, whatever happens.
11. A full reference with no blank at its end finds only the receipt that has exactly that
    reference, and ignoring blanks makes it no slower.
12. An index never passes from one edition to another, by saving, opening or catching up. No two
    archives may share an edition. That's up to the caller, since nothing here can tell.

## Other rules that a user would notice
- The empty partial reference matches every receipt, and a full reference is a partial one of itself.
- The empty reference is a valid one, and a reference may be the start of another.
- A full reference that's all blanks is the empty one with blanks at its end.
- An empty archive gets an index, and lookups in it read nothing.
- Positions count from 0. When nothing matches a partial reference, `start` is 0.
- Bytes in a format that this version doesn't know are refused as damaged.
