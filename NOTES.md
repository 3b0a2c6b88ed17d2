# Notes

## Open questions about the spec
None.

## Rules that must always hold
1. A full reference finds the covered receipt that has that reference, whatever its neighbors are,
   and never somebody else's. Blanks at its end are ignored, and no other slip is forgiven.
2. A partial reference gives exactly how many of the covered receipts match, and where they are.
3. A lookup reads at most one record, whether the reference is full or partial.
4. An archive gets an index exactly when each reference sorts after the one before it and none ends
   with a blank. Bytes that an earlier version saved for such a reference still open, since that
   can't be seen in them. In that archive a lookup may miss a receipt, rule 6 doesn't hold, and
   "LAG-2 " still counts as LAG-2.
5. Neither an index nor its saved bytes keep any reference, so it fits in memory when they don't.
   The bytes depend only on the edition and on the bits at which neighbors first differ, and every
   later version opens them.
6. An index that was opened or caught up covers the whole archive, and answers every lookup exactly
   as one built afresh does. Saving and catching up leave the old index as it was, whatever happens.
7. An index never passes from one edition to another, by saving, opening or catching up. It's up to
   the caller that no two archives share an edition, since nothing here can tell.
8. No bytes, even forged ones, make opening or a later lookup crash, hang or read outside the
   archive, or make a full reference give somebody else's receipt. This supposes that memory doesn't
   run out.

## Other rules that a user would notice
- The empty partial reference matches every receipt, and a full reference is a partial one of itself.
- The empty reference is a valid one, and a full reference that's all blanks finds it.
- A reference may be the start of another.
- An empty archive gets an index, and lookups in it read nothing.
- When nothing matches a partial reference, `start` is 0.
- Bytes in a format that this version doesn't know are refused as damaged.
