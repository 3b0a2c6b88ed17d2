# Notes

## Open questions about the spec
- Can a stored reference end with a blank? Building accepts one, so we take it that it can, and that
  leaves some pasted references unfound. **With LAG-2 and its refund LAG-2-R, "LAG-2 " still finds
  nothing.** That archive has the same index as LAG-2 and "LAG-2 " (rules 7 and 9), where the one
  read (rule 3) has to go to the second record (rule 2). The alternatives are to refuse such
  references in building, so that blanks can always be ignored, or to allow a second read here.
- Is LAG-2 somebody else's receipt when I ask for "LAG-2 "? We take it that it is only if the index
  covers a receipt stored as "LAG-2 ". One that's behind, forged or for a changed archive may not
  know of that receipt, and can then give LAG-2. No lookup can tell that from a pasted blank, so
  rules 1 and 8 allow it. Refusing such references would settle this too.

## Rules that must always hold
1. I'm never handed somebody else's receipt. Its reference is the one that I gave, or else that one
   without the blanks at its end. No other slip is forgiven.
2. If my receipt is among those that the index covers, its full reference finds it.
3. A lookup reads at most one record, whether the reference is full or partial.
4. A partial reference tells me exactly how many of the covered receipts match, and where they are.
5. An archive with unsorted or repeated references gets no index, and any other archive gets one.
6. The index keeps none of the references, so it fits in memory when they don't. Nor do its saved
   bytes.
7. An index that was opened or caught up covers the whole archive, and answers every lookup exactly
   as one built afresh does.
8. No bytes, even forged ones, make opening or a later lookup crash, hang or read outside the
   archive, or make a full reference give me somebody else's receipt. This supposes that memory
   doesn't run out.
9. Saved bytes depend only on the edition and on the bits at which neighbors first differ, and
   every later version opens them.
10. Saving and catching up leave the old index as it was, whatever happens.
11. A full reference with no blank at its end finds only the receipt that has exactly that
    reference, and ignoring blanks makes it no slower.
12. An index never passes from one edition to another, by saving, opening or catching up.

## Other rules that a user would notice
- The empty partial reference matches every receipt, and a full reference is a partial one of itself.
- The empty reference is a valid one, and a reference may be the start of another.
- A full reference that's all blanks is the empty one with blanks at its end.
- An empty archive gets an index, and lookups in it read nothing.
- Positions count from 0. When nothing matches a partial reference, `start` is 0.
- Bytes in a format that this version doesn't know are refused as damaged.
