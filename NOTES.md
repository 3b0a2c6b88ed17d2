# Notes

## Open questions about the spec
- Can the archive change while an index is in use? We take it that it can't, and rules 2 and 4 rely
  on that. After a change, lookups miss receipts with no warning, and a range can hold somebody
  else's. One read can't show that, so the alternative is for storage to have a version number,
  which the index keeps and each lookup checks.
- What does "sorted" mean? We take it to be byte order, with a reference before any longer one that
  starts with it. An archive that's sorted another way, such as ignoring case, is refused.
- What is a "partial reference"? We take it to be the start of a reference, since only those yield
  a range of a sorted archive. The middle or the end of one isn't searched for.
- Can outsiders choose the references? We take it that they can't. Ones that are made to form long
  branches, such as 65 bytes with a single bit set, get right answers but an index that's larger
  than they are, against rule 6. The alternative is to store long branches in another way.

## Rules that must always hold
1. I'm never handed somebody else's receipt.
2. If my receipt is in the archive, its full reference finds it.
3. A lookup reads at most one record, whether the reference is full or partial.
4. A partial reference tells me exactly how many receipts match, and where they are.
5. An archive with unsorted or repeated references gets no index, and any other archive gets one.
6. The index keeps none of the references, so it fits in memory when they don't.

## Other rules that a user would notice
- The empty partial reference matches every receipt, and a full reference is a partial one of itself.
- The empty reference is a valid one, and a reference may be the start of another.
- An empty archive gets an index, and lookups in it read nothing.
- Positions count from 0. When nothing matches a partial reference, `start` is 0.
