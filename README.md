# receipts

A Stet package that finds a receipt in a sorted archive with one read from slow storage. Its index
is a blind Patricia tree, which keeps only which bit to test at each fork and none of the
references, so it takes about 1.1 bytes a receipt. A lookup follows the bits to one position, and
reads that record to confirm it. A partial reference gives the range of all its matches. An index
can be saved, so that a restart only reads the receipts that have been added since.

## Using it
Add it to your project with `stet add PATH/TO/THIS/FOLDER pay/receipts`.

```stet
import pay/receipts { Builder, Index, Record }

data Receipt { reference: Text, naira: Int }

pub Receipt is Record {
  fn reference(self) -> [u8] { @reference }
}

fn main() {
  // This stands for your storage, which is sorted by reference.
  var archive: List<Receipt> = [
    Receipt { reference: "ABJ-2024-0007", naira: 1500 },
    Receipt { reference: "LAG-2024-0001", naira: 9200 },
    Receipt { reference: "LAG-2024-0950", naira: 400 },
  ]

  // Your storage keeps its edition beside the records, and draws a new one at random whenever it
  // changes in any way but by adding at the end. No two archives may share an edition.
  edition = Random.bytes(8).load_le64(0)

  var builder = Builder.new(edition)
  for receipt in archive { builder.add(receipt.reference) }
  index = builder.finish()

  // The closure reads the record at a position. It may wait, and it may fail.
  if index.find("LAG-2024-0950", at => archive[at]) is some(receipt) {
    Console.print("paid {receipt.naira}")  // paid 400
  }

  matches = index.find_partial("LAG-", at => archive[at])
  Console.print("{matches.count} from position {matches.start}")  // 2 from position 1

  // Store these bytes wherever you like.
  saved = index.save()

  // By the next day's restart there's one more receipt, so this reads positions 2 and 3.
  archive.push(Receipt { reference: "PHC-2024-0031", naira: 600 })
  opened = Index.open(saved, edition, archive.size, at => {
    Console.print("read {at}")
    archive[at]
  })

  Console.print("{opened.size} receipts")  // 4 receipts
}
```

| Call | What it does |
|-|-|
| `Builder.new(edition)` | Starts an index that belongs to this edition of the archive. |
| `builder.add(reference)` | Takes the archive's next reference. Fails with the `Refusal` `:ends_with_blank(position)` if it ends with a blank, and otherwise with `:repeated(position)` or `:unsorted(position)` unless it comes after the last one in byte order. |
| `builder.finish()` | Returns the index. It fails if any reference was refused, even if you caught that. |
| `index.find(reference, read)` | Returns the record with that reference, or none. It ignores blanks at the end, as described below. |
| `index.find_partial(partial, read)` | Returns the `count` of the records whose references start with `partial`, the position where they `start`, and the `first` of them. |
| `index.save()` | Returns bytes for you to store, under the index's own edition. It reads nothing, and the index can still be used. |
| `index.catch_up(edition, size, read)` | Returns an index of the whole archive, which now has this edition and `size` records. The old one stays as it was, even if this fails. |
| `Index.open(bytes, edition, size, read)` | Returns the index that was saved, caught up with the archive's present `size`. |

Sorted means byte order, and a partial reference is the start of one. The package supposes that
outsiders can't choose references, since some shapes of them make a large index.

### Blanks after a pasted reference
`find` ignores spaces, tabs, carriage returns and line feeds (the bytes 32, 9, 13 and 10) at the end
of what it's given, in any number and mix. Blanks at the start or in the middle still count, and so
does every other byte. The receipt comes back just as it's stored. No other call ignores anything.

### A stored reference may not end with a blank
Building, catching up and opening refuse one whenever they're given it or read it. Apart from that,
a reference may be any bytes. So:
- **A padded column has to be trimmed,** both for `builder.add` and in your record's `reference`.
- **Raw binary references have to be written as text,** such as hex, since they may end in those
  bytes.

Earlier versions accepted such references. Their saved bytes still open, and opening can't see the
references that they cover. **If an older index may cover one, build afresh once.** Until then, its
customer may get no receipt, or that of a neighbor who has the same reference without the blanks.
The same goes for such a record that's been added since an index last caught up.

### When the archive grows
An index answers for the first `index.size` records, which it covers. While it's in use, records may
only be added at the end, and it knows nothing of them until you catch up. That reads nothing if
there are none. Otherwise it reads the last covered record, if any, and then each new one, once and
in order. It stops at a read that fails, and passes that on, or at a reference that building would
refuse. It makes a whole new tree, so catch up with many receipts at once, and not with each.

### Editions
The edition is your storage's 64-bit number, which has to change whenever a record is removed,
inserted, reordered or given another reference. An index belongs to the edition that it was built or
opened under, which is `index.edition`. Ask the storage for its present edition each time that you
build, open or catch up, and do so before you read any record.

**No two archives may share an edition.** It's all that ties an index to its archive, so another
archive's index would open or catch up with no warning. Don't let each storage count its own from 1.
An easy way is to draw all 64 bits at random, when an archive is created and at each such change,
and to keep that number with the archive. A copy that's then added to separately needs its own too.

Opening and catching up fail with the first `Unusable` that applies, and then you need a new index:

| Failure | When |
|-|-|
| `:damaged` | The bytes that you opened aren't one whole saved index. Nothing is read. |
| `:another_edition` | The index belongs to a different edition, even if the size is the same. Nothing is read. |
| `:shrunk` | The archive has fewer records than the index covers. Nothing is read. |
| `:mismatched` | The first new record can't fit into this index, so the bytes were forged or the archive has changed. It seldom shows. |

Lookups take no edition, so stop using an index once its archive's edition has changed. **A change
that's made without a new edition can't be detected.** Nor can a shared edition, or forged bytes
that have the right checksum, so keep the bytes where outsiders can't write them. With such an
index:
- `find` and `first` still won't give the wrong receipt, but they may miss ones that are there.
- A count may be wrong, and **a range may hold other people's receipts**. If you read the rest of a
  range, check each record's reference before you show it.
- If records were removed while it's in use, `read` may be asked for a position past the end.

Earlier versions could catch up past an insertion, and save under any edition. Bytes that they saved
under the wrong one can't be detected either, so build afresh if that may have happened.

The saved bytes hold the edition, the number of records and the bits at which neighbors first
differ, with a checksum. They begin with their format's number, and saved.stet describes format 1.

## The demo
It indexes five years of receipts on simulated storage, and shows the reads that each lookup takes.
With no arguments it runs a few examples, saves the index, and restarts on the next day. Opening
then takes 101 reads, for the last old receipt and the day's 100. At 8 ms each that's under a
second, where reading all 168,100 would take 22 minutes.

    stet build demo/main.stet -o tmp/demo
    tmp/demo 'NGPAY-202403*' NGPAY-20240701-ABJ-0b240a7ff98eb08f6ca5886f6607ffce

## Speed and memory
These are for references of 40 to 70 bytes, and a mix of full, mistyped and partial lookups. They
were taken on one core of a shared EPYC with AVX-512, and leave out the storage's time.

| Receipts | The index | Building, for each | A lookup |
|-:|-:|-:|-:|
| 1 million | 1.1 MB | 6 ns | 0.10 µs |
| 100 million | 110 MB | 6 ns | 0.22 µs |

    stet build demo/load.stet -o tmp/load
    tmp/load 100000000

With only AVX2, the larger one takes 8 ns a receipt to build, and 0.43 µs a lookup. Among a billion
receipts, a lookup in demo/bench.stet takes 0.33 µs. A lookup mostly waits for memory, so it depends
on the machine: on a busy, shared Xeon, one among 100 million took from 0.5 to 1.2 µs.

The 100 million are saved as 114 MB. On a shared machine, saving them took 0.4 to 0.6 s. With
100,000 more receipts, opening took 0.7 to 1.2 s, and catching up took 0.2 to 0.5 s. The peak was
415 MB, with the bytes and all three indexes in memory at once.

    tmp/load 100000000 restart

An index takes at least 1.4 KB, and some archives take more than a byte a receipt:
- About 2 bytes, if a few thousand neighbors differ at places that are more than 24 bytes apart. A
  reference that only adds an ending to another, as a refund's does, can be up to 64 apart.
- About 8 bytes, if they differ after their first 4,096 bytes.
- From 110 to 130 bytes, if the tree is one long branch, as it is for "a", "aa", "aaa" and so on.
  Many branches of a few hundred forks take nearly as much, which can be more than the references.
  Forged bytes can describe such a tree, and opening them took up to 320 bytes for each record.

## What's proved
The claims are in proved.stet, and cover the tuned code, for archives and references of any size.

Building:
- An archive gets an index exactly when each reference sorts after the one before it and none ends
  with a blank, even if you ignore a refusal. A refusal gives the first position that's at fault,
  and the right reason, which is the blank if there are two.
- A newly built index depends only on its edition and on the bits at which neighbors first differ,
  so it holds nothing else about the references.

Lookups, in any index and whatever the storage returns:
- A lookup of either kind reads at most one record, and fails exactly when that read does.
- That read is at a position below `index.size`, even for a reference that matches nothing. So is
  all of a range.
- `find` only returns a receipt whose reference is what you gave, with every blank at the end
  removed. That's checked on every call: the record that was read is returned if it has that
  reference, and otherwise you get none.
- In the same way, `find_partial` counts nothing unless the record that it read is a match. Its
  `first` is that record, and `start` is where it was read.

Lookups, if the index was made from this archive and the records that it covers haven't changed.
Receipts that were added since are neither found nor counted until you catch up.
- Given a covered receipt's reference, with any blanks after it or none, `find` returns that receipt
  and never another, whatever its neighbors are. That leaves out only a reference that ends with a
  blank itself, which an earlier version's saved bytes may cover.
- The range from `find_partial` has every covered match and nothing else, so its count is exact.

Editions, whatever the storage returns:
- An index has the edition that it was built or opened under, and is saved under that one. Catching
  it up, or opening what it saved, is refused under any other, and otherwise keeps the edition.

Saving:
- The saved bytes depend only on the edition and on the bits at which neighbors first differ,
  whether the index was built, opened or caught up. So they hold nothing else of the references.
- Saved bytes count as damaged if they're cut short, have more added, or have any one byte changed.

Opening and catching up, with any bytes and whatever the storage returns:
- Damaged bytes, another edition and an archive that has shrunk are each refused, for the first of
  those reasons that applies. Nothing is read then, or if there are no new records.
- The reads go in order from the last covered record, with none repeated, none past the archive's
  end and none after one that failed. That failure is passed on.
- If a reference that's read ends with a blank, it's refused for that, at that position.
- If it succeeds, it has read every new record, and the index's size is the archive's.

Catching up, or opening what was saved, if the archive has only been added to and no covered
reference ends with a blank:
- It succeeds exactly when building would, and otherwise gives the same refusal.
- The index that you get covers the whole archive, and all that's listed above under lookups and
  saving holds for it too.

None of the package's calls panics or loops forever. `stet add` doesn't try those claims, so it
still reports two calls of `panic`, one guard and seven loops. `stet prove deps` proves them.
A release rejects calls of this package from a file that says `must not panic`. Write
`must only panic explicitly` there, and `claim never panics` in the function that makes the calls.

### Where the proofs stop
- They're for the receipt type in proved.stet, and say nothing of a `read` or a `reference` of yours
  that panics or never returns.
- That opening and catching up give the right index is proved for a `read` that takes its records
  from a list. With one that has effects or fails, it's only tested.
- Nothing detects a change to the archive that's made without a new edition. Nor do saved bytes say
  which archive they're for, so another archive's can open if the editions are equal. Either way,
  lookups can then miss receipts, and a range can hold other people's.
- They say nothing of time or memory, and suppose that memory doesn't run out.
- They're about the source, and not the vector instructions that it's compiled to.

### How they fit together
| File | What it shows |
|-|-|
| descent.stet | Where a descent of a list of forks ends, and that those leaves are the matches |
| cuts.stet | That a tree can be descended among its subtrees first, and then within one |
| scan.stet | That one pass over a subtree's forks, in any pieces, does what a descent would |
| proofs/ | That the packed forks, the crown's tables and the nodes' bytes hold those forks, and that a walk gives them back |
| saved.stet | Which bytes are a whole saved index, and that they read back as the same forks |

Fields of type `ProofOnly` are only for these proofs, and take no memory. To read a module without
its proofs, run `stet doc tree.stet --code`.

## What's only tested
- Memory. tests/memory.tests checks the sizes above on samples of up to 100,000 receipts, leaving
  out the lists' spare room. It also checks that building a usual tree allocates a few bytes a
  receipt however long the references are, so that the builder doesn't keep them either.
- The compiled code. A script checks two million lookups in each of two archives of 20 million, with
  and without AVX-512 for one of them. Others run the tests of oddly shaped archives and forged
  bytes on this processor's vector instructions, and release the example above in a new project.
- The size of saved bytes. A script saves, opens and catches up 100 million receipts, and checks
  that they take at most 2 bytes each.
- That format 1 stays as it is, which tests/saving.tests checks against bytes that are written out.
- That reading stops at a reference that's refused.
- The wording of a refusal, and the demo.

The tests also compare lookups with a search of the whole archive, and the packed tree with a plain
descent. The times and peaks above were measured by hand.
