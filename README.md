# receipts

This Stet package is for a program that keeps years of receipts on slow storage, sorted by their
references, and has too many references to hold in memory. A payment company's support desk is one
such program. The package gives it an index that takes about 1.1 bytes a receipt, and that answers
each of these questions with one read from the storage:
- Which receipt has this reference?
- How many references start with this text, and where are they?

The index can be saved, so that a restart only has to read the receipts that were added since.

## Using it
Make a project and add the package to it. In a project that you already have, run only the last
line.

    stet new desk tool empty
    cd desk
    stet add PATH/TO/THIS/FOLDER pay/receipts

Put this program in src/main.stet. It builds an index, makes both kinds of lookup, and then saves
the index and opens it again. A position counts the archive's records from 0.

```stet
import pay/receipts { Builder, Index, Record }

data Receipt { reference: Text, naira: Int }

pub Receipt is Record {
  fn reference(self) -> [u8] { @reference }
}

fn main() {
  // This stands for your storage, which is sorted by reference.
  var archive: List<Receipt> = [
    Receipt { reference: "ABJ-2024-0007", naira: 1500 },
    Receipt { reference: "LAG-2024-0001", naira: 9200 },
    Receipt { reference: "LAG-2024-0950", naira: 400 },
  ]

  // This number ties an index to its archive, so keep it beside the records. See "Editions".
  edition = Random.bytes(8).load_le64(0)

  var builder = Builder.new(edition)
  for receipt in archive { builder.add(receipt.reference) }
  index = builder.finish()

  // The closure reads the record at a position. It may wait, and it may fail.
  if index.find("LAG-2024-0950", at => archive[at]) is some(receipt) {
    Console.print("paid {receipt.naira}")
  }

  matches = index.find_partial("LAG-", at => archive[at])
  Console.print("{matches.count} from position {matches.start}")

  // Store these bytes wherever you like.
  saved = index.save()

  // By the next day's restart there's one more receipt, so this reads positions 2 and 3.
  archive.push(Receipt { reference: "PHC-2024-0031", naira: 600 })
  opened = Index.open(saved, edition, archive.size, at => {
    Console.print("read {at}")
    archive[at]
  })

  Console.print("{opened.size} receipts")
}
```

Then `stet run` prints this:

    paid 400
    2 from position 1
    read 2
    read 3
    4 receipts

These are the package's calls:

| Call | What it does |
|-|-|
| `Builder.new(edition)` | Starts an index that belongs to this edition of the archive. |
| `builder.add(reference)` | Takes the archive's next reference, or fails with a `Refusal`. |
| `builder.finish()` | Returns the index. It fails if any reference was refused, even if you caught that. |
| `index.find(reference, read)` | Returns the record with that reference, or none. |
| `index.find_partial(partial, read)` | Returns the `count` of the records whose references start with `partial`, the position where they `start`, and the `first` of them. |
| `index.save()` | Returns bytes for you to store, under the index's own edition. It reads nothing, and the index can still be used. |
| `index.catch_up(edition, size, read)` | Returns an index of the whole archive, which now has this edition and `size` records. The old one stays as it was, even if this fails. |
| `Index.open(bytes, edition, size, read)` | Returns the index that was saved, caught up with the archive's present `size`. |

### What a reference may be
A reference may be any bytes, so long as it doesn't end with a blank. A blank is a space, a tab, a
carriage return or a line feed (the bytes 32, 9, 13 and 10). So:
- **A padded column has to be trimmed,** both for `builder.add` and in your record's `reference`.
- **Raw binary references have to be written as text,** such as hex, since they may end in those
  bytes.

Each reference also has to come after the one before it, in byte order. Building, catching up and
opening test each one that they're given or read. They refuse it with `:ends_with_blank(position)`,
or otherwise with `:repeated(position)` or `:unsorted(position)`.

The package supposes that outsiders can't choose references, since some shapes of them make a large
index.

### Blanks after a pasted reference
`find` ignores blanks at the end of what it's given, in any number and mix. Blanks at the start or
in the middle still count, and so does every other byte. The receipt comes back just as it's stored.
No other call ignores anything.

### When the archive grows
An index answers for the first `index.size` records, which it covers. While it's in use, records may
only be added at the end, and it knows nothing of them until you catch up. That reads nothing if
there are none. Otherwise it reads the last covered record, if any, and then each new one, once and
in order. It stops at a read that fails, and passes that on, or at a reference that building would
refuse. It makes a whole new index, so catch up with many receipts at once, and not with each.

Opening and catching up fail with the first `Unusable` that applies, and then you need a new index:

| Failure | When |
|-|-|
| `:damaged` | The bytes that you opened aren't one whole saved index. Nothing is read. |
| `:another_edition` | The index belongs to a different edition, even if the size is the same. Nothing is read. |
| `:shrunk` | The archive has fewer records than the index covers. Nothing is read. |
| `:mismatched` | The first new record can't fit into this index, so the bytes were forged or the archive has changed. It seldom shows. |

### Editions
The edition is your storage's 64-bit number, and it's all that ties an index to its archive. An
index belongs to the edition that it was built or opened under, which is `index.edition`. You have
to keep these rules:
- **Change the edition whenever a record is removed, inserted, reordered or given another
  reference.**
- **Never let two archives share an edition,** as they would if each counted its own from 1. An easy
  way is to draw all 64 bits at random, when an archive is created and at each such change, and to
  keep that number with the archive. A copy that's then added to separately needs its own too.
- Ask the storage for its present edition each time that you build, open or catch up, and do so
  before you read any record.
- Stop using an index once its archive's edition has changed, since lookups take no edition.
- Keep saved bytes where outsiders can't write them, since a forgery can have the right edition and
  checksum.

**The package can't detect that one of those rules was broken.** The wrong index may then open,
catch up and answer with no warning:
- `find` and `first` still won't give the wrong receipt, but they may miss ones that are there.
- A count may be wrong, and **a range may hold other people's receipts**. If you read the rest of a
  range, check each record's reference before you show it.
- If records were removed while it's in use, `read` may be asked for a position past the end.

### Bytes that an earlier version saved
They still open, but they can hide two faults that opening can't see. **Build afresh once if either
may have happened.**
- Earlier versions accepted a reference that ends with a blank. Its customer may get no receipt, or
  that of a neighbor who has the same reference without the blanks. In any version, the same goes
  for such a record that's been added since an index last caught up.
- Earlier versions could catch up past an insertion, and save under any edition. Bytes that they
  saved under the wrong one give the wrong index that's described above.

## The demo
The demo indexes five years of receipts on simulated storage, and shows the reads that each lookup
takes. With no arguments it runs a few examples, saves the index, and restarts on the next day.
Opening then takes 101 reads, for the last old receipt and the day's 100. At 8 ms each that's under
a second, where reading all 168,100 would take 22 minutes. You can also give it references to look
up, where one that ends with * is partial. Run these in this folder:

    stet build demo/main.stet -o tmp/demo
    tmp/demo 'NGPAY-202403*' NGPAY-20240701-ABJ-0b240a7ff98eb08f6ca5886f6607ffce

## Speed and memory
These are for references of 40 to 70 bytes, and a mix of full, mistyped and partial lookups. They
were taken on one core of a shared EPYC with AVX-512, and leave out the storage's time.

| Receipts | The index | Building, for each | A lookup |
|-:|-:|-:|-:|
| 1 million | 1.1 MB | 6 ns | 0.10 µs |
| 100 million | 110 MB | 6 ns | 0.22 µs |

    stet build demo/load.stet -o tmp/load
    tmp/load 100000000

With only AVX2, the larger one takes 8 ns a receipt to build, and 0.43 µs a lookup. Among a billion
receipts, a lookup in demo/bench.stet takes 0.33 µs. A lookup mostly waits for memory, so it depends
on the machine: on a busy, shared Xeon, one among 100 million took from 0.5 to 1.2 µs.

The 100 million are saved as 114 MB. On a shared machine, saving them took 0.4 to 0.6 s. With
100,000 more receipts, opening took 0.7 to 1.2 s, and catching up took 0.2 to 0.5 s. The peak was
415 MB, with the bytes and all three indexes in memory at once.

    tmp/load 100000000 restart

An index takes at least 1.4 KB, and some archives take more than a byte a receipt:
- About 2 bytes, if a few thousand neighbors differ at places that are more than 24 bytes apart. A
  reference that only adds an ending to another, as a refund's does, can be up to 64 apart.
- About 8 bytes, if they differ after their first 4,096 bytes.
- From 110 to 130 bytes, if the references make one long chain, as "a", "aa", "aaa" and so on do.
  Many chains of a few hundred take nearly as much, which can be more than the references. Forged
  bytes can describe such an archive, and opening them took up to 320 bytes for each record.

## What's proved
`stet prove` proves what follows of the package's own source, for archives and references of any
size. proved.stet has the claims, in the same groups, and each group here names its functions there.

### Building
These are the claims of `build`, `build_ignoring_refusals` and `build_two_alike`.
- An archive gets an index exactly when each reference sorts after the one before it and none ends
  with a blank, even if you ignore a refusal. A refusal gives the first position that's at fault,
  and the right reason, which is the blank if there are two.
- A newly built index has the edition that it was built under. It depends only on that and on the
  bits at which neighbors first differ, so it holds nothing else about the references.

### Lookups in any index
These hold whatever the storage returns (`find_in_any_index` and `find_partial_in_any_index`).
- A lookup of either kind reads at most one record, and fails exactly when that read does.
- That read is at a position below `index.size`, even for a reference that matches nothing. So is
  all of a range.
- `find` only returns a receipt whose reference is what you gave, with every blank at the end
  removed. That's checked on every call: the record that was read is returned if it has that
  reference, and otherwise you get none.
- In the same way, `find_partial` counts nothing unless the record that it read is a match. Its
  `first` is that record, and `start` is where it was read.

### Lookups in the archive's own index
These hold if the index was made from this archive, and the records that it covers haven't changed
(`find_in_own_archive`, `find_partial_in_own_archive`, `build_and_look_up` and `build_and_paste`).
- Given a covered receipt's reference, with any blanks after it or none, `find` returns that receipt
  and never another, whatever its neighbors are. That leaves out only a stored reference that ends
  with a blank itself.
- The range from `find_partial` has every covered match and nothing else, so its count is exact.
- Receipts that were added since are neither found nor counted until you catch up.

### Saving
These are the claims of `damage_shows` and `saved_alike`.
- An index is saved under its own edition.
- Saved bytes count as damaged if they're cut short, have more added, or have any one byte changed.
- The saved bytes depend only on the edition and on the bits at which neighbors first differ,
  whether the index was built, opened or caught up. So they hold nothing else of the references.

### Opening and catching up, with any storage
These hold for any bytes, and whatever the storage returns (`catch_up_with_any_storage`,
`open_any_bytes` and `reopen_under_any_edition`).
- Damaged bytes, another edition and an archive that has shrunk are each refused, for the first of
  those reasons that applies. Nothing is read then, or if there are no new records.
- The reads go in order from the last covered record, with none repeated, none past the archive's
  end and none after one that failed. That failure is passed on.
- If a reference that's read ends with a blank, it's refused for that, at that position.
- If it succeeds, it has read every new record, and the index's size is the archive's.
- An index keeps its edition. Catching it up, or opening what it saved, is refused under any other.

### Opening and catching up, with an archive that has only grown
These hold for an index or what it saved, if the archive has only been added to and no covered
reference ends with a blank (`catch_up_with_grown_archive` and `reopen_with_grown_archive`).
- It succeeds exactly when building would, and otherwise gives the same refusal.
- The index that you get covers the whole archive, and all that's listed above under lookups and
  saving holds for it too.

### Panics and endless loops
None of the package's calls panics or loops forever. `stet add` doesn't try those claims, so it
still reports two calls of `panic`, one guard and seven loops. `stet prove deps` proves them.
A release rejects calls of this package from a file that says `must not panic`. Write
`must only panic explicitly` there, and `claim never panics` in the function that makes the calls.

### Where the proofs stop
- They're for the receipt type in proved.stet, and say nothing of a `read` or a `reference` of yours
  that panics or never returns.
- That opening and catching up give the right index is proved for a `read` that takes its records
  from a list. With one that has effects or fails, it's only tested.
- They can't show that you keep the rules under "Editions".
- They say nothing of time or memory, and suppose that memory doesn't run out.
- They're about the source, and not the vector instructions that it's compiled to.

## What's only tested
`stet test --scripts` runs these checks.
- tests/memory.tests checks the sizes in memory above, on samples of up to 100,000 receipts, leaving
  out the lists' spare room. It also checks that building a usual index allocates a few bytes a
  receipt however long the references are, so that the builder doesn't keep them either.
- A script checks the compiled code, with two million lookups in each of two archives of 20 million,
  with and without AVX-512 for one of them. Others run the tests of oddly shaped archives and forged
  bytes on this processor's vector instructions, and release the example above in a new project.
- A script saves, opens and catches up 100 million receipts, and checks that they're saved in at
  most 2 bytes each.
- tests/saving.tests checks that the saved format stays as it is, against bytes that are written
  out.
- Other tests check that reading stops at a reference that's refused, the wording of a refusal, and
  the demo.

The tests also compare lookups with a search of the whole archive, and the packed tree with a plain
descent. The times and peaks above were measured by hand.

## How it works
The index is a blind Patricia tree. Between each two neighboring references it has a fork, which
tests the first bit at which they differ. It keeps only which bit each fork tests, and none of the
references. A lookup follows its own bits through the forks to one position, and reads that record
to confirm it.

The saved bytes hold the edition, the number of records and the forks, with a checksum. They begin
with their format's number, and saved.stet describes format 1.

| Where | What's there |
|-|-|
| receipts.stet | The public calls |
| bits.stet, blanks.stet, latest.stet | How references are read and compared |
| tree.stet and tree/ | The tree, with a part each for its nodes' bytes, lookups, walking and building |
| cutter.stet, packing.stet, crown.stet | How a tree is cut into small subtrees, how each is packed, and the tables above them |
| saved.stet | The saved format, and which bytes are a whole saved index |
| bounds.stet | How large Stet's lists and sizes can be |
| proofs/faults.stet | Which archives get an index, and what the others are refused for |
| proofs/descent.stet | Where a descent of a list of forks ends, and that those leaves are the matches |
| proofs/cuts.stet | That a tree can be descended among its subtrees first, and then within one |
| proofs/scan.stet | That one pass over a subtree's forks, in any pieces, does what a descent would |
| The rest of proofs/ | That the packed forks, the crown's tables, the nodes and the saved bytes hold those forks, and that a walk gives them back |
| tests/ and test/ | The tests, by rule, and the scripts |
| demo/ | The demo and two benchmarks, which demo/timing.stet compares |

Nothing in proofs/ runs. Fields of type `ProofOnly` are only for the proofs too, and take no memory.
To read a file without its proofs, run `stet doc tree/builder.stet --code`.
