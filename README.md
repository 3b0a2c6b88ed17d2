# receipts

A Stet package that finds a receipt in a sorted archive with one read from slow storage. Its index
is a blind Patricia tree, which keeps only which bit to test at each fork and none of the
references, so it takes about 1.1 bytes a receipt. A lookup follows the bits to one position, and
reads that record to confirm it. A partial reference gives the range of all its matches.

## Using it
Add it to your project with `stet add PATH/TO/THIS/FOLDER pay/receipts`.

```stet
import pay/receipts { Builder, Record }

data Receipt { reference: Text, naira: Int }

pub Receipt is Record {
  fn reference(self) -> [u8] { @reference }
}

fn main() {
  // This stands for your storage, which is sorted by reference.
  archive = [
    Receipt { reference: "ABJ-2024-0007", naira: 1500 },
    Receipt { reference: "LAG-2024-0001", naira: 9200 },
    Receipt { reference: "LAG-2024-0950", naira: 400 },
  ]

  var builder = Builder.new()
  for receipt in archive { builder.add(receipt.reference) }
  index = builder.finish()

  // The closure reads the record at a position. It may wait, and it may fail.
  if index.find("LAG-2024-0950", at => archive[at]) is some(receipt) {
    Console.print("paid {receipt.naira}")  // paid 400
  }

  matches = index.find_partial("LAG-", at => archive[at])
  Console.print("{matches.count} from position {matches.start}")  // 2 from position 1
}
```

| Call | What it does |
|-|-|
| `builder.add(reference)` | Takes the archive's next reference, which may be any bytes. Fails with `:repeated(position)` or `:unsorted(position)` unless it comes after the last one in byte order. |
| `builder.finish()` | Returns the index. It fails if any reference was refused, even if you caught that. |
| `index.find(reference, read)` | Returns the record with exactly that reference, or none. |
| `index.find_partial(partial, read)` | Returns the `count` of the records whose references start with `partial`, the position where they `start`, and the `first` of them. |

The index lives in memory, and describes the archive as it was. Build a new one when the archive
changes: an old one still won't return the wrong receipt, but it may miss some or miscount.

## The demo
It indexes five years of receipts on simulated storage, and shows the reads that each lookup takes.
With no arguments it runs a few examples.

    stet build demo/main.stet -o tmp/demo
    tmp/demo 'NGPAY-202403*' NGPAY-20240701-ABJ-0b240a7ff98eb08f6ca5886f6607ffce

## Speed and memory
These are for references of 40 to 70 bytes, and a mix of full, mistyped and partial lookups. They
were taken on one core of a shared EPYC with AVX-512, and leave out the storage's time.

| Receipts | The index | Building, for each | A lookup |
|-:|-:|-:|-:|
| 1 million | 1.1 MB | 6 ns | 0.10 µs |
| 100 million | 110 MB | 6 ns | 0.22 µs |

    stet build demo/load.stet -o tmp/load
    tmp/load 100000000

With only AVX2, the larger one takes 8 ns a receipt to build, and 0.43 µs a lookup. Among a billion
receipts, a lookup in demo/bench.stet takes 0.33 µs. A lookup mostly waits for memory, so it depends
on the machine: on a busy, shared Xeon, one among 100 million took from 0.5 to 1.2 µs.

An index takes at least 1.4 KB, and some archives take more than a byte a receipt:
- About 2 bytes, if a few thousand neighbors differ at places that are more than 24 bytes apart. A
  reference that only adds an ending to another, as a refund's does, can be up to 64 apart.
- About 8 bytes, if they differ after their first 4,096 bytes.
- About 110 bytes, if the tree is one long branch, as it is for "a", "aa", "aaa" and so on.

## What's proved
These hold whatever the storage returns. They're proved for the receipt type in proved.stet.
- A lookup of either kind reads at most one record, and fails exactly when that read does.
- `find` never returns somebody else's receipt. That's checked on every call: the record that was
  read is returned if it has the reference that you asked for, and otherwise you get none.
- In the same way, `find_partial` counts nothing unless the record that it read is a match.
- An archive gets an index exactly when each reference sorts after the one before it.

## What's only tested
- That the tree leads to the right place, so that every archived receipt is found and a partial
  reference's count and range are exact. The tests compare it with a search of the whole archive,
  on every small archive of two byte values, on random ones, and on very deep trees and very long
  references. They also compare the packed tree with a plain descent, on generated trees of up to
  150,000 leaves. A script checks two million lookups in each of two archives of 20 million.
- That the builder gives the tree the first bit at which each two neighbors differ.
- That reads stay inside the archive, and that a refusal has the right reason and position.

The tree's own indexes are checked at run time. Its memory was measured by hand.
