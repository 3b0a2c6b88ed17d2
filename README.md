# receipts

A Stet package that finds a receipt in a sorted archive with one read from slow storage. Its index
is a blind Patricia tree, which keeps only which bit to test at each fork and none of the
references, so it takes about 3 bytes a receipt. A lookup follows the bits to one position, and
reads that record to confirm it. A partial reference gives the range of all its matches.

## Using it
Add it to your project with `stet add PATH/TO/THIS/FOLDER pay/receipts`.

```stet
import pay/receipts { Builder, Record }

data Receipt { reference: Text, naira: Int }

pub Receipt is Record {
  fn reference(self) -> [u8] { @reference }
}

fn main() {
  // This stands for your storage, which is sorted by reference.
  archive = [
    Receipt { reference: "ABJ-2024-0007", naira: 1500 },
    Receipt { reference: "LAG-2024-0001", naira: 9200 },
    Receipt { reference: "LAG-2024-0950", naira: 400 },
  ]

  var builder = Builder.new()
  for receipt in archive { builder.add(receipt.reference) }
  index = builder.finish()

  // The closure reads the record at a position. It may wait, and it may fail.
  if index.find("LAG-2024-0950", at => archive[at]) is some(receipt) {
    Console.print("paid {receipt.naira}")  // paid 400
  }

  matches = index.find_partial("LAG-", at => archive[at])
  Console.print("{matches.count} from position {matches.start}")  // 2 from position 1
}
```

| Call | What it does |
|-|-|
| `builder.add(reference)` | Takes the archive's next reference, which may be any bytes. Fails with `:repeated(position)` or `:unsorted(position)` unless it comes after the last one in byte order. |
| `builder.finish()` | Returns the index. It fails if any reference was refused, even if you caught that. |
| `index.find(reference, read)` | Returns the record with exactly that reference, or none. |
| `index.find_partial(partial, read)` | Returns the `count` of the records whose references start with `partial`, the position where they `start`, and the `first` of them. |

The index lives in memory, and describes the archive as it was. Build a new one when the archive
changes: an old one still won't return the wrong receipt, but it may miss some or miscount.

## The demo
It indexes five years of receipts on simulated storage, and shows the reads that each lookup takes.
With no arguments it runs a few examples.

    stet build demo/main.stet -o tmp/demo
    tmp/demo 'NGPAY-202403*' NGPAY-20240701-ABJ-0b240a7ff98eb08f6ca5886f6607ffce

## Speed and memory
These are for references of 51 bytes on one core of a shared Xeon, and leave out the storage's time.

| Receipts | Their references | The index | Building, for each | A lookup |
|-:|-:|-:|-:|-:|
| 100,000 | 5 MB | 0.3 MB | 25 ns | 0.15 µs |
| 100 million | 5.1 GB | 0.3 GB | 25 ns | 1.4 µs |
| 1 billion | 51 GB | 2.8 GB | 25 ns | 1.9 µs |

    stet build demo/bench.stet -o tmp/bench
    tmp/bench 100000000

The index can take up to 26 bytes a receipt, if the tree is one long branch or the references only
differ after their first 4,096 bytes.

## What's proved
These hold whatever the storage returns. They're proved for the receipt type in proved.stet.
- A lookup of either kind reads at most one record, and fails exactly when that read does.
- `find` never returns somebody else's receipt. That's checked on every call: the record that was
  read is returned if it has the reference that you asked for, and otherwise you get none.
- In the same way, `find_partial` counts nothing unless the record that it read is a match.
- An archive gets an index exactly when each reference sorts after the one before it.

## What's only tested
- That the tree leads to the right place, so that every archived receipt is found and a partial
  reference's count and range are exact. The tests compare it with a search of the whole archive,
  on every small archive of two byte values, on random ones, and on very deep trees and very long
  references. A script checks two million lookups among 20 million receipts.
- That reads stay inside the archive, and that a refusal has the right reason and position.

The tree's own indexes are checked at run time. Its memory was measured by hand.
