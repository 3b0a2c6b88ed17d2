# receipts

A Stet package that finds a receipt in a sorted archive with one read from slow storage. Its index
is a blind Patricia tree, which keeps only which bit to test at each fork and none of the
references, so it takes about 1.1 bytes a receipt. A lookup follows the bits to one position, and
reads that record to confirm it. A partial reference gives the range of all its matches.

## Using it
Add it to your project with `stet add PATH/TO/THIS/FOLDER pay/receipts`.

```stet
import pay/receipts { Builder, Record }

data Receipt { reference: Text, naira: Int }

pub Receipt is Record {
  fn reference(self) -> [u8] { @reference }
}

fn main() {
  // This stands for your storage, which is sorted by reference.
  archive = [
    Receipt { reference: "ABJ-2024-0007", naira: 1500 },
    Receipt { reference: "LAG-2024-0001", naira: 9200 },
    Receipt { reference: "LAG-2024-0950", naira: 400 },
  ]

  var builder = Builder.new()
  for receipt in archive { builder.add(receipt.reference) }
  index = builder.finish()

  // The closure reads the record at a position. It may wait, and it may fail.
  if index.find("LAG-2024-0950", at => archive[at]) is some(receipt) {
    Console.print("paid {receipt.naira}")  // paid 400
  }

  matches = index.find_partial("LAG-", at => archive[at])
  Console.print("{matches.count} from position {matches.start}")  // 2 from position 1
}
```

| Call | What it does |
|-|-|
| `builder.add(reference)` | Takes the archive's next reference, which may be any bytes. Fails with `:repeated(position)` or `:unsorted(position)` unless it comes after the last one in byte order. |
| `builder.finish()` | Returns the index. It fails if any reference was refused, even if you caught that. |
| `index.find(reference, read)` | Returns the record with exactly that reference, or none. |
| `index.find_partial(partial, read)` | Returns the `count` of the records whose references start with `partial`, the position where they `start`, and the `first` of them. |

The index lives in memory, and describes the archive as it was. Build a new one when the archive
changes, since nothing warns you. With an old one:
- `find` and `first` still won't give the wrong receipt, but they may miss ones that are there.
- A count may be wrong, and **a range may hold other people's receipts**. If you read the rest of a
  range, check each record's reference before you show it.
- If records were removed, `read` may be asked for a position past the end.

## The demo
It indexes five years of receipts on simulated storage, and shows the reads that each lookup takes.
With no arguments it runs a few examples.

    stet build demo/main.stet -o tmp/demo
    tmp/demo 'NGPAY-202403*' NGPAY-20240701-ABJ-0b240a7ff98eb08f6ca5886f6607ffce

## Speed and memory
These are for references of 40 to 70 bytes, and a mix of full, mistyped and partial lookups. They
were taken on one core of a shared EPYC with AVX-512, and leave out the storage's time.

| Receipts | The index | Building, for each | A lookup |
|-:|-:|-:|-:|
| 1 million | 1.1 MB | 6 ns | 0.10 µs |
| 100 million | 110 MB | 6 ns | 0.22 µs |

    stet build demo/load.stet -o tmp/load
    tmp/load 100000000

With only AVX2, the larger one takes 8 ns a receipt to build, and 0.43 µs a lookup. Among a billion
receipts, a lookup in demo/bench.stet takes 0.33 µs. A lookup mostly waits for memory, so it depends
on the machine: on a busy, shared Xeon, one among 100 million took from 0.5 to 1.2 µs.

An index takes at least 1.4 KB, and some archives take more than a byte a receipt:
- About 2 bytes, if a few thousand neighbors differ at places that are more than 24 bytes apart. A
  reference that only adds an ending to another, as a refund's does, can be up to 64 apart.
- About 8 bytes, if they differ after their first 4,096 bytes.
- From 110 to 130 bytes, if the tree is one long branch, as it is for "a", "aa", "aaa" and so on.
  Many branches of a few hundred forks take nearly as much, which can be more than the references.

## What's proved
The claims are in proved.stet, and cover the tuned code, for archives and references of any size.

Building:
- An archive gets an index exactly when each reference sorts after the one before it, even if you
  ignore a refusal. A refusal gives the first position that's at fault, and the right reason.
- An index depends only on the bits at which neighbors first differ. Two archives that are alike in
  that get the very same index, so it holds nothing else about their references.

Lookups, whatever the storage returns:
- A lookup of either kind reads at most one record, and fails exactly when that read does.
- That read is at a position below `index.size`, even for a reference that matches nothing. So is
  all of a range.
- `find` never returns somebody else's receipt. That's checked on every call: the record that was
  read is returned if it has the reference that you asked for, and otherwise you get none.
- In the same way, `find_partial` counts nothing unless the record that it read is a match. Its
  `first` is that record, and `start` is where it was read.

Lookups, if the storage has the archive that the index was built from:
- `find` finds every receipt that's there.
- The range from `find_partial` has every match and nothing else, so its count is exact.

Neither building nor a lookup panics or loops forever. `stet add` doesn't try those claims, so it
still reports one guard, on the builder's count, and five loops. `stet prove deps` proves them.
A release rejects calls of this package from a file that says `must not panic`. Write
`must only panic explicitly` there, and `claim never panics` in the function that makes the calls.

### Where the proofs stop
- Lookups are proved for the receipt type in proved.stet. They say nothing of a `read` or a
  `reference` of yours that panics or never returns.
- Nothing detects that an archive has changed since its index was built.
- They say nothing of time or memory, and suppose that memory doesn't run out.
- They're about the source, and not the vector instructions that it's compiled to.

### How they fit together
| File | What it shows |
|-|-|
| descent.stet | Where a descent of a list of forks ends, and that those leaves are the matches |
| cuts.stet | That a tree can be descended among its subtrees first, and then within one |
| scan.stet | That one pass over a subtree's forks, in any pieces, does what a descent would |
| proofs/ | That the packed forks, the crown's tables and the nodes' bytes hold those forks |

Fields of type `ProofOnly` are only for these proofs, and take no memory. To read a module without
its proofs, run `stet doc tree.stet --code`.

## What's only tested
- Memory. tests/memory.tests checks the sizes above on samples of up to 100,000 receipts, leaving
  out the lists' spare room. It also checks that building a usual tree allocates a few bytes a
  receipt however long the references are, so that the builder doesn't keep them either.
- The compiled code. A script checks two million lookups in each of two archives of 20 million, with
  and without AVX-512 for one of them. Another runs the tests of oddly shaped archives on this
  processor's vector instructions, and a third releases the example above in a new project.
- The wording of a refusal, and the demo.

The tests also compare lookups with a search of the whole archive, and the packed tree with a plain
descent. The times above were measured by hand.
