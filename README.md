# letgo

Chooses which retained releases to abandon when they share most of their objects. Deleting any one
of them frees almost nothing, so letgo looks for groups that free much more together. It only prints
a plan, and deletes nothing.

    stet build -o tmp/letgo
    tmp/letgo --target 900kB examples/payments.txt

```text
      release  cost  frees alone  kept if spared
drop  v1          3       10,000         910,000
drop  v2          4       12,000         912,000

Plan: drop 2 of 4 releases, at a cost of 7.
Target: 900,000 bytes.
Frees: 922,500 bytes in 4 objects, verified by marking.
  900,000 bytes shared among the dropped releases
  22,000 bytes held by one of them alone
  500 bytes that no release reaches
```

"Frees alone" is what only that release reaches. "Kept if spared" is how much of the saving would be
lost if that release stayed. To get just the names:

    tmp/letgo --target 900kB < examples/payments.txt | awk '$1 == "drop" { print $2 }'

The target is in bytes, or has a unit: `20GB` counts in thousands, and `1.5GiB` in 1,024s.

| Exit code | Meaning |
|-|-|
| 0 | A plan was printed. |
| 1 | The target is impossible, and the most that could be freed was printed. |
| 2 | The command line or the listing is wrong, or can't be read. |
| 3 | The output couldn't be written. |

## The listing
It comes from a file or standard input, with a line for each release and each object, in any order.

    release NAME COST OBJECT...         a release, the cost of losing it, and its roots
    release NAME protected OBJECT...    a release that always stays
    object NAME SIZE OBJECT...          an object, its bytes, and the objects that it refers to

Sizes and costs are whole numbers from 0, and costs are in any unit that you like. Objects may form
cycles. Blank lines and lines that begin with `#` are skipped.

## How it works
1. If the objects' names are lowercase hex digests, all of one width from 32 to 64 digits, the file
   is read twice through small buffers: for the names, and then for the references (src/quick.stet).
   That's quickest if the objects are in the order of their names. Any other listing, and any with a
   fault, is read whole by a plain reader (src/listing.stet). A pipe's text is always held in memory.
2. The objects that refer to others form a small graph. References to the rest are sorted into
   tiles, which fit in the cache (src/store.stet).
3. Each object is labeled with the set of releases that reach it, and objects with equal labels are
   merged into a group (src/labels.stet).
4. Three greedy searches work on the groups, and the cheapest plan wins (src/search.stet). Two start
   from every release and spare the worst value first. The third drops a whole label at a time.
   Each plan is trimmed until nothing can be spared. A cheaper plan may still exist.
5. The plan is checked by marking the object graph, without the labels (src/verifying.stet).

These times are for 400 to 600 releases, on four cores of a shared machine, from a file that's in
the system's cache. bench/loads.py writes the first two listings, and test/large.py the next three.

| Store | Objects | Listing | Time | Memory |
|-|-:|-:|-:|-:|
| A dozen services' trees, in the order of their names | 5.2 million | 1.3 GB | 0.45 s | 320 MB |
| Releases that each name 40,000 chunks, in that order too | 1.2 million | 1.1 GB | 0.2 s | 115 MB |
| A history like git's, in no order | 5.4 million | 735 MB | 0.5 s | 530 MB |
| One cycle that nearly every release reaches | 5 million | 466 MB | 0.9 s | 770 MB |
| Random sharing, with 2.3 million groups | 3 million | 590 MB | 1 s | 500 MB |
| The history, with short names that aren't digests | 5.4 million | 252 MB | 0.8 s | 600 MB |
| The services, from a pipe | 5.2 million | 1.3 GB | 1.4 s | 1.6 GB |

It's made for hundreds of releases. With 5,000 it took 3 s on a million objects.

## What's proved, and what isn't
The proofs start from the graph as it's laid out in step 2, and end at the answer before it's worded.

**Proved:**
- Marking keeps all that a remaining release reaches, and nothing else.
- The bytes that a plan promises are exactly those that such a collection frees.
- A target is called impossible only if no choice of unprotected releases meets it, and the most
  that's reported is exactly what dropping all of them frees.

**Checked on every run,** with a proof that the check can't be skipped. If it failed, the program
would stop with code 101 and print no plan.
- The plan drops no protected release, and meets the target.
- Sparing any one of its releases would miss the target, going by "kept if spared". That column
  comes from marking from each dropped release, which is only tested.

**Only tested,** mostly against a plain collector on small random stores, and on stores of up to two
million objects by test/large.py:
- Reading the listing and laying it out, so that the graph has just the listing's sizes and
  references. The quick reader is compared with the plain one, on damaged listings too.
- Wording the answer, with its counts of objects, the "frees alone" column and the three parts of
  the saving.
- The labels and the search, and so that there's a plan whenever the target can be met and the most
  is reported whenever it can't. They're compared with the plain versions in src/plain_labels.tests
  and src/plain_search.tests, whose plans they have to match, ties included.
- That plans are cheap, which is compared with trying every choice among eight releases.
