# Reviews

## 2027-01-09, at 5e3029a
**No bug found.** All of this was tried on the built program.

- About 49,000 random stores, of up to 40,000 objects or 1,030 releases, against a separate collector
  written from NOTES.md. They had cycles, ties, costs of 0, totals near 2^63, short names and digests,
  and came from a file, a redirection or a pipe. Every printed number was checked, and the steps for
  plans of up to 70 releases, if the store was small enough. `--cost` matched the rewritten listing.
- About 68,000 damaged or cut listings of digests, against a separate reader. Each was refused with
  code 2, or got the answer that the same store gets with short names.
- Odd targets and `--cost` values, a link, a folder, a half-read standard input, closed streams, and
  the program's own output as its input. One, two and four cores gave the same plan and steps.
- A file that's rewritten, replaced, cut or deleted during the run, 150 times: always the old plan,
  the new one or code 2.
- Eight stores of 3 to 4 million objects and 480 to 800 releases, shaped to slow the search: 6.4 s at
  most, with `--steps`. A listing of 2^30 words took 27 s and 10 GB, and one more word was refused.
- About 71,000 stores of up to seven releases, against trying every choice. All but 218 got the
  cheapest plan, and the worst cost just under twice as much.

### For the owner to decide
README.md or NOTES.md names each of these gaps, so none counts as a bug. But each could hurt a user.

1. **A listing without `begin` and `end` that's cut short gets a wrong plan, with no warning.** Take
   `object a 1000`, `release old 1 a` and `release live protected a`, and lose the last line.
   `--target 1000` then drops `old` and promises 1,000 bytes, where nothing would be freed. Should
   the two lines be required, or their absence be warned of?
2. **A file that's changed through a memory mapping can get a plan that fits neither version.** In a
   listing of 400,000 objects, release `a` was on the first line and `b` on the last. During the run,
   a writer protected `a` and then unprotected `b`. In 43 of 100 runs the plan dropped both, with
   code 0, though one of them was protected at every moment. Does any writer of listings work that way?
3. **A small target can get a far dearer plan than it needs.** Take 100 releases that cost 100 each,
   where each pair shares an object of 1 MB. Add one that costs 1,000 and holds 1 GB, and two that
   cost 1 and hold 600 bytes each. `--target 1000` gets a plan that costs 200, where 2 would do.
4. **A "drop" line can look as if it names a protected release.** With `v1` protected, a release named
   `v1` and then U+200B is shown as `drop  v1`. A release may also be named `*`, which a careless
   script would expand. Should names be limited further?
5. **A `--cost` for a protected release is ignored without a word.** `--cost live=0` on the whole store
   in item 1 still says "Impossible". That's safe, and it's the open question in NOTES.md.

## 2027-01-09, at af02dec
A second review, of what the first didn't try. **One bug, of speed.** No answer was wrong.

### Bug: with most releases at cost 0, a large store takes over a minute
**Input.** This writes a listing of 1 GB, with 900 releases and 9 million objects, oldest first. Each
object is used by the release that made it, and by about half of the next 19.

```python
import random
random.seed(1)
N, R = 9_000_000, 900
roots = [[] for _ in range(R + 20)]
for i in range(N):
    first = i * R // N
    for k in range(20):
        if k == 0 or random.getrandbits(1): roots[first + k].append(i)
for r in range(R):
    name = f"v{r}" if r % 30 == 29 else f"nightly-{r}"
    print("release", name, "protected" if r >= R - 5 else 10, *[f"o{i}" for i in roots[r]])
for i in range(N): print(f"object o{i} 65536")
```

Save what it prints as store.txt, and make the nightly builds worth nothing, as in the ticket:

    letgo --target 500GB --cost 'nightly-*=0' store.txt

**The right answer** is a plan within seconds. SPEC.md says that it "must stay quick on millions of
objects", and rule 7 in NOTES.md that "hundreds of releases and millions of objects take seconds".

**What it did.** It took 67 s in one run and 77 s in another, on four cores. The plan drops 876
releases at a cost of 190. With the `object` lines shuffled, it prints just the same in 3.5 s.

| The same store and target | Time | Memory |
|-|-:|-:|
| Without `--cost` | 3.7 s | 2.4 GB |
| With `--cost 'nightly-*=1'` | 3.0 s | 2.4 GB |
| With `--cost 'nightly-*=0'` | 77 s | 4.4 GB |
| With the zeros written into the listing, and no `--cost` | 80 s | 4.4 GB |
| With `--cost 'nightly-*=0'`, and the `object` lines shuffled | 3.5 s | 2.7 GB |

Other stores of this shape show it too, with digests for names or without. For 95% of the most that
could be freed, 600 releases and 3 million objects took 12 s (0.9 s without `--cost`), 900 and
5 million took 34 s (1.5 s), and 990 and 9.9 million took 87 s (2.8 s).

### Also tried, with no bug found
- About 2,100 listings of digests, of tens of megabytes, with lines of up to several megabytes. Lines
  began at or near the edges of the reader's jobs, objects stood among the releases, and three in ten
  were damaged. A file, a pipe and the plain reader agreed, and a separate collector confirmed the
  saving for each whole one.
- A listing of 4.9 GB, from a file, from a pipe, by the plain reader and with its releases last. All
  gave the same plan and steps, in 10 s at most.
- Listings of about 1 GB with faults all through them. Each was refused within 5 s on four cores.
- Stores of 4 to 5 million objects in tangled cycles, two-way chains and random layers: 7.3 s at most,
  and the slow way was never needed.
- A pipe that stalls for over five minutes, on either side, and pipes that don't block. A named pipe
  with a late writer, a socket, a terminal, and twelve signals during the read. None got a plan from
  part of a listing, and a socket that's reset or a terminal that hangs up gets code 2.
- Every Unicode character above the space, in a release's name and a `--cost` pattern. Each was
  refused or came back intact. 6,000 targets with a fraction and a unit were all read exactly.

The five gaps above are still for the owner to decide. I found no other to add.
