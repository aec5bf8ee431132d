# Reviews

## 2027-01-09, at 5e3029a
**No bug found.** All of this was tried on the built program.

- About 49,000 random stores, of up to 40,000 objects or 1,030 releases, against a separate collector
  written from NOTES.md. They had cycles, ties, costs of 0, totals near 2^63, short names and digests,
  and came from a file, a redirection or a pipe. Every printed number was checked, and the steps for
  plans of up to 70 releases, if the store was small enough. `--cost` matched the rewritten listing.
- About 68,000 damaged or cut listings of digests, against a separate reader. Each was refused with
  code 2, or got the answer that the same store gets with short names.
- Odd targets and `--cost` values, a link, a folder, a half-read standard input, closed streams, and
  the program's own output as its input. One, two and four cores gave the same plan and steps.
- A file that's rewritten, replaced, cut or deleted during the run, 150 times: always the old plan,
  the new one or code 2.
- Eight stores of 3 to 4 million objects and 480 to 800 releases, shaped to slow the search: 6.4 s at
  most, with `--steps`. A listing of 2^30 words took 27 s and 10 GB, and one more word was refused.
- About 71,000 stores of up to seven releases, against trying every choice. All but 218 got the
  cheapest plan, and the worst cost just under twice as much.

### For the owner to decide
README.md or NOTES.md names each of these gaps, so none counts as a bug. But each could hurt a user.

1. **A listing without `begin` and `end` that's cut short gets a wrong plan, with no warning.** Take
   `object a 1000`, `release old 1 a` and `release live protected a`, and lose the last line.
   `--target 1000` then drops `old` and promises 1,000 bytes, where nothing would be freed. Should
   the two lines be required, or their absence be warned of?
2. **A file that's changed through a memory mapping can get a plan that fits neither version.** In a
   listing of 400,000 objects, release `a` was on the first line and `b` on the last. During the run,
   a writer protected `a` and then unprotected `b`. In 43 of 100 runs the plan dropped both, with
   code 0, though one of them was protected at every moment. Does any writer of listings work that way?
3. **A small target can get a far dearer plan than it needs.** Take 100 releases that cost 100 each,
   where each pair shares an object of 1 MB. Add one that costs 1,000 and holds 1 GB, and two that
   cost 1 and hold 600 bytes each. `--target 1000` gets a plan that costs 200, where 2 would do.
4. **A "drop" line can look as if it names a protected release.** With `v1` protected, a release named
   `v1` and then U+200B is shown as `drop  v1`. A release may also be named `*`, which a careless
   script would expand. Should names be limited further?
5. **A `--cost` for a protected release is ignored without a word.** `--cost live=0` on the whole store
   in item 1 still says "Impossible". That's safe, and it's the open question in NOTES.md.
