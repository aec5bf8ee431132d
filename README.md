# letgo

Chooses which retained releases to abandon when they share most of their objects. Deleting any one
of them frees almost nothing, so letgo looks for groups that free much more together. It only prints
a plan, and deletes nothing.

    stet build -o tmp/letgo
    tmp/letgo --target 900kB examples/payments.txt

```text
      release  cost  frees alone  kept if spared
drop  v1          3       10,000         910,000
drop  v2          4       12,000         912,000

Plan: drop 2 of 4 releases, at a cost of 7.
Target: 900,000 bytes.
Frees: 922,500 bytes in 4 objects, verified by marking.
  900,000 bytes shared among the dropped releases
  22,000 bytes held by one of them alone
  500 bytes that no release reaches
```

"Frees alone" is what only that release reaches. "Kept if spared" is how much of the saving would be
lost if that release stayed. To get just the names:

    tmp/letgo --target 900kB < examples/payments.txt | awk '$1 == "drop" { print $2 }'

Copy a plan by script, like this, and don't retype it. Names aren't limited to ASCII, so two can
print alike, such as `v1` and `v1` with a zero-width space after it.

The search is greedy, so a plan isn't always the cheapest. But it never costs more than dropping the
cheapest releases first, until they meet the target.

The target is in bytes, or has a unit: `20GB` counts in thousands, and `1.5GiB` in 1,024s.

| Exit code | Meaning |
|-|-|
| 0 | A plan was printed. |
| 1 | The target is impossible, and the most that could be freed was printed. |
| 2 | The command line is wrong, or the listing is faulty, empty, cut short, unreadable or still changing. |
| 3 | The output couldn't be written. |
| 101, 102, 141 | It stopped for a bug, for lack of memory, or because the pipe that it prints to was closed. |

## Carrying a plan out in steps
To delete in batches, and stop once the disk is out of danger, add `--steps`. It divides the same
plan into numbered steps, best value first.

    tmp/letgo --steps --target 950kB examples/payments.txt > tmp/plan.txt

```text
      release  cost  frees alone  kept if spared  step
drop  v1          3       10,000         910,000     1
drop  v2          4       12,000         912,000     1
drop  v3          2       40,000          40,000     2

step  releases  cost    frees  only together   in all
   1         2     7  922,000        900,000  922,500
   2         1     2   40,000              0  962,500
```

The usual summary follows. "In all" is what a collection frees with this step and all earlier ones
dropped, garbage included, and is verified by marking. "Frees" is what the step adds to that. "Only
together" is "frees", less what each of the step's releases would add if it alone went after the
earlier steps. To get the names of one step:

    awk -v step=1 '$1 == "drop" && $NF == step { print $2 }' tmp/plan.txt

Take the steps in order, and all from one saved plan, since a new listing gets a new plan with its
own numbers. **Finish each step that you start.** One that's left half done may free almost nothing:
v1 without v2 frees 10,000 of its step's 922,000 bytes.

Releases that cost 0 make step 1, even if it frees nothing. Apart from that, no step frees more bytes
per cost than an earlier one. But the releases are lined up greedily, so a better order may exist.
NOTES.md has the exact rules.

## Trying other costs
To see what another cost would change, without editing the listing, add `--cost PATTERN=COST` as
many times as you like. At the listed costs, 30 kB is freed by dropping v3. But if v3 matters more:

    tmp/letgo --target 30kB --cost 'v*=1' --cost v3=9 examples/payments.txt

```text
      release  cost  frees alone  kept if spared
drop  v1          1       10,000         910,000
drop  v2          1       12,000         912,000

Plan: drop 2 of 4 releases, at a cost of 2.
```

The rest of the summary follows. The answer is just what the listing would get with the new costs
written into it, with `--steps` or without.

- A pattern that ends in `*` matches every name that begins with the rest of it, so `*` alone matches
  all. Quote it, to keep it from the shell. Any other pattern matches just that name, byte for byte.
- The value is split at its last `=`, and COST is a whole number from 0, in digits.
- Where several patterns match a release, the last one given wins.
- **A protected release stays protected,** even if a pattern matches it, as `v*` does v4 here. A
  pattern that matches only protected releases is accepted, so that a saved command still runs when
  protection moves. It gets a warning on standard error, and the answer and exit code stay the same.

A pattern that matches no release is refused with code 2, since it's probably mistyped. So are costs
that end up adding to more than 2^63 - 1. A faulty listing is refused whatever costs are given.

## The listing
It comes from a file or standard input, with a line for each release and each object, in any order.

    release NAME COST OBJECT...         a release, the cost of losing it, and its roots
    release NAME protected OBJECT...    a release that always stays
    object NAME SIZE OBJECT...          an object, its bytes, and the objects that it refers to

Sizes and costs are whole numbers from 0, and costs are in any unit that you like. Objects may form
cycles. Blank lines and lines that begin with `#` are skipped. Only a line feed ends a line, but many
editors also break one at a carriage return. So a comment that goes on after a carriage return is
refused, since it could hide what looks like a release.

**Put `begin` on the first line and `end` on the last,** and write `end` only once all the rest has
been written. Blank lines and comments may come before and after them.

    begin
    release v1 3 app1
    object app1 10000
    end

They don't change the answer. But if the writer dies partway, the listing is refused as "cut short",
with code 2. To add them to a program that you can't change:

    { echo begin; list-store && printf '\nend\n'; } | tmp/letgo --target 20GB

A listing with nothing but blank lines and comments is refused as "empty". A store that really has
nothing in it is `begin` and then `end`.

Any other listing without the two lines is still read, but it can't be checked for a cut. One that
was cut short may look whole, and then gets a plan that doesn't free what it promises. So check that
whatever wrote it succeeded, which a pipe doesn't show.

A file that changes while it's being read is read again a second later, and refused if it's still
changing. That goes by its bytes, as well as its size and times. **A change that's undone during the
reading may go unseen,** and the plan may then fit no version of the file. To be safe from that, write
a new file and rename it over the old one.

## How it works
1. A first pass over a file takes checksums, which all later reads have to match (src/snapshot.stet).
   If the objects' names are lowercase hex digests, all of one width from 32 to 64 digits, the file
   is read twice through small buffers: for the names, and then for the references (src/quick.stet).
   That's quickest if the objects are in the order of their names. Any other listing, and any with a
   fault, is read whole by a plain reader (src/parsing.stet). A pipe's text is always held in memory.
2. The objects that refer to others form a small graph. References to the rest are sorted into
   tiles, which fit in the cache (src/store.stet).
3. Marking finds the most that could be freed (src/marking.stet). If that's enough, each object is
   labeled with the set of releases that reach it, and objects with equal labels are merged into a
   group (src/labels.stet).
4. Three greedy searches work on the groups, and the cheapest plan wins (src/search.stet). Two start
   from every release and spare the worst value first. The third drops a whole label at a time.
   The cheapest group that's enough by itself is tried too. Each plan is trimmed until nothing can
   be spared. If dropping the cheapest releases first costs less than the winner, those are trimmed
   and take its place (src/cheapest.stet). A cheaper plan may still exist.
5. The plan is checked by marking the object graph, without the labels (src/verifying.stet).
6. If it fails that check, which would take a bug, a warning goes to standard error, and a plan is
   found by marking alone (src/fallback.stet). That's far slower, and only spares what it can of the
   cheapest releases that meet the target.
7. For `--steps`, the groups put the plan's releases in a line, from the back (src/trimming.stet).
   One more marking finds what's freed at each point in it (src/lifetimes.stet), and the line is cut
   by those figures (src/cutting.stet, src/stepping.stet). A plan from step 6 has no groups to go
   by, so its releases are lined up as listed, after those that cost 0.

These times are for 400 to 600 releases, on four cores of a shared machine, from a file that's in
the system's cache. bench/loads.py writes the first two listings, and test/large.py the next three.

| Store | Objects | Listing | Time | Memory |
|-|-:|-:|-:|-:|
| A dozen services' trees, in the order of their names | 5.2 million | 1.3 GB | 0.6 s | 320 MB |
| Releases that each name 40,000 chunks, in that order too | 1.2 million | 1.1 GB | 0.3 s | 120 MB |
| A history like git's, in no order | 5.4 million | 735 MB | 0.6 s | 530 MB |
| One cycle that nearly every release reaches | 5 million | 466 MB | 1 s | 770 MB |
| Random sharing, with 2.3 million groups | 3 million | 590 MB | 1 s | 500 MB |
| The history, with short names that aren't digests | 5.4 million | 252 MB | 0.8 s | 600 MB |
| The services, from a pipe | 5.2 million | 1.3 GB | 1.4 s | 1.6 GB |

It's made for hundreds of releases. With 5,000 it took 3 s on a million objects. `--steps` added up
to 0.6 s to the first five, and 2 s for 476 steps over 5 million objects in long chains. A store
of 900 releases and 9 million groups took 4 s and 2.4 GB, or 4.7 s with nearly every cost at 0.

## What's proved, and what isn't
The proofs start once the listing and the command line have been read, and end at the bytes that go
to standard output. **The reading is only tested, including which releases are protected.** The one
exception is a rule below, on listings that are empty or cut short.

src/claim_terms/listed.stet defines "reaches" and "frees", src/claim_terms/lines.stet defines "empty" and "cut short",
src/cheapest.stet defines "cheapest first", and src/proofs/ has the longer arguments.

**Proved,** of every answer that's printed:
- It's worked out from just the references that were read. None is lost, and none is made up.
- A plan drops no protected release, and meets the target.
- The bytes that it promises are exactly those that no remaining release reaches.
- No release in it can be spared. With any one of them spared, a collection would miss the target.
- It costs no more than taking the unprotected releases by rising cost, with ties in the listing's
  order, until together they meet the target.
- There's a plan, with exit code 0, just if some choice of unprotected releases meets the target.
  Otherwise the code is 1, and the most that's reported is exactly what the best choice frees. Code
  3 takes the place of either only if writing the answer failed.
- The lines whose first word is "drop" name just the plan's releases, once each, and never a
  protected one. The bytes after "Frees:" or "At most:" are the proved ones.

**Proved,** of the steps:
- Each of the plan's releases is in exactly one step, and its "drop" line ends with that step's number.
- The "in all" that's printed for a step is exactly what a collection frees after it.
- No step frees more bytes per cost than an earlier one, apart from a first step that costs 0. A
  step's "frees" and cost are proved exact before they're put in the table.

**Proved,** of `--cost`:
- Each unprotected release gets the cost of the last pattern that matches it, or else keeps its own.
  Nothing else changes: no object, no reference, no name and no release's protection. That the search
  and the printed costs then go by the new costs is only tested.
- The new costs are refused, with code 2 and no answer, just if a pattern matches no release or they
  add up to more than 2^63 - 1.

**Partly proved:** a listing is refused if it's empty, or if its first line is `begin` and its last
isn't `end`, and that reason comes ahead of any other fault in it. This is proved of the plain reader.
But a quicker reader, for names that are digests, tries each listing first, and it's only tested.

**Proved never to panic, and to end:** giving releases their new costs, deciding whether the target
can be met, working out the most that could be freed, checking a plan, and the slow way to a plan (item 6
of "How it works"). An impossible target never gets as far as the labels or the search.

**Checked on every run,** with a proof that the check can't be skipped:
- The search's plan, and the order of cycles that the graph library finds. If either is wrong, the
  slow way takes over.
- That a reader hands over a well-formed graph: its references lead to objects, the sizes' total
  fits, and each release has a name of its own that's one word. If not, the program stops with code
  101. The readers are meant to refuse such a listing first, with code 2.

**Only tested,** mostly against a plain collector on small random stores, and on stores of up to two
million objects by test/large.py:
- Reading the target, and the listing's names, sizes, costs, protection and references, and refusing
  a listing with a fault. The quick reader is compared with the plain one, on damaged listings too.
- That no comment hides a line behind a carriage return. Both readers are given random comments.
- That `begin` and `end` change no answer, and that a cut at any byte before the `end` gets code 2
  from the whole command. Small listings are cut at every byte, for both readers, in a file and a pipe.
- That reading, labeling, searching, making the steps and wording never panic, and end. A bug there
  could still stop the program with code 101 or hang it, but one in the labels or the search can't
  give a wrong plan.
- That the search finds a sound plan itself, so that the slow way is never needed. The labels and the
  search are compared with the plain versions in src/plain_labels.tests and src/plain_search.tests,
  whose plans they have to match, ties included.
- That the costs and the order of the lines don't make a large store slow. test/large_speed.py times
  one with many kinds of costs.
- That `--steps` leaves the plan as it is. The code that makes the plan isn't told of the option.
- That the steps are just those that the rules give, ties included, with each step's rows in the
  listing's order, and "only together". They're compared with src/plain_steps.tests, which runs a
  collection for every figure. test/large_steps.py checks each "in all" on up to two million objects.
- Reading each `--cost` value, which fault is reported first, which values get a warning, and that the
  answer is that of the listing with the new costs written into it. test/large_costs.py compares them
  on large stores.
- That a file which is rewritten during the run gives the old plan or the new one, and that one which
  keeps changing is refused. Both are tried before each file operation in turn, also with writes that
  change no size or time, and test/mapped.py writes through a real memory mapping. Those are seen by
  a CRC-64 of each 4 KiB, so a change that's crafted to keep it goes unseen, as may one that's undone.
- The rest of the wording: the tables' other columns of numbers, the other counts, the total cost and
  the three parts of the saving. "Kept if spared" is proved exact before it's put in the table.
  "Frees alone" and the three parts come from the labels.
- That no plan costs more than a single release that would be enough. Plans for eight releases are
  also compared with the cheapest choice, but on a large store a plan can cost far more than it needs to.
