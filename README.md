# letgo

letgo tells you which old releases to delete when you need disk space back. Releases share most of
their objects, so deleting any one of them frees almost nothing. letgo looks for groups of releases
that free much more together.

You give it a listing of your releases and objects, with a cost for losing each release, and the
number of bytes that you need. It prints a plan, and deletes nothing itself.

## A first plan
This listing is examples/payments.txt. A `release` line has a name, a cost or the word `protected`,
and the objects that the release uses. An `object` line has a name, a size in bytes, and the objects
that it refers to.

```text
begin
# v1 and v2 share an old runtime, which is freed only if both of them go.
release v1 3 app1
release v2 4 app2
release v3 2 app3
release v4 protected app4

object app1 10000 old-runtime fonts
object app2 12000 old-runtime fonts
object app3 40000 new-runtime fonts
object app4 41000 new-runtime fonts
object old-runtime 900000
object new-runtime 950000
object fonts 300000
object failed-upload 500
end
```

From the top of this project, build letgo and ask it for 900 kB:

    stet build -o tmp/letgo
    tmp/letgo --target 900kB examples/payments.txt

```text
      release  cost  frees alone  kept if spared
drop  v1          3       10,000         910,000
drop  v2          4       12,000         912,000

Plan: drop 2 of 4 releases, at a cost of 7.
Target: 900,000 bytes.
Frees: 922,500 bytes in 4 objects, verified by marking.
  900,000 bytes shared among the dropped releases
  22,000 bytes held by one of them alone
  500 bytes that no release reaches
```

Neither v1 nor v2 frees much alone, but together they also free the old runtime. No release
reaches the failed upload, so it's garbage, which counts toward the saving whatever the plan is.

- "Frees alone" is the bytes that only that release reaches.
- "Kept if spared" is how much of the saving would be lost if that release stayed.
- "Verified by marking" means that letgo followed the references from every remaining release, as a
  garbage collector would, and added up the objects that it didn't reach.

The target is in bytes, or has a unit: `20GB` counts in thousands, and `1.5GiB` in 1,024s. If you
name no file, letgo reads standard input. This prints just the names to delete:

    tmp/letgo --target 900kB < examples/payments.txt | awk '$1 == "drop" { print $2 }'

| Exit code | Meaning |
|-|-|
| 0 | A plan was printed. |
| 1 | The target is impossible, and the most that could be freed was printed. |
| 2 | The command line is wrong, or the listing is faulty, empty, cut short, unreadable or still changing. |
| 3 | The output couldn't be written. |
| 101, 102, 141 | It stopped for a bug, for lack of memory, or because the pipe that it prints to was closed. |

## Before you delete anything
- **A listing that's cut short can get a wrong plan, unless it has `begin` and `end`.** Without them
  it may look whole, and the plan then doesn't free what it promises. Use the two lines, or else
  check that whatever wrote the listing succeeded, which a pipe doesn't show.
- **A change to the file that's undone while letgo reads it may go unseen.** So may one that's crafted
  to keep letgo's checksums. The plan may then fit no version of the file. To be safe, write a new
  file and rename it over the old one.
- **A step that's left half done may free almost nothing.** If you use `--steps`, finish each step that
  you start. In the example, v1 without v2 frees 10,000 of their step's 922,000 bytes.
- **Two names can print alike,** such as `v1` and `v1` with a zero-width space after it, since names
  aren't limited to ASCII. Copy a plan's names by script, as above, and don't retype them.
- **A plan isn't always the cheapest.** The search is greedy, and on a large store a plan can cost far
  more than it needs to. But it never costs more than dropping the cheapest releases first until they
  meet the target, or than any one release that would be enough.

## Writing a listing
A listing has a line for each release and each object, in any order.

    release NAME COST OBJECT...         a release, the cost of losing it, and its roots
    release NAME protected OBJECT...    a release that always stays
    object NAME SIZE OBJECT...          an object, its bytes, and the objects that it refers to

Sizes and costs are whole numbers from 0, and costs are in any unit that you like. Objects may form
cycles. Blank lines and lines that begin with `#` are skipped. Only a line feed ends a line, but many
editors also break one at a carriage return. So a comment that goes on after a carriage return is
refused, since it could hide what looks like a release.

Put `begin` on the first line and `end` on the last, and write `end` only once all the rest has been
written. Blank lines and comments may come before and after them. They don't change the answer, but
if the writer dies partway, the listing is refused as "cut short". This adds them to the output of a
program that you can't change, here called `list-store`:

    { echo begin; list-store && printf '\nend\n'; } | tmp/letgo --target 20GB

A listing with nothing but blank lines and comments is refused as "empty". A store that really has
nothing in it is `begin` and then `end`.

If a file's bytes, size or times change while it's being read, letgo reads it again a second later,
and refuses it if it has changed once more.

## Carrying a plan out in steps
To delete in batches, and stop once the disk is out of danger, add `--steps`. It divides the same
plan into numbered steps, best value first.

    tmp/letgo --steps --target 950kB examples/payments.txt > tmp/plan.txt

The saved plan begins with two tables.

```text
      release  cost  frees alone  kept if spared  step
drop  v1          3       10,000         910,000     1
drop  v2          4       12,000         912,000     1
drop  v3          2       40,000          40,000     2

step  releases  cost    frees  only together   in all
   1         2     7  922,000        900,000  922,500
   2         1     2   40,000              0  962,500
```

The usual summary follows. "In all" is what a collection frees with this step and all earlier ones
dropped, garbage included, and is verified by marking. "Frees" is what the step adds to that. "Only
together" is "frees", less what each of the step's releases would add if it alone went after the
earlier steps. To get the names of one step:

    awk -v step=1 '$1 == "drop" && $NF == step { print $2 }' tmp/plan.txt

Take the steps in order, and finish each one that you start. Work from one saved plan, since a new
listing gets a new plan with its own numbers. An answer that drops nothing has no steps.

Releases that cost 0 make step 1, even if it frees nothing. Apart from that, no step frees more bytes
per cost than an earlier one. But the releases are lined up greedily, so a better order may exist.
NOTES.md has the exact rules.

## Trying other costs
To see what another cost would change, without editing the listing, add `--cost PATTERN=COST` as
many times as you like. At the listed costs, 30 kB is freed by dropping v3. But if v3 matters more:

    tmp/letgo --target 30kB --cost 'v*=1' --cost v3=9 examples/payments.txt

```text
      release  cost  frees alone  kept if spared
drop  v1          1       10,000         910,000
drop  v2          1       12,000         912,000

Plan: drop 2 of 4 releases, at a cost of 2.
```

The rest of the summary follows. The answer is just what the listing would get with the new costs
written into it, with `--steps` or without.

- A pattern that ends in `*` matches every name that begins with the rest of it, so `*` alone matches
  all. Quote it, to keep it from the shell. Any other pattern matches just that name, byte for byte.
- The value is split at its last `=`, and COST is a whole number from 0, in digits.
- Where several patterns match a release, the last one given wins.
- **A protected release stays protected,** even if a pattern matches it, as `v*` does v4 here. A
  pattern that matches only protected releases is accepted, so that a saved command still runs when
  protection moves. It gets a warning on standard error, and the answer and exit code stay the same.

A pattern that matches no release is refused with code 2, since it's probably mistyped. So are costs
that end up adding to more than 2^63 - 1. A faulty listing is refused whatever costs are given.

## What's proved, and what's only tested
The proofs start once the listing and the command line have been read, and end at the bytes that go
to standard output. **The reading is only tested, including which releases are protected.**

These are proved of every answer that's printed:
- It's worked out from just the references that were read. None is lost, and none is made up.
- A plan drops no protected release, meets the target, and has no release that could be spared.
- The bytes that it promises are exactly those that no remaining release reaches.
- It costs no more than dropping the cheapest releases first, with ties in the listing's order.
- There's a plan whenever the target can be met. Otherwise the exit code is 1, and the figure that's
  printed is exactly the most that could be freed. Code 3 replaces 0 or 1 only if the writing failed.
- The "drop" lines name just the plan's releases, once each.
- With `--steps`, each of those releases is in one step, and its line ends with that step's number.
  Each "in all" is exact. No step frees more bytes per cost than an earlier one, apart from a first
  step that costs 0.
- `--cost` gives each unprotected release the cost of the last pattern that matches it, and changes
  nothing else. Well-formed values are refused only for the two reasons above, and always for those.

The search itself isn't proved. Its plan is checked on every run, and if a bug makes it fail that
check, letgo warns you and finds a plan in a slow way that is proved. Every run also checks that the
store it has read is well formed, and stops with code 101 if it isn't.

These are only tested, mostly against plain, slow versions on small random stores, and by scripts on
stores of up to two million objects:
- letgo reads the command line and the listing correctly, and refuses a listing with a fault or a
  comment that hides a line.
- It refuses a listing that's empty or cut short. That's proved of one of its two readers, but the
  other sees each listing first. `begin` and `end` change no answer.
- A file that changes during the run gets the old plan or the new one, or is refused.
- No plan costs more than one release that would be enough, and the slow way is never needed.
- `--steps` leaves the plan as it is, and makes just the steps that NOTES.md describes.
- The search and the printed costs go by `--cost`, and the right patterns get a warning.
- The other numbers in the tables and the summary are printed correctly.
- letgo is quick whatever the costs and the order of the lines, and doesn't crash or hang. That it
  can't crash or hang is proved only of applying `--cost`, working out the most that could be freed,
  checking a plan and the slow way.

## Speed
These times are for 400 to 600 releases, on four cores of a shared machine, from a file that's in
the system's cache. bench/loads.py writes the first two listings, and test/large.py the next three.

| Store | Objects | Listing | Time | Memory |
|-|-:|-:|-:|-:|
| A dozen services' trees, in the order of their names | 5.2 million | 1.3 GB | 0.6 s | 320 MB |
| Releases that each name 40,000 chunks, in that order too | 1.2 million | 1.1 GB | 0.3 s | 120 MB |
| A history like git's, in no order | 5.4 million | 735 MB | 0.6 s | 530 MB |
| One cycle that nearly every release reaches | 5 million | 466 MB | 1 s | 770 MB |
| Random sharing, with 2.3 million groups | 3 million | 590 MB | 1 s | 500 MB |
| The history, with short names that aren't digests | 5.4 million | 252 MB | 0.8 s | 600 MB |
| The services, from a pipe | 5.2 million | 1.3 GB | 1.4 s | 1.6 GB |

It's made for hundreds of releases. With 5,000 it took 3 s on a million objects. `--steps` added up
to 0.6 s to the first five, and 2 s for 476 steps over 5 million objects in long chains. A store
of 900 releases and 9 million groups took 4 s and 2.4 GB, or 4.7 s with nearly every cost at 0.

## How it works
1. A first pass over a file takes checksums, which all later reads have to match (src/snapshot.stet).
   If the objects' names are lowercase hex digests, all of one width from 32 to 64 digits, the file
   is read twice through small buffers: for the names, and then for the references (src/quick.stet).
   That's quickest if the objects are in the order of their names. Any other listing, and any with a
   fault, is read whole by a plain reader (src/parsing.stet). Both go by src/syntax.stet. A pipe's
   text is always held in memory.
2. The objects that refer to others form a small graph. References to the rest are sorted into
   tiles, which fit in the cache (src/store.stet).
3. Marking finds the most that could be freed (src/marking.stet). If that's enough, each object is
   labeled with the set of releases that reach it, and objects with equal labels are merged into a
   group (src/labels.stet).
4. Three greedy searches work on the groups, and the cheapest plan wins (src/search.stet). Two start
   from every release and spare the worst value first. The third drops a whole label at a time.
   The cheapest group that's enough by itself is tried too. Each plan is trimmed until nothing can
   be spared. If dropping the cheapest releases first costs less than the winner, those are trimmed
   and take its place (src/cheapest.stet). A cheaper plan may still exist.
5. The plan is checked by marking the object graph, without the labels (src/verifying.stet).
6. If it fails that check, which would take a bug, a warning goes to standard error, and a plan is
   found the slow way, by marking alone (src/fallback.stet). That only spares what it can of the
   cheapest releases that meet the target.
7. For `--steps`, the groups put the plan's releases in a line, from the back (src/trimming.stet).
   One more marking finds what's freed at each point in it (src/lifetimes.stet), and the line is cut
   by those figures (src/cutting.stet, src/stepping.stet). A plan that was found the slow way has no
   groups to go by, so its releases are lined up as listed, after those that cost 0.

src/claim_terms/ defines what the claims mean by "reaches", "frees", "cost", "empty" and "cut short",
and src/cheapest.stet defines "cheapest first". src/proofs/ has the longer arguments. The tests of
the whole command are in src/end_to_end/, and the plain versions are src/model.tests and
src/plain_*.tests. The scripts in test/ try the built program. To check everything, run:

    stet prove --thorough
    stet test --thorough --scripts
