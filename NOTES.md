# Notes

## Rules that must always hold
1. A protected release is never dropped, whatever `--cost` says, and nothing that a remaining
   release reaches is freed.
2. The promised saving is exactly the bytes that a real collection frees. So is a step's "in all",
   if the team stops after that step.
3. There's a plan whenever the target can be met, and the plan meets it. An impossible target is
   reported with the most that could be freed.
4. No release in the plan can be spared while still meeting the target, even one that costs 0.
5. No plan costs more than taking the unprotected releases by rising cost, with ties in the listing's
   order, until together they meet the target.
6. The "drop" lines name just the plan's releases, once each, since scripts delete by them.
7. `--steps` never changes the plan, and puts each of its releases in exactly one step. No step frees
   more bytes per cost than an earlier one, leaving aside a first step that costs 0.
8. With `--cost`, the answer is just what the listing would get with its unprotected releases' new
   costs written into it, with `--steps` or without. But no cost mends a listing that's refused.
9. A listing that contradicts itself gets an error, and never a plan.
10. Putting `begin` and `end` around a store's lines never changes its answer. A listing that opens
    with `begin`, and is cut at any byte before its `end` is complete, is refused with code 2. So is
    one with nothing but blank lines and comments, while `begin` and `end` alone are an empty store.
11. No comment hides a line behind a carriage return. A comment in which one is followed by anything
    but spaces, tabs and carriage returns is a faulty line, even before `begin` or after `end`.
12. A plan is for one version of the listing, unless a change to it is undone during the reading.
13. Hundreds of releases and millions of objects take seconds, whatever the costs and the order of
    the lines.

## Other rules

### The listing
- A listing is faulty if it refers to an object that isn't listed, or lists an object or a release
  twice, even with the same details.
- `begin` and `end` count only as a pair, each alone on its line. If the first line is `begin` and
  the last isn't `end`, the listing is "cut short" at that last line, even if an `end` comes earlier.
  Any other line that starts with either word is faulty, but objects and releases may have those names.
- Objects and releases have separate names, which are compared byte for byte. Nothing can refer to
  a release. A release's name has to be UTF-8, with no spaces, control characters or direction marks.
- The sizes may add up to 2^63 - 1, and so may the costs. A listing may have 2^30 words, apart
  from `begin`, `end` and the comments outside them.
- A `#` begins a comment only as a line's first word. Tabs are blanks, and so is a carriage return
  outside a comment. A byte-order mark is accepted only as the listing's first bytes.
- If only a file's bytes show a change, and it's made before they're first read or after they're last
  read, there's no second reading. The answer is for the one version that was read.

### The command line
- A fraction of a byte in a target such as `1.1KiB` is dropped. A lowercase `m` alone isn't a unit.
- A `--cost` pattern may begin with a dash. It needn't be UTF-8, so a prefix may end within a
  character. It counts as matching a release even if a later pattern wins that release.
- Only the costs that releases end up with count toward the total. So a COST may have any number of
  digits, and one above 2^63 - 1 is refused only if a release ends up with it.

### Errors and warnings
- A refused run reports one fault and no warning. It's the first of these: a malformed `--cost` value,
  an empty or cut listing, another fault in the listing, a pattern that matches no release, and new
  costs that add up to too much. All of them come ahead of an impossible target.
- A fault in the listing is given with its line, counting every line, and with at most 256 bytes of
  the word at fault.
- The warnings of patterns that match only protected releases come in the order given, one for each
  `--cost` value, even if it's repeated.

### Plans and steps
- Garbage belongs to no step's "frees". If it meets the target by itself, the plan drops nothing.
- A plan lists its releases in the listing's order, or with `--steps`, by step and then in that
  order. The same listing and target give the same plan and steps, on any number of cores, but
  reordering the lines may give others.
- The steps are made by three rules, which compare bytes per cost exactly:
  1. The plan's releases that cost 0, if any, together make step 1, even if it frees nothing.
  2. The others are lined up from the back. With just the plan's releases that aren't yet lined up
     dropped, including those that cost 0, the one whose sparing would lose the fewest bytes per cost
     takes the last open place. In a tie, that's the latest in the listing.
  3. The line is cut from the front. Each step is the run of next releases that frees the most bytes
     per cost, once the earlier steps are done. In a tie, it's the shortest run.
