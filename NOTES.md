# Notes

## Open questions
None.

## Rules that must always hold
1. A protected release is never dropped, whatever `--cost` says, and nothing that a remaining
   release reaches is freed.
2. The promised saving is exactly the bytes that a real collection frees.
3. A plan meets the target, and there's a plan whenever the target can be met.
4. No release in the plan can be spared while still meeting the target.
5. An impossible target is reported with the most that could be freed.
6. A listing that contradicts itself gets an error, and never a plan.
7. Hundreds of releases and millions of objects take seconds, whatever the costs and the order of
   the lines.
8. The "drop" lines name just the plan's releases, since scripts delete by them.
9. A listing that opens with `begin`, and is cut at any byte before its `end` is complete, is refused
   with code 2. It never gets a plan or "Impossible".
10. Putting `begin` and `end` around a store's lines never changes its answer. With no lines, they
    make an empty store, while a listing with nothing but blank lines and comments is refused.
11. If the team stops after any step, a real collection frees exactly that step's "in all".
12. `--steps` never changes the plan. Each of its releases is in exactly one step, and the "drop"
    lines name just those releases, once each.
13. No step frees more bytes per cost than an earlier one, leaving aside a first step that costs 0.
14. With `--cost`, the answer is just what the listing would get with its unprotected releases' new
    costs written into it, with `--steps` or without.
15. A listing that's refused without `--cost` is refused with it, whatever costs are given.
16. No comment hides a line behind a carriage return. A comment in which one is followed by anything
    but spaces, tabs and carriage returns is a faulty line, even before `begin` or after `end`.
17. A plan is for one version of the listing, unless a change to it is undone during the reading.
18. No plan costs more than taking the unprotected releases by rising cost, with ties in the listing's
    order, until together they meet the target.

## Other rules
- Garbage counts. An object that no release reaches is freed by a real collection whatever the plan
  is, so it counts toward the saving and the target, and is shown on a line of its own. If it meets
  the target by itself, the plan drops nothing.
- The plain listing that README.md describes is the store's format.
- A listing is refused, with the line at fault, if it refers to an object that isn't listed, or
  lists an object or a release twice, even with the same details. Only one fault is reported, with
  at most 256 bytes of the word at fault.
- A listing whose first line is `begin` and whose last isn't `end` is "cut short", whatever else is
  wrong with it, even if an `end` comes earlier. The error gives the number of that last line.
- A `begin` or `end` line anywhere else, or with more words on it, is refused like any faulty line.
  Objects and releases may have those names. Line numbers count every line.
- Objects and releases have separate names, which are compared byte for byte. Nothing can refer to
  a release. A release's name has to be UTF-8, with no spaces, control characters or direction marks.
  It isn't limited to ASCII, so two names may print alike.
- The sizes may add up to 2^63 - 1, and so may the costs. A listing may have 2^30 words, apart
  from `begin`, `end` and the comments outside them.
- A `#` begins a comment only at the start of a line. Tabs and CR LF are accepted, and so is a
  byte-order mark, but only as the listing's first bytes, and so not after `begin`.
- Only a line feed ends a line. A carriage return outside a comment, or before its `#`, is a blank.
  "Empty" and "cut short" are reported ahead of a comment that hides a line.
- The search is greedy, and the cheapest plan isn't promised. But a plan never costs more than any
  one release that would meet the target by itself.
- A release that costs 0 is still left out of a plan that doesn't need it.
- A plan lists its releases in the listing's order, or with `--steps`, by step and then in that
  order. The same listing and target give the same plan and steps, on any number of cores, but
  reordering the lines may give others.
- The steps are made by three rules, which compare bytes per cost exactly:
  1. The plan's releases that cost 0, if any, together make step 1, even if it frees nothing.
  2. The others are lined up from the back. With just the plan's releases that aren't yet lined up
     dropped, including those that cost 0, the one whose sparing would lose the fewest bytes per cost
     takes the last open place. In a tie, that's the latest in the listing.
  3. The line is cut from the front. Each step is the run of next releases that frees the most bytes
     per cost, once the earlier steps are done. In a tie, it's the shortest run.
- If a bug leaves the plan to be found the slow way, with a warning, the releases that cost
  something are lined up in the listing's order. The steps are cut and verified as usual.
- Garbage counts toward each step's "in all", but belongs to no step's "frees".
- A plan that drops nothing, an impossible target and a refused listing get the same output with
  `--steps` as without it.
- A file that changes while it's being read, even if its size and times don't show it, is read again
  a second later. If it has changed once more by the end of that, it's refused with code 2. If only
  the bytes show a change, and it's made before they're first read or after they're last read, the
  answer comes at once, for the one version that was read.
- Only one fault is reported, the first of these: a malformed `--cost` value, the listing's fault, a
  pattern that matches no release, and new costs that add up to more than 2^63 - 1. All of them come
  ahead of an impossible target.
- A pattern matches a release even if that's protected, or a later pattern wins it.
- Each `--cost` value whose pattern matches only protected releases gets a line on standard error, in
  the order given, even if it's repeated. A run that's refused with code 2 gives its error alone.
- Only the costs that releases end up with count toward the total. So a COST may have any number of
  digits, and one above 2^63 - 1 is refused only if a release ends up with it.
- A pattern may begin with a dash. It needn't be UTF-8, so a prefix may end within a character.
- A fraction of a byte in a target such as `1.1KiB` is dropped. A lowercase `m` alone isn't a unit.
