#!/usr/bin/env python3
"""Runs the built program with --steps on large.py's stores, and checks each step by its collector."""
import os
import sys

sys.dont_write_bytecode = True
from large import RELEASES, chains, history, prepare, ring, run, scattered


def check_steps(store, target, plan):
    """The plan is the same, each step frees what it says, and none beats an earlier one."""
    drop_table, step_table, summary = run(target, 0, "--steps")[2].split("\n\n")
    drops = [line.split() for line in drop_table.splitlines()[1:]]
    steps = [list(map(int, line.replace(",", "").split())) for line in step_table.splitlines()[1:]]
    plain_table, plain_summary = plan.split("\n\n")
    plain_drops = [line.split() for line in plain_table.splitlines()[1:]]
    assert sorted(drop[:-1] for drop in drops) == sorted(plain_drops) and summary == plain_summary

    # Going back from the whole plan, each step's releases are put back in turn.
    step_of = {int(drop[1][1:]): int(drop[-1]) for drop in drops}
    marked = bytearray(len(store.sizes))
    freed = sum(store.sizes) - store.mark(marked, set(range(RELEASES)) - set(step_of))
    for number, count, _, frees, _, in_all in reversed(steps):
        releases = [r for r in step_of if step_of[r] == number]
        assert (len(releases), freed, store.mark(marked, releases)) == (count, in_all, frees)
        freed -= frees
    assert sum(step[1] for step in steps) == len(drops)
    assert all(a[3] * b[2] >= b[3] * a[2] for a, b in zip(steps, steps[1:]))
    print(f"  {len(drops)} releases in {len(steps)} steps")


def check(shape, count):
    store, most = prepare(shape, count)
    target = most * 9 // 10
    check_steps(store, target, run(target, 0)[2])
    os.remove("listing")


check(chains, 2_000_000)
check(history, 1_000_000)
check(ring, 500_000)
check(scattered, 300_000)
