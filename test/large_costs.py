#!/usr/bin/env python3
"""Runs the built program with --cost on large.py's stores, and compares each answer with that of the
listing with the new costs written into it."""
import os
import re
import sys

sys.dont_write_bytecode = True
from large import PROTECTED, history, prepare, run, scattered

COSTS = "--cost", "*=7", "--cost", "r1*=0", "--cost", "r12=9000"


def with_new_cost(line):
    found = re.match(r"release (r\d+) \d+", line)
    if not found:
        return line
    name = found[1]
    cost = 9000 if name == "r12" else 0 if name.startswith("r1") else 7
    return f"release {name} {cost}{line[found.end():]}"


def check(shape, count):
    _, most = prepare(shape, count)
    target = most // 2
    answers = run(target, 0, *COSTS), run(target, 0, "--steps", *COSTS)
    assert answers[0][1] != run(target, 0)[1] and not answers[0][1] & PROTECTED

    os.rename("listing", "original")
    with open("original") as original, open("listing", "w") as out:
        out.writelines(map(with_new_cost, original))
    assert answers == (run(target, 0), run(target, 0, "--steps"))
    os.remove("original")
    os.remove("listing")


check(history, 2_000_000)
check(scattered, 300_000)
