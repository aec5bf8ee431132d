#!/usr/bin/env python3
"""Checks that the costs and the order of the lines don't decide how long a large store takes. It goes
by processor time, which a busy machine changes little. An argument sets the number of objects."""
import os
import random
import subprocess
import sys

OBJECTS = int(sys.argv[1]) if len(sys.argv) > 1 else 1_500_000
RELEASES, PROTECTED, SIZE = 900, 5, 65536
NAMES = [f"v{r}" if r % 30 == 29 else f"nightly-{r}" for r in range(RELEASES)]
rng = random.Random(1)


def make_roots():
    """Each object is used by the release that made it, and by about half of the next 19."""
    objects = [f"o{i}" for i in range(OBJECTS)]
    roots = []
    for r in range(RELEASES):
        oldest, first, end = (max(k, 0) * OBJECTS // RELEASES for k in (r - 19, r, r + 1))
        coins = rng.randbytes(first - oldest)
        kept = [name for name, coin in zip(objects[oldest:first], coins) if coin & 1]
        roots.append(" ".join(kept + objects[first:end]))
    return roots


def write(roots, order, costs):
    with open("listing", "w") as out:
        for r, name in enumerate(NAMES):
            cost = "protected" if r >= RELEASES - PROTECTED else costs[r]
            out.write(f"release {name} {cost} {roots[r]}\n")
        out.writelines(f"object o{i} {SIZE}\n" for i in order)


def run(*options):
    """Returns the plan, and the processor's seconds in the program's own code."""
    target = str(OBJECTS * SIZE * 85 // 100)
    command = [os.environ["PROGRAM"], "--target", target, *options, "listing"]
    before = os.times().children_user
    done = subprocess.run(command, capture_output=True, text=True)
    assert done.returncode == 0 and not done.stderr, done.stderr
    return done.stdout, os.times().children_user - before


def check(title, *options):
    plan, seconds = run(*options)
    print(f"{title}: {seconds:.1f} s, against {usual_seconds:.1f} s with equal costs")
    assert seconds < 2.5 * usual_seconds, title
    return plan


roots, in_order = make_roots(), range(OBJECTS)
write(roots, in_order, [10] * RELEASES)
usual_seconds = max(run()[1] for _ in range(2))
plan = check("nightlies at 0", "--cost", "nightly-*=0")

zeros = [0 if name.startswith("nightly-") else 10 for name in NAMES]
write(roots, in_order, zeros)
assert check("zeros in the listing") == plan
write(roots, rng.sample(in_order, OBJECTS), zeros)
assert check("zeros, shuffled") == plan

# Any costs can crowd the best value into a few releases, and so can any order if the costs are tied.
FAMILIES = {
    "rising": lambda r: 1 + r,
    "falling steeply": lambda r: int(1.03 ** (RELEASES - r)),
    "0 for a drawn nine in ten": lambda r: 10 * (rng.randrange(10) == 0),
    "0 or 1, in drawn stretches": lambda r: random.Random(r // 40).randrange(3) // 2,
    "drawn from many magnitudes": lambda r: rng.randrange(10 ** rng.randrange(1, 15)),
}
for order_name, order in ("oldest first", in_order), ("newest first", in_order[::-1]):
    write(roots, order, zeros)
    for family, cost_of in FAMILIES.items():
        options = [f"--cost={NAMES[r]}={cost_of(r)}" for r in range(RELEASES - PROTECTED)]
        check(f"{family}, {order_name}", *options)
os.remove("listing")
