#!/usr/bin/env python3
"""Runs the built program on stores of millions of objects, and checks each plan's saving with a
collector of its own. To write a listing for timing by hand: large.py SHAPE OBJECTS > FILE"""
import os
import random
import re
import shutil
import subprocess
import sys
import time

RELEASES = 500
PROTECTED = {100, *range(RELEASES - 5, RELEASES)}

# A run takes a second or two, so this only catches work that grows with objects times releases.
SECONDS_ALLOWED = 40


class Store:
    def __init__(self):
        self.rng = random.Random(1)
        self.sizes, self.links = [], []
        self.roots = [[] for _ in range(RELEASES)]

    def add(self, links=()):
        self.sizes.append(int(200 * self.rng.paretovariate(1.3)))
        self.links.append(links)
        return len(self.sizes) - 1

    def write(self, out, naming="%040x"):
        # Names look like content hashes, so that they are no help to the program.
        rng = random.Random(2)
        names = [naming % rng.getrandbits(160) for _ in self.sizes]
        for r, roots in enumerate(self.roots):
            cost = "protected" if r in PROTECTED else 10 + r // 10 + rng.randrange(40)
            out.write(f"release r{r} {cost} {' '.join([names[i] for i in roots])}\n")
        for name, size, links in zip(names, self.sizes, self.links):
            out.write(f"object {name} {size} {' '.join([names[i] for i in links])}\n")

    def mark(self, marked, releases):
        """Marks all that the releases reach, and returns the bytes that weren't marked before."""
        stack, added = [i for r in releases for i in self.roots[r]], 0
        while stack:
            i = stack.pop()
            if not marked[i]:
                marked[i] = 1
                added += self.sizes[i]
                stack.extend(self.links[i])
        return added

    def collect(self, dropped):
        marked = bytearray(len(self.sizes))
        self.mark(marked, set(range(RELEASES)) - dropped)
        return sum(size for size, live in zip(self.sizes, marked) if not live)


def history(count):
    """Each release rewrites some folders of the one before, as in git."""
    store = Store()
    files = count // (RELEASES * 50)
    folders = [store.add([store.add() for _ in range(2 * files)]) for _ in range(1000)]
    for roots in store.roots:
        for at in store.rng.sample(range(len(folders)), 50):
            kept = store.rng.sample(store.links[folders[at]], files)
            folders[at] = store.add(kept + [store.add() for _ in range(files)])
        roots.append(store.add(list(folders)))
    return store


def ring(count):
    """Every unprotected release reaches one very long cycle, so all of them have to go."""
    store = Store()
    for i in range(count):
        store.add([(i + 1) % count])
    for r in set(range(RELEASES)) - PROTECTED:
        store.roots[r].append(store.rng.randrange(count))
    return store


def scattered(count):
    """Each object is held by a few releases at random, so that most labels are different."""
    store = Store()
    for _ in range(count):
        i = store.add()
        for r in store.rng.sample(range(RELEASES), store.rng.randrange(2, 6)):
            store.roots[r].append(i)
    return store


def chunks(count):
    """Each release names its objects directly, and replaces a tenth of those of the one before."""
    store = Store()
    current = [store.add() for _ in range(count * 10 // RELEASES)]
    for roots in store.roots:
        roots.extend(current)
        for at in store.rng.sample(range(len(current)), len(current) // 10):
            current[at] = store.add()
    return store


def chains(count):
    """Each release has a chain of its own, and shares the end of another's, so steps are many."""
    store = Store()
    length = count // RELEASES
    for i in range(RELEASES * length):
        store.add([i + RELEASES] if i < RELEASES * (length - 1) else [])
    for r, roots in enumerate(store.roots):
        roots += [r, RELEASES * (length - length // 20) + store.rng.randrange(RELEASES)]
    return store


def call(target, *options):
    command = [os.environ["PROGRAM"], "--target", str(target), *options, "listing"]
    return subprocess.run(command, capture_output=True, text=True, timeout=SECONDS_ALLOWED)


def run(target, expected_code, *options):
    start = time.monotonic()
    done = call(target, *options)
    # A warning would mean that the search had failed, and the slow way had taken over.
    assert done.returncode == expected_code and not done.stderr, done.stderr
    print("  target", target, *options, f"took {time.monotonic() - start:.1f} s")
    promised = re.search(r"^(?:Frees|At most): ([\d,]+) byte", done.stdout, re.M)[1]
    dropped = {int(r) for r in re.findall(r"^drop +r(\d+) ", done.stdout, re.M)}
    return int(promised.replace(",", "")), dropped, done.stdout


def check_markers(target, plan):
    """With `begin` and `end` the plan is the same, and without the last line there's none."""
    os.rename("listing", "bare")
    with open("bare", "rb") as bare, open("listing", "wb") as out:
        out.write(b"begin\n")
        shutil.copyfileobj(bare, out)
    os.remove("bare")
    cut = call(target)
    assert (cut.returncode, cut.stdout) == (2, "") and "cut short" in cut.stderr, cut.stderr
    with open("listing", "a") as out:
        out.write("end\n")
    assert run(target, 0)[2] == plan


def prepare(shape, count):
    """Writes a new store to "listing". Returns it, and the most bytes that could be freed."""
    print(shape.__name__)
    store = shape(count)
    with open("listing", "w") as out:
        store.write(out)
    return store, store.collect(set(range(RELEASES)) - PROTECTED)


def check(shape, count):
    store, most = prepare(shape, count)
    assert run(most + 1, 1)[:2] == (most, set())
    for target in most // 50, most // 2:
        promised, dropped, plan = run(target, 0)
        assert not dropped & PROTECTED
        assert store.collect(dropped) == promised >= target
        assert store.collect(dropped - {min(dropped)}) < target
    check_markers(target, plan)

    # Names that aren't hex digests go through the plain reader, which has to give the same plan.
    with open("listing", "w") as out:
        store.write(out, naming="o%x")
    assert run(target, 0)[2] == plan
    check_markers(target, plan)
    os.remove("listing")


if __name__ == "__main__" and len(sys.argv) == 3:
    shapes = {shape.__name__: shape for shape in (history, ring, scattered, chunks, chains)}
    shapes[sys.argv[1]](int(sys.argv[2])).write(sys.stdout)
elif __name__ == "__main__":
    check(history, 2_000_000)
    check(ring, 2_000_000)
    check(scattered, 500_000)
    check(chunks, 300_000)
