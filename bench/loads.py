"""Writes a listing to time the program on. The names are 64-digit hashes, listed in order.

    python3 bench/loads.py services > tmp/services.txt    5 million objects in trees, 1.4 GB
    python3 bench/loads.py chunks > tmp/chunks.txt        releases that name their chunks, 1.1 GB

A second argument, such as 0.1, scales the number of objects."""
import random
import sys


class Store:
    def __init__(self):
        self.rng = random.Random(1)
        self.sizes, self.links, self.roots = [], [], []

    def add(self, links=()):
        size = 70 * len(links) if links else int(self.rng.lognormvariate(9, 1.6))
        self.sizes.append(size)
        self.links.append(links)
        return len(self.sizes) - 1

    def write(self, out):
        rng, count = self.rng, len(self.roots)
        names = ["%064x" % rng.getrandbits(256) for _ in self.sizes]
        protected = {*range(count - 14, count), *rng.sample(range(count - 14), 4)}
        for r, roots in enumerate(self.roots):
            cost = "protected" if r in protected else 1 + 40 * r // count + rng.randrange(11)
            out.write(" ".join([f"release r{r} {cost}", *[names[i] for i in roots]]) + "\n")
        for i in sorted(range(len(names)), key=names.__getitem__):
            words = [f"object {names[i]} {self.sizes[i]}", *[names[j] for j in self.links[i]]]
            out.write(" ".join(words) + "\n")


def services(scale):
    """600 releases of 12 services. Each is a tree of folders, and a third of those are shared."""
    store = Store()
    rng = store.rng
    own_count, library_size = int(4000 * scale), max(int(100 * scale), 1)

    def new_folder():
        return store.add([store.add() for _ in range(30)])

    def changed(folder):
        files = list(store.links[folder])
        for at in rng.sample(range(30), rng.randrange(1, 19)):
            files[at] = store.add()
        return store.add(files)

    # A library has five versions, and a service uses 20 of the 40 libraries.
    versions = [[[new_folder() for _ in range(library_size)] for _ in range(5)] for _ in range(40)]
    history = [[] for _ in range(12)]
    for r in range(600):
        past = history[r % 12]
        if not past:
            own = [new_folder() for _ in range(own_count)]
            uses = {library: 0 for library in rng.sample(range(40), 20)}
        elif len(past) > 1 and rng.randrange(20) == 0:
            past.append(rng.choice(past[-6:-1]))
            store.roots.append([past[-1][0]])
            continue
        else:
            own, uses = list(past[-1][1]), dict(past[-1][2])
            for at in rng.sample(range(own_count), own_count // 8):
                own[at] = changed(own[at])
            for library in uses:
                if rng.randrange(8) == 0:
                    uses[library] = r // 120
        shared = [folder for library, version in uses.items() for folder in versions[library][version]]
        past.append((store.add(own + shared), own, uses))
        store.roots.append([past[-1][0]])
    for _ in range(own_count):
        new_folder()  # Nothing reaches these.
    return store


def chunks(scale):
    """400 releases, each of which replaces a tenth of the chunks of the one before."""
    store = Store()
    rng = store.rng
    current, retired = [store.add() for _ in range(int(40_000 * scale))], []
    for _ in range(400):
        store.roots.append(list(current))
        replaced = []
        for at in rng.sample(range(len(current)), len(current) // 10):
            replaced.append(current[at])
            if retired and rng.randrange(10) < 3:
                back = rng.randrange(len(retired))
                retired[back], retired[-1] = retired[-1], retired[back]
                current[at] = retired.pop()
            else:
                current[at] = store.add()
        retired += replaced
    return store


shape = {"services": services, "chunks": chunks}[sys.argv[1]]
shape(float(sys.argv[2]) if len(sys.argv) > 2 else 1).write(sys.stdout)
