// Why one pass over a checked order of cycles marks just what each release reaches.
part of descent

spec fn has_all_forks(links: Links, order: [u32]) -> Bool {
  (every node in order { node < links.node_count() })
    and every node: Int, next: Int { not links.has(node, next) or bits.is_member(order, node) }
}

spec fn are_places(order: [u32], places: [u32]) -> Bool {
  (every at, node in order { node < places.size and places[node] == at + 1 })
    and every node, place in places {
      place == 0 or (place <= order.size and order[place - 1] == node)
    }
}

// Whether the node at one position of the order reaches the node at another.
spec fn leads(store: Store, order: [u32], from: Int, to: Int) -> Bool {
  0 <= from < order.size
    and 0 <= to < order.size
    and store.listed.reaches(store.item_of(order[from]), store.item_of(order[to]))
}

// No node in `order[from..done]` links to one in `order[to..]`.
spec fn stays_below(links: Links, order: [u32], from: Int, done: Int, to: Int) -> Bool {
  0 <= from <= done <= to <= order.size and every at in from..done {
    every later in to..order.size { not links.has(order[at], order[later]) }
  }
}

spec fn is_cycle(store: Store, order: [u32], from: Int, to: Int) -> Bool {
  stays_below(store.links, order, from, to, to) and every a in from..to {
    every b in from..to { leads(store, order, a, b) }
  }
}

spec fn has_parents(store: Store, order: [u32], has_parent: [Bool], from: Int, done: Int) -> Bool {
  0 <= from <= done <= has_parent.size and every at in from..done {
    not has_parent[at] or any parent in at + 1..done { leads(store, order, parent, at) }
  }
}

spec fn climbs(store: Store, order: [u32], highest: [u32], from: Int, done: Int, to: Int) -> Bool {
  0 <= from <= done <= highest.size and every at in from..done {
    min(at + 1, to - 1) <= highest[at] < to and leads(store, order, at, highest[at])
  }
}

proof fn leads_by_link(store: Store, order: [u32], from: Int, to: Int) {
  require 0 <= from < order.size, 0 <= to < order.size, store.links.has(order[from], order[to])
  claim leads(store, order, from, to)

  spec item = store.item_of(order[from])
  listed.reaches_itself(store.listed, item)
  listed.reaches_next(store.listed, item, item, store.item_of(order[to]))
}

proof fn leads_onward(store: Store, order: [u32], from: Int, via: Int, to: Int) {
  require leads(store, order, from, via), leads(store, order, via, to)
  require order[to] < store.links.node_count()
  claim leads(store, order, from, to)

  listed.reaches_onward(store.listed, store.item_of(order[from]), store.item_of(order[via]))
}

// Each member from `first` on reaches the last, and is reached by it.
proof fn meets_last(
  store: Store,
  order: [u32],
  has_parent: [Bool],
  highest: [u32],
  from: Int,
  to: Int,
  first: Int,
) {
  require has_parents(store, order, has_parent, from, to),
    climbs(store, order, highest, from, to, to)
  require from <= first < to <= order.size, every at in from..to - 1 { has_parent[at] }
  require every node in order { node < store.links.node_count() }
  decreases to - first
  claim every at in first..to {
    leads(store, order, at, to - 1) and leads(store, order, to - 1, at)
  }

  if first + 1 < to {
    meets_last(store, order, has_parent, highest, from, to, first + 1)
    leads_onward(store, order, first, highest[first], to - 1)
  }
}

proof fn is_connected(
  store: Store,
  order: [u32],
  has_parent: [Bool],
  highest: [u32],
  from: Int,
  to: Int,
) {
  require has_parents(store, order, has_parent, from, to),
    climbs(store, order, highest, from, to, to)
  require to <= order.size, every at in from..to - 1 { has_parent[at] }
  require every node in order { node < store.links.node_count() }
  claim every a in from..to {
    every b in from..to { leads(store, order, a, b) }
  } by {
    meets_last(store, order, has_parent, highest, from, to, from)
    leads_onward(store, order, a, to - 1, b)
  }
}

spec fn is_on_any(members: [u32], marks: [u64], bit: Int) -> Bool {
  any member in members { member < marks.size and has_bit(marks[member], bit) }
}

spec fn is_linked_from(links: Links, members: [u32], node: Int) -> Bool {
  any member in members { links.has(member, node) }
}

spec fn is_passed_on(links: Links, members: [u32], before: [u64], after: [u64]) -> Bool {
  after.size == before.size and every node, word in after {
    every bit in 0..64 {
      has_bit(word, bit)
        == (has_bit(before[node], bit)
          or (is_linked_from(links, members, node) and is_on_any(members, before, bit)))
    }
  }
}

// Each release has its own bit, and no node has a bit that it shouldn't.
spec fn is_spreading(store: Store, releases: [Int], marks: [u64]) -> Bool {
  marks.size == store.links.node_count()
    and (every bit, release in releases {
      0 <= release < store.releases.size and has_bit(marks[store.holders.size + release], bit)
    })
    and every node, word in marks {
      every bit in 0..64 {
        not has_bit(word, bit) or (bit < releases.size and store.keeps(releases[bit], node))
      }
    }
}

// The nodes in `order[from..]` have passed on all of their marks.
spec fn is_settled(links: Links, order: [u32], from: Int, marks: [u64]) -> Bool {
  from >= 0 and every at in from..order.size {
    order[at] < marks.size and every next in 0..marks.size {
      every bit in 0..64 {
        not links.has(order[at], next)
          or not has_bit(marks[order[at]], bit)
          or has_bit(marks[next], bit)
      }
    }
  }
}

proof fn keeps_through(store: Store, release: Int, order: [u32], a: Int, b: Int, next: Int) {
  require leads(store, order, a, b),
    order[b] < store.links.node_count(),
    0 <= release < store.releases.size
  require store.keeps(release, order[a]), store.links.has(order[b], next)
  claim store.keeps(release, next)

  listed.reaches_onward(store.listed, store.listed.sizes.size + release, store.item_of(order[a]))
}

proof fn keeps_linked(
  store: Store,
  releases: [Int],
  order: [u32],
  from: Int,
  to: Int,
  marks: [u64],
  next: Int,
  bit: Int,
) {
  require is_cycle(store, order, from, to), is_spreading(store, releases, marks)
  require every node in order { node < store.links.node_count() }
  require is_linked_from(store.links, order[from..to], next), is_on_any(order[from..to], marks, bit)
  claim 0 <= bit < releases.size and store.keeps(releases[bit], next)

  prove every a in from..to {
    every b in from..to {
      if has_bit(marks[order[a]], bit) and store.links.has(order[b], next) {
        0 <= bit < releases.size and store.keeps(releases[bit], next)
      }
    }
  } by {
    keeps_through(store, releases[bit], order, a, b, next)
  }
}

proof fn settles(
  store: Store,
  releases: [Int],
  order: [u32],
  from: Int,
  to: Int,
  before: [u64],
  after: [u64],
) {
  require is_cycle(store, order, from, to), every node in order { node < store.links.node_count() }
  require is_spreading(store, releases, before), is_settled(store.links, order, to, before)
  require is_passed_on(store.links, order[from..to], before, after)
  claim is_spreading(store, releases, after)
  claim is_settled(store.links, order, from, after)

  prove every next in 0..after.size {
    every bit in 0..64 {
      if is_linked_from(store.links, order[from..to], next)
          and is_on_any(order[from..to], before, bit) {
        bit < releases.size and store.keeps(releases[bit], next)
      }
    }
  } by {
    keeps_linked(store, releases, order, from, to, before, next, bit)
  }
}

proof fn ends_right(store: Store, releases: [Int], order: [u32], marks: [u64]) {
  require is_spreading(store, releases, marks), is_settled(store.links, order, 0, marks)
  require has_all_forks(store.links, order)
  claim are_marks_of(store, releases, marks)

  prove every bit, release in releases {
    every node, word in marks { not store.keeps(release, node) or has_bit(word, bit) }
  } by {
    covers(store, release, marks.map(mark => has_bit(mark, bit)))
  }
}
