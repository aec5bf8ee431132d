// What the claims mean by a listing's graph, and by what a collection frees. Nothing here runs, and
// nothing here depends on how a store is laid out.
import ../bits { is_member }

// The items are numbered from 0: the objects in the listing's order, and then the releases.
// `references` has, for each item, the objects that its line names.
pub spec data Listed { sizes: List<Int>, references: List<List<u32>> }

pub spec fn Listed.release_count(self) -> Int { @references.size - @sizes.size }

pub spec fn Listed.refers(self, from: Int, to: Int) -> Bool {
  0 <= from < @references.size and is_member(@references[from], to)
}

spec data Steps { count: Int }

spec fn Listed.reaches_in(self, steps: Int, from: Int, to: Int) -> Bool {
  decreases steps

  if steps <= 0 { return from == to }
  any via in 0..@references.size { @reaches_in(steps - 1, from, via) and @refers(via, to) }
}

// Whether some chain of references, which may be empty, leads from one item to the other.
pub spec fn Listed.reaches(self, from: Int, to: Int) -> Bool {
  opaque
  any steps: Steps { @reaches_in(steps.count, from, to) }
}

pub spec fn Listed.keeps(self, release: Int, item: Int) -> Bool {
  @reaches(@sizes.size + release, item)
}

// Whether a release that isn't dropped reaches the item.
pub spec fn Listed.stays(self, dropped: [Int], item: Int) -> Bool {
  any release in 0..@release_count() { not dropped.has(release) and @keeps(release, item) }
}

// A collection frees every object that doesn't stay.
pub spec fn Listed.bytes_freed(self, dropped: [Int]) -> Int {
  range_list(0, @sizes.size).sum(object => @freed_of(dropped, object))
}

pub spec fn Listed.objects_freed(self, dropped: [Int]) -> Int {
  range_list(0, @sizes.size).count(object => not @stays(dropped, object))
}

pub spec fn Listed.freed_of(self, dropped: [Int], object: Int) -> Int {
  if @stays(dropped, object) { 0 } else { @sizes.get(object) else 0 }
}

// What's left of a choice of releases if one of them is spared.
pub spec fn sparing(dropped: [Int], release: Int) -> List<Int> {
  claim every other: Int {
    result.has(other) == (dropped.has(other) and other != release)
  }

  dropped.filter(other => other != release)
}

// These lemmas are all that the other proofs know about reaching.
pub proof fn reaches_itself(graph: Listed, item: Int) { claim graph.reaches(item, item) }

pub proof fn reaches_next(graph: Listed, from: Int, via: Int, to: Int) {
  claim if graph.reaches(from, via) and graph.refers(via, to) { graph.reaches(from, to) }

  prove every steps: Steps {
    if graph.reaches_in(steps.count, from, via) and graph.refers(via, to) {
      graph.reaches(from, to)
    }
  } by {
    prove graph.reaches_in(Steps { count: max(steps.count, 0) + 1 }.count, from, to)
  }
}

pub proof fn has_last_step(graph: Listed, from: Int, to: Int) {
  claim if graph.reaches(from, to) and from != to {
    any via in 0..graph.references.size { graph.reaches(from, via) and graph.refers(via, to) }
  }
}

// What's true of an item, and is passed on by every reference, is true of all that it reaches.
pub proof fn spreads(graph: Listed, from: Int, is_true: fn(Int) -> Bool) {
  require is_true(from)
  require every via in 0..graph.references.size {
    every to in graph.references[via] { not is_true(via) or is_true(to) }
  }

  claim every to in 0..graph.references.size { not graph.reaches(from, to) or is_true(to) }

  prove every steps: Steps {
    every to in 0..graph.references.size {
      not graph.reaches_in(steps.count, from, to) or is_true(to)
    }
  } by {
    spreads_for(graph, steps.count, from, is_true)
  }
}

proof fn spreads_for(graph: Listed, steps: Int, from: Int, is_true: fn(Int) -> Bool) {
  require is_true(from)
  require every via in 0..graph.references.size {
    every to in graph.references[via] { not is_true(via) or is_true(to) }
  }

  decreases steps
  claim every to in 0..graph.references.size {
    not graph.reaches_in(steps, from, to) or is_true(to)
  }

  if steps > 0 { spreads_for(graph, steps - 1, from, is_true) }
}

pub proof fn reaches_onward(graph: Listed, from: Int, via: Int) {
  require graph.reaches(from, via)
  claim every to in 0..graph.references.size {
    not graph.reaches(via, to) or graph.reaches(from, to)
  }

  prove every item in 0..graph.references.size {
    every to in graph.references[item] { not graph.reaches(from, item) or graph.reaches(from, to) }
  } by {
    reaches_next(graph, from, item, to)
  }

  spreads(graph, via, item => graph.reaches(from, item))
}

pub proof fn frees_more(graph: Listed, fewer: [Int], more: [Int]) {
  require every size in graph.sizes { size >= 0 }
  require every release in fewer { more.has(release) }
  claim 0 <= graph.bytes_freed(fewer) <= graph.bytes_freed(more) <= graph.sizes.sum()
}
