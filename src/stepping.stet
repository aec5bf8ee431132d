// Divides a finished plan into steps, best value first. The labels put its releases in a line, and
// marking finds the bytes that the line is cut by, and that each step promises.
import bitset { BitSet }
import parallel
import ./cutting
import ./fallback
import ./groups { Costs, Page, Value }
import ./lifetimes
import ./planning { Answer }
import ./store { Store }
import ./trimming

pub data Step {
  releases: List<Size>,  // In the listing's order.
  value: Value,          // Their cost, and the bytes that they add to the earlier steps.
  only_together: Int,    // The part of those bytes that none of them would add alone.
  in_all: Int,           // What a collection frees after this step.
}

pub spec fn releases_in(steps: [Step]) -> List<Size> { steps.flat_map(step => step.releases) }

// Whether each of the answer's releases is in exactly one step.
pub spec fn are_right(_store: Store, answer: Answer, steps: [Step]) -> Bool {
  match answer {
    :plan(plan, _, _) => is_permutation(releases_in(steps), plan.releases())
    :impossible(_) => steps.size == 0
  }
}

// With no labels to go by, the releases that cost something stay in the listing's order.
fn line_up(pages: List<Page>?, costs: Costs, dropped: [Size]) -> List<Size> {
  if pages is some(found) { return trimming.line_up(found, costs, dropped) }
  dropped.filter(release => costs.by_release[release] == 0)
    + dropped.filter(release => costs.by_release[release] != 0)
}

fn running_totals(store: Store, costs: Costs, line: [Size]) -> List<Value> {
  freed = lifetimes.bytes_freed_along(store, line)
  var totals: List<Value> = [Value { bytes: freed[0], cost: 0 }]
  for i, release in line {
    totals.push(Value { bytes: freed[i + 1], cost: totals[i].cost + costs.by_release[release] })
  }

  totals
}

// For each step, the bytes of the groups that it frees and that have several of its releases.
fn shared_within(pages: [Page], release_count: Size, line: [Size], bounds: [Size]) -> List<Int> {
  var bytes = List.filled(bounds.size - 1, 0), freed = groups.every_group(pages)
  var spared = BitSet.of(line).complement(release_count).list()
  for i in reverse 0..bytes.size {
    releases = line[bounds[i]..bounds[i + 1]]
    freed = parallel.filled_by(pages.size, p => pages[p].freed_without(spared, freed[p]))
    shared = parallel.filled_by(pages.size, p => pages[p].shared_by(releases, freed[p]))
    bytes[i] = groups.bytes_of(pages, shared)
    spared = releases
  }

  bytes
}

fn only_together(store: Store, pages: List<Page>?, line: [Size], bounds: [Size]) -> List<Int> {
  if pages is some(found) {
    return shared_within(found, store.releases.size, line, bounds)
  }

  List.filled_by(bounds.size - 1, i => {
    fallback.only_together(store, line[..bounds[i]], line[bounds[i]..bounds[i + 1]])
  })
}

// An answer that drops nothing has no steps.
pub fn divide(store: Store, answer: Answer) -> List<Step> {
  :plan(plan, parts, _) = answer else return []
  (dropped, costs) = (plan.drops.map(drop => drop.release), planning.costs_of(store))
  line = line_up(parts.pages, costs, dropped)
  totals = running_totals(store, costs, line)
  bounds = cutting.cut(totals, free_count: line.count(release => costs.by_release[release] == 0))
  together = only_together(store, parts.pages, line, bounds)
  List.filled_by(bounds.size - 1, i => {
    (from, to) = (bounds[i], bounds[i + 1])
    Step {
      releases: line[from..to].sorted(),
      value: cutting.value_of(totals, from, to),
      only_together: together[i],
      in_all: totals[to].bytes,
    }
  })
}
