// Divides a finished plan into steps, best value first. The labels put its releases in a line, and
// marking finds the bytes that the line is cut by, and that each step promises.
part proofs/stepping

import bitset { BitSet }
import parallel
import ./claim_terms/listed
import ./claim_terms/release_costs { cost_of }
import ./cutting
import ./fallback
import ./groups { Page, Value }
import ./lifetimes
import ./planning { Answer, Origin }
import ./store { Store }
import ./trimming

pub data Step {
  releases: List<Size>,  // In the listing's order.
  value: Value,          // Their cost, and the bytes that they add to the earlier steps.
  only_together: Int,    // The part of those bytes that none of them would add alone.
  in_all: Int,           // What a collection frees after this step.
}

pub spec fn releases_in(steps: [Step]) -> List<Size> { steps.flat_map(step => step.releases) }

// Whether the step that follows the `earlier` ones gives its true cost, and just what a collection
// would then free.
spec fn is_exact(store: Store, earlier: [Step], step: Step) -> Bool {
  step.in_all == store.listed.bytes_freed(releases_in(earlier) + step.releases)
    and step.value.bytes == step.in_all - store.listed.bytes_freed(releases_in(earlier))
    and step.value.cost == step.releases.sum(release => cost_of(store, release))
}

// Whether no step frees more per cost than an earlier one, apart from a first step that costs 0.
spec fn are_best_first(steps: [Step]) -> Bool {
  every j in 1..steps.size {
    later = steps[j].value
    later.cost > 0 and every i in 0..j {
      earlier = steps[i].value
      (i == 0 and earlier.cost == 0) or later.bytes * earlier.cost <= earlier.bytes * later.cost
    }
  }
}

// Whether the steps keep every rule. Each of the plan's releases is in exactly one of them.
pub spec fn are_right(store: Store, answer: Answer, steps: [Step]) -> Bool {
  match answer {
    :plan(plan, _, _) => is_permutation(releases_in(steps), plan.releases())
      and (every i, step in steps { step.releases.size > 0 and is_exact(store, steps[..i], step) })
      and are_best_first(steps)
    :impossible(_) => steps.size == 0
  }
}

// Returns the releases in the order to drop them, and how many at the front cost 0. The slow way
// has no groups to go by, so after it the others stay in the listing's order.
fn line_up(store: Store, origin: Origin, dropped: [Size]) -> (List<Size>, Size) {
  claim is_permutation(result.0, dropped) and are_paid_from(store, result.0, result.1)

  free = dropped.filter(release => store.cost(release) == 0)
  paid = dropped.filter(release => store.cost(release) != 0)
  rest = match origin {
    :searched(pages) => trimming.line_up(pages, planning.costs_of(store), free, paid)
    :slow_way(_) => paid
  }

  (free + rest, free.size)
}

fn running_totals(store: Store, line: [Size]) -> List<Value> {
  claim are_totals(store, line, result)

  freed = lifetimes.bytes_freed_along(store, line)
  var totals: List<Value> = [Value { bytes: freed[0], cost: 0 }]
  for i, release in line {
    invariant totals.size == i + 1 and every n, total in totals {
      total.bytes == freed[n] and total.cost == line[..n].sum(one => cost_of(store, one))
    }

    totals.push(Value { bytes: freed[i + 1], cost: totals[i].cost + store.cost(release) })
  }

  totals
}

// For each step, the bytes of the groups that it frees and that have several of its releases.
fn shared_within(pages: [Page], release_count: Size, line: [Size], bounds: [Size]) -> List<Int> {
  var bytes = List.filled(bounds.size - 1, 0), freed = groups.every_group(pages)
  var spared = BitSet.of(line).complement(release_count).list()
  for i in reverse 0..bytes.size {
    releases = line[bounds[i]..bounds[i + 1]]
    freed = parallel.filled_by(pages.size, p => pages[p].freed_without(spared, freed[p]))
    shared = parallel.filled_by(pages.size, p => pages[p].shared_by(releases, freed[p]))
    bytes[i] = groups.bytes_of(pages, shared)
    spared = releases
  }

  bytes
}

fn only_together(store: Store, origin: Origin, line: [Size], bounds: [Size]) -> List<Int> {
  match origin {
    :searched(pages) => shared_within(pages, store.releases.size, line, bounds)
    :slow_way(_) => List.filled_by(bounds.size - 1, i => {
      fallback.only_together(store, line[..bounds[i]], line[bounds[i]..bounds[i + 1]])
    })
  }
}

// An answer that drops nothing has no steps.
pub fn divide(store: Store, answer: Answer) -> List<Step> {
  claim are_right(store, answer, result)

  :plan(plan, _, origin) = answer else return []
  (line, free_count) = line_up(store, origin, plan.drops.map(drop => drop.release))
  totals = running_totals(store, line)
  proof costs_rise(store, line, totals, free_count)
  bounds = cutting.cut(totals, free_count)
  together = only_together(store, origin, line, bounds)
  steps = List.filled_by(bounds.size - 1, i => {
    (from, to) = (bounds[i], bounds[i + 1])
    Step {
      releases: line[from..to].sorted(),
      value: cutting.value_of(totals, from, to),
      only_together: together[i],
      in_all: totals[to].bytes,
    }
  })

  proof {
    cover_line(line, totals, bounds, steps, steps.size)
    come_best_first(line, totals, bounds, steps, free_count)
  }

  prove every i, step in steps { step.releases.size > 0 and is_exact(store, steps[..i], step) } by {
    step_is_exact(store, line, totals, bounds, steps, i)
  }

  steps
}
