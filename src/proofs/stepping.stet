// Why the figures for points in the line are right for the steps that are cut from it.
part of stepping

spec fn are_paid_from(store: Store, line: [Size], free_count: Int) -> Bool {
  0 <= free_count <= line.size
    and every at, release in line { (cost_of(store, release) > 0) == (at >= free_count) }
}

spec fn are_totals(store: Store, line: [Size], totals: [Value]) -> Bool {
  totals.size == line.size + 1 and every n, total in totals {
    total.bytes == store.listed.bytes_freed(line[..n])
      and total.cost == line[..n].sum(release => cost_of(store, release))
  }
}

proof fn costs_rise(store: Store, line: [Size], totals: [Value], free_count: Size) {
  require are_totals(store, line, totals), are_paid_from(store, line, free_count)
  claim cutting.are_paid(totals, free_count) and totals[free_count].cost == totals[0].cost
}

spec fn are_made_from(line: [Size], totals: [Value], bounds: [Size], steps: [Step]) -> Bool {
  cutting.is_cut(bounds, line.size)
    and totals.size == line.size + 1
    and bounds.size == steps.size + 1
    and every i, step in steps {
      (from, to) = (bounds[i], bounds[i + 1])
      from < to <= line.size
        and is_permutation(step.releases, line[from..to])
        and step.in_all == totals[to].bytes
        and step.value.bytes == totals[to].bytes - totals[from].bytes
        and step.value.cost == totals[to].cost - totals[from].cost
    }
}

proof fn cover_line(line: [Size], totals: [Value], bounds: [Size], steps: [Step], count: Int) {
  require are_made_from(line, totals, bounds, steps), 0 <= count <= steps.size
  decreases count
  claim is_permutation(releases_in(steps[..count]), line[..bounds[count]])

  if count > 0 { cover_line(line, totals, bounds, steps, count - 1) }
}

proof fn frees_the_same(store: Store, a: [Size], b: [Size]) {
  require is_permutation(a, b)
  claim store.listed.bytes_freed(a) == store.listed.bytes_freed(b)

  listed.frees_more(store.listed, a, b)
  listed.frees_more(store.listed, b, a)
}

proof fn step_is_exact(
  store: Store,
  line: [Size],
  totals: [Value],
  bounds: [Size],
  steps: [Step],
  i: Int,
) {
  require are_made_from(line, totals, bounds, steps), are_totals(store, line, totals)
  require 0 <= i < steps.size
  claim steps[i].releases.size > 0 and is_exact(store, steps[..i], steps[i])

  spec (from, to) = (bounds[i], bounds[i + 1])

  // Both before the step and after it, the same releases are gone as at that point in the line.
  cover_line(line, totals, bounds, steps, i)
  frees_the_same(store, releases_in(steps[..i]), line[..from])
  cover_line(line, totals, bounds, steps, i + 1)
  frees_the_same(store, releases_in(steps[..i + 1]), line[..to])
  permutation_sum(steps[i].releases, line[from..to], release => cost_of(store, release))
}

proof fn come_best_first(
  line: [Size],
  totals: [Value],
  bounds: [Size],
  steps: [Step],
  free_count: Size,
) {
  spec first_paid = min(free_count, 1)

  require are_made_from(line, totals, bounds, steps), bounds.get(first_paid) == free_count
  require cutting.are_paid(totals, free_count), totals[free_count].cost == totals[0].cost
  require cutting.never_improve(totals, bounds, first_paid)

  claim are_best_first(steps)
}
