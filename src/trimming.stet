// Takes releases back out of a plan, the worst value first: until none is left that can be spared,
// or all the way, to put them in order.
import bitset { BitSet }
import parallel
import ./bits
import ./groups { Costs, Mask, Page, Value, bytes_per_cost }

// For each release, the freed bytes that sparing it would lose. Each is stored as its difference
// from the release before.
type Losses { differences: List<Int> }

fn Losses.new(release_count: Size) -> Losses {
  Losses { differences: List.filled(release_count + 1, 0) }
}

inline fn Losses.add(edit self, runs: [groups.Run], bytes: Int) {
  for run in runs {
    @differences[run.from] += bytes
    @differences[run.to] -= bytes
  }
}

fn Losses.of(pages: [Page], freed: [Mask], release_count: Size) -> Losses {
  parallel.fold(
    pages.size,
    16,
    Losses(release_count),
    (edit losses, p) => {
      page = pages[p]
      bits.each_number(freed[p], i => losses.add(page.runs_of(i), page.groups[i].bytes))
    },
    (edit losses, take more) => {
      for release, difference in more.differences { losses.differences[release] += difference }
    },
  )
}

fn Losses.by_release(self) -> List<Int> {
  var losses = copy @differences
  for release in 1..losses.size { losses[release] += losses[release - 1] }
  losses
}

// A plan that's being trimmed. `surplus` is the freed bytes beyond those that are needed, and
// `kept` is scratch space.
type Trim {
  dropped: BitSet,
  freed: List<Mask>,
  losses: Losses,
  surplus: Int,
  kept: List<(u32, u32)> = [],
}

fn Trim.new(pages: [Page], among: [Mask], costs: Costs, take dropped: BitSet, needed: Int) -> Trim {
  kept = dropped.complement(costs.by_release.size).list()
  freed = parallel.filled_by(pages.size, p => pages[p].freed_without(kept, among[p]))
  surplus = groups.bytes_of(pages, freed) - needed
  losses = Losses.of(pages, freed, costs.by_release.size)
  Trim { dropped, freed, losses, surplus }
}

// Of the releases that can be spared, returns the one that frees the least for what it costs.
fn Trim.worst_value(self, costs: Costs) -> Size? {
  var worst: Size? = none, worst_value = 0.0, loss = 0
  for release, cost in costs.by_release {
    loss += @losses.differences[release]
    if loss > @surplus or not @dropped.has(release) { continue }
    value = bytes_per_cost(loss, cost)
    if worst is none or value < worst_value { (worst, worst_value) = (release, value) }
  }

  worst
}

simd fn Trim.spare(edit self, pages: [Page], release: Size) {
  @dropped.remove(release)

  // The groups are listed first, so that they can all be loaded at once.
  @kept.clear()
  for p, page in pages {
    if pages.get(p + 1) is some(next) {
      for k in 0..next.groups_with(release).size by 8 { next.groups_with(release).prefetch(k) }
    }

    for k, held in page.groups_with(release) {
      edit freed = @freed[p][k]
      bits.each_in_word(freed & held, 64 * k, group => {
        page.prefetch(group)
        @kept.push((u32(p), u32(group)))
      })

      freed &= ~held
    }
  }

  for i, (p, group) in @kept {
    if @kept.get(i + 8) is some((later_page, later)) {
      pages[later_page].runs_of(later).prefetch(0)
    }

    bytes = pages[p].groups[group].bytes
    @losses.add(pages[p].runs_of(group), -bytes)
    @surplus -= bytes
  }
}

// Fails unless `dropped` frees `needed` bytes of the groups in `among`. Returns a part of it that
// still does, and wouldn't without any one of its releases. Each group is visited at most twice.
pub fn trim(
  pages: [Page],
  among: [Mask],
  costs: Costs,
  take dropped: BitSet,
  needed: Int,
) -> BitSet {
  claim if succeeds {
    every release: Int {
      if result.has(release) { (old dropped).has(release) }
    }
  }

  var plan = Trim(pages, among, costs, dropped, needed)
  if plan.surplus < 0 { fail groups.TooFewBytes {} }

  while plan.worst_value(costs) is some(release) { plan.spare(pages, release) }
  plan.dropped
}

// Returns the position of the worst value, or of the last one if there's a tie.
fn last_worst(values: [Value]) -> Size {
  require not values.is_empty()

  var worst: Size = 0
  for at, value in values {
    if not value.beats(values[worst]) { worst = at }
  }

  worst
}

// Lines up a plan's `paid` releases from the back, by sparing the worst value each time. They have
// to be in the listing's order, which breaks ties. The `free` ones cost 0, and are never spared.
pub fn line_up(pages: [Page], costs: Costs, free: [Size], paid: [Size]) -> List<Size> {
  claim is_permutation(result, paid)

  var plan = Trim(pages, groups.every_group(pages), costs, BitSet.of(free + paid), needed: 0)
  var left = copy paid, line = List<Size>()
  while not left.is_empty() {
    invariant is_permutation(left + line, paid)

    losses = plan.losses.by_release()
    values = left.map(one => Value { bytes: losses[one], cost: costs.by_release[one] })
    release = left.remove(last_worst(values))
    plan.spare(pages, release)
    line.insert(0, release)
  }

  line
}
