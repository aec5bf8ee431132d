// Takes releases back out of a plan, until none is left that can be spared.
import bitset { BitSet }
import parallel
import ./bits
import ./groups { Costs, Mask, Page, bytes_per_cost }

// For each release, the freed bytes that sparing it would keep. Each is stored as its difference
// from the release before.
type Stakes { steps: List<Int> }

fn Stakes.new(release_count: Size) -> Stakes { Stakes { steps: List.filled(release_count + 1, 0) } }

inline fn Stakes.add(edit self, runs: [groups.Run], bytes: Int) {
  for run in runs {
    @steps[run.from] += bytes
    @steps[run.to] -= bytes
  }
}

fn Stakes.of(pages: [Page], freed: [Mask], release_count: Size) -> Stakes {
  parallel.fold(
    pages.size,
    16,
    Stakes(release_count),
    (edit stakes, p) => {
      page = pages[p]
      bits.each_number(freed[p], i => stakes.add(page.runs_of(i), page.groups[i].bytes))
    },
    (edit stakes, take more) => {
      for release, step in more.steps { stakes.steps[release] += step }
    },
  )
}

// A plan that's being trimmed. `surplus` is the freed bytes beyond those that are needed.
type Trim { dropped: BitSet, freed: List<Mask>, stakes: Stakes, surplus: Int }

// Of the releases that can be spared, returns the one that frees the least for what it costs.
fn Trim.worst_value(self, costs: Costs) -> Size? {
  var worst: Size? = none, worst_value = 0.0, at_stake = 0
  for release, cost in costs.by_release {
    at_stake += @stakes.steps[release]
    if at_stake > @surplus or not @dropped.has(release) { continue }
    value = bytes_per_cost(at_stake, cost)
    if worst is none or value < worst_value { (worst, worst_value) = (release, value) }
  }

  worst
}

simd fn Trim.spare(edit self, pages: [Page], release: Size) {
  @dropped.remove(release)
  for p, page in pages {
    held = page.held_by[release]
    edit freed = @freed[p]
    var busy_words: u64 = 0
    for k in 0..64 {
      busy_words |= if (freed[k] & held[k]) != 0 { u64(1) << k } else { 0 }
    }

    bits.each_in_word(busy_words, 0, k => {
      bits.each_in_word(freed[k] & held[k], 64 * k, i => {
        @stakes.add(page.runs_of(i), -page.groups[i].bytes)
        @surplus -= page.groups[i].bytes
      })

      freed[k] &= ~held[k]
    })
  }
}

// `dropped` has to free `needed` bytes of the groups in `among`. Returns a part of it that still
// does, and wouldn't without any one of its releases. Each group is visited at most twice.
pub fn trim(
  pages: [Page],
  among: [Mask],
  costs: Costs,
  take dropped: BitSet,
  needed: Int,
) -> BitSet {
  freed = parallel.filled_by(pages.size, p => pages[p].freed_by(dropped, among[p]))
  surplus = groups.bytes_of(pages, freed) - needed
  if surplus < 0 { panic("a plan that's trimmed meets the target") }

  stakes = Stakes.of(pages, freed, costs.by_release.size)
  var plan = Trim { dropped, freed, stakes, surplus }
  while plan.worst_value(costs) is some(release) { plan.spare(pages, release) }
  plan.dropped
}
