// The objects that have equal labels, merged into groups. A group's bytes are freed if and only if
// all of its releases are dropped. Every group has a release and some bytes.
//
// An object usually lives for several releases in a row, so a label is kept as runs of releases.
// Adding a number to every release of a run, or adding up their costs, then takes two steps.
import bitset { BitSet }
import parallel
import ./bits

pub data Run { from: u32, to: u32 }

// Of two groups that are equally good, a search prefers the one with the lower rank.
pub data Group { bytes: Int, rank: u64 }

pub inline fn Group.absorb(edit self, more: Group) {
  (@bytes, @rank) = (@bytes + more.bytes, min(@rank, more.rank))
}

// Groups come in pages, which can be made and searched on different cores.
pub const page_size = 64 * 64

// Some of a page's groups, with a bit for each.
pub type Mask = [u64; 64]

pub type Page {
  pub readonly groups: List<Group> = [],
  runs: List<Run> = [],
  first_runs: List<Size> = [0],
  pub readonly held_by: List<Mask> = [],  // For each release, the groups that it's in.
}

// `label_of` gives each group's releases, as a row of bits.
pub fn Page.new(
  release_count: Size,
  take groups: List<Group>,
  label_of: fn(Size) -> [u64],
) -> Page {
  require groups.size <= page_size

  var page = Page { held_by: List.filled(release_count + 1, [u64(0); 64]) }
  for i in 0..groups.size {
    bits.each_run(label_of(i), (from, to) => {
      page.runs.push(Run { from: u32(from), to: u32(to) })
      bits.add(edit page.held_by[from], i)
      bits.add(edit page.held_by[to], i)
    })

    page.first_runs.push(page.runs.size)
  }

  // So far, a release has a group's bit only where one of its runs begins or ends.
  for release in 1..release_count {
    for k in 0..64 { page.held_by[release][k] ^= page.held_by[release - 1][k] }
  }

  page.held_by.truncate(release_count)
  page.groups = groups
  page
}

pub inline fn Page.runs_of(self, group: Size) -> [Run] {
  @runs[@first_runs[group]..@first_runs[group + 1]]
}

fn Page.groups_where(self, test: fn(Size) -> Bool) -> Mask {
  var mask = [u64(0); 64]
  for i in 0..@groups.size { mask[i / 64] |= u64(Int(test(i))) << (i % 64) }
  mask
}

// Returns those of the groups in `among` that have no release outside `dropped`.
pub simd fn Page.freed_by(self, dropped: BitSet, among: Mask) -> Mask {
  var freed = among
  for release, held in @held_by {
    if dropped.has(release) { continue }
    for k in 0..64 { freed[k] &= ~held[k] }
  }

  freed
}

pub fn every_group(pages: [Page]) -> List<Mask> { pages.map(page => page.groups_where(_ => true)) }

pub fn bytes_of(pages: [Page], masks: [Mask]) -> Int {
  var bytes = 0
  for p, page in pages {
    bits.each_number(masks[p], i => { bytes += page.groups[i].bytes })
  }

  bytes
}

// What each release costs, and the total for all those before it.
pub type Costs { pub readonly by_release: List<Int>, before: List<Int> }

pub fn Costs.new(take by_release: List<Int>) -> Costs {
  var before: List<Int> = [0]
  for i, cost in by_release { before.push(before[i] + cost) }
  Costs { by_release, before }
}

pub inline fn Costs.of_runs(self, runs: [Run]) -> Int {
  var cost = 0
  for run in runs { cost += @before[run.to] - @before[run.from] }
  cost
}

pub fn Costs.of_set(self, releases: BitSet) -> Int {
  releases.list().sum(release => @by_release[release])
}

pub fn cheaper_than(pages: [Page], costs: Costs, ceiling: Int) -> List<Mask> {
  parallel.map(pages, page => page.groups_where(i => costs.of_runs(page.runs_of(i)) < ceiling))
}

// This only ranks choices, so its rounding can't make a plan wrong.
pub inline fn bytes_per_cost(bytes: Int, cost: Int) -> F64 {
  if bytes == 0 { 0.0 } else if cost == 0 { F64.infinity() } else { F64(bytes) / F64(cost) }
}
