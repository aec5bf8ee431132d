// The objects that have equal labels, merged into groups. A group's bytes are freed if and only if
// all of its releases are dropped. Every group has a release and some bytes.
//
// An object usually lives for several releases in a row, so a label is kept as runs of releases.
// Adding a number to every release of a run, or adding up their costs, then takes two steps.
import bitset { BitSet }
import parallel
import ./bits

pub data Run { from: u32, to: u32 }

// Of two groups that are equally good, a search prefers the one with the lower rank.
pub data Group { bytes: Int, rank: u64 }

pub inline fn Group.absorb(edit self, more: Group) {
  (@bytes, @rank) = (@bytes + more.bytes, min(@rank, more.rank))
}

// A search was asked for more bytes than its groups hold.
pub data TooFewBytes {}

// Some of a page's groups, as a row of bits.
pub type Mask = List<u64>

// Groups come in pages, which can be made and searched on different cores.
pub type Page {
  pub readonly groups: List<Group>,
  runs: List<Run> = [],
  first_runs: List<Size> = [0],
  members: List<u64> = [],  // For each release, a mask of the groups that it's in.
}

inline fn Page.width(self) -> Size { @groups.size.ceil_div(64) }

pub inline fn add_runs(edit runs: List<Run>, label: [u64]) {
  bits.each_run(label, (from, to) => runs.push(Run { from: u32(from), to: u32(to) }))
}

// `add_runs_of` appends a group's releases, as runs that are in order and don't touch.
pub fn Page.new(
  release_count: Size,
  take groups: List<Group>,
  add_runs_of: fn(Size, edit List<Run>),
) -> Page {
  var page = Page { groups }
  width = page.width()
  var members = List.filled((release_count + 1) * width, u64(0))
  page.first_runs.reserve_exact(page.groups.size)
  for i in 0..page.groups.size {
    add_runs_of(i, edit page.runs)
    page.first_runs.push(page.runs.size)
    for run in page.runs_of(i) {
      bits.add(edit members[run.from * width..], i)
      bits.add(edit members[run.to * width..], i)
    }
  }

  // So far, a release has a group's bit only where one of its runs begins or ends.
  for release in 1..release_count {
    at = release * width
    toggle_all(edit members[at..], members[at - width..at])
  }

  members.truncate(release_count * width)
  page.members = members
  page
}

simd fn toggle_all(edit mask: [u64], others: [u64]) {
  require others.size <= mask.size

  for k, word in others { mask[k] ^= word }
}

pub inline fn Page.groups_with(self, release: Size) -> [u64] { @members.chunk(release, @width()) }

pub inline fn Page.runs_of(self, group: Size) -> [Run] {
  @runs[@first_runs[group]..@first_runs[group + 1]]
}

pub fn Page.releases_of(self, group: Size) -> BitSet {
  var releases = BitSet.new()
  for run in @runs_of(group) { _ = releases.add_range(run.from, run.to) }
  releases
}

// The releases that are in any of the groups.
pub fn Page.releases(self) -> BitSet {
  var releases = BitSet.new()
  for run in @runs { _ = releases.add_range(run.from, run.to) }
  releases
}

pub inline fn Page.prefetch(self, group: Size) {
  @groups.prefetch(group)
  @first_runs.prefetch(group)
}

// Returns those of the groups in `among` that have none of the `kept` releases.
pub simd fn Page.freed_without(self, kept: [Size], among: Mask) -> Mask {
  var freed = among
  for release in kept {
    held = @groups_with(release)[..freed.size]
    for k, edit word in freed { word &= ~held[k] }
  }

  freed
}

// Returns those of the groups in `among` that have any of these releases.
pub fn Page.held_by(self, releases: [Size], among: Mask) -> Mask {
  var held = @freed_without(releases, among)
  toggle_all(edit held, among)
  held
}

// Returns those of the groups in `among` that have two or more of these releases.
pub simd fn Page.shared_by(self, releases: [Size], among: Mask) -> Mask {
  var seen = List.filled(among.size, u64(0)), shared = List.filled(among.size, u64(0))
  for release in releases {
    for k, held in @groups_with(release) {
      shared[k] |= seen[k] & held
      seen[k] |= among[k] & held
    }
  }

  shared
}

pub fn every_group(pages: [Page]) -> List<Mask> {
  pages.map(page => {
    var mask = List.filled(page.width(), u64(0))
    bits.add_range(edit mask, 0, page.groups.size)
    mask
  })
}

pub fn bytes_of(pages: [Page], masks: [Mask]) -> Int {
  parallel
    .filled_by(pages.size, p => {
      var bytes = 0
      bits.each_number(masks[p], i => { bytes += pages[p].groups[i].bytes })
      bytes
    })
    .sum()
}

// A number for each release, kept as the total for all those before it, to add up runs quickly.
pub type Totals { before: List<Int> }

pub fn Totals.new(by_release: [Int]) -> Totals {
  var before: List<Int> = [0]
  for i, number in by_release { before.push(before[i] + number) }
  Totals { before }
}

pub inline fn Totals.of_runs(self, runs: [Run]) -> Int {
  var total = 0
  for run in runs { total += @before[run.to] - @before[run.from] }
  total
}

pub type Costs { pub readonly by_release: List<Int>, totals: Totals }

pub fn Costs.new(take by_release: List<Int>) -> Costs {
  totals = Totals(by_release)
  Costs { by_release, totals }
}

pub inline fn Costs.of_runs(self, runs: [Run]) -> Int { @totals.of_runs(runs) }

pub fn Costs.of_set(self, releases: BitSet) -> Int {
  releases.list().sum(release => @by_release[release])
}

pub fn cheaper_than(pages: [Page], costs: Costs, ceiling: Int) -> List<Mask> {
  parallel.map(pages, page => {
    var mask = List.filled(page.width(), u64(0))
    for i in 0..page.groups.size {
      mask[i / 64] |= u64(Int(costs.of_runs(page.runs_of(i)) < ceiling)) << (i % 64)
    }

    mask
  })
}

// This only ranks choices, so its rounding can't make a plan wrong. A cost of 0 gives infinity.
pub inline fn bytes_per_cost(bytes: Int, cost: Int) -> F64 {
  if bytes == 0 { 0.0 } else { F64(bytes) / F64(cost) }
}

// Some bytes, and what it costs to free them.
pub data Value { bytes: Int, cost: Int }

// Whether this has more bytes per cost, exactly. Both costs should be above 0.
pub fn Value.beats(self, other: Value) -> Bool {
  i128(@bytes) * other.cost > i128(other.bytes) * @cost
}
