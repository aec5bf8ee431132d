// Picks the groups that a growing plan should weigh: those that free the most for what they cost.
import bitset { BitSet }
import parallel
import ./bits
import ./groups { Costs, Mask, Page, bytes_per_cost }

// Lower is better. Floats that aren't negative are in the same order as their bits.
pub inline fn order_of(bytes: Int, cost: Int) -> Int { -Int(bytes_per_cost(bytes, cost).bits()) }

data Candidate { order: Int, rank: u64, page: u32, group: u32 }

inline fn each_candidate(pages: [Page], p: Size, among: [u64], costs: Costs, visit: fn(Candidate)) {
  page = pages[p]
  bits.each_number(among, i => {
    order = order_of(page.groups[i].bytes, costs.of_runs(page.runs_of(i)))
    visit(Candidate { order, rank: page.groups[i].rank, page: u32(p), group: u32(i) })
  })
}

// Orders are counted in bands, by a float's exponent and the top three bits of its fraction.
const band_count = 1 << 14

inline fn Candidate.band(self) -> Size { -@order >> 49 }

// Returns the best `limit` groups, best first.
fn best_groups(pages: [Page], among: [Mask], costs: Costs, limit: Size) -> Page {
  counts = parallel.fold(
    pages.size,
    4,
    List.filled(band_count, u32(0)),
    (edit counts, p) => each_candidate(pages, p, among[p], costs, one => {
      counts[one.band()] += 1
    }),
    (edit counts, take more) => {
      for band, count in more { counts[band] += count }
    },
  )

  var lowest_band: Size = band_count, count = 0
  while lowest_band > 0 and count < limit {
    lowest_band -= 1
    count += counts[lowest_band]
  }

  var best = parallel
    .filled_by(pages.size, p => {
      var found = List<Candidate>()
      each_candidate(pages, p, among[p], costs, one => {
        if one.band() >= lowest_band { found.push(one) }
      })

      found
    })
    .flatten()

  parallel.sort_with(edit best, (a, b) => (a.order, a.rank) < (b.order, b.rank))
  best.truncate(limit)
  Page(
    costs.by_release.size,
    best.map(one => pages[one.page].groups[one.group]),
    (i, edit runs) => { runs.extend(pages[best[i].page].runs_of(best[i].group)) },
  )
}

const page_size = 1 << 14

// Returns the bytes that `dropped` frees, and the other groups without its releases. Labels that
// differ only in dropped releases are merged.
fn merge_rest(
  pages: [Page],
  among: [Mask],
  dropped: BitSet,
  release_count: Size,
) -> (Int, List<Page>) {
  var freed = 0, merged = Map<List<u64>, groups.Group>(), left = BitSet.new()
  for p, page in pages {
    bits.each_number(among[p], i => {
      left.clear()
      for run in page.runs_of(i) { _ = left.add_range(run.from, run.to) }
      left.remove_all(dropped)
      group = page.groups[i]
      if left.is_empty() {
        freed += group.bytes
      } else {
        merged.get_or_insert(left.key(), groups.Group { bytes: 0, rank: group.rank }).absorb(group)
      }
    })
  }

  rest = merged.into_list()
  (
    freed,
    parallel.map(rest.chunks(page_size).list(), part => {
      Page(
        release_count,
        part.map(entry => entry.1),
        (i, edit runs) => groups.add_runs(edit runs, part[i].0),
      )
    }),
  )
}

// Returns the bytes that `dropped` frees, and the best `limit` of the other groups, best first.
pub fn find(
  pages: [Page],
  among: [Mask],
  costs: Costs,
  dropped: BitSet,
  limit: Size,
) -> (Int, Page) {
  if dropped.is_empty() { return (0, best_groups(pages, among, costs, limit)) }
  (freed, rest) = merge_rest(pages, among, dropped, costs.by_release.size)
  (freed, best_groups(rest, groups.every_group(rest), costs, limit))
}
