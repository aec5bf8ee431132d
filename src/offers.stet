// Picks the groups that a growing plan should weigh: those that free the most for what they cost.
//
// If the best groups crowd into a few releases, a plan comes back for more dozens of times. So the
// groups are kept from one time to the next, and only those that lost a release are worked out
// again.
import bitset { BitSet }
import parallel
import splitmix
import ./bits
import ./groups { Costs, Group, Mask, Page, Totals, bytes_per_cost }

// Lower is better. Floats that aren't negative are in the same order as their bits.
pub inline fn order_of(bytes: Int, cost: Int) -> Int { -Int(bytes_per_cost(bytes, cost).bits()) }

data Spot { page: u32, group: u32 }

data Candidate { order: Int, rank: u64, spot: Spot }

// This takes no branches, which couldn't be guessed among many ties.
inline fn is_better(a: Candidate, b: Candidate) -> Bool {
  (a.order < b.order) | ((a.order == b.order) & (a.rank < b.rank))
}

// What each release adds to the cost and the hash of a label, which is nothing once it's dropped.
data Weights { costs: Totals, hashes: Totals }

fn Weights.new(costs: Costs, dropped: BitSet) -> Weights {
  count = costs.by_release.size
  Weights {
    costs: Totals(List.filled_by(count, i => if dropped.has(i) { 0 } else { costs.by_release[i] })),
    hashes: Totals(List.filled_by(count, i => if dropped.has(i) { 0 } else { hash_of(i) })),
  }
}

// A label's hash is the sum of its releases'. None of those is 0, so only an empty label's hash is.
fn hash_of(release: Size) -> Int { 1 + Int(splitmix.mix(u64(release)) >> 32) }

// Every group is better than this.
const no_candidate = Candidate { order: Int.max_value(), rank: 0, spot: Spot { page: 0, group: 0 } }

// What's left of a page's groups. Those in `open` are neither freed nor merged into another. For
// each of its words, `records` has the best that any of the groups has been.
data Stock {
  page: u32,
  open: Mask,
  groups: List<Group>,
  costs: List<Int>,
  hashes: List<u32>,
  records: List<Candidate>,
}

inline fn Stock.candidate(self, i: Size) -> Candidate {
  Candidate {
    order: order_of(@groups[i].bytes, @costs[i]),
    rank: @groups[i].rank,
    spot: Spot { page: @page, group: u32(i) },
  }
}

inline fn Stock.update_record(edit self, i: Size) {
  if is_better(@candidate(i), @records[i / 64]) { @records[i / 64] = @candidate(i) }
}

inline fn Stock.set_weight(edit self, i: Size, cost: Int, hash: Int) {
  (@costs[i], @hashes[i]) = (cost, u32.wrap(hash))
  @update_record(i)
}

fn Stock.new(number: Size, page: Page, among: Mask, weights: Weights) -> Stock {
  var stock = Stock {
    page: u32(number),
    open: among,
    groups: page.groups,
    costs: List.filled(page.groups.size, 0),
    hashes: List.filled(page.groups.size, 0),
    records: List.filled(among.size, no_candidate),
  }

  bits.each_number(among, i => {
    runs = page.runs_of(i)
    stock.set_weight(i, weights.costs.of_runs(runs), weights.hashes.of_runs(runs))
  })

  stock
}

// What became of the groups that lost a release: the bytes of those that have none left, and the
// new hashes of the others.
data Update { freed: Int = 0, hashes: List<u32> = [] }

// `weights` has to count these releases as dropped already.
fn Stock.drop(edit self, page: Page, releases: [Size], weights: Weights) -> Update {
  var update = Update {}
  bits.each_number(page.held_by(releases, @open), i => {
    hash = weights.hashes.of_runs(page.runs_of(i))
    if hash == 0 {
      update.freed += @groups[i].bytes
      bits.remove(edit @open, i)
    } else {
      @set_weight(i, weights.costs.of_runs(page.runs_of(i)), hash)
      update.hashes.push(@hashes[i])
    }
  })

  update
}

// The open groups that are no worse than `bound`.
fn Stock.candidates(self, bound: Candidate) -> List<Candidate> {
  var found = List<Candidate>()
  for k, word in @open {
    if is_better(bound, @records[k]) { continue }
    bits.each_in_word(word, 64 * k, i => {
      if not is_better(bound, @candidate(i)) { found.push(@candidate(i)) }
    })
  }

  found
}

// The groups without the releases that are `dropped`, which free `freed` bytes. Labels that differ
// only in those releases are merged. Its methods take the pages and costs that it was made from.
pub type Pool { pub readonly dropped: BitSet, pub readonly freed: Int, stocks: List<Stock> }

pub fn Pool.new(pages: [Page], among: [Mask], costs: Costs) -> Pool {
  weights = Weights(costs, BitSet.new())
  stocks = parallel.filled_by(pages.size, p => Stock(p, pages[p], among[p], weights))
  Pool { dropped: BitSet.new(), freed: 0, stocks }
}

fn Pool.label(self, pages: [Page], spot: Spot) -> BitSet {
  var releases = pages[spot.page].releases_of(spot.group)
  releases.remove_all(@dropped)
  releases
}

const sample_spacing = 256

// About one in `sample_spacing` of the open groups, best first.
fn Pool.sample(self) -> List<Candidate> {
  var sample = List<Candidate>(), count = 0
  for stock in @stocks {
    for k, word in stock.open {
      count += word.count_ones()
      if count > sample.size * sample_spacing {
        sample.push(stock.candidate(64 * k + word.trailing_zeros()))
      }
    }
  }

  parallel.sort_with(edit sample, (a, b) => is_better(a, b))
  sample
}

// Returns the best `limit` groups, best first.
pub fn Pool.best(self, pages: [Page], costs: Costs, limit: Size) -> Page {
  // The sample says about how good a group has to be. If that lets too few in, it's asked again.
  sample = @sample()
  var best = List<Candidate>(), at = limit.ceil_div(sample_spacing)
  loop {
    at *= 2
    bound = sample.get(at) else no_candidate
    best = parallel.map(@stocks, stock => stock.candidates(bound)).flatten()
    if best.size >= limit or at >= sample.size { break }
  }

  parallel.sort_with(edit best, (a, b) => is_better(a, b))
  best.truncate(limit)
  labels = parallel.map(best, one => @label(pages, one.spot))
  Page(
    costs.by_release.size,
    best.map(one => @stocks[one.spot.page].groups[one.spot.group]),
    (i, edit runs) => groups.add_runs(edit runs, labels[i].key()),
  )
}

// A group that may have the same label as another.
data Suspect { hash: u32, spot: Spot }

// Suspects are sorted into ranges of hashes, which can be searched on different cores.
const range_bits = 6

// For each page and range, the open groups that have one of these hashes, and a few others.
fn Pool.suspects(self, hashes: [u32]) -> List<List<List<Suspect>>> {
  last_bit = (64 << (hashes.size / 2).bit_width()) - 1
  var filter = List.filled(last_bit / 64 + 1, u64(0))
  for hash in hashes { bits.add(edit filter, Int(hash) & last_bit) }
  parallel.filled_by(@stocks.size, p => {
    var by_range = List.filled(1 << range_bits, List<Suspect>())
    stock = @stocks[p]
    bits.each_number(stock.open, i => {
      hash = stock.hashes[i]
      if bits.has(filter, Int(hash) & last_bit) {
        by_range[hash >> (32 - range_bits)].push(Suspect {
          hash,
          spot: Spot { page: u32(p), group: u32(i) },
        })
      }
    })

    by_range
  })
}

// Pairs the first suspect of each label with each of the others that have it.
fn Pool.twins_among(self, pages: [Page], take suspects: List<Suspect>) -> List<(Spot, Spot)> {
  suspects.sort_by_int(one => one.hash)
  alike = suspects.chunks_by(one => one.hash).filter(part => part.size > 1).flat_map(part => part)
  var twins = List<(Spot, Spot)>(), firsts = Map<List<u64>, Spot>()
  for i, one in alike {
    if alike.get(i + 8) is some(later) { pages[later.spot.page].prefetch(later.spot.group) }
    if alike.get(i + 4) is some(later) {
      pages[later.spot.page].runs_of(later.spot.group).prefetch(0)
    }

    if i > 0 and alike[i - 1].hash != one.hash { firsts.clear() }
    first = firsts.get_or_insert(@label(pages, one.spot).key(), one.spot)
    if first != one.spot { twins.push((first, one.spot)) }
  }

  twins
}

// Pairs the groups that now have equal labels. Two labels can have become equal only if one of them
// has changed, so it's enough to look at the changed ones' hashes.
fn Pool.find_twins(self, pages: [Page], changed_hashes: [u32]) -> List<(Spot, Spot)> {
  suspects = @suspects(changed_hashes)
  twins = parallel.filled_by(1 << range_bits, range => {
    @twins_among(pages, suspects.flat_map(by_range => by_range[range]))
  })

  twins.flatten()
}

fn Pool.merge(edit self, first: Spot, twin: Spot) {
  more = @stocks[twin.page].groups[twin.group]
  bits.remove(edit @stocks[twin.page].open, twin.group)
  @stocks[first.page].groups[first.group].absorb(more)
  @stocks[first.page].update_record(first.group)
}

pub fn Pool.drop(edit self, pages: [Page], costs: Costs, releases: BitSet) {
  @dropped.add_all(releases)
  (weights, listed) = (Weights(costs, @dropped), releases.list())
  one_each = List.filled_by(pages.size + 1, p => p)
  updates = parallel.map_parts(edit @stocks, one_each, (p, edit part) => {
    part[0].drop(pages[p], listed, weights)
  })

  @freed += updates.sum(update => update.freed)
  twins = @find_twins(pages, updates.flat_map(update => update.hashes))
  for (first, twin) in twins { @merge(first, twin) }
}
