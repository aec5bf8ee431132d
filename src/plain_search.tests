// A plain version of the search, with no tricks for speed. The program has to choose the very same
// plans.
import bitset { BitSet }

pub data Group { releases: BitSet, bytes: Int }

// A plan that's being trimmed. Groups are known by their positions in the caller's list.
type Trim {
  dropped: BitSet,
  freed_groups: BitSet,
  groups_of: List<BitSet>,  // For each release, the groups that it's in, of those freed at first.
  at_stake: List<Int>,      // For each release, the freed bytes that sparing it would keep.
  surplus: Int,             // The freed bytes beyond those that are needed.
}

fn Trim.new(groups: [Group], release_count: Size, take dropped: BitSet, needed: Int) -> Trim {
  var freed_groups = BitSet.new(), freed = 0
  var groups_of = List.filled(release_count, BitSet.new()), at_stake = List.filled(release_count, 0)
  for i, group in groups {
    if not dropped.has_all(group.releases) { continue }
    freed_groups.add(i)
    freed += group.bytes
    for release in group.releases.iter() {
      groups_of[release].add(i)
      at_stake[release] += group.bytes
    }
  }

  Trim { dropped, freed_groups, groups_of, at_stake, surplus: freed - needed }
}

// Of the releases that can be spared, returns the one that frees the least for what it costs.
fn Trim.worst_value(self, costs: [Int]) -> Size? {
  spare = @dropped.list().filter(release => @at_stake[release] <= @surplus)
  spare.min_by(release => bytes_per_cost(@at_stake[release], costs[release]))
}

fn Trim.spare(edit self, groups: [Group], release: Size) {
  @dropped.remove(release)
  @surplus -= @at_stake[release]
  var kept_groups = replace(edit @groups_of[release], BitSet.new())
  kept_groups.retain_all(@freed_groups)
  @freed_groups.remove_all(kept_groups)
  for i in kept_groups.iter() {
    for other in groups[i].releases.iter() { @at_stake[other] -= groups[i].bytes }
  }
}

// This only ranks choices, so its rounding can't make a plan wrong.
pub fn bytes_per_cost(bytes: Int, cost: Int) -> F64 {
  if bytes == 0 { 0.0 } else if cost == 0 { F64.infinity() } else { F64(bytes) / F64(cost) }
}

// `dropped` has to free `needed` bytes of the groups. Returns a part of it that still does, and
// wouldn't without any one of its releases. Each group is visited at most twice.
pub fn trim(groups: [Group], costs: [Int], take dropped: BitSet, needed: Int) -> BitSet {
  var plan = Trim(groups, costs.size, dropped, needed)
  if plan.surplus < 0 { panic("a plan that's trimmed meets the target") }
  while plan.worst_value(costs) is some(release) { plan.spare(groups, release) }
  plan.dropped
}

// These bound the work of a step. They affect how cheap a plan is, and never whether it's right.
pub data Effort { offers: Size = 20_000, comparisons: Size = 200_000 } where offers > 0

pub fn cost_of(releases: BitSet, costs: [Int]) -> Int {
  var cost = 0
  for release in releases.iter() { cost += costs[release] }
  cost
}

// A group that isn't freed yet, with the releases that still hold it and what those cost.
data Offer { releases: BitSet, bytes: Int, cost: Int }

fn sort_best_first(edit offers: [Offer]) {
  offers.sort_by(offer => -bytes_per_cost(offer.bytes, offer.cost))
}

// Returns the bytes that `dropped` frees, and the other groups as offers. Labels that differ only
// in dropped releases are merged.
fn find_offers(groups: [Group], costs: [Int], dropped: BitSet) -> (Int, List<Offer>) {
  var freed = 0, merged = Map<List<u64>, Int>(), left = BitSet.new()
  for group in groups {
    left.clear()
    left.add_all(group.releases)
    left.remove_all(dropped)
    if left.is_empty() {
      freed += group.bytes
    } else {
      merged.get_or_insert(left.key(), 0) += group.bytes
    }
  }

  var offers = List<Offer>()
  for (words, bytes) in take merged.into_list() {
    releases = BitSet.of_words(words)
    offers.push(Offer { cost: cost_of(releases, costs), releases, bytes })
  }

  sort_best_first(edit offers)
  (freed, offers)
}

// Returns the position of the offer that frees the most for its cost. That counts the other offers
// that it includes, and no bytes beyond those that are missing.
fn best_offer(offers: [Offer], costs: [Int], missing: Int, effort: Effort) -> Size {
  // An offer can include only those that begin with one of its releases.
  var beginning_with = List.filled(costs.size, List<Size>())
  for i, offer in offers {
    beginning_with[offer.releases.first_from(0) else panic("an offer has a release")].push(i)
  }

  var best: Size = 0, best_value = 0.0, comparisons = 0
  for i, offer in offers {
    var bytes = 0
    for release in offer.releases.iter() {
      comparisons += beginning_with[release].size
      for other in beginning_with[release] {
        if offer.releases.has_all(offers[other].releases) { bytes += offers[other].bytes }
      }
    }

    value = bytes_per_cost(min(bytes, missing), offer.cost)
    if value > best_value { (best, best_value) = (i, value) }
    if comparisons >= effort.comparisons { break }
  }

  best
}

// Takes these releases out of every offer, and returns the bytes of the offers that this completes.
fn accept(edit offers: List<Offer>, costs: [Int], releases: BitSet) -> Int {
  var freed = 0
  for edit offer in offers {
    if not offer.releases.has_any(releases) { continue }
    offer.releases.remove_all(releases)
    offer.cost = cost_of(offer.releases, costs)
    if offer.releases.is_empty() { freed += offer.bytes }
  }

  offers.retain(offer => not offer.releases.is_empty())
  sort_best_first(edit offers)
  freed
}

// The groups have to hold `needed` bytes. Returns releases that free them, perhaps with some to
// spare.
pub fn grow(groups: [Group], costs: [Int], needed: Int, effort: Effort = Effort {}) -> BitSet {
  var dropped = BitSet.new()
  loop {
    // Only the best offers are weighed. If those run out, this starts again from all the groups.
    var (freed, offers) = find_offers(groups, costs, dropped)
    offers.truncate(effort.offers)
    if freed < needed and offers.is_empty() { panic("the groups hold the bytes that are needed") }
    while freed < needed and not offers.is_empty() {
      chosen = copy offers[best_offer(offers, costs, needed - freed, effort)].releases
      freed += accept(edit offers, costs, chosen)
      dropped.add_all(chosen)
    }

    if freed >= needed { return dropped }
  }
}

// `allowed` has to free `needed` bytes of the groups, and to include all of their releases.
pub fn choose(groups: [Group], costs: [Int], allowed: BitSet, needed: Int) -> BitSet {
  // Trimming down from everything finds large groups, even if no one label names them.
  first = trim(groups, costs, allowed, needed)

  // A cheaper plan can't free a group that costs as much as this whole plan. Such groups can be
  // huge, and draw a greedy search toward them, so the other two searches leave them out.
  ceiling = cost_of(first, costs)
  affordable = groups.filter(group => cost_of(group.releases, costs) < ceiling)
  if affordable.sum(group => group.bytes) < needed { return first }

  // These may free some of the groups that were left out, so each is trimmed against them all.
  trimmed = trim(groups, costs, trim(affordable, costs, allowed, needed), needed)
  grown = trim(groups, costs, grow(affordable, costs, needed), needed)
  var plans: List<BitSet> = [first, trimmed, grown]
  enough = groups.filter(group => group.bytes >= needed)
  if enough.min_by(group => cost_of(group.releases, costs)) is some(cheapest) {
    plans.push(trim(groups, costs, cheapest.releases, needed))
  }

  plans.min_by(plan => cost_of(plan, costs)) else panic("there's a plan")
}
