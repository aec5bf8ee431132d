// Builds a plan a group at a time. A release that's dropped alone often frees nothing, so each step
// drops all the releases of one label, and is credited with every group that this completes.
import bitset { BitSet }
import ./labels { Group }
import ./trimming { bytes_per_cost }

// These bound the work of a step. They affect how cheap a plan is, and never whether it's right.
pub data Effort { offers: Size = 20_000, comparisons: Size = 200_000 } where offers > 0

pub fn cost_of(releases: BitSet, costs: [Int]) -> Int {
  var cost = 0
  for release in releases.iter() { cost += costs[release] }
  cost
}

// A group that isn't freed yet, with the releases that still hold it and what those cost.
data Offer { releases: BitSet, bytes: Int, cost: Int }

fn sort_best_first(edit offers: [Offer]) {
  offers.sort_by(offer => -bytes_per_cost(offer.bytes, offer.cost))
}

// Returns the bytes that `dropped` frees, and the other groups as offers. Labels that differ only
// in dropped releases are merged.
fn find_offers(groups: [Group], costs: [Int], dropped: BitSet) -> (Int, List<Offer>) {
  var freed = 0, merged = Map<List<u64>, Int>(), left = BitSet.new()
  for group in groups {
    left.clear()
    left.add_all(group.releases)
    left.remove_all(dropped)
    if left.is_empty() {
      freed += group.bytes
    } else {
      merged.get_or_insert(left.key(), 0) += group.bytes
    }
  }

  var offers = List<Offer>()
  for (words, bytes) in take merged.into_list() {
    releases = BitSet.of_words(words)
    offers.push(Offer { cost: cost_of(releases, costs), releases, bytes })
  }

  sort_best_first(edit offers)
  (freed, offers)
}

// Returns the position of the offer that frees the most for its cost. That counts the other offers
// that it includes, and no bytes beyond those that are missing.
fn best_offer(offers: [Offer], costs: [Int], missing: Int, effort: Effort) -> Size {
  // An offer can include only those that begin with one of its releases.
  var beginning_with = List.filled(costs.size, List<Size>())
  for i, offer in offers {
    beginning_with[offer.releases.first_from(0) else panic("an offer has a release")].push(i)
  }

  var best: Size = 0, best_value = 0.0, comparisons = 0
  for i, offer in offers {
    var bytes = 0
    for release in offer.releases.iter() {
      comparisons += beginning_with[release].size
      for other in beginning_with[release] {
        if offer.releases.has_all(offers[other].releases) { bytes += offers[other].bytes }
      }
    }

    value = bytes_per_cost(min(bytes, missing), offer.cost)
    if value > best_value { (best, best_value) = (i, value) }
    if comparisons >= effort.comparisons { break }
  }

  best
}

// Takes these releases out of every offer, and returns the bytes of the offers that this completes.
fn accept(edit offers: List<Offer>, costs: [Int], releases: BitSet) -> Int {
  var freed = 0
  for edit offer in offers {
    if not offer.releases.has_any(releases) { continue }
    offer.releases.remove_all(releases)
    offer.cost = cost_of(offer.releases, costs)
    if offer.releases.is_empty() { freed += offer.bytes }
  }

  offers.retain(offer => not offer.releases.is_empty())
  sort_best_first(edit offers)
  freed
}

// The groups have to hold `needed` bytes. Returns releases that free them, perhaps with some to
// spare.
pub fn grow(groups: [Group], costs: [Int], needed: Int, effort: Effort = Effort {}) -> BitSet {
  var dropped = BitSet.new()
  loop {
    // Only the best offers are weighed. If those run out, this starts again from all the groups.
    var (freed, offers) = find_offers(groups, costs, dropped)
    offers.truncate(effort.offers)
    if freed < needed and offers.is_empty() { panic("the groups hold the bytes that are needed") }
    while freed < needed and not offers.is_empty() {
      chosen = copy offers[best_offer(offers, costs, needed - freed, effort)].releases
      freed += accept(edit offers, costs, chosen)
      dropped.add_all(chosen)
    }

    if freed >= needed { return dropped }
  }
}
