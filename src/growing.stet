// Builds a plan a group at a time. A release that's dropped alone often frees nothing, so each step
// drops all the releases of one label, and is credited with every group that this completes.
import bitset { BitSet }
import masks
import ./bits
import ./groups { Costs, Mask, Page, bytes_per_cost }
import ./offers { Pool, order_of }

// These bound the work of a step. They affect how cheap a plan is, and never whether it's right.
pub data Effort { offers: Size = 20_000, comparisons: Size = 200_000 } where offers > 0

// A label's signature has one of its bits set for each release. One label can include another only
// if its signature does, which is quick to test for many at once. The rotations keep releases that
// come at regular intervals from sharing a few bits.
inline fn signature_of(label: [u64]) -> u32 {
  var signature: u32 = 0
  for word in label {
    signature = (signature.rotate_left(7) | u32.wrap(word)).rotate_left(7) | u32.wrap(word >> 32)
  }

  signature
}

// The offers that begin with one release. Those from `first_new` on were changed by the last step.
type Shelf { offers: List<u32> = [], signatures: List<u32> = [], first_new: Size = 0 }

// An offer is a group that isn't freed yet. `cost` is that of the releases that still hold it, and
// `shelf` and `slot` say where it is.
data Terms { bytes: Int, cost: Int, signature: u32 = 0, shelf: u32 = 0, slot: u32 = 0 }

const never_weighed: u32 = 0

// An offer's entry in the ranking. `included` is the bytes of the offers that it included at the
// step `weighed_at`, which goes back to `never_weighed` whenever the offer changes.
data Place { order: Int, included: Int = 0, offer: u32, weighed_at: u32 = never_weighed }

// Offers are known by their positions in `opening`, and each has `width` words of `labels`.
type Market {
  opening: Page,  // The offers as they were at first.
  width: Size,
  labels: List<u64>,
  terms: List<Terms>,
  ranking: List<Place>,  // The offers that are still open, best first.
  shelves: List<Shelf>,
  // `best_offer` reuses what was weighed at `step - 1`, so that must never be `never_weighed`.
  step: u32 = never_weighed + 2,
}

inline fn Market.label(self, offer: Size) -> edit [u64] { @labels.chunk(offer, @width) }

// Puts an offer on the shelf of its first release. One that has none left gets a signature of 0.
inline fn Market.shelve(edit self, offer: Size) {
  label = @labels.chunk(offer, @width)
  edit terms = @terms[offer]
  terms.signature = signature_of(label)
  word = label.find_where(word => word != 0) else return
  first = 64 * word + label[word].trailing_zeros()
  (terms.shelf, terms.slot) = (u32(first), u32(@shelves[first].offers.size))
  @shelves[first].offers.push(u32(offer))
  @shelves[first].signatures.push(terms.signature)
}

inline fn Market.unshelve(edit self, offer: Size) {
  slot = @terms[offer].slot
  edit shelf = @shelves[@terms[offer].shelf]
  @terms[shelf.offers[shelf.offers.size - 1]].slot = slot
  shelf.offers.swap_remove(slot)
  shelf.signatures.swap_remove(slot)
}

fn Market.new(take best_first: Page, costs: Costs) -> Market {
  width = costs.by_release.size.ceil_div(64)
  terms = List.filled_by(best_first.groups.size, i => Terms {
    bytes: best_first.groups[i].bytes,
    cost: costs.of_runs(best_first.runs_of(i)),
  })

  var market = Market {
    opening: best_first,
    width,
    labels: List.filled(terms.size * width, 0),
    ranking: List.filled_by(terms.size, i => Place {
      order: order_of(terms[i].bytes, terms[i].cost),
      offer: u32(i),
    }),
    terms,
    shelves: List.filled(costs.by_release.size, Shelf {}),
  }

  for i in 0..market.terms.size {
    for run in market.opening.runs_of(i) {
      bits.add_range(edit market.labels.chunk(i, width), run.from, run.to)
    }

    market.shelve(i)
  }

  market
}

// Returns the bytes of the offers from slot `from` on that have no release outside `label`.
inline fn Market.included_bytes(
  self,
  shelf: Shelf,
  from: Size,
  label: [u64],
  signature: u32,
) -> Int {
  var bytes = 0
  each_match(
    shelf.signatures[from..],
    other => (other & ~signature) == 0,
    at => {
      offer = shelf.offers[from + at]
      var outside: u64 = 0
      for k, word in @label(offer) { outside |= word & ~label[k] }
      bytes += Int(outside == 0) * @terms[offer].bytes
    },
  )

  bytes
}

// Visits the positions of the signatures that pass the test, which is made on 32 of them at once.
inline fn each_match(signatures: [u32], test: fn(u32) -> Bool, visit: fn(Size)) {
  whole = signatures.size - signatures.size % 32
  for at in 0..whole by 32 {
    block = signatures[at..at + 32]
    bits.each_in_word(masks.bitmask_x32(k => test(block[k])), at, visit)
  }

  if whole > 0 {
    block = signatures[signatures.size - 32..]
    rest = u64(masks.bitmask_x32(k => test(block[k]))) >> (32 - signatures.size % 32)
    bits.each_in_word(rest, whole, visit)
  } else {
    for at, signature in signatures {
      if test(signature) { visit(at) }
    }
  }
}

// Returns the offer that frees the most for its cost. That counts the other offers that it
// includes, and no bytes beyond those that are missing.
simd fn Market.best_offer(edit self, missing: Int, effort: Effort) -> Size {
  var best = @ranking[0].offer, best_value = 0.0, comparisons = 0
  for at in 0..@ranking.size {
    // An offer that the last step didn't change includes all that it did, and perhaps some that
    // changed.
    place = @ranking[at]
    is_known = place.weighed_at == @step - 1
    var included = if is_known { place.included } else { 0 }
    if @ranking.get(at + 4) is some(later) {
      @terms.prefetch(later.offer)
      @label(later.offer).prefetch(0)
    }

    // It can include only those that begin with one of its releases.
    (label, terms) = (@label(place.offer), @terms[place.offer])
    bits.each_number(label, release => {
      shelf = @shelves[release]
      comparisons += shelf.offers.size
      included += @included_bytes(
        shelf,
        if is_known { shelf.first_new } else { 0 },
        label,
        terms.signature,
      )
    })

    @ranking[at] = Place { ..place, included, weighed_at: @step }
    value = bytes_per_cost(min(included, missing), terms.cost)
    if value > best_value { (best, best_value) = (place.offer, value) }
    if comparisons >= effort.comparisons { break }
  }

  best
}

// Takes these releases out of every offer, and returns the bytes of the offers that this completes.
simd fn Market.accept(edit self, costs: Costs, releases: [u64]) -> Int {
  var is_changed = List.filled(@terms.size.ceil_div(64), u64(0)), changed = List<u32>()
  bits.each_number(releases, release => {
    for k, word in @opening.groups_with(release) { is_changed[k] |= word }
  })

  bits.each_number(is_changed, offer => {
    changed.push(u32(offer))
    @terms.prefetch(offer)
    @label(offer).prefetch(0)
  })

  for offer in changed {
    @unshelve(offer)
    for k, edit word in @labels.chunk(offer, @width) {
      bits.each_in_word(word & releases[k], 64 * k, release => {
        @terms[offer].cost -= costs.by_release[release]
      })

      word &= ~releases[k]
    }
  }

  var freed = 0
  for edit shelf in @shelves { shelf.first_new = shelf.offers.size }
  for offer in changed {
    @shelve(offer)
    if @terms[offer].signature == 0 { freed += @terms[offer].bytes }
  }

  rerank(edit @ranking, @terms, is_changed)
  @step += 1
  freed
}

// Does what a stable sort would, and leaves out the offers that are complete.
fn rerank(edit ranking: List<Place>, all_terms: [Terms], is_changed: [u64]) {
  var improved = List<Place>(), kept: Size = 0
  edit places = ranking[..]
  for at in 0..places.size {
    places[kept] = places[at]
    offer = places[at].offer
    if bits.has(is_changed, offer) {
      if all_terms[offer].signature == 0 { continue }
      place = Place { order: order_of(all_terms[offer].bytes, all_terms[offer].cost), offer }
      if place.order != places[at].order {
        improved.push(place)
        continue
      }

      places[kept] = place
    }

    kept += 1
  }

  ranking.truncate(kept)
  improved.sort_by_int(place => place.order)
  merge_into(edit ranking, improved)
}

// An improved offer goes after its equals, since they were ahead of it before.
fn merge_into(edit ranking: List<Place>, improved: [Place]) {
  var end = ranking.size
  ranking.extend(improved)
  for i, place in reverse improved {
    while end > 0 and ranking[end - 1].order > place.order {
      ranking[end + i] = ranking[end - 1]
      end -= 1
    }

    ranking[end + i] = place
  }
}

// Fails unless the groups in `among` hold `needed` bytes. Returns releases that free them, perhaps
// with some to spare.
pub fn grow(
  pages: [Page],
  among: [Mask],
  costs: Costs,
  needed: Int,
  effort: Effort = Effort {},
) -> BitSet {
  var pool = Pool(pages, among, costs)
  loop {
    // Only the best offers are weighed. If they aren't enough, each would be accepted in the end,
    // so they all are at once, and the pool is asked for more.
    best_first = pool.best(pages, costs, effort.offers)
    if pool.freed + best_first.groups.sum(group => group.bytes) < needed {
      if best_first.groups.is_empty() { fail groups.TooFewBytes {} }
      pool.drop(pages, costs, best_first.releases())
      continue
    }

    var market = Market(best_first, costs), freed = pool.freed, dropped = copy pool.dropped
    while freed < needed {
      best = market.best_offer(needed - freed, effort)
      chosen = copy market.label(best)
      freed += market.accept(costs, chosen)
      dropped.add_all(BitSet.of_words(chosen))
    }

    return dropped
  }
}
