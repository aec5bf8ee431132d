// Builds a plan a group at a time. A release that's dropped alone often frees nothing, so each step
// drops all the releases of one label, and is credited with every group that this completes.
import bitset { BitSet }
import masks
import ./bits
import ./groups { Costs, Mask, Page, bytes_per_cost }
import ./offers { Offer, order_of }

// These bound the work of a step. They affect how cheap a plan is, and never whether it's right.
pub data Effort { offers: Size = 20_000, comparisons: Size = 200_000 } where offers > 0

// A label's digest has one of its bits set for each release. One label can include another only if
// its digest does, which is quick to test for many at once. The rotations keep releases that come
// at regular intervals from sharing a few bits.
inline fn digest_of(label: [u64]) -> u32 {
  var digest: u32 = 0
  for word in label {
    digest = (digest.rotate_left(7) | u32.wrap(word)).rotate_left(7) | u32.wrap(word >> 32)
  }

  digest
}

// The offers that begin with one release, in any order.
type Shelf { offers: List<u32> = [], digests: List<u32> = [] }

// `shelf` and `slot` say where the offer is.
data Terms { bytes: Int, cost: Int, shelf: u32 = 0, slot: u32 = 0 }

data Place { order: Int, offer: u32, digest: u32 }

// Offers are known by their positions in `terms`, and each has `width` words of `labels`.
type Market {
  width: Size,
  labels: List<u64>,
  terms: List<Terms>,
  ranking: List<Place> = [],  // The offers that are still open, best first.
  shelves: List<Shelf>,
}

inline fn Market.label(self, offer: Size) -> edit [u64] { @labels.chunk(offer, @width) }

// Puts an offer on the shelf of its first release, and returns its entry for the ranking.
inline fn Market.shelve(edit self, offer: u32) -> Place {
  label = @labels.chunk(offer, @width)
  word = label.find_where(word => word != 0) else panic("an offer has a release")
  first = 64 * word + label[word].trailing_zeros()
  digest = digest_of(label)
  edit terms = @terms[offer]
  (terms.shelf, terms.slot) = (u32(first), u32(@shelves[first].offers.size))
  @shelves[first].offers.push(offer)
  @shelves[first].digests.push(digest)
  Place { order: order_of(terms.bytes, terms.cost), offer, digest }
}

inline fn Market.unshelve(edit self, offer: u32) {
  slot = @terms[offer].slot
  edit shelf = @shelves[@terms[offer].shelf]
  @terms[shelf.offers[shelf.offers.size - 1]].slot = slot
  shelf.offers.swap_remove(slot)
  shelf.digests.swap_remove(slot)
}

fn Market.new(best_first: [Offer], release_count: Size) -> Market {
  width = release_count.ceil_div(64)
  var market = Market {
    width,
    labels: List.filled(best_first.size * width, 0),
    terms: best_first.map(offer => Terms { bytes: offer.bytes, cost: offer.cost }),
    shelves: List.filled(release_count, Shelf {}),
  }

  for i, offer in best_first {
    for run in offer.releases { bits.add_range(edit market.label(i), run.from, run.to) }
    place = market.shelve(u32(i))
    market.ranking.push(place)
  }

  market
}

// Returns the bytes of the shelf's offers that have no release outside `label`.
inline fn Market.included_bytes(self, shelf: Shelf, label: [u64], digest: u32) -> Int {
  var bytes = 0
  each_match(
    shelf.digests,
    other => (other & ~digest) == 0,
    slot => {
      other = @label(shelf.offers[slot])
      var outside: u64 = 0
      for k, word in label { outside |= other[k] & ~word }
      bytes += Int(outside == 0) * @terms[shelf.offers[slot]].bytes
    },
  )

  bytes
}

// Visits the positions of the digests that pass the test, which is made on 32 of them at once.
inline fn each_match(digests: [u32], test: fn(u32) -> Bool, visit: fn(Size)) {
  whole = digests.size - digests.size % 32
  for at in 0..whole by 32 {
    block = digests[at..at + 32]
    bits.each_in_word(masks.bitmask_x32(k => test(block[k])), at, visit)
  }

  if whole > 0 {
    block = digests[digests.size - 32..]
    rest = u64(masks.bitmask_x32(k => test(block[k]))) >> (32 - digests.size % 32)
    bits.each_in_word(rest, whole, visit)
  } else {
    for at, digest in digests {
      if test(digest) { visit(at) }
    }
  }
}

// Returns the offer that frees the most for its cost. That counts the other offers that it
// includes, and no bytes beyond those that are missing.
simd fn Market.best_offer(self, missing: Int, effort: Effort) -> Size {
  var best = @ranking[0].offer, best_value = 0.0, comparisons = 0
  for place in @ranking {
    // An offer can include only those that begin with one of its releases.
    label = @label(place.offer)
    var bytes = 0
    bits.each_number(label, release => {
      comparisons += @shelves[release].offers.size
      bytes += @included_bytes(@shelves[release], label, place.digest)
    })

    value = bytes_per_cost(min(bytes, missing), @terms[place.offer].cost)
    if value > best_value { (best, best_value) = (place.offer, value) }
    if comparisons >= effort.comparisons { break }
  }

  best
}

// Takes these releases out of every offer, and returns the bytes of the offers that this completes.
simd fn Market.accept(edit self, costs: Costs, releases: [u64]) -> Int {
  digest = digest_of(releases)
  var freed = 0, improved = List<Place>(), kept: Size = 0
  for at in 0..@ranking.size {
    var place = @ranking[at]
    if (place.digest & digest) != 0 and has_any(@label(place.offer), releases) {
      @unshelve(place.offer)
      var left: u64 = 0
      for k, edit word in @labels.chunk(place.offer, @width) {
        bits.each_in_word(word & releases[k], 64 * k, release => {
          @terms[place.offer].cost -= costs.by_release[release]
        })

        word &= ~releases[k]
        left |= word
      }

      if left == 0 {
        freed += @terms[place.offer].bytes
        continue
      }

      place = @shelve(place.offer)
      if place.order != @ranking[at].order {
        improved.push(place)
        continue
      }
    }

    @ranking[kept] = place
    kept += 1
  }

  @ranking.truncate(kept)
  improved.sort_by_int(place => place.order)
  merge_into(edit @ranking, improved)
  freed
}

inline fn has_any(label: [u64], releases: [u64]) -> Bool {
  var shared: u64 = 0
  for k, word in releases { shared |= label[k] & word }
  shared != 0
}

// An improved offer goes after its equals, since they were ahead of it before.
fn merge_into(edit ranking: List<Place>, improved: [Place]) {
  var end = ranking.size
  ranking.extend(improved)
  for i, place in reverse improved {
    while end > 0 and ranking[end - 1].order > place.order {
      ranking[end + i] = ranking[end - 1]
      end -= 1
    }

    ranking[end + i] = place
  }
}

// The groups in `among` have to hold `needed` bytes. Returns releases that free them, perhaps with
// some to spare.
pub fn grow(
  pages: [Page],
  among: [Mask],
  costs: Costs,
  needed: Int,
  effort: Effort = Effort {},
) -> BitSet {
  var dropped = BitSet.new()
  loop {
    // Only the best offers are weighed. If those run out, this starts again from all the groups.
    var (freed, best_first) = offers.find(pages, among, costs, dropped, effort.offers)
    if freed < needed and best_first.is_empty() {
      panic("the groups hold the bytes that are needed")
    }

    var market = Market(best_first, costs.by_release.size)
    while freed < needed and not market.ranking.is_empty() {
      chosen = copy market.label(market.best_offer(needed - freed, effort))
      freed += market.accept(costs, chosen)
      dropped.add_all(BitSet.of_words(chosen))
    }

    if freed >= needed { return dropped }
  }
}
