// Checks a proposed plan against the object graph, without the labels that it was found by.
import bitset { BitSet }
import parallel
import ./marking { Freed }
import ./listing { Ancestry, Listing }

// `at_stake` is how many of the freed bytes would stay if this release alone were spared.
pub data Drop { release: Size, at_stake: Int }

// Only `verify` can make one.
pub type Plan { pub readonly drops: List<Drop>, pub readonly freed: Freed }

pub type Flaw = drops_protected | misses_target | can_spare

// Marks from up to 64 releases at once, with a bit for each, and returns how many bytes each of
// them reaches that aren't in `is_marked`.
fn unmarked_bytes_reached(
  store: Listing,
  ancestry: Ancestry,
  is_marked: [Bool],
  releases: [Size],
) -> List<Int> {
  require releases.size <= 64

  var marks = List.filled(store.links.node_count, u64(0))
  for bit, release in releases { marks[store.node_of(release)] = u64(1) << bit }
  marks = ancestry.parents.gather_bits(ancestry.components, marks)

  // Adding by each byte of the marks takes 8 steps an object, where adding by bit takes up to 64.
  var totals = [[0; 256]; 8]
  for object, size in store.sizes {
    if is_marked[object] { continue }
    for i, byte in marks[object].le_bytes() { totals[i][byte] += size }
  }

  List.filled_by(releases.size, bit => {
    var bytes = 0
    for byte, total in totals[bit / 8] {
      if ((byte >> (bit % 8)) & 1) == 1 { bytes += total }
    }

    bytes
  })
}

fn find_drops(
  store: Listing,
  ancestry: Ancestry,
  is_marked: [Bool],
  releases: [Size],
) -> List<Drop> {
  stakes = parallel.filled_by(releases.size.ceil_div(64), batch => {
    unmarked_bytes_reached(store, ancestry, is_marked, releases[batch * 64..].first_items(64))
  })

  List.filled_by(releases.size, i => Drop {
    release: releases[i],
    at_stake: stakes[i / 64][i % 64],
  })
}

pub spec fn keeps_protected(store: Listing, dropped: BitSet) -> Bool {
  every i, release in store.releases { release.cost is not none or not dropped.has(i) }
}

// Whether the plan lists just the releases in `dropped`, none of them protected, and promises
// exactly what a collection would then free, which meets the target. The last line relies on
// `at_stake`, which is only tested.
pub spec fn is_sound(store: Listing, dropped: BitSet, target: Int, plan: Plan) -> Bool {
  plan.drops.map(drop => drop.release) == dropped.list()
    and keeps_protected(store, dropped)
    and marking.frees_exactly(store, dropped, plan.freed.bytes)
    and plan.freed.bytes >= target
    and every drop in plan.drops { plan.freed.bytes - drop.at_stake < target }
}

pub fn verify(store: Listing, ancestry: Ancestry, dropped: BitSet, target: Int) -> Plan {
  claim if succeeds { is_sound(store, dropped, target, result) }

  releases = dropped.list()
  if releases.any(release => store.releases[release].is_protected()) { fail Flaw.drops_protected }

  is_marked = marking.mark(store, dropped)
  freed = marking.sweep(store, is_marked)
  if freed.bytes < target { fail Flaw.misses_target }

  drops = find_drops(store, ancestry, is_marked, releases)
  if drops.any(drop => freed.bytes - drop.at_stake >= target) { fail Flaw.can_spare }
  Plan { drops, freed }
}
