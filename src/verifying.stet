// Checks a proposed plan against the object graph, without the labels that it was found by.
import bitset { BitSet }
import parallel
import ./descent { Descent }
import ./listed
import ./marking { Freed }
import ./stakes
import ./store { Store }

// `at_stake` is how many of the freed bytes would stay if this release alone were spared.
pub data Drop { release: Size, at_stake: Int }

// Only `verify` can make one.
pub type Plan { pub readonly drops: List<Drop>, pub readonly freed: Freed }

pub type Flaw = drops_protected | misses_target | wrong_order | can_spare

pub spec fn Plan.releases(self) -> List<Size> { @drops.map(drop => drop.release) }

// Whether these are all releases of the store that aren't protected.
pub spec fn may_drop(store: Store, dropped: [Int]) -> Bool {
  every release in dropped {
    0 <= release < store.releases.size and store.releases[release].cost is not none
  }
}

// Whether the plan lists no protected release, and none twice, and promises exactly what a
// collection would then free, which meets the target. With any one of its releases spared, a
// collection would free `at_stake` less, and miss the target.
pub spec fn is_sound(store: Store, target: Int, plan: Plan) -> Bool {
  dropped = plan.releases()
  may_drop(store, dropped)
    and (every i in 1..dropped.size { dropped[i - 1] < dropped[i] })
    and plan.freed.is_exact(store, dropped)
    and plan.freed.bytes >= target
    and every drop in plan.drops {
      if_spared = store.listed.bytes_freed(listed.sparing(dropped, drop.release))
      if_spared == plan.freed.bytes - drop.at_stake and if_spared < target
    }
}

proof fn loses_stake(store: Store, dropped: [Int], is_kept: [Bool], release: Int) {
  require marking.are_kept(store, dropped, is_kept), 0 <= release < store.releases.size

  spec rest = listed.sparing(dropped, release)
  claim store.listed.bytes_freed(rest)
    == store.listed.bytes_freed(dropped) - stakes.unkept_bytes(store, is_kept, release)

  prove every object in 0..is_kept.size {
    store.listed.freed_of(rest, object) + stakes.unkept_of(store, is_kept, release, object)
      == store.listed.freed_of(dropped, object)
  }
}

pub fn verify(store: Store, order: Descent, dropped: BitSet, target: Int, cores: Size) -> Plan {
  require 0 < cores <= stakes.max_cores
  proved require order.fits(store.links)
  claim never panics
  claim terminates
  claim if succeeds { is_sound(store, target, result) }

  releases = dropped.list()
  if releases.any(release => store.releases.get(release)?.cost is none) {
    fail Flaw.drops_protected
  }

  (collection, is_order_right) =
    parallel.both_complete(() => marking.collect(store, releases), () => order.check(store))
  marking.Collection { is_kept, freed } = collection
  if freed.bytes < target { fail Flaw.misses_target }
  if not is_order_right { fail Flaw.wrong_order }

  at_stake = stakes.unmarked_bytes_reached(store, order, is_kept, releases, cores)
  var drops = List<Drop>()
  for i, release in releases {
    invariant drops.size == i and every k, drop in drops {
      drop.release == releases[k]
        and drop.at_stake == at_stake[k]
        and freed.bytes - drop.at_stake < target
    }

    prove freed.bytes >= 0 and at_stake[i] >= 0
    if freed.bytes - at_stake[i] >= target { fail Flaw.can_spare }
    drops.push(Drop { release, at_stake: at_stake[i] })
  }

  prove every drop in drops {
    store.listed.bytes_freed(listed.sparing(releases, drop.release)) == freed.bytes - drop.at_stake
  } by {
    loses_stake(store, releases, is_kept, drop.release)
  }

  prove drops.map(drop => drop.release) == releases
  Plan { drops, freed }
}
