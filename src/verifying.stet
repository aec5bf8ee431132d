// Checks a proposed plan against the object graph, without the labels that it was found by.
import bitset { BitSet }
import parallel
import ./descent { Descent }
import ./marking { Freed }
import ./stakes
import ./store { Store }

// `at_stake` is how many of the freed bytes would stay if this release alone were spared.
pub data Drop { release: Size, at_stake: Int }

// Only `verify` can make one.
pub type Plan { pub readonly drops: List<Drop>, pub readonly freed: Freed }

pub type Flaw = drops_protected | misses_target | wrong_order | can_spare

pub spec fn Plan.releases(self) -> List<Size> { @drops.map(drop => drop.release) }

// Whether these are all releases of the store that aren't protected.
pub spec fn may_drop(store: Store, dropped: [Int]) -> Bool {
  every release in dropped {
    0 <= release < store.releases.size and store.releases[release].cost is not none
  }
}

// Whether the plan lists no protected release, and none twice, and promises exactly what a
// collection would then free, which meets the target. The last line relies on `at_stake`, which is
// only tested.
pub spec fn is_sound(store: Store, target: Int, plan: Plan) -> Bool {
  may_drop(store, plan.releases())
    and (every i in 1..plan.drops.size { plan.drops[i - 1].release < plan.drops[i].release })
    and plan.freed.is_exact(store, plan.releases())
    and plan.freed.bytes >= target
    and every drop in plan.drops { plan.freed.bytes - drop.at_stake < target }
}

pub fn verify(store: Store, order: Descent, dropped: BitSet, target: Int, cores: Size) -> Plan {
  claim if succeeds { is_sound(store, target, result) }

  releases = dropped.list()
  if releases.any(release => store.releases[release].is_protected()) { fail Flaw.drops_protected }

  (collection, is_order_right) =
    parallel.both_complete(() => marking.collect(store, releases), () => order.check(store))
  marking.Collection { is_kept, freed } = collection
  if freed.bytes < target { fail Flaw.misses_target }
  if not is_order_right { fail Flaw.wrong_order }

  at_stake = stakes.unmarked_bytes_reached(store, order, is_kept, releases, cores)
  drops = List.filled_by(releases.size, i => Drop { release: releases[i], at_stake: at_stake[i] })
  if drops.any(drop => freed.bytes - drop.at_stake >= target) { fail Flaw.can_spare }
  prove drops.map(drop => drop.release) == releases
  Plan { drops, freed }
}
