// Checks a proposed plan against the object graph, without the labels that it was found by.
import bitset { BitSet }
import ./descent { Descent }
import ./marking { Freed }
import ./stakes
import ./store { Store }

// `at_stake` is how many of the freed bytes would stay if this release alone were spared.
pub data Drop { release: Size, at_stake: Int }

// Only `verify` can make one.
pub type Plan { pub readonly drops: List<Drop>, pub readonly freed: Freed }

pub type Flaw = drops_protected | misses_target | can_spare

pub spec fn keeps_protected(store: Store, dropped: BitSet) -> Bool {
  every i, release in store.releases { release.cost is not none or not dropped.has(i) }
}

// Whether the plan lists just the releases in `dropped`, none of them protected, and promises
// exactly what a collection would then free, which meets the target. The last line relies on
// `at_stake`, which is only tested.
pub spec fn is_sound(store: Store, dropped: BitSet, target: Int, plan: Plan) -> Bool {
  plan.drops.map(drop => drop.release) == dropped.list()
    and keeps_protected(store, dropped)
    and marking.frees_exactly(store, dropped, plan.freed.bytes)
    and plan.freed.bytes >= target
    and every drop in plan.drops { plan.freed.bytes - drop.at_stake < target }
}

pub fn verify(store: Store, order: Descent, dropped: BitSet, target: Int, cores: Size) -> Plan {
  claim if succeeds { is_sound(store, dropped, target, result) }

  releases = dropped.list()
  if releases.any(release => store.releases[release].is_protected()) { fail Flaw.drops_protected }

  marking.Collection { is_kept, freed } = marking.collect(store, dropped)
  if freed.bytes < target { fail Flaw.misses_target }

  at_stake = stakes.unmarked_bytes_reached(store, order, is_kept, releases, cores)
  drops = List.filled_by(releases.size, i => Drop { release: releases[i], at_stake: at_stake[i] })
  if drops.any(drop => freed.bytes - drop.at_stake >= target) { fail Flaw.can_spare }
  Plan { drops, freed }
}
