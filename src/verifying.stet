// Checks a proposed plan against the object graph, without the labels that it was found by.
import bitset { BitSet }
import parallel
import ./descent { Descent }
import ./claim_terms/listed
import ./marking { Freed }
import ./stakes
import ./store { Store }

// `at_stake` is how many of the freed bytes would stay if this release alone were spared.
pub data Drop { release: Size, at_stake: Int }

// Only this module can make one.
pub type Plan { pub readonly drops: List<Drop>, pub readonly freed: Freed }

// Each of these is a bug in the labels, the search or the graph library.
pub table Flaw    | message: Str {
  no_plan         | "the search found no plan"
  drops_protected | "the search's plan drops a protected release"
  misses_target   | "the search's plan misses the target"
  wrong_order     | "the objects were put in a wrong order"
  can_spare       | "the search's plan has a release to spare"
}

pub spec fn Plan.releases(self) -> List<Size> { @drops.map(drop => drop.release) }

// Whether these are all releases of the store that aren't protected.
pub spec fn may_drop(store: Store, dropped: [Int]) -> Bool {
  every release in dropped {
    0 <= release < store.releases.size and store.releases[release].cost is not none
  }
}

pub spec fn in_order(releases: [Int]) -> Bool {
  every j in 0..releases.size {
    every i in 0..j { releases[i] < releases[j] }
  }
}

// Whether the plan lists no protected release, and none twice, and promises exactly what a
// collection would then free, which meets the target. With any one of its releases spared, a
// collection would free `at_stake` less, and miss the target.
pub spec fn is_sound(store: Store, target: Int, plan: Plan) -> Bool {
  dropped = plan.releases()
  may_drop(store, dropped)
    and in_order(dropped)
    and plan.freed.is_exact(store, dropped)
    and plan.freed.bytes >= target
    and every drop in plan.drops {
      if_spared = store.listed.bytes_freed(listed.sparing(dropped, drop.release))
      if_spared == plan.freed.bytes - drop.at_stake and if_spared < target
    }
}

// All that a protected release reaches outlasts a sound plan, and so is no part of its saving.
pub proof fn spares_protected(store: Store, target: Int, plan: Plan, release: Size, object: Size) {
  require is_sound(store, target, plan), release < store.releases.size
  require store.releases[release].cost is none, store.listed.keeps(release, object)
  claim store.listed.stays(plan.releases(), object)
}

proof fn loses_stake(store: Store, dropped: [Int], is_kept: [Bool], release: Int) {
  require marking.are_kept(store, dropped, is_kept), 0 <= release < store.releases.size

  spec rest = listed.sparing(dropped, release)
  claim store.listed.bytes_freed(rest)
    == store.listed.bytes_freed(dropped) - stakes.unkept_bytes(store, is_kept, release)

  prove every object in 0..is_kept.size {
    store.listed.freed_of(rest, object) + stakes.unkept_of(store, is_kept, release, object)
      == store.listed.freed_of(dropped, object)
  }
}

pub fn verify(store: Store, order: Descent, dropped: BitSet, target: Int, cores: Size) -> Plan {
  require 0 < cores <= stakes.max_cores
  proved require order.fits(store.links)
  claim never panics
  claim terminates
  claim if succeeds {
    is_sound(store, target, result) and result.releases() == dropped.list()
  }

  releases = dropped.list()
  if releases.any(release => store.releases.get(release)?.cost is none) {
    fail Flaw.drops_protected
  }

  (collection, is_order_right) =
    parallel.both_complete(() => marking.collect(store, releases), () => order.check(store))
  marking.Collection { is_kept, freed } = collection
  if freed.bytes < target { fail Flaw.misses_target }
  if not is_order_right { fail Flaw.wrong_order }

  at_stake = stakes.unmarked_bytes_reached(store, order, is_kept, releases, cores)
  var drops = List<Drop>()
  for i, release in releases {
    invariant drops.size == i and every k, drop in drops {
      drop.release == releases[k]
        and drop.at_stake == at_stake[k]
        and freed.bytes - drop.at_stake < target
    }

    prove freed.bytes >= 0 and at_stake[i] >= 0
    if freed.bytes - at_stake[i] >= target { fail Flaw.can_spare }
    drops.push(Drop { release, at_stake: at_stake[i] })
  }

  prove every drop in drops {
    store.listed.bytes_freed(listed.sparing(releases, drop.release)) == freed.bytes - drop.at_stake
  } by {
    loses_stake(store, releases, is_kept, drop.release)
  }

  prove drops.map(drop => drop.release) == releases
  Plan { drops, freed }
}

// Works out a plan's numbers by a whole collection for each of its releases.
pub fn measure(store: Store, dropped: [Size]) -> Plan {
  claim never panics
  claim terminates
  claim result.releases() == dropped and result.freed.is_exact(store, dropped)
  claim every drop in result.drops {
    store.listed.bytes_freed(listed.sparing(dropped, drop.release))
      == result.freed.bytes - drop.at_stake
  }

  freed = marking.collect(store, dropped).freed
  var drops = List<Drop>()
  for i, release in dropped {
    invariant drops.size == i and every k, drop in drops {
      drop.release == dropped[k]
        and store.listed.bytes_freed(listed.sparing(dropped, drop.release))
          == freed.bytes - drop.at_stake
    }

    proof listed.frees_more(store.listed, listed.sparing(dropped, release), dropped)
    drops.push(Drop { release, at_stake: freed.bytes - bytes_if_spared(store, dropped, release) })
  }

  Plan { drops, freed }
}

pub fn bytes_if_spared(store: Store, dropped: [Size], release: Size) -> Int {
  claim never panics
  claim terminates
  claim result == store.listed.bytes_freed(listed.sparing(dropped, release))

  marking.collect(store, dropped.filter(other => other != release)).freed.bytes
}
