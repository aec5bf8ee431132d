// Answers a target for a store: the search proposes a plan, and marking decides whether it stands.
import bitset { BitSet }
import ./labels
import ./marking { Freed }
import ./search
import ./store { Store }
import ./verifying { Plan }

pub type Answer = plan(Plan, Breakdown) | impossible(most: Freed)

// These explain a plan's saving. `alone` has, for every release, the bytes that no other reaches.
pub data Breakdown { garbage: Int, alone: List<Int> }

fn breakdown(store: Store, sharing: labels.Sharing) -> Breakdown {
  var alone = List.filled(store.releases.size, 0)
  for group in sharing.groups {
    if group.releases.count() == 1 { alone[group.releases.list()[0]] = group.bytes }
  }

  Breakdown { garbage: sharing.garbage, alone }
}

fn unprotected(store: Store) -> BitSet {
  var releases = BitSet.new()
  for i, release in store.releases {
    if not release.is_protected() { releases.add(i) }
  }

  releases
}

pub fn answer(store: Store, target: Int) -> Answer {
  everything = unprotected(store)
  most = marking.sweep(store, marking.mark(store, everything))
  if most.bytes < target { return :impossible(most) }

  ancestry = store.ancestry()
  sharing = labels.find_sharing(store, ancestry)

  // A protected release is in no group and no plan, so the search never reads its cost.
  costs = store.releases.map(release => Int(release.cost else 0))
  dropped = search.choose(sharing.groups, costs, everything, target - sharing.garbage)
  plan = verifying.verify(store, ancestry, dropped, target) catch flaw {
    panic("the plan failed its check by marking: {flaw.name}")
  }

  :plan(plan, breakdown(store, sharing))
}
