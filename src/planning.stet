// Answers a target for a store: the search proposes a plan, and marking decides whether it stands.
import bitset { BitSet }
import ./descent { Descent }
import ./groups { Costs }
import ./labels
import ./listed
import ./marking { Freed }
import ./search
import ./store { Store }
import ./verifying { Plan }

pub type Answer = plan(Plan, Breakdown) | impossible(most: Freed)

// These explain a plan's saving. `alone` has, for every release, the bytes that no other reaches.
pub data Breakdown { garbage: Int, alone: List<Int> }

fn breakdown(store: Store, sharing: labels.Sharing) -> Breakdown {
  var alone = List.filled(store.releases.size, 0)
  for page in sharing.pages {
    for i, group in page.groups {
      if page.runs_of(i) is [run] and run.to == run.from + 1 { alone[run.from] = group.bytes }
    }
  }

  Breakdown { garbage: sharing.garbage, alone }
}

fn unprotected(store: Store) -> List<Size> {
  claim verifying.may_drop(store, result)
  claim every i, release in store.releases { release.cost is none or result.has(i) }

  var releases = List<Size>()
  for i, release in store.releases {
    if not release.is_protected() { releases.push(i) }
  }

  releases
}

// Whether some choice of unprotected releases frees exactly this much, and none frees more.
pub spec fn is_the_most(store: Store, freed: Freed) -> Bool {
  (any dropped: List<Size> {
    verifying.may_drop(store, dropped) and freed.is_exact(store, dropped)
  })
    and every dropped: List<Size> {
      if verifying.may_drop(store, dropped) { store.listed.bytes_freed(dropped) <= freed.bytes }
    }
}

fn most_freed(store: Store) -> Freed {
  claim is_the_most(store, result)

  everything = unprotected(store)
  prove every dropped: List<Size> {
    if verifying.may_drop(store, dropped) {
      store.listed.bytes_freed(dropped) <= store.listed.bytes_freed(everything)
    }
  } by {
    listed.frees_more(store.listed, dropped, everything)
  }

  marking.collect(store, everything).freed
}

pub fn answer(store: Store, target: Int, cores: Size = 1) -> Answer {
  require cores > 0
  claim if result is :plan(plan, _) { verifying.is_sound(store, target, plan) }

  // Nobody is told to give up while some choice of releases would free enough.
  claim if result is :impossible(most) { most.bytes < target and is_the_most(store, most) }

  everything = BitSet.of(unprotected(store))
  order = Descent(store.links)
  sharing = labels.find_sharing(store, order, cores)
  if sharing.garbage + groups.bytes_of(sharing.pages, groups.every_group(sharing.pages)) < target {
    most = most_freed(store)
    if most.bytes >= target { panic("the labels hold all the bytes that can be freed") }
    return :impossible(most)
  }

  // A protected release is in no group and no plan, so the search never reads its cost.
  costs = Costs(store.releases.map(release => Int(release.cost else 0)))
  dropped = search.choose(sharing.pages, costs, everything, target - sharing.garbage)
  plan = verifying.verify(store, order, dropped, target, cores) catch flaw {
    panic("the plan failed its check by marking: {flaw.name}")
  }

  :plan(plan, breakdown(store, sharing))
}
