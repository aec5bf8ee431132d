// Answers a target for a store: the search proposes a plan, and marking decides whether it stands.
import bitset { BitSet }
import ./descent { Descent }
import ./groups { Costs }
import ./labels
import ./marking { Freed }
import ./search
import ./store { Store }
import ./verifying { Plan }

pub type Answer = plan(Plan, Breakdown) | impossible(most: Freed)

// These explain a plan's saving. `alone` has, for every release, the bytes that no other reaches.
pub data Breakdown { garbage: Int, alone: List<Int> }

fn breakdown(store: Store, sharing: labels.Sharing) -> Breakdown {
  var alone = List.filled(store.releases.size, 0)
  for page in sharing.pages {
    for i, group in page.groups {
      if page.runs_of(i) is [run] and run.to == run.from + 1 { alone[run.from] = group.bytes }
    }
  }

  Breakdown { garbage: sharing.garbage, alone }
}

fn unprotected(store: Store) -> BitSet {
  claim every i, release in store.releases { result.has(i) == (release.cost is not none) }

  var releases = BitSet.new()
  for i, release in store.releases {
    if not release.is_protected() { releases.add(i) }
  }

  releases
}

pub fn answer(store: Store, target: Int, cores: Size = 1) -> Answer {
  require cores > 0
  claim if result is :plan(plan, _) {
    any chosen: BitSet { verifying.is_sound(store, chosen, target, plan) }
  }

  claim if result is :impossible(freed) {
    freed.bytes < target and marking.frees_exactly(store, unprotected(store), freed.bytes)
  }

  // Nobody is told to give up while some choice of releases would safely free more.
  claim if result is :impossible(freed) {
    every chosen: BitSet {
      every is_kept: List<Bool> {
        if verifying.keeps_protected(store, chosen) and marking.is_safe(store, chosen, is_kept) {
          marking.bytes_not_kept(store, is_kept) <= freed.bytes
        }
      }
    }
  }

  everything = unprotected(store)
  order = Descent(store.links)
  sharing = labels.find_sharing(store, order, cores)
  if sharing.garbage + groups.bytes_of(sharing.pages, groups.every_group(sharing.pages)) < target {
    most = marking.collect(store, everything).freed
    if most.bytes >= target { panic("the labels hold all the bytes that can be freed") }
    return :impossible(most)
  }

  // A protected release is in no group and no plan, so the search never reads its cost.
  costs = Costs(store.releases.map(release => Int(release.cost else 0)))
  dropped = search.choose(sharing.pages, costs, everything, target - sharing.garbage)
  plan = verifying.verify(store, order, dropped, target, cores) catch flaw {
    panic("the plan failed its check by marking: {flaw.name}")
  }

  :plan(plan, breakdown(store, sharing))
}
