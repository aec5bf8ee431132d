// Answers a target for a store: the search proposes a plan, and marking decides whether it stands.
import bitset { BitSet }
import ./cheapest
import ./descent { Descent }
import ./fallback
import ./groups { Costs, Page }
import ./labels
import ./claim_terms/listed
import ./marking { Freed }
import ./search
import ./stakes
import ./store { Store }
import ./trimming
import ./verifying { Flaw, Plan }

pub type Answer = plan(Plan, Breakdown, Origin) | impossible(most: Freed)

// These explain a plan's saving. `alone` has, for every release, the bytes that no other reaches.
pub data Breakdown { garbage: Int, alone: List<Int> }

// How a plan was found: by searching these groups, or the slow way, since the search had this flaw.
pub type Origin = searched(List<Page>) | slow_way(Flaw)

fn breakdown(store: Store, sharing: labels.Sharing) -> Breakdown {
  var alone = List.filled(store.releases.size, 0)
  for page in sharing.pages {
    for i, group in page.groups {
      if page.runs_of(i) is [run] and run.to == run.from + 1 { alone[run.from] = group.bytes }
    }
  }

  Breakdown { garbage: sharing.garbage, alone }
}

pub fn costs_of(store: Store) -> Costs {
  claim result.by_release == store.releases.map(release => Int(release.cost else 0))

  Costs(List.filled_by(store.releases.size, release => store.cost(release)))
}

fn unprotected(store: Store) -> List<Size> {
  claim verifying.may_drop(store, result) and verifying.in_order(result)
  claim every dropped: List<Size> {
    if verifying.may_drop(store, dropped) {
      store.listed.bytes_freed(dropped) <= store.listed.bytes_freed(result)
    }
  }

  var releases = List<Size>()
  for i, release in store.releases {
    if not release.is_protected() { releases.push(i) }
  }

  prove every i, release in store.releases { release.cost is none or releases.has(i) }
  prove every dropped: List<Size> {
    if verifying.may_drop(store, dropped) {
      store.listed.bytes_freed(dropped) <= store.listed.bytes_freed(releases)
    }
  } by {
    listed.frees_more(store.listed, dropped, releases)
  }

  releases
}

// Whether some choice of unprotected releases frees exactly this much, and none frees more.
pub spec fn is_the_most(store: Store, freed: Freed) -> Bool {
  (any dropped: List<Size> {
    verifying.may_drop(store, dropped) and freed.is_exact(store, dropped)
  })
    and every dropped: List<Size> {
      if verifying.may_drop(store, dropped) { store.listed.bytes_freed(dropped) <= freed.bytes }
    }
}

spec fn is_right_plan(store: Store, target: Int, plan: Plan) -> Bool {
  verifying.is_sound(store, target, plan) and cheapest.is_no_dearer(store, target, plan.releases())
}

// The quick way to a plan, for a target that can be met. The search proposes one, and the cheapest
// releases take its place if they cost less. Nothing is proved about the labels or the search, so
// the result is verified.
fn search_for_plan(store: Store, target: Int, cores: Size) -> (Plan, labels.Sharing) {
  require 0 < cores <= stakes.max_cores
  claim if succeeds { is_right_plan(store, target, result.0) }

  order = Descent(store.links)
  sharing = labels.find_sharing(store, order, cores)
  costs = costs_of(store)
  allowed = BitSet.of(unprotected(store))
  (pages, needed) = (sharing.pages, target - sharing.garbage)
  var dropped = search.choose(pages, costs, allowed, needed) catch _ { fail Flaw.no_plan }
  if cheapest.undercut(store, target, dropped.list()) is some(cheaper) {
    all = groups.every_group(pages)
    dropped = trimming.trim(pages, all, costs, BitSet.of(cheaper), needed) catch _ {
      fail Flaw.no_plan
    }

    proof cheapest.sparing_is_no_dearer(store, target, dropped.list(), cheaper)
  }

  (verifying.verify(store, order, dropped, target, cores), sharing)
}

pub spec fn can_be_met(store: Store, target: Int) -> Bool {
  any dropped: List<Size> {
    verifying.may_drop(store, dropped) and store.listed.bytes_freed(dropped) >= target
  }
}

// Whether the answer keeps every rule.
pub spec fn is_right(store: Store, target: Int, answer: Answer) -> Bool {
  match answer {
    :plan(plan, _, _) => is_right_plan(store, target, plan)
    :impossible(most) => most.bytes < target and is_the_most(store, most)
  }
}

fn most_freed(store: Store) -> Freed {
  claim never panics
  claim terminates
  claim is_the_most(store, result)

  marking.collect(store, unprotected(store)).freed
}

fn slow_answer(store: Store, target: Int, flaw: Flaw) -> Answer {
  proved require can_be_met(store, target)
  claim never panics
  claim terminates
  claim result is :plan(_, _, _) and is_right(store, target, result)

  (garbage, alone) = fallback.garbage_and_alone(store)
  all = unprotected(store)
  allowed = cheapest.undercut(store, target, all) else all
  plan = fallback.plan(store, allowed, target)
  proof cheapest.sparing_is_no_dearer(store, target, plan.releases(), allowed)
  :plan(plan, Breakdown { garbage, alone }, :slow_way(flaw))
}

pub fn answer(store: Store, target: Int, cores: Size = 1) -> Answer {
  require 0 < cores <= stakes.max_cores
  claim is_right(store, target, result)
  claim (result is :plan(_, _, _)) == can_be_met(store, target)

  // So not even a bug in the labels or the search can stop an impossible target being reported.
  claim before search_for_plan(_, _, _) { can_be_met(store, target) }

  most = most_freed(store)
  if most.bytes < target { return :impossible(most) }
  (plan, sharing) = search_for_plan(store, target, cores) catch flaw {
    return slow_answer(store, target, flaw)
  }

  parts = breakdown(store, sharing)
  :plan(plan, parts, :searched(take sharing.pages))
}
