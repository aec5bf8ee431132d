// Finds a plan by marking alone, in case a bug keeps the search from finding a sound one. It takes
// up to three collections for each release and spares with no heed to costs, but the plan is
// proved.
import ./claim_terms/listed
import ./marking
import ./store { Store }
import ./verifying { Plan, in_order, may_drop }

// Spares each release that it can, from the last in the listing to the first.
pub fn plan(store: Store, allowed: [Size], target: Int) -> Plan {
  proved require may_drop(store, allowed) and in_order(allowed)
  proved require store.listed.bytes_freed(allowed) >= target
  claim never panics
  claim terminates
  claim verifying.is_sound(store, target, result)
  claim every release in result.releases() { allowed.has(release) }

  var dropped = copy allowed
  for i in reverse 0..allowed.size {
    invariant store.listed.bytes_freed(dropped) >= target
    invariant i <= dropped.size and dropped[..i] == allowed[..i]
    invariant every k in i..dropped.size {
      store.listed.bytes_freed(listed.sparing(dropped, dropped[k])) < target
    }

    if verifying.bytes_if_spared(store, dropped, dropped[i]) >= target {
      spec before = dropped
      dropped.remove(i)
      proof listed.frees_more(store.listed, listed.sparing(before, before[i]), dropped)

      // What couldn't be spared before can't be spared from fewer releases.
      prove every k in i..dropped.size {
        store.listed.bytes_freed(listed.sparing(dropped, dropped[k])) < target
      } by {
        listed.frees_more(
          store.listed,
          listed.sparing(dropped, dropped[k]),
          listed.sparing(before, before[k + 1]),
        )
      }
    }
  }

  verifying.measure(store, dropped)
}

// Returns the bytes that no release reaches, and for each release, those that only it does.
pub fn garbage_and_alone(store: Store) -> (Int, List<Int>) {
  claim never panics
  claim terminates

  garbage = marking.collect(store, []).freed.bytes
  var alone = List<Int>()
  for release in 0..store.releases.size {
    proof listed.frees_more(store.listed, [], [release])
    alone.push(marking.collect(store, [release]).freed.bytes - garbage)
  }

  (garbage, alone)
}

// Returns what these releases add to the `earlier` ones, less what each of them would add alone.
pub fn only_together(store: Store, earlier: [Size], releases: [Size]) -> Int {
  before = marking.collect(store, earlier).freed.bytes
  var bytes = marking.collect(store, earlier + releases).freed.bytes - before
  for release in releases {
    bytes -= marking.collect(store, earlier + [release]).freed.bytes - before
  }

  bytes
}
