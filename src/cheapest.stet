// Dropping the cheapest releases first, until they meet the target. No plan may cost more than that.
import ./store { Store }
import ./verifying { may_drop }

pub spec fn cost_of(store: Store, release: Int) -> Int { store.releases.get(release)?.cost else 0 }

pub spec fn total_cost(store: Store, releases: [Int]) -> Int {
  releases.sum(release => cost_of(store, release))
}

// Whether these are just the unprotected releases, by rising cost, with ties in the listing's order.
spec fn is_cheapest_first(store: Store, line: [Int]) -> Bool {
  may_drop(store, line)
    and (every i, release in store.releases { release.cost is none or line.has(i) })
    and every j in 0..line.size {
      every i in 0..j {
        (earlier, later) = (cost_of(store, line[i]), cost_of(store, line[j]))
        earlier < later or (earlier == later and line[i] < line[j])
      }
    }
}

// Whether these releases cost no more than any start of that line that meets the target.
pub spec fn is_no_dearer(store: Store, target: Int, dropped: [Int]) -> Bool {
  any line: List<Size> {
    is_cheapest_first(store, line) and every count in 0..=line.size {
      if store.listed.bytes_freed(line[..count]) >= target {
        total_cost(store, dropped) <= total_cost(store, line[..count])
      }
    }
  }
}
