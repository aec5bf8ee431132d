// What the claims mean by a release's cost. Nothing here runs. `Store.cost` is what does, and the
// two are kept apart so that one slip can't change both.
import ../store { Store }

pub spec fn cost_of(store: Store, release: Int) -> Int { store.releases.get(release)?.cost else 0 }
