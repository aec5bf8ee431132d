// Gives releases other costs than the listing's, as `--cost PATTERN=COST` asks.
import ./store { Amount, Release, Store }

pub type Pattern = List<u8> where it.size > 0

// `cost` is none if it's above 2^63 - 1. That's no fault until a release ends up with it.
pub data Change { pattern: Pattern, cost: Amount? }

pub fn parse(value: [u8]) -> Change? {
  (pattern, some(digits)) = value.cut_last('=') else return none
  if pattern.is_empty() or digits.is_empty() or not digits.all(byte => byte.is_digit()) {
    return none
  }

  Change { pattern, cost: digits.parse_digits(10) }
}

spec fn is_match(pattern: [u8], name: [u8]) -> Bool {
  pattern == name or any size in 0..=name.size { pattern == name[..size] + "*" }
}

fn Change.matches(self, name: [u8]) -> Bool {
  claim result == is_match(@pattern, name)

  if @pattern.strip_suffix("*") is some(start) { name.starts_with(start) } else { name == @pattern }
}

pub type Refusal = unmatched(Pattern) | too_costly

spec fn is_unmatched(pattern: [u8], releases: [Release]) -> Bool {
  every release in releases { not is_match(pattern, release.name) }
}

// What a release adds to the total once the changes have been made, one after another.
spec fn cost_after(changes: [Change], release: Release) -> Int {
  claim result >= 0

  listed = release.cost else return 0
  last = changes.last() else return listed
  if is_match(last.pattern, release.name) { return last.cost else Int.max_value() + 1 }
  cost_after(changes[..changes.size - 1], release)
}

spec fn total_after(changes: [Change], releases: [Release]) -> Int {
  releases.sum(release => cost_after(changes, release))
}

spec fn is_changed(before: Release, changes: [Change], after: Release) -> Bool {
  after.name == before.name
    and after.is_protected() == before.is_protected()
    and (after.cost else 0) == cost_after(changes, before)
}

fn first_unmatched(changes: [Change], releases: [Release]) -> read Change? {
  claim (result is none) == every change in changes { not is_unmatched(change.pattern, releases) }

  changes.first_where(change => not releases.any(release => change.matches(release.name)))
}

pub fn Change.matches_only_protected(self, releases: [Release]) -> Bool {
  matched = releases.filter(release => @matches(release.name))
  not matched.is_empty() and matched.all(release => release.is_protected())
}

// The last change that matches the release wins. Returns none if its cost doesn't fit.
fn new_cost(changes: [Change], release: Release) -> Amount? {
  require not release.is_protected()
  claim (result else Int.max_value() + 1) == cost_after(changes, release)

  for change in reverse changes {
    if change.matches(release.name) { return change.cost }
  }

  release.cost
}

// A protected release stays protected, even if a pattern matches it.
pub fn apply(take store: Store, changes: [Change]) -> Store {
  spec given = (old store).releases
  claim never panics
  claim terminates
  claim fails
    == ((any change in changes { is_unmatched(change.pattern, given) })
      or total_after(changes, given) > Int.max_value())

  // Nothing changes but the costs.
  claim if succeeds {
    result.listed == (old store).listed
      and result.releases.size == given.size
      and every i, release in given { is_changed(release, changes, result.releases[i]) }
  }

  if first_unmatched(changes, store.releases) is some(change) {
    fail Refusal.unmatched(change.pattern)
  }

  var total = 0
  for i in 0..store.releases.size {
    invariant total == total_after(changes, given[..i])

    if store.releases[i].is_protected() { continue }
    cost = new_cost(changes, store.releases[i]) else fail Refusal.too_costly
    total = total.checked_add(cost) else fail Refusal.too_costly
    store.set_cost(i, cost)
  }

  store
}
