// Gives releases other costs than the listing's, as `--cost PATTERN=COST` asks.
import ./store { Amount, Release, Store }

pub type Pattern = List<u8> where it.size > 0

// `cost` is none if it's above 2^63 - 1. That's no fault until a release ends up with it.
pub data Change { pattern: Pattern, cost: Amount? }

pub fn parse(value: [u8]) -> Change? {
  (pattern, some(digits)) = value.cut_last('=') else return none
  if pattern.is_empty() or digits.is_empty() or not digits.all(byte => byte.is_digit()) {
    return none
  }

  Change { pattern, cost: digits.parse_digits(10) }
}

fn Change.matches(self, name: [u8]) -> Bool {
  if @pattern.strip_suffix("*") is some(start) { name.starts_with(start) } else { name == @pattern }
}

pub type Refusal = unmatched(Pattern) | too_costly

fn first_unmatched(changes: [Change], releases: [Release]) -> read Change? {
  changes.first_where(change => not releases.any(release => change.matches(release.name)))
}

// The last change that matches a release wins. A protected release stays protected.
pub fn apply(take store: Store, changes: [Change]) -> Store {
  if first_unmatched(changes, store.releases) is some(change) {
    fail Refusal.unmatched(change.pattern)
  }

  var total = 0
  for i in 0..store.releases.size {
    release = store.releases[i]
    var cost = release.cost else continue
    if changes.last_where(change => change.matches(release.name)) is some(winner) {
      cost = winner.cost else fail Refusal.too_costly
    }

    total = total.checked_add(cost) else fail Refusal.too_costly
    store.set_cost(i, cost)
  }

  store
}
