// Gives releases other costs than the listing's, as `--cost PATTERN=COST` asks.
import ./store { Amount }

pub type Pattern = List<u8> where it.size > 0

// `cost` is none if it's above 2^63 - 1. That's no fault until a release ends up with it.
pub data Change { pattern: Pattern, cost: Amount? }

pub fn parse(value: [u8]) -> Change? {
  (pattern, some(digits)) = value.cut_last('=') else return none
  if pattern.is_empty() or digits.is_empty() or not digits.all(byte => byte.is_digit()) {
    return none
  }

  Change { pattern, cost: digits.parse_digits(10) }
}

fn Change.matches(self, name: [u8]) -> Bool {
  if @pattern.strip_suffix("*") is some(start) { name.starts_with(start) } else { name == @pattern }
}
