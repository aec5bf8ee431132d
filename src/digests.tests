import random

const padding: [u8] = [u8('\n'); max_width]

fn index_of(names: [Text], block_size: Size) -> Index? {
  width = Width(names[0].size)
  var faults = [u8(0); max_width]
  decoded = names.map(name => decode(concat([name, padding]), stencil(width), edit faults))
  expect not has_faults(faults)
  Index(width, decoded.chunks(block_size).list().map(part => Block(part)))
}

fn Index.look_up(self, names: [List<u8>]) -> List<u32>? {
  var text = List<u8>(), starts = List<u32>(), found = List.filled(names.size, u32(0))
  for name in names {
    starts.push(u32(text.size))
    text.extend(name)
    text.push(' ')
  }

  text.extend(padding)
  if @find_all(text, starts, edit found) { found } else { none }
}

// Some sets of names are as even as hashes, and in others all but a few digits are the same.
fn random_names(edit rng: random.Rng, count: Size) -> List<Text> {
  width = [32, 33, 40, 63, 64][rng.below(5)]
  from = [0, 0, 3, 14, width - 3][rng.below(5)]
  filler = Char(hex[rng.below(16)])
  var names = Set<Text>()
  for _ in 0..count {
    digits = List.filled_by(width - from, _ => hex[rng.below(16)])
    names.add(
      "{filler}".repeat(if rng.below(20) == 0 { 0 } else { from }).pad_start(from, '7')
        + digits.utf8_lossy()
    )
  }

  names.keys()
}

test "finds every name, and no other, whether or not they're in order" (
  seed: u64,
  is_sorted: Bool,
) {
  var rng = random.new(seed)
  var names = random_names(edit rng, 10 + rng.below(300))
  unlisted = names.split_off(names.size - 3)
  if is_sorted { names.sort() }
  index = index_of(names, 1 + rng.below(200)) else panic("no name is repeated")
  expect index.numbers.is_empty() == names.is_sorted()

  wanted = List.filled_by(rng.below(400), _ => u32(rng.below(names.size)))
  expect index.look_up(wanted.map(i => copy names[i].bytes)) == wanted
  for name in unlisted {
    expect index.look_up([copy names[0].bytes, copy name.bytes]) is none
  }
}

test "a repeated name is noticed" (seed: u64, is_sorted: Bool) {
  var rng = random.new(seed)
  var names = random_names(edit rng, 1 + rng.below(30))
  names.push(names[rng.below(names.size)])
  if is_sorted { names.sort() }
  expect index_of(names, 1 + rng.below(10)) is none
}

test "a name that differs in any one byte isn't found" {
  name = "0123456789abcdef".repeat(4)[..each(33, 64)]
  index = index_of([name], 1) else panic("no name is repeated")
  for at in 0..name.size {
    for byte in 0..256 {
      var other = copy name.bytes
      other[at] = u8(byte)
      expect (index.look_up([other]) is none) == (byte != name[at])
    }
  }
}
