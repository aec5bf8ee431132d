// Small random stores, and a slow and obvious collector to compare the program with. The collector
// is written from SPEC.md, and calls none of the program's code.
import random

pub data Object { size: Int, references: List<Size> }
pub data Root { cost: Int?, references: List<Size> }
pub data World { objects: List<Object>, roots: List<Root> }

// The objects may have cycles, repeated references, no bytes or nothing that reaches them, and the
// releases may be free, protected or empty.
pub fn random_world(seed: u64, root_count: Size) -> World {
  var rng = random.new(seed)
  count = 1 + rng.below(4 * root_count + 4)
  largest = [2, 20, 1000][rng.below(3)]
  objects = List.filled_by(count, _ => Object {
    size: rng.below(largest),
    references: List.filled_by([0, 0, 0, 1, 1, 2][rng.below(6)], _ => Size(rng.below(count))),
  })

  roots = List.filled_by(root_count, _ => Root {
    cost: if rng.below(8) == 0 { none } else { rng.below(10) },
    references: List.filled_by(rng.below(6), _ => Size(rng.below(count))),
  })

  World { objects, roots }
}

// Most objects here refer to several others, in any order of the listing, and few close a cycle.
pub fn tangled_world(seed: u64) -> World {
  var rng = random.new(seed)
  count = 2 + rng.below(80)
  var by_depth = List.filled_by(count, i => Size(i))
  rng.shuffle(edit by_depth)
  var objects = List.filled(count, Object { size: 0, references: [] })
  for depth, object in by_depth {
    objects[object].size = rng.below(4)
    for _ in 0..rng.below(4) {
      from = if rng.below(30) == 0 { 0 } else { depth + 1 }
      if from < count {
        objects[object].references.push(by_depth[from + rng.below(count - from)])
      }
    }
  }

  roots = List.filled_by(rng.below(40), _ => Root {
    cost: if rng.below(30) == 0 { none } else { rng.below(3) },
    references: List.filled_by(rng.below(3), _ => Size(rng.below(count))),
  })

  World { objects, roots }
}

pub fn World.listing(self) -> Text {
  var text = ""
  for i, root in @roots {
    cost = if root.cost is some(n) { "{n}" } else { "protected" }
    text.add("release r{i} {cost}{root.references.map(to => " o{to}").join("")}\n")
  }

  for i, object in @objects {
    text.add("object o{i} {object.size}{object.references.map(to => " o{to}").join("")}\n")
  }

  text
}

// The objects that are left when only these releases are.
pub fn World.reached_by(self, roots: [Size]) -> Set<Size> {
  var reached = Set<Size>(), to_visit = roots.flat_map(root => @roots[root].references)
  while to_visit.pop() is some(object) {
    if reached.add(object) { to_visit.extend(@objects[object].references) }
  }

  reached
}

pub fn World.roots_where(self, test: fn(Size) -> Bool) -> List<Size> {
  List.filled_by(@roots.size, root => Size(root)).filter(root => test(root))
}

pub fn World.unprotected(self) -> List<Size> { @roots_where(root => @roots[root].cost is not none) }

pub fn World.left_after(self, dropped: [Size]) -> Set<Size> {
  @reached_by(@roots_where(root => not dropped.has(root)))
}

pub fn World.bytes_freed(self, dropped: [Size]) -> Int {
  left = @left_after(dropped)
  @objects.sum(object => object.size) - left.keys().sum(object => @objects[object].size)
}

pub fn World.cost(self, dropped: [Size]) -> Int {
  dropped.sum(root => @roots[root].cost else panic("a protected release was dropped"))
}

// The unprotected releases by rising cost, with ties in the listing's order, until they meet the
// target.
pub fn World.cheapest_first(self, target: Int) -> List<Size> {
  line = @unprotected().sorted_by(root => (@roots[root].cost else 0, root))
  var count: Size = 0
  while @bytes_freed(line[..count]) < target { count += 1 }
  line[..count]
}

// Every choice of releases to drop.
pub fn World.choices(self) -> List<List<Size>> {
  var choices: List<List<Size>> = [[]]
  for root in @unprotected() { choices.append(choices.map(choice => choice + [root])) }
  choices
}
