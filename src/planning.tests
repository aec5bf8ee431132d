import ./model { World }
import ./parsing
import ./plain_labels
import ./plain_search

// The search has to find the plan itself, or the fallback would hide its bugs.
fn expect_right_answer(world: World, target: Int) {
  store = parsing.parse(world.listing()).to_store(tile_bits: 3)
  expect_right(world, target, answer(store, target, cores: 3), flaw: none)
}

fn expect_right(world: World, target: Int, found: Answer, flaw: Flaw?) {
  most = world.bytes_freed(world.unprotected())
  match found {
    :impossible(freed) => expect target > most and freed.bytes == most
    :plan(plan, parts, origin) => {
      expect flaw == if origin is :slow_way(found_flaw) { found_flaw } else { none }
      dropped = plan.drops.map(drop => drop.release)
      expect dropped.all(release => world.unprotected().has(release))
      expect plan.freed.bytes == world.bytes_freed(dropped) and plan.freed.bytes >= target
      expect world.cost(dropped) <= world.cost(world.cheapest_first(target))
      expect parts.garbage == world.bytes_freed([])
      for drop in plan.drops {
        if_spared = world.bytes_freed(dropped.filter(release => release != drop.release))
        expect if_spared < target and if_spared == plan.freed.bytes - drop.at_stake
        expect parts.alone[drop.release] == world.bytes_freed([drop.release]) - parts.garbage
      }
    }
  }
}

test "every answer keeps the rules, by the model's collector" (seed: u64) {
  world = model.random_world(seed, root_count: Int(seed % 11))
  most = world.bytes_freed(world.unprotected())
  garbage = world.bytes_freed([])
  for quarter in 0..=4 {
    expect_right_answer(world, garbage + (most - garbage) * quarter / 4)
  }

  for target in [0, garbage + 1, most + 1] { expect_right_answer(world, target) }
}

test "the slow answer keeps the rules too" (seed: u64, share: u8, flaw: Flaw) {
  world = model.random_world(seed, root_count: Int(seed % 11))
  store = parsing.parse(world.listing()).to_store(tile_bits: 3)
  most = world.bytes_freed(world.unprotected())
  for target in [0, most * share / 255, most] {
    expect_right(world, target, slow_answer(store, target, flaw), flaw)
  }
}

test "the search fails, and doesn't panic, if its groups hold too little" {
  store = parsing.parse("release a 1 x\nobject x 1").to_store()
  expect search_for_plan(store, 2, cores: 1) fails :no_plan
}

test "the rules hold with more than a word of releases" {
  world = model.random_world(each(1, 2), root_count: 150)
  garbage = world.bytes_freed([])
  expect_right_answer(world, garbage + (world.bytes_freed(world.unprotected()) - garbage) * 2 / 3)
}

test "sizes and costs may be as large as a listing allows" {
  half = Int.max_value() / 2
  world = World {
    objects: [half, half, 1].map(size => model.Object { size, references: [] }),
    roots: [
      model.Root { cost: half, references: [0, 1] },
      model.Root { cost: half + 1, references: [1, 2] },
    ],
  }

  expect_right_answer(world, each(0, 1, half, half + 1, Int.max_value()))
}

fn World.planned_cost(self, target: Int) -> Int {
  :plan(plan, _, :searched(_)) =
    answer(parsing.parse(@listing()).to_store(), target) else panic("there's no plan")
  @cost(plan.drops.map(drop => drop.release))
}

test "thousands of shared objects don't hide two cheap releases that are enough together" {
  var world = World {
    objects: [],
    roots: List.filled(100, model.Root { cost: 100, references: [] }),
  }

  for a in 0..100 {
    for b in 0..a {
      for root in [a, b] { world.roots[root].references.push(world.objects.size) }
      world.objects.push(model.Object { size: 1_000_000, references: [] })
    }
  }

  for (cost, size) in [(1000, 1_000_000_000), (1, 600), (1, 600)] {
    world.roots.push(model.Root { cost, references: [world.objects.size] })
    world.objects.push(model.Object { size, references: [] })
  }

  expect world.planned_cost(1000) == 2
}

test "plans are usually the cheapest there is, and never far from it" {
  var cheapest_count = 0
  for seed in 0..200 {
    world = model.random_world(u64(seed), root_count: 8)
    garbage = world.bytes_freed([])
    target =
      garbage + ((world.bytes_freed(world.unprotected()) - garbage) * (1 + seed % 4)).ceil_div(5)
    enough = world.choices().filter(dropped => world.bytes_freed(dropped) >= target)
    cheapest = enough.map(dropped => world.cost(dropped)).min() else panic("the target can be met")
    cost = world.planned_cost(target)
    expect cost <= 2 * cheapest
    if cost == cheapest { cheapest_count += 1 }
  }

  expect cheapest_count >= 190
}

test "chooses the plan that the plain labeling and search do" (
  seed: u64,
  share: u8,
  is_tangled: Bool,
) {
  world = if is_tangled {
    model.tangled_world(seed)
  } else {
    model.random_world(seed, root_count: Int(seed % 80))
  }

  given = parsing.parse(world.listing())
  sharing = plain_labels.find_sharing(given)
  needed = sharing.groups.sum(group => group.bytes) * share / 255
  costs = world.roots.map(root => root.cost else 0)
  var expected = plain_search.choose(sharing.groups, costs, BitSet.of(world.unprotected()), needed)
  cheapest_first = world.cheapest_first(sharing.garbage + needed)
  if world.cost(cheapest_first) < world.cost(expected.list()) {
    expected = plain_search.trim(sharing.groups, costs, BitSet.of(cheapest_first), needed)
  }

  :plan(plan, _, :searched(_)) = answer(
    given.to_store(tile_bits: 4),
    sharing.garbage + needed,
    cores: 2,
  ) else panic("there's no plan")
  expect plan.drops.map(drop => drop.release) == expected.list()
}
