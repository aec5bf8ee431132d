import ./model { World }
import ./parsing
import ./plain_steps

fn plain(step: Step) -> plain_steps.Step {
  plain_steps.Step {
    releases: step.releases,
    cost: step.value.cost,
    frees: step.value.bytes,
    only_together: step.only_together,
    in_all: step.in_all,
  }
}

// Checks the steps with the labels, and without them, as after the slow way to a plan.
fn expect_right_steps(world: World, target: Int) {
  store = parsing.parse(world.listing()).to_store(tile_bits: 3)
  answer = planning.answer(store, target, cores: 3)
  :plan(plan, parts, :searched(_)) = answer else panic("there's no plan")
  dropped = plan.drops.map(drop => drop.release)
  expect divide(store, answer).map(step => plain(step))
    == plain_steps.cut(world, dropped, plain_steps.line_up(world, dropped))

  slow: Answer = :plan(plan, parts, :slow_way(:no_plan))
  as_listed = dropped.filter(release => world.cost([release]) > 0)
  expect divide(store, slow).map(step => plain(step)) == plain_steps.cut(world, dropped, as_listed)
}

test "makes the steps that the plain rules do" (seed: u64, share: u8) {
  world = each(model.tangled_world(seed), model.random_world(seed, root_count: Int(seed % 25)))
  most = world.bytes_freed(world.unprotected())
  for target in [most * share / 255, most] { expect_right_steps(world, target) }
}

test "makes those steps with more than a word of releases" {
  world = model.random_world(1, root_count: 100)
  expect_right_steps(world, world.bytes_freed(world.unprotected()))
}

test "sizes and costs may be as large as a listing allows" {
  third = Int.max_value() / 3
  world = World {
    objects: [third, third, third + 1].map(size => model.Object { size, references: [] }),
    roots: [
      model.Root { cost: third, references: [0, 1] },
      model.Root { cost: third + 1, references: [1] },
      model.Root { cost: third, references: [2] },
    ],
  }

  expect_right_steps(world, each(0, 1, 2 * third, Int.max_value()))
}

test "an impossible target has no steps" {
  store = parsing.parse("release a 1 x\nobject x 1").to_store()
  expect divide(store, planning.answer(store, 2)).is_empty()
}
