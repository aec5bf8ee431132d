// The rules for steps, as NOTES.md words them, with a whole collection for every figure. It calls
// none of the program's code.
import ./model { World }

pub data Step { releases: List<Size>, cost: Int, frees: Int, only_together: Int, in_all: Int }

fn added(world: World, earlier: [Size], releases: [Size]) -> Int {
  world.bytes_freed(earlier + releases) - world.bytes_freed(earlier)
}

// Each is some bytes and their cost.
fn is_at_most(a: (Int, Int), b: (Int, Int)) -> Bool { i128(a.0) * b.1 <= i128(b.0) * a.1 }

// Returns the plan's releases that cost something, in order.
pub fn line_up(world: World, plan: [Size]) -> List<Size> {
  var line = List<Size>()
  loop {
    dropped = plan.filter(release => not line.has(release))
    open = dropped.filter(release => world.cost([release]) > 0)
    losses = open.map(spared => {
      (added(world, dropped.filter(other => other != spared), [spared]), world.cost([spared]))
    })

    fewest = losses.find_last_where(loss => losses.all(other => is_at_most(loss, other)))
    line.insert(0, open[fewest else return line])
  }
}

fn step(world: World, earlier: [Size], releases: [Size]) -> Step {
  frees = added(world, earlier, releases)
  Step {
    releases: releases.sorted(),
    cost: world.cost(releases),
    frees,
    only_together: frees - releases.sum(release => added(world, earlier, [release])),
    in_all: world.bytes_freed(earlier + releases),
  }
}

pub fn cut(world: World, plan: [Size], line: [Size]) -> List<Step> {
  var done = plan.filter(release => world.cost([release]) == 0), rest = copy line
  var steps: List<Step> = if done.is_empty() { [] } else { [step(world, [], done)] }
  loop {
    runs = List.filled_by(rest.size, last => {
      (added(world, done, rest[..last + 1]), world.cost(rest[..last + 1]))
    })

    last = runs.find_where(run => runs.all(other => is_at_most(other, run))) else return steps
    steps.push(step(world, done, rest[..last + 1]))
    done.extend(rest[..last + 1])
    rest.remove_range(0, last + 1)
  }
}
