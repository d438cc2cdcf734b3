import random
import ./helpers { cell, cells, has_path }

fn covering(covered: [Cell]) -> Ground {
  var ground = all_grass()
  for each in covered { ground.cover(each) }
  ground
}

test "a route goes round what's in the way, without cutting its corners" {
  expect all_grass().route(cell("a1"), cell("d2")) == cells("a1 b2 c2 d2")
  expect covering(cells("b1")).route(cell("a1"), cell("c1")) == cells("a1 a2 b2 c2 c1")
  expect all_grass().route(cell("a1"), cell("a1")) == cells("a1")
  expect all_grass().distances_from(cell("a1")).to(cell("d2")) == 34
}

test "a route can end on an obstacle, but can't squeeze between two" {
  expect covering(cells("a1 c1")).connects(cell("a1"), cell("c1"))
  expect not covering(cells("b1 a2")).connects(cell("a1"), cell("c3"))
}

// With about two squares in five covered, a path is about as likely as not.
test "a route is found exactly when there's a path" (seed: u32, from: Cell, to: Cell) {
  var rng = random.new(seed)
  covered = List.filled_by(100, _ => Cell { x: rng.below(21), y: rng.below(11) })
  expect covering(covered).connects(from, to) == has_path(covered, from, to)
}
