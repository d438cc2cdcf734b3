import ./helpers { cell }

test "a handler waits to leave, and then runs square by square" {
  var handler = standing_at(cell("a1"))
  handler.run_to(ground.all_grass(), cell("c1"), 1s)
  expect handler.arrives_at() == 1800ms
  expect handler.cell_at(1399ms) == cell("a1")
  expect handler.cell_at(1400ms) == cell("b1")
  expect handler.cell_at(1h) == cell("c1")
}

test "a handler who is behind still goes by every spot" {
  var handler = standing_at(cell("a1"))
  handler.run_to(ground.all_grass(), cell("c1"), 0s)
  handler.run_to(ground.all_grass(), cell("a1"), 100ms)
  expect handler.cell_at(800ms) == cell("c1")
  expect handler.arrives_at() == 1600ms
}
