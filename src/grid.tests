import ./helpers { cell }

test "a cell reads back as it's written" (any_cell: Cell) {
  expect parse_cell("{any_cell}") == any_cell
}

test "a word that names no cell is refused" {
  word = each("", "a", "a0", "a12", "v1", "1a", "a-1", "a+1", "é1", "aé", "a99999999999999999999")
  expect parse_cell(word) is none
}

test "a direction is the closest of the eight" {
  expect cell("f6").direction_to(cell("f6")) is none
  expect cell("f6").direction_to(cell("f1")) == :north
  expect cell("f6").direction_to(cell("k4")) == :east
  expect cell("f6").direction_to(cell("k3")) == :north_east
  expect cell("f6").direction_to(cell("b9")) == :south_west
}

test "a turn is measured the short way round" {
  expect Direction.east.turn_to(:east) == 0
  expect Direction.east.turn_to(:south) == 2
  expect Direction.north.turn_to(:north_west) == -1
  expect Direction.west.turn_to(:east) == 4
}
