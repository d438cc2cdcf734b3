// Which squares are open grass, and the shortest ways across them.
import ./grid { Cell, Direction }

// Lengths are in tenths of a square, so that a diagonal step is a whole number too.
pub const tenths_per_square = 10
const tenths_per_diagonal = 14

pub type Ground { is_open: [Bool; grid.cell_count] = [true; grid.cell_count] }

pub fn all_grass() -> Ground { Ground {} }

pub fn Ground.is_grass(self, cell: Cell) -> Bool { @is_open[cell.index()] }

pub fn Ground.cover(edit self, cell: Cell) { @is_open[cell.index()] = false }

pub fn Ground.covering(self, cell: Cell) -> Ground {
  claim every other: Cell {
    result.is_grass(other) == (other != cell and @is_grass(other))
  }

  var covered = copy self
  covered.cover(cell)
  covered
}

// A route goes from square to touching square, and never cuts the corner of anything. Only its
// two ends may be off the grass, since those may be obstacles.
pub spec fn Ground.is_route(self, from: Cell, to: Cell, cells: [Cell]) -> Bool {
  cells.size >= 1
    and cells[0] == from
    and cells[cells.size - 1] == to
    and (every i in 1..cells.size - 1 { @is_grass(cells[i]) })
    and (every i in 1..cells.size { @is_step(cells[i - 1], cells[i]) })
}

spec fn Ground.is_step(self, a: Cell, b: Cell) -> Bool {
  -1 <= a.x - b.x <= 1
    and -1 <= a.y - b.y <= 1
    and (a.x == b.x
      or a.y == b.y
      or (@is_grass(Cell { x: a.x, y: b.y }) and @is_grass(Cell { x: b.x, y: a.y })))
}

pub spec fn Ground.has_route(self, from: Cell, to: Cell) -> Bool {
  any cells: List<Cell> { @is_route(from, to, cells) }
}

spec fn leads(direction: Direction, from: Cell, to: Cell) -> Bool {
  to.x == from.x + direction.dx and to.y == from.y + direction.dy
}

// The square that one step leads to, unless the step would leave the field or cut a corner.
fn Ground.step(self, from: Cell, direction: Direction) -> Cell? {
  claim if result is some(next) { @is_step(from, next) }
  claim every to: Cell {
    if @is_step(from, to) and leads(direction, from, to) { result == to }
  }

  to = try from.neighbor(direction)
  if from.x == to.x or from.y == to.y { return to }
  is_clear = @is_grass(Cell { x: from.x, y: to.y }) and @is_grass(Cell { x: to.x, y: from.y })
  if is_clear { to } else { none }
}

pub fn step_length(from: Cell, to: Cell) -> Int {
  if from.x == to.x or from.y == to.y { tenths_per_square } else { tenths_per_diagonal }
}

// The length of the shortest route from one square to each of the others.
pub type Distances { lengths: List<Int?> }

// Returns none if there's no route.
pub fn Distances.to(self, cell: Cell) -> Int? { @lengths[cell.index()] }

spec fn is_reached(lengths: [Int?], cell: Cell) -> Bool {
  cell.index() < lengths.size and lengths[cell.index()] is not none
}

spec fn Ground.has_spread_from(self, lengths: [Int?], cell: Cell) -> Bool {
  every next: Cell {
    if @is_step(cell, next) { is_reached(lengths, next) }
  }
}

// The search has gone one step on from the origin, and from all the grass that it reached.
spec fn Ground.is_flooded(self, lengths: [Int?], origin: Cell) -> Bool {
  lengths.size == grid.cell_count and is_reached(lengths, origin) and every cell: Cell {
    if is_reached(lengths, cell) and (cell == origin or @is_grass(cell)) {
      @has_spread_from(lengths, cell)
    }
  }
}

pub fn Ground.distances_from(self, origin: Cell) -> Distances {
  claim @is_flooded(result.lengths, origin)

  var lengths: List<Int?> = List.filled(grid.cell_count, none)
  var pending = Deque<(Cell, Int)>()
  lengths[origin.index()] = 0
  pending.push_back((origin, 0))
  while pending.pop_front() is some((cell, length)) {
    invariant lengths.size == grid.cell_count and is_reached(lengths, origin)
    invariant every item in pending.items() { is_reached(lengths, item.0) }
    invariant every other: Cell {
      if is_reached(lengths, other) and (other == origin or @is_grass(other)) {
        @has_spread_from(lengths, other) or any item in pending.items() { item.0 == other }
      }
    }

    for direction in Direction.all {
      invariant lengths.size == grid.cell_count
        and is_reached(lengths, origin)
        and is_reached(lengths, cell)
      invariant every item in pending.items() { is_reached(lengths, item.0) }
      invariant every other: Cell {
        if other != cell and is_reached(lengths, other) and (other == origin or @is_grass(other)) {
          @has_spread_from(lengths, other) or any item in pending.items() { item.0 == other }
        }
      }

      next = @step(cell, direction) else continue
      next_length = length + step_length(cell, next)
      if lengths[next.index()] is some(known) and known <= next_length { continue }
      lengths[next.index()] = next_length
      if @is_grass(next) { pending.push_back((next, next_length)) }
    }
  }

  Distances { lengths }
}

// A shortest route, with both of its ends.
pub fn Ground.route(self, from: Cell, to: Cell) -> List<Cell>? {
  claim if result is some(found) { @is_route(from, to, found) } else { not @has_route(from, to) }

  remaining = @distances_from(to)
  prove every cells: List<Cell> {
    if @is_route(from, to, cells) { is_reached(remaining.lengths, from) }
  } by {
    flood_follows_route(self, remaining.lengths, from, to, cells, 0)
  }

  if remaining.to(from) is none { return none }

  var cells: List<Cell> = [from], at = from
  while at != to {
    invariant @is_route(from, at, cells)
    invariant cells.size == 1 or at == to or @is_grass(at)

    at = @step_toward(at, to, remaining)
    cells.push(at)
  }

  cells
}

// A search from the end of a route reaches each of its squares, and so doesn't miss its start.
proof fn flood_follows_route(
  grass: Ground,
  lengths: [Int?],
  from: Cell,
  to: Cell,
  cells: [Cell],
  i: Int,
) {
  require grass.is_flooded(lengths, to), grass.is_route(from, to, cells), 0 <= i < cells.size
  decreases cells.size - i
  claim is_reached(lengths, cells[i])

  if i + 1 < cells.size { flood_follows_route(grass, lengths, from, to, cells, i + 1) }
}

// Of the steps along a shortest route, this takes the one that heads most directly for the goal.
fn Ground.step_toward(self, from: Cell, goal: Cell, remaining: Distances) -> Cell {
  claim @is_step(from, result) and (result == goal or @is_grass(result))

  var best: Cell? = none
  for direction in Direction.all {
    next = @step(from, direction) else continue
    if next != goal and not @is_grass(next) { continue }
    rest = remaining.to(next) else continue
    if remaining.to(from) != rest + step_length(from, next) { continue }
    if best is some(other) and squared_gap(other, goal) <= squared_gap(next, goal) { continue }
    best = next
  }

  best else panic("a square that has a distance was reached from a neighbor")
}

fn squared_gap(a: Cell, b: Cell) -> Int { (a.x - b.x).pow(2) + (a.y - b.y).pow(2) }

pub fn Ground.connects(self, from: Cell, to: Cell) -> Bool {
  claim result == @has_route(from, to)

  @route(from, to) is not none
}
