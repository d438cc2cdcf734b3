// Where a handler is at each moment of a run.
import ./grid { Cell }
import ./ground { Ground }

// The time to run a tenth of a square. A handler can only keep up with a collie that trots.
pub const pace = 40ms

data Footprint { cell: Cell, at: Duration }

// The trail may go on past the present, since the handler is still running along it.
pub type Handler { earlier: List<Footprint> = [], last: Footprint }

pub fn standing_at(cell: Cell) -> Handler { Handler { last: Footprint { cell, at: 0s } } }

// When the handler reaches the last spot that they were sent to.
pub fn Handler.arrives_at(self) -> Duration { @last.at }

pub fn Handler.cell_at(self, time: Duration) -> Cell {
  if @last.at <= time { return @last.cell }
  @earlier.last_where(footprint => footprint.at <= time)?.cell else panic("a trail begins at 0s")
}

pub spec fn Handler.destination(self) -> Cell { @last.cell }

// When a handler gets to the end of a route, if they reach its start at one time and may leave it
// at another. A straight step takes 0.4 s, and a diagonal one 0.56 s.
pub spec fn arrival(route: [Cell], in_place_at: Duration, leaving_at: Duration) -> Duration {
  if route.size <= 1 { return in_place_at }
  (from, to) = (route[route.size - 2], route[route.size - 1])
  step = if from.x == to.x or from.y == to.y { 400ms } else { 560ms }
  max(arrival(route[..route.size - 1], in_place_at, leaving_at), leaving_at) + step
}

// A handler who is behind doesn't skip a spot, and so only leaves once they've reached it.
pub fn Handler.run_to(edit self, grass: Ground, spot: Cell, leaving_at: Duration) {
  claim @destination() == spot
  claim grass.route(old @destination(), spot) is some(cells)
    and @arrives_at() == arrival(cells, old @arrives_at(), leaving_at)

  route = grass.route(@last.cell, spot) else panic("a plan's path can be run")
  var at = max(leaving_at, @last.at)
  for i, cell in route[1..] {
    invariant @last.cell == route[i] and at == max(leaving_at, @last.at)
    invariant @last.at == arrival(route[..i + 1], old @last.at, leaving_at)

    at += pace * ground.step_length(@last.cell, cell)
    @earlier.push(replace(edit @last, Footprint { cell, at }))
  }
}
