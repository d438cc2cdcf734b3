// Where a handler is at each moment of a run.
import ./grid { Cell }
import ./ground { Ground }

// The time to run a tenth of a square. A handler can only keep up with a collie that trots.
pub const pace = 40ms

data Footprint { cell: Cell, at: Duration }

// The trail may go on past the present, since the handler is still running along it.
pub type Handler { earlier: List<Footprint> = [], last: Footprint }

pub fn standing_at(cell: Cell) -> Handler { Handler { last: Footprint { cell, at: 0s } } }

// When the handler reaches the last spot that they were sent to.
pub fn Handler.arrives_at(self) -> Duration { @last.at }

pub fn Handler.cell_at(self, time: Duration) -> Cell {
  if @last.at <= time { return @last.cell }
  @earlier.last_where(footprint => footprint.at <= time)?.cell else panic("a trail begins at 0s")
}

// A handler who is behind doesn't skip a spot, and so only leaves once they've reached it.
pub fn Handler.run_to(edit self, grass: Ground, spot: Cell, leaving_at: Duration) {
  route = grass.route(@last.cell, spot) else panic("a plan's path can be run")
  var at = max(leaving_at, @last.at)
  for cell in route[1..] {
    at += pace * ground.step_length(@last.cell, cell)
    @earlier.push(replace(edit @last, Footprint { cell, at }))
  }
}
