// How a collie picks its next obstacle. Everything is in whole numbers, so there's nothing to round
// differently on another machine.
import ./course { Kind }
import ./field { Field, Obstacle }
import ./grid { Cell, Direction, Turn }
import ./ground

// `look` is the time from clearing one obstacle to committing to the next. `pace` is the time to
// run a tenth of a square, and `momentum` is how strongly the collie favors what's straight ahead.
pub table Speed | words: Str    | look: Duration | pace: Duration | momentum: Int {
  trot          | "at a trot"   | 800ms          | 40ms           | 10
  run           | "at a run"    | 500ms          | 30ms           | 16
  sprint        | "at a sprint" | 300ms          | 20ms           | 24
}

pub type Cue = left | right | here | go | steady

pub const side_cue_pull = 30
pub const go_cue_pull = 15
pub const handler_pull = 50  // This is for an obstacle that's right where the handler is.
pub const handler_pull_lost_per_square = 10
pub const nearness_pull = 40  // This is for an obstacle that's right where the collie is.
pub const nearness_pull_lost_per_square = 3

pub table appeal(kind: Kind) -> Int {
  :tunnel => 10
  :jump   => 5
  :poles  => 0
}

pub data Collie { cell: Cell, heading: Direction, speed: Speed }

pub type View = in_view | behind_collie | behind_hedge

// What draws a collie to one obstacle.
pub data Pull { appeal: Int, nearness: Int, line: Int, handler: Int, cue: Int }

pub fn Pull.total(self) -> Int { @appeal + @nearness + @line + @handler + @cue }

// `distance` is the length of the route, in tenths of a square.
pub data Option { obstacle: Obstacle, turn: Turn, distance: Int, pull: Pull }

pub fn Collie.view_of(self, field: Field, handler: Cell, cue: Cue?) -> View {
  if is_hedge_between(field, @cell, handler) { return :behind_hedge }
  direction = @cell.direction_to(handler) else return :in_view

  // "Here" makes a collie look over its shoulder.
  if @heading.turn_to(direction).abs() >= 3 and cue != :here { :behind_collie } else { :in_view }
}

fn is_hedge_between(field: Field, from: Cell, to: Cell) -> Bool {
  squares = from.squares_to(to)
  for i in 1..squares {
    x = from.x + rounded_ratio((to.x - from.x) * i, squares)
    y = from.y + rounded_ratio((to.y - from.y) * i, squares)
    if field.hedges.has(Cell { x, y }) { return true }
  }

  false
}

fn rounded_ratio(top: Int, bottom: Int) -> Int { (2 * top + bottom).floor_div(2 * bottom) }

pub fn Collie.speed_on_hearing(self, cue: Cue?) -> Speed {
  match cue {
    some(:go) => :sprint
    some(:steady) => :trot
    some(:left) | some(:right) | some(:here) | none => @speed
  }
}

// A collie gathers speed on a straight line and loses it in a hairpin, unless it's told otherwise.
pub fn Collie.speed_after(self, turn: Turn, cue: Cue?) -> Speed {
  if cue is some(:go) | some(:steady) { return @speed_on_hearing(cue) }
  match turn.abs() {
    0 | 1 => if @speed is :trot { :run } else { :sprint }
    2 => @speed
    else => :trot
  }
}

// Every obstacle that the collie could run to, with the one that it picks first. A tie in pull goes
// to the nearer obstacle.
pub fn Collie.options(self, field: Field, handler: Cell, cue: Cue?) -> List<Option> {
  distances = field.ground.distances_from(@cell)
  sees_handler = @view_of(field, handler, cue) is :in_view
  momentum = @speed_on_hearing(cue).momentum
  options = field.obstacles.filter_map(obstacle => {
    // The obstacle that it has just taken has no direction, so that one is left out too.
    turn = @heading.turn_to(try @cell.direction_to(obstacle.cell))
    distance = try distances.to(obstacle.cell)
    pull = Pull {
      appeal: appeal(obstacle.kind),
      nearness: nearness_pull - nearness_pull_lost_per_square * distance / ground.tenths_per_square,
      line: momentum * (2 - turn.abs()) / 2,
      handler: if sees_handler {
        pull_of_handler(handler.squares_to(obstacle.cell), cue)
      } else {
        0
      },
      cue: pull_of_cue(cue, turn),
    }

    Option { obstacle, turn, distance, pull }
  })

  options.sorted_by(
    option => (-option.pull.total(), option.distance, dead_heat_rank(option.obstacle))
  )
}

// The numbered obstacles come first, and then the decoys as they're read off the map. No two share
// a rank, so the order in which the decoys were placed makes no difference.
fn dead_heat_rank(obstacle: Obstacle) -> Int {
  match obstacle.role {
    :numbered(number) => number
    :decoy(_) => course.obstacle_count + 1 + obstacle.cell.index()
  }
}

fn pull_of_handler(squares_away: Int, cue: Cue?) -> Int {
  pull = max(handler_pull - handler_pull_lost_per_square * squares_away, 0)
  if cue == :here { 2 * pull } else { pull }
}

table pull_of_cue(cue: Cue?, turn: Turn) -> Int {
  some(:left)  | -3..=-1 => side_cue_pull
  some(:right) | 1..=3   => side_cue_pull
  some(:go)    | 0       => go_cue_pull
  _            | _       => 0
}
