// A course as it's laid out in a ring, with the decoys that players have added.
import ./command { Name }
import ./course { Course, Kind, Number }
import ./grid { Cell }
import ./ground { Ground }

// A decoy has to be at least this many squares from the start and from a numbered obstacle. Any
// closer, and no handler could show a collie the difference.
const min_spacing = 2

pub type Role = numbered(Number) | decoy(owner: Name)

pub data Obstacle { cell: Cell, kind: Kind, role: Role }

pub Obstacle is Shown {
  fn text(self) -> Text {
    match @role {
      :numbered(number) => "{@kind.name} {number}"
      :decoy(owner) => "{owner}'s {@kind.name} at {@cell}"
    }
  }
}

pub type Field {
  pub readonly course: Course,
  pub readonly hedges: List<Cell>,
  // The start, and then the numbered obstacles in order.
  pub readonly stops: List<Cell>,
  // The numbered obstacles in order, and then the decoys.
  pub readonly obstacles: List<Obstacle>,
  pub readonly ground: Ground,
}
  // There's always a path between any two numbered obstacles, and from the start to each.
  claim every from in @stops {
    every to in @stops { @ground.has_route(from, to) }
  }
  claim every obstacle in @obstacles {
    if obstacle.role is :numbered(_) { @stops.has(obstacle.cell) }
  }
  // Such a path keeps to the grass, so it never goes through an obstacle or a hedge.
  claim every obstacle in @obstacles { not @ground.is_grass(obstacle.cell) }
  claim every hedge in @hedges { not @ground.is_grass(hedge) }
  // Every other square is grass, so nothing is in the way but what the map shows.
  claim every cell: Cell {
    @ground.is_grass(cell) or @hedges.has(cell) or @obstacles.any(obstacle => obstacle.cell == cell)
  }

pub fn new(chosen: Course) -> Field {
  claim every name: Name { result.decoys_of(name) == 0 }
  claim result.course == chosen
    and result.stops.first() == chosen.start()
    and result.hedges == chosen.hedges()

  hedges = chosen.hedges()
  var grass = ground.all_grass()
  for hedge in hedges { grass.cover(hedge) }

  var stops: List<Cell> = [chosen.start()], obstacles = List<Obstacle>()
  for i, kind in chosen.kinds {
    cell = chosen.cell_of(i + 1)
    stops.push(cell)
    obstacles.push(Obstacle { cell, kind, role: :numbered(i + 1) })
    grass.cover(cell)
  }

  if find_cut(grass, stops) is not none { panic("every course can be run") }
  Field { course: chosen, hedges, stops, obstacles, ground: grass }
}

pub fn Field.numbered(self, number: Number) -> Obstacle { @obstacles[number - 1] }

pub spec fn Field.decoys_of(self, owner: Name) -> Int {
  @obstacles.count(obstacle => obstacle.role == :decoy(owner))
}

pub fn Field.obstacle_at(self, cell: Cell) -> Obstacle? {
  @obstacles.first_where(obstacle => obstacle.cell == cell)
}

pub type Objection = not_grass | too_close(to: Cell) | blocks(from: Cell, to: Cell)

pub fn Field.add_decoy(edit self, kind: Kind, cell: Cell, owner: Name) fails Objection {
  claim if fails { identical(self, old self) }
  claim if succeeds {
    @obstacles == old @obstacles + [Obstacle { cell, kind, role: :decoy(owner) }]
  }

  claim @stops == old @stops and @hedges == old @hedges and @course == old @course

  // A decoy is only called a block if it would leave no way round.
  claim if fails Objection.blocks(from, to) {
    @stops.has(from) and @stops.has(to) and not @ground.covering(cell).has_route(from, to)
  }

  // The other objections are true too, so any decoy that has grass, room and a way round is taken.
  claim (fails Objection.not_grass) == not (old @ground).is_grass(cell)
  claim if fails Objection.too_close(stop) { @stops.has(stop) and touches(cell, stop) }
  claim if succeeds {
    every stop in @stops { not touches(cell, stop) }
  }

  if not @ground.is_grass(cell) { fail Objection.not_grass }
  if @stops.first_where(stop => stop.squares_to(cell) < min_spacing) is some(stop) {
    fail Objection.too_close(stop)
  }

  proposed = @ground.covering(cell)
  if find_cut(proposed, @stops) is some((from, to)) { fail Objection.blocks(from, to) }

  @ground = proposed
  @obstacles.push(Obstacle { cell, kind, role: :decoy(owner) })
}

spec fn touches(a: Cell, b: Cell) -> Bool { -1 <= a.x - b.x <= 1 and -1 <= a.y - b.y <= 1 }

// Two stops with no path between them. It tries the legs of the course first, since those make the
// clearest reason to give a player.
fn find_cut(grass: Ground, stops: [Cell]) -> (Cell, Cell)? {
  claim if result is none {
    every from in stops {
      every to in stops { grass.has_route(from, to) }
    }
  }

  claim if result is some((from, to)) {
    stops.has(from) and stops.has(to) and not grass.has_route(from, to)
  }

  for i in 1..stops.size {
    if not grass.connects(stops[i - 1], stops[i]) { return (stops[i - 1], stops[i]) }
  }

  for from in stops {
    for to in stops {
      if not grass.connects(from, to) { return (from, to) }
    }
  }

  none
}

pub fn Field.explain(self, objection: Objection) -> Text {
  match objection {
    :not_grass => "Something is already on that square."
    :too_close(stop) => "That's too close to {@stop_name(stop)}. Leave a square between them."
    :blocks(from, to) => {
      "That would block the only path between {@stop_name(from)} and {@stop_name(to)}."
    }
  }
}

fn Field.stop_name(self, stop: Cell) -> Text {
  if @obstacle_at(stop) is some(obstacle) { "{obstacle}" } else { "the start" }
}
