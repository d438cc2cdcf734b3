// A course as it's laid out in a ring.
import ./course { Course, Kind, Number }
import ./grid { Cell }

pub data Obstacle { cell: Cell, kind: Kind, number: Number }

pub Obstacle is Shown {
  fn text(self) -> Text { "{@kind.name} {@number}" }
}

pub type Field {
  pub readonly course: Course,
  pub readonly hedges: List<Cell>,
  pub readonly obstacles: List<Obstacle>,
}

pub fn new(chosen: Course) -> Field {
  obstacles = List.filled_by(course.obstacle_count, i => Obstacle {
    cell: chosen.cell_of(i + 1),
    kind: chosen.kinds[i],
    number: i + 1,
  })

  Field { course: chosen, hedges: chosen.hedges(), obstacles }
}

pub fn Field.obstacle_at(self, cell: Cell) -> Obstacle? {
  @obstacles.first_where(obstacle => obstacle.cell == cell)
}
