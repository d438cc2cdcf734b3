// Draws a field as text.
import ./course { Course }
import ./field { Field }
import ./grid { Cell }

pub fn draw_courses() -> Text {
  Course.all.map(each => "{each.name}: {each.about}\n{draw(field.new(each))}").join("\n\n")
}

pub fn draw(field: Field) -> Text {
  var text = "   "
  for x in 0..grid.width { text.add("  {grid.column_letter(x)}") }
  for y in 0..grid.height {
    var line = "{y + 1}".pad_start(3) + " "
    for x in 0..grid.width { line.add(square(field, Cell { x, y })) }
    text.add("\n{line.trim_end()}")
  }

  "{text}\n    S start, J jump, T tunnel, P poles, ( ) decoy, ### hedge"
}

// Every square is three characters wide.
fn square(field: Field, cell: Cell) -> Text {
  if field.obstacle_at(cell) is some(obstacle) {
    return match obstacle.role {
      :numbered(number) => " {obstacle.kind.letter}{number}"
      :decoy(_) => "({obstacle.kind.letter})"
    }
  }

  if field.hedges.has(cell) { return "###" }
  if cell == field.course.start() { return " S{field.course.heading.arrow}" }
  " . "
}
