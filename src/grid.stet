// The squares of a field, and the directions between them.

pub const width = 21
pub const height = 11
pub const cell_count = width * height

const column_letters: Str = "abcdefghijklmnopqrstu"

pub type Column = Int where 0 <= it < width
pub type Row = Int where 0 <= it < height

// Players write a cell as its column's letter and its row's number, so a1 is the top left one.
pub data Cell { x: Column, y: Row }

pub Cell is Shown {
  fn text(self) -> Text { "{column_letter(@x)}{@y + 1}" }
}

pub fn column_letter(x: Column) -> Char { Char(column_letters[x]) }

pub fn cell_at(x: Int, y: Int) -> Cell? { Cell { x: try Column.of(x), y: try Row.of(y) } }

pub fn parse_cell(word: Str) -> Cell? {
  x = try column_letters.bytes.find(try word.get(0))
  cell_at(x, (try word.bytes[1..].parse_digits(10)) - 1)
}

// The cell's position in a list that goes row by row.
pub fn Cell.index(self) -> Size { @y * width + @x }

// How many moves a chess king would need.
pub fn Cell.squares_to(self, other: Cell) -> Size {
  max((other.x - @x).abs(), (other.y - @y).abs())
}

// These are in clockwise order.
pub table Direction | dx: Int | dy: Int | arrow: Str {
  north             | 0       | -1      | "^"
  north_east        | 1       | -1      | "/"
  east              | 1       | 0       | ">"
  south_east        | 1       | 1       | "\\"
  south             | 0       | 1       | "v"
  south_west        | -1      | 1       | "/"
  west              | -1      | 0       | "<"
  north_west        | -1      | -1      | "\\"
}

pub fn Cell.neighbor(self, direction: Direction) -> Cell? {
  cell_at(@x + direction.dx, @y + direction.dy)
}

// The closest of the eight directions, or none if the cells are the same.
pub fn Cell.direction_to(self, other: Cell) -> Direction? {
  across = other.x - @x
  down = other.y - @y

  // 5/12 is about the tangent of 22.5 degrees, which is halfway between two directions.
  dx = if 12 * across.abs() < 5 * down.abs() { 0 } else { across.sign() }
  dy = if 12 * down.abs() < 5 * across.abs() { 0 } else { down.sign() }
  Direction.all.first_where(direction => direction.dx == dx and direction.dy == dy)
}

// Eighths of a circle. A turn to the left is negative.
pub type Turn = Int where -3 <= it <= 4

pub fn Direction.turn_to(self, other: Direction) -> Turn {
  (Int(other) - Int(self) + 3).floor_mod(8) - 3
}
