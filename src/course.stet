// The courses that a ring can play, before any decoys are added.
import ./grid { Cell, Direction }

pub const obstacle_count = 6

// An obstacle's number, and also the leg of the run that ends at it.
pub type Number = Int where 1 <= it <= obstacle_count

pub table Kind | letter: Str {
  jump         | "J"
  tunnel       | "T"
  poles        | "P"
}

pub table Course | about: Str                 | heading: Direction | kinds: [Kind; obstacle_count]                   | sketch: Str {
  meadow         | "a fast horseshoe"         | :east              | [:jump, :jump, :tunnel, :tunnel, :jump, :jump]  | meadow_sketch
  paddock        | "a hedge with two gates"   | :east              | [:jump, :tunnel, :jump, :poles, :jump, :tunnel] | paddock_sketch
  fold           | "tight turns around a pen" | :north             | [:poles, :jump, :tunnel, :jump, :tunnel, :jump] | fold_sketch
}

// In a sketch, S is the start, # is a hedge and a digit is a numbered obstacle.
const meadow_sketch: Str = """
  .....................
  .S....1.....2........
  .....................
  .....................
  .................3...
  ......#####..........
  .....................
  ...6.................
  ...............4.....
  .........5...........
  .....................
  """

const paddock_sketch: Str = """
  ..........#..........
  ..........#..........
  .S....1.......2......
  ..........#..........
  ..........#.......3..
  ...6......#..........
  ..........#..........
  ..........#..........
  .......5......4......
  ..........#..........
  ..........#..........
  """

const fold_sketch: Str = """
  .....................
  .......2......3......
  .....................
  ...1.................
  ........##.##........
  ........#...#....4...
  ........#.6.#........
  ........#...#........
  ...S....###.#........
  ..............5......
  .....................
  """

pub fn Course.next(self) -> Course { Course.all[(Int(self) + 1) % Course.all.size] }

// The cells that have this mark in the sketch.
fn Course.cells_marked(self, mark: u8) -> List<Cell> {
  var cells = List<Cell>()
  for y, line in @sketch.lines() {
    for x, byte in line.bytes {
      if byte == mark { cells.push(Cell { x, y }) }
    }
  }

  cells
}

fn Course.only_cell_marked(self, mark: u8) -> Cell {
  [cell] = @cells_marked(mark) else panic("a sketch has its start and each number once")
  cell
}

pub fn Course.hedges(self) -> List<Cell> { @cells_marked('#') }

pub fn Course.start(self) -> Cell { @only_cell_marked('S') }

pub fn Course.cell_of(self, number: Number) -> Cell { @only_cell_marked('0' + u8(number)) }
