// What several modules' tests share.
import ./course { Course, Kind }
import ./field { Field }
import ./grid { Cell }
import ./plan { Card, Plan }

pub fn cell(word: Str) -> Cell { grid.parse_cell(word) else panic("not a cell") }

pub fn cells(words: Str) -> List<Cell> { words.words().map(word => cell(word)) }

// A plain model of "there's a path": it spreads sideways and up and down from one end, and stops at
// covered squares. A diagonal step that cuts no corner can't reach anything more.
pub fn has_path(covered: [Cell], from: Cell, to: Cell) -> Bool {
  var reached = Set.of([(Int(from.x), Int(from.y))]), pending = reached.keys()
  walls = Set.of(covered.map(each => (Int(each.x), Int(each.y))))
  while pending.pop() is some((x, y)) {
    if x == to.x and y == to.y { return true }
    if walls.has((x, y)) and (x != from.x or y != from.y) { continue }
    for next in [(x + 1, y), (x - 1, y), (x, y + 1), (x, y - 1)] {
      if 0 <= next.0 < 21 and 0 <= next.1 < 11 and reached.add(next) { pending.push(next) }
    }
  }

  false
}

// Any decoy that's refused is left out.
pub fn field_with(chosen: Course, decoys: [(Kind, Cell)]) -> Field {
  var laid_out = field.new(chosen)
  for (kind, at) in decoys {
    laid_out.add_decoy(kind, at, "bob") catch _ {}
  }

  laid_out
}

// Any path or card that's refused is left out.
pub fn plan_with(laid_out: Field, spots: [Cell], cards: [Card] = []) -> Plan {
  var made = plan.empty()
  made.set_path(laid_out, spots.filter(spot => laid_out.ground.is_grass(spot))) catch _ {}
  for card in cards {
    made.add_card(card) catch _ {}
  }

  made
}
