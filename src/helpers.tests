// What several modules' tests share.
import random
import ./collie { Cue }
import ./command { Action, Name }
import ./course { Course, Kind }
import ./field { Field }
import ./grid { Cell }
import ./plan { Card, Plan }

// With no decoys, this gets a collie round the meadow with no faults.
pub const clear_meadow: Str = "path h2 n3 p5 p10 k10 e8"

pub fn cell(word: Str) -> Cell { grid.parse_cell(word) else panic("not a cell") }

pub fn cells(words: Str) -> List<Cell> { words.words().map(word => cell(word)) }

// What this line asks a ring to do.
pub fn action_in(line: Str) -> Action {
  parsed = command.parse(line) catch _ { panic("not a command") }
  :in_ring(action) = parsed else panic("not a ring's command")
  action
}

// The line that a player is told to type if they're cut off, if these replies give it out.
pub fn back_line_in(replies: Str) -> Text? {
  copy (try replies.cut_text("\nIf you're cut off, type: ").1).cut('\n').0
}

pub fn key_in(replies: Str) -> Text {
  copy (back_line_in(replies) else panic("no key")).last_bytes(8)
}

// This works apart from the game's own way of writing a time.
pub fn in_seconds(hundredths: Int) -> Text { (F64(hundredths) / 100.0).to_fixed(2) }

// A plain model of "there's a path": it spreads sideways and up and down from one end, and stops at
// covered squares. A diagonal step that cuts no corner can't reach anything more.
pub fn has_path(covered: [Cell], from: Cell, to: Cell) -> Bool {
  var reached = Set.of([(Int(from.x), Int(from.y))]), pending = reached.keys()
  walls = Set.of(covered.map(each => (Int(each.x), Int(each.y))))
  while pending.pop() is some((x, y)) {
    if x == to.x and y == to.y { return true }
    if walls.has((x, y)) and (x != from.x or y != from.y) { continue }
    for next in [(x + 1, y), (x - 1, y), (x, y + 1), (x, y - 1)] {
      if 0 <= next.0 < 21 and 0 <= next.1 < 11 and reached.add(next) { pending.push(next) }
    }
  }

  false
}

// Any decoy that's refused is left out.
pub fn field_with(chosen: Course, decoys: [(Kind, Cell)]) -> Field {
  var laid_out = field.new(chosen)
  for (kind, at) in decoys {
    laid_out.add_decoy(kind, at, "bob") catch _ {}
  }

  laid_out
}

// Any path or card that's refused is left out.
pub fn plan_with(laid_out: Field, spots: [Cell], cards: [Card] = []) -> Plan {
  var made = plan.empty()
  made.set_path(laid_out, spots.filter(spot => laid_out.ground.is_grass(spot))) catch _ {}
  for card in cards {
    made.add_card(card) catch _ {}
  }

  made
}

// A square that's at most `reach` from the given one.
pub fn random_cell_near(edit rng: random.Rng, center: Cell, reach: Int) -> Cell {
  x = center.x - reach + rng.below(2 * reach + 1)
  y = center.y - reach + rng.below(2 * reach + 1)
  Cell { x: x.clamp(0, 20), y: y.clamp(0, 10) }
}

// Any course, with up to eight decoys that are close enough to its line to tempt a collie.
pub fn random_field(edit rng: random.Rng, owners: [Name] = ["bob"]) -> Field {
  var laid_out = field.new(Course.all[rng.below(3)])
  for _ in 0..rng.below(9) {
    at = random_cell_near(edit rng, laid_out.stops[rng.below(7)], 4)
    laid_out.add_decoy(Kind.all[rng.below(3)], at, owners[rng.below(owners.size)]) catch _ {}
  }

  laid_out
}

// A handler who follows the course, or dawdles, or dashes about, so that cues come early and late.
pub fn random_plan(edit rng: random.Rng, laid_out: Field) -> Plan {
  var spots = List<Cell>()
  for leg in 1..=min(rng.below(12), 6) {
    spots.push(match rng.below(6) {
      0 => Cell { x: rng.below(21), y: rng.below(11) }
      1 | 2 => random_cell_near(edit rng, laid_out.stops[leg], 3)
      else => random_cell_near(edit rng, spots.last() else laid_out.stops[1], 3)
    })
  }

  cards = List.filled_by(5, _ => Card { cue: Cue.all[rng.below(5)], leg: 1 + rng.below(6) })
  plan_with(laid_out, spots, cards)
}
