import ./helpers { cell, has_path }

// Returns what the player would be told, or none if the decoy is placed.
fn try_decoy(edit field: Field, at: Str) -> Text? {
  field.add_decoy(:tunnel, cell(at), "ann") catch objection { return field.explain(objection) }
  none
}

test "one gate may be blocked, but not the last" {
  var field = new(:paddock)
  expect try_decoy(edit field, "k3") is none
  blocked = "That would block the only path between jump 1 and tunnel 2."
  expect try_decoy(edit field, each("j9", "k9", "l9")) == blocked
  expect field.obstacles.size == 7
}

test "a decoy needs open grass, and room" {
  var field = new(:meadow)
  expect try_decoy(edit field, "e4") is none
  expect try_decoy(edit field, each("e4", "g6", "g2")) == "Something is already on that square."
  expect try_decoy(edit field, "h3") == "That's too close to jump 1. Leave a square between them."
  expect try_decoy(edit field, "b2")
    == "That's too close to the start. Leave a square between them."
}

// The squares around the gates of both hedged courses, where decoys can combine into a block.
type GateColumn = Int where 7 <= it <= 13

test "a decoy is called a block exactly when it would cut off two stops" (
  chosen: Course,
  places: [(GateColumn, grid.Row); 12],
) {
  var field = new(chosen)
  for (x, y) in places {
    place = Cell { x, y }
    covered = field.hedges + field.obstacles.map(obstacle => obstacle.cell) + [place]
    would_cut = field.stops.any(a => field.stops.any(b => not has_path(covered, a, b)))
    field.add_decoy(:jump, place, "ann") catch objection {
      if objection is :blocks(from, to) { expect not has_path(covered, from, to) }
      continue
    }

    expect not would_cut
  }
}
