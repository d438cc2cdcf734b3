// Taking turns to place decoys.
part of ring

fn Ring.place_decoy(edit self, id: PlayerId, kind: Kind, cell: Cell) -> Text fails Refusal {
  @expect_turn(id)
  name = @name_of(id)
  if @field.obstacles.any(other => other.kind == kind and other.role == :decoy(name)) {
    fail refusal("You've already placed your {kind.name}. Pick another kind.")
  }

  decoy = Obstacle { cell, kind, role: :decoy(name) }
  placement = Placement { owner: id, decoy, field: @field, undo_count: @undo_count }
  @field.add_decoy(kind, cell, name) catch objection { fail refusal(@field.explain(objection)) }
  end_turn(edit @turns, edit @deadline, edit @undo_count, edit @last_placement)
  if not @turns.is_empty() { @last_placement = placement }
  "{name} sets down the decoy {kind.name} at {cell}.\n{picture.draw(@field)}\n{@move_on()}"
}

fn Ring.pass(edit self, id: PlayerId) -> Text fails Refusal {
  @expect_turn(id)
  end_turn(edit @turns, edit @deadline, edit @undo_count, edit @last_placement)
  "{@name_of(id)} passes.\n{@move_on()}"
}

fn Ring.expect_turn(self, id: PlayerId) fails Refusal {
  @expect_phase(:placing)
  if @turns[0] != id { fail refusal("It's {@name_of(@turns[0])}'s turn.") }
}

// This takes just some of a ring's fields, since a ring's claims don't hold between placing a decoy
// and using up its turn.
fn end_turn(
  edit turns: List<PlayerId>,
  edit deadline: MonotonicTime?,
  edit undo_count: Size,
  edit last_placement: Placement?,
) {
  _ = turns.remove(0)
  deadline = none
  undo_count = 0
  last_placement = none
}

// It's the same player's turn, and they haven't used one up.
spec fn is_same_turn(before: Ring, after: Ring) -> Bool {
  before.turns.first() is some(current)
    and after.turns.first() == current
    and after.turns.count_of(current) == before.turns.count_of(current)
}

spec fn is_decoy_in_turn(before: Ring, after: Ring) -> Bool {
  (was, now) = (before.field.obstacles, after.field.obstacles)
  before.turns.size > 0
    and after.turns == before.turns[1..]
    and after.field.stops == before.field.stops
    and after.field.hedges == before.field.hedges
    and now.size == was.size + 1
    and now[..was.size] == was
    and any player in before.players {
      player.id == before.turns[0] and now[was.size].role == :decoy(player.name)
    }
}
