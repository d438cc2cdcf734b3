// Taking turns to place decoys.
part of ring

fn Ring.place_decoy(edit self, id: PlayerId, kind: Kind, cell: Cell) -> Text fails Refusal {
  @expect_turn(id)
  name = @name_of(id)
  if @field.obstacles.any(other => other.kind == kind and other.role == :decoy(name)) {
    fail refusal("You've already placed your {kind.name}. Pick another kind.")
  }

  before = copy @field
  @field.add_decoy(kind, cell, name) catch objection { fail refusal(@field.explain(objection)) }
  @turns.end_with(Obstacle { cell, kind, role: :decoy(name) }, before)
  "{name} sets down the decoy {kind.name} at {cell}.\n{picture.draw(@field)}\n{@move_on()}"
}

fn Ring.pass(edit self, id: PlayerId) -> Text fails Refusal {
  @expect_turn(id)
  @turns.end()
  "{@name_of(id)} passes.\n{@move_on()}"
}

fn Ring.expect_turn(self, id: PlayerId) fails Refusal {
  @expect_phase(:placing)
  if @turns.order[0] != id { fail refusal("It's {@name_of(@turns.order[0])}'s turn.") }
}

spec fn follows_placing_rules(
  before: Ring,
  after: Ring,
  id: PlayerId,
  action: Action,
  now: MonotonicTime,
  is_accepted: Bool,
) -> Bool {
  is_in_turn = before.turns.order.first() == id
  is_turn_used_up = before.turns.order.size > 0 and after.turns.order == before.turns.order[1..]
  is_same_field = identical(after.field, before.field)
  match action {
    // A decoy or a pass is only taken in turn, and it uses that turn up.
    :decoy(_, _) => not is_accepted or (is_in_turn and is_turn_used_up)
    :pass if is_accepted => is_in_turn and is_turn_used_up and is_same_field

    // Whoever's turn it is may always pass.
    :pass => not is_in_turn and is_same_field

    // These two have rules of their own.
    :start(_) | :undo => true

    // Nothing else changes the field. Nor the turns, unless time is called on the current one.
    :hurry if before.may_call_time(now) and is_turn_used_up => is_same_field
    else => is_same_field and after.turns.order == before.turns.order
  }
}

// Nobody has more than two decoys, or has the turns left to get more.
spec fn Ring.allows_two_decoys_each(self) -> Bool {
  (every name: Name { @field.decoys_of(name) <= 2 }) and every player in @players {
    @field.decoys_of(player.name) + @turns.order.count_of(player.id) <= 2
  }
}

// During a game, the field only ever changes by one decoy, which belongs to the player whose turn
// it was, and uses that turn up. An undo is just the reverse.
spec fn changes_field_only_in_turn(before: Ring, after: Ring) -> Bool {
  before.phase is :gathering
    or identical(after.field, before.field)
    or is_decoy_in_turn(before, after)
    or is_decoy_in_turn(after, before)
}

spec fn is_decoy_in_turn(before: Ring, after: Ring) -> Bool {
  (was, now) = (before.field.obstacles, after.field.obstacles)
  before.turns.order.size > 0
    and after.turns.order == before.turns.order[1..]
    and after.field.stops == before.field.stops
    and after.field.hedges == before.field.hedges
    and now.size == was.size + 1
    and now[..was.size] == was
    and any player in before.players {
      player.id == before.turns.order[0] and now[was.size].role == :decoy(player.name)
    }
}
