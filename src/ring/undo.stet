// Taking a decoy back.
part of ring

// Each undo sends the ring a map, and stops any clock. Without a limit, a player could flood a
// rival off the server, or hold up a game.
pub const max_undos_per_turn = 3

// The turn comes back with no clock, so only the limit on undos keeps it from going on for good.
fn Ring.undo(edit self, id: PlayerId) -> Text fails Refusal {
  if @phase is :gathering { fail refusal("There's no game under way. {@status()}") }
  if @phase is :planning { fail refusal("It's too late, since the field is set.") }
  placement = @turns.last_placement else fail refusal(
    "You can only take back a decoy that you've just placed, before the next turn ends."
  )

  if placement.owner != id {
    fail refusal("The last decoy is {@name_of(placement.owner)}'s, so you can't take it back.")
  }

  if placement.undo_count >= max_undos_per_turn {
    fail refusal(
      "You've already taken this turn back {max_undos_per_turn} times, which is the limit."
    )
  }

  taken_back = @turns.take_back()
  @field = take taken_back.field
  Obstacle { kind, cell, .. } = taken_back.decoy
  "{@name_of(id)} takes back the decoy {kind.name} at {cell}.\n{picture.draw(@field)}\n{@status()}"
}

spec fn follows_undo_rules(
  before: Ring,
  after: Ring,
  id: PlayerId,
  action: Action,
  is_accepted: Bool,
) -> Bool {
  match action {
    // Every decoy is kept for an undo, unless it sets the field.
    :decoy(_, _) if is_accepted and after.phase is :placing =>
      after.turns.last_placement is not none
    :undo if is_accepted => before.may_undo(id) and is_undone(before, after)
    :undo => not before.may_undo(id)
    else => true
  }
}

// Only its owner can take a decoy back, three times a turn. No clock has a say in that.
spec fn Ring.may_undo(self, id: PlayerId) -> Bool {
  @turns.last_placement is some(last) and last.owner == id and last.undo_count < 3
}

// An undo brings back the field and the turn from before the decoy, with no clock. Beyond that, it
// only counts itself.
spec fn is_undone(before: Ring, after: Ring) -> Bool {
  before.phase is :placing
    and before.turns.last_placement is some(last)
    and identical(after, Ring { ..before, field: last.field, turns: after.turns })
    and after.turns.order == [last.owner] + before.turns.order
    and after.turns.deadline is none
    and after.turns.last_placement is none
    and after.turns.undo_count == last.undo_count + 1
}

// The field that an undo would bring back lacks just the last decoy, which is that player's own.
spec fn Ring.can_restore_its_field(self) -> Bool {
  last = @turns.last_placement else return true
  has_one_more(last.field, @field, last.decoy)
    and @players.any(player => player.id == last.owner and last.decoy.role == :decoy(player.name))
}

spec fn has_one_more(before: Field, after: Field, decoy: Obstacle) -> Bool {
  after.stops == before.stops
    and after.hedges == before.hedges
    and after.obstacles == before.obstacles + [decoy]
}

// A decoy can only be taken back from when it's placed until the next turn ends.
spec fn keeps_decoy_until_next_turn_ends(before: Ring, after: Ring) -> Bool {
  (was, now) = (before.turns.last_placement, after.turns.last_placement)

  // Nothing takes that chance away sooner, not even a `hurry`, unless the decoy's owner leaves.
  if was is some(last)
      and is_same_turn(before, after)
      and after.players.any(player => player.id == last.owner) {
    return identical(now, was)
  }

  // What's kept for a new decoy is the very field and count of undos that there were before it.
  placed = now else return true
  is_decoy_in_turn(before, after)
    and placed.owner == before.turns.order[0]
    and identical(placed.field, before.field)
    and placed.undo_count == before.turns.undo_count
}

// Each turn begins with no undos, and nothing but an undo changes its count.
spec fn counts_undos_by_turn(before: Ring, after: Ring) -> Bool {
  if is_same_turn(before, after) {
    after.turns.undo_count == before.turns.undo_count
  } else {
    after.turns.undo_count == 0 or is_decoy_in_turn(after, before)
  }
}

// It's the same player's turn, and they haven't used one up.
spec fn is_same_turn(before: Ring, after: Ring) -> Bool {
  before.turns.order.first() is some(current)
    and after.turns.order.first() == current
    and after.turns.order.count_of(current) == before.turns.order.count_of(current)
}
