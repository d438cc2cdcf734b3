// Taking a decoy back.
part of ring

// Each undo sends the ring a map, and stops any clock. Without a limit, a player could flood a
// rival off the server, or hold up a game.
const max_undos_per_turn = 3

// The turn comes back with no clock, so only the limit on undos keeps it from going on for good.
fn Ring.undo(edit self, id: PlayerId) -> Text fails Refusal {
  if @phase is :gathering { fail refusal("There's no game under way. {@status()}") }
  if @phase is :planning { fail refusal("It's too late, since the field is set.") }
  placement = @turns.last_placement else fail refusal(
    "You can only take back a decoy that you've just placed, before the next turn ends."
  )

  if placement.owner != id {
    fail refusal("The last decoy is {@name_of(placement.owner)}'s, so you can't take it back.")
  }

  if placement.undo_count >= max_undos_per_turn {
    fail refusal(
      "You've already taken this turn back {max_undos_per_turn} times, which is the limit."
    )
  }

  taken_back = @turns.take_back()
  @field = take taken_back.field
  Obstacle { kind, cell, .. } = taken_back.decoy
  "{@name_of(id)} takes back the decoy {kind.name} at {cell}.\n{picture.draw(@field)}\n{@status()}"
}

spec fn has_one_more(before: Field, after: Field, decoy: Obstacle) -> Bool {
  after.stops == before.stops
    and after.hedges == before.hedges
    and after.obstacles == before.obstacles + [decoy]
}
