// A game's turns, with the clock and the undos of the one that's under way.
part of ring

// Once `order` is empty, planning is a last turn that everyone takes at once. It only has a clock.
type Turns {
  // Whose turns to place a decoy are still to come, beginning with the current one.
  order: List<PlayerId> = [],
  // If someone has asked for the current turn to end, when it may be ended.
  deadline: MonotonicTime? = none,
  // How many times the current turn has been taken back.
  undo_count: Size = 0,
  // If the turn before the current one ended with a decoy, and its owner is still in the ring.
  last_placement: Placement? = none,
}
  // No turn is taken back more than three times, and none is once the field is set.
  claim @undo_count <= 3
  claim if @order.is_empty() { @undo_count == 0 and @last_placement is none }

// A decoy that can still be taken back, with the field and its turn's undos as they were before it.
type Placement { owner: PlayerId, decoy: Obstacle, field: Field, undo_count: Size }

fn Turns.end(edit self) {
  _ = @order.remove(0)
  @deadline = none
  @undo_count = 0
  @last_placement = none
}

// `before` is the field without the decoy.
fn Turns.end_with(edit self, decoy: Obstacle, take before: Field) {
  placement = Placement { owner: @order[0], decoy, field: before, undo_count: @undo_count }
  @end()
  if not @order.is_empty() { @last_placement = placement }
}

// Reopens the turn that ended with the last decoy, with no clock.
fn Turns.take_back(edit self) -> Placement {
  proved require @last_placement is some(last) and last.undo_count < max_undos_per_turn

  placement = @last_placement.take() else panic("there's a decoy to take back")
  @order.insert(0, placement.owner)
  @deadline = none
  @undo_count = placement.undo_count + 1
  placement
}

// The player has left. If it was their turn, that ends it.
fn Turns.withdraw(edit self, id: PlayerId) {
  if @last_placement?.owner == id { @last_placement = none }
  if @order.first() == id { @end() }
  @order.retain(turn => turn != id)
}

// Members only have turns while decoys are placed, and no clock runs between games.
spec fn Ring.has_turns_to_suit_its_phase(self) -> Bool {
  match @phase {
    :gathering => @turns.order.is_empty() and @turns.deadline is none
    :placing => every turn in @turns.order { @players.any(player => player.id == turn) }
    :planning => @turns.order.is_empty()
  }
}
