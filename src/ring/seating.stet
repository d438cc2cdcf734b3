// Joining a ring and leaving it.
part of ring

// Each player gets the first of these that's free, so a ring holds this many players.
const collies: List<Text> = ["Fly", "Moss", "Jess", "Cap"]

// Returns the news for the ring.
pub fn Ring.join(edit self, id: PlayerId, name: Name) -> Text fails Refusal {
  require @players.all(player => player.id != id)
  claim identical(@field, old @field) and @turns.order == old @turns.order
  claim if succeeds { old @phase is :gathering }

  if @trial is not none { fail refusal("That ring is in the middle of a trial.") }
  if @phase is not :gathering { fail refusal("That ring is in the middle of a game.") }
  if @players.any(player => player.name == name) {
    fail refusal("Someone in that ring is already called {name}.")
  }

  collie = collies.first_where(free => @players.all(player => player.collie != free))
    else fail refusal("That ring is full.")
  @players.push(Player { id, name, collie })
  "{name} arrives with {collie}. {@status()}"
}

// Returns the news for those who are left. The player's decoys stay on the field, and once
// that's set, their collie still runs.
pub fn Ring.leave(edit self, id: PlayerId) -> Text {
  claim is_only_leaving(old self, self, id)

  position = @position_of(id)
  player = @players.remove(position)
  if position < @next_first_position { @next_first_position -= 1 }
  if edit @trial is some(current) { current.withdraw(player.name) }
  @turns.withdraw(id)
  news = player.farewell()
  if @phase is :gathering or @players.is_empty() { news } else { "{news}\n{@move_on()}" }
}

fn Player.farewell(self) -> Text { "{@name} leaves with {@collie}." }

// One player's leaving costs the others nothing, and touches no plan or decoy.
spec fn is_only_leaving(before: Ring, after: Ring, id: PlayerId) -> Bool {
  // Everyone else keeps their seat, unless they're away and this ends the trial.
  keeps_seats = every player in before.players {
    player.id == id or after.players.has(player) or (player.is_away() and after.trial is none)
  }

  // A clock ends with the turn or the planning that it was started for, and no sooner.
  is_turn_over = before.turns.order.first() == id or after.phase is :gathering
  keeps_seats
    and after.turns.deadline == (if is_turn_over { none } else { before.turns.deadline })
    and after.turns.order == before.turns.order.filter(turn => turn != id)
    and identical(after.plans, before.plans)
    and identical(after.field, before.field)
}

// Nobody loses their seat or their readiness by what a rival does in the middle of a game, and only
// the runs touch a trial.
spec fn follows_seating_rules(before: Ring, after: Ring, id: PlayerId) -> Bool {
  if before.phase is :gathering or after.phase is :gathering { return true }
  identical(after.trial, before.trial)
    and every player in before.players { player.id == id or after.players.has(player) }
}

spec fn Ring.seats_nobody_twice(self) -> Bool {
  every i in 0..@players.size {
    every j in 0..i {
      @players[i].id != @players[j].id and @players[i].name != @players[j].name
    }
  }
}
