// The clocks, which keep a slow or absent player from holding up a game.
part of ring

// How long a player has, once a rival asks them to hurry.
const time_to_place = 1m
const time_to_plan = 5m

// How long a player has to be away, without a break, before a rival can move on with no clock.
const time_to_return = 1m

// The first call starts a clock, and one after it has run out moves the game on. So nobody is on a
// clock unless a rival is tired of waiting. Those who are long gone don't get one.
fn Ring.hurry(edit self, id: PlayerId, now: MonotonicTime) -> Text fails Refusal {
  if @is_waiting_for(@players[@seat_of(id)]) {
    fail refusal("The ring is waiting for you. {@status()}")
  }

  if @players.any(player => @is_waiting_for(player) and not player.is_long_gone(now)) {
    deadline = @turns.deadline else {
      allowed = if @phase is :placing { time_to_place } else { time_to_plan }
      @turns.deadline = now + allowed
      return "{@name_of(id)} starts the clock. In {allowed.seconds()} seconds, another hurry moves the game on."
    }

    if now < deadline {
      left = (deadline - now).micros().ceil_div(1_000_000)
      fail refusal("The clock has {left.with_noun("second", "seconds")} left.")
    }
  }

  if @phase is :placing { return "Time's up. {@pass(@turns.order[0])}" }
  @players = @players.map(player => Player { ..player, is_ready: true })
  "Time's up. Every plan runs as it stands.\n{@move_on()}"
}

fn Player.is_long_gone(self, now: MonotonicTime) -> Bool {
  @away_since is some(since) and now - since >= time_to_return
}

// A clock has run out, or everyone that the ring is waiting for has been away for a minute.
spec fn Ring.may_call_time(self, now: MonotonicTime) -> Bool {
  (@turns.deadline is some(deadline) and deadline <= now) or every player in @players {
    if @turns.order.first() == player.id or (@phase is :planning and not player.is_ready) {
      player.away_since is some(since) and now - since >= 60s
    }
  }
}

spec fn Ring.keeps_waiting(self, id: PlayerId) -> Bool {
  (@phase is :placing and @turns.order.first() != id)
    or (@phase is :planning and @players.any(player => player.id == id and player.is_ready))
}
