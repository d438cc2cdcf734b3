// The clocks, which keep a slow or absent player from holding up a game.
part of ring

// How long a player has, once a rival asks them to hurry.
const time_to_place = 1m
const time_to_plan = 5m

// How long a player has to be away, without a break, before a rival can move on with no clock.
pub const time_to_return = 1m

// The first call starts a clock, and one after it has run out moves the game on. So nobody is on a
// clock unless a rival is tired of waiting. Those who are long gone don't get one.
fn Ring.hurry(edit self, id: PlayerId, now: MonotonicTime) -> Text fails Refusal {
  if @is_waiting_for(@players[@position_of(id)]) {
    fail refusal("The ring is waiting for you. {@status()}")
  }

  if @players.any(player => @is_waiting_for(player) and not player.is_long_gone(now)) {
    deadline = @turns.deadline else {
      allowed = if @phase is :placing { time_to_place } else { time_to_plan }
      @turns.deadline = now + allowed
      return "{@name_of(id)} starts the clock. In {allowed.seconds()} seconds, another hurry moves the game on."
    }

    if now < deadline {
      left = (deadline - now).micros().ceil_div(1_000_000)
      fail refusal("The clock has {left.with_noun("second", "seconds")} left.")
    }
  }

  if @phase is :placing { return "Time's up. {@pass(@turns.order[0])}" }
  @players = @players.map(player => Player { ..player, is_ready: true })
  "Time's up. Every plan runs as it stands.\n{@move_on()}"
}

fn Player.is_long_gone(self, now: MonotonicTime) -> Bool {
  @away_since is some(since) and now - since >= time_to_return
}

spec fn follows_hurry_rules(
  before: Ring,
  after: Ring,
  id: PlayerId,
  action: Action,
  now: MonotonicTime,
  is_accepted: Bool,
) -> Bool {
  // Only `hurry` starts a clock, with a minute for a turn or five for planning. It ends with that
  // turn or planning, or with an undo, and nothing else stops it or moves it.
  is_clock_right = after.turns.deadline
    == if after.turns.order != before.turns.order or after.phase != before.phase {
      none
    } else if action is :hurry and is_accepted {
      now + if after.phase is :placing { 1m } else { 5m }
    } else {
      before.turns.deadline
    }

  // A player who is kept waiting can always start a clock, and move the game on once it runs out.
  // If the ring waits only for players who have been away for a minute, they can move it on at
  // once. Nobody else can say `hurry`, so a slow player can't wind their own clock back.
  is_answer_right = if not before.keeps_waiting(id) {
    not is_accepted
  } else if before.may_call_time(now) {
    is_accepted and (after.turns.order.size < before.turns.order.size or after.phase is :gathering)
  } else {
    is_accepted == (before.turns.deadline is none)
  }

  is_clock_right and (action is not :hurry or is_answer_right)
}

// A clock has run out, or everyone that the ring is waiting for has been away for a minute.
spec fn Ring.may_call_time(self, now: MonotonicTime) -> Bool {
  (@turns.deadline is some(deadline) and deadline <= now) or every player in @players {
    if @turns.order.first() == player.id or (@phase is :planning and not player.is_ready) {
      player.away_since is some(since) and now - since >= 60s
    }
  }
}

spec fn Ring.keeps_waiting(self, id: PlayerId) -> Bool {
  (@phase is :placing and @turns.order.first() != id)
    or (@phase is :planning and @players.any(player => player.id == id and player.is_ready))
}
