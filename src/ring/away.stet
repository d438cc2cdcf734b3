// Losing a connection, and in a trial, coming back to the same seat.
part of ring

// The player's connection has ended. Returns the news for the others.
pub fn Ring.hang_up(edit self, id: PlayerId, now: MonotonicTime) -> Text {
  // In a trial, nothing changes but that they're away: not a turn, a plan, a score or a clock.
  claim if old @trial is not none { is_only_presence(old self, self, id, away_since: now) }
  claim if old @trial is none { is_only_leaving(old self, self, id) }

  if @trial is none { return @leave(id) }

  @players[@position_of(id)].away_since = now
  "{@name_of(id)} is away."
}

// The ring hears the news, and only the player is shown the recap.
pub data Comeback { player: PlayerId, news: Text, recap: Text }

// This doesn't say which part was wrong.
pub fn no_such_seat() -> Refusal { refusal("No seat has that ring, name and key.") }

// The player needn't be away, since their old connection may still seem open.
pub fn Ring.come_back(edit self, name: Str, guess: Str) -> Comeback fails Refusal {
  // The right key always gets its player's seat, and nothing else does.
  claim succeeds
    == (old @players.any(player => player.name == name)
      and old @trial is some(was)
      and was.admits(name, guess))
  claim if succeeds {
    @players.any(player => player.id == result.player and player.name == name)
  }

  // Nothing changes but that they're back.
  claim if succeeds {
    is_only_presence(old self, self, result.player, away_since: none)
  }

  position = @players.find_where(player => player.name == name) else fail no_such_seat()
  current = @trial else fail no_such_seat()
  if not current.admits(name, guess) { fail no_such_seat() }

  @players[position].away_since = none
  id = @players[position].id
  own_plan = if @phase is :planning { "\n{plan_of(id, @plans).describe(@field)}" } else { "" }
  Comeback { player: id, news: "{name} is back.", recap: "{current.recap()}\n{@look()}{own_plan}" }
}

fn absences(players: [Player]) -> Text {
  players.filter(player => player.is_away()).map(player => "{player.name} is away.\n").join("")
}

// The two rings are the same, apart from whether this one player is away, and since when.
spec fn is_only_presence(
  before: Ring,
  after: Ring,
  id: PlayerId,
  away_since: MonotonicTime?,
) -> Bool {
  identical(after, Ring { ..before, players: after.players })
    and after.players.size == before.players.size
    and every position, was in before.players {
      after.players[position] == if was.id == id { Player { ..was, away_since } } else { was }
    }
}

spec fn Ring.has_nobody_away_outside_a_trial(self) -> Bool {
  @trial is not none or every player in @players { not player.is_away() }
}
