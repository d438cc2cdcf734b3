// A trial's start and end in the ring. src/trial.stet keeps its keys and scores.
part of ring

// Begins the first round, and returns the news for the ring. `keys` has one for each member, in the
// same order.
pub fn Ring.start_trial(edit self, id: PlayerId, chosen: Course?, keys: [Key]) -> Text
    fails Refusal {
  require keys.size == @players.size
  claim if succeeds { is_new_game(old self, self) }

  if @trial is not none { fail refusal("There's already a trial under way.") }
  @expect_phase(:gathering)

  @trial = trial_for(@players, keys)
  @begin_game(id, chosen else @next_course)
}

fn trial_for(players: [Player], keys: [Key]) -> Trial {
  var entered = trial.new()
  for i, player in players { entered.enter(player.name, player.collie, keys[i]) }
  entered
}

// Adds the runs to the standings, and after the last round, awards the cup and ends the trial.
// Returns the news that follows the runs.
fn Ring.finish_round(edit self, teams: [Team], story: Str) -> Text {
  proved require @phase is :gathering

  edit current = @trial else panic("only a trial has rounds")
  current.record_round(@field.course, teams, story)
  standings = current.standings()
  if current.rounds_run() < round_count { return "{standings}\n\n{next_round}" }

  cup = current.award_cup()
  farewells = unseat_away_players(edit @players, edit @next_first_position)
  @trial = none
  "{standings}\n{cup}{farewells}\n\n{another_game}"
}

// Returns a line about each of them.
fn unseat_away_players(edit players: List<Player>, edit next_first_position: Size) -> Text {
  farewells = players.filter(player => player.is_away()).map(player => "\n{player.farewell()}")
  next_first_position -= players.first_items(next_first_position).count(player => player.is_away())
  players.retain(player => not player.is_away())
  farewells.join("")
}

// A trial only ends with the runs of its third round, and only runs change a score.
spec fn carries_trial_on(before: Ring, after: Ring) -> Bool {
  was = before.trial else return true
  has_run = before.phase is :planning and after.phase is :gathering
  now = after.trial else return has_run and was.courses.size >= 2
  if has_run {
    return now.courses.size == was.courses.size + 1 and now.courses.size < 3
  }

  now.courses == was.courses and every entry in now.entries { was.entries.has(entry) }
}
