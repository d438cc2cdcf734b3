// Running the collies, which ends a game.
part of ring

// Runs the collies, and in a trial, adds their scores to the standings.
fn Ring.finish_game(edit self) -> Text {
  proved require @phase is :planning

  @phase = :gathering
  @turns = Turns {}
  (teams, story) = @runs()
  another_game = "For another game, {how_to_begin}"
  edit current = @trial else return "{story}\n\n{another_game}"

  current.record_round(@field.course, teams, story)
  news = "{story}\n\n{current.standings()}"
  if current.rounds_run() < round_count { return "{news}\n\n{next_round}" }

  cup = current.award_cup()
  farewells = unseat_away_players(edit @players, edit @next_first_position)
  @trial = none
  "{news}\n{cup}{farewells}\n\n{another_game}"
}

// Returns the runs, and the story of them.
fn Ring.runs(self) -> (List<Team>, Text) {
  run_collies(@field, @runners, plans_for(@runners, @plans))
}

// This doesn't take the ring, so that a proof can compare the plans that run in two rings.
fn plans_for(runners: [Player], plans: Map<PlayerId, Plan>) -> List<Plan> {
  runners.map(runner => plan_of(runner.id, plans))
}

// `plans` has one for each runner, in the same order.
fn run_collies(laid_out: Field, runners: [Player], plans: [Plan]) -> (List<Team>, Text) {
  var teams = List<Team>(), entries = List<Text>()
  for i, runner in runners {
    ran = run.simulate_run(laid_out, plans[i])
    teams.push(Team { handler: runner.name, collie: runner.collie, run: ran })
    entries.push("{runner.name} runs {runner.collie}: {plans[i].summary()}")
  }

  story = "\n{entries.join("\n")}\n\nThey're off!\n{commentary.narrate(teams)}\n\n{results.announce(teams)}"
  (teams, story)
}

// Those who are in the ring as the field is set are the ones who run, whatever happens next.
spec fn keeps_its_runners(before: Ring, after: Ring) -> Bool {
  if before.phase is :planning { return identical(after.runners, before.runners) }
  after.phase is not :planning or after.runners == after.players
}
