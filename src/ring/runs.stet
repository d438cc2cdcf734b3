// Running the collies, which ends a game.
part of ring

fn Ring.finish_game(edit self) -> Text {
  proved require @phase is :planning

  @phase = :gathering
  @turns = Turns {}
  (teams, story) = @runs()
  sequel = if @trial is none { another_game } else { @finish_round(teams, story) }
  "{story}\n\n{sequel}"
}

// Returns the runs, and the story of them.
fn Ring.runs(self) -> (List<Team>, Text) {
  run_collies(@field, @runners, plans_for(@runners, @plans))
}

// This doesn't take the ring, so that a proof can compare the plans that run in two rings.
fn plans_for(runners: [Player], plans: Map<PlayerId, Plan>) -> List<Plan> {
  runners.map(runner => plan_of(runner.id, plans))
}

// `plans` has one for each runner, in the same order.
fn run_collies(laid_out: Field, runners: [Player], plans: [Plan]) -> (List<Team>, Text) {
  var teams = List<Team>(), entries = List<Text>()
  for i, runner in runners {
    ran = run.simulate_run(laid_out, plans[i])
    teams.push(Team { handler: runner.name, collie: runner.collie, run: ran })
    entries.push("{runner.name} runs {runner.collie}: {plans[i].summary()}")
  }

  story = "\n{entries.join("\n")}\n\nThey're off!\n{commentary.narrate(teams)}\n\n{results.announce(teams)}"
  (teams, story)
}

// Those who are in the ring as the field is set are the ones who run, whatever happens next.
spec fn keeps_its_runners(before: Ring, after: Ring) -> Bool {
  if before.phase is :planning { return identical(after.runners, before.runners) }
  after.phase is not :planning or after.runners == after.players
}
