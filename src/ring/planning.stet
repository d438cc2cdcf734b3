// Making a plan in secret, and saying that it's ready.
part of ring

fn Ring.make_plan(edit self, id: PlayerId, step: Planning) -> Text fails Refusal {
  @expect_phase(:planning)
  var draft = plan_of(id, @plans)
  reply = @players[@position_of(id)].work_on_plan(edit draft, @field, step)
  @plans[id] = draft
  reply
}

fn plan_of(id: PlayerId, plans: Map<PlayerId, Plan>) -> Plan { plans.get(id) else plan.empty() }

// This can't see the other players, so its reply can't give away a plan of theirs.
fn Player.work_on_plan(self, edit own: Plan, laid_out: Field, step: Planning) -> Text
    fails Refusal {
  claim if @is_ready { own == old own }

  if @is_ready and step is :path(_) | :cue(_) | :uncue(_) {
    fail refusal("You've said that you're ready, so your plan is locked.")
  }

  match step {
    :path(spots) => own.set_path(laid_out, spots)
    :cue(card) => own.add_card(card)
    :uncue(leg) => own.remove_card(leg)
    :show_plan => {}

    // Neither rehearsal has both the plan and the decoys. That's left for the run.
    :walk => {
      ran = run.simulate_run(field.new(laid_out.course), own)
      return "Your plan, as it would go WITHOUT the decoys:\n{commentary.analyze(ran)}"
    }
    :scout => {
      ran = run.simulate_run(laid_out, plan.empty())
      return "The decoys, if you stayed at the start and said nothing:\n{commentary.analyze(ran)}"
    }
  }

  own.describe(laid_out)
}

fn Ring.declare_ready(edit self, id: PlayerId) -> Text fails Refusal {
  @expect_phase(:planning)
  edit player = @players[@position_of(id)]
  if player.is_ready { fail refusal("You've already said so. {@status()}") }
  player.is_ready = true
  "{@name_of(id)} is ready.\n{@move_on()}"
}

// During a game, a plan only changes by its owner's planning.
spec fn follows_planning_rules(before: Ring, after: Ring, action: Action) -> Bool {
  action is :start(_) | :secret(_) or identical(after.plans, before.plans)
}

// Nobody begins their planning as ready, even if they were in the last game.
spec fn Ring.has_nobody_ready_early(self) -> Bool {
  @phase is not :placing or every player in @players { not player.is_ready }
}
