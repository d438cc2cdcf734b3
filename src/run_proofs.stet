// Proves when a cue is given, when a collie commits, and that a cue after that changes nothing.
// Nothing calls this code.
part of run

spec fn is_run_of(field: Field, plan: Plan, run: Run) -> Bool {
  simulate_run(field, plan) returns _ and run == simulate_run(field, plan)
}

// When the collie had cleared this many obstacles.
spec fn cleared(run: Run, count: Int) -> Duration { run.legs.get(count - 1)?.cleared_at else 0s }

spec fn look_time(speed: collie.Speed) -> Duration {
  match speed {
    :trot => 800ms
    :run => 500ms
    :sprint => 300ms
  }
}

// A collie commits one look after it clears the obstacle before, whatever is said meanwhile.
pub proof fn commits_after_a_look(field: Field, plan: Plan, run: Run, i: Int) {
  require is_run_of(field, plan, run), 0 <= i < 6
  claim run.legs[i].committed_at == cleared(run, i) + look_time(run.legs[i].collie.speed)

  begins_once_cleared(field, plan, run, i)
}

proof fn begins_once_cleared(field: Field, plan: Plan, run: Run, i: Int) {
  require is_run_of(field, plan, run), 0 <= i < 6
  claim stage_after(field, plan, i).now == cleared(run, i)
}

// When the handler gets to the spot for `run.legs[i]`. They begin on the first, and leave each spot
// once they've reached it and the collie has committed.
spec fn in_place_at(field: Field, plan: Plan, run: Run, i: Int) -> Duration {
  if not (0 < i < 6 and i <= run.legs.size) { return 0s }
  before = in_place_at(field, plan, run, i - 1)
  route = field.ground.route(plan.spot_for(field, i), plan.spot_for(field, i + 1)) else []
  handler.arrival(route, before, run.legs[i - 1].committed_at)
}

// Each card is called for its own obstacle, as soon as the handler is in place and the collie has
// cleared the one before. Nothing else is called.
pub proof fn calls_once_in_place(field: Field, plan: Plan, run: Run, i: Int) {
  require is_run_of(field, plan, run), 0 <= i < 6
  claim run.legs[i].call?.cue == plan.cue_for(i + 1)
  claim if run.legs[i].call is some(call) {
    call.at == max(in_place_at(field, plan, run, i), cleared(run, i))
  }

  handler_keeps_to_plan(field, plan, run, i)
}

proof fn handler_keeps_to_plan(field: Field, plan: Plan, run: Run, i: Int) {
  require is_run_of(field, plan, run), 0 <= i < 6
  claim stage_after(field, plan, i).person.destination() == plan.spot_for(field, i + 1)
  claim stage_after(field, plan, i).person.arrives_at() == in_place_at(field, plan, run, i)

  if i > 0 { handler_keeps_to_plan(field, plan, run, i - 1) }
}

spec fn is_late(leg: Leg) -> Bool { leg.call is some(call) and call.at > leg.committed_at }

spec fn silenced(leg: Leg) -> Leg { Leg { ..leg, call: none } }

// Whether `quieter` has the same card as `plan` for this leg, or leaves out one that was late.
spec fn keeps_timely_cue(plan: Plan, quieter: Plan, number: Number, leg: Leg) -> Bool {
  quieter.cue_for(number) == plan.cue_for(number)
    or (quieter.cue_for(number) is none and is_late(leg))
}

// Take any of the late cards out of a plan, and every choice, time and fault of the run is the
// same.
pub proof fn late_cues_change_nothing(
  field: Field,
  plan: Plan,
  run: Run,
  quieter: Plan,
  quiet_run: Run,
) {
  require is_run_of(field, plan, run), is_run_of(field, quieter, quiet_run)
  require quieter.spots == plan.spots
  require every i in 0..6 { keeps_timely_cue(plan, quieter, i + 1, run.legs[i]) }
  claim quiet_run.time == run.time
  claim every i in 0..6 { silenced(quiet_run.legs[i]) == silenced(run.legs[i]) }

  prove every i in 0..7 {
    identical(stage_after(field, plan, i), stage_after(field, quieter, i))
  } by {
    if i > 0 {
      same_leg(field, plan, quieter, i, stage_after(field, plan, i - 1))
    }
  }

  prove every i in 0..6 { silenced(quiet_run.legs[i]) == silenced(run.legs[i]) } by {
    same_leg(field, plan, quieter, i + 1, stage_after(field, plan, i))
  }
}

proof fn same_leg(field: Field, plan: Plan, quieter: Plan, number: Number, stage: Stage) {
  require quieter.spots == plan.spots
  claim if run_leg(field, plan, number, stage) returns (leg, next)
      and run_leg(field, quieter, number, stage) returns (quiet_leg, quiet_next)
      and keeps_timely_cue(plan, quieter, number, leg) {
    silenced(leg) == silenced(quiet_leg) and identical(next, quiet_next)
  }
}
