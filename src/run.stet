// Runs a collie round a field. Every time here is measured from the start of the run.
part run_proofs

import ./collie { Collie, Cue, Option, View }
import ./course { Kind, Number }
import ./field { Field }
import ./grid { Cell }
import ./handler { Handler }
import ./plan { Plan }

pub const faults_per_mistake = 5

// A collie whose pick wins by less than this runs a wide line, and loses time for each point short.
pub const clear_margin = 10
const time_lost_per_point = 80ms

// The time lost for each eighth of a circle that a collie turns.
const time_per_turn = 100ms

table time_to_take(kind: Kind) -> Duration {
  :jump   => 300ms
  :tunnel => 900ms
  :poles  => 2s
}

// A cue, and when the handler gave it.
pub data Call { cue: Cue, at: Duration }

// `rival` is the strongest option apart from the right one.
pub data Choice { heard: Cue?, view: View, right: Option, rival: Option?, is_wrong: Bool }

// What goes wrong at the right obstacle when a collie comes in too fast.
pub type Spill = knocked_bar | missed_entry

// The way from one obstacle to another, and over it.
pub data Dash { time: Duration, spill: Spill?, collie_after: Collie }

// `collie` and `handler` are as they were when the collie committed.
pub data Leg {
  number: Number,
  collie: Collie,
  handler: Cell,
  call: Call?,
  committed_at: Duration,
  choice: Choice,
  spill: Spill?,
  cleared_at: Duration,
}

pub data Run { legs: List<Leg>, time: Duration }

pub fn Leg.wrong_turn(self) -> Option? {
  if @choice.is_wrong { @choice.rival } else { none }
}

pub fn Run.faults(self) -> Int {
  mistakes = @legs.count(leg => leg.choice.is_wrong) + @legs.count(leg => leg.spill is not none)
  faults_per_mistake * mistakes
}

// `uses nothing` keeps out the clock and random numbers, so the same field and plan always give the
// same run.
pub fn simulate_run(field: Field, plan: Plan) -> Run uses nothing {
  claim result.legs.size == course.obstacle_count

  // If a cue comes after the collie has committed, it chooses just as it would have in silence.
  claim every leg in result.legs {
    if leg.call is some(call) and call.at > leg.committed_at {
      leg.choice == choose(field, leg.collie, leg.number, leg.handler, none)
    }
  }

  // A cue that comes in time is always heard.
  claim every leg in result.legs {
    if leg.call is some(call) and call.at <= leg.committed_at { leg.choice.heard == call.cue }
  }

  // Each leg begins where the one before it left off. The proofs in run_proofs.stet build on this.
  claim first_stage(field, plan) returns _
  claim every i in 0..course.obstacle_count {
    run_leg(field, plan, i + 1, stage_after(field, plan, i)) returns _
      and result.legs[i] == run_leg(field, plan, i + 1, stage_after(field, plan, i)).0
  }

  claim result.time == result.legs[course.obstacle_count - 1].cleared_at

  var stage = first_stage(field, plan), legs = List<Leg>()
  for i in 0..course.obstacle_count {
    invariant legs.size == i and identical(stage, stage_after(field, plan, i))
    invariant every j in 0..i {
      run_leg(field, plan, j + 1, stage_after(field, plan, j)) returns _
        and legs[j] == run_leg(field, plan, j + 1, stage_after(field, plan, j)).0
    }

    (leg, next) = run_leg(field, plan, i + 1, stage)
    legs.push(leg)
    stage = next
  }

  Run { legs, time: stage.now }
}

// How things stand when a leg begins. The handler is on their way to that leg's spot, or at it.
data Stage { dog: Collie, person: Handler, now: Duration }

spec fn stage_after(field: Field, plan: Plan, legs_run: Int) -> Stage {
  if legs_run <= 0 or legs_run > course.obstacle_count { return first_stage(field, plan) }
  run_leg(field, plan, legs_run, stage_after(field, plan, legs_run - 1)).1
}

fn first_stage(field: Field, plan: Plan) -> Stage {
  Stage {
    dog: Collie { cell: field.course.start(), heading: field.course.heading, speed: :trot },
    person: handler.standing_at(plan.spot_for(field, 1)),
    now: 0s,
  }
}

fn run_leg(field: Field, plan: Plan, number: Number, take stage: Stage) -> (Leg, Stage) {
  dog = stage.dog
  now = stage.now
  var person = take stage.person
  committed_at = now + dog.speed.look

  // A handler who is early waits for the collie to clear the obstacle before.
  call = plan.cue_for(number).map(cue => Call { cue, at: max(person.arrives_at(), now) })
  handler_cell = person.cell_at(committed_at)
  choice = choose(field, dog, number, handler_cell, heard_by(committed_at, call))
  dash = follow(dog, choice)
  leg = Leg {
    number,
    collie: dog,
    handler: handler_cell,
    call,
    committed_at,
    choice,
    spill: dash.spill,
    cleared_at: committed_at + dash.time,
  }

  if number < course.obstacle_count {
    person.run_to(field.ground, plan.spot_for(field, number + 1), committed_at)
  }

  (leg, Stage { dog: dash.collie_after, person, now: leg.cleared_at })
}

fn heard_by(committed_at: Duration, call: Call?) -> Cue? {
  if call is some(given) and given.at <= committed_at { given.cue } else { none }
}

fn choose(field: Field, dog: Collie, number: Number, handler_cell: Cell, heard: Cue?) -> Choice {
  claim result.heard == heard

  options = dog.options(field, handler_cell, heard)
  wanted = field.numbered(number)
  Choice {
    heard,
    view: dog.view_of(field, handler_cell, heard),
    right: options.first_where(option => option.obstacle == wanted)
      else panic("a field has a path between any two stops"),
    rival: options.first_where(option => option.obstacle != wanted),
    is_wrong: options[0].obstacle != wanted,
  }
}

// Takes the collie from its choice to the far side of the right obstacle. After a wrong turn, it's
// called back to where it went wrong, and lined up.
fn follow(dog: Collie, choice: Choice) -> Dash {
  if choice.is_wrong and choice.rival is some(wrong) {
    out = dash_to(dog, wrong, choice.heard)
    back = collie.Speed.run.pace * wrong.distance
    again = dash_to(Collie { ..dog, speed: :trot }, Option { ..choice.right, turn: 0 }, none)
    return Dash { ..again, time: out.time + back + again.time }
  }

  direct = dash_to(dog, choice.right, choice.heard)
  Dash { ..direct, time: direct.time + choice.time_lost() }
}

// The time that a right choice loses by being a close one.
pub fn Choice.time_lost(self) -> Duration {
  rival = @rival else return 0s
  margin = @right.pull.total() - rival.pull.total()
  time_lost_per_point * max(clear_margin - margin, 0)
}

fn dash_to(dog: Collie, option: Option, heard: Cue?) -> Dash {
  target = option.obstacle
  speed = dog.speed_after(option.turn, heard)
  heading = dog.cell.direction_to(target.cell) else panic("an option is on another square")
  Dash {
    time: speed.pace * option.distance
      + time_per_turn * option.turn.abs()
      + time_to_take(target.kind),
    spill: spill_at(target.kind, speed, option.turn.abs() >= 2),
    collie_after: Collie {
      cell: target.cell,
      heading,
      speed: if target.kind is :poles { :trot } else { speed },
    },
  }
}

table spill_at(kind: Kind, speed: collie.Speed, is_sharp_turn: Bool) -> Spill? {
  :poles | :sprint | _    => :missed_entry
  :jump  | :sprint | true => :knocked_bar
  _      | _       | _    => none
}
