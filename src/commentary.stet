// Puts runs into words.
import ./collie { Option, Pull }
import ./grid { Turn }
import ./run { Leg, Run }

// A handler and their collie, with how they ran.
pub data Team { handler: Text, collie: Text, run: Run }

data Remark { at: Duration, text: Text }

// Every time in the game is a whole number of hundredths. Lures can take a score below zero.
pub fn seconds(time: Duration) -> Text {
  hundredths = time.ms().abs() / 10
  "{if time < 0s { "-" } else { "" }}{hundredths / 100}.{(hundredths % 100).zero_pad(2)}"
}

// All the runs on one clock, as if the collies ran side by side.
pub fn narrate(teams: [Team]) -> Text {
  teams
    .flat_map(team => remarks_on(team))
    .sorted_by(remark => remark.at)
    .map(remark => "{seconds(remark.at).pad_start(6)}  {remark.text}")
    .join("\n")
}

fn remarks_on(team: Team) -> List<Remark> {
  var remarks = List<Remark>()
  for leg in team.run.legs {
    if leg.call is some(call) {
      called = "{team.handler} calls \"{call.cue.name}!\""
      too_late = " Too late for {leg.choice.right.obstacle}: {team.collie} committed at {seconds(leg.committed_at)}."
      remarks.push(Remark {
        at: call.at,
        text: if leg.choice.heard is none { called + too_late } else { called },
      })
    }

    if leg.wrong_turn() is some(wrong) {
      remarks.push(Remark { at: leg.committed_at, text: tell_wrong_turn(team, leg, wrong) })
    }

    remarks.push(Remark { at: leg.cleared_at, text: tell_clearing(team, leg) })
  }

  faults = team.run.faults()
  verdict = if faults == 0 { "CLEAR ROUND!" } else { "{faults} faults." }
  remarks
    + [Remark { at: team.run.time, text: "{team.collie} is home for {team.handler}. {verdict}" }]
}

// The reason goes on a line of its own, below the text of the first.
fn tell_wrong_turn(team: Team, leg: Leg, wrong: Option) -> Text {
  right = leg.choice.right
  what = "WRONG TURN! {team.collie} takes {wrong.obstacle}, not {right.obstacle}."
  score = "Pull {wrong.pull.total()} to {right.pull.total()}"
  "{what} {run.faults_per_mistake} faults.\n          {score}: {reason(team, leg, wrong)}{blind_spot(team, leg)}."
}

// Names the part of the pull in which the wrong obstacle was furthest ahead.
fn reason(team: Team, leg: Leg, wrong: Option) -> Text {
  ours = leg.choice.right.pull
  theirs = wrong.pull
  if theirs.total() == ours.total() {
    is_nearer = wrong.distance < leg.choice.right.distance
    return if is_nearer {
      "a tie goes to the nearer one"
    } else {
      "a dead heat goes to the lower number"
    }
  }

  speed = leg.collie.speed_on_hearing(leg.choice.heard)
  leads: List<(Int, Text)> = [
    (theirs.cue - ours.cue, "{team.handler}'s cue pointed that way"),
    (theirs.handler - ours.handler, "{team.handler}, at {leg.handler}, was closer to it"),
    (theirs.line - ours.line, "it was the straighter line {speed.words}"),
    (theirs.nearness - ours.nearness, "it was nearer"),
    (theirs.appeal - ours.appeal, "no collie can resist a {wrong.obstacle.kind.name}"),
  ]
  leads.max_by(lead => lead.0)?.1 else panic("the list isn't empty")
}

fn blind_spot(team: Team, leg: Leg) -> Text {
  match leg.choice.view {
    :in_view => ""
    :behind_collie => ", and {team.handler} was out of sight behind, at {leg.handler}"
    :behind_hedge => ", and {team.handler} was hidden by a hedge, at {leg.handler}"
  }
}

fn tell_clearing(team: Team, leg: Leg) -> Text {
  obstacle = leg.choice.right.obstacle
  faults = "{run.faults_per_mistake} faults."
  deed = match leg.spill {
    some(:knocked_bar) => "turns too fast, and KNOCKS THE BAR off {obstacle}. {faults}"
    some(:missed_entry) => "comes in too fast, and MISSES THE ENTRY to {obstacle}. {faults}"
    none => match obstacle.kind {
      :jump => "sails over {obstacle}."
      :tunnel => "shoots out of {obstacle}."
      :poles => "snakes through {obstacle}."
    }
  }

  if leg.choice.is_wrong { return "{team.collie}, called back, {deed}" }
  if leg.choice.time_lost() > 0s and leg.choice.rival is some(rival) {
    return "{team.collie} drifts toward {rival.obstacle}, but {deed}"
  }

  "{team.collie} {deed}"
}

// The numbers behind each of a run's choices, for a player who is making a plan.
pub fn analyze(ran: Run) -> Text {
  var text = "Each pull is appeal + nearness + line + handler + cue."
  for leg in ran.legs {
    text.add("\n{analyze_choice(leg)}")
    text.add("\n{analyze_option(leg.choice.right)}")
    if leg.spill is some(spill) { text.add("  TOO FAST: {spill.name.replace("_", " ")}") }
    if leg.choice.rival is some(rival) { text.add("\n{analyze_option(rival)}") }
    if leg.choice.is_wrong { text.add("  WRONG TURN") }
  }

  "{text}\nThat's {seconds(ran.time)} seconds and {ran.faults()} faults."
}

fn analyze_choice(leg: Leg) -> Text {
  view = match leg.choice.view {
    :in_view => "in view"
    :behind_collie => "unseen behind"
    :behind_hedge => "hidden by a hedge"
  }

  heading = leg.collie.heading.name.replace("_", "-")
  var text = "{leg.number}. Commits at {seconds(leg.committed_at)}, heading {heading} {leg.collie.speed.words}."
  text.add(" You're at {leg.handler}, {view}.")
  if leg.call is some(call) {
    text.add(" \"{call.cue.name}\" at {seconds(call.at)}")
    text.add(if leg.choice.heard is none { " is TOO LATE." } else { " is heard." })
  }

  text
}

fn analyze_option(option: Option) -> Text {
  Pull { appeal, nearness, line, handler, cue } = option.pull
  terms = [nearness, line, handler, cue].map(
    term => " {if term < 0 { "-" } else { "+" }}{padded(term.abs())}"
  )
  what = "{option.obstacle}, {turn_words(option.turn)}"
  "    {padded(option.pull.total())} ={padded(appeal)}{terms.join("")}  {what}"
}

fn padded(number: Int) -> Text { "{number}".pad_start(3) }

table turn_words(turn: Turn) -> Str {
  -3 => "back left"
  -2 => "left"
  -1 => "half left"
  0  => "straight ahead"
  1  => "half right"
  2  => "right"
  3  => "back right"
  4  => "straight behind"
}
