// Making a plan, and keeping it secret. proofs.stet proves the secrecy too.
import random
import tasks
import server/scenarios
import ../drawn_games { Move, back_move, hang_up, play, random_moves, seats }
import ../scenes { receive, send, set_field, start_meadow, with_server }

fn is_planning(line: Str) -> Bool {
  ["path", "cue", "uncue", "plan", "walk", "scout"].has(line.cut(' ').0)
}

// Leaves out the runs, if this collie is in them. They come after the first blank line.
fn apart_from_runs_of(collie: Str, news: Str) -> Text {
  if news.contains("{collie} is home for") { news.cut_text("\n\n").0 } else { news }
}

// Plays the moves again with ann making no plan, and returns all that bob heard the first time.
fn expect_plan_kept_secret(moves: [Move]) -> Text {
  heard = play(moves)
  unplanned = play(moves.map(move => {
    if move.seat == 0 and is_planning(move.line) { Move { seat: 0, line: "" } } else { move }
  }))

  var collie = "Fly"
  for i in 0..moves.size {
    arrival = heard[i][0].cut_text(" arrives with ").1
    if moves[i].seat == 0 and arrival is some(rest) { collie = rest.cut('.').0 }
    for rival in [1, 2] {
      expect apart_from_runs_of(collie, heard[i][rival])
        == apart_from_runs_of(collie, unplanned[i][rival])
    }
  }

  heard.map(each => each[1]).join("")
}

// Making a plan.

test "each player has a plan of their own, once the decoys are down" {
  var early = ring_of(2)
  _ = early.types(ann, "start")
  expect early.types(ann, each("path a1", "cue go 1", "walk", "scout")).starts_with("No. Not now.")

  var ring = planning_ring(2)
  expect ring.types(ann, "path f2 l2").contains("for tunnel 3, be at l2")
  expect ring.types(ann, "cue right 3").contains("be at l2 and call \"right\"")
  expect ring.types(ann, "path s2") == "No. You can't stand on s2."
  expect ring.types(bob, "plan").contains("0 of 3 cards spent:\n  for jump 1, be at b2")
  expect ring.types(ann, "uncue 3").contains("0 of 3 cards")
}

test "a walk leaves out the decoys, and a scout leaves out the plan" {
  var ring = planning_ring(2)
  scouted = ring.types(bob, "scout")
  expect scouted.contains("ann's tunnel at s2, straight ahead  WRONG TURN")

  _ = ring.types(bob, "path f2 l2 q4 p8 k10 e8")
  walked = ring.types(bob, "walk")
  expect walked.ends_with("and 0 faults.") and not walked.contains("s2")
  expect ring.types(bob, "scout") == scouted
}

// Keeping it secret.

test "nothing that bob can do shows him anything of ann's plan" (
  secrets: [Planning; 4],
  probes: [Action; 4],
) {
  var untouched = planning_ring(3), planned = copy untouched
  for step in secrets { _ = planned.answer(ann, :secret(step)) }

  expect planned.types(ann, "ready") == untouched.types(ann, "ready")
  for action in probes {
    expect planned.answer(bob, action) == untouched.answer(bob, action)
  }
}

test "a plan stays secret until the clock runs out, even if its owner leaves" (seed: u32) {
  var rng = random.new(seed), untouched = planning_ring(3), planned = copy untouched
  made = planned.plan_at_random(edit rng, ann)
  for line in ["ready", "hurry", "hurry", "look"] {
    expect planned.types(bob, line) == untouched.types(bob, line)
  }

  _ = tasks.sleep(299s)
  for ring in [planned, untouched] {
    var early = copy ring
    expect early.types(bob, "hurry") == "No. The clock has 1 second left."
  }

  expect planned.leave(ann) == untouched.leave(ann)
  for line in ["look", "hurry", "plan", "walk", "scout"] {
    expect planned.types(bob, line) == untouched.types(bob, line)
  }

  _ = tasks.sleep(1s)
  expect planned.types(bob, "hurry").contains("ann runs Fly: {made.summary()}\n")
}

test "a rival hears nothing while a player plans" with scenarios {
  with_server(() => {
    _ = start_meadow(["ann", "bob"])
    set_field(["ann", "bob"])
    expect send("ann", "path f2 l2\ncue right 3\nplan\nwalk\nscout\nuncue 3\nuncue 3\n") != ""
    expect receive("bob") == ""
  })
}

test "in any game, rivals hear the same whatever ann plans" (seed: u32) with scenarios {
  set_time_limit(120s)
  _ = expect_plan_kept_secret(random_moves(seed))
}

test "rivals hear nothing of ann's plan, however the planning ends" with scenarios {
  ending = each("ready", "look", "leave", hang_up)
  var moves = List.filled_by(3, seat => Move { seat, line: "join park {seats[seat]}" })
  moves.push(Move { seat: 0, line: "start paddock" })
  for turn in 0..6 { moves.push(Move { seat: turn % 3, line: "pass" }) }
  for line in ["path e6 q7", "cue go 1", "cue go 2", "walk", ending] {
    moves.push(Move { seat: 0, line })
  }

  for line in ["plan", "walk", "scout", "look", "ready"] + List.filled(44, "hurry") {
    moves.push(Move { seat: 1, line })
  }

  heard = expect_plan_kept_secret(moves)
  (before, runs) = heard.cut_text("Time's up. Every plan runs as it stands.")
  expect not before.contains("e6")
  expect runs?.contains("ann runs Fly: path e6 q7, cue go 1") == true
}

test "rivals hear nothing of ann's plan in a trial, whoever comes and goes" with scenarios {
  var moves = List.filled_by(3, seat => Move { seat, line: "join park {seats[seat]}" })
  moves.push(Move { seat: 0, line: "trial paddock" })
  for turn in 0..6 { moves.push(Move { seat: turn % 3, line: "pass" }) }
  for line in ["path e6 q7", "cue go 1"] { moves.push(Move { seat: 0, line }) }
  for seat in 0..3 { moves += [Move { seat, line: hang_up }, back_move(seat)] }
  moves.push(Move { seat: 0, line: each("leave", hang_up) })
  for seat in 1..3 {
    for line in [hang_up, "back park ann KEY{seat}", back_move(seat).line, "standings", "plan"] {
      moves.push(Move { seat, line })
    }
  }

  heard = expect_plan_kept_secret(moves)
  expect heard.contains("ann is back.")
    and heard.count("Your plan") == 3
    and not heard.contains("e6")
}
