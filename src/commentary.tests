import ./course { Course, Kind }
import ./field { Field }
import ./grid { Cell }
import ./helpers { cell, cells, field_with, plan_with }
import ./plan { Card }

fn ann_runs(field: Field, path: Str, cards: [Card] = []) -> Team {
  Team {
    handler: "ann",
    collie: "Fly",
    run: run.simulate_run(field, plan_with(field, cells(path), cards)),
  }
}

fn first_reason(decoy: (Kind, Str), path: Str, cards: [Card] = []) -> Text {
  field = field_with(:meadow, [(decoy.0, cell(decoy.1))])
  lines = narrate([ann_runs(field, path, cards)]).lines()
  at = lines.find_where(line => line.contains("WRONG TURN")) else return "no wrong turn"
  lines[at + 1].trim()
}

expect seconds(12050ms) == "12.05"
expect seconds(0s - 280ms) == "-0.28"

// No score is as low as 18 lures' worth, and no run takes five minutes.
test "every time and score reads back as it's printed" {
  for hundredths in -3600..=30_000 {
    expect seconds(10ms * hundredths) == (F64(hundredths) / 100.0).to_fixed(2)
  }
}

test "a wrong turn is put down to what tempted the collie most" {
  expect first_reason((:jump, "d2"), "u1") == "Pull 49 to 38: it was nearer."
  expect first_reason((:jump, "e5"), "e6") == "Pull 78 to 50: ann, at e6, was closer to it."
  expect first_reason((:jump, "e5"), "u1", [Card { cue: :right, leg: 1 }])
    == "Pull 68 to 40: ann's cue pointed that way."
  expect first_reason((:tunnel, "e4"), "u1") == "Pull 44 to 40: no collie can resist a tunnel."
  expect first_reason((:poles, "e3"), "u1") == "Pull 40 to 40: a tie goes to the nearer one."
  expect first_reason((:poles, "e2"), "a2")
    == "Pull 41 to 38: it was nearer, and ann was out of sight behind, at a2."
  expect first_reason((:tunnel, "s2"), "j7")
    == "Pull 56 to 44: it was the straighter line at a sprint, and ann was hidden by a hedge, at j7."
}

test "a late cue is told as late" {
  field = field_with(:meadow, [(:tunnel, cell("s2"))])
  story = narrate([ann_runs(field, "h1 h1 m1", [Card { cue: :right, leg: 3 }])])
  expect story.contains(
    "  4.90  WRONG TURN! Fly takes bob's tunnel at s2, not tunnel 3. 5 faults.\n"
  )
  expect story.contains(
    "  5.10  ann calls \"right!\" Too late for tunnel 3: Fly committed at 4.90.\n"
  )
}

test "runs are told together, in order of time" {
  meadow = field.new(:meadow)
  bob = Team {
    ..ann_runs(meadow, "f2", [Card { cue: :go, leg: 1 }]),
    handler: "bob",
    collie: "Moss",
  }

  expect narrate([ann_runs(meadow, "f2 l2"), bob]).lines().first_items(5) == [
    "  0.00  bob calls \"go!\"",
    "  2.10  Moss sails over jump 1.",
    "  2.60  Fly sails over jump 1.",
    "  3.90  Moss sails over jump 2.",
    "  4.60  Fly sails over jump 2.",
  ]
}

test "every fault is told, and every wrong turn has a reason" (
  chosen: Course,
  decoys: [(Kind, Cell); 8],
  spots: [Cell; 6],
  cards: [Card; 3],
) {
  field = field_with(chosen, decoys)
  ran = run.simulate_run(field, plan_with(field, spots, cards))
  lines = narrate([Team { handler: "ann", collie: "Fly", run: ran }]).lines()
  wrong_turns = ran.legs.count(leg => leg.choice.is_wrong)
  expect lines.count(line => line.contains("WRONG TURN")) == wrong_turns
  expect lines.count(line => line.trim().starts_with("Pull ")) == wrong_turns
  expect 5 * lines.count(line => line.ends_with(" 5 faults.") and not line.contains("home"))
    == ran.faults()
  expect ran.legs.all(leg => leg.cleared_at.ms() % 10 == 0)
}

test "an analysis shows the sums" {
  expect analyze(ann_runs(field_with(:meadow, [(:tunnel, cell("e4"))]), "u11").run).lines()[1..4]
    == [
      "1. Commits at 0.80, heading east at a trot. You're at u11, hidden by a hedge.",
      "     40 =  5 + 25 + 10 +  0 +  0  jump 1, straight ahead",
      "     44 = 10 + 29 +  5 +  0 +  0  bob's tunnel at e4, half right  WRONG TURN",
    ]
}
