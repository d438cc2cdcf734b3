import random
import ./course { Course, Kind }
import ./field { Field }
import ./grid { Cell }
import ./helpers { cell, cells, field_with, plan_with, random_field, random_plan }
import ./plan { Card }
import ./rulebook

fn ann_runs(field: Field, path: Str, cards: [Card] = []) -> Team {
  Team {
    handler: "ann",
    collie: "Fly",
    run: run.simulate_run(field, plan_with(field, cells(path), cards)),
  }
}

fn first_reason(decoy: (Kind, Str), path: Str, cards: [Card] = []) -> Text {
  field = field_with(:meadow, [(decoy.0, cell(decoy.1))])
  lines = narrate([ann_runs(field, path, cards)]).lines()
  at = lines.find_where(line => line.contains("WRONG TURN")) else return "no wrong turn"
  lines[at + 1].trim()
}

expect seconds(12050ms) == "12.05"
expect seconds(0s - 280ms) == "-0.28"

// No score is as low as 18 lures' worth, and no run takes five minutes.
test "every time and score reads back as it's printed" {
  for hundredths in -3600..=30_000 {
    expect seconds(10ms * hundredths) == (F64(hundredths) / 100.0).to_fixed(2)
  }
}

test "a wrong turn is put down to what tempted the collie most" {
  expect first_reason((:jump, "d2"), "u1") == "Pull 49 to 38: it was nearer."
  expect first_reason((:jump, "e5"), "e6") == "Pull 78 to 50: ann, at e6, was closer to it."
  expect first_reason((:jump, "e5"), "u1", [Card { cue: :right, leg: 1 }])
    == "Pull 68 to 40: ann's cue pointed that way."
  expect first_reason((:tunnel, "e4"), "u1") == "Pull 44 to 40: no collie can resist a tunnel."
  expect first_reason((:poles, "e3"), "u1") == "Pull 40 to 40: a tie goes to the nearer one."
  expect first_reason((:poles, "e2"), "a2")
    == "Pull 41 to 38: it was nearer, and ann was out of sight behind, at a2."
  expect first_reason((:tunnel, "s2"), "j7")
    == "Pull 56 to 44: it was the straighter line at a sprint, and ann was hidden by a hedge, at j7."
}

test "a late cue is told as late" {
  field = field_with(:meadow, [(:tunnel, cell("s2"))])
  story = narrate([ann_runs(field, "h1 h1 m1", [Card { cue: :right, leg: 3 }])])
  expect story.contains(
    "  4.90  WRONG TURN! Fly takes bob's tunnel at s2, not tunnel 3. 5 faults.\n"
  )
  expect story.contains(
    "  5.10  ann calls \"right!\" Too late for tunnel 3: Fly committed at 4.90.\n"
  )
}

test "runs are told together, in order of time" {
  meadow = field.new(:meadow)
  bob = Team {
    ..ann_runs(meadow, "f2", [Card { cue: :go, leg: 1 }]),
    handler: "bob",
    collie: "Moss",
  }

  expect narrate([ann_runs(meadow, "f2 l2"), bob]).lines().first_items(5) == [
    "  0.00  bob calls \"go!\"",
    "  2.10  Moss sails over jump 1.",
    "  2.60  Fly sails over jump 1.",
    "  3.90  Moss sails over jump 2.",
    "  4.60  Fly sails over jump 2.",
  ]
}

test "every fault is told, and every wrong turn has a reason" (
  chosen: Course,
  decoys: [(Kind, Cell); 8],
  spots: [Cell; 6],
  cards: [Card; 3],
) {
  field = field_with(chosen, decoys)
  ran = run.simulate_run(field, plan_with(field, spots, cards))
  lines = narrate([Team { handler: "ann", collie: "Fly", run: ran }]).lines()
  wrong_turns = ran.legs.count(leg => leg.choice.is_wrong)
  expect lines.count(line => line.contains("WRONG TURN")) == wrong_turns
  expect lines.count(line => line.trim().starts_with("Pull ")) == wrong_turns
  expect 5 * lines.count(line => line.ends_with(" 5 faults.") and not line.contains("home"))
    == ran.faults()
  expect ran.legs.all(leg => leg.cleared_at.ms() % 10 == 0)
}

// What may truly be said of a wrong turn. A reason has to be a fact about the field, and no other
// part of the pull may have counted for more.
fn true_reasons(name: Str, leg: rulebook.Leg) -> List<Text> {
  (wrong, right) = (leg.rival, leg.right)
  if wrong.total == right.total {
    if wrong.distance < right.distance { return ["a tie goes to the nearer one"] }
    is_lower = wrong.obstacle.role is :numbered(a) and right.obstacle.role is :numbered(b) and a < b
    return if is_lower { ["a dead heat goes to the lower number"] } else { [] }
  }

  is_pointed_at = (leg.heard == :left and wrong.turn < 0)
    or (leg.heard == :right and wrong.turn > 0)
    or (leg.heard == :go and wrong.turn == 0)
  is_closer = leg.view == :in_view
    and leg.handler.squares_to(wrong.obstacle.cell) < leg.handler.squares_to(right.obstacle.cell)
  is_straighter = wrong.turn.abs() < right.turn.abs()
  is_nearer = wrong.distance < right.distance
  kind = wrong.obstacle.kind
  is_more_fun = kind != right.obstacle.kind and (kind == :tunnel or right.obstacle.kind == :poles)

  (theirs, ours) = (wrong.pull, right.pull)
  reasons: List<(Bool, Int, Text)> = [
    (is_pointed_at, theirs.cue - ours.cue, "{name}'s cue pointed that way"),
    (is_closer, theirs.handler - ours.handler, "{name}, at {leg.handler}, was closer to it"),
    (is_straighter, theirs.line - ours.line, "it was the straighter line at a {leg.speed.name}"),
    (is_nearer, theirs.nearness - ours.nearness, "it was nearer"),
    (is_more_fun, theirs.appeal - ours.appeal, "no collie can resist a {kind.name}"),
  ]
  reasons
    .filter(((is_true, lead, _)) => is_true and reasons.all(other => other.1 <= lead))
    .map(each => each.2)
}

fn on_clock(ms: Int) -> Text { seconds(1ms * ms) }

// Checks what the story says of one team's cues and wrong turns.
fn expect_true_account(story: [Str], team: Team, book: [rulebook.Leg]) {
  (name, dog) = (team.handler, team.collie)
  expect story.count(line => line.contains("WRONG TURN! {dog}")) == book.count(leg => leg.is_wrong)
  for leg in book {
    (wrong, right) = (leg.rival, leg.right)
    committed = on_clock(leg.committed_at)
    is_late = leg.called_at is some(at) and at > leg.committed_at
    too_late = "Too late for {right.obstacle}: {dog} committed at {committed}."
    expect story.any(line => line.ends_with(too_late)) == is_late
    if not leg.is_wrong { continue }

    news = "{committed}  WRONG TURN! {dog} takes {wrong.obstacle}, not {right.obstacle}. 5 faults."
    at = story.find(news) else panic("never told: {news}")
    aside = match leg.view {
      :in_view => ""
      :behind_collie => ", and {name} was out of sight behind, at {leg.handler}"
      :behind_hedge => ", and {name} was hidden by a hedge, at {leg.handler}"
    }

    expect true_reasons(name, leg)
      .map(why => "Pull {wrong.total} to {right.total}: {why}{aside}.")
      .has(story[at + 1])
  }

  faults = rulebook.faults_of(book)
  verdict = if faults == 0 { "CLEAR ROUND!" } else { "{faults} faults." }
  expect story.has("{on_clock(book[5].cleared_at)}  {dog} is home for {name}. {verdict}")
}

// Two teams run together, so that each reason has to stay with its own wrong turn.
fn expect_true_story(edit rng: random.Rng, field: Field) -> Text {
  plans = [random_plan(edit rng, field), random_plan(edit rng, field)]
  teams = [
    Team { handler: "ann", collie: "Fly", run: run.simulate_run(field, plans[0]) },
    Team { handler: "cy", collie: "Moss", run: run.simulate_run(field, plans[1]) },
  ]
  story = narrate(teams)
  lines = story.lines().map(line => line.trim())
  for i, team in teams {
    expect_true_account(lines, team, rulebook.work_out(field, plans[i]))
  }

  story
}

test "the reason for any wrong turn is the true one" (seed: u32) {
  var rng = random.new(seed)
  field = random_field(edit rng)
  _ = expect_true_story(edit rng, field)
}

test "every kind of reason is given, and only where it's true" {
  set_time_limit(120s)
  var rng = random.new(2), stories = ""
  for _ in 0..60 {
    field = random_field(edit rng)
    for _ in 0..6 { stories.add(expect_true_story(edit rng, field)) }
  }

  for words in ["a tie", "a dead heat", "pointed", "closer", "straighter", "was nearer", "resist"] {
    expect stories.contains(words)
  }

  for words in ["out of sight", "by a hedge", "Too late", "CLEAR ROUND"] {
    expect stories.contains(words)
  }
}

test "an analysis shows the sums" {
  expect analyze(ann_runs(field_with(:meadow, [(:tunnel, cell("e4"))]), "u11").run).lines()[1..4]
    == [
      "1. Commits at 0.80, heading east at a trot. You're at u11, hidden by a hedge.",
      "     40 =  5 + 25 + 10 +  0 +  0  jump 1, straight ahead",
      "     44 = 10 + 29 +  5 +  0 +  0  bob's tunnel at e4, half right  WRONG TURN",
    ]
}
