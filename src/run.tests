import random
import ./course { Course }
import ./helpers { cell, cells, field_with, plan_with, random_cell_near, random_field, random_plan }
import ./picture
import ./plan { Card }
import ./rulebook

fn run_on(field: Field, path: Str, cards: [Card] = []) -> Run {
  simulate_run(field, plan_with(field, cells(path), cards))
}

fn Leg.is_cue_late(self) -> Bool { @call is some(call) and call.at > @committed_at }

test "a leg's time is the look, the distance and the obstacle" {
  legs = run_on(field.new(:meadow), "f2 l2").legs
  expect legs[0].committed_at == 800ms
  expect legs[0].cleared_at == 800ms + 50 * 30ms + 300ms
  expect legs[1].committed_at == 2600ms + 500ms
  expect legs[1].cleared_at == 3100ms + 60 * 20ms + 300ms
}

test "a wrong turn costs five faults, and the time out and back" {
  run = run_on(field_with(:meadow, [(:tunnel, cell("d2"))]), "a11")
  expect run.legs[0].wrong_turn()?.obstacle.cell == cell("d2")

  // The decoy is 20 tenths away, and the way round it to jump 1 is 58.
  expect run.legs[0].cleared_at == 800ms + (20 * 30ms + 900ms) + 20 * 30ms + (58 * 30ms + 300ms)
  expect Run { ..run, legs: [run.legs[0]] }.faults() == 5
}

test "a collie heads the way that leads from one obstacle to the next" {
  headings = run_on(field.new(:meadow), "").legs.map(leg => leg.collie.heading)
  expect headings == [:east, :east, :east, :south_east, :south_west, :west]
}

test "a close choice loses time" {
  leg = run_on(field_with(:meadow, [(:poles, cell("f4"))]), "u11").legs[0]
  expect leg.choice.right.pull.total() == 40 and leg.choice.rival?.pull.total() == 31
  expect leg.cleared_at == 2600ms + 80ms
}

test "a sprint knocks a bar on a sharp turn or misses the poles, unless the collie is steadied" {
  fold = field.new(:fold)
  expect run_on(fold, "").legs[5].spill == :knocked_bar
  expect run_on(fold, "").faults() == 5
  expect run_on(fold, "", [Card { cue: :steady, leg: 6 }]).legs[5].spill is none
  expect run_on(fold, "", [Card { cue: :go, leg: 1 }]).legs[0].spill == :missed_entry
}

// The collie commits to its third obstacle at 4.9 s. The handler leaves their second spot at 3.1 s.
test "a cue turns the collie if the handler gets to their spot in time, and not otherwise" {
  field = field_with(:meadow, [(:tunnel, cell("s2"))])
  right = [Card { cue: :right, leg: 3 }]

  in_time = run_on(field, "h1 h1 l1", right).legs[2]
  expect in_time.call?.at == 4700ms and not in_time.choice.is_wrong

  late = run_on(field, "h1 h1 m1", right).legs[2]
  expect late.call?.at == 5100ms and late.committed_at == 4900ms and late.choice.is_wrong
}

test "a cue at the very moment of commitment is in time" {
  expect heard_by(1s, Call { cue: :go, at: 1s }) == :go
  expect heard_by(1s, Call { cue: :go, at: 1001ms }) is none
}

test "every course can be run clean" {
  (chosen, path, cards) = each<(Course, Str, List<Card>)>(
    (:meadow, "f2 l2 q4 p8 k10 e8", []),
    (
      :paddock,
      "h5 p7 p7 q9 u5 h5",
      [Card { cue: :here, leg: 1 }, Card { cue: :steady, leg: 4 }, Card { cue: :go, leg: 5 }],
    ),
    (:fold, "d5 g3 n2 q5 p9 l10", [Card { cue: :steady, leg: 6 }]),
  )
  expect run_on(field.new(chosen), path, cards).faults() == 0
}

test "late cues change nothing in the whole run" (
  chosen: Course,
  decoys: [(Kind, Cell); 8],
  spots: [Cell; 6],
  cards: [Card; 3],
) {
  field = field_with(chosen, decoys)
  plan = plan_with(field, spots, cards)
  run = simulate_run(field, plan)
  in_time = plan.cards.filter(card => not run.legs[card.leg - 1].is_cue_late())
  quieter = simulate_run(field, plan_with(field, spots, in_time))
  expect quieter.time == run.time
  expect quieter.legs.map(leg => Leg { ..leg, call: none })
    == run.legs.map(leg => Leg { ..leg, call: none })
}

test "a cue can't reach back to an earlier leg" (
  chosen: Course,
  decoys: [(Kind, Cell); 4],
  spots: [Cell; 6],
  card: Card,
) {
  field = field_with(chosen, decoys)
  silent = simulate_run(field, plan_with(field, spots))
  cued = simulate_run(field, plan_with(field, spots, [card]))
  expect cued.legs[..card.leg - 1] == silent.legs[..card.leg - 1]
}

fn Option.as_lure(self) -> rulebook.Lure {
  rulebook.Lure {
    obstacle: @obstacle,
    turn: @turn,
    distance: @distance,
    pull: @pull,
    total: @pull.total(),
  }
}

fn expect_run_by_the_book(field: Field, plan: Plan) -> Run {
  run = simulate_run(field, plan)
  book = rulebook.work_out(field, plan)
  for i, leg in run.legs {
    expect book[i] == rulebook.Leg {
      committed_at: leg.committed_at.ms(),
      called_at: leg.call.map(call => call.at.ms()),
      heard: leg.choice.heard,
      handler: leg.handler,
      view: leg.choice.view,
      speed: leg.collie.speed_on_hearing(leg.choice.heard),
      right: leg.choice.right.as_lure(),
      rival: (leg.choice.rival else panic("there are other obstacles")).as_lure(),
      is_wrong: leg.choice.is_wrong,
      spill: leg.spill,
      cleared_at: leg.cleared_at.ms(),
    }
  }

  expect run.time.ms() == book[5].cleared_at and run.faults() == rulebook.faults_of(book)
  run
}

test "any run is the one that the rules describe" (seed: u32) {
  var rng = random.new(seed)
  field = random_field(edit rng)
  _ = expect_run_by_the_book(field, random_plan(edit rng, field))
}

// A few drawn runs could miss the rare turns of play, so this checks that these runs have them all.
test "runs with every turn of play are the ones that the rules describe" {
  set_time_limit(120s)
  var rng = random.new(1), legs = List<Leg>()
  for _ in 0..60 {
    field = random_field(edit rng)
    for _ in 0..12 {
      legs += expect_run_by_the_book(field, random_plan(edit rng, field)).legs
    }
  }

  for cue in Cue.all {
    expect legs.any(leg => leg.call?.cue == cue and leg.is_cue_late())
    expect legs.any(leg => leg.choice.heard == cue and leg.choice.is_wrong)
    expect legs.any(leg => leg.choice.heard == cue and not leg.choice.is_wrong)
  }

  expect legs.any(leg => leg.call?.at == leg.committed_at)
  expect legs.any(leg => leg.choice.rival?.pull.total() == leg.choice.right.pull.total())
  expect View.all.all(view => legs.any(leg => leg.choice.view == view))
  expect Spill.all.all(spill => legs.any(leg => leg.spill == spill))
  for turn in -3..=4 { expect legs.any(leg => leg.wrong_turn()?.turn == turn) }
}

// Two fields that look the same on the map, though their decoys went down in different orders. The
// decoys crowd round one stop, so that some of them pull alike.
fn look_alike_fields(edit rng: random.Rng) -> (Field, Field) {
  bare = field.new(Course.all[rng.below(3)])
  stop = bare.stops[rng.below(6)]
  tries = List.filled_by(8, _ => (Kind.all[rng.below(3)], random_cell_near(edit rng, stop, 3)))
  first = field_with(bare.course, tries)

  var decoys = first.obstacles[6..].map(decoy => (decoy.kind, decoy.cell))
  rng.shuffle(edit decoys)
  (first, field_with(bare.course, decoys))
}

test "a run depends on nothing but the map and the plan" (seed: u32) {
  var rng = random.new(seed)
  for _ in 0..10 {
    (first, second) = look_alike_fields(edit rng)
    plan = random_plan(edit rng, first)
    expect picture.draw(first) == picture.draw(second)
    expect simulate_run(first, plan) == simulate_run(second, plan)
  }
}
