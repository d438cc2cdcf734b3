import random
import ./command { Name }
import ./helpers { cell, cells, field_with, in_seconds, plan_with }
import ./plan { Card }
import ./run

// The one decoy is bob's. It lures the collie unless the handler calls "right".
fn team(handler: Str, calls_right: Bool) -> Team {
  field = field_with(:meadow, [(:tunnel, cell("s2"))])
  cards: List<Card> = if calls_right { [Card { cue: :right, leg: 3 }] } else { [] }
  plan = plan_with(field, cells("h2 n3 p5 p10 k10 e8"), cards)
  Team { handler, collie: "Fly", run: run.simulate_run(field, plan) }
}

test "the score is time and faults, less two seconds for each rival that's lured" {
  expect announce([team("ann", false), team("bob", false), team("cy", true)]).lines() == [
    "   team                          time  faults   lures   score",
    "1. cy and Fly                   13.44       0       0   13.44",
    "2. bob and Fly                  18.74       5       1   21.74",
    "3. ann and Fly                  18.74       5       0   23.74",
    "The rosette goes to cy.",
  ]
}

test "equal scores share the rosette" {
  lines = announce([team("ann", true), team("cy", false), team("dee", true)]).lines()
  expect lines[1..4].map(line => line[..6]) == ["1. ann", "1. dee", "3. cy "]
  expect lines[4] == "The rosette is shared by ann and dee."
}

// The last of these has left the game, and only their decoys remain.
const handlers: List<Name> = ["ann", "anna", "bob", "abcdefghijklmnop", "gone"]

type Seat = Int where 0 <= it <= 4
type Outcome = clear | spill | wrong_number | tempted_by(Seat) | lured_by(Seat)

// All that matters to the results about one run.
data Sheet { hundredths: Int, legs: List<Outcome> }

fn team_from(handler: Str, sheet: Sheet, sample: run.Leg) -> Team {
  legs = sheet.legs.map(outcome => {
    var leg = copy sample
    edit rival = leg.choice.rival else panic("there are other obstacles")
    rival.obstacle.role = match outcome {
      :tempted_by(seat) | :lured_by(seat) => :decoy(handlers[seat])
      :clear | :spill | :wrong_number => :numbered(2)
    }

    leg.choice.is_wrong = outcome is :wrong_number | :lured_by(_)
    leg.spill = if outcome == :spill { :knocked_bar } else { none }
    leg
  })

  Team { handler, collie: "Moss", run: run.Run { legs, time: 10ms * sheet.hundredths } }
}

// Works out the table from the sheets, and compares every word of it.
fn expect_results(sheets: [Sheet]) {
  var rows = List<(Int, Text)>(), winners = List<Text>()
  for seat, sheet in sheets {
    faults = 5 * sheet.legs.count(leg => leg is :spill | :wrong_number | :lured_by(_))
    var lures = 0
    for other, theirs in sheets {
      if other != seat {
        lures += theirs.legs.count(leg => leg is :lured_by(by) and by == seat)
      }
    }

    score = sheet.hundredths + 100 * faults - 200 * lures
    figures = "{in_seconds(sheet.hundredths)} {faults} {lures} {in_seconds(score)}"
    rows.push((score, "{handlers[seat]} and Moss {figures}"))
  }

  rows.sort_by(each => each.0)
  var expected: List<Text> = ["team time faults lures score"], place = 1
  for i, (score, line) in rows {
    if i > 0 and score != rows[i - 1].0 { place = i + 1 }
    expected.push("{place}. {line}")
    if place == 1 { winners.push(line.cut(' ').0) }
  }

  expected.push(match winners {
    [winner] => "The rosette goes to {winner}."
    else => "The rosette is shared by {winners.join(" and ")}."
  })

  sample = team("ann", true).run.legs[0]
  lines =
    announce(List.filled_by(sheets.size, i => team_from(handlers[i], sheets[i], sample))).lines()
  expect lines.map(line => line.words().list().join(" ")) == expected
  expect lines[..=sheets.size].all(line => line.size == lines[0].size)
}

// Most times are whole seconds that are close together, so that scores often tie.
test "any game's results add up" (seed: u32, outcomes: [[Outcome; 6]; 4]) {
  var rng = random.new(seed)
  expect_results(List.filled_by(1 + rng.below(4), seat => Sheet {
    hundredths: if rng.below(4) == 0 { 800 + rng.below(15_000) } else { 100 * (12 + rng.below(6)) },
    legs: copy outcomes[seat],
  }))
}

test "the results add up for any number of lures" {
  (lures, owner) = (each(0..=18), each(0..4))
  expect_results(List.filled_by(4, seat => Sheet {
    hundredths: 1195,
    legs: List.filled_by(6, leg => {
      is_lured = seat != owner and 6 * (seat - owner - 1).floor_mod(4) + leg < lures
      if is_lured { Outcome.lured_by(owner) } else { :clear }
    }),
  }))
}

test "four teams get the right places in any order, and with any ties" {
  times = [each(0..4), each(0..4), each(0..4), each(0..4)]
  expect_results(times.map(time => Sheet { hundredths: 1200 + time, legs: [] }))
}
