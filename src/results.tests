import ./helpers { cell, cells, field_with, plan_with }
import ./plan { Card }
import ./run

// The one decoy is bob's. It lures the collie unless the handler calls "right".
fn team(handler: Str, calls_right: Bool) -> Team {
  field = field_with(:meadow, [(:tunnel, cell("s2"))])
  cards: List<Card> = if calls_right { [Card { cue: :right, leg: 3 }] } else { [] }
  plan = plan_with(field, cells("h2 n3 p5 p10 k10 e8"), cards)
  Team { handler, collie: "Fly", run: run.simulate_run(field, plan) }
}

test "the score is time and faults, less two seconds for each rival that's lured" {
  expect announce([team("ann", false), team("bob", false), team("cy", true)]).lines() == [
    "   team                          time  faults   lures   score",
    "1. cy and Fly                   13.44       0       0   13.44",
    "2. bob and Fly                  18.74       5       1   21.74",
    "3. ann and Fly                  18.74       5       0   23.74",
    "The rosette goes to cy.",
  ]
}

test "equal scores share the rosette" {
  lines = announce([team("ann", true), team("cy", false), team("dee", true)]).lines()
  expect lines[1..4].map(line => line[..6]) == ["1. ann", "1. dee", "3. cy "]
  expect lines[4] == "The rosette is shared by ann and dee."
}
