import ./helpers { cell, cells }

test "a plan is described leg by leg, and a short path ends where it stops" {
  meadow = field.new(:meadow)
  var plan = empty()
  expect plan.spot_for(meadow, 3) == cell("b2")

  plan.set_path(meadow, cells("f3 l3 p5"))
  plan.add_card(Card { cue: :right, leg: 3 })
  expect plan.describe(meadow).lines() == [
    "Your plan, with 1 of 3 cards spent:",
    "  for jump 1, be at f3",
    "  for jump 2, be at l3",
    "  for tunnel 3, be at p5 and call \"right\"",
    "  for tunnel 4, be at p5",
    "  for jump 5, be at p5",
    "  for jump 6, be at p5",
  ]
}

test "a path has to be one that a handler can run" {
  var meadow = field.new(:meadow), plan = empty()
  for at in cells("t11 u10") { meadow.add_decoy(:jump, at, "bob") }
  expect plan.set_path(meadow, cells("a1 g6")) fails Refusal { reason: "You can't stand on g6." }
  expect plan.set_path(meadow, cells("t11")) fails Refusal { reason: "You can't stand on t11." }
  expect plan.set_path(meadow, cells("a1 u11")) fails Refusal {
    reason: "You can't get from a1 to u11.",
  }

  expect plan.set_path(meadow, cells("a1 a2 a3 a4 a5 a6 a7")) fails Refusal { .. }
  expect plan.spots.is_empty()
}

test "three different cards can be spent, swapped and taken back" {
  var plan = empty()
  plan.add_card(Card { cue: :left, leg: 1 })
  expect plan.add_card(Card { cue: :left, leg: 2 }) fails Refusal { .. }
  plan.add_card(Card { cue: :go, leg: 2 })
  plan.add_card(Card { cue: :here, leg: 3 })
  expect plan.add_card(Card { cue: :steady, leg: 4 }) fails Refusal { .. }

  plan.add_card(Card { cue: :steady, leg: 3 })
  expect plan.cue_for(3) == :steady
  plan.remove_card(1)
  expect plan.remove_card(1) fails Refusal { .. }
  plan.add_card(Card { cue: :left, leg: 6 })
  expect plan.cards.map(card => card.leg) == [2, 3, 6]
}
