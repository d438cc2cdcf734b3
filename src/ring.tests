const names: List<Text> = ["ann", "bob", "cy", "dee"]
const ann = 0
const bob = 1
const cy = 2

fn ring_of(count: Int) -> Ring {
  var ring = new()
  for id in 0..count {
    _ = ring.join(id, names[id]) catch _ { panic("there's room") }
  }

  ring
}

// Returns what the player hears after typing the line.
fn Ring.types(edit self, id: ClientId, line: Str) -> Text {
  said = {
    :in_ring(action) = command.parse(line) else panic("not a ring's command")
    @act(id, action)
  } catch Refusal { reason } {
    return "No. {reason}"
  }

  match said {
    :to_player(text) | :to_ring(text) => text
  }
}

test "players place two decoys each, in turn" {
  var ring = ring_of(2)
  expect ring.types(ann, "pass").starts_with("No. Not now.")
  expect ring.types(bob, "start").starts_with("bob starts a game on the meadow")
  expect ring.types(bob, each("pass", "decoy jump e4")) == "No. It's ann's turn."
  expect ring.types(ann, "decoy tunnel e4").contains("It's bob's turn.")
  expect ring.types(bob, "pass").contains("It's ann's turn.")
  expect ring.types(ann, "decoy tunnel s2").starts_with("No. You've already placed your tunnel.")
  expect ring.types(ann, "decoy jump s2").contains("It's bob's turn.")
  expect ring.types(bob, "decoy tunnel k4").contains("The field is set.")
  expect ring.types(each(ann, bob), "decoy poles a11").starts_with("No. Not now.")
  expect ring.field.obstacles.size == 9
}

test "a decoy that blocks the only path is refused, and doesn't cost the turn" {
  var ring = ring_of(2)
  _ = ring.types(ann, "start fold")
  expect ring.types(ann, "decoy jump k5").contains("It's bob's turn.")
  expect ring.types(bob, "decoy jump l9")
    == "No. That would block the only path between tunnel 5 and jump 6."
  expect ring.types(bob, "decoy jump a1").contains("It's ann's turn.")
}

test "a game goes on without a player who leaves, and takes no newcomers" {
  var ring = ring_of(3)
  _ = ring.types(ann, "start")
  expect ring.join(9, "eve") fails Refusal { reason: "That ring is in the middle of a game." }
  expect ring.types(cy, "start").starts_with("No. Not now.")
  expect ring.leave(ann).contains("It's bob's turn.")
  for id in [bob, cy, bob] { _ = ring.types(id, "pass") }
  expect ring.leave(cy).contains("The field is set.")
}

// Everyone has passed, apart from ann's tunnel straight ahead of jump 2.
fn planning_ring(count: Int) -> Ring {
  var ring = ring_of(count)
  _ = ring.types(ann, "start meadow")
  _ = ring.types(ann, "decoy tunnel s2")
  for turn in 1..2 * count { _ = ring.types(turn % count, "pass") }
  ring
}

test "each player has a plan of their own, once the decoys are down" {
  var early = ring_of(2)
  _ = early.types(ann, "start")
  expect early.types(ann, each("path a1", "cue go 1", "walk", "scout")).starts_with("No. Not now.")

  var ring = planning_ring(2)
  expect ring.types(ann, "path f2 l2").contains("for tunnel 3, be at l2")
  expect ring.types(ann, "cue right 3").contains("be at l2 and call \"right\"")
  expect ring.types(ann, "path s2") == "No. You can't stand on s2."
  expect ring.types(bob, "plan").contains("0 of 3 cards spent:\n  for jump 1, be at b2")
  expect ring.types(ann, "uncue 3").contains("0 of 3 cards")
}

test "a walk leaves out the decoys, and a scout leaves out the plan" {
  var ring = planning_ring(2)
  scouted = ring.types(bob, "scout")
  expect scouted.contains("ann's tunnel at s2, straight ahead  WRONG TURN")

  _ = ring.types(bob, "path f2 l2 q4 p8 k10 e8")
  walked = ring.types(bob, "walk")
  expect walked.ends_with("and 0 faults.") and not walked.contains("s2")
  expect ring.types(bob, "scout") == scouted
}
