// Placing decoys in turn. src/field.tests has which squares can take one.
import random
import tasks
import server/scenarios
import ../scenes { gather, send, with_server }

test "players place two decoys each, in turn" {
  var ring = ring_of(2)
  expect ring.types(ann, "pass").starts_with("No. Not now.")
  expect ring.types(bob, "start").starts_with("bob starts a game on the meadow")
  expect ring.types(bob, each("pass", "decoy jump e4")) == "No. It's ann's turn."
  expect ring.types(ann, "decoy tunnel e4").contains("It's bob's turn.")
  expect ring.types(bob, "pass").contains("It's ann's turn.")
  expect ring.types(ann, "decoy tunnel s2").starts_with("No. You've already placed your tunnel.")
  expect ring.types(ann, "decoy jump s2").contains("It's bob's turn.")
  expect ring.types(bob, "decoy tunnel k4").contains("The field is set.")
  expect ring.types(each(ann, bob), "decoy poles a11").starts_with("No. Not now.")
  expect ring.field.obstacles.size == 9
}

test "a decoy that blocks the only path is refused, and doesn't cost the turn" {
  var ring = ring_of(2)
  _ = ring.types(ann, "start fold")
  expect ring.types(ann, "decoy jump k5").contains("It's bob's turn.")
  expect ring.types(bob, "decoy jump l9")
    == "No. That would block the only path between tunnel 5 and jump 6."
  expect ring.types(bob, "decoy jump a1").contains("It's ann's turn.")
}

test "of several players who place at once, only the one whose turn it is gets to" with scenarios {
  with_server(() => {
    players = ["ann", "bob", "cy"]
    gather("park", players)
    _ = send("ann", "start\n")
    _ = simulate(only: [], () => tasks.map(players, name => send(name, "decoy jump e4\n")))
    look = send("ann", "look\n")
    expect look.count("(J)") == 1 and look.contains("It's bob's turn.")
  })
}

test "whatever the others do, nobody gets a third decoy, and ann alone can finish the game" (
  seed: u32,
  steps: u8,
) {
  var rng = random.new(seed), ring = ring_of(4)
  for _ in 0..steps {
    id = rng.below(4)
    if not ring.members().has(id) {
      _ = ring.join(id, names[id]) catch _ {}
    } else if id != ann and rng.below(30) == 0 {
      _ = ring.leave(id)
    } else {
      _ = ring.answer(id, random_action(edit rng))
    }

    expect names.all(name => ring.field.obstacles.count(each => each.role == :decoy(name)) <= 2)
  }

  // There are at most eight turns and the planning, and each takes two calls to hurry.
  for _ in 0..18 {
    for line in ["pass", "ready", "hurry"] { _ = ring.types(ann, line) }
    _ = tasks.sleep(5m)
  }

  expect ring.phase == :gathering
}
