// Being cut off in a trial, and coming back. hurry.tests has how long the others must wait, and
// src/hall.tests how long a ring is kept with nobody in it.
import tasks
import server/scenarios { close, wait }
import ../helpers { clear_meadow }
import ../scenes {
  begin_trial, pass_in_turn, play_idly, receive, round_in, send, types, with_server, wrong_key,
}

// bob makes a plan in round 1 and is cut off, and then ann is ready. Returns their keys.
fn cut_bob_off() -> List<Text> {
  keys = begin_trial(["ann", "bob"])
  pass_in_turn(["ann", "bob", "ann", "bob"])
  _ = types("bob", clear_meadow)
  _ = receive("ann")
  close("bob")
  expect receive("ann") == "bob is away.\n"
  expect types("ann", "ready") == "ann is ready.\nStill planning: bob.\n"
  keys
}

// Getting a seat back.

test "only the right ring, name and key get a seat back, with its plan" with scenarios {
  with_server(() => {
    [anns, bobs] = cut_bob_off() else panic("there are two players")
    for words in [
      "park bob {anns}",
      "park zed {bobs}",
      "lawn bob {bobs}",
      "park bob {bobs[..7]}",
      "park b:b {bobs}",
      "p:rk bob {bobs}",
    ] {
      expect types("bob", "back {words}") == wrong_key
    }

    expect send("ann", "back park bob {bobs}\n") == "No. You're in the ring park. Leave it first.\n"

    recap = types("bob", "back park bob {bobs}".upper_ascii())
    expect receive("ann") == "bob is back.\n"
    expect recap == "bob is back.\n" + types("bob", "standings\nlook\nplan")
    expect recap.contains("for jump 1, be at h2") and not recap.contains("away")
    expect types("bob", "ready").contains("13.44\n2. ann and Fly                  13.76   13.76\n")
  })
}

test "a player who was ready stays ready while they're away" {
  var ring = ring_of(2)
  _ = ring.begin_trial()
  ring.pass_all_turns()
  for line in [clear_meadow, "ready"] { _ = ring.types(bob, line) }
  _ = ring.hang_up(bob, Clock.monotonic())
  expect ring.types(ann, "ready").contains("The rosette goes to bob.")
}

test "a key takes the seat from a connection that still seems open" with scenarios {
  with_server(() => {
    keys = begin_trial(["ann", "bob"])
    expect types("second", "back park bob {keys[1]}").ends_with("SQUARE, or: pass\n")
    expect send("ann", "pass\n").starts_with("bob is back.\nann passes.")
    expect receive("bob")
      == "Another connection has taken your seat. You're no longer in the ring park.\n"
    expect types("bob", "look").starts_with("No. Join a ring first")
    close("bob")
    expect receive("ann") == "" and not types("ann", "look").contains("away")
    expect types("second", "pass").starts_with("bob passes.")
  })
}

test "a connection that lost its seat can join the same ring after the trial" with scenarios {
  with_server(() => {
    keys = begin_trial(["ann"])
    _ = types(
      "second",
      "back park ann {keys[0]}\n{"pass\npass\nready\nstart\n".repeat(2)}pass\npass\nready",
    )
    expect types("ann", "join park bob").contains("In the ring: ann, bob.")
  })
}

test "of several connections that come back at once, one ends up with the seat" with scenarios {
  with_server(() => {
    keys = begin_trial(["ann", "bob"])
    _ = simulate(only: [], () => tasks.map_index(4, i => {
      if i == 0 { close("bob") } else { _ = send("p{i}", "back park bob {keys[1]}\n") }
    }))

    expect receive("ann").ends_with("bob is back.\n".repeat(3))
    expect [1, 2, 3].count(i => types("p{i}", "look").contains("It's ann's turn.")) == 1
    expect not types("ann", "look").contains("away")
  })
}

// What a player is shown when they come back.

test "a player who comes back is shown the latest runs, every time" with scenarios {
  with_server(() => {
    back = "back park bob {cut_bob_off()[1]}"
    wait(1m)
    story = types("ann", "hurry")
    expect story.starts_with("Time's up. Every plan runs as it stands.\n")
    expect story.contains("13.44\n2. ann and Fly                  13.76   13.76\n")
    expect types("ann", "start").contains("It's bob's turn.")
    expect types("ann", "hurry").starts_with("Time's up. bob passes.")

    runs = round_in(story)
    recap = types("bob", back)
    expect recap == "bob is back.\nThe latest runs:\n{runs}{types("bob", "look")}"
    pass_in_turn(["ann"])
    expect types("ann", "hurry").starts_with("ann starts the clock. In 60 seconds")

    close("bob")
    expect types("bob", back) == "bob is back.\nThe latest runs:\n{runs}{types("bob", "look")}"
  })
}

test "the latest runs are those of the last round alone, and come before the plan" with scenarios {
  with_server(() => {
    keys = begin_trial(["ann", "bob"])
    _ = play_idly(["ann", "bob"])
    _ = types("ann", "start")
    story = play_idly(["ann", "bob"])
    _ = types("ann", "start")
    pass_in_turn(["ann", "bob", "ann", "bob"])

    runs = round_in(story)
    recap = types("second", "back park bob {keys[1]}")
    expect recap == "bob is back.\nThe latest runs:\n{runs}{types("second", "look\nplan")}"
  })
}
