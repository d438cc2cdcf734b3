// The clocks, and moving a game on without a player. undo.tests has what an undo does to a clock.
import random
import tasks
import server/scenarios { close, wait }
import ../scenes {
  begin_trial, pass_in_turn, receive, send, set_field, start_meadow, types, wait_until, with_server,
  wrong_key,
}

// A rival who is slow.

test "a quiet player loses the turn a minute after a rival says hurry, and no sooner" {
  var ring = ring_of(2)
  _ = ring.types(ann, "start")
  _ = tasks.sleep(1h)
  expect ring.types(ann, "hurry").starts_with("No. The ring is waiting for you.")
  expect ring.types(bob, "hurry").starts_with("bob starts the clock. In 60 seconds")
  _ = tasks.sleep(59s)
  expect ring.types(bob, "hurry") == "No. The clock has 1 second left."
  _ = tasks.sleep(1s)
  expect ring.types(bob, "hurry").starts_with("Time's up. ann passes.\nIt's bob's turn.")
}

test "a clock that was started for one player is never held against the next" {
  var ring = ring_of(3)
  _ = ring.types(ann, "start")
  _ = ring.types(cy, "hurry")
  _ = tasks.sleep(1h)
  _ = match each(0..3) {
    0 => ring.types(ann, "pass")
    1 => ring.types(ann, "decoy jump e4")
    else => ring.leave(ann)
  }

  expect ring.types(cy, "hurry").starts_with("cy starts the clock.")
}

test "a player who goes quiet while planning runs the plan that they had" with scenarios {
  with_server(() => {
    _ = start_meadow(["ann", "bob"])
    set_field(["ann", "bob"])
    _ = send("bob", "path f2 l2\n")
    expect send("ann", "ready\nhurry\n").contains("In 300 seconds")
    wait(4m)
    expect send("ann", "hurry\n").starts_with("No. The clock has")
    wait(1m)
    expect send("ann", "hurry\n").contains("bob runs Moss: path f2 l2\n")
    expect send("bob", "start\nhurry\n").contains("No. The ring is waiting for you.")
    expect send("ann", "hurry\n").contains("ann starts the clock.")
  })
}

// A rival who is away.

test "a player who's cut off for a moment doesn't lose their turn to hurry" with scenarios {
  with_server(() => {
    keys = begin_trial(["ann", "bob"])
    close("bob")
    pass_in_turn(["ann"])
    expect types("ann", "hurry").starts_with("ann starts the clock. In 60 seconds")
    expect types("ann", "hurry").starts_with("No. The clock has")
    expect types("bob", "back park bob {keys[1]}").contains("It's bob's turn.")
  })
}

test "hurry only moves on at once when a player has been away for a minute" with scenarios {
  with_server(() => {
    _ = begin_trial(["ann", "bob"])
    pass_in_turn(["ann", "bob", "ann", "bob"])
    _ = types("ann", "ready")
    went = Clock.monotonic()
    close("bob")
    expect types("ann", "hurry").starts_with("ann starts the clock. In 300 seconds")
    wait_until(went, 59s)
    expect send("ann", "hurry\n").starts_with("No. The clock has")
    wait_until(went, 60100ms)
    expect send("ann", "hurry\n").starts_with("Time's up. Every plan runs as it stands.")

    rest = send("ann", "start\n{"pass\nhurry\n".repeat(2)}ready\nhurry\n".repeat(2))
    expect rest.contains("65.50\nThe cup is shared by ann and bob.")
  })
}

test "hurry only skips the clock once everyone that the ring waits for has been away a minute" {
  var ring = ring_of(3)
  _ = ring.begin_trial()
  _ = ring.hang_up(bob, Clock.monotonic())
  _ = tasks.sleep(1m)
  expect ring.types(cy, "hurry").starts_with("cy starts the clock. In 60 seconds")
  ring.pass_all_turns()
  _ = ring.types(ann, "ready")
  expect ring.types(ann, "hurry").starts_with("ann starts the clock. In 300 seconds")
  expect ring.types(cy, "hurry").starts_with("No. The ring is waiting for you.")
  if each(false, true) {
    _ = ring.types(cy, "ready")
  } else {
    _ = ring.hang_up(cy, Clock.monotonic())
    _ = tasks.sleep(1m - 1ms)
    expect ring.types(ann, "hurry") == "No. The clock has 241 seconds left."
    _ = tasks.sleep(1ms)
  }

  expect ring.types(ann, "hurry").starts_with("Time's up. Every plan runs as it stands.")
}

test "time away counts while the ring is kept with nobody in it" with scenarios {
  with_server(() => {
    keys = begin_trial(["ann", "bob"])
    pass_in_turn(["ann"])
    for name in ["ann", "bob"] { close(name) }
    wait(61s)
    _ = types("ann", "back park ann {keys[0]}")
    expect types("ann", "hurry").starts_with("Time's up. bob passes.\nIt's ann's turn.")
  })
}

test "coming and going doesn't start, stop or move a clock" with scenarios {
  with_server(() => {
    keys = begin_trial(["ann", "bob"])
    expect types("ann", "pass\nhurry").contains("In 60 seconds")
    began = Clock.monotonic()
    for _ in 0..5 {
      close("bob")
      expect types("bob", "back park bob {keys[1]}").starts_with("bob is back.")
      expect types("ann", "hurry").starts_with("No. The clock has")
      wait(5s)
    }

    wait_until(began, 60s)
    expect types("ann", "hurry").starts_with("Time's up. bob passes.")
  })
}

test "a player who drops every 50 seconds gets the whole five minutes, and no more" with scenarios {
  with_server(() => {
    keys = begin_trial(["ann", "bob"])
    pass_in_turn(["ann", "bob", "ann", "bob"])
    _ = types("ann", "ready")
    close("bob")
    expect types("ann", "hurry").starts_with("ann starts the clock. In 300 seconds")
    began = Clock.monotonic()
    for drop in 1..=5 {
      wait_until(began, 50s * drop - 2s)
      expect types("ann", "hurry").starts_with("No. The clock has")
      expect send("bob", "back park bob {keys[1]}\n").contains("bob is back.")
      close("bob")
    }

    wait_until(began, 298s)
    expect types("ann", "hurry").starts_with("No. The clock has")
    wait_until(began, 300s)
    expect send("ann", "hurry\n").starts_with("Time's up. Every plan runs as it stands.")
  })
}

test "hurry finishes a trial without a player who never returns, who then leaves" with scenarios {
  with_server(() => {
    keys = begin_trial(["ann", "bob"])
    expect types("bob", "quit") == "Goodbye.\n"
    close("bob")
    expect receive("ann") == "bob is away.\n"
    expect types("ann", "look").contains("\nbob is away.\nIt's ann's turn.")
    wait(1m)

    var heard = ""
    for round in 1..=3 {
      if round > 1 { _ = types("ann", "start") }
      for _ in 0..2 {
        expect types("ann", "hurry").starts_with("No. The ring is waiting for you.")
        pass_in_turn(["ann"])
        expect types("ann", "hurry").starts_with("Time's up. bob passes.")
      }

      expect types("ann", "ready") == "ann is ready.\nStill planning: bob.\n"
      heard = types("ann", "hurry")
    }

    expect heard.contains("65.50\nThe cup is shared by ann and bob.\nbob leaves with Moss.\n")
    expect types("ann", "look").contains("hedge\nIn the ring: ann. ")
    expect types("bob", "back park bob {keys[1]}") == wrong_key
    expect types("bob", "back park ann {keys[0]}") == wrong_key
    expect types("bob", "join park bob").starts_with("bob arrives with Moss.")

    // The next trial has keys of its own.
    expect not types("ann", "trial").contains(keys[0])
    expect types("cy", "back park ann {keys[0]}") == wrong_key
  })
}

test "being away costs nothing until it has lasted a minute, and after that nobody has to wait" (
  seed: u32,
) {
  var rng = random.new(seed), ring = ring_of(2 + rng.below(3))
  var went_at = Map<PlayerId, MonotonicTime>()
  keys = ring.begin_trial()
  while ring.trial is not none {
    _ = tasks.sleep([0s, 0s, 0s, 1ms, 30s - 1ms, 30s][rng.below(6)])
    now = Clock.monotonic()
    id = ring.members()[rng.below(ring.members().size)]
    if went_at.has(id) {
      if rng.below(4) == 0 {
        _ = ring.come_back(names[id], keys[id])
        _ = went_at.swap_remove(id)
      }
    } else if rng.below(5) == 0 {
      _ = ring.hang_up(id, now)
      went_at[id] = now
    } else {
      // This is the same ring with everyone there.
      var attended = copy ring
      for away in went_at.keys() { _ = attended.come_back(names[away], keys[away]) }

      awaited = ring.players.filter(player => {
        ring.turns.order.first() == player.id or (ring.phase is :planning and not player.is_ready)
      })

      are_long_gone = not awaited.is_empty()
        and awaited.all(player => went_at.get(player.id) is some(since) and now - since >= 60s)

      action = if rng.below(2) == 0 { Action.hurry } else { random_action(edit rng) }
      news = ring.answer(id, action)
      if action is :hurry and are_long_gone {
        expect news.starts_with("Time's up.")
      } else {
        expect news.cut('\n').0 == attended.answer(id, action).cut('\n').0
        expect ring.turns.order == attended.turns.order and ring.phase == attended.phase
        expect ring.turns.deadline == attended.turns.deadline
      }
    }
  }
}
