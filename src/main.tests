// These tests run the real main on a simulated network and clock.
import tasks
import server/scenarios { checkpoint, close, send_sigterm, wait, write_bytes }
import ./drawn_games { Move, back_move, hang_up, play, random_moves, seats }
import ./help
import ./helpers { clear_meadow }
import ./scenes {
  begin_trial, gather, get_ready, pass_in_turn, play_idly, receive, send, set_field, start_meadow,
  types, with_server, wrong_key,
}

test "a visitor can read up on the game, but has to join a ring to play" with scenarios {
  with_server(() => {
    expect send("ann", "help\n") == "{help.welcome}\n{help.commands}\n"
    expect send("ann", "rules\n").contains("appeal    tunnel 10, jump 5, poles 0\n")
    expect send("ann", "rules\n").contains("type: trial. It has 3 rounds,")
    expect send("ann", "help\n").contains("\nundo ")
      and send("ann", "rules\n").contains("type: undo.")
    expect send("ann", "courses\n").starts_with("meadow: ")
    expect send("ann", "start\n").starts_with("No. Join a ring first")
  })
}

test "a bad line is refused, and the connection carries on" with scenarios {
  with_server(() => {
    gather("park", ["ann"])
    expect send("ann", "sit\n\n") == "No. That isn't a command. Type help for the list.\n"
    expect send("ann", "{"x".repeat(5000)}\n") == "No. A line can't be longer than 256 bytes.\n"
    expect send("ann", "{"leave".pad_end(257)}\n") == "No. A line can't be longer than 256 bytes.\n"
    expect send("ann", "{"look".pad_end(256)}\r\n").contains("In the ring: ann.")
    expect send("ann", "join barn ann\n") == "No. You're in the ring park. Leave it first.\n"
    expect send("other", "join park ANN\n").ends_with("is already called ann.\n")

    reply = write_bytes("ann", "quit\n", 1s)
    expect reply.bytes() == "Goodbye.\n" and reply.is_closed()
  })
}

test "a player can wait for hours, and a shutdown doesn't wait for them" with scenarios {
  with_server(() => {
    gather("park", ["ann"])
    wait(3h)
    since = checkpoint()
    send_sigterm()
    expect receive("ann") == "The server is shutting down. Goodbye.\n"
    close("ann")
    expect since.exit_codes() == [0]
  })
}

test "of several players who place at once, only the one whose turn it is gets to" with scenarios {
  with_server(() => {
    players = ["ann", "bob", "cy"]
    gather("park", players)
    _ = send("ann", "start\n")
    _ = simulate(only: [], () => tasks.map(players, name => send(name, "decoy jump e4\n")))
    look = send("ann", "look\n")
    expect look.count("(J)") == 1 and look.contains("It's bob's turn.")
  })
}

test "a rival hears nothing while a player plans" with scenarios {
  with_server(() => {
    _ = start_meadow(["ann", "bob"])
    set_field(["ann", "bob"])
    expect send("ann", "path f2 l2\ncue right 3\nplan\nwalk\nscout\nuncue 3\nuncue 3\n") != ""
    expect receive("bob") == ""
  })
}

test "players who are ready at the same moment all hear the same runs, once" with scenarios {
  with_server(() => {
    players = ["ann", "bob"]
    _ = start_meadow(players)
    set_field(players)
    first = simulate(only: [], () => tasks.map(players, name => send(name, "ready\n")))
    story = first[0] + receive("ann")
    expect story == first[1] + receive("bob")
    expect story.count("They're off!") == 1 and story.contains("The rosette goes to ann.")
  })
}

fn is_planning(line: Str) -> Bool {
  ["path", "cue", "uncue", "plan", "walk", "scout"].has(line.cut(' ').0)
}

// Leaves out the runs, if this collie is in them. They come after the first blank line.
fn apart_from_runs_of(collie: Str, news: Str) -> Text {
  if news.contains("{collie} is home for") { news.cut_text("\n\n").0 } else { news }
}

// Plays the moves again with ann making no plan, and returns all that bob heard the first time.
fn expect_plan_kept_secret(moves: [Move]) -> Text {
  heard = play(moves)
  unplanned = play(moves.map(move => {
    if move.seat == 0 and is_planning(move.line) { Move { seat: 0, line: "" } } else { move }
  }))

  var collie = "Fly"
  for i in 0..moves.size {
    arrival = heard[i][0].cut_text(" arrives with ").1
    if moves[i].seat == 0 and arrival is some(rest) { collie = rest.cut('.').0 }
    for rival in [1, 2] {
      expect apart_from_runs_of(collie, heard[i][rival])
        == apart_from_runs_of(collie, unplanned[i][rival])
    }
  }

  heard.map(each => each[1]).join("")
}

test "in any game, rivals hear the same whatever ann plans" (seed: u32) with scenarios {
  set_time_limit(120s)
  _ = expect_plan_kept_secret(random_moves(seed))
}

test "rivals hear nothing of ann's plan, however the planning ends" with scenarios {
  ending = each("ready", "look", "leave", hang_up)
  var moves = List.filled_by(3, seat => Move { seat, line: "join park {seats[seat]}" })
  moves.push(Move { seat: 0, line: "start paddock" })
  for turn in 0..6 { moves.push(Move { seat: turn % 3, line: "pass" }) }
  for line in ["path e6 q7", "cue go 1", "cue go 2", "walk", ending] {
    moves.push(Move { seat: 0, line })
  }

  for line in ["plan", "walk", "scout", "look", "ready"] + List.filled(44, "hurry") {
    moves.push(Move { seat: 1, line })
  }

  heard = expect_plan_kept_secret(moves)
  (before, runs) = heard.cut_text("Time's up. Every plan runs as it stands.")
  expect not before.contains("e6")
  expect runs?.contains("ann runs Fly: path e6 q7, cue go 1") == true
}

test "a trial has three rounds, with standings after each, and then a cup" with scenarios {
  with_server(() => {
    gather("park", ["ann", "bob"])
    expect types("ann", "trial").starts_with("Round 1 of 3. ann starts a game on the meadow:")
    set_field(["ann", "bob"])
    _ = types("ann", clear_meadow)
    standings = """
         team                        meadow   total
      1. ann and Fly                  21.74   21.74
      2. bob and Moss                 24.22   24.22
      """
    ending = "The rosette goes to ann.\n\n{standings}\n\nFor the next round, type: start\n"
    expect get_ready(["ann", "bob"]).ends_with(ending)
    expect receive("ann").ends_with(ending)

    expect types("cy", "join park cy") == "No. That ring is in the middle of a trial.\n"
    expect types("bob", "trial") == "No. There's already a trial under way.\n"
    expect types("bob", "start fold").starts_with("No. A trial takes the courses in order.")
    expect types("bob", "look").ends_with("ann, bob. For the next round, type: start\n")
    expect types("bob", "standings") == "{standings}\n" and receive("ann") == ""

    expect types("bob", "start").starts_with("Round 2 of 3. bob starts a game on the paddock:")
    pass_in_turn(["ann", "bob", "ann", "bob"])
    _ = types("bob", "path h3 n3 r5 p9 i9 e6")
    expect get_ready(["ann", "bob"])
      .contains("45.94\n2. ann and Fly                  21.74   30.64   52.38\n")

    expect types("ann", "start").starts_with("Round 3 of 3. ann starts a game on the fold:")
    expect play_idly(["bob", "ann"]).ends_with("""
         team                        meadow paddock    fold   total
      1. bob and Moss                 24.22   21.72   21.10   67.04
      2. ann and Fly                  21.74   30.64   21.10   73.48
      The cup goes to bob.

      For another game, type: start, or for all three courses: trial

      """)

    expect types("ann", "standings") == "No. There's no trial under way.\n"
    single = types("ann", "start")
    expect single.starts_with("ann starts a game on the meadow:") and single.contains("ann's turn")
    expect types("ann", "trial").starts_with("No. Not now.")
    expect not play_idly(["ann", "bob"]).contains("total")
  })
}

test "equal totals share a place and go in joining order, and a leaver's row goes" with scenarios {
  cy_leaves = each(false, true)
  with_server(() => {
    players = ["ann", "bob", "cy"]
    keys = begin_trial(players)
    for _ in 0..2 { pass_in_turn(players) }
    for name in ["ann", "cy"] { _ = types(name, clear_meadow) }
    expect get_ready(players).contains("""
      1. ann and Fly                  13.44   13.44
      1. cy and Jess                  13.44   13.44
      3. bob and Moss                 13.76   13.76
      """)

    if cy_leaves {
      _ = types("cy", "leave")
      expect types("cy", "back park cy {keys[2]}") == wrong_key
      expect types("ann", "standings").lines()[1..] == [
        "1. ann and Fly                  13.44   13.44",
        "2. bob and Moss                 13.76   13.76",
      ]
    }

    _ = types("bob", "start")
    order: List<Str> = if cy_leaves { ["ann", "bob"] } else { ["ann", "cy", "bob"] }
    expect play_idly(order).contains("meadow paddock   total")
  })
}

test "a trial can begin on any course, and its cup can be shared" with scenarios {
  with_server(() => {
    gather("park", ["ann", "bob"])
    expect types("ann", "look").ends_with("type: start, or for all three courses: trial\n")
    _ = types("ann", "trial fold")
    expect types("bob", "standings").lines() == [
      "   team                         total",
      "1. ann and Fly                   0.00",
      "1. bob and Moss                  0.00",
    ]

    for _ in 0..2 {
      _ = play_idly(["ann", "bob"])
      _ = types("bob", "start")
    }

    expect play_idly(["ann", "bob"]).contains("""
         team                          fold  meadow paddock   total
      1. ann and Fly                  21.10   13.76   30.64   65.50
      1. bob and Moss                 21.10   13.76   30.64   65.50
      The cup is shared by ann and bob.
      """)
  })
}

test "a trial's first round follows on from the last game" with scenarios {
  with_server(() => {
    gather("park", ["ann", "bob"])
    _ = types("ann", "start")
    _ = play_idly(["ann", "bob"])
    expect types("ann", "trial").contains("on the paddock:")
    pass_in_turn(["bob", "ann", "bob", "ann"])
  })
}

test "rivals hear nothing of ann's plan in a trial, whoever comes and goes" with scenarios {
  var moves = List.filled_by(3, seat => Move { seat, line: "join park {seats[seat]}" })
  moves.push(Move { seat: 0, line: "trial paddock" })
  for turn in 0..6 { moves.push(Move { seat: turn % 3, line: "pass" }) }
  for line in ["path e6 q7", "cue go 1"] { moves.push(Move { seat: 0, line }) }
  for seat in 0..3 { moves += [Move { seat, line: hang_up }, back_move(seat)] }
  moves.push(Move { seat: 0, line: each("leave", hang_up) })
  for seat in 1..3 {
    for line in [hang_up, "back park ann KEY{seat}", back_move(seat).line, "standings", "plan"] {
      moves.push(Move { seat, line })
    }
  }

  heard = expect_plan_kept_secret(moves)
  expect heard.contains("ann is back.")
    and heard.count("Your plan") == 3
    and not heard.contains("e6")
}

test "between rounds, undo, hurry and ready are refused with how to go on" with scenarios {
  with_server(() => {
    _ = begin_trial(["ann", "bob"])
    _ = play_idly(["ann", "bob"])
    status = "In the ring: ann, bob. For the next round, type: start\n"
    expect types("ann", "undo") == "No. There's no game under way. {status}"
    expect types("ann", "hurry") == "No. The ring is waiting for you. {status}"
    expect types("ann", "ready") == "No. Not now. {status}"
  })
}
