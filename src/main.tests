// These tests run the real main on a simulated network and clock.
import tasks
import server/scenarios { checkpoint, close, send_sigterm, wait, write_bytes }
import ./drawn_games { Move, back_move, hang_up, play, random_moves, seats }
import ./help
import ./scenes { gather, receive, send, set_field, start_meadow, with_server }

test "a visitor can read up on the game, but has to join a ring to play" with scenarios {
  with_server(() => {
    expect send("ann", "help\n") == "{help.welcome}\n{help.commands}\n"
    expect send("ann", "rules\n").contains("appeal    tunnel 10, jump 5, poles 0\n")
    expect send("ann", "rules\n").contains("type: trial. It has 3 rounds,")
    expect send("ann", "help\n").contains("\nundo ")
      and send("ann", "rules\n").contains("type: undo.")
    expect send("ann", "courses\n").starts_with("meadow: ")
    expect send("ann", "start\n").starts_with("No. Join a ring first")
  })
}

test "a bad line is refused, and the connection carries on" with scenarios {
  with_server(() => {
    gather("park", ["ann"])
    expect send("ann", "sit\n\n") == "No. That isn't a command. Type help for the list.\n"
    expect send("ann", "{"x".repeat(5000)}\n") == "No. A line can't be longer than 256 bytes.\n"
    expect send("ann", "{"leave".pad_end(257)}\n") == "No. A line can't be longer than 256 bytes.\n"
    expect send("ann", "{"look".pad_end(256)}\r\n").contains("In the ring: ann.")
    expect send("ann", "join barn ann\n") == "No. You're in the ring park. Leave it first.\n"
    expect send("other", "join park ANN\n").ends_with("is already called ann.\n")

    reply = write_bytes("ann", "quit\n", 1s)
    expect reply.bytes() == "Goodbye.\n" and reply.is_closed()
  })
}

test "a player can wait for hours, and a shutdown doesn't wait for them" with scenarios {
  with_server(() => {
    gather("park", ["ann"])
    wait(3h)
    since = checkpoint()
    send_sigterm()
    expect receive("ann") == "The server is shutting down. Goodbye.\n"
    close("ann")
    expect since.exit_codes() == [0]
  })
}

test "of several players who place at once, only the one whose turn it is gets to" with scenarios {
  with_server(() => {
    players = ["ann", "bob", "cy"]
    gather("park", players)
    _ = send("ann", "start\n")
    _ = simulate(only: [], () => tasks.map(players, name => send(name, "decoy jump e4\n")))
    look = send("ann", "look\n")
    expect look.count("(J)") == 1 and look.contains("It's bob's turn.")
  })
}

test "a rival hears nothing while a player plans" with scenarios {
  with_server(() => {
    _ = start_meadow(["ann", "bob"])
    set_field(["ann", "bob"])
    expect send("ann", "path f2 l2\ncue right 3\nplan\nwalk\nscout\nuncue 3\nuncue 3\n") != ""
    expect receive("bob") == ""
  })
}

test "players who are ready at the same moment all hear the same runs, once" with scenarios {
  with_server(() => {
    players = ["ann", "bob"]
    _ = start_meadow(players)
    set_field(players)
    first = simulate(only: [], () => tasks.map(players, name => send(name, "ready\n")))
    story = first[0] + receive("ann")
    expect story == first[1] + receive("bob")
    expect story.count("They're off!") == 1 and story.contains("The rosette goes to ann.")
  })
}

fn is_planning(line: Str) -> Bool {
  ["path", "cue", "uncue", "plan", "walk", "scout"].has(line.cut(' ').0)
}

// Leaves out the runs, if this collie is in them. They come after the first blank line.
fn apart_from_runs_of(collie: Str, news: Str) -> Text {
  if news.contains("{collie} is home for") { news.cut_text("\n\n").0 } else { news }
}

// Plays the moves again with ann making no plan, and returns all that bob heard the first time.
fn expect_plan_kept_secret(moves: [Move]) -> Text {
  heard = play(moves)
  unplanned = play(moves.map(move => {
    if move.seat == 0 and is_planning(move.line) { Move { seat: 0, line: "" } } else { move }
  }))

  var collie = "Fly"
  for i in 0..moves.size {
    arrival = heard[i][0].cut_text(" arrives with ").1
    if moves[i].seat == 0 and arrival is some(rest) { collie = rest.cut('.').0 }
    for rival in [1, 2] {
      expect apart_from_runs_of(collie, heard[i][rival])
        == apart_from_runs_of(collie, unplanned[i][rival])
    }
  }

  heard.map(each => each[1]).join("")
}

test "in any game, rivals hear the same whatever ann plans" (seed: u32) with scenarios {
  set_time_limit(120s)
  _ = expect_plan_kept_secret(random_moves(seed))
}

test "rivals hear nothing of ann's plan, however the planning ends" with scenarios {
  ending = each("ready", "look", "leave", hang_up)
  var moves = List.filled_by(3, seat => Move { seat, line: "join park {seats[seat]}" })
  moves.push(Move { seat: 0, line: "start paddock" })
  for turn in 0..6 { moves.push(Move { seat: turn % 3, line: "pass" }) }
  for line in ["path e6 q7", "cue go 1", "cue go 2", "walk", ending] {
    moves.push(Move { seat: 0, line })
  }

  for line in ["plan", "walk", "scout", "look", "ready"] + List.filled(44, "hurry") {
    moves.push(Move { seat: 1, line })
  }

  heard = expect_plan_kept_secret(moves)
  (before, runs) = heard.cut_text("Time's up. Every plan runs as it stands.")
  expect not before.contains("e6")
  expect runs?.contains("ann runs Fly: path e6 q7, cue go 1") == true
}

test "rivals hear nothing of ann's plan in a trial, whoever comes and goes" with scenarios {
  var moves = List.filled_by(3, seat => Move { seat, line: "join park {seats[seat]}" })
  moves.push(Move { seat: 0, line: "trial paddock" })
  for turn in 0..6 { moves.push(Move { seat: turn % 3, line: "pass" }) }
  for line in ["path e6 q7", "cue go 1"] { moves.push(Move { seat: 0, line }) }
  for seat in 0..3 { moves += [Move { seat, line: hang_up }, back_move(seat)] }
  moves.push(Move { seat: 0, line: each("leave", hang_up) })
  for seat in 1..3 {
    for line in [hang_up, "back park ann KEY{seat}", back_move(seat).line, "standings", "plan"] {
      moves.push(Move { seat, line })
    }
  }

  heard = expect_plan_kept_secret(moves)
  expect heard.contains("ann is back.")
    and heard.count("Your plan") == 3
    and not heard.contains("e6")
}
