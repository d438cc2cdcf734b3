// Scenes about a connection: what a visitor can read, bad lines, shutting down, and a first game.
import server/scenarios { checkpoint, close, send_sigterm, wait, write_bytes }
import ./help
import ./scenes { gather, receive, send, types, with_server }

test "a visitor can read up on the game, but has to join a ring to play" with scenarios {
  with_server(() => {
    expect send("ann", "help\n") == "{help.welcome}\n{help.commands}\n"
    expect send("ann", "rules\n").contains("appeal    tunnel 10, jump 5, poles 0\n")
    expect send("ann", "rules\n").contains("type: trial. It has 3 rounds,")
    expect send("ann", "help\n").contains("\nundo ")
      and send("ann", "rules\n").contains("type: undo.")
    expect send("ann", "courses\n").starts_with("meadow: ")
    expect send("ann", "start\n").starts_with("No. Join a ring first")
  })
}

test "a bad line is refused, and the connection carries on" with scenarios {
  with_server(() => {
    gather("park", ["ann"])
    expect send("ann", "sit\n\n") == "No. That isn't a command. Type help for the list.\n"
    expect send("ann", "{"x".repeat(5000)}\n") == "No. A line can't be longer than 256 bytes.\n"
    expect send("ann", "{"leave".pad_end(257)}\n") == "No. A line can't be longer than 256 bytes.\n"
    expect send("ann", "{"look".pad_end(256)}\r\n").contains("In the ring: ann.")
    expect send("ann", "join barn ann\n") == "No. You're in the ring park. Leave it first.\n"
    expect send("other", "join park ANN\n").ends_with("is already called ann.\n")

    reply = write_bytes("ann", "quit\n", 1s)
    expect reply.bytes() == "Goodbye.\n" and reply.is_closed()
  })
}

test "a player can wait for hours, and a shutdown doesn't wait for them" with scenarios {
  with_server(() => {
    gather("park", ["ann"])
    wait(3h)
    since = checkpoint()
    send_sigterm()
    expect receive("ann") == "The server is shutting down. Goodbye.\n"
    close("ann")
    expect since.exit_codes() == [0]
  })
}

test "the game in README.md runs as shown" with scenarios {
  with_server(() => {
    lines = """
      start meadow
      decoy tunnel s2
      pass
      scout
      path h2 n3 p5 p10 k10 e8
      cue go 1
      cue right 3
      walk
      ready
      """
    expect types("ann", "join park ann\n{lines}").contains("""
      They're off!
        0.00  ann calls "go!"
        2.10  Fly sails over jump 1.
        3.90  Fly sails over jump 2.
        4.20  WRONG TURN! Fly takes ann's tunnel at s2, not tunnel 3. 5 faults.
                Pull 66 to 64: it was the straighter line at a sprint.
        4.48  ann calls "right!" Too late for tunnel 3: Fly committed at 4.20.
      """)

    again = types("ann", lines.replace("cue go 1\n", ""))
    expect again.contains("13.44  Fly is home for ann. CLEAR ROUND!")
  })
}
