// Plays the largest game, with four players and eight decoys, in 50 rings at once on the built
// server. Every ring has the same field and plans, so every player has to hear the same runs.
//
// The program's path is in PROGRAM, and a free port is in PORT.
import exec
import net
import settings
import tasks

const ring_count = 50

// A seat, what its player types, and a part of the answer that no earlier move gets.
const moves: List<(Int, Text, Text)> = [
  (0, "join RING ann", "ann arrives"),
  (1, "join RING bob", "bob arrives"),
  (2, "join RING cy", "cy arrives"),
  (3, "join RING abcdefghijklmnop", "abcdefghijklmnop arrives"),
  (0, "start paddock", "ann starts a game"),
  (0, "decoy tunnel k3", "tunnel at k3."),
  (1, "decoy tunnel k9", "No. That would block the only path between jump 1 and tunnel 2.\n"),
  (1, "decoy tunnel e4", "tunnel at e4."),
  (2, "decoy tunnel r3", "tunnel at r3."),
  (3, "decoy tunnel t8", "tunnel at t8."),
  (0, "decoy jump m10", "jump at m10."),
  (1, "decoy poles e9", "poles at e9."),
  (2, "decoy jump i5", "jump at i5."),
  (3, "decoy poles q7", "poles at q7."),
  (0, "path a1 u1 a1 u1 a1 u1\ncue go 1\ncue here 2\ncue left 6\nwalk\nready", "ann is ready."),
  (1, "path h2 j8 p7 p9 i10 e5\ncue steady 4\nscout\nready", "bob is ready."),
  (2, "ready", "cy is ready."),
  (3, "ready", "abcdefghijklmnop is ready."),
]

unique type Player { socket: net.Conn, unread: Text = "" }

// Returns what comes before the marker, and keeps what comes after it.
fn Player.read_past(edit self, marker: Str) -> Text {
  loop {
    (before, after) = @unread.cut_text(marker)
    if after is some(rest) {
      heard = copy before
      @unread = copy rest
      return heard
    }

    bytes = tasks.limit_waits(30s, () => @socket.next()) else panic("never heard: {marker}")
    @unread.add(bytes.utf8_lossy())
  }
}

fn main() {
  program = Env.get("PROGRAM") else panic("PROGRAM isn't set")
  port = settings.port("PORT") else panic("PORT isn't set")
  command = exec.any_program(program, ["--listen", "127.0.0.1:{port}"])
  :started(server) = exec.start(command, exec.Start { output: :pipe, error: :inherit })
    else panic("the server didn't start")
  if Exec.stream(server, :output)?.next() is none { panic("the server didn't start") }

  var players = List<Player>()
  for _ in 0..4 * ring_count {
    players.push(Player { socket: net.connect("127.0.0.1", port) })
  }

  for (seat, line, marker) in moves {
    for ring in 0..ring_count {
      players[4 * ring + seat].socket.add("{line.replace("RING", "r{ring}")}\n".bytes)
    }

    for ring in 0..ring_count { _ = players[4 * ring + seat].read_past(marker) }
  }

  var stories = Set<Text>()
  for edit player in players {
    _ = player.read_past("They're off!")
    story = player.read_past("For another game")
    if story.count(" is home for ") != 4 { panic("a collie didn't finish") }
    stories.add(story)
  }

  if stories.size != 1 { panic("the same field and plans gave different runs") }
  players.clear()
  if exec.stop(server, :term, 10s) is not :exited(0) { panic("the server didn't stop cleanly") }
}
