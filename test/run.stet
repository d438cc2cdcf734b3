// Plays the largest game, with four players and eight decoys, in 50 rings at once on the built
// server, with an undo on the fullest field that allows one. Every ring has the same field and
// plans, so every player has to hear the same runs. Then every ring holds a trial, in which three
// players are away for each round's runs, and come back.
import ./client { Player, Server }

const ring_count = 50
const names: List<Text> = ["ann", "bob", "cy", "abcdefghijklmnop"]

// A seat, what its player types, and a part of the answer that no earlier move gets.
const moves: List<(Int, Text, Text)> = [
  (0, "join RING ann", "ann arrives"),
  (1, "join RING bob", "bob arrives"),
  (2, "join RING cy", "cy arrives"),
  (3, "join RING abcdefghijklmnop", "abcdefghijklmnop arrives"),
  (0, "start paddock", "ann starts a game"),
  (0, "decoy tunnel k3", "tunnel at k3."),
  (1, "decoy tunnel k9", "No. That would block the only path between jump 1 and tunnel 2.\n"),
  (1, "decoy tunnel e4", "tunnel at e4."),
  (2, "decoy tunnel r3", "tunnel at r3."),
  (3, "decoy tunnel t8", "tunnel at t8."),
  (0, "decoy jump m10", "jump at m10."),
  (1, "decoy poles e9", "poles at e9."),
  (2, "decoy jump i6\nundo", "cy takes back the decoy jump at i6."),
  (2, "decoy jump i5", "jump at i5."),
  (3, "decoy poles q7", "poles at q7."),
  (0, "path a1 u1 a1 u1 a1 u1\ncue go 1\ncue here 2\ncue left 6\nwalk\nready", "ann is ready."),
  (1, "path h2 j8 p7 p9 i10 e5\ncue steady 4\nscout\nready", "bob is ready."),
  (2, "ready", "cy is ready."),
  (3, "ready", "abcdefghijklmnop is ready."),
]

// `players` are one ring's four. Returns the line that gets each of the last three their seat back.
fn start_trial(edit players: [Player]) -> List<Text> {
  players[0].types("trial")
  var back_lines = List<Text>()
  for edit player in players[1..] { back_lines.push(player.read_back_line()) }
  back_lines
}

// Nobody places or plans, and the last three hang up once they're ready.
fn play_round(edit players: [Player]) {
  for _ in 0..8 {
    _ = players[0].read_past("It's ")
    seat = names.find(players[0].read_past("'s turn.")) else panic("it's a stranger's turn")
    players[seat].types("pass")
  }

  for seat in 1..4 {
    _ = players[seat].read_past("The field is set.")
    players[seat].types("ready\nquit")
    _ = players[0].read_past("{names[seat]} is away.")
  }

  players[0].types("ready")
  _ = players[0].read_past("The rosette")
}

fn hold_trials(edit players: [Player], server: Server) {
  var back_lines = List<List<Text>>()
  for ring in 0..ring_count {
    back_lines.push(start_trial(edit players[4 * ring..4 * ring + 4]))
  }

  keys = back_lines.flat_map(lines => lines.map(line => copy line.last_bytes(8)))
  if Set.of(keys).size != 3 * ring_count { panic("two players got the same key") }

  for round in 1..=3 {
    for ring, lines in back_lines {
      edit seats = players[4 * ring..4 * ring + 4]
      if round > 1 { seats[0].types("start") }
      play_round(edit seats)
      if round == 3 {
        _ = seats[0].read_past("The cup is shared by ann and bob and cy and abcdefghijklmnop.")
        continue
      }

      for i, line in lines {
        seats[i + 1] = server.connect()
        seats[i + 1].types("{line}")
        recap = seats[i + 1].read_past("For the next round")
        if recap.count(" is home for ") != 4 { panic("a player wasn't shown the runs") }
      }
    }
  }
}

fn main() {
  server = client.start_server()
  var players = List<Player>()
  for _ in 0..4 * ring_count { players.push(server.connect()) }

  for (seat, line, marker) in moves {
    for ring in 0..ring_count {
      players[4 * ring + seat].types("{line.replace("RING", "r{ring}")}")
    }

    for ring in 0..ring_count { _ = players[4 * ring + seat].read_past(marker) }
  }

  var stories = Set<Text>()
  for edit player in players {
    _ = player.read_past("They're off!")
    story = player.read_past("For another game")
    if story.count(" is home for ") != 4 { panic("a collie didn't finish") }
    stories.add(story)
  }

  if stories.size != 1 { panic("the same field and plans gave different runs") }
  hold_trials(edit players, server)
  players.clear()
  server.stop()
}
