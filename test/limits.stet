// Takes the built server to two of its limits: 1,000 trials that are kept with nobody connected,
// and every undo that a ring of four allows, sent in bursts of 1,000.
import ./client { Player, Server }

fn keep_too_many_trials(server: Server) {
  var back_lines = List<Text>()
  for ring in 0..1001 {
    var player = server.connect()
    player.types("join r{ring} ann\ntrial\npass\npass\nready\nstart\ndecoy tunnel e4\nquit")
    back_lines.push(player.read_back_line())
    _ = player.read_past("Goodbye.")
  }

  for ring, line in back_lines {
    var player = server.connect()
    player.types(line)
    _ = player.read_past(
      if ring == 0 { "No. No seat has" } else { "ann is back.\nThe latest runs:" }
    )
  }
}

// These are the longest names, so that the news is as long as it can be.
const names: List<Text> = ["a", "b", "c", "d"].map(letter => letter.repeat(16))

const decoys: List<Text> = [
  "tunnel k3", "tunnel e4", "tunnel r3", "tunnel t8", "jump m10", "poles e9", "jump i5", "poles q7",
]

fn undo_in_bursts(server: Server) {
  var players = List<Player>()
  for seat, name in names {
    players.push(server.connect())
    players[seat].types("join park {name}")
    _ = players[seat].read_past("{name} arrives")
  }

  players[0].types("start paddock")
  _ = players[0].read_past("starts a game")
  for turn, decoy in decoys {
    edit player = players[turn % 4]
    player.types("{"decoy {decoy}\nundo\n".repeat(1000)}sit")
    _ = player.read_past("That isn't a command.")
  }

  // The first player has yet to read the last three turns. The very last can't be undone.
  heard = players[0].read_past("The field is set.")
  if heard.count("takes back") != 6 { panic("a turn wasn't taken back just three times") }
}

fn main() {
  server = client.start_server()
  keep_too_many_trials(server)
  undo_in_bursts(server)
  server.stop()
}
