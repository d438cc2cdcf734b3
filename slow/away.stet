// Waits out a real minute on the built server. In each of 50 trials, three players hang up. ann's
// hurry only starts a clock at first, and once the minute is up she finishes the trial alone.
//
//     stet build && PROGRAM=tmp/main PORT=9000 stet run slow/away.stet
import tasks
import /test/client { Player, Server }

// Returns ann, who is ready for round 1, and waiting for the three who have gone.
fn desert_a_trial(server: Server, ring: Int) -> Player {
  names = ["ann", "bob", "cy", "dee"]
  var players = List<Player>()
  for seat, name in names {
    players.push(server.connect())
    players[seat].types("join r{ring} {name}")
    _ = players[seat].read_past("{name} arrives")
  }

  players[0].types("trial")
  for turn in 0..8 {
    _ = players[turn % 4].read_past("It's {names[turn % 4]}'s turn.")
    players[turn % 4].types("pass")
  }

  _ = players[0].read_past("The field is set.")
  var ann = players.remove(0)
  players.clear()
  for _ in 0..3 { _ = ann.read_past(" is away.") }
  ann.types("ready\nhurry\nhurry")
  _ = ann.read_past("In 300 seconds, another hurry moves the game on.\nNo. The clock has")
  ann
}

fn main() {
  server = client.start_server()
  var anns = List<Player>()
  for ring in 0..50 { anns.push(desert_a_trial(server, ring)) }

  _ = tasks.sleep(1m)
  for edit ann in anns {
    ann.types("hurry\n{"start\n{"pass\nhurry\n".repeat(8)}ready\nhurry\n".repeat(2)}")
    _ = ann.read_past("The cup is shared by ann and bob and cy and dee.")
  }

  anns.clear()
  server.stop()
}
