// What the scenes share. A scene is a test that runs the real main on a simulated network and
// clock.
import server/scenarios { wait, write_bytes }
import ./helpers { key_in }
import ./main

pub const wrong_key: Str = "No. No seat has that ring, name and key.\n"

pub fn with_server(scenario: fn()) {
  scenarios.run(main.main, settings: ["--listen", "127.0.0.1:8090"], scenario)
}

// Sends text on the named connection, which stays open, and returns what arrives within a second.
pub fn send(connection: Str, text: Str) -> Text {
  write_bytes(connection, text, 1s).bytes().utf8_lossy()
}

pub fn receive(connection: Str) -> Text { send(connection, "") }

// Returns what the player hears after this line, without any news that came before it.
pub fn types(name: Str, line: Str) -> Text {
  _ = receive(name)
  send(name, "{line}\n")
}

// Waits until this long after a moment, to within the little that the simulation runs late.
pub fn wait_until(since: MonotonicTime, passed: Duration) {
  wait(since + passed - Clock.monotonic())
}

// Connects each player, seats them in the ring, and reads all that they've been sent.
pub fn gather(ring_name: Str, names: [Str]) {
  for name in names {
    expect send(name, "join {ring_name} {name}\n").contains("{name} arrives")
  }

  for name in names { _ = receive(name) }
}

// Seats the players in park, and has the first start a game on the meadow. Returns the news of
// that.
pub fn start_meadow(names: [Str]) -> Text {
  gather("park", names)
  types(names[0], "start meadow")
}

// Seats the players in park, and has the first start a trial. Returns each player's key.
pub fn begin_trial(names: [Str]) -> List<Text> {
  gather("park", names)
  names.map(name => {
    heard = send(name, if name == names[0] { "trial\n" } else { "" })
    key = key_in(heard)
    expect heard.count("back park") == 1 and heard.ends_with(" back park {name} {key}\n")
    key
  })
}

pub fn pass_in_turn(names: [Str]) {
  for name in names { expect types(name, "pass").starts_with("{name} passes.") }
}

// The first player takes this turn, and all the other turns are passed. On the meadow, a tunnel at
// s2 is straight ahead of jump 2.
pub fn set_field(order: [Str], first_turn: Str = "decoy tunnel s2") {
  expect types(order[0], first_turn).contains("It's {order[1]}'s turn.")
  pass_in_turn(order[1..] + order)
  expect receive(order[0]).contains("The field is set.")
}

// Returns what the last player hears, which is the runs and all that follows them.
pub fn get_ready(names: [Str]) -> Text {
  var heard = ""
  for name in names {
    heard = types(name, "ready")
    expect heard.starts_with("{name} is ready.\n")
  }

  heard
}

// Plays a game in which nobody places or plans anything.
pub fn play_idly(order: [Str]) -> Text {
  for _ in 0..2 { pass_in_turn(order) }
  get_ready(order)
}

// The runs and the standings, from the news that ends a round. Its first line says what ended it.
pub fn round_in(news: Str) -> Text {
  news.cut('\n').1?.cut_text("\nFor the next round").0 else panic("no round")
}
