// Draws a game or a trial for three, as a list of moves, and plays such a list on the whole server.
// The tests of refusals and of secret plans compare two plays of one list.
import random
import server/scenarios { close }
import ./helpers { back_line_in, key_in }
import ./scenes { receive, send, wait_until, with_server }

pub const seats: List<Text> = ["ann", "bob", "cy"]

// A line that a player types, unless it's `hang_up`.
pub data Move { seat: Int, line: Text }

pub const hang_up: Str = "(drops the connection)"

pub fn back_move(seat: Int) -> Move { Move { seat, line: "back park {seats[seat]} KEY{seat}" } }

// Moves are this far apart, however long their replies take, so that a clock reads the same in two
// games that are compared. The simulation runs each move a little late, so with a whole number of
// seconds here, a reading could round either way.
const time_per_move = 7020ms

// Returns what each seat hears after each move.
pub fn play(moves: [Move]) -> List<List<Text>> {
  var heard = List<List<Text>>(), keys: List<Text> = List.filled(3, "nokeyyet")
  with_server(() => {
    for name in seats { _ = receive(name) }
    began = Clock.monotonic()
    for i, move in moves {
      wait_until(began, time_per_move * (i + 1))
      if move.line == hang_up { close(seats[move.seat]) }
      var line = if move.line == hang_up { "" } else { "{move.line}\n" }
      for seat, key in keys { line = line.replace("KEY{seat}", key) }
      reply = send(seats[move.seat], line)
      heard.push(List.filled_by(3, seat => if seat == move.seat {
        reply
      } else {
        receive(seats[seat])
      }))

      hide_keys(edit heard[i], edit keys)
    }
  })

  heard
}

// Keys differ from one play to the next, so moves and what's heard have KEY0 for seat 0's latest
// key, and so on. A key is only ever heard once, in the line that gives it out.
fn hide_keys(edit heard: [Text], edit keys: [Text]) {
  for seat, edit text in heard {
    line = back_line_in(text) else continue
    keys[seat] = key_in(text)
    text = text.replace(line, line.replace(keys[seat], "KEY{seat}"))
  }

  expect not heard.any(text => keys.any(key => text.contains(key)))
}

// The moves come in spells that suit each part of a game, so that games get finished.
pub fn random_moves(seed: u32) -> List<Move> {
  var rng = random.new(seed)
  moves = List.filled_by(120, i => {
    seat = if i < 3 { i } else { rng.below(3) }
    line = match rng.below(20) {
      _ if i < 3 => "join park {seats[seat]}"
      0 => bad_lines[rng.below(bad_lines.size)]
      1 => one_of(edit rng, "join park {seats[seat]},join park ann,join barn ann,start,look,plan")
      2 if rng.below(3) == 0 => one_of(edit rng, "leave,{hang_up}")
      2..=4 => "hurry"
      _ if i < 6 => "start paddock"
      5..=14 if i < 36 => "decoy {one_of(edit rng, "jump,tunnel")} {random_square(edit rng)}"
      _ if i < 36 => "pass"
      5 => one_of(edit rng, "pass,ready")
      6..=10 if i >= 100 => one_of(edit rng, "ready,start")
      else => random_planning(edit rng)
    }

    Move { seat, line }
  })

  with_undos(edit rng, moves)
}

// Now and then everyone types the same line, so that trials get finished.
pub fn random_trial_moves(seed: u32) -> List<Move> {
  var rng = random.new(seed)
  var moves = List.filled_by(3, seat => Move { seat, line: "join park {seats[seat]}" })
  moves.push(Move { seat: 0, line: "trial" })
  while moves.size < 180 {
    seat = rng.below(3)
    line = match rng.below(24) {
      0 => hang_up
      1..=4 => back_move(seat).line
      5 => one_of(edit rng, "back park {seats[seat]} KEY{(seat + 1) % 3},back lawn ann KEY0,back")
      6..=8 => one_of(edit rng, "trial,start fold,standings,look,join park {seats[seat]}")
      9 if rng.below(6) == 0 => "leave"
      9..=12 => "hurry"
      13 => "decoy tunnel {random_square(edit rng)}"
      14..=16 => random_planning(edit rng)
      else => {
        for word in one_of(edit rng, "pass pass,ready,start").words() {
          for each in 0..3 { moves.push(Move { seat: each, line: word }) }
        }

        continue
      }
    }

    moves.push(Move { seat, line })
  }

  with_undos(edit rng, moves)
}

// Follows some of the decoys with an undo, by either their owner or a rival.
fn with_undos(edit rng: random.Rng, moves: [Move]) -> List<Move> {
  var all = List<Move>()
  for move in moves {
    all.push(move)
    if move.line.starts_with("decoy") and rng.below(4) == 0 {
      all.push(Move { seat: (move.seat + rng.below(2)) % 3, line: "undo" })
    }
  }

  all
}

fn random_planning(edit rng: random.Rng) -> Text {
  match rng.below(8) {
    0 | 1 => "path {random_square(edit rng)} {random_square(edit rng)}"
    2..=5 => "cue {one_of(edit rng, "left,right,here,go,steady")} {1 + rng.below(6)}"
    6 => "uncue {1 + rng.below(6)}"
    else => one_of(edit rng, "plan,walk,scout")
  }
}

// These squares include both of the paddock's gates, a hedge, an obstacle and one that's beside it.
fn random_square(edit rng: random.Rng) -> Text { one_of(edit rng, "k3,k9,k9,k1,g3,h3,e6,q7,u1,m6") }

fn one_of(edit rng: random.Rng, words: Str) -> Text {
  choices = words.split(',').list()
  choices[rng.below(choices.size)]
}

const bad_lines: List<Text> = [
  "sit",
  "join",
  "join park a:b",
  "start lawn",
  "decoy",
  "decoy ramp a1",
  "decoy jump z9",
  "path",
  "path a1 a2 a3 a4 a5 a6 a7",
  "cue",
  "cue sit 1",
  "cue go 7",
  "uncue",
  "leave".pad_end(300),
]
