// On the whole server, a refused line changes nothing, and nobody else hears of it.
import server/scenarios
import ./drawn_games { Move, play, random_moves, random_trial_moves }

// Plays the moves again without the ones that were refused, and returns those refusals.
fn expect_refusals_change_nothing(moves: [Move]) -> List<Text> {
  var heard = play(moves), accepted = copy moves, refusals = List<Text>()
  for i, move in moves {
    if not heard[i][move.seat].starts_with("No. ") { continue }
    refusals.push(replace(edit heard[i][move.seat], ""))
    accepted[i].line = ""
  }

  for i, again in play(accepted) { expect again == heard[i] }
  refusals
}

test "any game goes the same without its refused lines" (seed: u32) with scenarios {
  set_time_limit(120s)
  _ = expect_refusals_change_nothing(random_moves(seed))
}

test "no kind of refusal changes anything, or is heard by anyone else" with scenarios {
  set_time_limit(120s)
  var refusals = ""
  for seed in 0..12 {
    refusals.add(expect_refusals_change_nothing(random_moves(u32(seed))).join(""))
  }

  for words in [
    "isn't a command",
    "longer than",
    "Join a ring first",
    "Leave it first",
    "middle of a game",
    "Not now",
    "'s turn.\n",
    "already placed",
    "already on that square",
    "too close",
    "would block",
    "can't stand",
    "6 at most",
    "Take it back",
    "only spend",
    "no cue",
    "is locked",
    "already said so",
    "waiting for you",
    "The clock has",
    "you've just placed",
    "can't take it back",
  ] {
    if not refusals.contains(words) { panic("never refused with: {words}") }
  }
}

test "any trial goes the same without its refused lines" (seed: u32) with scenarios {
  set_time_limit(120s)
  _ = expect_refusals_change_nothing(random_trial_moves(seed))
}

test "no refusal in a trial changes anything, or is heard by anyone else" with scenarios {
  set_time_limit(120s)
  var refusals = ""
  for seed in 0..8 {
    refusals.add(expect_refusals_change_nothing(random_trial_moves(u32(seed))).join(""))
  }

  for words in [
    "middle of a trial",
    "already a trial",
    "courses in order",
    "no trial under way",
    "No seat has",
    "Leave it first",
    "back RING NAME KEY",
  ] {
    if not refusals.contains(words) { panic("never refused with: {words}") }
  }
}
