// A trial in a ring, from its first round to the cup and the game after it.
import random
import tasks
import server/scenarios
import ../helpers { clear_meadow }
import ../scenes {
  begin_trial, gather, get_ready, pass_in_turn, play_idly, receive, set_field, types, with_server,
  wrong_key,
}

// The last figure of a table's row for this player, in hundredths.
fn figure_in(rows: Str, id: PlayerId) -> Int {
  row = rows.lines().first_where(line => line.contains(". {names[id]} and ")) else panic("no row")
  row.cut_last(' ').1?.replace(".", "").to_int() else panic("not a figure")
}

// Checks a piece of news against each player's total, as added up from the rounds' own results.
fn Ring.expect_totals(self, edit totals: [Int; 4], entered: [PlayerId], news: Str) {
  (round_results, after) = (news.cut_text("   score\n").1 else "").cut_text("The rosette")
  if after is some(standings) {
    for id in entered {
      totals[id] += figure_in(round_results, id)
      expect figure_in(standings, id) == totals[id]
    }

    if standings.cut_text("The cup ").1 is some(cup) {
      for id in entered {
        is_lowest = entered.all(other => totals[id] <= totals[other])
        expect cup.cut('.').0.words().has(names[id]) == is_lowest
      }
    }
  }

  if news.starts_with("Round ") {
    order = entered.sorted_by(id => (totals[id], id))
    expect @turns.order == order + order
  }
}

test "a trial has three rounds, with standings after each, and then a cup" with scenarios {
  with_server(() => {
    gather("park", ["ann", "bob"])
    expect types("ann", "trial").starts_with("Round 1 of 3. ann starts a game on the meadow:")
    set_field(["ann", "bob"])
    _ = types("ann", clear_meadow)
    standings = """
         team                        meadow   total
      1. ann and Fly                  21.74   21.74
      2. bob and Moss                 24.22   24.22
      """
    ending = "The rosette goes to ann.\n\n{standings}\n\nFor the next round, type: start\n"
    expect get_ready(["ann", "bob"]).ends_with(ending)
    expect receive("ann").ends_with(ending)

    expect types("cy", "join park cy") == "No. That ring is in the middle of a trial.\n"
    expect types("bob", "trial") == "No. There's already a trial under way.\n"
    expect types("bob", "start fold").starts_with("No. A trial takes the courses in order.")
    expect types("bob", "look").ends_with("ann, bob. For the next round, type: start\n")
    expect types("bob", "standings") == "{standings}\n" and receive("ann") == ""

    expect types("bob", "start").starts_with("Round 2 of 3. bob starts a game on the paddock:")
    pass_in_turn(["ann", "bob", "ann", "bob"])
    _ = types("bob", "path h3 n3 r5 p9 i9 e6")
    expect get_ready(["ann", "bob"])
      .contains("45.94\n2. ann and Fly                  21.74   30.64   52.38\n")

    expect types("ann", "start").starts_with("Round 3 of 3. ann starts a game on the fold:")
    expect play_idly(["bob", "ann"]).ends_with("""
         team                        meadow paddock    fold   total
      1. bob and Moss                 24.22   21.72   21.10   67.04
      2. ann and Fly                  21.74   30.64   21.10   73.48
      The cup goes to bob.

      For another game, type: start, or for all three courses: trial

      """)

    expect types("ann", "standings") == "No. There's no trial under way.\n"
    single = types("ann", "start")
    expect single.starts_with("ann starts a game on the meadow:") and single.contains("ann's turn")
    expect types("ann", "trial").starts_with("No. Not now.")
    expect not play_idly(["ann", "bob"]).contains("total")
  })
}

test "between rounds, undo, hurry and ready are refused with how to go on" with scenarios {
  with_server(() => {
    _ = begin_trial(["ann", "bob"])
    _ = play_idly(["ann", "bob"])
    status = "In the ring: ann, bob. For the next round, type: start\n"
    expect types("ann", "undo") == "No. There's no game under way. {status}"
    expect types("ann", "hurry") == "No. The ring is waiting for you. {status}"
    expect types("ann", "ready") == "No. Not now. {status}"
  })
}

test "equal totals share a place and go in joining order, and a leaver's row goes" with scenarios {
  cy_leaves = each(false, true)
  with_server(() => {
    players = ["ann", "bob", "cy"]
    keys = begin_trial(players)
    for _ in 0..2 { pass_in_turn(players) }
    for name in ["ann", "cy"] { _ = types(name, clear_meadow) }
    expect get_ready(players).contains("""
      1. ann and Fly                  13.44   13.44
      1. cy and Jess                  13.44   13.44
      3. bob and Moss                 13.76   13.76
      """)

    if cy_leaves {
      _ = types("cy", "leave")
      expect types("cy", "back park cy {keys[2]}") == wrong_key
      expect types("ann", "standings").lines()[1..] == [
        "1. ann and Fly                  13.44   13.44",
        "2. bob and Moss                 13.76   13.76",
      ]
    }

    _ = types("bob", "start")
    order: List<Str> = if cy_leaves { ["ann", "bob"] } else { ["ann", "cy", "bob"] }
    expect play_idly(order).contains("meadow paddock   total")
  })
}

test "a trial can begin on any course, and its cup can be shared" with scenarios {
  with_server(() => {
    gather("park", ["ann", "bob"])
    expect types("ann", "look").ends_with("type: start, or for all three courses: trial\n")
    _ = types("ann", "trial fold")
    expect types("bob", "standings").lines() == [
      "   team                         total",
      "1. ann and Fly                   0.00",
      "1. bob and Moss                  0.00",
    ]

    for _ in 0..2 {
      _ = play_idly(["ann", "bob"])
      _ = types("bob", "start")
    }

    expect play_idly(["ann", "bob"]).contains("""
         team                          fold  meadow paddock   total
      1. ann and Fly                  21.10   13.76   30.64   65.50
      1. bob and Moss                 21.10   13.76   30.64   65.50
      The cup is shared by ann and bob.
      """)
  })
}

test "a trial's first round follows on from the last game" with scenarios {
  with_server(() => {
    gather("park", ["ann", "bob"])
    _ = types("ann", "start")
    _ = play_idly(["ann", "bob"])
    expect types("ann", "trial").contains("on the paddock:")
    pass_in_turn(["bob", "ann", "bob", "ann"])
  })
}

test "the game after a trial follows on from round 3, whoever was away at its end" {
  var ring = ring_of(4)
  _ = ring.begin_trial()
  first = each(0..4)
  for round in 1..=3 {
    if round > 1 { _ = ring.types(ann, "start") }
    ring.pass_all_turns()
    if round == 1 { _ = ring.types(first, clear_meadow) }
    if round < 3 {
      for id in 0..4 { _ = ring.types(id, "ready") }
    }
  }

  var stayers = List<PlayerId>()
  for id in 0..4 {
    if each(false, true) { _ = ring.hang_up(id, Clock.monotonic()) } else { stayers.push(id) }
  }

  if stayers.is_empty() { return }
  for id in stayers { _ = ring.types(id, "ready") }
  _ = tasks.sleep(1m)
  _ = ring.types(stayers[0], "hurry")
  expect ring.members() == stayers

  next = stayers.first_where(id => id > first) else stayers[0]
  news = ring.types(next, "start")
  expect news.contains("on the meadow:") and news.contains("It's {names[next]}'s turn.")
}

test "whatever the others do in a trial, the totals add up, and ann alone can finish it" (
  seed: u32,
  is_flapping: Bool,
) {
  var rng = random.new(seed), ring = ring_of(4), totals = [0; 4], rounds = 0, anns_steps = 0
  var undos = 0
  keys = ring.begin_trial()
  while ring.trial is not none {
    var entered = ring.members(), news = ""
    id = entered[rng.below(entered.size)]
    if id == ann {
      // Everyone's back before ann speaks, so that she always has to wait for a clock.
      for other in entered {
        if is_flapping { _ = ring.come_back(names[other], keys[other]) }
      }

      if ring.phase is :planning { _ = ring.plan_at_random(edit rng, ann) }
      action: Action = match ring.phase {
        :gathering => :start(none)
        :placing if ring.turns.order[0] == ann => :pass
        :planning if not ring.players[0].is_ready => :ready
        :placing | :planning => :hurry
      }

      news = ring.answer(ann, action)
      anns_steps += 1
      _ = tasks.sleep(5m)
    } else if not ring.listeners().has(id) {
      if rng.below(3) == 0 { _ = ring.come_back(names[id], keys[id]) }
    } else if rng.below(100) == 0 {
      entered.retain(other => other != id)
      news = ring.leave(id)
    } else if rng.below(4) == 0 {
      _ = ring.hang_up(id, Clock.monotonic())
    } else {
      news = ring.answer(id, random_action(edit rng))
    }

    ring.expect_totals(edit totals, entered, news)
    rounds += news.count("They're off!")
    undos += news.count("takes back")

    // A round is a start, her two passes and a ready, and two hurries for each of seven waits. An
    // undo may stop a clock that she has started, and so may the decoy that it takes back.
    expect anns_steps <= 3 * 18 + 2 * undos
  }

  expect rounds == 3
}
