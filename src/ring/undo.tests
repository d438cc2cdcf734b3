// Taking a decoy back: who may and when, what it leaves behind, the limit of three, and the clocks.
import random
import tasks
import server/scenarios { close, wait }
import ../helpers { clear_meadow }
import ../scenes {
  begin_trial, gather, get_ready, pass_in_turn, receive, round_in, send, set_field, start_meadow,
  types, with_server,
}

const nothing_to_undo: Str =
  "No. You can only take back a decoy that you've just placed, before the next turn ends."

const out_of_undos: Str = "No. You've already taken this turn back 3 times, which is the limit.\n"

const new_minute: Str = "cy starts the clock. In 60 seconds, another hurry moves the game on.\n"

// Returns the line and its answer. These squares include both of the paddock's gates.
fn Ring.place_at_random(edit self, edit rng: random.Rng, id: PlayerId) -> (Text, Text) {
  square = ["k3", "k9", "e4", "r3", "t8", "m10", "e9", "i5", "q7"][rng.below(9)]
  line = "decoy {Kind.all[rng.below(3)].name} {square}"
  (line, @types(id, line))
}

// ann puts her tunnel on s3 and takes it back, so that it's her first turn again.
fn slip_and_undo() {
  before = types("ann", "look")
  expect before.contains("It's ann's turn.") and not before.contains("(T)")
  expect types("ann", "decoy tunnel s3").contains("(T)")
  expect types("bob", "undo").starts_with("No. ") and receive("ann") == ""

  news = "ann takes back the decoy tunnel at s3.\n{before}"
  expect types("ann", "undo") == news and receive("bob") == news
  expect types("bob", "pass") == "No. It's ann's turn.\n"
}

// Who may undo, and when.

test "only the decoy that I've just placed can be taken back" {
  var ring = ring_of(2)
  _ = ring.types(ann, "start meadow")
  expect ring.types(ann, "undo") == nothing_to_undo
  _ = ring.types(ann, "decoy tunnel s2")
  expect ring.types(bob, "undo") == "No. The last decoy is ann's, so you can't take it back."
  _ = ring.types(bob, "pass")
  expect ring.types(each(ann, bob), "undo") == nothing_to_undo
  _ = ring.types(ann, "pass")
  expect ring.types(ann, "undo") == nothing_to_undo
  expect ring.types(ann, "look").contains("(T)")
}

test "taking a decoy back doesn't reopen the one before it" {
  var ring = ring_of(2)
  _ = ring.types(ann, "start meadow")
  _ = ring.types(ann, "decoy tunnel s2")
  before = ring.types(bob, "look")
  expect before.contains("(T)") and before.contains("It's bob's turn.")
  _ = ring.types(bob, "decoy jump m9")
  expect ring.types(bob, "undo") == "bob takes back the decoy jump at m9.\n{before}"
  expect ring.types(each(ann, bob), "undo") == nothing_to_undo
}

test "the last turn of a game can't be undone" {
  var ring = ring_of(2)
  _ = ring.types(ann, "start meadow")
  for id in [ann, bob, ann] { _ = ring.types(id, "pass") }
  expect ring.types(bob, "decoy jump m9").contains("The field is set.")
  expect ring.types(bob, "undo") == "No. It's too late, since the field is set."
  for id in [ann, bob] { _ = ring.types(id, "ready") }
  expect ring.types(bob, "undo").starts_with("No. There's no game under way.")
  _ = ring.types(ann, "start")
  expect ring.types(bob, "undo") == nothing_to_undo
}

test "it's too late to undo once the next player is hurried past, or leaves" {
  var ring = ring_of(3)
  for line in ["start", "decoy jump e4", "hurry"] { _ = ring.types(ann, line) }
  _ = tasks.sleep(1m)
  news = if each(false, true) { ring.types(cy, "hurry") } else { ring.leave(bob) }
  expect news.contains("It's cy's turn.")
  expect ring.types(ann, "undo") == nothing_to_undo
}

test "an undo gives no turn back to a player who has left" {
  var ring = ring_of(3)
  for line in ["start", "decoy jump e4"] { _ = ring.types(ann, line) }
  if each(false, true) {
    _ = ring.leave(cy)
    expect ring.types(ann, "undo").starts_with("ann takes back")
    expect ring.turns.order == [ann, bob, ann, bob]
  } else {
    _ = ring.leave(ann)
    expect ring.types(bob, "undo") == nothing_to_undo
  }
}

test "a decoy can still be taken back after either player has been away" with scenarios {
  with_server(() => {
    keys = begin_trial(["ann", "bob"])
    _ = types("ann", "decoy tunnel s3")
    close("ann")
    _ = types("ann", "back park ann {keys[0]}")
    close("bob")
    news = types("ann", "undo")
    expect news.starts_with("ann takes back") and news.contains("hedge\nIt's ann's turn.")
  })
}

test "of an undo and the next turn at the same moment, only one is taken" with scenarios {
  with_server(() => {
    gather("park", ["ann", "bob"])
    _ = types("ann", "start meadow\ndecoy tunnel s3")
    replies = simulate(only: [], () => tasks.map_index(2, i => {
      if i == 0 { send("ann", "undo\n") } else { send("bob", "decoy jump m9\n") }
    }))

    is_too_late = replies[0].contains("No. ")
    expect replies[1].contains("No. ") != is_too_late
    look = types("ann", "look")
    expect look.contains("(T)") == is_too_late and look.contains("(J)") == is_too_late
  })
}

// What an undo leaves behind.

test "a gate is open again once its decoy is taken back" {
  var ring = ring_of(2)
  for line in ["start paddock", "decoy jump k3"] { _ = ring.types(ann, line) }
  expect ring.types(bob, "decoy jump k9").starts_with("No. That would block the only path")
  for line in ["undo", "pass"] { _ = ring.types(ann, line) }
  expect ring.types(bob, "decoy jump k9").starts_with("bob sets down the decoy jump at k9.")
}

test "a player who's alone still has both turns after an undo" {
  var ring = ring_of(1)
  for line in ["start meadow", "decoy tunnel s3", "undo"] { _ = ring.types(ann, line) }
  expect ring.types(ann, "decoy tunnel s2").contains("It's ann's turn.")
  expect ring.types(ann, "decoy jump m9").contains("The field is set.")
}

test "a game goes as if the decoys that were taken back had never been placed" (seed: u32) {
  var rng = random.new(seed), ring = ring_of(1 + rng.below(4))
  _ = ring.types(ann, "start paddock")

  // The model is the moves that stand, the player who may undo, and how often each turn has been
  // taken back. A turn is known by its player, and how many of their moves stand before it.
  started = copy ring
  var kept = List<(PlayerId, Text)>(), may_undo: PlayerId? = none
  var undone = List<(PlayerId, Int)>()
  while ring.turns.order.first() is some(current) {
    // Whoever may undo is the likeliest to speak, so that some turns are taken back many times.
    speakers =
      ring.members().flat_map(each => List.filled(if may_undo == each { 6 } else { 1 }, each))
    id = speakers[rng.below(speakers.size)]
    match rng.below(20) {
      0 if id != ann => {
        _ = ring.leave(id)
        kept.push((id, "leave"))
        if id == current { may_undo = none }
      }
      0 | 1 => {
        _ = ring.types(current, "pass")
        kept.push((current, "pass"))
        may_undo = none
      }
      2 | 3 => {
        _ = tasks.sleep(40s)
        if not ring.types(id, "hurry").starts_with("Time's up.") { continue }
        kept.push((current, "pass"))
        may_undo = none
      }
      4..=9 => {
        (line, news) = ring.place_at_random(edit rng, current)
        if news.starts_with("No.") { continue }
        kept.push((current, line))
        may_undo = current
      }
      else => {
        turn = (id, kept.count(move => move.0 == id) - 1)
        is_allowed = may_undo == id and undone.count(each => each == turn) < 3
        expect ring.types(id, "undo").starts_with("No.") != is_allowed
        if not is_allowed { continue }
        undone.push(turn)
        for rival in ring.members().filter(each => each != id) {
          var hurried = copy ring
          expect hurried.types(rival, "hurry").contains("starts the clock. In 60 seconds")
        }

        _ = kept.remove(kept.find_last_where(move => move.0 == id) else panic("they placed one"))
        may_undo = none
      }
    }

    var plain = copy started
    for (mover, line) in kept {
      _ = if line == "leave" { plain.leave(mover) } else { plain.types(mover, line) }
    }

    expect ring.field.obstacles == plain.field.obstacles and ring.turns.order == plain.turns.order
    if plain.phase is :planning {
      for each in ring.members() {
        expect ring.types(each, "undo").starts_with("No.")
        expect ring.types(each, "ready") == plain.types(each, "ready")
      }
    }
  }
}

test "a decoy that's taken back leaves no trace in the runs or the scores" with scenarios {
  (first_turn, rows) = each(
    ("decoy tunnel s2", ["ann and Fly 18.74 5 1 21.74", "bob and Moss 19.22 5 0 24.22"]),
    ("pass", ["ann and Fly 13.44 0 0 13.44", "bob and Moss 13.76 0 0 13.76"]),
  )
  with_server(() => {
    _ = start_meadow(["ann", "bob"])
    slip_and_undo()
    set_field(["ann", "bob"], first_turn)
    _ = types("ann", clear_meadow)
    story = get_ready(["ann", "bob"])
    expect rows.all(row => story.words().list().join(" ").contains(row))
  })
}

test "a decoy on the wrong square counts if it isn't taken back" with scenarios {
  with_server(() => {
    _ = start_meadow(["ann", "bob"])
    set_field(["ann", "bob"], "decoy tunnel s3")
    _ = types("ann", clear_meadow)
    story = get_ready(["ann", "bob"])
    expect story.contains("19.94\n2. bob and Moss") and story.contains("31.28\nThe rosette")
  })
}

test "undo is the same in a trial, and back shows runs that were already sent" with scenarios {
  with_server(() => {
    back = "back park bob {begin_trial(["ann", "bob"])[1]}"
    close("bob")
    expect types("bob", back) == "bob is back.\n" + types("bob", "standings\nlook")

    slip_and_undo()
    set_field(["ann", "bob"])
    _ = types("ann", clear_meadow)
    story = get_ready(["ann", "bob"])
    expect story.contains("21.74   21.74\n2. bob and Moss                 24.22   24.22\n")

    runs = round_in(story)
    expect types("second", back)
      == "bob is back.\nThe latest runs:\n{runs}{types("second", "look")}"
  })
}

// The limit of three.

test "a burst of undos is cut short at three, and throws nobody out" with scenarios {
  with_server(() => {
    before = start_meadow(["ann", "bob"]).cut('\n').1 else ""
    _ = receive("bob")
    replies = send("ann", "decoy tunnel s3\nundo\n".repeat(1000))
    heard = receive("bob")
    expect heard.count("sets down") == 4 and heard.count("takes back") == 3
    expect replies.count(out_of_undos) == 997

    after = types("bob", "look")
    expect after.contains("(T)") and after.contains("It's bob's turn.")
    placing = "ann sets down the decoy tunnel at s3.\n{after}"
    expect heard == "{placing}ann takes back the decoy tunnel at s3.\n{before}".repeat(3) + placing

    pass_in_turn(["bob"])
    for _ in 0..3 {
      expect types("ann", "decoy jump m9\nundo").contains("ann takes back the decoy jump at m9.")
    }

    expect types("ann", "decoy jump m9\nundo").ends_with(out_of_undos)
  })
}

test "coming back gives me no more undos, and the next turn has its own" with scenarios {
  with_server(() => {
    keys = begin_trial(["ann", "bob"])
    expect types("ann", "decoy tunnel s3\nundo\n".repeat(3)).count("ann takes back") == 3
    close("ann")
    expect types("ann", "back park ann {keys[0]}").starts_with("ann is back.")
    _ = types("ann", "decoy tunnel s3")
    expect types("ann", "undo") == out_of_undos

    _ = types("bob", "decoy jump m9")
    news = types("bob", "undo")
    expect news.starts_with("bob takes back the decoy jump at m9.")
    expect news.contains("(T)") and not news.contains("(J)") and news.contains("It's bob's turn.")
  })
}

test "however the others place and undo, ann alone can get the field set" (seed: u32) {
  var rng = random.new(seed), ring = ring_of(2 + rng.below(3))
  rivals = ring.members().filter(id => id != ann)
  _ = ring.types(ann, "start paddock")

  // She has two passes, and eight hurries for each other turn: two to end it, and two for each of
  // its undos, since the decoy may stop one clock and the undo another.
  for _ in 0..2 + 8 * 2 * rivals.size {
    // Whoever can undo does, and may place again at once. Nobody else takes their turn by choice.
    for id in rivals {
      is_undone = not ring.types(id, "undo").starts_with("No.")
      if rng.below(10) < (if is_undone { 9 } else { 3 }) { _ = ring.place_at_random(edit rng, id) }
    }

    if ring.turns.order.first() is some(current) {
      _ = ring.types(ann, if current == ann { "pass" } else { "hurry" })
    }

    _ = tasks.sleep(1m)
  }

  expect ring.phase == :planning
}

// Undos and clocks.

test "each undo gives me a whole new minute, until I've had three" {
  var ring = ring_of(2)
  _ = ring.types(ann, "start")
  for undos in 0..=3 {
    expect ring.types(bob, "hurry").starts_with("bob starts the clock. In 60 seconds")
    _ = tasks.sleep(59s)
    expect ring.types(bob, "hurry") == "No. The clock has 1 second left."
    _ = ring.types(ann, "decoy jump e4")
    _ = tasks.sleep(20s)
    expect ring.types(ann, "undo").starts_with(if undos < 3 { "ann takes back" } else { "No. " })
  }

  expect ring.types(bob, "pass").starts_with("bob passes.")
}

test "an undo stops the clock on the next turn, and it's never held against either player" {
  var ring = ring_of(2)
  _ = ring.types(ann, "start")
  for _ in 0..3 {
    _ = ring.types(ann, "decoy jump e4")
    expect ring.types(ann, "hurry").starts_with("ann starts the clock. In 60 seconds")
    _ = tasks.sleep(1h)
    expect ring.types(ann, "undo").starts_with("ann takes back")
  }

  expect ring.types(bob, "hurry").starts_with("bob starts the clock. In 60 seconds")
}

test "undoing can't keep a quiet player's clock from running out while a third waits" {
  var ring = ring_of(3)
  _ = ring.types(ann, "start")

  // ann may stop bob's clock three times in each of her turns.
  for place in ["decoy jump e4", "decoy tunnel s2"] {
    for undos in 0..=3 {
      _ = ring.types(ann, place)
      expect ring.types(cy, "hurry").starts_with("cy starts the clock. In 60 seconds")
      expect ring.types(ann, "undo").starts_with(
        if undos < 3 { "ann takes back" } else { "No. You've already taken this turn back 3 times" }
      )
    }

    _ = tasks.sleep(1m)
    expect ring.types(cy, "hurry").starts_with("Time's up. bob passes.")
    _ = ring.types(cy, "pass")
  }
}

test "a rival's hurry never gets an undo refused" with scenarios {
  with_server(() => {
    _ = start_meadow(["ann", "bob", "cy"])
    for square in ["s3", "s2"] {
      _ = types("ann", "decoy tunnel {square}")
      expect types("cy", "hurry") == new_minute
      expect types("ann", "undo").starts_with("ann takes back the decoy tunnel at {square}.")
    }

    expect types("cy", "hurry") == new_minute
    _ = types("ann", "decoy jump m9")
    wait(61s)
    expect types("ann", "undo").starts_with("ann takes back the decoy jump at m9.")
    expect types("cy", "hurry") == new_minute
  })
}

test "a player who was hurried, and undoes after their minute, gets another" with scenarios {
  with_server(() => {
    _ = start_meadow(["ann", "cy"])
    expect types("cy", "hurry") == new_minute
    _ = types("ann", "decoy jump m9")
    wait(61s)
    expect types("ann", "undo").starts_with("ann takes back")
    expect types("cy", "hurry") == new_minute
  })
}
