import random
import server/scenarios { close, wait }
import ./grid { Cell }
import ./helpers { action_in, back_line_in, clear_meadow, key_in }
import ./scenes {
  begin_trial, gather, get_ready, pass_in_turn, receive, send, types, with_server, wrong_key,
}

const rivals_lines: List<Text> = [
  "decoy tunnel SQUARE",
  "decoy jump SQUARE\nundo",
  "decoy poles SQUARE\nundo\nhurry",
  "undo",
  "hurry",
  "look",
  "path SQUARE\nwalk\nscout",
  "ready",
]

const new_ring: Str = "cy arrives with Fly. In the ring: cy. When"

// What the drawn test knows of one player in a trial. `client` is none while they're away.
data Entrant { ring_name: Name, name: Name, key: Text, client: ClientId? }

fn Hall.hold_trial(edit self, edit tx: Tx, ring_name: Name, count: Int) -> List<Entrant> {
  ids = List.filled_by(count, _ => @connect())
  for id in ids { @join(edit tx, id, ring_name, "p{id}") }
  @start_trial(edit tx, ids[0], none)
  ids.map(id => Entrant {
    ring_name,
    name: "p{id}",
    key: key_in(@take_outbox(id).text),
    client: id,
  })
}

fn Hall.types(edit self, edit tx: Tx, id: ClientId, line: Str) {
  @act(edit tx, id, action_in(line)) catch _ {}
}

// Outboxes, and clients that fall behind.

test "an outbox that isn't emptied stops growing" {
  var hall = Hall {}, tx = Tx.for_test()
  id = hall.connect()
  for _ in 0..100 { hall.tell(edit tx, id, "x".repeat(1000)) }
  outbox = hall.take_outbox(id)
  expect outbox.is_last and outbox.text.ends_with("x\nYou fell too far behind. Goodbye.\n")
  expect outbox.text.count("x\n") == 65
}

test "a player who stops reading is dropped, and holds nobody up" with scenarios {
  with_server(() => {
    gather("park", ["ann", "bob"])
    heard = List.filled_by(30, _ => send("cy", "join park cy\nleave\n".repeat(60)) + receive("ann"))
    expect heard.all(text => text.count("You leave the ring park.") == 60)
    wait(2m)
    expect (heard.join("") + receive("ann")).contains("bob leaves with Moss.")
  })
}

test "whatever rivals send in a game, all of its news fits in the outbox of one who isn't reading" (
  seed: u32,
) {
  set_time_limit(120s)
  var rng = random.new(seed), hall = Hall {}, tx = Tx.for_test()
  ids = List.filled_by(2 + rng.below(3), _ => hall.connect())
  for id in ids { hall.join(edit tx, id, "park", "{id}".pad_end(16, 'x')) }
  (bob, rivals) = (ids[0], ids[1..])
  hall.types(edit tx, bob, "start {Course.all[rng.below(3)].name}")

  // Each rival sends a few lines over and over, and then everyone moves the game on.
  while not hall.clients.at(bob).outbox.text.contains("The rosette") {
    for id in rivals {
      square = Cell { x: rng.below(21), y: rng.below(11) }
      burst = rivals_lines[rng.below(rivals_lines.size)].replace("SQUARE", "{square}")
      for _ in 0..rng.below(50) {
        for line in burst.lines() { hall.types(edit tx, id, line) }
        _ = hall.take_outbox(id)
      }
    }

    for line in ["pass", "ready"] { hall.types(edit tx, ids[rng.below(ids.size)], line) }
    expect not hall.clients.at(bob).outbox.is_last
  }
}

// What became of the news of the runs on bob's first connection. `back` has to show them in every
// case, since the server can't know what arrived, and drops the news for a client that falls
// behind. These guard against a recap that depends on that connection or its outbox.
type Delivery = sent | left_in_outbox | fell_behind

test "a player who comes back is shown the runs, whatever became of them before" {
  var hall = Hall {}, tx = Tx.for_test()
  [ann, bob, bob_again] = [hall.connect(), hall.connect(), hall.connect()]
  hall.join(edit tx, ann, "park", "ann")
  hall.join(edit tx, bob, "park", "bob")
  hall.start_trial(edit tx, ann, none)
  bobs_key = key_in(hall.take_outbox(bob).text)
  for id in [ann, bob, ann, bob] { hall.act(edit tx, id, :pass) }
  hall.act(edit tx, bob, :ready)

  delivery = each(Delivery.all)
  if delivery is :fell_behind { hall.tell(edit tx, bob, "x".repeat(max_outbox_size)) }
  hall.act(edit tx, ann, :ready)
  if delivery is not :left_in_outbox { _ = hall.take_outbox(bob) }
  if each(false, true) { hall.disconnect(edit tx, bob) }

  hall.come_back(edit tx, bob_again, "park", "bob", bobs_key)
  expect hall.take_outbox(bob_again).text.count("They're off!") == 1
}

// Keeping a ring whose players are all away, and closing it.

test "a trial is kept for ten minutes after its last player is cut off" with scenarios {
  with_server(() => {
    keys = begin_trial(["ann", "bob"])
    pass_in_turn(["ann", "bob", "ann", "bob"])
    _ = types("bob", clear_meadow)
    close("ann")
    wait(5m)
    close("bob")
    wait(9m)
    expect types("cy", "join park cy") == "No. That ring is in the middle of a trial.\n"
    expect types("ann", "back park ann {keys[0]}").starts_with("ann is back.")
    expect types("bob", "back park bob {keys[1]}").contains("for jump 1, be at h2")
    expect get_ready(["ann", "bob"]).contains("""
      1. bob and Moss                 13.44   13.44
      2. ann and Fly                  13.76   13.76
      """)

    for name in ["ann", "bob"] { close(name) }
    wait(10m)
    expect types("cy", "back park ann {keys[0]}\nback park bob {keys[1]}") == wrong_key.repeat(2)
    expect types("cy", "join park cy").starts_with(new_ring)
  })
}

test "a trial for one outlives its connection, but not its player's leaving" with scenarios {
  with_server(() => {
    back = "back park ann {begin_trial(["ann"])[0]}"
    _ = types("ann", "decoy tunnel s2")
    close("ann")
    recap = types("ann", back)
    expect recap.contains("(T)") and recap.contains("It's ann's turn.")
    expect types("ann", "pass").contains("The field is set.")
    expect send("ann", "leave\n{back}\n") == "You leave the ring park.\n{wrong_key}"
    expect types("cy", "join park cy").starts_with(new_ring)
  })
}

test "a trial is kept for ten minutes after its last connected player leaves" with scenarios {
  is_in_time = each(true, false)
  with_server(() => {
    back = "back park bob {begin_trial(["ann", "bob"])[1]}\n"
    close("bob")
    wait(1h)
    _ = types("ann", "leave")
    wait(if is_in_time { 599s } else { 600s })
    if is_in_time {
      expect send("bob", back).contains("bob is back.")
      expect types("bob", "standings").lines()[1..] == ["1. bob and Moss                  0.00"]
    } else {
      expect send("bob", back).ends_with(wrong_key)
    }
  })
}

test "a seat is held until its player leaves, or its ring has had nobody for ten minutes" (
  seed: u32,
) {
  var rng = random.new(seed), hall = Hall {}, tx = Tx.for_test()
  var entrants = List<Entrant>(), last_went = Map<Text, MonotonicTime>()
  for _ in 0..100 {
    ring_name: Name = ["park", "barn", "lawn"][rng.below(3)]
    is_attended = entrants.any(each => each.ring_name == ring_name and each.client is not none)
    is_open = is_attended
      or (entrants.any(each => each.ring_name == ring_name)
        and Clock.monotonic() - last_went[ring_name] < 10m)

    // A newcomer can't get into a trial, and gets a new ring once it has closed.
    if rng.below(4) == 0 {
      if is_open {
        stranger = hall.connect()
        expect hall.join(edit tx, stranger, ring_name, "eve") fails Refusal { .. }
      } else {
        entrants.retain(each => each.ring_name != ring_name)
        entrants += hall.hold_trial(edit tx, ring_name, 1 + rng.below(3))
      }
    } else if rng.choice(entrants.filter(each => each.ring_name == ring_name)) is some(chosen) {
      at = entrants.find(chosen) else panic("it was just drawn")
      if chosen.client is some(id) {
        if rng.below(5) == 0 {
          hall.leave(edit tx, id)
          _ = entrants.remove(at)
        } else {
          hall.disconnect(edit tx, id)
          entrants[at].client = none
        }

        last_went[ring_name] = Clock.monotonic()
      } else {
        id = hall.connect()
        guess = if rng.below(3) == 0 { "mistyped" } else { chosen.key }
        hall.come_back(edit tx, id, ring_name, chosen.name, guess) catch _ {}
        expect hall.has_output(id) == (is_open and guess == chosen.key)
        if hall.has_output(id) { entrants[at].client = id }
      }
    }

    _ = tasks.sleep([0s, 0s, 1ms, 1m, 5m - 1ms, 5m][rng.below(6)])
  }
}

test "1,000 trials are kept, and one more closes the one that was kept longest" with scenarios {
  set_time_limit(120s)
  with_server(() => {
    _ = begin_trial(["ann"])
    began = Clock.monotonic()
    back_lines = List.filled_by(1001, i => {
      heard = send("lone", "join r{i} bob\ntrial\nquit\n")
      close("lone")
      back_line_in(heard) else panic("no key")
    })

    expect types("first", back_lines[0]) == wrong_key
    expect types("second", back_lines[1]).starts_with("bob is back.")
    expect types("last", back_lines[1000]).starts_with("bob is back.")
    expect Clock.monotonic() - began < 10m
    expect types("ann", "pass").starts_with("ann passes.")
  })
}

test "a ring that's kept again goes to the back of the line, and only kept rings count" {
  set_time_limit(120s)
  var hall = Hall {}, tx = Tx.for_test()
  entrants = List.filled_by(1002, i => hall.hold_trial(edit tx, "r{i}", 1)[0])
  for each in entrants[..1000] {
    hall.disconnect(edit tx, each.client else panic("connected"))
  }

  again = hall.connect()
  hall.come_back(edit tx, again, "r0", entrants[0].name, entrants[0].key)
  hall.disconnect(edit tx, entrants[1000].client else panic("connected"))
  expect hall.rings.size() == 1002

  hall.disconnect(edit tx, again)
  expect hall.rings.size() == 1001 and not hall.rings.has("r1")
}

test "a ring closes at once if its last connected player's leaving ends the trial" {
  var hall = Hall {}, tx = Tx.for_test()
  ids = hall.hold_trial(edit tx, "park", 2).filter_map(each => each.client)
  for round in 1..=3 {
    if round > 1 { hall.act(edit tx, ids[0], :start(none)) }
    for id in ids + ids { hall.act(edit tx, id, :pass) }
    hall.act(edit tx, ids[1], :ready)
    if round < 3 { hall.act(edit tx, ids[0], :ready) }
  }

  hall.disconnect(edit tx, ids[1])
  hall.leave(edit tx, ids[0])
  expect hall.rings.is_empty() and hall.kept.is_empty()
}

test "nothing is kept of a client or a ring once everyone has gone for good" {
  var hall = Hall {}, tx = Tx.for_test()
  ids = [hall.connect(), hall.connect()]
  for id in ids { hall.join(edit tx, id, "park", "p{id}") }
  is_trial = each(false, true)
  if is_trial {
    hall.start_trial(edit tx, ids[0], none)
  } else {
    hall.act(edit tx, ids[0], :start(none))
  }

  for id in ids { hall.disconnect(edit tx, id) }
  if is_trial {
    _ = tasks.sleep(10m)
    hall.enforce_kept_ring_limits()
  }

  expect hall.clients.is_empty() and hall.client_of.is_empty() and hall.rings.is_empty()
  expect hall.kept.is_empty()
}
