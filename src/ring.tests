import random
import tasks
import ./collie { Cue }
import ./helpers { action_in, random_plan }
import ./plan { Card }

const names: List<Text> = ["ann", "bob", "cy", "dee"]
const ann = 0
const bob = 1
const cy = 2

fn ring_of(count: Int) -> Ring {
  var ring = new()
  for id in 0..count {
    _ = ring.join(id, names[id]) catch _ { panic("there's room") }
  }

  ring
}

// Returns what the player hears.
fn Ring.answer(edit self, id: PlayerId, action: Action) -> Text {
  said = @act(id, action, Clock.monotonic()) catch Refusal { reason } { return "No. {reason}" }
  match said {
    :to_player(text) | :to_ring(text) => text
  }
}

fn Ring.types(edit self, id: PlayerId, line: Str) -> Text { @answer(id, action_in(line)) }

test "players place two decoys each, in turn" {
  var ring = ring_of(2)
  expect ring.types(ann, "pass").starts_with("No. Not now.")
  expect ring.types(bob, "start").starts_with("bob starts a game on the meadow")
  expect ring.types(bob, each("pass", "decoy jump e4")) == "No. It's ann's turn."
  expect ring.types(ann, "decoy tunnel e4").contains("It's bob's turn.")
  expect ring.types(bob, "pass").contains("It's ann's turn.")
  expect ring.types(ann, "decoy tunnel s2").starts_with("No. You've already placed your tunnel.")
  expect ring.types(ann, "decoy jump s2").contains("It's bob's turn.")
  expect ring.types(bob, "decoy tunnel k4").contains("The field is set.")
  expect ring.types(each(ann, bob), "decoy poles a11").starts_with("No. Not now.")
  expect ring.field.obstacles.size == 9
}

test "the turns go round the ring twice, and each game begins one seat further on" {
  count = each(1..=4)
  var ring = ring_of(count)
  for game in 0..5 {
    _ = ring.types(ann, "start")
    for turn in 0..2 * count {
      next = (game + turn) % count
      for id in 0..count {
        if id != next {
          expect ring.types(id, "pass") == "No. It's {names[next]}'s turn."
        }
      }

      expect ring.types(next, "pass").starts_with("{names[next]} passes.")
    }

    for id in 0..count {
      expect ring.types(id, "ready").starts_with("{names[id]} is ready.")
    }
  }
}

// Starts a game and plays it out with no decoys or plans. Returns the news of its start.
fn Ring.play_game(edit self, start: Str) -> Text {
  news = @types(@members()[0], start)
  @pass_all_turns()
  for id in @members() { _ = @types(id, "ready") }
  news
}

test "the game after a named course is on the course after that one" {
  (named, next) = each(("meadow", "paddock"), ("paddock", "fold"), ("fold", "meadow"))
  var ring = ring_of(1)
  _ = ring.play_game("start {named}")
  expect ring.play_game("start").starts_with("ann starts a game on the {next}:")
}

test "nobody places first twice running because someone has joined" {
  var ring = ring_of(2)
  for name in ["ann", "bob", "ann"] {
    expect ring.play_game("start").contains("It's {name}'s turn.")
  }

  _ = ring.join(cy, "cy")
  expect ring.play_game("start").contains("It's bob's turn.")
}

test "nobody misses placing first because someone has left" {
  var ring = ring_of(3)
  expect ring.play_game("start").contains("It's ann's turn.")
  _ = ring.leave(ann)
  expect ring.play_game("start").contains("It's bob's turn.")
}

type BetweenGames = joins | leaves(u8) | plays(Course?)

// Each newcomer has a higher id than those before, so the ids go up round the ring.
test "each game follows on from the last, whoever comes and goes" (steps: [BetweenGames; 24]) {
  var ring = ring_of(2), newcomer = 2, last_first = -1, last_course: Course? = none
  for step in steps {
    ids = ring.members()
    match step {
      :joins if ids.size < 4 => {
        _ = ring.join(newcomer, "p{newcomer}")
        newcomer += 1
      }
      :leaves(seat) if ids.size > 1 => _ = ring.leave(ids[seat % ids.size])
      :joins | :leaves(_) => {}
      :plays(named) => {
        first = ids.first_where(id => id > last_first) else ids[0]
        course = named else match last_course {
          some(:meadow) => Course.paddock
          some(:paddock) => :fold
          some(:fold) | none => :meadow
        }

        news = ring.play_game("start {named?.name else ""}")
        expect news.contains("on the {course.name}:")
        expect news.contains("It's {ring.name_of(first)}'s turn.")
        last_first = first
        last_course = course
      }
    }
  }
}

test "a decoy that blocks the only path is refused, and doesn't cost the turn" {
  var ring = ring_of(2)
  _ = ring.types(ann, "start fold")
  expect ring.types(ann, "decoy jump k5").contains("It's bob's turn.")
  expect ring.types(bob, "decoy jump l9")
    == "No. That would block the only path between tunnel 5 and jump 6."
  expect ring.types(bob, "decoy jump a1").contains("It's ann's turn.")
}

// Everyone has passed, apart from ann's tunnel straight ahead of jump 2.
fn planning_ring(count: Int) -> Ring {
  var ring = ring_of(count)
  _ = ring.types(ann, "start meadow")
  _ = ring.types(ann, "decoy tunnel s2")
  for turn in 1..2 * count { _ = ring.types(turn % count, "pass") }
  ring
}

// Gives the player a drawn plan, by the commands that they would type.
fn Ring.plan_at_random(edit self, edit rng: random.Rng, id: PlayerId) -> Plan {
  made = random_plan(edit rng, @field)
  _ = @answer(id, :secret(:path(made.spots)))
  for card in made.cards { _ = @answer(id, :secret(:cue(card))) }
  made
}

fn random_action(edit rng: random.Rng) -> Action {
  cell = Cell { x: rng.below(21), y: rng.below(11) }
  match rng.below(11) {
    0 => :start(none)
    1..=3 => :decoy(Kind.all[rng.below(3)], cell)
    4 => :pass
    5 => :secret(:path([cell, Cell { x: rng.below(21), y: rng.below(11) }]))
    6 => :secret(:cue(Card { cue: Cue.all[rng.below(5)], leg: 1 + rng.below(6) }))
    7 => :ready
    8 => :hurry
    9 => :undo
    else => :look
  }
}

test "whatever the others do, nobody gets a third decoy, and ann alone can finish the game" (
  seed: u32,
  steps: u8,
) {
  var rng = random.new(seed), ring = ring_of(4)
  for _ in 0..steps {
    id = rng.below(4)
    if not ring.members().has(id) {
      _ = ring.join(id, names[id]) catch _ {}
    } else if id != ann and rng.below(30) == 0 {
      _ = ring.leave(id)
    } else {
      _ = ring.answer(id, random_action(edit rng))
    }

    expect names.all(name => ring.field.obstacles.count(each => each.role == :decoy(name)) <= 2)
  }

  // There are at most eight turns and the planning, and each takes two calls to hurry.
  for _ in 0..18 {
    for line in ["pass", "ready", "hurry"] { _ = ring.types(ann, line) }
    _ = tasks.sleep(5m)
  }

  expect ring.phase == :gathering
}

// Has ann start a trial. Returns each player's key.
fn Ring.begin_trial(edit self) -> List<Text> {
  drawn = @members().map(_ => key.draw())
  _ = @start_trial(ann, none, drawn.map(each => each.key)) catch _ {
    panic("the ring is between games")
  }

  drawn.map(each => each.text)
}

fn Ring.pass_all_turns(edit self) {
  while @turns.order.first() is some(id) { _ = @types(id, "pass") }
}
