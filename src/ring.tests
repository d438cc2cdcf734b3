import random
import tasks
import ./collie { Cue }
import ./helpers { action_in, random_plan }
import ./plan { Card }

const names: List<Text> = ["ann", "bob", "cy", "dee"]
const ann = 0
const bob = 1
const cy = 2

fn ring_of(count: Int) -> Ring {
  var ring = new()
  for id in 0..count {
    _ = ring.join(id, names[id]) catch _ { panic("there's room") }
  }

  ring
}

// Returns what the player hears.
fn Ring.answer(edit self, id: PlayerId, action: Action) -> Text {
  said = @act(id, action, Clock.monotonic()) catch Refusal { reason } { return "No. {reason}" }
  match said {
    :to_player(text) | :to_ring(text) => text
  }
}

fn Ring.types(edit self, id: PlayerId, line: Str) -> Text { @answer(id, action_in(line)) }

test "players place two decoys each, in turn" {
  var ring = ring_of(2)
  expect ring.types(ann, "pass").starts_with("No. Not now.")
  expect ring.types(bob, "start").starts_with("bob starts a game on the meadow")
  expect ring.types(bob, each("pass", "decoy jump e4")) == "No. It's ann's turn."
  expect ring.types(ann, "decoy tunnel e4").contains("It's bob's turn.")
  expect ring.types(bob, "pass").contains("It's ann's turn.")
  expect ring.types(ann, "decoy tunnel s2").starts_with("No. You've already placed your tunnel.")
  expect ring.types(ann, "decoy jump s2").contains("It's bob's turn.")
  expect ring.types(bob, "decoy tunnel k4").contains("The field is set.")
  expect ring.types(each(ann, bob), "decoy poles a11").starts_with("No. Not now.")
  expect ring.field.obstacles.size == 9
}

test "the turns go round the ring twice, and each game begins one seat further on" {
  count = each(1..=4)
  var ring = ring_of(count)
  for game in 0..5 {
    _ = ring.types(ann, "start")
    for turn in 0..2 * count {
      next = (game + turn) % count
      for id in 0..count {
        if id != next {
          expect ring.types(id, "pass") == "No. It's {names[next]}'s turn."
        }
      }

      expect ring.types(next, "pass").starts_with("{names[next]} passes.")
    }

    for id in 0..count {
      expect ring.types(id, "ready").starts_with("{names[id]} is ready.")
    }
  }
}

// Starts a game and plays it out with no decoys or plans. Returns the news of its start.
fn Ring.play_game(edit self, start: Str) -> Text {
  news = @types(@members()[0], start)
  @pass_all_turns()
  for id in @members() { _ = @types(id, "ready") }
  news
}

test "the game after a named course is on the course after that one" {
  (named, next) = each(("meadow", "paddock"), ("paddock", "fold"), ("fold", "meadow"))
  var ring = ring_of(1)
  _ = ring.play_game("start {named}")
  expect ring.play_game("start").starts_with("ann starts a game on the {next}:")
}

test "nobody places first twice running because someone has joined" {
  var ring = ring_of(2)
  for name in ["ann", "bob", "ann"] {
    expect ring.play_game("start").contains("It's {name}'s turn.")
  }

  _ = ring.join(cy, "cy")
  expect ring.play_game("start").contains("It's bob's turn.")
}

test "nobody misses placing first because someone has left" {
  var ring = ring_of(3)
  expect ring.play_game("start").contains("It's ann's turn.")
  _ = ring.leave(ann)
  expect ring.play_game("start").contains("It's bob's turn.")
}

type BetweenGames = joins | leaves(u8) | plays(Course?)

// Each newcomer has a higher id than those before, so the ids go up round the ring.
test "each game follows on from the last, whoever comes and goes" (steps: [BetweenGames; 24]) {
  var ring = ring_of(2), newcomer = 2, last_first = -1, last_course: Course? = none
  for step in steps {
    ids = ring.members()
    match step {
      :joins if ids.size < 4 => {
        _ = ring.join(newcomer, "p{newcomer}")
        newcomer += 1
      }
      :leaves(seat) if ids.size > 1 => _ = ring.leave(ids[seat % ids.size])
      :joins | :leaves(_) => {}
      :plays(named) => {
        first = ids.first_where(id => id > last_first) else ids[0]
        course = named else match last_course {
          some(:meadow) => Course.paddock
          some(:paddock) => :fold
          some(:fold) | none => :meadow
        }

        news = ring.play_game("start {named?.name else ""}")
        expect news.contains("on the {course.name}:")
        expect news.contains("It's {ring.name_of(first)}'s turn.")
        last_first = first
        last_course = course
      }
    }
  }
}

test "a decoy that blocks the only path is refused, and doesn't cost the turn" {
  var ring = ring_of(2)
  _ = ring.types(ann, "start fold")
  expect ring.types(ann, "decoy jump k5").contains("It's bob's turn.")
  expect ring.types(bob, "decoy jump l9")
    == "No. That would block the only path between tunnel 5 and jump 6."
  expect ring.types(bob, "decoy jump a1").contains("It's ann's turn.")
}

// Everyone has passed, apart from ann's tunnel straight ahead of jump 2.
fn planning_ring(count: Int) -> Ring {
  var ring = ring_of(count)
  _ = ring.types(ann, "start meadow")
  _ = ring.types(ann, "decoy tunnel s2")
  for turn in 1..2 * count { _ = ring.types(turn % count, "pass") }
  ring
}

test "each player has a plan of their own, once the decoys are down" {
  var early = ring_of(2)
  _ = early.types(ann, "start")
  expect early.types(ann, each("path a1", "cue go 1", "walk", "scout")).starts_with("No. Not now.")

  var ring = planning_ring(2)
  expect ring.types(ann, "path f2 l2").contains("for tunnel 3, be at l2")
  expect ring.types(ann, "cue right 3").contains("be at l2 and call \"right\"")
  expect ring.types(ann, "path s2") == "No. You can't stand on s2."
  expect ring.types(bob, "plan").contains("0 of 3 cards spent:\n  for jump 1, be at b2")
  expect ring.types(ann, "uncue 3").contains("0 of 3 cards")
}

test "a walk leaves out the decoys, and a scout leaves out the plan" {
  var ring = planning_ring(2)
  scouted = ring.types(bob, "scout")
  expect scouted.contains("ann's tunnel at s2, straight ahead  WRONG TURN")

  _ = ring.types(bob, "path f2 l2 q4 p8 k10 e8")
  walked = ring.types(bob, "walk")
  expect walked.ends_with("and 0 faults.") and not walked.contains("s2")
  expect ring.types(bob, "scout") == scouted
}

test "the collies run once everyone is ready, and then the next game starts afresh" {
  var ring = planning_ring(2)
  _ = ring.types(ann, "path h2 n3 q4 p8 k10 e8")
  expect ring.types(ann, "ready") == "ann is ready.\nStill planning: bob."
  expect ring.types(ann, "ready").starts_with("No. You've already said so.")
  expect ring.types(ann, each("path a1", "cue go 1")).ends_with("your plan is locked.")

  story = ring.types(bob, "ready")
  expect story.contains("ann runs Fly: path h2 n3 q4 p8 k10 e8\nbob runs Moss: no path\n")
  expect story.contains("Moss takes ann's tunnel at s2") and story.contains("rosette goes to ann.")

  expect ring.types(ann, "start").contains("on the paddock")
  for id in [bob, ann, bob, ann] { expect ring.types(id, "pass").contains("passes.") }
  expect ring.types(ann, "plan").contains("for jump 1, be at b3")
  expect ring.field.obstacles.size == 6
  expect ring.types(ann, "look").ends_with("Still planning: ann, bob.")
}

test "enough lures take a score below zero" {
  var ring = ring_of(4)
  _ = ring.types(ann, "start meadow")
  for line in ["decoy tunnel n8", "pass"] {
    _ = ring.types(ann, line)
    for id in 1..4 { _ = ring.types(id, "pass") }
  }

  for id in 1..4 {
    for line in ["path o7", "ready"] { _ = ring.types(id, line) }
  }

  _ = ring.types(ann, "path f2 l2 q4 p8 k10 e8")
  expect ring.types(ann, "ready").lines().first_where(line => line.starts_with("1. "))
    == "1. ann and Fly                  14.72       0      15  -15.28"
}

test "nothing that bob can do shows him anything of ann's plan" (
  secrets: [Planning; 4],
  probes: [Action; 4],
) {
  var untouched = planning_ring(3), planned = copy untouched
  for step in secrets { _ = planned.answer(ann, :secret(step)) }

  expect planned.types(ann, "ready") == untouched.types(ann, "ready")
  for action in probes {
    expect planned.answer(bob, action) == untouched.answer(bob, action)
  }
}

// Gives the player a drawn plan, by the commands that they would type.
fn Ring.plan_at_random(edit self, edit rng: random.Rng, id: PlayerId) -> Plan {
  made = random_plan(edit rng, @field)
  _ = @answer(id, :secret(:path(made.spots)))
  for card in made.cards { _ = @answer(id, :secret(:cue(card))) }
  made
}

test "a plan stays secret until the clock runs out, even if its owner leaves" (seed: u32) {
  var rng = random.new(seed), untouched = planning_ring(3), planned = copy untouched
  made = planned.plan_at_random(edit rng, ann)
  for line in ["ready", "hurry", "hurry", "look"] {
    expect planned.types(bob, line) == untouched.types(bob, line)
  }

  _ = tasks.sleep(299s)
  for ring in [planned, untouched] {
    var early = copy ring
    expect early.types(bob, "hurry") == "No. The clock has 1 second left."
  }

  expect planned.leave(ann) == untouched.leave(ann)
  for line in ["look", "hurry", "plan", "walk", "scout"] {
    expect planned.types(bob, line) == untouched.types(bob, line)
  }

  _ = tasks.sleep(1s)
  expect planned.types(bob, "hurry").contains("ann runs Fly: {made.summary()}\n")
}

test "the same plan gets the same run, whoever makes it and whenever" (steps: [Planning; 5]) {
  var ring = planning_ring(2)
  for id in [bob, ann] {
    for step in steps { _ = ring.answer(id, :secret(step)) }
  }

  _ = ring.types(ann, "ready")
  story = ring.types(bob, "ready").cut_text("They're off!").1 else ""
  lines = story.lines().filter(line => line.contains("Fly") and not line.contains("and Fly"))
  expect lines.size >= 7
  for line in lines {
    as_bobs =
      line.replace("Fly", "Moss").replace("ann calls", "bob calls").replace("for ann", "for bob")
    expect story.lines().has(as_bobs)
  }
}

test "a rematch with the same decoys and plans has the same runs, though bob now places first" {
  var ring = ring_of(2), stories = List<Text>()
  for order in [[ann, bob], [bob, ann]] {
    _ = ring.types(ann, "start meadow")

    // These pull equally hard at the start, and are equally near it.
    for id in order {
      _ = ring.types(id, if id == ann { "decoy tunnel e1" } else { "decoy tunnel e3" })
    }

    for id in order { _ = ring.types(id, "pass") }
    _ = ring.types(ann, "ready")
    stories.push(ring.types(bob, "ready"))
  }

  expect stories.all(story => story.contains("Moss takes ann's tunnel at e1, not jump 1."))
  expect stories[0] == stories[1]
}

fn random_action(edit rng: random.Rng) -> Action {
  cell = Cell { x: rng.below(21), y: rng.below(11) }
  match rng.below(11) {
    0 => :start(none)
    1..=3 => :decoy(Kind.all[rng.below(3)], cell)
    4 => :pass
    5 => :secret(:path([cell, Cell { x: rng.below(21), y: rng.below(11) }]))
    6 => :secret(:cue(Card { cue: Cue.all[rng.below(5)], leg: 1 + rng.below(6) }))
    7 => :ready
    8 => :hurry
    9 => :undo
    else => :look
  }
}

test "whatever the others do, nobody gets a third decoy, and ann alone can finish the game" (
  seed: u32,
  steps: u8,
) {
  var rng = random.new(seed), ring = ring_of(4)
  for _ in 0..steps {
    id = rng.below(4)
    if not ring.members().has(id) {
      _ = ring.join(id, names[id]) catch _ {}
    } else if id != ann and rng.below(30) == 0 {
      _ = ring.leave(id)
    } else {
      _ = ring.answer(id, random_action(edit rng))
    }

    expect names.all(name => ring.field.obstacles.count(each => each.role == :decoy(name)) <= 2)
  }

  // There are at most eight turns and the planning, and each takes two calls to hurry.
  for _ in 0..18 {
    for line in ["pass", "ready", "hurry"] { _ = ring.types(ann, line) }
    _ = tasks.sleep(5m)
  }

  expect ring.phase == :gathering
}

// Has ann start a trial. Returns each player's key.
fn Ring.begin_trial(edit self) -> List<Text> {
  drawn = @members().map(_ => key.draw())
  _ = @start_trial(ann, none, drawn.map(each => each.key)) catch _ {
    panic("the ring is between games")
  }

  drawn.map(each => each.text)
}

fn Ring.pass_all_turns(edit self) {
  while @turns.order.first() is some(id) { _ = @types(id, "pass") }
}
