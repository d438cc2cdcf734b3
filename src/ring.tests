// What the tests in ring/ share. Each part has its tests beside it: those that play one ring, and
// the scenes that play the same rules on the whole server.
import random
import ./collie { Cue }
import ./helpers { action_in, random_plan }
import ./plan { Card }

const names: List<Text> = ["ann", "bob", "cy", "dee"]
const ann = 0
const bob = 1
const cy = 2

fn ring_of(count: Int) -> Ring {
  var ring = new()
  for id in 0..count {
    _ = ring.join(id, names[id]) catch _ { panic("there's room") }
  }

  ring
}

// Everyone has passed, apart from ann's tunnel straight ahead of jump 2.
fn planning_ring(count: Int) -> Ring {
  var ring = ring_of(count)
  _ = ring.types(ann, "start meadow")
  _ = ring.types(ann, "decoy tunnel s2")
  for turn in 1..2 * count { _ = ring.types(turn % count, "pass") }
  ring
}

// Returns what the player hears.
fn Ring.answer(edit self, id: PlayerId, action: Action) -> Text {
  said = @act(id, action, Clock.monotonic()) catch Refusal { reason } { return "No. {reason}" }
  match said {
    :to_player(text) | :to_ring(text) => text
  }
}

fn Ring.types(edit self, id: PlayerId, line: Str) -> Text { @answer(id, action_in(line)) }

fn Ring.pass_all_turns(edit self) {
  while @turns.order.first() is some(id) { _ = @types(id, "pass") }
}

// Has ann start a trial. Returns each player's key.
fn Ring.begin_trial(edit self) -> List<Text> {
  drawn = @members().map(_ => key.draw())
  _ = @start_trial(ann, none, drawn.map(each => each.key)) catch _ {
    panic("the ring is between games")
  }

  drawn.map(each => each.text)
}

// Gives the player a drawn plan, by the commands that they would type.
fn Ring.plan_at_random(edit self, edit rng: random.Rng, id: PlayerId) -> Plan {
  made = random_plan(edit rng, @field)
  _ = @answer(id, :secret(:path(made.spots)))
  for card in made.cards { _ = @answer(id, :secret(:cue(card))) }
  made
}

fn random_action(edit rng: random.Rng) -> Action {
  cell = Cell { x: rng.below(21), y: rng.below(11) }
  match rng.below(11) {
    0 => :start(none)
    1..=3 => :decoy(Kind.all[rng.below(3)], cell)
    4 => :pass
    5 => :secret(:path([cell, Cell { x: rng.below(21), y: rng.below(11) }]))
    6 => :secret(:cue(Card { cue: Cue.all[rng.below(5)], leg: 1 + rng.below(6) }))
    7 => :ready
    8 => :hurry
    9 => :undo
    else => :look
  }
}
