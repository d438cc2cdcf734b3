// The runs that end a game. src/run.tests has a single collie's run.
import tasks
import server/scenarios
import ../scenes { receive, send, set_field, start_meadow, with_server }

test "the collies run once everyone is ready, and then the next game starts afresh" {
  var ring = planning_ring(2)
  _ = ring.types(ann, "path h2 n3 q4 p8 k10 e8")
  expect ring.types(ann, "ready") == "ann is ready.\nStill planning: bob."
  expect ring.types(ann, "ready").starts_with("No. You've already said so.")
  expect ring.types(ann, each("path a1", "cue go 1")).ends_with("your plan is locked.")

  story = ring.types(bob, "ready")
  expect story.contains("ann runs Fly: path h2 n3 q4 p8 k10 e8\nbob runs Moss: no path\n")
  expect story.contains("Moss takes ann's tunnel at s2") and story.contains("rosette goes to ann.")

  expect ring.types(ann, "start").contains("on the paddock")
  for id in [bob, ann, bob, ann] { expect ring.types(id, "pass").contains("passes.") }
  expect ring.types(ann, "plan").contains("for jump 1, be at b3")
  expect ring.field.obstacles.size == 6
  expect ring.types(ann, "look").ends_with("Still planning: ann, bob.")
}

test "players who are ready at the same moment all hear the same runs, once" with scenarios {
  with_server(() => {
    players = ["ann", "bob"]
    _ = start_meadow(players)
    set_field(players)
    first = simulate(only: [], () => tasks.map(players, name => send(name, "ready\n")))
    story = first[0] + receive("ann")
    expect story == first[1] + receive("bob")
    expect story.count("They're off!") == 1 and story.contains("The rosette goes to ann.")
  })
}

test "enough lures take a score below zero" {
  var ring = ring_of(4)
  _ = ring.types(ann, "start meadow")
  for line in ["decoy tunnel n8", "pass"] {
    _ = ring.types(ann, line)
    for id in 1..4 { _ = ring.types(id, "pass") }
  }

  for id in 1..4 {
    for line in ["path o7", "ready"] { _ = ring.types(id, line) }
  }

  _ = ring.types(ann, "path f2 l2 q4 p8 k10 e8")
  expect ring.types(ann, "ready").lines().first_where(line => line.starts_with("1. "))
    == "1. ann and Fly                  14.72       0      15  -15.28"
}

test "the same plan gets the same run, whoever makes it and whenever" (steps: [Planning; 5]) {
  var ring = planning_ring(2)
  for id in [bob, ann] {
    for step in steps { _ = ring.answer(id, :secret(step)) }
  }

  _ = ring.types(ann, "ready")
  story = ring.types(bob, "ready").cut_text("They're off!").1 else ""
  lines = story.lines().filter(line => line.contains("Fly") and not line.contains("and Fly"))
  expect lines.size >= 7
  for line in lines {
    as_bobs =
      line.replace("Fly", "Moss").replace("ann calls", "bob calls").replace("for ann", "for bob")
    expect story.lines().has(as_bobs)
  }
}

test "a rematch with the same decoys and plans has the same runs, though bob now places first" {
  var ring = ring_of(2), stories = List<Text>()
  for order in [[ann, bob], [bob, ann]] {
    _ = ring.types(ann, "start meadow")

    // These pull equally hard at the start, and are equally near it.
    for id in order {
      _ = ring.types(id, if id == ann { "decoy tunnel e1" } else { "decoy tunnel e3" })
    }

    for id in order { _ = ring.types(id, "pass") }
    _ = ring.types(ann, "ready")
    stories.push(ring.types(bob, "ready"))
  }

  expect stories.all(story => story.contains("Moss takes ann's tunnel at e1, not jump 1."))
  expect stories[0] == stories[1]
}
