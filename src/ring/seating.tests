// Joining a ring, and what a player's leaving does to a game or a trial.
import random
import tasks
import server/scenarios { close }
import ../helpers { clear_meadow, random_cell_near }
import ../rulebook
import ../scenes {
  gather, get_ready, pass_in_turn, play_idly, receive, send, set_field, start_meadow, types,
  with_server,
}

const results_for_three: Str = """
  1. ann and Fly                  13.44       0       1   11.44
  2. bob and Moss                 13.44       0       0   13.44
  3. cy and Jess                  19.22       5       0   24.22
  The rosette goes to ann.
  """

fn plan_past_the_tunnel() {
  for name in ["ann", "bob"] { _ = types(name, "{clear_meadow}\ncue right 3") }
}

// The plans, the narration and the results, if this news has them.
fn runs_in(news: Str) -> Text {
  (runs, awarded) = (news.cut_text("\n\n").1 else "").cut_text("The rosette")
  if awarded is some(winners) { runs + winners.cut('\n').0 } else { "" }
}

// Between games.

test "players in a ring hear who comes and goes, and other rings don't" with scenarios {
  with_server(() => {
    gather("park", ["ann"])
    gather("barn", ["cy"])
    expect receive("bob") == "{help.welcome}\n"
    expect send("bob", "join park bob\r\n").starts_with("bob arrives with Moss.")
    expect receive("ann").starts_with("bob arrives with Moss. In the ring: ann, bob.")
    close("bob")
    expect receive("ann") == "bob leaves with Moss.\n"
    expect send("ann", "leave\n") == "You leave the ring park.\n"
    expect receive("cy") == ""
  })
}

test "of six players who join at once, four get in" with scenarios {
  with_server(() => {
    replies = simulate(only: [], () => tasks.map_index(6, i => send("p{i}", "join park p{i}\n")))
    expect replies.count(reply => reply.contains("arrives")) == 4
    expect replies.count(reply => reply.contains("No. That ring is full.")) == 2
  })
}

// Leaving before the field is set.

test "a game goes on without a player who leaves, and takes no newcomers" {
  var ring = ring_of(3)
  _ = ring.types(ann, "start")
  expect ring.join(9, "eve") fails Refusal { reason: "That ring is in the middle of a game." }
  expect ring.types(cy, "start").starts_with("No. Not now.")
  expect ring.leave(ann).contains("It's bob's turn.")
  for id in [bob, cy, bob] { _ = ring.types(id, "pass") }
  expect ring.leave(cy).contains("The field is set.")
}

test "a player who leaves before the field is set leaves a decoy that scores for nobody"
    with scenarios {
  with_server(() => {
    gather("park", ["ann", "bob", "cy"])
    _ = types("ann", "start meadow\ndecoy tunnel s2\nleave")
    pass_in_turn(["bob", "cy", "bob", "cy"])
    _ = types("bob", clear_meadow)
    story = get_ready(["bob", "cy"])
    for collie in ["Moss", "Jess"] {
      expect story.contains("  4.90  WRONG TURN! {collie} takes ann's tunnel at s2,")
    }

    expect story.contains("""
         team                          time  faults   lures   score
      1. bob and Moss                 18.74       5       0   23.74
      2. cy and Jess                  19.22       5       0   24.22
      The rosette goes to bob.
      """)
    expect types("dee", "join park dee")
      == "dee arrives with Fly. In the ring: bob, cy, dee. "
        + "When everyone's here, type: start, or for all three courses: trial\n"
  })
}

test "a player whose leaving sets the field doesn't run" with scenarios {
  with_server(() => {
    _ = start_meadow(["ann", "bob", "cy"])
    _ = types("ann", "decoy tunnel s2")
    pass_in_turn(["bob", "cy", "ann", "bob"])
    _ = types("cy", "leave")
    plan_past_the_tunnel()
    story = get_ready(["ann", "bob"])
    expect story.count(" is home for ") == 2
    expect story.contains("13.44\nThe rosette is shared by ann and bob.")
  })
}

// Leaving once the field is set.

test "the collies run if the last player who was planning leaves" {
  var ring = planning_ring(2)
  _ = ring.types(bob, "ready")
  expect ring.leave(ann).contains("rosette goes to ann.")
}

test "a loser who goes once the field is set still runs, and is still lured" with scenarios {
  (is_ready, is_cut_off) = (each(false, true), each(false, true))
  with_server(() => {
    _ = start_meadow(["ann", "bob", "cy"])
    set_field(["ann", "bob", "cy"])
    plan_past_the_tunnel()
    if is_ready { _ = types("cy", "ready") }
    if is_cut_off { close("cy") } else { _ = types("cy", "leave") }
    expect get_ready(["ann", "bob"]).contains(results_for_three)

    expect types("ann", "look").contains("In the ring: ann, bob. ")
    _ = types("ann", "start")
    expect not play_idly(["bob", "ann"]).contains("Jess")
  })
}

test "a leaver's plan is shown with the runs and no sooner, and may win" with scenarios {
  with_server(() => {
    _ = start_meadow(["ann", "bob"])
    pass_in_turn(["ann", "bob", "ann", "bob"])
    _ = receive("ann")
    expect types("bob", "{clear_meadow}\nleave").ends_with("You leave the ring park.\n")
    expect receive("ann") == "bob leaves with Moss.\nStill planning: ann.\n"

    story = types("ann", "ready")
    expect story.contains("bob runs Moss: {clear_meadow}\n") and story.contains("""
      1. bob and Moss                 13.44       0       0   13.44
      2. ann and Fly                  13.76       0       0   13.76
      The rosette goes to bob.
      """)
    expect receive("bob") == ""
  })
}

test "each collie runs its own handler's plan, whoever has left" (seed: u32) {
  var rng = random.new(seed), ring = planning_ring(4), story = ""
  plans = List.filled_by(4, id => ring.plan_at_random(edit rng, id))
  _ = ring.leave(rng.below(4))
  for id in ring.members() { story = ring.types(id, "ready") }

  expect story.count(" is home for ") == 4
  for id in 0..4 {
    home_at = commentary.seconds(1ms * rulebook.work_out(ring.field, plans[id])[5].cleared_at)
    expect story.contains("{names[id]} runs {collies[id]}: {plans[id].summary()}\n")
    expect story.contains(" {home_at}  {collies[id]} is home for {names[id]}.")
  }
}

test "once the field is set, a player's going gives the same runs as their saying ready" (
  seed: u32,
  is_trial: Bool,
) {
  var rng = random.new(seed), count = 2 + rng.below(3)
  var ring = ring_of(count)
  if is_trial { _ = ring.begin_trial() }
  _ = ring.types(ann, "start")
  while ring.turns.order.first() is some(id) {
    square = random_cell_near(edit rng, ring.field.stops[rng.below(7)], 4)
    _ = ring.answer(id, :decoy(Kind.all[rng.below(3)], square))
  }

  // Nobody ever goes from the other ring.
  var stayed = copy ring
  while ring.phase is :planning {
    id = ring.members()[rng.below(ring.members().size)]
    var news = "", expected = ""
    if rng.below(6) == 0 and ring.members().size > 1 {
      news = if is_trial or rng.below(2) == 0 {
        ring.leave(id)
      } else {
        ring.hang_up(id, Clock.monotonic())
      }

      expected = stayed.types(id, "ready")
    } else {
      action = random_action(edit rng)
      news = ring.answer(id, action)
      expected = stayed.answer(id, action)
    }

    expect runs_in(news) == runs_in(expected) and ring.phase == stayed.phase
    if ring.phase is :gathering {
      expect runs_in(news).count(" is home for ") == count
      for each in ring.members() {
        expect ring.trial?.total_of(names[each]) == stayed.trial?.total_of(names[each])
      }
    }

    _ = tasks.sleep(2m)
  }
}

// Leaving a trial.

test "a player who leaves a trial is in that round's results, but not the standings"
    with scenarios {
  with_server(() => {
    gather("park", ["ann", "bob", "cy"])
    _ = types("ann", "trial meadow")
    set_field(["ann", "bob", "cy"])
    plan_past_the_tunnel()
    _ = types("cy", "leave")
    expect get_ready(["ann", "bob"]).contains(results_for_three)
    expect types("ann", "standings").lines()[1..] == [
      "1. ann and Fly                  11.44   11.44",
      "2. bob and Moss                 13.44   13.44",
    ]
  })
}

test "a player who leaves in round 2 may win its rosette, and doesn't run again" with scenarios {
  with_server(() => {
    gather("park", ["ann", "bob"])
    _ = types("ann", "trial fold")
    _ = play_idly(["ann", "bob"])
    _ = types("ann", "start")
    pass_in_turn(["ann", "bob", "ann", "bob"])
    _ = types("bob", "{clear_meadow}\nleave")
    expect types("ann", "ready").contains(
      """
        1. bob and Moss                 13.44       0       0   13.44
        2. ann and Fly                  13.76       0       0   13.76
        The rosette goes to bob.

           team                          fold  meadow   total
        1. ann and Fly                  21.10   13.76   34.86

        """
        + "\nFor the next round"
    )

    _ = types("ann", "start")
    story = play_idly(["ann"])
    expect story.count(" is home for ") == 1 and story.contains("Fly is home for ann.")
    expect story.contains("65.50\nThe cup goes to ann.")
  })
}

test "a player who leaves in round 3 may win its rosette, but not the cup" with scenarios {
  with_server(() => {
    gather("park", ["ann", "bob"])
    _ = types("ann", "trial paddock")
    for _ in 0..2 {
      _ = play_idly(["ann", "bob"])
      _ = types("ann", "start")
    }

    pass_in_turn(["ann", "bob", "ann", "bob"])
    _ = types("bob", "{clear_meadow}\nleave")
    expect types("ann", "ready").contains("""
      1. bob and Moss                 13.44       0       0   13.44
      2. ann and Fly                  13.76       0       0   13.76
      The rosette goes to bob.

         team                       paddock    fold  meadow   total
      1. ann and Fly                  30.64   21.10   13.76   65.50
      The cup goes to ann.
      """)
  })
}

test "a trial can end with a leave, even that of the last player who's connected" {
  var ring = ring_of(2)
  _ = ring.begin_trial()
  for _ in 0..2 {
    ring.pass_all_turns()
    for line in ["ready", "start"] {
      for id in [ann, bob] { _ = ring.types(id, line) }
    }
  }

  ring.pass_all_turns()
  _ = ring.types(bob, "ready")
  if each(false, true) { _ = ring.hang_up(bob, Clock.monotonic()) }
  expect ring.leave(ann).contains("65.50\nThe cup goes to bob.\n")
  expect ring.members() == ring.listeners()
}
