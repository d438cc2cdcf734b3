// Proves that nothing in a ring gives a plan away before the runs. Nothing calls this code.
part of ring

// All that can happen to a ring. Nothing checks that this list is whole, so add a case for each new
// `pub` method that edits a ring or has something to tell a player.
pub type Event = joins(Name) | starts_trial(Course?, List<Key>) | leaves | hangs_up | acts(Action)

type Outcome = said(Said) | refused(Refusal)

fn outcome_of(edit ring: Ring, id: PlayerId, event: Event, now: MonotonicTime) -> Outcome {
  said: Said = match event {
    :joins(name) => :to_ring(ring.join(id, name) catch why { return :refused(why) })
    :starts_trial(chosen, keys) =>
      :to_ring(ring.start_trial(id, chosen, keys) catch why { return :refused(why) })
    :leaves => :to_ring(ring.leave(id))
    :hangs_up => :to_ring(ring.hang_up(id))
    :acts(action) => ring.act(id, action, now) catch why { return :refused(why) }
  }

  :said(said)
}

// Two rings that differ in nothing but the owner's plan.
spec fn are_alike(a: Ring, b: Ring, owner: PlayerId) -> Bool {
  identical(Ring { ..a, plans: b.plans }, b)
    and every id: PlayerId { id == owner or a.plans.get(id) == b.plans.get(id) }
}

// Whatever the owner does to their plan, the reply is for them alone and nothing else changes.
pub fn planning_leaves_no_trace(
  edit ring: Ring,
  owner: PlayerId,
  step: Planning,
  now: MonotonicTime,
) -> ProofOnly<Bool> fails nothing {
  claim result

  outcome = outcome_of(edit ring, owner, :acts(:secret(step)), now)
  proof_only(outcome is :refused(_) | :said(:to_player(_)) and are_alike(old ring, ring, owner))
}

// Anything else that happens gets the same reply or refusal, whatever the owner's plan is, until
// the owner's collie runs. The rings stay alike, so this goes for any series of events too.
pub fn plan_changes_no_reply(
  edit a: Ring,
  edit b: Ring,
  owner: PlayerId,
  id: PlayerId,
  event: Event,
  now: MonotonicTime,
) -> ProofOnly<Bool> fails nothing {
  proved require are_alike(a, b, owner)
  proved require not (id == owner and event is :acts(:secret(_)))
  claim result

  in_a = outcome_of(edit a, id, event, now)
  in_b = outcome_of(edit b, id, event, now)
  spec has_run = old a.phase is :planning
    and a.phase is :gathering
    and a.players.any(player => player.id == owner)

  // The search is too long unless it takes one field, and then one kind of event, at a time.
  prove a.phase == b.phase
  prove identical(a.field, b.field)
  prove identical(a.players, b.players)
  prove a.turns == b.turns
  prove are_alike(a, b, owner)
  prove if event is :joins(_) { identical(in_a, in_b) }
  prove if event is :leaves { has_run or identical(in_a, in_b) }
  prove if event is :acts(:ready) { has_run or identical(in_a, in_b) }
  prove if event is :acts(:hurry) { has_run or identical(in_a, in_b) }
  prove if event is :acts(:secret(_)) { identical(in_a, in_b) }
  prove if event is :acts(:start(_)) { identical(in_a, in_b) }
  prove if event is :acts(:look | :pass | :decoy(_, _)) { identical(in_a, in_b) }
  proof_only(are_alike(a, b, owner) and (has_run or identical(in_a, in_b)))
}

// The collies only run once each player has said that they're ready, or a clock has run out.
pub fn runs_wait_for_everyone(
  edit ring: Ring,
  id: PlayerId,
  event: Event,
  now: MonotonicTime,
) -> ProofOnly<Bool> fails nothing {
  proved require ring.phase is :planning
  claim result

  spec before = ring
  _ = outcome_of(edit ring, id, event, now)
  spec is_forced = event is :acts(:hurry) and before.is_out_of_time(now)
  proof_only(
    is_forced or every player in ring.players {
      (ring.phase is :planning and not player.is_ready)
        or (player.id == id and event is :acts(:ready))
        or before.players.any(was => was.id == player.id and was.is_ready)
    }
  )
}
