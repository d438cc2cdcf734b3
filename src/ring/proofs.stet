// Proves that nothing in a ring gives a plan away before the runs, and that nobody's going changes
// them. Nothing calls this code.
part of ring

// All that can happen to a ring. Nothing checks that this list is whole, so add a case for each new
// `pub` method that edits a ring or has something to tell a player.
pub type Event =
  | joins(Name)
  | starts_trial(Course?, List<Key>)
  | leaves
  | hangs_up
  | comes_back(Text, Text)
  | acts(Action)

type Outcome = said(Said) | came_back(Comeback) | refused(Refusal)

fn outcome_of(edit ring: Ring, id: PlayerId, event: Event, now: MonotonicTime) -> Outcome {
  said: Said = match event {
    :joins(name) => :to_ring(ring.join(id, name) catch why { return :refused(why) })
    :starts_trial(chosen, keys) =>
      :to_ring(ring.start_trial(id, chosen, keys) catch why { return :refused(why) })
    :leaves => :to_ring(ring.leave(id))
    :hangs_up => :to_ring(ring.hang_up(id, now))
    :comes_back(name, guess) =>
      return :came_back(ring.come_back(name, guess) catch why { return :refused(why) })
    :acts(action) => ring.act(id, action, now) catch why { return :refused(why) }
  }

  :said(said)
}

// Two rings that differ in nothing but the owner's plan.
spec fn are_alike(a: Ring, b: Ring, owner: PlayerId) -> Bool {
  identical(Ring { ..a, plans: b.plans }, b)
    and every id: PlayerId { id == owner or a.plans.get(id) == b.plans.get(id) }
}

// Only the owner is shown the recap when they come back, and it has their plan in it.
spec fn is_same_for_rivals(a: Outcome, b: Outcome, owner: PlayerId) -> Bool {
  identical(a, b)
    or (a is :came_back(in_a)
      and b is :came_back(in_b)
      and in_a.player == owner
      and in_b.player == owner
      and in_a.news == in_b.news)
}

// Whatever the owner does to their plan, the reply is for them alone and nothing else changes.
pub fn planning_leaves_no_trace(
  edit ring: Ring,
  owner: PlayerId,
  step: Planning,
  now: MonotonicTime,
) -> ProofOnly<Bool> fails nothing {
  claim result

  outcome = outcome_of(edit ring, owner, :acts(:secret(step)), now)
  proof_only(outcome is :refused(_) | :said(:to_player(_)) and are_alike(old ring, ring, owner))
}

// Two rings that are alike, and who is about to do the same thing in both, and when.
pub type Twins { a: Ring, b: Ring, owner: PlayerId, id: PlayerId, now: MonotonicTime }
  claim are_alike(@a, @b, @owner)

inline fn Twins.agree_on(self, event: Event) -> ProofOnly<Bool> fails nothing {
  var a = copy @a, b = copy @b
  in_a = outcome_of(edit a, @id, event, @now)
  in_b = outcome_of(edit b, @id, event, @now)
  spec has_run = @a.phase is :planning
    and a.phase is :gathering
    and @a.runners.any(runner => runner.id == @owner)

  // A trial keeps the runs and their scores, which are public by then.
  spec is_recorded = has_run and @a.trial is not none
  prove if event is :comes_back(_, _) {
    (in_a is :came_back(_)) == (in_b is :came_back(_))
      and identical(a.players, b.players)
      and are_alike(a, b, @owner)
  }

  prove if in_a is :came_back(x) and in_b is :came_back(y) {
    x.player == y.player and x.news == y.news
  }

  // Each phase has a recap of its own, and the search has to take them one at a time.
  spec recaps_agree = if in_a is :came_back(x) and in_b is :came_back(y) {
    x.player == @owner or x.recap == y.recap
  } else {
    true
  }

  prove if a.phase is :gathering { recaps_agree }
  prove if a.phase is :placing { recaps_agree }
  prove if a.phase is :planning { recaps_agree }
  proof_only(
    (is_recorded or are_alike(a, b, @owner)) and (has_run or is_same_for_rivals(in_a, in_b, @owner))
  )
}

// Anything else that happens gets the same reply or refusal, whatever the owner's plan is, until
// the owner's collie runs. The rings stay alike, so this goes for any series of events too.
pub fn plan_changes_no_reply(twins: Twins, event: Event) -> ProofOnly<Bool> fails nothing {
  proved require not (twins.id == twins.owner and event is :acts(:secret(_)))
  claim result

  // The search is too long unless each kind of event has a function of its own.
  match event {
    :joins(name) => twins.agree_on_join(name)
    :starts_trial(chosen, keys) => twins.agree_on_trial(chosen, keys)
    :leaves => twins.agree_on_leave()
    :hangs_up => twins.agree_on_hang_up()
    :comes_back(name, guess) => twins.agree_on_back(name, guess)
    :acts(:look) => twins.agree_on_look()
    :acts(:standings) => twins.agree_on_standings()
    :acts(:start(chosen)) => twins.agree_on_start(chosen)
    :acts(:decoy(kind, cell)) => twins.agree_on_decoy(kind, cell)
    :acts(:pass) => twins.agree_on_pass()
    :acts(:undo) => twins.agree_on_undo()
    :acts(:secret(step)) => twins.agree_on_planning(step)
    :acts(:ready) => twins.agree_on_ready()
    :acts(:hurry) if twins.a.phase is :planning => twins.agree_on_hurrying_plans()
    :acts(:hurry) => twins.agree_on_hurry()
  }
}

fn Twins.agree_on_join(self, name: Name) -> ProofOnly<Bool> {
  claim result

  @agree_on(:joins(name))
}

fn Twins.agree_on_trial(self, chosen: Course?, keys: List<Key>) -> ProofOnly<Bool> {
  claim result

  @agree_on(:starts_trial(chosen, keys))
}

fn Twins.agree_on_leave(self) -> ProofOnly<Bool> {
  claim result

  @agree_on(:leaves)
}

fn Twins.agree_on_hang_up(self) -> ProofOnly<Bool> {
  claim result

  @agree_on(:hangs_up)
}

fn Twins.agree_on_back(self, name: Text, guess: Text) -> ProofOnly<Bool> {
  claim result

  @agree_on(:comes_back(name, guess))
}

fn Twins.agree_on_look(self) -> ProofOnly<Bool> {
  claim result

  @agree_on(:acts(:look))
}

fn Twins.agree_on_standings(self) -> ProofOnly<Bool> {
  claim result

  @agree_on(:acts(:standings))
}

fn Twins.agree_on_start(self, chosen: Course?) -> ProofOnly<Bool> {
  claim result

  @agree_on(:acts(:start(chosen)))
}

fn Twins.agree_on_decoy(self, kind: Kind, cell: Cell) -> ProofOnly<Bool> {
  claim result

  @agree_on(:acts(:decoy(kind, cell)))
}

fn Twins.agree_on_pass(self) -> ProofOnly<Bool> {
  claim result

  @agree_on(:acts(:pass))
}

fn Twins.agree_on_undo(self) -> ProofOnly<Bool> {
  claim result

  @agree_on(:acts(:undo))
}

fn Twins.agree_on_planning(self, step: Planning) -> ProofOnly<Bool> {
  proved require @id != @owner
  claim result

  @agree_on(:acts(:secret(step)))
}

fn Twins.agree_on_ready(self) -> ProofOnly<Bool> {
  claim result

  @agree_on(:acts(:ready))
}

fn Twins.agree_on_hurrying_plans(self) -> ProofOnly<Bool> {
  proved require @a.phase is :planning
  claim result

  @agree_on(:acts(:hurry))
}

fn Twins.agree_on_hurry(self) -> ProofOnly<Bool> {
  proved require @a.phase is not :planning
  claim result

  @agree_on(:acts(:hurry))
}

// The collies only run once each player has said that they're ready, or a clock has run out, or
// all the rest have been away for a minute.
pub fn runs_wait_for_everyone(
  edit ring: Ring,
  id: PlayerId,
  event: Event,
  now: MonotonicTime,
) -> ProofOnly<Bool> fails nothing {
  proved require ring.phase is :planning
  claim result

  spec before = ring
  _ = outcome_of(edit ring, id, event, now)
  spec is_forced = event is :acts(:hurry) and before.may_call_time(now)
  proof_only(
    is_forced or every player in ring.players {
      (ring.phase is :planning and not player.is_ready)
        or (player.id == id and event is :acts(:ready))
        or before.players.any(was => was.id == player.id and was.is_ready)
    }
  )
}

// Once the field is set, nothing but planning changes the runs or their results. That goes for a
// player who leaves or is cut off, too.
pub fn only_planning_changes_the_runs(
  edit ring: Ring,
  id: PlayerId,
  event: Event,
  now: MonotonicTime,
) -> ProofOnly<Bool> fails nothing {
  proved require ring.phase is :planning and event is not :acts(:secret(_))
  claim result

  before = ring.runs()
  _ = outcome_of(edit ring, id, event, now)
  after = ring.runs()
  proof_only(identical(before, after))
}
