// Proves that nothing in a ring gives a plan away before the runs, and that nobody's going changes
// them. Nothing calls this code.
part of ring

// All that can happen to a ring. Nothing checks that this list is whole, so add a case for each new
// `pub` method that edits a ring or has something to tell a player.
pub type Event =
  | joins(Name)
  | starts_trial(Course?, List<Key>)
  | leaves
  | hangs_up
  | comes_back(Text, Text)
  | acts(Action)

type Outcome = said(Said) | came_back(Comeback) | refused(Refusal)

fn outcome_of(edit ring: Ring, id: PlayerId, event: Event, now: MonotonicTime) -> Outcome {
  said: Said = match event {
    :joins(name) => :to_ring(ring.join(id, name) catch why { return :refused(why) })
    :starts_trial(chosen, keys) =>
      :to_ring(ring.start_trial(id, chosen, keys) catch why { return :refused(why) })
    :leaves => :to_ring(ring.leave(id))
    :hangs_up => :to_ring(ring.hang_up(id, now))
    :comes_back(name, guess) =>
      return :came_back(ring.come_back(name, guess) catch why { return :refused(why) })
    :acts(action) => ring.act(id, action, now) catch why { return :refused(why) }
  }

  :said(said)
}

// Two rings that differ in nothing but the owner's plan.
spec fn are_alike(a: Ring, b: Ring, owner: PlayerId) -> Bool {
  identical(Ring { ..a, plans: b.plans }, b)
    and every id: PlayerId { id == owner or a.plans.get(id) == b.plans.get(id) }
}

// Only the owner is shown the recap when they come back, and it has their plan in it.
spec fn is_same_for_rivals(a: Outcome, b: Outcome, owner: PlayerId) -> Bool {
  identical(a, b)
    or (a is :came_back(in_a)
      and b is :came_back(in_b)
      and in_a.player == owner
      and in_b.player == owner
      and in_a.news == in_b.news)
}

// Whatever the owner does to their plan, the reply is for them alone and nothing else changes.
pub fn planning_leaves_no_trace(
  edit ring: Ring,
  owner: PlayerId,
  step: Planning,
  now: MonotonicTime,
) -> ProofOnly<Bool> fails nothing {
  claim result

  outcome = outcome_of(edit ring, owner, :acts(:secret(step)), now)
  proof_only(outcome is :refused(_) | :said(:to_player(_)) and are_alike(old ring, ring, owner))
}

// Two rings that are alike, and who is about to do the same thing in both, and when.
pub type Twins { a: Ring, b: Ring, owner: PlayerId, id: PlayerId, now: MonotonicTime }
  claim are_alike(@a, @b, @owner)

// Anything else that happens gets the same reply or refusal, whatever the owner's plan is, until
// the owner's collie runs. The rings stay alike, so this goes for any series of events too.
pub fn plan_changes_no_reply(twins: Twins, event: Event) -> ProofOnly<Bool> fails nothing {
  proved require not (twins.id == twins.owner and event is :acts(:secret(_)))
  claim result

  // This is just `twins.agree_on(event)`, but the search is too long unless each kind of event is
  // written out, so that it only follows that kind's code.
  match event {
    :joins(name) => twins.agree_on(:joins(name))
    :starts_trial(chosen, keys) => twins.agree_on(:starts_trial(chosen, keys))
    :acts(:look) => twins.agree_on(:acts(:look))
    :acts(:standings) => twins.agree_on(:acts(:standings))
    :acts(:start(chosen)) => twins.agree_on(:acts(:start(chosen)))
    :acts(:decoy(kind, cell)) => twins.agree_on(:acts(:decoy(kind, cell)))
    :acts(:pass) => twins.agree_on(:acts(:pass))
    :acts(:undo) => twins.agree_on(:acts(:undo))
    :acts(:secret(step)) => twins.agree_on(:acts(:secret(step)))

    // These five can show a plan: `back` in its recap, and the others by setting off the runs. Each
    // needs a whole search to itself, and gets one by having a function and a claim of its own.
    :comes_back(name, guess) => twins.agree_on_back(name, guess)
    :leaves => twins.agree_on_leave()
    :hangs_up => twins.agree_on_hang_up()
    :acts(:ready) => twins.agree_on_ready()
    :acts(:hurry) => twins.agree_on_hurry()
  }
}

// Plays the event in both rings, and compares them and their replies.
inline fn Twins.agree_on(self, event: Event) -> ProofOnly<Bool> fails nothing {
  var a = copy @a, b = copy @b
  in_a = outcome_of(edit a, @id, event, @now)
  in_b = outcome_of(edit b, @id, event, @now)
  spec is_runner = @a.runners.any(runner => runner.id == @owner)
  spec has_run = is_runner and @a.phase is :planning and a.phase is :gathering

  // A trial keeps the runs and their scores, which are public by then.
  spec is_recorded = has_run and @a.trial is not none

  // This is why runs that the owner isn't in are the same in both rings.
  prove if not is_runner {
    plans_for(@a.runners, @a.plans) == plans_for(@b.runners, @b.plans)
  }

  proof_only(
    (is_recorded or are_alike(a, b, @owner)) and (has_run or is_same_for_rivals(in_a, in_b, @owner))
  )
}

// Coming back never sets off the runs, so this needs none of the exceptions in `agree_on`.
fn Twins.agree_on_back(self, name: Text, guess: Text) -> ProofOnly<Bool> {
  claim result

  var a = copy @a, b = copy @b
  in_a = outcome_of(edit a, @id, :comes_back(name, guess), @now)
  in_b = outcome_of(edit b, @id, :comes_back(name, guess), @now)

  // A recap has no plan in it but its own player's. The search is slow to see that for the part
  // that `look` shows, unless it takes that by itself.
  prove are_alike(a, b, @owner) and a.look() == b.look()
  proof_only(are_alike(a, b, @owner) and is_same_for_rivals(in_a, in_b, @owner))
}

fn Twins.agree_on_leave(self) -> ProofOnly<Bool> {
  claim result

  @agree_on(:leaves)
}

fn Twins.agree_on_hang_up(self) -> ProofOnly<Bool> {
  claim result

  @agree_on(:hangs_up)
}

fn Twins.agree_on_ready(self) -> ProofOnly<Bool> {
  claim result

  @agree_on(:acts(:ready))
}

fn Twins.agree_on_hurry(self) -> ProofOnly<Bool> {
  claim result

  @agree_on(:acts(:hurry))
}

// The collies only run once each player has said that they're ready, or a clock has run out, or
// all the rest have been away for a minute.
pub fn runs_wait_for_everyone(
  edit ring: Ring,
  id: PlayerId,
  event: Event,
  now: MonotonicTime,
) -> ProofOnly<Bool> fails nothing {
  proved require ring.phase is :planning
  claim result

  spec before = ring
  _ = outcome_of(edit ring, id, event, now)
  spec is_forced = event is :acts(:hurry) and before.may_call_time(now)
  proof_only(
    is_forced or every player in ring.players {
      (ring.phase is :planning and not player.is_ready)
        or (player.id == id and event is :acts(:ready))
        or before.players.any(was => was.id == player.id and was.is_ready)
    }
  )
}

// Once the field is set, nothing but planning changes the runs or their results. That goes for a
// player who leaves or is cut off, too.
pub fn only_planning_changes_the_runs(
  edit ring: Ring,
  id: PlayerId,
  event: Event,
  now: MonotonicTime,
) -> ProofOnly<Bool> fails nothing {
  proved require ring.phase is :planning and event is not :acts(:secret(_))
  claim result

  before = ring.runs()
  _ = outcome_of(edit ring, id, event, now)
  after = ring.runs()
  proof_only(identical(before, after))
}
