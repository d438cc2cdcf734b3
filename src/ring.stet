// One ring: its players, and the game or trial that they're playing. Nothing here waits or uses a
// port.
part ring/seating, ring/starting, ring/turns, ring/placing, ring/undo, ring/planning, ring/hurry
part ring/runs, ring/trials, ring/away, ring/proofs

import ./command { Action, Name, Planning }
import ./commentary { Team }
import ./course { Course, Kind }
import ./field { Field, Obstacle }
import ./grid { Cell }
import ./help
import ./key { Key }
import ./picture
import ./plan { Plan }
import ./refusal { Refusal, refusal }
import ./results
import ./run
import ./trial { Trial, round_count }

const how_to_begin: Str = "type: start, or for all three courses: trial"
const next_round: Str = "For the next round, type: start"

pub type PlayerId = Int

// Only a player in a trial can be away, which means that they have no connection.
type Player {
  id: PlayerId,
  name: Name,
  collie: Text,
  is_ready: Bool = false,
  away_since: MonotonicTime? = none,
}

fn Player.is_away(self) -> Bool { @away_since is not none }

type Phase = gathering | placing | planning

pub type Ring {
  players: List<Player> = [],
  // The plans are secret, so they're kept apart from the rest, which anyone in the ring may know.
  plans: Map<PlayerId, Plan> = Map(),
  phase: Phase = :gathering,
  // Between games, this is the last game's field.
  field: Field,
  turns: Turns = Turns {},
  // Whose collies run: the players as they were when the field was set, though some may have left
  // since. Like the field and the plans, this outlives its game, so that the runs can be compared
  // before and after the move that ends it, as `only_planning_changes_the_runs` does.
  runners: List<Player> = [],
  next_course: Course = Course.all[0],
  // The seat after that of whoever last placed first. One past the end is the next newcomer's seat,
  // or the first seat if nobody comes.
  next_first_seat: Size = 0,
  // Each of a trial's rounds is a game, and the ring is gathering between them.
  trial: Trial? = none,
}
  // What's true of every ring. Each rule is spelled out in the part that's named beside it.
  claim @seats_nobody_twice()                                                  // seating
  claim @has_turns_to_suit_its_phase()                                         // turns
  claim @allows_two_decoys_each()                                              // placing
  claim @can_restore_its_field()                                               // undo
  claim @has_nobody_ready_early()                                              // planning
  claim @has_nobody_away_outside_a_trial()                                     // away
  // How any call may change a ring.
  claim every pub method { changes_field_only_in_turn(old self, self) }        // placing
  claim every pub method { keeps_decoy_until_next_turn_ends(old self, self) }  // undo
  claim every pub method { counts_undos_by_turn(old self, self) }              // undo
  claim every pub method { keeps_its_runners(old self, self) }                 // runs
  claim every pub method { carries_trial_on(old self, self) }                  // trials
  // Whatever is refused changes nothing.
  claim every pub method {
    if fails { identical(self, old self) }
  }

// What an action has to say, and who may hear it.
pub type Said = to_player(Text) | to_ring(Text)

pub fn new() -> Ring { Ring { field: field.new(Course.all[0]) } }

pub fn Ring.members(self) -> List<PlayerId> { @players.map(player => player.id) }

// The members who aren't away.
pub fn Ring.listeners(self) -> List<PlayerId> {
  @players.filter(player => not player.is_away()).map(player => player.id)
}

fn Ring.seat_of(self, id: PlayerId) -> Size {
  @players.find_where(player => player.id == id) else panic("only members act in a ring")
}

pub fn Ring.name_of(self, id: PlayerId) -> Name { @players[@seat_of(id)].name }

pub fn Ring.act(edit self, id: PlayerId, action: Action, now: MonotonicTime) -> Said fails Refusal {
  // What a player does to their plan is only told to them.
  claim if succeeds and action is :secret(_) { result is :to_player(_) }

  // During a game, a plan only changes by its owner's planning.
  claim if action is not :start(_) | :secret(_) { identical(@plans, old @plans) }

  // A decoy or a pass is only taken in turn, and it uses that turn up.
  claim if succeeds and action is :decoy(_, _) | :pass {
    (old @turns.order).first() == id and @turns.order == (old @turns.order)[1..]
  }

  // Every decoy is kept for an undo, unless it sets the field.
  claim if succeeds and action is :decoy(_, _) and @phase is :placing {
    @turns.last_placement is not none
  }

  // Only its owner can take it back, three times a turn. No clock has a say in that.
  claim if action is :undo {
    succeeds
      == (old @turns.last_placement is some(last) and last.owner == id and last.undo_count < 3)
  }

  // An undo brings back the field and the turn from before the decoy, with no clock. Beyond that,
  // it only counts itself.
  claim if succeeds and action is :undo {
    old @phase is :placing
      and old @turns.last_placement is some(last)
      and identical(self, Ring { ..old self, field: last.field, turns: @turns })
      and @turns.order == [id] + old @turns.order
      and @turns.deadline is none
      and @turns.last_placement is none
      and @turns.undo_count == last.undo_count + 1
  }

  // Nobody loses their seat or their readiness by what a rival does in the middle of a game, and
  // only the runs touch a trial.
  claim if old @phase is not :gathering and @phase is not :gathering {
    identical(@trial, old @trial)
      and every player in old @players { player.id == id or @players.has(player) }
  }

  // Anyone may begin the next game or round, whoever is away.
  claim if action is :start(none) and old @phase is :gathering { succeeds }

  // Whoever's turn it is may always pass.
  claim if action is :pass and (old @turns.order).first() == id { succeeds }

  // A game only starts between games, with no decoys, and with two turns for everyone.
  claim if succeeds and action is :start(_) {
    old @phase is :gathering
      and (every name: Name { @field.decoys_of(name) == 0 })
      and (every player in @players { @turns.order.count_of(player.id) == 2 })
  }

  // Nothing else changes the field. Nor the turns, unless time is called on the current one.
  claim if action is not :start(_) | :decoy(_, _) | :undo { identical(@field, old @field) }
  claim if action is not :start(_) | :decoy(_, _) | :pass | :undo
      and @turns.order != old @turns.order {
    action is :hurry and (old self).may_call_time(now) and @turns.order == (old @turns.order)[1..]
  }

  // Only `hurry` starts a clock, with a minute for a turn or five for planning. It ends with that
  // turn or planning, or with an undo, and nothing else stops it or moves it.
  claim @turns.deadline
    == if @turns.order != old @turns.order or @phase != old @phase {
      none
    } else if action is :hurry and succeeds {
      now + if @phase is :placing { 1m } else { 5m }
    } else {
      old @turns.deadline
    }

  // A player who is kept waiting can always start a clock, and move the game on once it runs out.
  // If the ring waits only for players who have been away for a minute, they can move it on at
  // once. Nobody else can say `hurry`, so a slow player can't wind their own clock back.
  claim if action is :hurry {
    if not (old self).keeps_waiting(id) {
      fails
    } else if (old self).may_call_time(now) {
      succeeds and (@turns.order.size < old @turns.order.size or @phase is :gathering)
    } else if old @turns.deadline is none {
      succeeds
    } else {
      fails
    }
  }

  match action {
    :look => :to_player(@look())
    :standings => :to_player(@trial?.standings() else fail refusal("There's no trial under way."))
    :start(chosen) => :to_ring(@start(id, chosen))
    :decoy(kind, cell) => :to_ring(@place_decoy(id, kind, cell))
    :pass => :to_ring(@pass(id))
    :undo => :to_ring(@undo(id))
    :secret(step) => :to_player(@make_plan(id, step))
    :ready => :to_ring(@declare_ready(id))
    :hurry => :to_ring(@hurry(id, now))
  }
}

fn Ring.look(self) -> Text { "{picture.draw(@field)}\n{absences(@players)}{@status()}" }

// Between games it waits for everyone, since any of them may start the next.
fn Ring.is_waiting_for(self, player: Player) -> Bool {
  match @phase {
    :gathering => true
    :placing => @turns.order.first() == player.id
    :planning => not player.is_ready
  }
}

// Says who the ring is waiting for, and to do what.
fn Ring.status(self) -> Text {
  names = @players.filter(player => @is_waiting_for(player)).map(player => player.name).join(", ")
  match @phase {
    :gathering if @trial is none => "In the ring: {names}. When everyone's here, {how_to_begin}"
    :gathering => "In the ring: {names}. {next_round}"
    :placing => "It's {names}'s turn. Type: decoy jump|tunnel|poles SQUARE, or: pass"
    :planning => "Still planning: {names}."
  }
}

fn Ring.expect_phase(self, phase: Phase) fails Refusal {
  if @phase != phase { fail refusal("Not now. {@status()}") }
}

// Goes on to the next phase if there's nobody left to wait for, and says what happens next.
fn Ring.move_on(edit self) -> Text {
  proved require @phase is not :gathering

  if @players.any(player => @is_waiting_for(player)) { return @status() }
  if @phase is :planning { return @finish_game() }

  @phase = :planning
  @runners = @players
  help.planning
}
