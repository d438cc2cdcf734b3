// One ring: its players, and the game or trial that they're playing. Nothing here waits or uses a
// port.
part ring/seating, ring/starting, ring/turns, ring/placing, ring/undo, ring/planning, ring/hurry
part ring/runs, ring/trials, ring/away, ring/proofs

import ./command { Action, Name, Planning }
import ./commentary { Team }
import ./course { Course, Kind }
import ./field { Field, Obstacle }
import ./grid { Cell }
import ./help
import ./key { Key }
import ./picture
import ./plan { Plan }
import ./refusal { Refusal, refusal }
import ./results
import ./run
import ./trial { Trial, round_count }

const how_to_begin: Str = "type: start, or for all three courses: trial"
const another_game: Text = "For another game, {how_to_begin}"
const next_round: Str = "For the next round, type: start"

pub type PlayerId = Int

// Only a player in a trial can be away, which means that they have no connection.
type Player {
  id: PlayerId,
  name: Name,
  collie: Text,
  is_ready: Bool = false,
  away_since: MonotonicTime? = none,
}

fn Player.is_away(self) -> Bool { @away_since is not none }

type Phase = gathering | placing | planning

pub type Ring {
  players: List<Player> = [],
  // The plans are secret, so they're kept apart from the rest, which anyone in the ring may know.
  plans: Map<PlayerId, Plan> = Map(),
  phase: Phase = :gathering,
  // Between games, this is the last game's field.
  field: Field,
  turns: Turns = Turns {},
  // Whose collies run: the players as they were when the field was set, though some may have left
  // since. Like the field and the plans, this outlives its game, so that the runs can be compared
  // before and after the move that ends it, as `only_planning_changes_the_runs` does.
  runners: List<Player> = [],
  next_course: Course = Course.all[0],
  // The position in `players` after that of whoever last placed first. One past the end is the next
  // newcomer's, or the first if nobody comes.
  next_first_position: Size = 0,
  // Each of a trial's rounds is a game, and the ring is gathering between them.
  trial: Trial? = none,
}
  // What's true of every ring. Each rule is spelled out in the part that's named beside it.
  claim @seats_nobody_twice()                                                  // seating
  claim @has_turns_to_suit_its_phase()                                         // turns
  claim @allows_two_decoys_each()                                              // placing
  claim @can_restore_its_field()                                               // undo
  claim @has_nobody_ready_early()                                              // planning
  claim @has_nobody_away_outside_a_trial()                                     // away
  // How any call may change a ring.
  claim every pub method { changes_field_only_in_turn(old self, self) }        // placing
  claim every pub method { keeps_decoy_until_next_turn_ends(old self, self) }  // undo
  claim every pub method { counts_undos_by_turn(old self, self) }              // undo
  claim every pub method { keeps_its_runners(old self, self) }                 // runs
  claim every pub method { carries_trial_on(old self, self) }                  // trials
  // Whatever is refused changes nothing.
  claim every pub method {
    if fails { identical(self, old self) }
  }

// What an action has to say, and who may hear it.
pub type Said = to_player(Text) | to_ring(Text)

pub fn new() -> Ring { Ring { field: field.new(Course.all[0]) } }

pub fn Ring.members(self) -> List<PlayerId> { @players.map(player => player.id) }

// The members who aren't away.
pub fn Ring.listeners(self) -> List<PlayerId> {
  @players.filter(player => not player.is_away()).map(player => player.id)
}

fn Ring.position_of(self, id: PlayerId) -> Size {
  @players.find_where(player => player.id == id) else panic("only members act in a ring")
}

pub fn Ring.name_of(self, id: PlayerId) -> Name { @players[@position_of(id)].name }

pub fn Ring.act(edit self, id: PlayerId, action: Action, now: MonotonicTime) -> Said fails Refusal {
  // What a player does to their plan is only told to them.
  claim if succeeds and action is :secret(_) { result is :to_player(_) }

  // Each part spells out what an action may do, below its code.
  claim follows_seating_rules(old self, self, id)
  claim follows_starting_rules(old self, self, action, succeeds)
  claim follows_placing_rules(old self, self, id, action, now, succeeds)
  claim follows_undo_rules(old self, self, id, action, succeeds)
  claim follows_planning_rules(old self, self, action)
  claim follows_hurry_rules(old self, self, id, action, now, succeeds)

  match action {
    :look => :to_player(@look())
    :standings => :to_player(@trial?.standings() else fail refusal("There's no trial under way."))
    :start(chosen) => :to_ring(@start(id, chosen))
    :decoy(kind, cell) => :to_ring(@place_decoy(id, kind, cell))
    :pass => :to_ring(@pass(id))
    :undo => :to_ring(@undo(id))
    :secret(step) => :to_player(@make_plan(id, step))
    :ready => :to_ring(@declare_ready(id))
    :hurry => :to_ring(@hurry(id, now))
  }
}

fn Ring.look(self) -> Text { "{picture.draw(@field)}\n{absences(@players)}{@status()}" }

// Between games it waits for everyone, since any of them may start the next.
fn Ring.is_waiting_for(self, player: Player) -> Bool {
  match @phase {
    :gathering => true
    :placing => @turns.order.first() == player.id
    :planning => not player.is_ready
  }
}

// Says who the ring is waiting for, and to do what.
fn Ring.status(self) -> Text {
  names = @players
    .filter_map(player => if @is_waiting_for(player) { player.name[..] } else { none })
    .join(", ")
  match @phase {
    :gathering if @trial is none => "In the ring: {names}. When everyone's here, {how_to_begin}"
    :gathering => "In the ring: {names}. {next_round}"
    :placing => "It's {names}'s turn. Type: decoy jump|tunnel|poles SQUARE, or: pass"
    :planning => "Still planning: {names}."
  }
}

fn Ring.expect_phase(self, phase: Phase) fails Refusal {
  if @phase != phase { fail refusal("Not now. {@status()}") }
}

// Goes on to the next phase if there's nobody left to wait for, and says what happens next.
fn Ring.move_on(edit self) -> Text {
  proved require @phase is not :gathering

  if @players.any(player => @is_waiting_for(player)) { return @status() }
  if @phase is :planning { return @finish_game() }

  @phase = :planning
  @runners = @players
  help.planning
}
