// What the server says to explain itself.
import ./collie { Speed }
import ./course
import ./hall
import ./plan
import ./results
import ./ring
import ./run
import ./trial

const undos = in_words(ring.max_undos_per_turn)
const cues = in_words(plan.max_cues)

pub const welcome: Str = """
  THE COLLIE DECIDES
  Lay decoys for your rivals, then talk your own dog past theirs.
  To play, type: join RING NAME (friends pick the same ring). Or type: rules, or: help
  """

pub const commands: Text = """
  rules             how to play, and how a collie decides
  courses           look at the courses
  join RING NAME    enter a ring, which is opened if it's new
  start [COURSE]    start a game with everyone who's in the ring
  trial [COURSE]    start a trial, which is a game on each course, for the cup
  standings         show the trial's scores so far
  look              show the field, and what the ring is waiting for
  decoy KIND SQUARE on your turn, place a jump, tunnel or poles
  pass              on your turn, place nothing
  undo              take back the decoy that you've just placed, up to {undos}
                    times a turn, and stop any clock
  path SQUARE...    plan where to be as your collie picks each obstacle
  cue CARD NUMBER   plan to call left, right, here, go or steady for an obstacle
  uncue NUMBER      take that card back
  plan              show your plan
  walk              try your plan without the decoys
  scout             try the decoys without your plan
  ready             lock your plan; the collies run when everyone has
  hurry             put a slow rival on the clock, or move on once it runs out,
                    or at once if they've all been away for {in_minutes(ring.time_to_return)}
  leave             leave the ring, and any trial, for good; if the field is
                    set, your collie still runs
  quit              hang up, which in a trial keeps your seat
  back RING NAME KEY
                    take your seat in a trial again, after you were cut off; if
                    everyone was, you have {in_minutes(hall.time_kept)}
  """

pub const planning: Text = """
  The field is set. Now everyone makes a plan, in secret (for more, type: rules)
    scout             see what the decoys would do to a collie with no help
    path SQUARE...    {in_words(course.obstacle_count)} spots: where to be as your collie picks each obstacle
    cue CARD NUMBER   spend up to {cues} of left, right, here, go and steady
    walk              try your plan without the decoys
    ready             lock your plan
  """

pub const rules: Text = """
  THE GAME
  1. Take two turns each to place a decoy. Your two must be different kinds. A
     decoy can't touch the start or a numbered obstacle, or block the only path
     between two of them. It tempts every collie, including yours.
     To take back the one that you've just placed, and have that turn again,
     type: undo. It's too late once the next turn has ended or the field is set.
     Each turn can be taken back {undos} times at most. An undo stops any clock,
     and your turn comes back with none.
  2. Plan in secret: a spot to be at for each obstacle, and up to {cues} cues.
  3. The collies run. Your score is seconds plus faults, less {results.time_off_per_lure.seconds()} each time that
     a rival's collie takes your decoy. The lowest score wins. Once the field is
     set, every collie runs: if you leave, yours runs your plan as it stands.

  HOW A COLLIE DECIDES
  After each obstacle it looks for {Speed.trot.look} at a trot, {Speed.run.look} at a run or {Speed.sprint.look} at
  a sprint. Then it commits to the obstacle that pulls hardest. A pull adds up:
    appeal    tunnel {collie.appeal(:tunnel)}, jump {collie.appeal(:jump)}, poles {collie.appeal(:poles)}
    nearness  {collie.nearness_pull}, less {collie.nearness_pull_lost_per_square} for each square that it has to run
    line      if it's straight ahead, {Speed.trot.momentum} at a trot, {Speed.run.momentum} at a run or {Speed.sprint.momentum} at a sprint,
              falling to 0 at a right angle, and below 0 behind
    handler   {collie.handler_pull}, less {collie.handler_pull_lost_per_square} for each square that you are from it, down to 0,
              but nothing if you're behind the collie or hidden by a hedge
    cue       from a card
  A wrong turn is {run.faults_per_mistake} faults, and the time to call the collie back. A right one
  that wins by less than {run.clear_margin} loses a little time.
  A collie speeds up on a straight or a half turn, and drops to a trot in a
  hairpin or after the poles. If it comes in at a sprint, it misses the entry to
  poles, or knocks a jump's bar on a right angle or more. Each is {run.faults_per_mistake} faults.

  YOUR PATH AND CARDS
  You begin on your first spot, and leave for the next as the collie commits.
  You only run as fast as it trots, and never skip a spot. You give a cue once
  you've reached its spot and the collie has cleared the obstacle before. If it
  has committed by then, the card is wasted. You have one of each:
    left, right  +{collie.side_cue_pull} for everything on that side of the collie
    here         it looks round for you, and your pull is doubled
    go           it sprints, with +{collie.go_cue_pull} for what's straight ahead
    steady       it drops to a trot

  A TRIAL
  Between games, type: trial. It has {trial.round_count} rounds, each a game on the next course,
  and any player begins the next with: start. Nobody can join until it ends.
  After round 1, players place in order of their totals, lowest first, and then
  in joining order. The lowest total wins the cup, and equal totals share it.
  You're given a key as it starts. If you quit or are cut off, you're away, but
  you keep your seat and plan, and your collie still runs. To return, connect
  and type: back RING NAME KEY. The ring waits for you, with the usual clocks.
  But once everyone that it's waiting for has been away for {ring.time_to_return.seconds()} seconds without a
  break, hurry moves it on at once. To withdraw for good, type: leave.
  If everyone is away, the ring is kept for {in_minutes(hall.time_kept)}, and then closes, trial
  and all. It closes sooner if the server restarts, or if it's the longest kept
  of more than {hall.max_kept_rings.with_commas()}.
  """

// Numbers up to ten are spelled out.
fn in_words(number: Int) -> Text {
  words = ["zero", "one", "two", "three", "four", "five", "six", "seven", "eight", "nine", "ten"]
  words.get(number) else "{number}"
}

fn in_minutes(time: Duration) -> Text {
  require time.seconds() % 60 == 0

  if time == 1m { "a minute" } else { "{in_words(time.seconds() / 60)} minutes" }
}
