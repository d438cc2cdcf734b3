// What the server says to explain itself.

pub const welcome: Str = """
  THE COLLIE DECIDES
  Lay decoys for your rivals, then talk your own dog past theirs.
  To play, type: join RING NAME (friends pick the same ring). Or type: help
  """

pub const commands: Str = """
  courses           look at the courses
  join RING NAME    enter a ring, which is opened if it's new
  start [COURSE]    start a game with everyone who's in the ring
  look              show the field, and what the ring is waiting for
  decoy KIND SQUARE on your turn, place a jump, tunnel or poles
  pass              on your turn, place nothing
  path SQUARE...    plan where to be as your collie picks each obstacle
  cue CARD NUMBER   plan to call left, right, here, go or steady for an obstacle
  uncue NUMBER      take that card back
  plan              show your plan
  walk              try your plan without the decoys
  scout             try the decoys without your plan
  ready             lock your plan; the collies run when everyone has
  hurry             put a slow rival on the clock, or move on once it runs out
  leave             leave the ring
  quit              hang up
  """

pub const planning: Str = """
  The field is set. Now everyone makes a plan, in secret:
    scout             see what the decoys would do to a collie with no help
    path SQUARE...    six spots: where to be as your collie picks each obstacle
    cue CARD NUMBER   spend up to three of left, right, here, go and steady
    walk              try your plan without the decoys
    ready             lock your plan
  """
