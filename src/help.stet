// What the server says to explain itself.

pub const welcome: Str = """
  THE COLLIE DECIDES
  Lay decoys for your rivals, then talk your own dog past theirs.
  To play, type: join RING NAME (friends pick the same ring). Or type: help
  """

pub const commands: Str = """
  courses           look at the courses
  join RING NAME    enter a ring, which is opened if it's new
  start [COURSE]    start a game with everyone who's in the ring
  look              show the field, and what the ring is waiting for
  decoy KIND SQUARE on your turn, place a jump, tunnel or poles
  pass              on your turn, place nothing
  leave             leave the ring
  quit              hang up
  """
