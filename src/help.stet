// What the server says to explain itself.

pub const welcome: Str = """
  THE COLLIE DECIDES
  Lay decoys for your rivals, then talk your own dog past theirs.
  To play, type: join RING NAME (friends pick the same ring). Or type: help
  """

pub const commands: Str = """
  courses           look at the courses
  join RING NAME    enter a ring, which is opened if it's new
  leave             leave the ring
  quit              hang up
  """
