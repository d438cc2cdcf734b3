# Notes

## Open questions about the spec
- **Which paths does a decoy have to leave open?** The spec says "between two numbered obstacles". We take that as any two, not just neighbors in the order, and count the start as one of them.
- **Does a decoy tempt its owner's collie too?** Yes. Otherwise two players with the same plan on the same field would get different runs.
- **When is a cue given?** When the handler reaches the spot that goes with it, so a handler who plans too long a run speaks late. A cue at the very moment of commitment is in time.
- **Is the server meant for strangers?** We assume friends, so anyone who knows a ring's name can join it, and nothing limits how fast a client sends. Between games, one client that joins and leaves in a loop can push a waiting player 64 KB behind, which disconnects them. A thousand clients that repeat `courses` delay other replies by over half a second. The alternative is a password for each ring, and a limit on each address's pace.
- **Does a plan have to be secret from a stopwatch?** We assume not. On the same machine, over 20,000 tries, a rival's replies take about 0.2 microseconds longer beside a full plan than beside one of a single spot. The alternative is to send every reply on a fixed tick.
- **May one decoy score again and again?** We count every time that it's taken, so one decoy can earn 30 seconds and take a score below zero. The alternative is to count each rival's collie once.

## Rules that must always hold
1. The same course, decoys and plan always give me the same run, in whatever order the decoys were placed.
2. A cue that I give after my collie has committed to an obstacle can't change that choice.
3. No decoy ever blocks the only path between two numbered obstacles, and mine is never called a block when there's a way round.
4. Nobody is told anything about my plan before the runs, except that I'm ready.
5. Nobody places a decoy out of turn, or gets more decoys or cue cards than I do.
6. I'm told the reason for every wrong turn, and the lowest score wins.
7. A rival who leaves, goes quiet or stops reading can't hold up my game for good.

## Other rules that players notice
The game's `rules` command (src/help.stet) gives the numbers for pulls, looks, cards, faults and scores. Beyond those:
- A ring holds one to four players. Any of them can start a game, and nobody can join during one.
- Names are 1 to 16 letters or digits, and commands and names ignore case. A line is 256 bytes at most, and news waits while a longer one is still arriving. A bad line gets a reply that begins with "No.", and changes nothing, so a refused decoy doesn't cost the turn.
- Unless a course is named, each game is on the one after the last game's. Placing first passes round the ring, in the order that the players joined.
- A path goes from square to touching square, and can't cut the corner of a hedge or an obstacle.
- A step is one square, or 1.4 on a diagonal. Of equally short ways, a handler takes the step that ends nearest their spot, and then the first clockwise from north. They count as on a square once they've reached it.
- A square takes 0.4 s at a trot, 0.3 s at a run and 0.2 s at a sprint, and each eighth of a circle that the collie turns takes 0.1 s. A jump takes 0.3 s, a tunnel 0.9 s and poles 2 s. A close choice loses 0.08 s for each point short of 10.
- A collie starts at a trot, and speeds up one gait at a time. A half turn is an eighth of a circle. A hairpin, and "behind", are more than a right angle. Straight behind is neither left nor right. `go` and `steady` set its speed for both the choice and the way there, whatever the turn.
- Nearness rounds its loss down, and can go below 0. The handler's distance is counted in a chess king's moves. A hedge hides them if it's on a square of the straight line from the collie, with halves rounded to the south and east.
- A collie's heading is the nearest of eight directions from the obstacle before to the one that it has just cleared.
- A tie in pull goes to the nearer obstacle, and then to a numbered obstacle before a decoy. After that it goes to the lower number, or to the decoy that's further north, and then further west.
- After a wrong turn, the collie is called back and sent to the right obstacle, so every run finishes. It comes back and goes on at a run, with no more turns or faults on that leg. The handler keeps running meanwhile.
- A card is for one obstacle only. If it's late, it doesn't carry over to the next.
- A handler with a short path stays at its last spot, and one with no path stays at the start.
- `ready` locks a plan. The plans of those who are still in the ring are shown when the collies run. Equal scores share a place, and lures can take a score below zero.
- Nobody is on a clock until a waiting rival says `hurry`. After one minute for a decoy, or five for planning, a second `hurry` passes that turn or runs the plans as they stand.
- A player who leaves or loses their connection is out of that game, and their decoys stay. One who falls 64 KB behind in reading is disconnected.
