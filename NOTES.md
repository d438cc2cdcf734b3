# Notes

## Open questions about the spec
- **Should a ring that has been kept for under a minute be safe from the limit of 1,000?** The ticket says that one more kept ring closes the one kept longest, and also that coming back within a minute costs nothing (rule 14). They clash if 1,000 other trials are left in that minute, which one stranger can do in seconds. The limit wins for now, since it's exact and bounds the server's memory.

## Rules that must always hold
1. The same course, decoys and plan always give me the same run, in whatever order the decoys were placed.
2. A cue that I give after my collie has committed to an obstacle can't change that choice.
3. No decoy ever blocks the only path between two numbered obstacles, and mine is never called a block when there's a way round.
4. Nobody is told anything about my plan before the runs, except that I'm ready.
5. Nobody places a decoy out of turn, or gets more decoys or cue cards than I do.
6. I'm told the reason for every wrong turn, and the lowest score wins.
7. A rival who leaves, goes quiet, stops reading or keeps undoing can't hold up my game for good.
8. My total in a trial is exactly the sum of my rounds' scores, and the lowest total wins the cup.
9. Only my key gets my seat, nobody else is ever told it or my unrun plan, and I find my seat as I left it, apart from what `hurry` and the runs have done.
10. A player who's away, or keeps coming and going, can't hold up my trial for good.
11. A decoy that I've taken back leaves no trace in the field, the runs or the scores.
12. I can only take back my own decoy, and never after the next turn has ended or the field is set.
13. Once the field is set, nobody's leaving changes the runs or the results.
14. If I come back within a minute, being away has cost me no turn or planning time that `hurry` couldn't have taken anyway, so long as my ring is still open.

## Other rules that players notice
The game's `rules` command (src/help.stet) gives the numbers for pulls, looks, cards, faults and scores. Beyond those:
- A ring holds one to four players. Any of them can start a game or a trial, and nobody can join during either.
- Anyone who knows a ring's name can join it, and nothing limits how fast a client sends. So a client that floods the server can slow the others. The news of a game's moves is bounded, but that of comings and goings isn't: joining and leaving between games, or `back` in a trial, can still push a slow reader far enough behind to be disconnected.
- A plan needn't be secret from a stopwatch: how long a reply takes may depend very slightly on the plans.
- Names are 1 to 16 letters or digits, and commands, names and keys ignore case. A line is 256 bytes at most, and news waits while a longer one is still arriving. A bad line gets a reply that begins with "No.", and changes nothing, so a refused decoy doesn't cost the turn.
- Unless a course is named, each game is on the one after the last game's. Placing first passes round the ring, in the order that the players joined.
- A decoy has to leave a path between any two numbered obstacles, not just neighbors in the order, and the start counts as one of them.
- `undo` takes back the decoy that I've just placed, and that turn is mine again, with the others after it as before. The next turn ends, and so it's too late, with a decoy (even one that's taken back), a pass, a `hurry` that passes it, or its player leaving. Anyone else's leaving doesn't end it, and nor does going away or coming back. A fourth `undo` of one turn is refused, and the decoy stays. Refused undos don't count, and my second turn has three of its own.
- A decoy tempts its owner's collie too. It scores every time that a rival's collie takes it, even in one run.
- A path goes from square to touching square, and can't cut the corner of a hedge or an obstacle.
- A step is one square, or 1.4 on a diagonal. Of equally short ways, a handler takes the step that ends nearest their spot, and then the first clockwise from north. They count as on a square once they've reached it.
- A square takes 0.4 s at a trot, 0.3 s at a run and 0.2 s at a sprint, and each eighth of a circle that the collie turns takes 0.1 s. A jump takes 0.3 s, a tunnel 0.9 s and poles 2 s. A close choice loses 0.08 s for each point short of 10.
- A collie starts at a trot, and speeds up one gait at a time. A half turn is an eighth of a circle. A hairpin, and "behind", are more than a right angle. Straight behind is neither left nor right. `go` and `steady` set its speed for both the choice and the way there, whatever the turn.
- Nearness rounds its loss down, and can go below 0. The handler's distance is counted in a chess king's moves. A hedge hides them if it's on a square of the straight line from the collie, with halves rounded to the south and east.
- A collie's heading is the nearest of eight directions from the obstacle before to the one that it has just cleared.
- A tie in pull goes to the nearer obstacle, and then to a numbered obstacle before a decoy. After that it goes to the lower number, or to the decoy that's further north, and then further west.
- After a wrong turn, the collie is called back and sent to the right obstacle, so every run finishes. It comes back and goes on at a run, with no more turns or faults on that leg. The handler keeps running meanwhile.
- A cue is given when the handler reaches the spot that goes with it, so one who plans too long a run speaks late. A cue at the very moment of commitment is in time.
- A card is for one obstacle only. If it's late, it doesn't carry over to the next.
- A handler with a short path stays at its last spot, and one with no path stays at the start.
- `ready` locks a plan. Every plan is shown when the collies run, even a leaver's. Equal scores share a place, and lures can take a score below zero.
- Nobody is on a clock until a waiting rival says `hurry`. After one minute for a decoy, or five for planning, a second `hurry` passes that turn or runs the plans as they stand.
- Whether I may undo never depends on a clock. An `undo` stops any clock, even one that has run out, and my turn comes back with none, so the next `hurry` starts a whole minute.
- A player who leaves, or loses their connection outside a trial, is out of the ring at once, and their decoys stay. Once the field is set, their collie runs as if they'd said `ready`, and has its row in the results. If they go sooner it doesn't run, even if their going sets the field. One who falls 64 KB behind in reading is disconnected.

In a trial:
- Round 1 begins as `start` would, and the others take the next courses. Until the trial ends, `trial` and `start COURSE` are refused, even between rounds. `standings` is refused at any other time.
- In rounds 2 and 3, players place in order of their totals, lowest first, twice through. The game after a trial follows on from round 3's course, and from whoever placed first in it.
- Equal totals share a place, and go in joining order, both in the standings and in placing.
- A key is eight letters or digits that nobody could predict, new for each player and trial. It stops working when its player types `leave`, which also takes their row out of the standings, or when the trial ends.
- A player whose connection ends without `leave` is away. They keep their seat, turns, plan, readiness and scores, and run in every round. They leave the ring when the trial ends.
- When everyone that the ring is waiting for has been away for 60 seconds or more without a break, a waiting player's `hurry` moves it on at once, as if the clock had run out. Until then, it treats them as if they were there. Time away counts across turns and rounds, and while the ring is kept with nobody in it. Going away or coming back never starts, stops or moves a clock.
- `back` only works from a connection that's in no ring. A wrong ring, name or key all get the same refusal, even one that's the wrong shape. If the old connection still seems open, it's told, and is then in no ring.
- A player who comes back is shown the latest round's runs under "The latest runs:", once any round has run, even if they were sent them before. Then come the standings, what `look` shows and, during planning, their plan.
- A ring whose players are all away is kept for ten minutes from when its last connected player went, even by `leave`. Meanwhile `back` works and `join` is refused, and a refused line doesn't add to the time. After a `back`, the next ten minutes and the ring's place among the 1,000 start afresh. A ring with no players left closes at once.
