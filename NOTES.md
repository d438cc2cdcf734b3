# Notes

## Rules that must always hold
1. The same course, decoys and plan always give me the same run, in whatever order the decoys were placed.
2. A cue that I give after my collie has committed to an obstacle can't change that choice.
3. No decoy ever blocks the only path between two numbered obstacles, and mine is never called a block when there's a way round.
4. Only my key gets my seat. Nobody else is ever told my key, or anything about my plan before the runs, except that I'm ready.
5. Nobody places a decoy out of turn, or gets more decoys or cue cards than I do.
6. I'm told the reason for every wrong turn.
7. The lowest score wins a game. My total in a trial is exactly the sum of my rounds' scores, and the lowest total wins the cup.
8. A rival can't hold up my game or my trial for good, whether they leave, go quiet, stop reading, keep undoing, are away, or keep coming and going.
9. I can only take back my own decoy, and never after the next turn has ended or the field is set. It then leaves no trace in the field, the runs or the scores.
10. Once the field is set, nobody's leaving changes the runs or the results.
11. So long as my ring is still open, I come back to my seat as I left it, apart from what `hurry` and the runs have done. If I'm back within a minute, being away has cost me no turn or planning time that `hurry` couldn't have taken anyway.

## Other rules that players notice
SPEC.md and README.md give the main rules, and the game's `rules` command (src/help.stet) gives the numbers for pulls, looks, cards, faults and scores. These are the rest.

### Lines and connections
- Names are 1 to 16 letters or digits, and commands, names and keys ignore case.
- A line is 256 bytes at most, and news waits while a longer one is still arriving.
- A bad line gets a reply that begins with "No.", and changes nothing, so a refused decoy doesn't cost the turn.

### Starting and leaving
- Any player can start a trial, and nobody can join during a game or a trial.
- Unless a course is named, each game is on the one after the last game's. Placing first passes round the ring, in the order that the players joined.
- A player who leaves, or loses their connection outside a trial, is out of the ring at once, and their decoys stay. If they go before the field is set, their collie doesn't run, even if their going sets it. A ring with no players left closes at once.

### Decoys and undos
- A decoy tempts its owner's collie too. A rival's collie can take it several times in one run, and each counts.
- After an `undo`, the other turns follow mine as before.
- The next turn ends, and so it's too late to undo, with a decoy (even one that's taken back), a pass, a `hurry` that passes it, or its player leaving. Anyone else's leaving doesn't end it.
- Refused undos don't count toward the three, and my second turn has three of its own.
- An `undo` stops even a clock that has run out, so the next `hurry` starts a whole minute.

### Plans
- A handler with a short path stays at its last spot, and one with no path stays at the start.
- A card is for one obstacle only. If it's late, it doesn't carry over to the next.
- `ready` locks a plan, and a `hurry` that ends the planning runs the plans as they stand. Every plan is shown when the collies run, even a leaver's.

### Runs
- A path goes from square to touching square, and can't cut the corner of a hedge or an obstacle.
- A step is one square, or 1.4 on a diagonal. Of equally short ways, a handler takes the step that ends nearest their spot, and then the first clockwise from north. They count as on a square once they've reached it.
- A square takes 0.4 s at a trot, 0.3 s at a run and 0.2 s at a sprint, and each eighth of a circle that the collie turns takes 0.1 s. A jump takes 0.3 s, a tunnel 0.9 s and poles 2 s. A close choice loses 0.08 s for each point short of 10.
- A collie starts at a trot, and speeds up one gait at a time. A half turn is an eighth of a circle. A hairpin, and "behind", are more than a right angle. Straight behind is neither left nor right. `go` and `steady` set its speed for both the choice and the way there, whatever the turn.
- Nearness rounds its loss down, and can go below 0. The handler's distance is counted in a chess king's moves. A hedge hides them if it's on a square of the straight line from the collie, with halves rounded to the south and east.
- A collie's heading is the nearest of eight directions from the obstacle before to the one that it has just cleared.
- A tie in pull goes to the nearer obstacle, and then to a numbered obstacle before a decoy. After that it goes to the lower number, or to the decoy that's further north, and then further west.
- After a wrong turn, the collie is called back and sent to the right obstacle, so every run finishes. It comes back and goes on at a run, with no more turns or faults on that leg. The handler keeps running meanwhile.
- A cue at the very moment of commitment is in time.
- Lures can take a score below zero.

### Trials
- Round 1's course and order of placing are chosen as for any game, and the other rounds take the next courses. The game after a trial follows on from round 3's course, and from whoever placed first in it.
- Until the trial ends, `trial` and `start COURSE` are refused, even between rounds. `standings` is refused at any other time.
- In rounds 2 and 3, the order of the totals holds for both turns. Equal totals go in joining order, both in the standings and in placing.
- A key is eight letters or digits that nobody could predict, new for each player and trial. It stops working when its player types `leave`, which also takes their row out of the standings, or when the trial ends.

### Being away
- Time away counts across turns and rounds, and while the ring is kept with nobody in it. A player who's away when the trial ends leaves the ring.
- `back` only works from a connection that's in no ring. A wrong ring, name or key all get the same refusal, even one that's the wrong shape. If the old connection still seems open, it's told, and is then in no ring.
- A player who comes back is shown the runs under "The latest runs:", once any round has run. After the standings comes what `look` shows and, during planning, their plan.
- A kept ring's ten minutes begin when its last connected player goes, even by `leave`. Meanwhile `join` is refused, and a refused line doesn't add to the time. After a `back`, the next ten minutes and the ring's place among the 1,000 start afresh.
