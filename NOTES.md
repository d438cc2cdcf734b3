# Notes

## Open questions about the spec
- **Which paths does a decoy have to leave open?** The spec says "between two numbered obstacles". We take that as any two, not just neighbors in the order, and count the start as one of them.
- **Does a decoy tempt its owner's collie too?** Yes. Otherwise two players with the same plan on the same field would get different runs.
- **When is a cue given?** When the handler reaches the spot that goes with it, so a handler who plans too long a run speaks late. A cue at the very moment of commitment is in time.

## Rules that must always hold
1. The same course and plan always give me the same run.
2. A cue that I give after my collie has committed to an obstacle can't change that choice.
3. No decoy ever blocks the only path between two numbered obstacles, and mine is never called a block when there's a way round.
4. Nobody learns anything about my plan before the runs, except that I'm ready.
5. Nobody places a decoy out of turn, or gets more decoys or cue cards than I do.
6. I'm told the reason for every wrong turn, and the lowest score wins.
7. A rival who leaves, goes quiet or stops reading can't hold up my game for good.
