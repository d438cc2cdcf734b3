# The Collie Decides

A dog agility game for up to four players, over TCP. You take turns setting decoy obstacles on one field, and then each secretly plan where to run and which cues to call. The collies make up their own minds, and their runs are narrated together.

    stet build
    tmp/main --listen 127.0.0.1:9000

Players connect with any line-by-line client, such as `nc 127.0.0.1 9000`. Those who join the same ring play together. `help` lists the commands, and `rules` explains how a collie decides. Nothing is saved, and there are no accounts.

## A game by yourself

    join park ann
    start meadow
    decoy tunnel s2
    pass
    scout
    path h2 n3 p5 p10 k10 e8
    cue go 1
    cue right 3
    walk
    ready

`scout` shows what the decoys do to a collie with no help, and `walk` tries your plan without the decoys. The two only meet in the run itself:

      0.00  ann calls "go!"
      2.10  Fly sails over jump 1.
      3.90  Fly sails over jump 2.
      4.20  WRONG TURN! Fly takes ann's tunnel at s2, not tunnel 3. 5 faults.
              Pull 66 to 64: it was the straighter line at a sprint.
      4.48  ann calls "right!" Too late for tunnel 3: Fly committed at 4.20.

That "go!" left ann behind. Leave it out, and Fly runs a clear round.

## What's proved
- **A late cue can't change a choice.** On every leg of every run, if the cue comes after the collie commits, it chooses exactly as it would with no cue. A cue that's in time is always heard. Working out those two times is only tested.
- **No decoy blocks the only path.** On every field there's a path over open grass between any two numbered obstacles, and from the start to each. A decoy that the field refuses leaves it unchanged. That a decoy is only called a block when it is one is tested, against a plain search.
- **A decoy is only placed in turn,** and uses that turn up. That each player gets just two is tested.
- **A plan has three cue cards at most,** with no card twice and no two for one obstacle.
- **The answer to a planning command is addressed to that player alone.** Delivering it, and that no other command gives a plan away, are tested.
- **A team is placed first exactly when nobody has a lower score.** Adding up the scores is only tested.

The same course and plan always give the same run, because the compiler checks that a run uses no clock, no random numbers and nothing else from outside.

The rest is tested: how obstacles pull, times and faults, the reasons for wrong turns, players who act at once, leave, go quiet or stop reading, and 50 full rings at once on the built server.

## The code
Each module in src/ has its tests beside it.

| Modules | Job |
|-|-|
| grid, ground, course, field | squares, routes, the three courses, and decoys |
| collie, handler, plan, run | the collie's choice, the handler's path, and one run |
| picture, commentary, results, help | what players read |
| command, ring | a typed line, and one ring's game |
| hall, talk, main | all the rings, one connection, and starting up |
