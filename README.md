# The Collie Decides

A dog agility game for up to four players, over TCP. You take turns setting decoy obstacles on one field, and then each secretly plan where to run and which cues to call. The collies make up their own minds, and their runs are narrated together.

    stet build
    tmp/main --listen 127.0.0.1:9000

Players connect with any line-by-line client, such as `nc 127.0.0.1 9000`. Those who join the same ring play together. `help` lists the commands, and `rules` explains how a collie decides. Nothing is saved, and there are no accounts.

The server is for friends. Anyone who can reach it and knows a ring's name can join that ring, nothing limits how fast a client sends, and nothing is encrypted.

## A game by yourself

    join park ann
    start meadow
    decoy tunnel s2
    pass
    scout
    path h2 n3 p5 p10 k10 e8
    cue go 1
    cue right 3
    walk
    ready

`scout` shows what the decoys do to a collie with no help, and `walk` tries your plan without the decoys. The two only meet in the run itself:

      0.00  ann calls "go!"
      2.10  Fly sails over jump 1.
      3.90  Fly sails over jump 2.
      4.20  WRONG TURN! Fly takes ann's tunnel at s2, not tunnel 3. 5 faults.
              Pull 66 to 64: it was the straighter line at a sprint.
      4.48  ann calls "right!" Too late for tunnel 3: Fly committed at 4.20.

That "go!" left ann behind. Leave it out, and Fly runs a clear round.

If you put a decoy on the wrong square, `undo` takes it back, and that turn is yours again. It's too late once the next turn has ended or the field is set, so the last turn of a game can't be undone. It's no way out of a `hurry`: a clock on your turn keeps running. One on the next turn stops, but in a ring of three or four you can only stop it once a turn, and then `undo` is refused while it runs.

## A trial
Between games, `trial` or `trial fold` starts a trial for everyone in the ring. It has three rounds, one on each course, and any player begins the next with `start`. In rounds 2 and 3, the lowest total places first. Everyone sees the standings after each round, and `standings` shows them in between:

       team                        meadow paddock    fold   total
    1. bob and Moss                 24.22   21.72   21.10   67.04
    2. ann and Fly                  21.74   30.64   21.10   73.48
    The cup goes to bob.

As a trial starts, you alone are told a line such as `back park ann k7m2x9qa`. If you `quit` or are cut off, you're away: you keep your seat, plan and scores, and your collie still runs. Connect again and type that line to carry on. You're shown the latest round's runs, even if you've seen them, and then the standings and the field. The others can wait for you, or type `hurry` to move on at once. `leave` withdraws you for good, and a ring with nobody connected closes, trial and all.

## What's proved
Each proof is about the calls that return. That the game never panics is only tested.

- **A late cue can't change a choice.** Take any of the late cards out of a plan, and every choice, time and fault of the run is the same. A cue that's in time is always heard.
- **When a cue is late.** A collie commits one look after it clears the obstacle before. A card is called as soon as the collie has cleared that obstacle and the handler has run the route to their spot. That the route is the shortest, which spot goes with which leg, and the collie's speed and time over each leg are only tested.
- **No decoy blocks the only path.** On every field there's a path over open grass between any two numbered obstacles, and from the start to each. Every square without a hedge or an obstacle is open grass. A field only refuses a decoy if its square is taken, if it touches the start or a numbered obstacle, or if it would leave no way round. The wording of a refusal is only tested, and so is that a ring has no objections of its own but the turn and the kind.
- **A decoy is only placed in turn.** Everyone starts a game with two turns, and nobody ever has a third decoy. During a game, the field only changes by one decoy that belongs to the player whose turn it is, and that uses the turn up, or by an undo. The only other ways to lose a turn are to pass, to leave, or to be hurried once a clock has run out or while you're away. The order of the turns is only tested.
- **An undo leaves no trace, and only takes back your own decoy.** It's only accepted from the player who placed the last decoy, and never once the next turn has ended or the field is set. It brings back the very field from before that decoy, puts their turn ahead of the others, and touches no plan or score. That the runs then go as if the decoy had never been placed is only tested, and so is that you can undo whenever `rules` says that you can.
- **A clock is fair, and it works.** Only `hurry` starts one, with a minute for a turn or five for planning. It ends with that turn or planning. Nothing else stops it or moves it, except that an undo stops a clock on the next turn, and brings back the undone turn's own clock just as it was. A player who's kept waiting can always start one, and move the game on once it has run out. If the ring is waiting only for away players, they can move it on at once. That undoing again and again can't hold up a game is only tested.
- **A plan has three cue cards at most,** with no card twice and no two for one obstacle. During a game, nothing changes it but your own planning.
- **A ring gives nothing of your plan away until your collie runs.** The answer to a planning command is addressed to you alone. Apart from what you're shown when you come back, every other reply and refusal, including those for joining, leaving, `hurry`, `undo`, `standings` and a rival's `back`, is the same whatever you've planned, and if you leave, so are the runs. The collies only run once everyone who's left has said `ready`, or on a `hurry` when a clock has run out or all the rest are away. Delivering each reply to the right players is only tested, and how long a reply takes does depend very slightly on the plans (see NOTES.md).
- **What a ring refuses changes nothing in it.** That the same goes for the whole server, and for lines that aren't commands, is tested.
- **The lowest score wins.** A score is the run's time, plus five seconds for each mistake, less two for each time that a rival's collie takes your decoy. Every team is ranked, a lower score always has a better place, and equal scores share one. Printing the table and naming the winners are only tested.
- **A total is the sum of the rounds, and the lowest wins the cup.** Recording a round adds one score for each player, worked out as above, and nothing but the runs changes a score. The cup's winners are just those whose total nobody has beaten, and equal totals share a place. A trial only ends with the runs of its third round, or with its ring. That the runs recorded are the ones narrated, that each player has a row, and the printing of the standings and the cup are only tested.
- **Only your key gets your seat.** A ring accepts `back` just when the name and key are those of a player in its trial. That each player is told their own key, and nobody else is, is only tested. A ring can't read a key, since its text is private to src/key.stet.
- **You find your seat as you left it,** apart from what the game has done meanwhile. In a trial, going away and coming back change nothing in the ring but whether you're away: no turn, plan, readiness, score or clock. No rival can take your seat or undo your `ready` in the middle of a game, and any player can begin the next round without you.

The same field and plan always give the same run, because the compiler checks that a run uses no clock, no random numbers and nothing else from outside. That the order in which the decoys were placed makes no difference is only tested, and so is that each collie is given its own handler's plan.

Two rules are checked at run time: a player can't take two seats in a ring, and a course has all its paths before any decoy goes down.

## What's only tested
- **Pulls, times and faults.** Drawn runs on all three courses are compared, leg by leg, with a separate model of `rules` and NOTES.md.
- **The reason for each wrong turn** has to be true in that model, and be the part of the pull that counted most.
- **The results table** is worked out word for word, for one to four teams, up to 18 lures, ties and scores below zero.
- **Drawn games on the whole server** are played twice. Without the refused lines, everyone hears the same, in trials too. Without one player's planning, their rivals hear the same, apart from the runs that it's in.
- **Drawn trials** have their totals, cup and order of placing worked out from each round's results. One player can always finish them, however the others come and go.
- **Drawn games with undos** have the same field, turns and runs as when they're played without the decoys that were taken back. One player can always get the field set, however the others place and undo.
- **Coming back:** what you're shown, and several connections that use one key at once.
- **Nobody can hold up a game:** players who act at once, leave, go quiet or stop reading, and 50 full rings at once on the built server, each with a game and then a trial.

## The code
Each module in src/ has its tests beside it.

| Modules | Job |
|-|-|
| grid, ground, course, field | squares, routes, the three courses, and decoys |
| collie, handler, plan, run | the collie's choice, the handler's path, and one run |
| picture, commentary, results, help | what players read |
| command, ring | a typed line, and one ring's game or trial |
| trial, key | a trial's standings and cup, and the keys to its seats |
| hall, talk, main | all the rings, one connection, and starting up |
| run_proofs, ring_proofs | the proofs about late cues and secret plans |
| rulebook.tests | the model that runs are compared with |
