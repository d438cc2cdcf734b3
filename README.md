# The Collie Decides

A dog agility game for up to four players, over TCP. You take turns setting decoy obstacles on one field, and then each secretly plan where to run and which cues to call. The collies make up their own minds, and their runs are narrated together.

    stet build
    tmp/main --listen 127.0.0.1:9000

Players connect with any line-by-line client, such as `nc 127.0.0.1 9000`. Those who join the same ring play together. `help` lists the commands, and `rules` explains how a collie decides. Nothing is saved, and there are no accounts.

The server is for friends. Anyone who can reach it and knows a ring's name can join that ring, nothing limits how fast a client sends, and nothing is encrypted.

## A game by yourself

    join park ann
    start meadow
    decoy tunnel s2
    pass
    scout
    path h2 n3 p5 p10 k10 e8
    cue go 1
    cue right 3
    walk
    ready

`scout` shows what the decoys do to a collie with no help, and `walk` tries your plan without the decoys. The two only meet in the run itself:

      0.00  ann calls "go!"
      2.10  Fly sails over jump 1.
      3.90  Fly sails over jump 2.
      4.20  WRONG TURN! Fly takes ann's tunnel at s2, not tunnel 3. 5 faults.
              Pull 66 to 64: it was the straighter line at a sprint.
      4.48  ann calls "right!" Too late for tunnel 3: Fly committed at 4.20.

That "go!" left ann behind. Leave it out, and Fly runs a clear round.

If you put a decoy on the wrong square, `undo` takes it back, and that turn is yours again. It's too late once the next turn has ended or the field is set, so the last turn of a game can't be undone. Each turn can be taken back three times at most. An undo stops any `hurry` clock, and your turn comes back with none.

Once the field is set, every collie runs. If you leave after that, or are cut off outside a trial, the runs and results are just as if you'd said `ready`, and you may still win the rosette.

## A trial
Between games, `trial` or `trial fold` starts a trial for everyone in the ring. It has three rounds, one on each course, and any player begins the next with `start`. In rounds 2 and 3, the lowest total places first. Everyone sees the standings after each round, and `standings` shows them in between:

       team                        meadow paddock    fold   total
    1. bob and Moss                 24.22   21.72   21.10   67.04
    2. ann and Fly                  21.74   30.64   21.10   73.48
    The cup goes to bob.

As a trial starts, you alone are told a line such as `back park ann k7m2x9qa`. If you `quit` or are cut off, you're away: you keep your seat, plan and scores, and your collie still runs. Connect again and type that line to carry on. You're shown the latest round's runs, even if you've seen them, and then the standings and the field. The others can wait for you, or `hurry` you as if you were there. Once everyone that the ring is waiting for has been away for 60 seconds without a break, `hurry` moves on at once. `leave` withdraws you for good.

If everyone is away, the ring is kept for ten minutes from when the last of you went, and then closes, trial and all. A restart loses everything.

## Limits
- **A stranger can tie up a ring.** Anyone who joins it can start a trial, which keeps your friends out until it ends, and nobody can remove them. Pick another ring.
- **A second ring can rehearse a run.** The same field and plan always give the same run, so a rival can copy the decoys into a ring of their own, and try their plan against them.
- **A kept ring can close early.** The server keeps 1,000 rings at most for players who are all away, and one more closes the one that it has kept longest. That holds even within your first minute away, so a stranger who deserts 1,000 trials can end yours.
- **Idle connections can fill the server.** They never time out, and while it's full, even `back` can be turned away with "The server is full."
- **Comings and goings can flood you.** Someone who keeps joining and leaving between games, or coming back in a trial, can push a slow reader 64 KB behind, and the server disconnects anyone who falls that far.

## What's proved
The proofs are about the game's rules, inside one ring. What surrounds them is only tested: reading your line, knowing which player a connection belongs to, wording and printing each reply, and delivering it to the right players. So is that the game never panics.

- **A late cue can't change a choice.** Take any of the late cards out of a plan, and every choice, time and fault of the run is the same. A cue that's in time is always heard.
- **A cue is late only if it's called after the collie commits.** A collie commits after its look, which begins as it clears the obstacle before. A card is called as soon as that look has begun and the handler has run to their spot. That the handler takes the shortest route to the right spot is only tested, and so are the collie's speed and time over each leg.
- **No decoy blocks the only path.** There's always a path over open grass between any two numbered obstacles, and from the start to each. Nothing is in the way but hedges and obstacles. A square is only ruled out if it's taken, touches the start or a numbered obstacle, or would leave no way round. That a decoy on any other square is accepted, given your turn and a kind that you haven't used, is only tested.
- **A decoy is only placed in turn.** Everyone starts a game with two turns, and nobody ever has a third decoy. During a game, the field only changes by an undo, or by one decoy from the player whose turn it is, which uses that turn up. Otherwise you only lose a turn if you pass, leave, are cut off outside a trial, or are hurried once your clock has run out or you've been away for a minute. The order of the turns is only tested, and so is that a decoy is of the kind and on the square that you asked for.
- **An undo only takes back your own decoy, and leaves the field as it was.** It's only accepted from the player who placed the last decoy, and never once the next turn has ended or the field is set. Short of that, it's refused just when that turn has already been taken back three times, so no clock has a say. It gives them that turn back, and touches no plan or score. That the runs then go as if the decoy had never been placed is only tested.
- **A clock gives you a minute for a turn, or five for planning.** Only `hurry` starts one, and it ends with that turn or planning. Only an undo can stop it sooner, and then the turn comes back with no clock. If you're kept waiting, you can always start a clock, and move the game on once it has run out, or at once if the ring is waiting only for players who have been away for a minute. That undoing again and again can't hold up a game is only tested.
- **A plan has three cue cards at most,** with no card twice and no two for one obstacle. During a game, nothing changes it but your own planning.
- **Your plan is secret until your collie runs.** Your planning is answered to you alone. Until the runs, whatever a rival is told is the same whatever you've planned, even if you leave. How long a reply takes may depend very slightly on the plans.
- **The runs wait for everyone in the ring to say `ready`,** unless a `hurry` comes when the clock has run out or all who aren't ready have been away for a minute. For a player who's away in a trial's last round, this isn't proved.
- **Once the field is set, nobody's leaving changes the runs or the results.** The teams that run are those in the ring as it's set, and after that only planning changes how their runs and scores work out. That those are the runs you're then told, and that they come just when they would have if the leaver had said `ready`, is only tested.
- **A command that a ring refuses changes nothing in it.**
- **The lowest score wins.** A score is the run's time, plus five seconds for each mistake, less two for each time that a rival's collie takes your decoy. Every team is ranked, a lower score always has a better place, and equal scores share one.
- **A total is the sum of the rounds, and the lowest wins the cup.** Recording a round adds one score for each player, worked out as above, and nothing but the runs changes a score. Equal totals share a place, or the cup. A trial only ends with the runs of its third round, or when its ring closes. That the runs recorded are the ones narrated is only tested, and so is that each player has a row in the standings.
- **Only your key gets your seat.** A ring accepts `back` just when the name and key are those of a player in its trial. A ring can check a key but can't read it, since its text is private to src/key.stet. That each player gets a different key, and is the only one told it, is only tested.
- **In a trial, going away and coming back change nothing else:** no turn, plan, readiness, score or clock. While decoys are placed and plans are made, no rival's command can take your seat or cancel your `ready`. Any player can begin the next round without you. That you keep your seat from one round to the next is only tested.

No proof keeps you connected, or keeps your ring open while everyone is away.

The same field and plan always give the same run, because the compiler checks that a run uses no clock, no random numbers and nothing else from outside. That the order in which the decoys were placed makes no difference is only tested, and so is that each collie is given its own handler's plan.

Two rules are checked at run time: a player can't take two seats in a ring, and a course has all its paths before any decoy goes down.

## What's only tested
- **Pulls, times and faults.** Drawn runs on all three courses are compared, leg by leg, with a separate model of `rules` and NOTES.md.
- **The reason for each wrong turn** has to be true in that model, and be the part of the pull that counted most.
- **The results table** is worked out word for word, for one to four teams, up to 18 lures, ties and scores below zero.
- **Drawn games on the whole server** are played twice. Without the refused lines, everyone hears the same, in trials too. Without one player's planning, their rivals hear the same, apart from the runs that it's in.
- **Drawn trials** have their totals, cup and order of placing worked out from each round's results. One player can always finish them, however the others come and go.
- **Drawn games with undos** have the same field, turns and runs as when they're played without the decoys that were taken back. One player can always get the field set, however the others place and undo.
- **A rival can't flood you out of a game.** In drawn games outside a trial, whatever rivals repeat, all the news fits in the 64 KB that you may fall behind.
- **Coming back:** what you're shown, and several connections that use one key at once.
- **A short absence costs nothing.** In drawn trials, every command does just what it would with everyone there, until those that the ring waits for have been away for a minute.
- **Keeping a ring whose players are all away:** the ten minutes, with drawn comings and goings, and the limit of 1,000, which is also tried on the built server.
- **Nobody can hold up a game:** players who act at once, leave, go quiet or stop reading, and 50 full rings at once on the built server, each with a game and then a trial.

## The code
Each module in src/ has its tests beside it. The scripts in test/ run the built server. So does slow/away.stet, which takes a minute and is run by hand, as its first lines say.

| Modules | Job |
|-|-|
| grid, ground, course, field | squares, routes, the three courses, and decoys |
| collie, handler, plan, run | the collie's choice, the handler's path, and one run |
| picture, commentary, results, help | what players read |
| command, ring | a typed line, and one ring's game or trial |
| trial, key | a trial's standings and cup, and the keys to its seats |
| hall, talk, main | all the rings, one connection, and starting up |
| run_proofs, ring_proofs | the proofs about late cues, secret plans and leaving |
| rulebook.tests | the model that runs are compared with |
