# The Collie Decides

This is a server for a dog agility game, which one to four friends play over TCP. Each of you handles a collie that has to take six numbered obstacles in order. You take turns setting down decoy obstacles to tempt the others' dogs, and then secretly plan how to steer your own past them. The collies make up their own minds, and their runs are narrated together.

Build the server and start it:

    stet build
    tmp/main --listen 127.0.0.1:9000

Each player then connects with a line-by-line client, such as `nc 127.0.0.1 9000`. There are no accounts, and nothing is saved. `help` lists the commands, and `rules` explains how a collie decides.

## How to play
1. **Join a ring** with `join RING NAME`. Those who name the same ring play together. When everyone's there, any of you types `start`, or `start meadow` to choose the course.
2. **Set the field.** You each have two turns, in which you place a decoy, as in `decoy tunnel s2`, or `pass`. A decoy is refused if it would leave no path between two numbered obstacles.
3. **Plan in secret.** `path` lists where you'll be as your collie picks each obstacle, and `cue` spends one of your three cards on a call. `scout` shows what the decoys do to a collie with no help, and `walk` tries your plan without the decoys. The two only meet in the run itself.
4. **Type `ready`.** Once everyone has, the collies run. Your score is your time in seconds, plus five for each mistake, less two for each time that a rival's collie takes your decoy. The lowest score wins the rosette.

### A game by yourself
Connect, and type these lines:

    join park ann
    start meadow
    decoy tunnel s2
    pass
    scout
    path h2 n3 p5 p10 k10 e8
    cue go 1
    cue right 3
    walk
    ready

The run begins like this:

      0.00  ann calls "go!"
      2.10  Fly sails over jump 1.
      3.90  Fly sails over jump 2.
      4.20  WRONG TURN! Fly takes ann's tunnel at s2, not tunnel 3. 5 faults.
              Pull 66 to 64: it was the straighter line at a sprint.
      4.48  ann calls "right!" Too late for tunnel 3: Fly committed at 4.20.

That "go!" left ann behind. Play again from `start meadow` without `cue go 1`, and Fly runs a clear round in 13.44 seconds.

### Slips, slow rivals and leaving
If you put a decoy on the wrong square, `undo` takes it back, and that turn is yours again. It's too late once the next turn has ended or the field is set, so the last turn of a game can't be undone. Each turn can be taken back three times at most.

Nobody is on a clock until a waiting rival types `hurry`. That gives them a minute for a turn, or five for planning, and after that another `hurry` moves the game on. An undo stops any clock, and your turn comes back with none.

Once the field is set, every collie runs. If you `leave` after that, or are cut off outside a trial, the runs and results are just as if you'd said `ready`, and you may still win the rosette.

### A trial
Between games, `trial` or `trial fold` starts a trial for everyone in the ring. It has three rounds, one on each course, and any player begins the next with `start`. In rounds 2 and 3, the lowest total places first, and at the end it wins the cup. Everyone sees the standings after each round, and `standings` shows them in between. A trial might end like this:

       team                        meadow paddock    fold   total
    1. bob and Moss                 24.22   21.72   21.10   67.04
    2. ann and Fly                  21.74   30.64   21.10   73.48
    The cup goes to bob.

As a trial starts, you alone are told a line such as `back park ann k7m2x9qa`, which ends with your key. If you `quit` or are cut off, you're away: you keep your seat, plan and scores, and your collie still runs. Connect again and type that line to carry on. You're shown the latest round's runs, even if you've seen them, and then the standings and the field. `leave` withdraws you for good.

While you're away, the others can wait for you, or `hurry` you as if you were there. Once everyone that the ring is waiting for has been away for 60 seconds without a break, `hurry` moves on at once. If everyone is away, the ring is kept for ten minutes from when the last of you went, and then closes, trial and all.

## Limits
- **The server is for friends.** Anyone who can reach it and knows a ring's name can join that ring. Nothing is encrypted, and nothing limits how fast a client sends, so one that floods the server can slow the others.
- **A restart loses every game and trial.**
- **A stranger can tie up a ring.** Anyone who joins it can start a trial, which keeps your friends out until it ends, and nobody can remove them. Pick another ring.
- **A kept ring can close early.** The server keeps 1,000 rings at most for players who are all away, and one more closes the one that it has kept longest. That holds even within your first minute away, so a stranger who deserts 1,000 trials can end yours.
- **A second ring can rehearse a run.** The same field and plan always give the same run, so a rival can copy the decoys into a ring of their own, and try their plan against them.
- **A plan isn't secret from a stopwatch.** How long a reply takes may depend very slightly on the plans.
- **Idle connections can fill the server.** They never time out, and while it's full, even `back` can be turned away with "The server is full."
- **Comings and goings can flood you.** Someone who keeps joining and leaving between games, or coming back in a trial, can push a slow reader 64 KB behind, and the server disconnects anyone who falls that far.

## What's proved
`stet prove` shows that these rules hold inside one ring, for every input.

- **A late cue can't change a choice.** Take any of the late cards out of a plan, and every choice, time and fault of the run is the same. A cue that's in time is always heard.
- **A cue is late only if it's called after the collie commits.** A collie commits after its look, which begins as it clears the obstacle before. A card is called as soon as that look has begun and the handler has run to their spot.
- **The same field and plan always give the same run.** The compiler checks that a run uses no clock, no random numbers and nothing else from outside.
- **No decoy blocks the only path.** There's always a path over open grass between any two numbered obstacles, and from the start to each. Nothing is in the way but hedges and obstacles. A square is only ruled out if it's taken, touches the start or a numbered obstacle, or would leave no way round.
- **A decoy is only placed in turn.** Everyone starts a game with two turns, and nobody ever has a third decoy. During a game, the field only changes by an undo, or by one decoy from the player whose turn it is, which uses that turn up. Otherwise you only lose a turn if you pass, leave, are cut off outside a trial, or are hurried once your clock has run out or you've been away for a minute.
- **An undo only takes back your own decoy, and leaves the field as it was.** It's only accepted from the player who placed the last decoy, and never once the next turn has ended or the field is set. Short of that, it's refused just when that turn has already been taken back three times, so no clock has a say. It gives them that turn back, and touches no plan or score.
- **A clock gives you a minute for a turn, or five for planning.** Only `hurry` starts one, and it ends with that turn or planning. Only an undo can stop it sooner, and then the turn comes back with no clock. If you're kept waiting, you can always start a clock, and move the game on once it has run out, or at once if the ring is waiting only for players who have been away for a minute.
- **A plan has three cue cards at most,** with no card twice and no two for one obstacle. During a game, nothing changes it but your own planning.
- **Your plan is secret until your collie runs.** Your planning is answered to you alone. Until the runs, whatever a rival is told is the same whatever you've planned, even if you leave.
- **Everyone who's still in the ring after the runs had said `ready`.** Only a `hurry` can set off the runs sooner, once the clock has run out or all who aren't ready have been away for a minute.
- **Once the field is set, nobody's leaving changes how the runs work out.** The teams that run are those in the ring as it's set, and after that only planning changes their runs and scores.
- **A command that a ring refuses changes nothing in it.**
- **The lowest score wins.** A score is the run's time, plus five seconds for each mistake, less two for each time that a rival's collie takes your decoy. Every team is ranked, a lower score always has a better place, and equal scores share one.
- **A total is the sum of the rounds, and the lowest wins the cup.** Recording a round adds one score for each player, worked out as above, and nothing but the runs changes a score. Equal totals share a place, or the cup. A trial only ends with the runs of its third round, or when its ring closes.
- **Only your key gets your seat.** A ring accepts `back` just when the name and key are those of a player in its trial. A ring can check a key but can't read it, since its text is private to src/key.stet.
- **In a trial, going away and coming back change nothing else.** They touch no turn, plan, readiness, score or clock. While decoys are placed and plans are made, no rival's command can take your seat or cancel your `ready`. Any player can begin the next round without you.

## What's only tested
Nothing in this list is proved. `stet test` tries it on examples, and on games that it draws at random.

- **The server around the rings.** Tests cover reading your line, knowing which player a connection belongs to, wording each reply, delivering it to the right players, keeping you connected, and that the game never panics. Drawn games and trials are played again without their refused lines, and everyone has to hear the same. Drawn games are also played again without one player's planning, and the rivals have to hear the same, apart from the runs that it's in.
- **Pulls, speeds, times and faults.** Drawn runs on all three courses are compared, leg by leg, with a separate model of `rules` and NOTES.md. That includes the handler's taking the shortest route to the right spot. The reason given for each wrong turn has to be true in that model, and be the part of the pull that counted most.
- **Turns and decoys.** Tests cover the order of the turns, and that a decoy on any fair square is accepted, given your turn and a kind that you haven't used. It has to be of the kind and on the square that you asked for. The order in which the decoys were placed must make no difference to a run.
- **Undos.** Drawn games have the same field, turns and runs as when they're played without the decoys that were taken back.
- **The runs that you're told.** Each collie has to run its own handler's plan. If a player leaves once the field is set, you have to be told the same runs, at the same moment, as if they'd said `ready`. In a trial's last round, the runs have to wait for a player who's away, though the trial's end then takes their seat.
- **The results and the standings.** The results table is worked out word for word, for one to four teams, up to 18 lures, ties and scores below zero. Drawn trials have their totals, cup and order of placing worked out from the results that were narrated, and each player has to have a row in the standings.
- **Keys and coming back.** Each player has to get a different key, be the only one told it, and keep their seat from one round to the next. Tests cover what you're shown on your return, and several connections that use one key at once.
- **Short absences.** In drawn trials, every command does just what it would with everyone there, until those that the ring waits for have been away for a minute.
- **Kept rings.** The ten minutes are tried with drawn comings and goings. The limit of 1,000 is tried on the built server too.
- **Floods during a game.** In drawn games outside a trial, whatever rivals repeat, all the news fits in the 64 KB that you may fall behind.
- **Finishing a game.** One player can always finish a game or a trial, however the others place, undo, come and go. Tests have players who act at once, leave, go quiet or stop reading, and 50 full rings at once on the built server.

## What's checked as the server runs
On every `join`, the ring checks that the player doesn't already have a seat in it. Whenever a course is laid out, it's checked to have all its paths before any decoy goes down.

## The code
`stet test --scripts` runs the tests, and then the scripts in test/, which use the built server. slow/away.stet does too, but it takes a minute and is run by hand, as its first lines say.

| In src/ | Job |
|-|-|
| grid, ground, course, field | squares, routes, the three courses, and decoys |
| collie, handler, plan, run | the collie's choice, the handler's path, and one run |
| picture, commentary, results, help | what players read |
| command, refusal | a typed line, and the reason for refusing one |
| ring | one ring's state, who it's waiting for, and the list of its claims |
| ring/seating, starting, turns, placing, undo, planning, hurry, runs, trials, away | the ring's rules by subject, each with its code and then its claims |
| trial, key | a trial's standings and cup, and the keys to its seats |
| hall, talk, main | all the rings, one connection, and starting up |
| run_proofs, ring/proofs | the proofs about late cues, secret plans, and when and how the runs come |

Tests are beside the code that they're about, so ring/undo.tests has those of `undo`, both in one ring and on the whole server. They share helpers.tests, ring.tests, scenes.tests and drawn_games.tests. rulebook.tests is the model that runs are compared with.
