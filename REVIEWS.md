# Reviews

Of the eight points below, five have since been mended: the undo flood, hurrying a player who has just dropped, the lost trial, the undo that a `hurry` spoiled, and the leaver who changed the winner. The owner has kept the other three, which README.md gives as limits.

## 2027-01-09, at 9986aa4 (after `undo`)
**No bug found.** All of this was tried on the built server:
- **Drawn play against a separate model** of the rules: 2,600 games and rounds for one to four players, with 6,600 runs, 1,900 undos, 2,400 decoys that would block, 6,100 comebacks and 626 cups. What was accepted or refused, the turns, the decoys on the map, and every time, fault, lure, place and total agreed. No rival heard any planning.
- **Clocks, in real time:** the minute and the five minutes, a few seconds either side, and `undo` with a clock on either turn.
- **Odd lines:** upper case, CR LF, tabs, NUL, telnet's opening bytes, squares and numbers off the edge or past 64 bits, lines of 256 and 257 bytes and 3 MB, and a client that stops sending early.
- **Several callers:** a rival's key, a key used while its old connection is open, `undo` racing the next decoy, 1,000 place-and-undo pairs in one burst, and 9,000 trials open at once.
- **The gaps that NOTES.md names.** A full plan made no clear difference to a rival's reply time (88 µs either way). A line that's too long only holds up its sender's news. The rest are below.

### For the owner to decide
README.md or NOTES.md allows each of these, but they could hurt a player. The worst is first.
1. **A rival can throw me out of a game with `undo`.** After `start meadow`, ann sends `decoy tunnel s3` and `undo` 10,000 times in one burst. Each pair sends bob two maps. Though he was reading at about 1 MB a second, he got "You fell too far behind. Goodbye." within a second, and ann took the rosette alone. In a trial he's away instead, which leads to the next point. NOTES.md says that a flood can drop "a slow reader", but an ordinary connection is slow enough. Should there be a limit on undos in a turn, or on a client's pace?
2. **A moment's disconnection can cost me a whole trial.** bob is cut off in round 1. ann sends `pass`, `hurry`, `ready` and `start` as needed, and has the cup in under 0.1 s, with bob's collie running three times with no plan. His `back` then gets "No seat has that ring, name and key.", so he never sees the result. Should an away player get a short wait?
3. **A trial is lost if everyone is cut off at once,** as friends on one Wi-Fi would be, or a player who's alone. Each was told "If you're cut off, type: back …", and 0.1 s later that line is refused, just as a wrong key is. A restart loses every trial too. Should an empty ring be kept for a few minutes?
4. **A rival's `hurry` can deny me an `undo`.** In a ring of three: ann `decoy tunnel s3`, cy `hurry`, ann `undo` and `decoy tunnel s2`, cy `hurry`. ann's `undo` is now refused, though bob's turn hasn't ended. And in any ring, if I was hurried, placed in time and undo after my minute is up, the next `hurry` passes my turn at once, so I lose both the decoy and the turn. Both belong to the open question in NOTES.md.
5. **A stranger can lock friends out of their ring.** eve joins ann's ring and types `trial`, and bob's `join` is refused until it ends. Nobody can remove her, so the friends have to pick another ring.

## 2027-01-09, at bb72f25 (a second look at the same code)
**No bug found.** This looked where the review above didn't, all on the built server:
- **What players read, against a separate model:** 2,400 four-player games, with the decoys crowded into corners, gates and the pen. Every figure in `walk` and `scout` agreed, and so did `plan`, each refused path or card, and every line of 9,600 narrated runs, with 20,100 reasons for wrong turns and 3,655 late cues. 891 fields had a decoy that no collie could reach, and 469 had a walled-off patch of grass. 18 more runs had a dead heat. The right obstacle won each, so I never saw the wording for losing one. README.md's sample game prints as shown.
- **Slow and broken input:** a byte at a time, half a line held for over two minutes while news still arrived, a close straight after `leave`, a byte order mark, and first lines that look like HTTP. A real HTTP request is hung up on. A last line with no line ending is ignored.
- **Endings:** the last unready player going by `leave`, `quit`, a close or a reset, on the fullest field. A `leave` that ends a trial while another player is away. A player who stops reading in a trial, and comes back. A shutdown during planning.
- **A long life:** memory stayed at about 3 MB through 3,000 trials on the same four connections, and then 60,000 dropped trials. A burst of 5,000 `courses`, `walk` or `scout` kept another ring waiting 3 ms at most.

### For the owner to decide
The five points above are still open. These three break no written rule either. The worst is first.
1. **A player who leaves can change who wins.** Three play the meadow, and ann's `decoy tunnel s2` is the only decoy. ann and bob both plan `path h2 n3 p5 p10 k10 e8` and `cue right 3`, and cy plans nothing. If cy types `ready`, ann wins by 11.44 to 13.44, having lured cy's collie. If cy types `leave`, that collie doesn't run, and ann and bob share the rosette. Should a collie still run once the field is set?
2. **A second connection can rehearse the real run.** `walk` and `scout` keep the plan and the decoys apart. But while planning, bob opened a ring of his own, set down the same two decoys and ran his plan. He got 16.08 and 5 faults, just as he then did in the real game. That follows from SPEC.md's rule that a run is always the same, so it may only need a word in README.md.
3. **Idle connections can keep me from coming back.** With a limit of 1,024 files, the server holds 704 connections, and never times out one that has sent a line. With 703 such idlers from bob's own address, his `back` got "The server is full.", and still did two minutes later. From another address it worked, so this matters where players share an address, as behind a tunnel or a proxy. Should a connection that's in no ring time out?
