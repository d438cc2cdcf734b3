# Reviews

## 2027-01-09, at 9986aa4 (after `undo`)
**No bug found.** All of this was tried on the built server:
- **Drawn play against a separate model** of the rules: 2,600 games and rounds for one to four players, with 6,600 runs, 1,900 undos, 2,400 decoys that would block, 6,100 comebacks and 626 cups. What was accepted or refused, the turns, the decoys on the map, and every time, fault, lure, place and total agreed. No rival heard any planning.
- **Clocks, in real time:** the minute and the five minutes, a few seconds either side, and `undo` with a clock on either turn.
- **Odd lines:** upper case, CR LF, tabs, NUL, telnet's opening bytes, squares and numbers off the edge or past 64 bits, lines of 256 and 257 bytes and 3 MB, and a client that stops sending early.
- **Several callers:** a rival's key, a key used while its old connection is open, `undo` racing the next decoy, 1,000 place-and-undo pairs in one burst, and 9,000 trials open at once.
- **The gaps that NOTES.md names.** A full plan made no clear difference to a rival's reply time (88 µs either way). A line that's too long only holds up its sender's news. The rest are below.

### For the owner to decide
README.md or NOTES.md allows each of these, but they could hurt a player. The worst is first.
1. **A rival can throw me out of a game with `undo`.** After `start meadow`, ann sends `decoy tunnel s3` and `undo` 10,000 times in one burst. Each pair sends bob two maps. Though he was reading at about 1 MB a second, he got "You fell too far behind. Goodbye." within a second, and ann took the rosette alone. In a trial he's away instead, which leads to the next point. NOTES.md says that a flood can drop "a slow reader", but an ordinary connection is slow enough. Should there be a limit on undos in a turn, or on a client's pace?
2. **A moment's disconnection can cost me a whole trial.** bob is cut off in round 1. ann sends `pass`, `hurry`, `ready` and `start` as needed, and has the cup in under 0.1 s, with bob's collie running three times with no plan. His `back` then gets "No seat has that ring, name and key.", so he never sees the result. Should an away player get a short wait?
3. **A trial is lost if everyone is cut off at once,** as friends on one Wi-Fi would be, or a player who's alone. Each was told "If you're cut off, type: back …", and 0.1 s later that line is refused, just as a wrong key is. A restart loses every trial too. Should an empty ring be kept for a few minutes?
4. **A rival's `hurry` can deny me an `undo`.** In a ring of three: ann `decoy tunnel s3`, cy `hurry`, ann `undo` and `decoy tunnel s2`, cy `hurry`. ann's `undo` is now refused, though bob's turn hasn't ended. And in any ring, if I was hurried, placed in time and undo after my minute is up, the next `hurry` passes my turn at once, so I lose both the decoy and the turn. Both belong to the open question in NOTES.md.
5. **A stranger can lock friends out of their ring.** eve joins ann's ring and types `trial`, and bob's `join` is refused until it ends. Nobody can remove her, so the friends have to pick another ring.
