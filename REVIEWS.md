# Reviews

## 2027-01-08, at b2b1c95
I found two small bugs, both mainly in what players are told. I found no breach of the spec's three
rules, no wrong chart or bill, and no panic.

### What I tried
All of it was on the built server, with real sockets and the real clock.
- `out` in a treatment: with just enough time, a second too little, and too late to escape; with a
  colleague's countdown, `dismiss` and closing time; and behind waiting lines.
- A whole 900-second day with a minder and walk-outs, an early `close`, a repeated guess, return
  visits, quitting in a filling and rejoining, 20 callers after one name, and a restart.
- Odd spaces, emoji, control characters, bad UTF-8, lines of 400 and 401 bytes, huge numbers, an HTTP
  request, stalling at the name prompt, and `out` behind a million lines and a line of 20 MB.
- 100 players, 99 of them sending a burst of the longest lines, in ASCII, UTF-8 and Latin-1. Nobody
  was dropped.
- Four servers with five random players each, for 14 minutes. All 60 warnings lasted 12 seconds.

### Bugs
1. **A filling is said to raise a tooth that didn't rise.**
   - Input: with seed 17, type `next`, `climb a`, and once there, `numb red1b` and `fill a2`. That's
     the right treatment: a2 has the cavity, and is also the high tooth, as in 3 of seeds 1 to 60.
   - Right answer: the team is told only that a2 is filled. README.md says that a filling raises a
     tooth only "if it can go higher". Players can't see heights, so they go by these messages.
   - What it did: "ann has filled a2, which now stands a notch taller." The bite stayed at 55%, 19%
     and 27%.
2. **A second `out`, just after the manticore has got up, promises a tooth that won't be finished.**
   - Input: with seed 7, after `next`, Ann in row a types `fill a4` and `out`. Two seconds later Bob
     types `dismiss`, and before the next tick, Ann types `out` again.
   - Right answer: NOTES.md says that an `out` "typed after it has got up starts the climb at once".
     It also says that another `out` while finishing changes nothing. Whichever rule wins, she
     shouldn't be told that the tooth will be done.
   - What it did: "You're already on your way out, as soon as this tooth is done." She began to climb
     0.9 seconds later, and the chart had a4 as missed and still hurting.

### For the owner to decide
NOTES.md allows each of these, but each can cost a player. All were seen with seed 7.
- **A wrong tooth can't be abandoned during a warning.** Ann typed `fill a2` just before the `!!`.
  Her `climb a` was refused, and her `out` finished the filling, for 12 patience and a wrong guess on
  the bill. The help and "Playing" in README.md offer `climb` with no exception. Quitting and
  rejoining does abandon the tooth, and gets her outside at once, at no cost.
- **An `out` that overtakes waiting lines can reverse what happens to a tooth.** In row a, `fill a2`,
  25 lines of talk, `climb a` and `out` filled the tooth that she had abandoned. And 25 lines of talk,
  `fill a4` and `out` never began the filling that she meant to finish.
- **`out` can still scrap a filling before any warning.** In row c, `fill c1` and `out`, in the last
  second before the `!!`, gave "The jaws won't wait, so ann abandons c1." This is part of the open
  question in NOTES.md.
- **"Will finish" takes no account of closing time.** With 7 seconds of the day left, `fill c1` and
  `out` gave "ann will finish c1, and then climb out." Closing time then dropped the filling, and no
  message said so.
