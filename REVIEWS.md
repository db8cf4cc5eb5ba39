# Reviews

## 2027-01-08, at b2b1c95
I found two small bugs, both mainly in what players are told. I found no breach of the spec's three
rules, no wrong chart or bill, and no panic.

### What I tried
All of it was on the built server, with real sockets and the real clock.
- `out` in a treatment: with just enough time, a second too little, and too late to escape; with a
  colleague's countdown, `dismiss` and closing time; and behind waiting lines.
- A whole 900-second day with a minder and walk-outs, an early `close`, a repeated guess, return
  visits, quitting in a filling and rejoining, 20 callers after one name, and a restart.
- Odd spaces, emoji, control characters, bad UTF-8, lines of 400 and 401 bytes, huge numbers, an HTTP
  request, stalling at the name prompt, and `out` behind a million lines and a line of 20 MB.
- 100 players, 99 of them sending a burst of the longest lines, in ASCII, UTF-8 and Latin-1. Nobody
  was dropped.
- Four servers with five random players each, for 14 minutes. All 60 warnings lasted 12 seconds.

### Bugs
1. **A filling is said to raise a tooth that didn't rise.**
   - Input: with seed 17, type `next`, `climb a`, and once there, `numb red1b` and `fill a2`. That's
     the right treatment: a2 has the cavity, and is also the high tooth, as in 3 of seeds 1 to 60.
   - Right answer: the team is told only that a2 is filled. README.md says that a filling raises a
     tooth only "if it can go higher". Players can't see heights, so they go by these messages.
   - What it did: "ann has filled a2, which now stands a notch taller." The bite stayed at 55%, 19%
     and 27%.
2. **A second `out`, just after the manticore has got up, promises a tooth that won't be finished.**
   - Input: with seed 7, after `next`, Ann in row a types `fill a4` and `out`. Two seconds later Bob
     types `dismiss`, and before the next tick, Ann types `out` again.
   - Right answer: NOTES.md says that an `out` "typed after it has got up starts the climb at once".
     It also says that another `out` while finishing changes nothing. Whichever rule wins, she
     shouldn't be told that the tooth will be done.
   - What it did: "You're already on your way out, as soon as this tooth is done." She began to climb
     0.9 seconds later, and the chart had a4 as missed and still hurting.

### For the owner to decide
NOTES.md allows each of these, but each can cost a player. All were seen with seed 7.
- **A wrong tooth can't be abandoned during a warning.** Ann typed `fill a2` just before the `!!`.
  Her `climb a` was refused, and her `out` finished the filling, for 12 patience and a wrong guess on
  the bill. The help and "Playing" in README.md offer `climb` with no exception. Quitting and
  rejoining does abandon the tooth, and gets her outside at once, at no cost.
- **An `out` that overtakes waiting lines can reverse what happens to a tooth.** In row a, `fill a2`,
  25 lines of talk, `climb a` and `out` filled the tooth that she had abandoned. And 25 lines of talk,
  `fill a4` and `out` never began the filling that she meant to finish.
- **`out` can still scrap a filling before any warning.** In row c, `fill c1` and `out`, in the last
  second before the `!!`, gave "The jaws won't wait, so ann abandons c1." This is part of the open
  question in NOTES.md.
- **"Will finish" takes no account of closing time.** With 7 seconds of the day left, `fill c1` and
  `out` gave "ann will finish c1, and then climb out." Closing time then dropped the filling, and no
  message said so.

## 2027-01-08, at ba842f5
A second look at the same code, where the review above didn't go. I found three small bugs, each a
case that NOTES.md rules out. I found no breach of the spec's three rules, no wrong chart, no ledger
that didn't add up, and no panic. The two bugs above are still open.

### What I tried
All of it was on the built server, with real sockets and the real clock.
- Twelve days, on seeds 1 to 6, played by a team that only reads the text. It cured all 48
  manticores with no wrong guess, and the bills, bonuses and best takings were right. Its minder was
  shown no signs.
- Numbing each of the 14 nerves in 8 mouths, comparing `look` with `nerves`.
- A return visit with more troubles than at first, both cured and left in pain.
- `dismiss`, `close` and running out of patience as the jaws shut, a filling begun in a warning, and
  two treatments that end in the same second after `out`.
- Floods from 300 strangers at the name prompt, and from 99 players sending blank lines, mistakes, or
  `climb a` and `out`. Another player's `out` still began at once, and the warning lasted 12 seconds.
- Freezing the server for 70 seconds in a warning, a line left half typed for two minutes, a 101st
  player, nearly 1,000 days opened and closed by 97 players at once, Telnet's opening bytes, and bad
  options.

### Bugs
1. **Copying a returning manticore's chart can pay more than curing it.**
   - Input: with seed 7, type `open`, `next 1`, `climb b`, `numb red`, `numb blue`, `file b7`,
     `fill b2`, `out` and `dismiss`, letting each finish. Once it has left, type `close`, `open` and
     `next 1`. It's back for a fee of 10, with a cavity in a4 and pressure on b1, b2 and b7. Make one
     wrong guess, `guess c8 cavity`. Then either `guess` those four and `dismiss` it, or cure it.
   - Right answer: leaving it in pain pays no more than the cure. NOTES.md records that the owner
     allowed copying "since that never pays more than a cure". Its rule for bills does give the sums
     below, so the two rules disagree.
   - What it did: left in pain, "12 for finding 4 of the troubles that it came with, less 5 for 1
     wrong guess. It pays 7 gold". Cured, "10 for the cure, less 5 for 1 wrong guess. It pays 5 gold".
2. **A player's lines can be dropped without their being told.**
   - Input: Ann sends 1,100 `say` lines at once. A minute later, she sends 600 more.
   - Right answer: she's told both times. NOTES.md says that lines are lost only beyond 1,000 that are
     waiting, "and the player is told".
   - What it did: she got "Slow down. Your lines are being dropped." only the first time. Bob heard
     300 of the later 600 lines, and nothing told her that the rest were lost.
3. **A manticore that gets up during a swallow leaves without its own 12 seconds.**
   - Input: with seed 7, type `open` and `next`, and never `warn`. Type `dismiss` or `close` just
     after "SNAP". Or have Ann type `climb a`, then `tap a8` 22 times, and stay inside, so that being
     spat out uses up its patience.
   - Right answer: NOTES.md says that one that gets up "starts its 12-second warning at once, unless a
     colleague has called the coming swallow". Either that happens, or the rule names this exception.
   - What it did: it left within a second, with no "It's getting up to leave!". The same happened with
     a `dismiss` in the last second of "The tongue heaves". Nobody is put in danger, since the swallow
     had its own warning. But the team loses the seconds in which it can still `guess`, for 3 gold a
     find.

### For the owner to decide
- **A last line with no newline is dropped silently.** A client that sent `say one`, a newline and
  `say two`, and then finished sending, got only the first said, and then "Goodbye."
- **The minute for a name runs out without a word.** The prompt doesn't mention it, and the
  connection just ends.
