# Notes

## Open questions
- **Can a numb tooth still seem to ache?** Here, yes. A silenced tooth sends no pain of its own, but
  the ache of a live tooth may still be felt in it. That is how numbing tells the two apart.
- **What if the colleague outside gives no warning, or there is none?** The beast always rumbles a
  warning of its own. A colleague's comes earlier, and spares its patience.
- **What if someone ignores the warning?** The jaws close anyway, and the beast spits them out.
- **May a flood of lines be lost?** Only beyond 1,000 that are waiting their turn, and the player is
  told. The server has to keep reading, or an `out` behind the flood would come too late.
- **May one person hold many places?** Yes, all 100, since a real team may share one address. Each
  open connection has its own pace, so they can shut others out, or talk as much as a full team. The
  alternative is a limit for each address, or a password.
- **Should the warning overtake a player's unread news?** Here it doesn't, and no talk is skipped. A
  full team can send each player 200 KB a second, so someone on a slower link may be warned late, or
  dropped. The alternative is to skip talk for whoever has fallen behind.
- **How many teams share a server?** One. Everyone who connects works on the same manticore, and
  nothing is saved when the server stops.

## Rules that must always hold
1. Numbing a nerve silences exactly the teeth on its branches.
2. Every complaint comes from a real cavity or pressure point, even when it is felt elsewhere.
3. The jaws never close without a warning long enough for everyone to climb out.
4. Filing a tooth shifts pressure off it and onto the others.
5. Whatever we've done to a mouth, its troubles can still be treated.
6. The chart tells the truth: it has every trouble and every guess, and calls a guess right only if
   the trouble was real.

## Other rules
- Anyone may take either side, call the next manticore or dismiss this one.
- A name is 1 to 16 letters, shown in lower case, and has to be given within a minute.
- A team has at most 100 players. Someone who quits, disconnects or is dropped is gone at once, even
  from inside. Their name and place are free once their connection has ended.
- A line is at most 400 bytes. A longer one is refused, or at the name prompt, ends the connection.
- After a burst of 20 lines, a player's lines are taken at 5 a second. Joining counts as a line, and
  whoever takes the place of someone who has just left gets only what remains of their burst.
- A player who stops reading is dropped. One who finishes sending quits once their lines are obeyed.
- `out` overtakes a player's waiting lines if they've tried to climb in since their last `out`. It
  cancels any `climb` that it overtakes, and the other lines keep their order.
- The beast holds still for 40 to 70 seconds. Its throat then bobs for 12, it warns for 12, and its
  jaws stay shut for 3. From the warning until they open, the only new climb allowed is `out`.
- A beast that gets up to leave starts its 12-second warning at once, unless a colleague has called
  the coming swallow. Then it keeps to their countdown.
- Any nerve can be numbed from any row. A tooth can only be tapped or treated from its own row.
- Filling takes 8 seconds and filing 4. A dropped job changes nothing, and all treatments are
  dropped when the beast gets up to leave.
- A tooth takes one dentist at a time and one filling, and can't be filed past a stump.
- Patience starts at 100, its most, and loses 1 every 5 seconds. Numbing costs 2, a tap 3 (5 with a
  flinch), a treatment 1 (12 if the tooth isn't numb), a swallow that no colleague called before the
  beast's own warning 4, and closing on the team 15. At 0, the beast leaves.
- A whim can come every 25 seconds. The right comfort restores 8, a wrong one costs 2, and either
  ends the whim.
- Guesses are in ink, and a finished treatment counts as one. A guess is right if the tooth had that
  trouble at any time in the visit. Treatments that end in the same second take effect together.
- Each of the first three cures makes later mouths worse.
