# Notes

## Open questions
None.

## Rules that must always hold
1. Numbing a nerve silences exactly the teeth on its branches.
2. Every complaint comes from a real cavity or pressure point, even when it is felt elsewhere.
3. The jaws never close without a warning long enough for everyone to climb out.
4. Filing a tooth shifts pressure off it and onto the others.
5. Whatever we've done to a mouth, its troubles can still be treated.
6. The chart tells the truth: it has every trouble and every guess, and calls a guess right only if
   the trouble was real.
7. The takings are exactly the bonus plus one bill for each visit, as its chart says.
8. A mouth changes only in the chair.
9. Closing time never shortens a warning.
10. A treatment that's finished after `out` takes effect exactly once, like any other.
11. After `out`, a player needs no further command to get outside.
12. Anyone who is filling or filing can abandon the tooth with one `climb`.
13. With the same wrong guesses, a visit that ends in pain never pays more than a cure.
14. The team is told truly, and exactly once, how each treatment ended.

## Other rules
### Settled by the owner
- A numb tooth sends no pain of its own, but the ache of a live tooth may still be felt in it.
- The beast always rumbles a warning of its own. A colleague's comes earlier, and spares its patience.
- If someone ignores the warning, the jaws close anyway, and the beast spits them out.
- A player's lines are lost only beyond 1,000 that are waiting their turn. They're told whenever one
  is, unless they were told so in the last 5 seconds.
- One person may hold all 100 places, each with its own pace.
- The warning doesn't overtake a player's unread news, and no talk is skipped. So someone on a slow
  link may be warned late, or dropped.
- A server has one team, and nothing is saved when it stops.
- Everyone is told of a walk-out. The patience lost before that shows only in the ledger.
- `close` makes it closing time now, so it leaves no seconds for a bonus. It's refused after that.
- A treatment that ends in second 900 of a day still counts.
- An `out` that overtakes waiting lines cancels a `mind`, as it does a `climb`.
- A day's manticores have different first names, and no new one has the whole name of a manticore
  from the day before.
- A team may copy a returning manticore's old chart, since that never pays more than a cure.
- `out` drops a treatment that the jaws leave no time for, even just before the warning.
- An `out` that overtakes waiting lines acts on what the player is doing at that moment.
- A manticore that gets up during a warning, or while its jaws are shut, leaves with that swallow, and
  gives no second warning.
- A last line with no newline is ignored, since it may be half a command.
- A connection that gives no name within a minute just ends.

### The team and the chair
- Anyone may take either side, call the next manticore or dismiss this one.
- A name is 1 to 16 letters, shown in lower case, and has to be given within a minute.
- A team has at most 100 players. Someone who quits, disconnects or is dropped is gone at once, even
  from inside. Their name and place are free once their connection has ended.
- A line is at most 400 bytes. A longer one is refused, or at the name prompt, ends the connection.
- After a burst of 20 lines, a player's lines are taken at 5 a second. Joining counts as a line, and
  whoever takes the place of someone who has just left gets only what remains of their burst.
- A player who stops reading is dropped. One who finishes sending quits once their lines are obeyed.
- `out` overtakes a player's waiting lines if they've tried to climb in since their last `out`. It
  cancels any `climb` or `mind` that it overtakes, and the other lines keep their order.
- The beast holds still for 40 to 70 seconds. Its throat then bobs for 12, it warns for 12, and its
  jaws stay shut for 3. From the warning until they open, nobody can set off for a row.
- A beast that gets up to leave starts its 12-second warning at once, unless it has already warned
  of this swallow. If a colleague has called the coming swallow, it keeps to their countdown.
- Any nerve can be numbed from any row. A tooth can only be tapped or treated from its own row.
- Filling takes 8 seconds and filing 4. A dropped job changes nothing, and all treatments are
  dropped when the beast gets up to leave.
- Whenever a treatment ends unfinished, everyone on the team is told as it ends, as in "ann abandons
  a4." "The jaws won't wait" counts as that. Someone who quits is told only "Goodbye."
- A tooth takes one dentist at a time and one filling, and can't be filed past a stump.
- The team is told that a filled tooth stands taller just when it does, and otherwise only that it's
  filled.
- Patience starts at 100, its most, and loses 1 every 5 seconds. Numbing costs 2, a tap 3 (5 with a
  flinch), a treatment 1 (12 if the tooth isn't numb), a swallow that no colleague called before the
  beast's own warning 4, and closing on the team 15. At 0, the beast leaves.
- A whim can come every 25 seconds. The right comfort restores 8, a wrong one costs 2, and either
  ends the whim.
- Guesses are in ink, and a finished treatment counts as one. A guess is right if the tooth had that
  trouble at any time in the visit. Treatments that end in the same second take effect together.
- Outside a day, `next` is unpaid practice, and those patients never return.
- Every cure counts in the tally, and each of the first three makes later practice mouths worse.

### Climbing out
- `out` during a treatment lets the player finish it, and they start to climb as it ends. Everyone
  is told at once, and until the climb, `look` lists them as "finishing" in their row.
- Until the manticore gets up, another `out` while finishing changes nothing, and only that player is
  answered.
- A `climb` to any row, even their own, drops the treatment and cancels the `out`, unless `out`
  overtakes it. During the beast's warning, it drops the treatment and starts the climb out at once,
  and from anyone who isn't treating, it's refused.
- When a manticore gets up to leave, those who were finishing start to climb within a second. An
  `out` that's typed after it has got up starts the climb at once, even if they were finishing.
- `out` drops the treatment and starts the climb at once if finishing would get the player caught
  when they could still escape, or if the jaws will shut before it ends. Everyone is told why.
  Someone who is too late to escape either way still finishes, if there's time for that.

### The working day
- Anyone may `open` a day when none is running and the chair is empty. Closing time is 900 seconds
  later, even if everyone disconnects. The day ends once the chair and the waiting room are empty.
- At closing time, those waiting go home, and the one in the chair gets up as if dismissed.
- A day has four manticores, numbered 1 to 4, with patience 100. New ones have the four grades of
  mouth, mildest first, and fees of 20, 30, 40 and 60.
- At every eighth second of the day, each one that's waiting unminded loses 1 patience. At 0 it walks
  out.
- `next N` calls that one with the patience that it has left, and `next` the lowest number waiting.
- A player who is outside and not climbing may `mind` one waiting manticore. Several may mind the
  same one, and minding it again changes nothing.
- A minder is told only what those inside are told, and can't soothe or `warn`.
- Minding ends with `out`, an accepted `climb` or `mind`, the player's leaving, or that manticore's
  leaving the waiting room. Whoever is then free outside is shown the signs at once.
- A manticore pays as it leaves the chair. Cured, it owes its fee, and in pain, 3 for each trouble
  that it arrived with and that the team found, up to its fee. Each wrong guess then takes off 5,
  down to 0. The bill says when the fee limited it. One that never reached the chair pays nothing.
- If all four are cured, the day earns a bonus of 1 for each whole 10 seconds left when it ends.
- One that leaves the chair in pain comes back next day under its own number, at half that number's
  usual fee, with the same name and mouth, nothing numb and a new chart. One that leaves from the
  waiting room is gone for good, even on a return visit.
- `chart N` shows that manticore's latest chart, without the bill. It keeps its number until the next
  day opens.
- Everyone gets the ledger as a day opens and ends, finally with the bonus and the best takings since
  the server started. Between days, `day` repeats the last one. It gives away no troubles.
