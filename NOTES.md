# Notes

## Open questions
None.

## Rules that must always hold
1. Numbing a nerve silences exactly the teeth on its branches.
2. Every complaint comes from a real cavity or pressure point, even when it is felt elsewhere.
3. The jaws never close without a warning long enough for everyone to climb out.
4. Filing a tooth shifts pressure off it and onto the others.
5. Whatever we've done to a mouth, its troubles can still be treated.
6. The chart tells the truth: it has every trouble and every guess, and calls a guess right only if
   the trouble was real.
7. The takings are exactly the bonus plus one bill for each visit, as its chart says.
8. A mouth changes only in the chair.
9. Closing time never shortens a warning.
10. A treatment that's finished after `out` takes effect exactly once, like any other.
11. After `out`, a player needs no further command to get outside.
12. Anyone who is filling or filing can abandon the tooth with one `climb`.
13. With the same wrong guesses, a visit that ends in pain never pays more than a cure.
14. The team is told truly, and exactly once, how each treatment ended.

## Other rules
These are the ones that neither SPEC.md nor README.md gives.

### Joining and leaving
- A server has one team, with 100 seats, and one person may hold them all. Nothing is saved when it
  stops.
- A name is 1 to 16 letters, shown in lower case.
- Someone who quits, disconnects or is dropped is gone at once, even from inside. One who finishes
  sending quits once their lines are obeyed. Their name and seat are free once their connection has
  ended.
- News is sent in order, and no talk is skipped, even for a warning. So someone on a slow link may be
  warned late, and a player who stops reading is dropped.

### The pace of lines
- A line is at most 400 bytes. A longer one is refused, or at the name prompt, ends the connection.
- After a burst of 20 lines, a player's lines are taken at 5 a second. Joining counts as a line. Each
  seat has its own pace, so whoever takes one that was just left gets only what remains of its burst.
- A player's lines are lost only beyond 1,000 that are waiting their turn. They're told whenever one
  is, unless they were told so in the last 5 seconds.
- `out` overtakes a player's waiting lines if they've tried to climb in since their last `out`. It
  acts on what they're doing at that moment, and cancels any `climb` or `mind` that it overtakes. The
  other lines keep their order.

### The manticore in the chair
- Anyone may take either side, call the next manticore or dismiss this one.
- It holds still for 40 to 70 seconds. Its throat then bobs for 12, it rumbles a warning of its own
  for 12, and its jaws stay shut for 3. From the warning until they open, nobody can set off for a row.
- A colleague can `warn` as soon as its throat bobs. Anyone who ignores the warnings is spat out as
  the jaws shut.
- One that gets up to leave starts its 12-second warning at once, unless a colleague has called the
  coming swallow, when it keeps to their countdown. If it gets up during a warning, or while its jaws
  are shut, it leaves with that swallow, and gives no second warning.
- Patience starts at 100, its most, and loses 1 every 5 seconds. Numbing costs 2, a tap 3 (5 with a
  flinch), a treatment 1 (12 if the tooth isn't numb), a swallow that no colleague called before the
  manticore's own warning 4, and closing on the team 15. At 0, it gets up to leave on the next
  tick, and can't be soothed back.
- A whim can come every 25 seconds. The right comfort restores 8, a wrong one costs 2, and either
  ends the whim.
- Practice patients never return. Every cure counts in the tally, and each of the first three makes
  later practice mouths worse.

### Finding and treating a trouble
- Anyone inside with free hands can numb or wake any nerve, until the manticore gets up to leave. A
  tooth can only be tapped or treated from its own row.
- `wake` undoes only a `numb` of the same nerve, so after `numb red`, you can't wake just red1.
- A numb tooth sends no pain of its own, but the ache of a live tooth may still be felt in it.
- Filling takes 8 seconds and filing 4. Treatments that end in the same second take effect together.
- A tooth takes one dentist at a time and one filling, and can't be filed past a stump.
- Filing lowers a tooth by a notch, and a filling raises it by one if it can go higher. The team is
  told that it stands taller just when it does, and otherwise only that it's filled.
- Guesses are in ink, and a finished treatment counts as one. A guess is right if the tooth had that
  trouble at any time in the visit.

### Leaving a tooth
- When a player types `out` and will finish their tooth first, everyone is told at once, and until
  the climb, `look` lists them as "finishing" in their row. Until the manticore gets up, another
  `out` changes nothing, and only that player is answered.
- `out` abandons the tooth if finishing would get the player caught when they could still escape, or
  if the jaws will shut before it's done, even just before the warning. Someone who is too late to
  escape either way still finishes, if there's time for that.
- A `climb` that abandons a tooth also cancels an earlier `out`, except during a warning.
- When a manticore gets up to leave, every treatment is abandoned, and those who were finishing start
  to climb out within a second. From then on, `out` starts the climb at once.
- An abandoned treatment changes nothing. However it ends, everyone on the team is told once, as it
  ends, by "ann abandons a4." or "The jaws won't wait, so ann abandons a4." Someone who quits is told
  only "Goodbye."

### The working day
- Anyone may `open` a day when none is running and the chair is empty. It runs on even if everyone
  disconnects, and ends once the chair and the waiting room are empty.
- Closing time comes after 900 seconds, and a treatment that ends in the last of them still counts.
  `close` brings it at once, so it leaves no seconds for a bonus, and is refused after that. At closing
  time, those waiting go home, and the one in the chair gets up as if dismissed.
- A day's manticores start with patience 100, and new ones have the four grades of mouth, mildest
  first. Their first names differ, and no new one has the whole name of one from the day before.
- At every eighth second of the day, each one that's waiting unminded loses 1 patience, which shows
  only in the ledger. It takes what it has left to the chair. At 0 it walks out, and everyone is told.
- A player who is outside and not climbing may `mind` one waiting manticore. Several may mind the
  same one, and minding it again changes nothing.
- A minder is told only what those inside are told, and can't soothe or `warn`.
- Minding ends with `out`, an accepted `climb` or `mind`, the player's leaving, or that manticore's
  leaving the waiting room. Whoever is then free outside is shown the signs at once.
- A manticore pays as it leaves the chair, and never less than 0. The bill says when the fee limited
  it. One that leaves from the waiting room pays nothing, and is gone for good, even on a return visit.
- A return visit is under the same number, at half that number's usual fee, with the same name and
  mouth, nothing numb and a new chart. The team may copy the old chart.
- `chart N` leaves out the bill. A manticore keeps its number until the next day opens.
- Everyone gets the ledger as a day opens and ends, finally with the bonus and the best takings since
  the server started. Between days, `day` repeats the last one. It gives away no troubles.
