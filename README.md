# The Manticore's Dentist

A cooperative expedition inside a monster's mouth, played over TCP with any line-by-line client.
Pain shows up in the wrong tooth, and fixing one tooth changes the whole bite.

    stet build
    tmp/main --listen 127.0.0.1:9000 --seed 7

Each player connects with something like `nc 127.0.0.1 9000`, and types a name. `help` lists the
commands. Leave out `--seed` for a different first manticore each time. There are no passwords, so
anyone who can reach the address can play.

A connection that gives no name within a minute just ends. A last line with no newline is ignored,
since it may be half a command.

## Playing
It's best with two or more. Those **inside** tap, numb, file and fill. Only those **outside** can see
what hurts, what would soothe the beast, and when a swallow is coming, so they `say` it and `warn`.
A lone player has to climb out to look.

With seed 7, after Ann types `next`, Bob sees "a stab at a1", which means a cavity somewhere else.

| Ann types | What they learn |
|-|-|
| `climb a` | Two seconds later, she's in the front row. |
| `numb red1` | Bob sees the stab stop, so the cavity is on that branch. |
| `wake red1` | It's back. |
| `numb red1a` | It stops again. `nerves` shows that this twig has a4, b7 and c1. |
| `wake red1a` | A numb tooth wouldn't feel a tap. |
| `tap a4` | It flinches. |
| `numb red1a` | Now the drill won't hurt. |
| `fill a4` | The cavity is gone, but a4 stands taller, and takes more of the bite. |

A throb is a tooth that bears more than a tenth of the bite. File it, and others may start to throb.
Cure everything before the manticore's patience runs out, and type `out` whenever you see `!!`.
Cured or not, it leaves a chart of your guesses and its real troubles.

If you type `out` while filling or filing, you finish the tooth and then climb out. But if the jaws
won't wait that long, you abandon it and climb at once. To abandon a wrong tooth, `climb` to any row,
even your own. After the `!!`, that also starts you climbing out. Unlike `out`, a `climb` waits its
turn behind any lines that you've pasted.

## A working day
That visit was unpaid practice. `open` starts a day of 900 seconds, with four manticores in the
waiting room. The worse the mouth, the higher the fee: 20, 30, 40 and 60 gold.

| Type | To |
|-|-|
| `day` | See the ledger, with the time, the takings and each manticore's patience. |
| `next 3` | Call number 3 to the chair. `next` calls the lowest number that's waiting. |
| `mind 4` | Keep number 4 from losing patience as it waits. You see no signs until you type `out`. |
| `chart 4` | See number 4's latest chart. |
| `close` | Make it closing time now. |

A cure earns the fee. One that leaves in pain pays 3 for each of its own troubles that you found, up
to the fee, and comes back next day at half the fee. Every wrong guess then takes 5 off the bill. Cure
all four, and each 10 seconds that are left earn 1 more.

## What's proved
These hold of the game itself, from a command that has been understood to the state and the events
that follow. They don't cover the text on either side of that, or a call that panics. Time is counted
in ticks of the game's clock, which are about a second each.

**Numbing and pain**
- `numb` silences exactly the teeth on that nerve's branches. `wake` undoes only a `numb` of the same
  nerve, so after `numb red`, you can't wake just red1. Anyone inside with free hands can do either,
  until the beast gets up to leave.
- No other command changes the mouth, nor does a refused one, nor anyone joining or leaving. Time
  changes it only by finishing treatments, and by waking every nerve as the jaws shut.
- Every complaint, and every flinch, comes from a real cavity or pressure point in a tooth that
  isn't numb. Every such trouble causes a complaint, and a flinch if a tap jars it.

**The jaws**
- They only shut, and a manticore only leaves, after a warning that lasts 12 ticks. Nothing that a
  player sends makes the clock tick.
- The countdown that a colleague calls is never cut short, even if the manticore gets up to leave.
- Once its patience has run out, it gets up to leave on the next tick, and can't be soothed back.
- After `out`, a player is outside within 6 ticks plus what was left of their treatment, unless they
  `climb` back. They need no further command. If the jaws shut first, being spat out counts too.
- Whoever types `out` while there's still time to climb out isn't caught, even in the middle of a
  treatment, unless they `climb` back.
- The limit of 5 lines a second never holds up the `out` of a player who has climbed in, however many
  of their lines are waiting. That it cancels a waiting `climb`, which would send them back in, is
  only tested.

**Treatments and the chart**
- A finished filing lowers the tooth that was named by a notch, and a filling fills it and raises it
  if it can go higher. No other tooth changes. Finishing them never panics.
- `out` leaves a treatment running if there's time for both it and the climb, and the manticore hasn't
  got up. Repeating `out` then changes nothing. Once it has got up, `out` starts the climb at once.
- Anyone who is filling or filing can abandon the tooth with one `climb`, whether or not they typed
  `out`. They start for that row, or during a warning, for the outside. Anyone else's `climb` is
  refused during a warning.
- With or without `out`, a finished treatment changes its tooth exactly once, and goes on the chart.
  Unless the jaws shut just then, its dentist starts to climb out if they had typed `out`, and
  otherwise stays in their row.
- Each treatment's end is announced exactly once, as it ends, whether a command, time or its dentist's
  leaving ended it. The announcement has the right dentist and tooth, calls the treatment finished or
  abandoned as it really was, and has the tooth standing taller just when it does. Its wording, and
  that it reaches everyone on the team, are only tested.
- Lowering a tooth lowers its share of the bite, and raises every other tooth's.
- A tooth with a cavity can still take a filling, and a pressure point has something left to file.
- The chart records exactly the troubles that were there on arrival or at the end of some tick, and
  exactly the team's guesses and finished treatments. Each is then marked found, missed or imagined,
  as that record says.

**The working day**
- The takings are exactly the bonus plus one bill for each manticore that has left the chair. Each
  bill follows from the chart and the mouth as that visit ended, and is between 0 and the fee.
- With the same fee and as many wrong guesses, a visit that ends in pain never pays more than a cure.
- A mouth changes only in the chair. A manticore sits down with the mouth that it arrived with, and
  the patience that it has left. Just those that left the chair in pain are booked for a return
  visit, with the name and the mouth that they left with, at half the usual fee.
- Closing time never shortens a warning: all that's said of the jaws above holds during a day too.
- No manticore waits past closing time. A minder is outside, and the one that they mind is waiting.
- A refused command changes nothing in the game.

## What's only tested
- That a tick lasts at least a second, that the warning reaches each player's connection, and that
  their `out` is read and passed to the game, even behind a flood or while their news is unread.
  A slow network eats into the six seconds to spare, and the warning comes after any news that a
  player has yet to read.
- Which command a line means, all of the wording, who is told what, and the pace of lines.
- That a player is told when their lines are dropped, at most once in 5 seconds.
- Joining and leaving: the minute for a name, the 100 places, and that each place keeps its pace.
- Where the pressure threshold lies, which teeth a tap jars, how new mouths are made, and what
  costs or restores patience.
- When any other climb to a row, a tap or a treatment is allowed, and how long a treatment takes.
- That a treatment finished after `out` costs the usual patience, and whether `out` drops the
  treatment of someone who is too late to escape anyway.
- That the chart lists nothing twice, so that a bill counts nothing twice.
- When `open`, `close`, `next` and `mind` are allowed, what ends minding, that the day's clock keeps
  step with the game's, and the best takings. Random days are compared with a plain model for these.
- That closing time makes the manticore in the chair get up, that a day's names differ, and that
  nothing is numb on a return visit.
- That any mouth can be cured in the end, and that a team which only reads the text can win.
- That the rest of the server doesn't panic. Its few assumptions, such as that whoever acts is on
  the team, are checked at run time.
