# The Manticore's Dentist

This is a cooperative game about curing a monster's toothache. Some of the team climb into its mouth
to work on the teeth, while a colleague outside keeps it calm and warns them before it swallows. Pain
shows up in the wrong tooth, and fixing one tooth changes the whole bite. It's played over TCP with
any line-by-line client, and is best with two players or more.

## Starting a server
    stet build
    tmp/main --listen 127.0.0.1:9000 --seed 7

Each player connects with something like `nc 127.0.0.1 9000`, and types a name. `help` lists the
commands. Leave out `--seed` for a different first manticore each time.

There are no passwords, so anyone who can reach the address can play. A connection that gives no name
within a minute just ends. A last line with no newline is ignored, since it may be half a command.

## Playing a visit
Those **inside** tap, numb, file and fill. Only those **outside** can see what hurts, what would
soothe the beast, and when a swallow is coming, so they `say` it and `warn`. A lone player has to climb
out to look.

A stab is a cavity, which needs a filling. A throb is a tooth that bears more than a tenth of the
bite. File it, and others may start to throb. Cure everything before the manticore's patience runs
out, and type `out` whenever you see `!!`, or the jaws will shut on you.

To try it, start the server as above, and join as Ann and as Bob. Bob stays outside and watches. Ann
types each of these lines once the one before has taken effect.

| Ann types | Bob sees | What it means |
|-|-|-|
| `next` | a stab at a1, a throb at b8 | There's a cavity, but it isn't in a1. |
| `climb a` | ann is in row a | Each row takes two seconds. |
| `numb red1` | nothing hurts | Both troubles are on that branch. |
| `wake red1` | a stab at a1, a throb at b8 | The pains are back. |
| `numb red1a` | nothing hurts | They're on this twig, which has a4, b7 and c1. |
| `wake red1a` | a stab at a1, a throb at b8 | A numb tooth wouldn't feel a tap. |
| `tap a4` | It clutches its cheek: a stab at a1 | The cavity is in a4. |
| `numb red1a` | nothing hurts | Now the drill won't hurt. |
| `fill a4` | ann has filled a4 | After eight seconds, the cavity is gone. |
| `out` | ann is outside | She could have gone on to the throb. |
| `dismiss` | You found 1 of 2 troubles | It leaves a chart of your guesses and its real troubles. |

If a swallow interrupts you, type `out`, and climb back once the jaws open. A swallow wakes every
nerve, so numb the tooth again before you treat it.

If you type `out` while filling or filing, you finish the tooth and then climb out. But if the jaws
won't wait that long, you abandon it and climb at once. To abandon a wrong tooth, `climb` to any row,
even your own. After the `!!`, that also starts you climbing out. A `climb` always waits its turn
behind any lines that you've pasted.

## A working day
That visit was unpaid practice. `open` starts a day of 900 seconds, with four manticores in the
waiting room, numbered 1 to 4. The worse the mouth, the higher the fee: 20, 30, 40 and 60 gold.

| Type | To |
|-|-|
| `day` | See the ledger, with the time, the takings and each manticore's patience. |
| `next 3` | Call number 3 to the chair. `next` calls the lowest number that's waiting. |
| `mind 4` | Keep number 4 from losing patience as it waits. You see no signs until you type `out`. |
| `chart 4` | See number 4's latest chart. |
| `close` | Make it closing time now. |

A cure earns the fee. One that leaves the chair in pain pays 3 for each trouble that it came with and
that you found, up to the fee, and comes back next day at half the fee. Every wrong guess then takes 5
off the bill. Cure all four, and each whole 10 seconds that are left earn 1 more.

## What's proved
The proofs cover the game from a command that has been understood to the state and events that
follow. They don't cover the text on either side of that, or a call that panics. They count time in
ticks of the game's clock, which are about a second each.

- **Pain.** `numb` silences exactly the teeth on that nerve's branches. Every complaint and flinch
  comes from a real trouble in a tooth that isn't numb, and every such trouble causes a complaint.
- **The jaws.** They only shut, and a manticore only leaves, after a warning of 12 ticks. Nothing
  shortens that or a colleague's countdown, not even closing time.
- **Getting out.** Whoever types `out` while there's time for the climb isn't caught, even in the
  middle of a treatment, unless they `climb` back. The pace of lines never holds up the `out` of a
  player who has climbed in.
- **Treatments.** A finished treatment changes just its own tooth, exactly once, and filing shifts
  pressure onto the others. A real trouble can always take its treatment. One `climb` abandons any
  treatment, and each treatment's end is announced truly and exactly once.
- **The chart.** It has exactly the troubles that were there on arrival or at the end of some tick,
  and exactly the team's guesses and finished treatments, and marks each as that record says.
- **The working day.** The takings are exactly the bonus plus one bill for each visit, as its chart
  says. With the same fee and as many wrong guesses, leaving in pain never pays more than a cure. A
  mouth changes only in the chair, and just those that left it in pain come back.
- **Refusals.** A refused command changes nothing in the game.

`stet prove --list-claims` lists all the claims.

## What's only tested
- **The text.** Tests check which command a line means, all of the wording, and who is told what,
  including that each treatment's end reaches the whole team.
- **The network.** Tests check joining, leaving, the pace of lines and the notice of dropped ones.
  They check that a tick lasts at least a second, that the warning reaches each player, and that their
  `out` reaches the game behind a flood or unread news, and cancels a waiting `climb`. A slow network
  eats into the six seconds to spare, and the warning comes after any news that's still unread.
- **The details of a visit.** Tests check how mouths are made, the pressure threshold, which teeth a
  tap jars, and what costs or restores patience. They check when a climb, tap or treatment is allowed,
  how long a treatment takes, and what `out` does for someone who is too late to escape.
- **The details of a day.** Tests check when `open`, `close`, `next` and `mind` are allowed, what ends
  minding, the day's clock and the best takings, against a plain model. They also check that closing
  time makes a manticore get up, that a day's names differ, that nothing is numb on a return visit,
  and that no chart or bill counts anything twice.
- **Winning.** Tests check that mouths can be cured in the end, by a team that only reads the text.
- **Panics.** Finishing a treatment is proved not to panic, but the rest of the server is only tested
  for that. Its few assumptions, such as that whoever acts is on the team, are checked at run time.
