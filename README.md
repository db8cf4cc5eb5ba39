# The Manticore's Dentist

A cooperative expedition inside a monster's mouth, played over TCP with any line-by-line client.
Pain shows up in the wrong tooth, and fixing one tooth changes the whole bite.

    stet build
    tmp/main --listen 127.0.0.1:9000 --seed 7

Each player connects with something like `nc 127.0.0.1 9000`, and types a name. `help` lists the
commands. Leave out `--seed` for a different first manticore each time. There are no passwords, so
anyone who can reach the address can play.

## Playing
It's best with two or more. Those **inside** tap, numb, file and fill. Only those **outside** can see
what hurts, what would soothe the beast, and when a swallow is coming, so they `say` it and `warn`.
A lone player has to climb out to look.

With seed 7, after Ann types `next`, Bob sees "a stab at a1", which means a cavity somewhere else.

| Ann types | What they learn |
|-|-|
| `climb a` | Two seconds later, she's in the front row. |
| `numb red1` | Bob sees the stab stop, so the cavity is on that branch. |
| `wake red1` | It's back. |
| `numb red1a` | It stops again. `nerves` shows that this twig has a4, b7 and c1. |
| `wake red1a` | A numb tooth wouldn't feel a tap. |
| `tap a4` | It flinches. |
| `numb red1a` | Now the drill won't hurt. |
| `fill a4` | The cavity is gone, but a4 stands taller, and takes more of the bite. |

A throb is a tooth that bears more than a tenth of the bite. File it, and others may start to throb.
Cure everything before the manticore's patience runs out, and type `out` whenever you see `!!`.
Cured or not, it leaves a chart of your guesses and its real troubles.

## What's proved
- Numbing a nerve silences exactly the teeth on its branches.
- Every complaint, and every flinch, comes from a real cavity or pressure point in a tooth that
  isn't numb. Every such trouble causes a complaint.
- The jaws only shut, and a manticore only leaves, after a warning that lasts 12 ticks of the game's
  clock. Climbing out takes at most 6, nobody else can hinder it, and whoever is out in time isn't
  caught.
- Filing a tooth lowers its share of the bite, and raises every other tooth's.
- A tooth with a cavity can still take a filling, and a pressure point has something left to file.
- Every trouble is recorded on the chart. Each recorded trouble and guess is then marked found,
  missed or imagined, exactly as the record says.

## What's only tested
- That a tick lasts at least a second, and that the warning reaches each player's connection. A slow
  network eats into the six seconds to spare.
- Reading commands, all of the wording, who is told what, and slow or flooding players.
- Where the pressure threshold lies, how new mouths are made, waking a nerve, and patience.
- That the chart records just the team's guesses, and no trouble that wasn't real.
- That any mouth can be cured in the end, and that a team which only reads the text can win.
- That the server doesn't panic. Its few remaining assumptions are checked at run time.
