// Random games, followed by a plain model of the warnings and the chart.
import /src/chart
import /src/event { Action, Event }
import /src/mouth { Trouble }
import /src/samples { Teammate }
import /src/surgery { Surgery, in_chair }
import /src/tooth { row_of }
import /src/visit { Visit }

type Pause = Int where 0 <= it <= 15

// A player's turn at random, and the seconds that pass after it.
pub data Turn { player: Teammate, action: Action, pause: Pause }

// Follows a game from its events and its mouth, as a spectator would.
pub data Spectator {
  seconds_since_warning: Int? = none,
  troubles: Set<Trouble> = Set(),
  guesses: Set<Trouble> = Set(),
}

pub fn Spectator.watch(edit self, surgery: Surgery, events: [Event]) {
  if (surgery.visit else surgery.last_visit) is some(visit) {
    @troubles.extend(visit.mouth.troubles())
  }

  for event in events {
    match event {
      :arrived(_) => self = Spectator { troubles: Set.of(in_chair(surgery).mouth.troubles()) }
      :closing(_) => @seconds_since_warning = 0
      :shut => expect @seconds_since_warning.take() == 12
      :guessed(_, suspect) | :treated(_, suspect, _) => @guesses.add(suspect)
      :departed(_, _) => @check_chart(surgery.last_visit else panic("it left no chart"))
      else => {}
    }
  }
}

fn Spectator.check_chart(self, visit: Visit) {
  findings = visit.chart.findings()
  expect findings.size == @troubles.union(@guesses).size
  for verdict in chart.Verdict.all {
    listed = findings.filter(finding => finding.verdict == verdict).map(finding => finding.trouble)
    expect Set.of(listed) == match verdict {
      :found => @troubles.intersection(@guesses)
      :missed => @troubles.difference(@guesses)
      :imagined => @guesses.difference(@troubles)
    }
  }
}

pub fn Spectator.tick(edit self, edit surgery: Surgery) -> List<Event> {
  @seconds_since_warning = @seconds_since_warning.map(so_far => so_far + 1)
  events = surgery.tick()
  @watch(surgery, events)
  events
}

fn Spectator.wait(edit self, edit surgery: Surgery, seconds: Int) {
  for _ in 0..seconds { _ = @tick(edit surgery) }
}

fn Spectator.play(edit self, edit surgery: Surgery, turn: Turn) {
  events = surgery.act(turn.player.name, turn.action) catch _ { [] }
  @watch(surgery, events)
  @wait(edit surgery, turn.pause)
}

test "however a team plays, each warning is whole and each chart is true" (
  seed: u64,
  turns: List<Turn>,
) {
  var surgery = Surgery(seed), spectator = Spectator {}
  for player in Teammate.all { _ = surgery.join(player.name) }
  spectator.play(edit surgery, Turn { player: :ann, action: :call_next, pause: 0 })
  for turn in turns {
    // They climb to a tooth's row before they treat it, so that most treatments get under way.
    if turn.action is :treat(suspect) {
      spectator.play(edit surgery, Turn { ..turn, action: :climb(row_of(suspect.tooth)), pause: 6 })
    }

    spectator.play(edit surgery, turn)
  }

  // Left alone, any manticore runs out of patience.
  spectator.wait(edit surgery, 520)
  expect surgery.visit is none
}
