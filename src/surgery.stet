// The whole game: a team, and the manticores that it sees. Time passes only by `tick`, and each
// change returns the events that it caused.
import random { Rng }
import ./day { Booking, Day, Number, Place }
import ./dentist { Dentist, Depth, depth_of, max_depth }
import ./event { Action, Cause, Event, Refusal }
import ./jaws { Jaws }
import ./mouth { Mouth, Trouble }
import ./patient { next_patient, practice_grade }
import ./tooth { Row, Tooth }
import ./treatment { Afterward, Treatment }
import ./visit { Visit }

part surgery/act, surgery/working_day, surgery/minding, surgery/climbing, surgery/tick
part surgery/specs/state, surgery/specs/act, surgery/specs/tick, surgery/specs/ending

pub type Surgery {
  pub readonly team: List<Dentist> = [],
  pub readonly visit: Visit? = none,
  pub readonly last_visit: Visit? = none,
  pub readonly cures: Int = 0,
  pub readonly day: Day? = none,  // The day that's running, or else the last one.
  rng: Rng,
}
  // Whatever happens, the jaws only shut at the end of a whole warning.
  claim every method { is_fair((old self).jaws(), @jaws()) }

  // Once the team has been given a countdown, nothing takes more than a second off it.
  claim every method {
    if (old self).countdown() is some(seconds) and seconds > 1 {
      @countdown() == seconds or @countdown() == seconds - 1
    }
  }

  // Nobody is left inside shut jaws, or in a manticore that has gone.
  claim if @visit is none or @visit?.jaws.phase == :shut {
    every dentist in @team { dentist.depth == 0 and dentist.job is none }
  }

  // Patience that has run out doesn't come back.
  claim every method {
    if old @visit?.temper.patience == 0 { @latest_visit()?.temper.patience == 0 }
  }

  // Whatever is wrong in the mouth is on its chart.
  claim if @visit is some(visit) {
    every trouble: Trouble {
      if visit.mouth.has(trouble.tooth, trouble.ailment) { visit.chart.troubles.has(trouble) }
    }
  }

  // A chart gains only troubles that are there to be felt when a call ends, and loses none.
  claim every method {
    if old @visit is some(was) {
      @latest_visit() is some(now) and now.chart.follows_truly(was.chart, now.mouth)
    } else if @visit is some(now) {
      now.chart.is_new_for(now.mouth)
    }
  }

  // The chart that a manticore left stays as it is until the next one leaves.
  claim every method {
    @last_visit == old @last_visit or (old @visit is not none and @visit is none)
  }

  // Each treatment that's under way has its tooth to itself, and can be finished.
  claim if @visit is some(visit) { can_all_finish(@team, visit.mouth) }

  // Finishing a treatment never costs anyone an escape that they could make by climbing at once.
  claim every dentist in @team {
    if dentist.is_finishing() and dentist.depth <= @time_to_escape() { @is_escaping(dentist) }
  }

  // A minder is outside and not climbing, and their manticore is waiting.
  claim every dentist in @team {
    dentist.minding == if_waiting(@day, dentist.minding)
      and (dentist.minding is none or (dentist.depth == 0 and dentist.job is none))
  }

  // While a day runs, the chair is taken just when one of its manticores is down as being there.
  claim if @day is some(today) and today.is_running() {
    (@visit is not none) == any booking in today.bookings { booking.place is :in_chair }
  }

  // No two are down as being in the chair.
  claim if @day is some(today) {
    every one in today.bookings {
      every other in today.bookings {
        if one.place is :in_chair and other.place is :in_chair { one.number == other.number }
      }
    }
  }

  // A mouth changes only in the chair, and each visit goes into the ledger once, as it ended.
  claim every method {
    if old @day is some(was) {
      @day is some(now) and every at in 0..4 {
        if now.number == was.number {
          now.bookings[at] == Booking { ..was.bookings[at], place: now.bookings[at].place }
            and @may_move(old self, was.bookings[at], now.bookings[at].place)
        } else {
          not was.is_running() and now.bookings[at].is_day_after(was.bookings[at])
        }
      }
    }
  }

pub fn Surgery.new(seed: u64) -> Surgery { Surgery { rng: random.new(seed) } }

pub fn Surgery.join(edit self, name: Str) -> List<Event> {
  claim @team == old @team + [Dentist { name }] and @visit == old @visit

  @team.push(Dentist { name })
  [:joined(name)]
}

pub fn Surgery.leave(edit self, name: Str) -> List<Event> {
  claim @visit == old @visit
  claim every was in old @team { was.name == name or @team.has(was) }
  claim every dentist in @team { dentist.name != name }
  claim tells_each_ending_once(result, old @team, @team)
  claim every event in result { is_true_of_player(event, name) }

  abandoned = abandonments(@team.filter(dentist => dentist.name == name))
  @team.retain(dentist => dentist.name != name)
  abandoned + [:left(name)]
}

fn Surgery.position_of(self, name: Str) -> Size {
  @team.find_where(dentist => dentist.name == name) else panic("only those who have joined can act")
}

pub fn Surgery.dentist(self, name: Str) -> read Dentist { @team[@position_of(name)] }

pub fn Surgery.is_day_running(self) -> Bool { @day is some(today) and today.is_running() }

// What to tell someone who finds the chair empty.
pub fn Surgery.empty_chair(self) -> Refusal {
  if @is_day_running() { :none_called } else { :no_patient }
}
