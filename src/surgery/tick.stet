// A second's work, in the chair and then in the waiting room.
part of surgery

// Lets a second pass. The team moves first, so the warning's last second counts.
pub fn Surgery.tick(edit self) -> List<Event> {
  // A warning is announced as it begins.
  claim if @jaws()?.phase == :closing and (old self).jaws()?.phase != :closing {
    result.has(:closing(true)) or result.has(:closing(false))
  }

  // A manticore with no patience left gets up to leave.
  claim if old @visit?.temper.patience == 0 { @latest_visit() is some(now) and now.is_leaving }

  // Whoever is on their way out gets a second closer, and isn't caught if that was enough.
  claim @team.size == old @team.size
  claim every seat, was in old @team {
    every seconds: Int {
      if was.is_out_within(seconds) { @team[seat].is_out_within(seconds - 1) }
    }
  }

  claim every event in result {
    if event is :caught(who) { (old self).is_too_late(who) }
  }

  // Whoever is escaping goes on escaping, whatever the manticore does.
  claim every seat, was in old @team {
    if (old self).is_escaping(was) { @is_escaping(@team[seat]) }
  }

  // Each treatment counts down, and is gone once it has ended, so it can't take effect again.
  claim if old @visit is some(visit) and @visit is some(now) and now.jaws.phase != :shut {
    every seat, was in old @team { has_worked_a_second(@team[seat], was, visit) }
  }

  // The teeth change by exactly the treatments that end now, and no job moves to another tooth.
  claim if old @visit is some(was) {
    @latest_visit() is some(now) and shows_work(now.mouth, was, old @team)
  }

  claim every seat, dentist in @team {
    dentist.treatment() is none or dentist.treatment() == (old @team)[seat].treatment()
  }

  // The team is told once of each treatment that ends, and truly.
  claim tells_each_ending_once(result, old @team, @team)
  claim if old @visit is some(was) {
    every event in result { is_true_of_second(event, old @team, was) }
  }

  // Just the treatments that end now are added to the guesses.
  claim if old @visit is some(was) {
    @latest_visit() is some(now) and every suspect: Trouble {
      now.chart.guesses.has(suspect)
        == (was.chart.guesses.has(suspect) or ends_now(suspect, was, old @team))
    }
  }

  // The nerves stay where they are, and only a swallow wakes them.
  claim if old @visit is some(was) {
    @latest_visit() is some(now)
      and now.mouth.roots == was.mouth.roots
      and if now.jaws.phase == :shut and was.jaws.phase != :shut {
        now.mouth.numbed.is_empty()
      } else {
        now.mouth.numbed == was.mouth.numbed
      }
  }

  // The chair goes first, so closing time doesn't drop a treatment in its last second.
  was_running = @is_day_running()
  var events = @tick_chair()
  if was_running and edit @day is some(today) {
    events += today.tick(@team)
    events += follow_day(today, edit @visit, edit @team)
  }

  events
}

fn Surgery.tick_chair(edit self) -> List<Event> {
  // These repeat the claims of `tick` that are slow to prove in one piece.
  claim if old @visit?.temper.patience == 0 { @latest_visit() is some(now) and now.is_leaving }
  claim every event in result {
    if event is :caught(who) { (old self).is_too_late(who) }
  }

  claim @team.size == old @team.size
  claim every seat, was in old @team {
    every seconds: Int {
      if was.is_out_within(seconds) { @team[seat].is_out_within(seconds - 1) }
    }
  }

  claim every seat, dentist in @team {
    dentist.treatment() is none or dentist.treatment() == (old @team)[seat].treatment()
  }

  claim every seat, was in old @team {
    if (old self).is_escaping(was) { @is_escaping(@team[seat]) }
  }

  claim if old @visit is some(visit) and @visit is some(now) and now.jaws.phase != :shut {
    every seat, was in old @team { has_worked_a_second(@team[seat], was, visit) }
  }

  claim tells_each_ending_once(result, old @team, @team)
  claim if old @visit is some(was) {
    every event in result { is_true_of_second(event, old @team, was) }
  }

  claim if old @visit is some(was) {
    @latest_visit() is some(now) and shows_work(now.mouth, was, old @team)
  }

  claim if old @visit is some(was) {
    @latest_visit() is some(now) and every suspect: Trouble {
      now.chart.guesses.has(suspect)
        == (was.chart.guesses.has(suspect) or ends_now(suspect, was, old @team))
    }
  }

  edit visit = @visit else return []
  var events = work(edit @team, edit visit)
  events += visit.tick(edit @rng)
  prove every tooth: Tooth {
    endings(events, tooth) + treatments(@team, tooth) == treatments(old @team, tooth)
  }

  if visit.jaws.phase != :shut { return events }
  if @team.any(dentist => not dentist.is_outside()) { visit.temper.annoy(:mouthful_of_dentist) }
  events += spit_out(edit @team)
  if visit.is_leaving {
    bill = if edit @day is some(today) and today.is_running() {
      today.discharge(visit)
    } else {
      none
    }

    events.push(:departed(visit.name, bill))
    if visit.is_cured() { @cures += 1 }
    @last_visit = @visit.take()
  }

  events
}

// Gives everyone a second at their jobs.
fn work(edit team: List<Dentist>, edit visit: Visit) -> List<Event> {
  proved require can_all_finish(team, visit.mouth)
  claim never panics
  claim can_all_finish(team, visit.mouth)
  claim shows_work(visit.mouth, old visit, old team)
  claim team.size == old team.size
  claim every seat, was in old team { has_worked_a_second(team[seat], was, old visit) }
  claim every tooth: Tooth {
    endings(result, tooth) + treatments(team, tooth) == treatments(old team, tooth)
  }

  claim every event in result { is_true_of_second(event, old team, old visit) }

  var events = List<Event>()
  for seat, edit dentist in team {
    invariant every done in 0..seat { has_worked_a_second(team[done], (old team)[done], old visit) }
    invariant shows_work(visit.mouth, old visit, (old team)[..seat])
    invariant every suspect: Trouble {
      visit.chart.guesses.has(suspect)
        == ((old visit).chart.guesses.has(suspect)
          or ends_now(suspect, old visit, (old team)[..seat]))
    }

    invariant every event in events { is_true_of_second(event, old team, old visit) }
    invariant every tooth: Tooth {
      endings(events, tooth) + treatments(team, tooth) == treatments(old team, tooth)
    }

    events += work_a_second(edit dentist, edit visit)
  }

  events
}

fn work_a_second(edit dentist: Dentist, edit visit: Visit) -> List<Event> {
  var events = List<Event>()
  was_finishing = dentist.is_finishing()
  if visit.is_leaving and dentist.job is :treating(_, _, _) {
    events += abandonment(dentist)
    _ = dentist.end_job()
  } else {
    match dentist.tick() {
      none => return []
      :climbing(to) => events.push(:climbed(dentist.name, to))
      :treating(suspect, _, _) => events += visit.finish_treatment(dentist.name, suspect)
    }
  }

  if was_finishing { events.push(:began(dentist.name, :climbing(0))) }
  events
}

fn spit_out(edit team: List<Dentist>) -> List<Event> {
  claim every tooth: Tooth {
    endings(result, tooth) == treatments(old team, tooth) and treatments(team, tooth) == 0
  }

  abandoned = abandonments(team)
  caught =
    team.filter(dentist => not dentist.is_outside()).map(dentist => Event.caught(dentist.name))
  team = team.map(dentist => Dentist { ..dentist, depth: 0, job: none })
  abandoned + caught
}
