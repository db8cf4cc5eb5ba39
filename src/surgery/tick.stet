// A second's work, in the chair and then in the waiting room.
part of surgery

// Lets a second pass. The team moves first, so the warning's last second counts. specs/tick.stet
// spells out the claims.
pub fn Surgery.tick(edit self) -> List<Event> {
  claim has_spent_a_second(old self, self, result)

  // A warning is announced as it begins.
  claim if @jaws()?.phase == :closing and (old self).jaws()?.phase != :closing {
    result.has(:closing(true)) or result.has(:closing(false))
  }

  claim if old @visit is some(was) { @latest_visit() is some(now) and keeps_its_nerves(now, was) }

  // The chair goes first, so closing time doesn't drop a treatment in its last second.
  was_running = @is_day_running()
  var events = @tick_chair()
  if was_running and edit @day is some(today) {
    events += today.tick(@team)
    events += follow_day(today, edit @visit, edit @team)
  }

  events
}

fn Surgery.tick_chair(edit self) -> List<Event> {
  // `tick` relies on these for `has_spent_a_second`, which is too slow to prove in one piece.
  claim @team.size == old @team.size
  claim gets_up_if_fed_up(old self, self)
  claim lets_them_escape(old self, self)
  claim catches_only_the_late(old self, result)
  claim counts_treatments_down(old self, self)
  claim applies_finished_work(old self, self)
  claim tells_endings_truly(old self, self, result)

  edit visit = @visit else return []
  var events = work(edit @team, edit visit)
  events += visit.tick(edit @rng)
  prove every tooth: Tooth {
    endings(events, tooth) + treatments(@team, tooth) == treatments(old @team, tooth)
  }

  if visit.jaws.phase != :shut { return events }
  if @team.any(dentist => not dentist.is_outside()) { visit.temper.annoy(:mouthful_of_dentist) }
  events += spit_out(edit @team)
  if visit.is_leaving {
    bill = if edit @day is some(today) and today.is_running() {
      today.discharge(visit)
    } else {
      none
    }

    events.push(:departed(visit.name, bill))
    if visit.is_cured() { @cures += 1 }
    @last_visit = @visit.take()
  }

  events
}

// Gives everyone a second at their jobs.
fn work(edit team: List<Dentist>, edit visit: Visit) -> List<Event> {
  proved require can_all_finish(team, visit.mouth)
  claim never panics
  claim can_all_finish(team, visit.mouth)
  claim shows_work(visit.mouth, old visit, old team)
  claim team.size == old team.size
  claim every position, was in old team { has_worked_a_second(team[position], was, old visit) }
  claim every position, was in old team { is_a_second_closer(team[position], was) }
  claim every tooth: Tooth {
    endings(result, tooth) + treatments(team, tooth) == treatments(old team, tooth)
  }

  claim every event in result { is_true_of_second(event, old team, old visit) }

  var events = List<Event>()
  for position, edit dentist in team {
    invariant every done in 0..position {
      has_worked_a_second(team[done], (old team)[done], old visit)
    }

    invariant shows_work(visit.mouth, old visit, (old team)[..position])
    invariant every suspect: Trouble {
      visit.chart.guesses.has(suspect)
        == ((old visit).chart.guesses.has(suspect)
          or ends_now(suspect, old visit, (old team)[..position]))
    }

    invariant every event in events { is_true_of_second(event, old team, old visit) }
    invariant every tooth: Tooth {
      endings(events, tooth) + treatments(team, tooth) == treatments(old team, tooth)
    }

    events += work_a_second(edit dentist, edit visit)
  }

  events
}

fn work_a_second(edit dentist: Dentist, edit visit: Visit) -> List<Event> {
  claim is_a_second_closer(dentist, old dentist)

  if visit.is_leaving and dentist.job is :treating(dropped) {
    abandoned = abandonment(dentist)
    return abandoned + move_on(edit dentist, dropped.afterward)
  }

  match dentist.tick() {
    none => []
    :climbing(to) => [:climbed(dentist.name, to)]
    :treating(done) => {
      treated = visit.finish_treatment(dentist.name, done.suspect)
      treated + move_on(edit dentist, done.afterward)
    }
  }
}

// Frees a dentist whose treatment is over, or starts the climb out that they asked for.
fn move_on(edit dentist: Dentist, afterward: Afterward) -> List<Event> {
  if afterward == :climb_out { return start_climb(edit dentist, 0) }
  dentist.job = none
  []
}

fn spit_out(edit team: List<Dentist>) -> List<Event> {
  claim every tooth: Tooth {
    endings(result, tooth) == treatments(old team, tooth) and treatments(team, tooth) == 0
  }

  abandoned = abandonments(team)
  caught =
    team.filter(dentist => not dentist.is_outside()).map(dentist => Event.caught(dentist.name))
  team = team.map(dentist => Dentist { ..dentist, depth: 0, job: none })
  abandoned + caught
}
