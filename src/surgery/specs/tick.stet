// What a second does, in terms that only proofs use.
part of surgery

// Whether a second in the chair may take the surgery from `before` to `after`, with these events.
spec fn has_spent_a_second(before: Surgery, after: Surgery, events: [Event]) -> Bool {
  after.team.size == before.team.size
    and gets_up_if_fed_up(before, after)
    and lets_them_escape(before, after)
    and catches_only_the_late(before, events)
    and counts_treatments_down(before, after)
    and applies_finished_work(before, after)
    and tells_endings_truly(before, after, events)
}

// A manticore with no patience left gets up to leave.
spec fn gets_up_if_fed_up(before: Surgery, after: Surgery) -> Bool {
  if before.visit?.temper.patience == 0 { after.latest_visit() is some(now) and now.is_leaving }
}

// Whoever is on their way out gets a second closer. Whoever is escaping goes on escaping, whatever
// the manticore does.
spec fn lets_them_escape(before: Surgery, after: Surgery) -> Bool {
  every position, was in before.team {
    is_a_second_closer(after.team[position], was)
      and if before.is_escaping(was) { after.is_escaping(after.team[position]) }
  }
}

spec fn is_a_second_closer(now: Dentist, was: Dentist) -> Bool {
  every seconds: Int {
    if was.is_out_within(seconds) { now.is_out_within(seconds - 1) }
  }
}

spec fn catches_only_the_late(before: Surgery, events: [Event]) -> Bool {
  every event in events {
    if event is :caught(who) { before.is_too_late(who) }
  }
}

// Whether the warning has run out, and this player is more than a second from safety.
spec fn Surgery.is_too_late(self, name: Str) -> Bool {
  @jaws() is some(jaws) and jaws.may_shut() and any dentist in @team {
    dentist.name == name and not dentist.is_out_within(1) and not @is_escaping(dentist)
  }
}

// No job moves to another tooth. Each treatment counts down, and is gone once it has ended, so it
// can't take effect again.
spec fn counts_treatments_down(before: Surgery, after: Surgery) -> Bool {
  every position, dentist in after.team {
    dentist.suspect() is none or dentist.suspect() == before.team[position].suspect()
  }
    and if before.visit is some(visit) and after.visit is some(now) and now.jaws.phase != :shut {
      every position, was in before.team { has_worked_a_second(after.team[position], was, visit) }
    }
}

// Whether a treatment has gone on for a second, or else given way to what its dentist asked for.
spec fn has_worked_a_second(now: Dentist, was: Dentist, visit: Visit) -> Bool {
  :treating(treatment) = was.job else return now.suspect() is none
  now.depth == was.depth
    and if treatment.seconds_left > 1 and not visit.is_leaving {
      now.job == :treating(Treatment { ..treatment, seconds_left: treatment.seconds_left - 1 })
    } else if treatment.afterward == :climb_out {
      now.job == :climbing(0)
    } else {
      now.job is none
    }
}

// The teeth change by exactly the treatments that end now, and just those are added to the guesses.
spec fn applies_finished_work(before: Surgery, after: Surgery) -> Bool {
  was = before.visit else return true
  now = after.latest_visit() else return false
  shows_work(now.mouth, was, before.team) and every suspect: Trouble {
    now.chart.guesses.has(suspect)
      == (was.chart.guesses.has(suspect) or ends_now(suspect, was, before.team))
  }
}

spec fn ends_now(suspect: Trouble, visit: Visit, team: [Dentist]) -> Bool {
  not visit.is_leaving and any dentist in team { dentist.is_about_to_end(suspect) }
}

// Whether each tooth has had the treatment that this team was finishing on it, and no other.
spec fn shows_work(mouth: Mouth, was: Visit, team: [Dentist]) -> Bool {
  every tooth: Tooth {
    is_filled = ends_now(Trouble { tooth, ailment: :cavity }, was, team)
    is_filed = ends_now(Trouble { tooth, ailment: :pressure }, was, team)
    mouth.is_treated_from(
      was.mouth,
      tooth,
      if is_filled { :cavity } else if is_filed { :pressure } else { none },
    )
  }
}

// The team is told once of each treatment that ends, and truly.
spec fn tells_endings_truly(before: Surgery, after: Surgery, events: [Event]) -> Bool {
  tells_each_ending_once(events, before.team, after.team)
    and if before.visit is some(was) {
      every event in events { is_true_of_second(event, before.team, was) }
    }
}

// The nerves stay where they are, and only a swallow wakes them.
spec fn keeps_its_nerves(now: Visit, was: Visit) -> Bool {
  now.mouth.roots == was.mouth.roots
    and if now.jaws.phase == :shut and was.jaws.phase != :shut {
      now.mouth.numbed.is_empty()
    } else {
      now.mouth.numbed == was.mouth.numbed
    }
}
