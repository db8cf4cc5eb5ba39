// What a second does, in terms that only proofs use.
part of surgery

// Whether the warning has run out, and this player is more than a second from safety.
spec fn Surgery.is_too_late(self, name: Str) -> Bool {
  @jaws() is some(jaws) and jaws.may_shut() and any dentist in @team {
    dentist.name == name and not dentist.is_out_within(1) and not @is_escaping(dentist)
  }
}

// Whether a treatment has gone on for a second, or else given way to what its dentist asked for.
spec fn has_worked_a_second(now: Dentist, was: Dentist, visit: Visit) -> Bool {
  :treating(suspect, left, afterward) = was.job else return now.treatment() is none
  now.depth == was.depth
    and if left > 1 and not visit.is_leaving {
      now.job == :treating(suspect, left - 1, afterward)
    } else if afterward == :climb_out {
      now.job == :climbing(0)
    } else {
      now.job is none
    }
}

spec fn ends_now(suspect: Trouble, visit: Visit, team: [Dentist]) -> Bool {
  not visit.is_leaving and any dentist in team { dentist.is_about_to_end(suspect) }
}

// Whether each tooth has had the treatment that this team was finishing on it, and no other.
spec fn shows_work(mouth: Mouth, was: Visit, team: [Dentist]) -> Bool {
  every tooth: Tooth {
    is_filled = ends_now(Trouble { tooth, ailment: :cavity }, was, team)
    is_filed = ends_now(Trouble { tooth, ailment: :pressure }, was, team)
    mouth.is_treated_from(
      was.mouth,
      tooth,
      if is_filled { :cavity } else if is_filed { :pressure } else { none },
    )
  }
}
