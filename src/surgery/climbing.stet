// Climbing in and out, and the treatments that are abandoned for it.
part of surgery

// Where a `climb` to this row leads. During a warning, it's only for abandoning a tooth.
fn destination(dentist: Dentist, row: Row, jaws: Jaws) -> Depth {
  match jaws.phase {
    :relaxed | :gulping => depth_of(row)
    :closing if dentist.job is :treating(_) => 0
    :closing => fail Refusal.jaws_closing
    :shut => fail Refusal.jaws_shut
  }
}

// Abandons any treatment, and sets off.
fn climb(edit dentist: Dentist, to: Depth, cause: Cause = :interrupted) -> List<Event> {
  if dentist.depth == to and dentist.job is none { fail Refusal.already_there }
  abandoned = abandonment(dentist, cause)
  abandoned + start_climb(edit dentist, to)
}

// Someone who is treating a tooth finishes it first, if the manticore will let them.
fn climb_out(edit dentist: Dentist, chair: Visit?) -> List<Event> {
  :treating(treatment) = dentist.job else return climb(edit dentist, 0)
  visit = chair else panic("a treatment needs a manticore in the chair")
  if visit.is_leaving { return climb(edit dentist, 0) }
  if dentist.is_finishing() { fail Refusal.on_the_way }
  if not visit.jaws.leave_time_to_finish(treatment.seconds_left, dentist.depth) {
    return climb(edit dentist, 0, :no_time_to_finish)
  }

  dentist.job = :treating(Treatment { ..treatment, afterward: :climb_out })
  [:will_finish(dentist.name, treatment.suspect.tooth)]
}

fn start_climb(edit dentist: Dentist, to: Depth) -> List<Event> {
  dentist.job = :climbing(to)
  [:began(dentist.name, :climbing(to))]
}

// What to tell the team if this player's job is cut short.
fn abandonment(dentist: Dentist, cause: Cause = :interrupted) -> List<Event> {
  :treating(treatment) = dentist.job else return []
  [:abandoned(dentist.name, treatment.suspect.tooth, cause)]
}

fn abandonments(team: [Dentist]) -> List<Event> {
  claim every tooth: Tooth { endings(result, tooth) == treatments(team, tooth) }
  claim every event in result {
    event is :abandoned(who, tooth, :interrupted)
      and any dentist in team { dentist.name == who and dentist.is_treating(tooth) }
  }

  team.flat_map(dentist => abandonment(dentist))
}
