// Terms for the claims that the team is told truly, and exactly once, how each treatment ended.
part of surgery

spec fn ended_tooth(event: Event) -> Tooth? {
  match event {
    :treated(_, suspect, _) => suspect.tooth
    :abandoned(_, tooth, _) => tooth
    else => none
  }
}

// How many times these events say that work on the tooth has ended.
spec fn endings(events: [Event], tooth: Tooth) -> Int {
  events.count(event => ended_tooth(event) == tooth)
}

spec fn treatments(team: [Dentist], tooth: Tooth) -> Int {
  team.count(dentist => dentist.is_treating(tooth))
}

// Whether there's one ending for each treatment that the team had and no longer has, and no other.
spec fn tells_each_ending_once(events: [Event], before: [Dentist], after: [Dentist]) -> Bool {
  every tooth: Tooth {
    endings(events, tooth) == max(treatments(before, tooth) - treatments(after, tooth), 0)
  }
}

// Whether this is true of what a player did, if it's an ending. Only time finishes a treatment.
spec fn is_true_of_player(event: Event, name: Str) -> Bool {
  match event {
    :treated(_, _, _) => false
    :abandoned(who, _, _) => who == name
    else => true
  }
}

// Whether this is true of the second that began with this team and visit, if it's an ending.
spec fn is_true_of_second(event: Event, team: [Dentist], visit: Visit) -> Bool {
  match event {
    :treated(who, suspect, is_taller) => {
      can_rise = visit.mouth.bite.heights[suspect.tooth].higher is not none
      not visit.is_leaving
        and is_taller == (suspect.ailment == :cavity and can_rise)
        and any dentist in team { dentist.name == who and dentist.is_about_to_end(suspect) }
    }
    :abandoned(who, tooth, :interrupted) => any dentist in team {
      dentist.name == who
        and dentist.is_treating(tooth)
        and (visit.is_leaving or dentist.work_left() > 1)
    }
    :abandoned(_, _, :no_time_to_finish) => false
    else => true
  }
}
