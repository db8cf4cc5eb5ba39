// Terms for the claims that always hold of a Surgery. Only proofs use them.
part of surgery

spec fn Surgery.jaws(self) -> Jaws? { @visit?.jaws }

// A manticore arrives with its jaws relaxed, and can only leave once they could have shut.
spec fn is_fair(before: Jaws?, after: Jaws?) -> Bool {
  was = before else return after is none or after?.phase == :relaxed
  now = after else return was.may_shut()
  now == was or now.follows_fairly(was)
}

// The seconds until the jaws shut, if a colleague or the beast has warned of it.
spec fn Surgery.countdown(self) -> Int? {
  visit = try @visit
  is_announced = visit.is_swallow_announced or visit.jaws.phase == :closing
  if is_announced { visit.jaws.seconds_until_shut() } else { none }
}

// The manticore in the chair, or else the one that left last.
spec fn Surgery.latest_visit(self) -> Visit? { @visit else @last_visit }

spec fn can_all_finish(team: [Dentist], mouth: Mouth) -> Bool {
  every position, dentist in team {
    if dentist.suspect() is some(suspect) {
      mouth.can_treat(suspect) and every other in 0..team.size {
        other == position or not team[other].is_treating(suspect.tooth)
      }
    }
  }
}

// The time that's left for getting out. With no swallow on its way, there's time for a whole
// filling and the longest climb.
spec fn Surgery.time_to_escape(self) -> Int { @jaws()?.seconds_until_shut() else (8 + max_depth) }

// Whether they'll be out in time with no further command. A manticore that has got up may shut its
// jaws sooner, but it ends their treatment on the next tick.
spec fn Surgery.is_escaping(self, dentist: Dentist) -> Bool {
  dentist.is_out_within(@time_to_escape())
    or (dentist.is_finishing() and @visit?.is_leaving == true and dentist.depth < @time_to_escape())
}

// This number if its manticore is in the waiting room, and otherwise none.
spec fn if_waiting(today: Day?, number: Number?) -> Number? {
  if (try today).booking(try number).is_waiting() { number } else { none }
}

// Whether a manticore may get to this place, as the surgery goes from `before` to this.
spec fn Surgery.may_move(self, before: Surgery, booking: Booking, to: Place) -> Bool {
  match (booking.place, to) {
    (:waiting(patience), :in_chair) => {
      before.visit is none
        and @visit is some(visit)
        and visit.name == booking.patient.name
        and visit.mouth == booking.patient.mouth
        and visit.temper.patience == patience
    }
    (:waiting(_), _) => to is not :seen(_)
    (:in_chair, :seen(visit)) => @visit is none and @last_visit == visit
    else => to == booking.place
  }
}
