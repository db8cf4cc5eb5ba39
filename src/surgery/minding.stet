// Keeping a waiting manticore company.
part of surgery

fn Surgery.mind(edit self, position: Size, number: Number) -> List<Event> {
  today = running_day(@day)
  edit dentist = @team[position]
  if not dentist.is_outside() { fail Refusal.not_outside }
  if dentist.job is not none { fail Refusal.busy }
  if not today.booking(number).is_waiting() { fail Refusal.not_waiting }
  dentist.minding = number
  [:began_minding(dentist.name, number)]
}

fn stop_minding(edit dentist: Dentist) -> List<Event> {
  number = dentist.minding.take() else return []
  [:stopped_minding(dentist.name, number)]
}

// Frees those whose manticore has left the waiting room.
fn release_minders(today: Day, edit team: List<Dentist>) -> List<Event> {
  claim every event in result { event is :stopped_minding(_, _) }
  claim team.size == old team.size
  claim every position, was in old team {
    team[position] == Dentist { ..was, minding: if_waiting(today, was.minding) }
  }

  var events = List<Event>()
  for edit dentist in team {
    number = dentist.minding else continue
    if not today.booking(number).is_waiting() { events += stop_minding(edit dentist) }
  }

  events
}
