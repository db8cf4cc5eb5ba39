// Opening and closing a day, and calling a manticore to the chair.
part of surgery

// Refuses a command that needs a day, unless one is running.
fn running_day(latest: Day?) -> edit Day fails Refusal {
  edit today = latest else fail Refusal.no_day
  if not today.is_running() { fail Refusal.no_day }
  today
}

fn Surgery.open_day(edit self, name: Str) -> List<Event> {
  if @is_day_running() { fail Refusal.day_running }
  if @visit is not none { fail Refusal.practicing }
  @day = Day(@day, edit @rng)
  [:day_opened(name)]
}

fn Surgery.close_day(edit self, name: Str) -> List<Event> {
  edit today = running_day(edit @day)
  if today.is_closed() { fail Refusal.already_closed }
  today.close()
  [Event.closed_early(name)] + follow_day(today, edit @visit, edit @team)
}

// Does what follows from a change to a day that was running.
fn follow_day(today: Day, edit chair: Visit?, edit team: List<Dentist>) -> List<Event> {
  claim every event in result { event is :stopped_minding(_, _) | :day_ended }
  claim team.size == old team.size
  claim every position, was in old team {
    team[position].depth == was.depth and team[position].job == was.job
  }

  if today.is_closed() and edit chair is some(visit) { visit.is_leaving = true }
  var events = release_minders(today, edit team)
  if not today.is_running() { events.push(:day_ended) }
  events
}

fn Surgery.call_next(edit self) -> List<Event> {
  if not @is_day_running() { return @practice() }

  // With nobody left waiting, a day only runs on for the one in the chair.
  @call(@day?.first_waiting() else fail Refusal.chair_taken)
}

fn Surgery.call(edit self, number: Number) -> List<Event> {
  edit today = running_day(edit @day)
  if @visit is not none { fail Refusal.chair_taken }
  @visit = today.call(number, edit @rng)
  _ = release_minders(today, edit @team)  // Its arrival shows them the signs.
  [:arrived(today.booking(number).patient.name)]
}

fn Surgery.practice(edit self) -> List<Event> {
  proved require not @is_day_running()

  if @visit is not none { fail Refusal.chair_taken }
  patient = next_patient(edit @rng, practice_grade(@cures))
  @visit = Visit(patient, edit @rng)
  [:arrived(patient.name)]
}
