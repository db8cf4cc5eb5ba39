// What a command does, in terms that only proofs use. It takes the surgery from `before` to
// `after`, and comes from the player at `position` in the team.
part of surgery

// No command gets in another player's way. It can only free a minder, whose manticore has left the
// waiting room.
spec fn leaves_others_alone(before: Surgery, after: Surgery, name: Str) -> Bool {
  every position, was in before.team {
    was.name == name
      or after.team[position] == Dentist { ..was, minding: if_waiting(after.day, was.minding) }
  }
}

// `out` leads outside, and only a player's own `climb` turns them back, so a line that `out`
// overtook can't.
spec fn moves_as_asked(
  before: Surgery,
  after: Surgery,
  position: Size,
  action: Action,
  is_accepted: Bool,
) -> Bool {
  (was, now) = (before.team[position], after.team[position])
  match action {
    :climb(row) => obeys_climb(before, was, now, row, is_accepted)
    :climb_out => {
      turns_nobody_back(before, after)
        and gets_out(before, after, was, now)
        and finishes_if_it_can(before, was, now, is_accepted)
    }
    else => turns_nobody_back(before, after)
  }
}

// Anyone who is filling or filing can abandon the tooth with one `climb`. During a warning, anyone
// else's is refused. An accepted climb replaces both the treatment and the `out`.
spec fn obeys_climb(
  before: Surgery,
  was: Dentist,
  now: Dentist,
  row: Row,
  is_accepted: Bool,
) -> Bool {
  is_warning = before.jaws()?.phase == :closing
  if not is_accepted { return was.suspect() is none }
  now.job == :climbing(if is_warning { 0 } else { depth_of(row) })
    and (was.suspect() is not none or not is_warning)
}

spec fn turns_nobody_back(before: Surgery, after: Surgery) -> Bool {
  every position, was in before.team {
    now = after.team[position]
    (if before.is_escaping(was) { after.is_escaping(now) }) and every seconds: Int {
      if was.is_out_within(seconds) { now.is_out_within(seconds) }
    }
  }
}

// Nothing keeps a player from climbing out, and only their own treatment delays it. Whoever has
// time for the climb alone escapes, whatever they were doing.
spec fn gets_out(before: Surgery, after: Surgery, was: Dentist, now: Dentist) -> Bool {
  now.is_out_within(was.work_left() + max_depth)
    and if was.depth <= before.time_to_escape() { after.is_escaping(now) }
}

// If there's time for their treatment too, `out` leaves it running as it was, and repeating it is
// refused. Once the manticore has got up, no tooth will be finished, so the climb starts at once.
spec fn finishes_if_it_can(before: Surgery, was: Dentist, now: Dentist, is_accepted: Bool) -> Bool {
  (if was.is_finishing() { is_accepted != (before.visit?.is_leaving == false) })
    and if before.visit?.is_leaving == true {
      was.is_outside() or (is_accepted and now.job == :climbing(0))
    } else if before.visit is not none and was.job is :treating(treatment) {
      if treatment.seconds_left + was.depth <= before.time_to_escape() {
        now == Dentist { ..was, job: :treating(Treatment { ..treatment, afterward: :climb_out }) }
      }
    }
}

// `fill` and `file` start work on the tooth that was named, and nothing else starts any.
spec fn starts_work_as_asked(
  before: Surgery,
  after: Surgery,
  position: Size,
  action: Action,
  is_accepted: Bool,
) -> Bool {
  if is_accepted and action is :treat(suspect) {
    return after.team[position].job is :treating(begun)
      and begun.suspect == suspect
      and begun.afterward == :stay
  }

  every other, was in before.team {
    now = after.team[other]
    now.suspect() is none
      or now == was
      or (action == :climb_out
        and was.job is :treating(theirs)
        and now == Dentist { ..was, job: :treating(Treatment { ..theirs, afterward: :climb_out }) })
  }
}

// `numb` and `wake` do just what they say. No other command changes the mouth, nor does a refusal.
spec fn numbs_as_asked(before: Surgery, after: Surgery, action: Action, is_accepted: Bool) -> Bool {
  was = before.visit else return true
  after.visit is some(now) and match action {
    :attend(:numb(nerve)) if is_accepted => now.mouth.is_numbed_from(was.mouth, nerve)
    :attend(:wake(nerve)) if is_accepted => now.mouth.is_woken_from(was.mouth, nerve)
    else => now.mouth == was.mouth
  }
}

// Anyone inside with free hands can numb a live nerve, or wake a numb one.
spec fn allows_numbing(before: Surgery, position: Size, action: Action, is_accepted: Bool) -> Bool {
  was = before.visit else return true
  if was.is_leaving or not before.team[position].is_ready() { return true }
  match action {
    :attend(:numb(nerve)) => is_accepted == not was.mouth.numbed.has(nerve)
    :attend(:wake(nerve)) => is_accepted == was.mouth.numbed.has(nerve)
    else => true
  }
}

// Of all the commands, only `guess` writes on the chart, and it always does.
spec fn guesses_as_asked(before: Surgery, after: Surgery, action: Action) -> Bool {
  was = before.visit else return true
  after.visit is some(now) and every suspect: Trouble {
    now.chart.guesses.has(suspect)
      == (was.chart.guesses.has(suspect) or action == :attend(:guess(suspect)))
  }
}

// The team is told once of a treatment that a command ends, and that it was abandoned. A
// colleague's warning calls out the real countdown, and a tap reports what the tooth really feels.
spec fn reports_truly(
  events: [Event],
  before: Surgery,
  after: Surgery,
  name: Str,
  action: Action,
) -> Bool {
  tells_each_ending_once(events, before.team, after.team)
    and every event in events { is_true_of_player(event, name) }
    and match action {
      :attend(:warn) => after.countdown() is some(seconds) and events == [:warned(name, seconds)]
      :attend(:tap(tooth)) => {
        before.visit is some(was) and events == [:tapped(name, tooth, was.mouth.tap(tooth))]
      }
      else => true
    }
}
