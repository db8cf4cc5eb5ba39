// Where each command goes.
part of surgery

pub fn Surgery.act(edit self, name: Str, action: Action) -> List<Event> {
  // No command hurries the jaws, or gets in another player's way. It can only free a minder, whose
  // manticore has left the waiting room.
  claim if old @visit is not none { @jaws() == (old self).jaws() }
  claim @team.size == old @team.size
  claim every seat, was in old @team {
    was.name == name or @team[seat] == Dentist { ..was, minding: if_waiting(@day, was.minding) }
  }

  // A refusal changes nothing.
  claim if fails { identical(self, old self) }

  // Nothing keeps a player from climbing out, and only their own treatment delays it.
  claim if action == :climb_out {
    @team[(old self).seat_of(name)].is_out_within((old self).dentist(name).work_left() + max_depth)
  }

  // Whoever has time for the climb alone escapes by typing `out`, whatever they were doing.
  claim if action == :climb_out and (old self).dentist(name).depth <= (old self).time_to_escape() {
    @is_escaping(@team[(old self).seat_of(name)])
  }

  // If there's time for their treatment too, `out` leaves it running as it was.
  claim if action == :climb_out and old @visit?.is_leaving == false {
    was = (old self).dentist(name)
    if was.job is :treating(suspect, left, _) and left + was.depth <= (old self).time_to_escape() {
      @team[(old self).seat_of(name)]
        == Dentist { ..was, job: :treating(suspect, left, :climb_out) }
    }
  }

  // Once the manticore has got up, no tooth will be finished, so `out` starts the climb at once.
  claim if action == :climb_out and old @visit?.is_leaving == true {
    (old self).dentist(name).is_outside()
      or (succeeds and @team[(old self).seat_of(name)].job == :climbing(0))
  }

  // Until then, repeating it is refused.
  claim if action == :climb_out and (old self).dentist(name).is_finishing() {
    fails == (old @visit?.is_leaving == false)
  }

  // An accepted climb replaces both the treatment and the `out`.
  claim if succeeds and action is :climb(row) {
    to = if (old self).jaws()?.phase == :closing { 0 } else { depth_of(row) }
    @team[(old self).seat_of(name)].job == :climbing(to)
  }

  // Anyone who is filling or filing can abandon the tooth with one `climb`. During a warning,
  // anyone else's is refused.
  claim if action is :climb(_) and (old self).dentist(name).treatment() is not none {
    succeeds and @team[(old self).seat_of(name)].treatment() is none
  } else if action is :climb(_) and (old self).jaws()?.phase == :closing {
    fails
  }

  // Only their own `climb` turns them back, so a line that `out` overtook can't.
  claim if action is not :climb(_) {
    every seat, was in old @team {
      every seconds: Int {
        if was.is_out_within(seconds) { @team[seat].is_out_within(seconds) }
      }
    }
  }

  claim if action is not :climb(_) {
    every seat, was in old @team {
      if (old self).is_escaping(was) { @is_escaping(@team[seat]) }
    }
  }

  // `numb` and `wake` do just what they say. No other command changes the mouth, nor does a
  // refusal.
  claim if old @visit is some(was) {
    @visit is some(now) and match action {
      :attend(:numb(nerve)) if succeeds => now.mouth.is_numbed_from(was.mouth, nerve)
      :attend(:wake(nerve)) if succeeds => now.mouth.is_woken_from(was.mouth, nerve)
      else => now.mouth == was.mouth
    }
  }

  // Anyone inside with free hands can numb a live nerve, or wake a numb one.
  claim if old @visit is some(was) and not was.is_leaving and (old self).dentist(name).is_ready() {
    match action {
      :attend(:numb(nerve)) => succeeds == not was.mouth.numbed.has(nerve)
      :attend(:wake(nerve)) => succeeds == was.mouth.numbed.has(nerve)
      else => true
    }
  }

  // `fill` and `file` start work on the tooth that was named, and nothing else starts any.
  claim if succeeds and action is :treat(suspect) {
    @team[(old self).seat_of(name)].job is :treating(begun, _, :stay) and begun == suspect
  } else {
    every seat, was in old @team {
      @team[seat].treatment() is none
        or @team[seat] == was
        or (action == :climb_out
          and was.job is :treating(theirs, left, _)
          and @team[seat] == Dentist { ..was, job: :treating(theirs, left, :climb_out) })
    }
  }

  // The team is told once of a treatment that a command ends, and that it was abandoned.
  claim if succeeds { tells_each_ending_once(result, old @team, @team) }
  claim if succeeds {
    every event in result { is_true_of_player(event, name) }
  }

  // Of all the commands, only `guess` writes on the chart, and it always does.
  claim if old @visit is some(was) {
    @visit is some(now) and every suspect: Trouble {
      now.chart.guesses.has(suspect)
        == (was.chart.guesses.has(suspect) or action == :attend(:guess(suspect)))
    }
  }

  // A colleague's warning calls out the real countdown.
  claim if succeeds and action == :attend(:warn) {
    @countdown() is some(seconds) and result == [:warned(name, seconds)]
  }

  // A tap reports what the named tooth really feels.
  claim if succeeds and action is :attend(:tap(tooth)) {
    old @visit is some(was) and result == [:tapped(name, tooth, was.mouth.tap(tooth))]
  }

  seat = @seat_of(name)
  match action {
    :open_day => @open_day(name)
    :close_day => @close_day(name)
    :call_next => if @day?.first_waiting() is some(number) { @call(number) } else { @practice() }
    :call(number) => @call(number)
    :mind(number) => @mind(seat, number)
    :climb_out if @team[seat].minding is not none => stop_minding(edit @team[seat])
    :climb_out => climb_out(edit @team[seat], @visit)
    :climb(row) => {
      visit = @visit else fail @empty_chair()
      to = destination(@team[seat], row, visit.jaws)
      climb(edit @team[seat], to) + stop_minding(edit @team[seat])
    }
    :treat(suspect) => {
      edit visit = @visit else fail @empty_chair()
      if @team.any(dentist => dentist.is_treating(suspect.tooth)) { fail Refusal.tooth_taken }
      visit.begin_treatment(edit @team[seat], suspect)
    }
    :attend(care) => {
      edit visit = @visit else fail @empty_chair()
      visit.attend(@team[seat], care)
    }
  }
}
