// Where each command goes.
part of surgery

// Does what a player asked, or fails with a Refusal. specs/act.stet spells out the claims.
pub fn Surgery.act(edit self, name: Str, action: Action) -> List<Event> {
  // A refusal changes nothing, and no command hurries the jaws.
  claim if fails { identical(self, old self) }
  claim if old @visit is not none { @jaws() == (old self).jaws() }

  claim @team.size == old @team.size
  claim leaves_others_alone(old self, self, name)
  claim moves_as_asked(old self, self, (old self).position_of(name), action, succeeds)
  claim starts_work_as_asked(old self, self, (old self).position_of(name), action, succeeds)
  claim numbs_as_asked(old self, self, action, succeeds)
  claim allows_numbing(old self, (old self).position_of(name), action, succeeds)
  claim guesses_as_asked(old self, self, action)
  claim if succeeds { reports_truly(result, old self, self, name, action) }

  position = @position_of(name)
  match action {
    :open_day => @open_day(name)
    :close_day => @close_day(name)
    :call_next => @call_next()
    :call(number) => @call(number)
    :mind(number) => @mind(position, number)
    :climb_out if @team[position].minding is not none => stop_minding(edit @team[position])
    :climb_out => climb_out(edit @team[position], @visit)
    :climb(row) => {
      visit = @visit else fail @empty_chair()
      to = destination(@team[position], row, visit.jaws)
      climb(edit @team[position], to) + stop_minding(edit @team[position])
    }
    :treat(suspect) => {
      edit visit = @visit else fail @empty_chair()
      if @team.any(dentist => dentist.is_treating(suspect.tooth)) { fail Refusal.tooth_taken }
      visit.begin_treatment(edit @team[position], suspect)
    }
    :attend(care) => {
      edit visit = @visit else fail @empty_chair()
      visit.attend(@team[position], care)
    }
  }
}
