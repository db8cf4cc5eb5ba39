import ./dentist { Dentist, row_at }
import ./event { Action }
import ./mouth { Ailment, Mouth, Trouble }
import ./samples { Teammate }
import ./tooth { Row, teeth_per_row, tooth_name }

fn join(name: Str) {
  shared_state.change(Shared, (state, tx) => state.join(edit tx, name))
}

fn handle(name: Str, order: Command) {
  shared_state.change(Shared, (state, tx) => state.handle(edit tx, name, order))
}

fn take_output(name: Str) -> Output {
  shared_state.change(Shared, (state, _) => state.take_output(name))
}

test "a player whose outbox overflows is told so and dropped, and the rest are still warned"
    with Shared = new(1) {
  for name in ["ann", "bob"] { join(name) }
  for _ in 0..3000 {
    handle("bob", :say("a".repeat(396)))
    _ = take_output("bob")
  }

  handle("bob", :act(:call_next))
  handle("bob", :act(:attend(:dismiss)))
  shared_state.change(Shared, (state, tx) => state.tick(edit tx))
  expect take_output("bob").text.ends_with("Everyone `out`!\n")
  anns = take_output("ann")
  expect anns.is_last and anns.text.ends_with("a\nYou fell too far behind.\n")
}

test "an outbox holds the ledgers from a whole team's burst of `open` and `close`" {
  var hub = Hub { surgery: Surgery(1) }, tx = Tx.for_test()
  name = "a".repeat(command.max_name_size)
  hub.join(edit tx, name)
  for _ in 0..100 * 20 / 2 {
    hub.handle(edit tx, name, :act(:open_day))
    hub.handle(edit tx, name, :act(:close_day))
  }

  output = hub.take_output(name)
  expect not output.is_last and output.text.count("The day is over.") == 1000
}

type Column = Int where 0 <= it < teeth_per_row

type Move = treat(Column, Ailment) | climb(Row) | out | dismiss | close | reconnect | await_warning

// The seconds that pass after a move. The most is just enough to finish a filling.
type Gap = Int where 0 <= it <= 8

data Step { player: Teammate, move: Move, gap: Gap }

fn latest_mouth(surgery: Surgery) -> Mouth {
  (surgery.visit else surgery.last_visit)?.mouth else panic("no manticore has come")
}

// How this dentist's treatment has ended, if it has, going by what became of the tooth.
fn true_ending(was: Dentist, before: Surgery, after: Surgery) -> Text? {
  :treating(treatment) = was.job else return none
  tooth = treatment.suspect.tooth
  if after.team.any(now => now.name == was.name and now.is_treating(tooth)) { return none }
  (earlier, later) = (latest_mouth(before), latest_mouth(after))
  is_filled = later.enamel[tooth] != earlier.enamel[tooth]
  rise = Int(later.bite.heights[tooth]) - Int(earlier.bite.heights[tooth])
  match (is_filled, rise) {
    (true, 1) => "{was.name} has filled {tooth_name(tooth)}, which now stands a notch taller."
    (true, 0) => "{was.name} has filled {tooth_name(tooth)}."
    (false, -1) => "{was.name} has filed {tooth_name(tooth)} down a notch."
    (false, 0) => "{was.name} abandons {tooth_name(tooth)}."
    else => panic("no treatment does that to a tooth")
  }
}

// Makes one change, and checks that everyone is told of just the treatments that it ended.
fn check_endings(edit hub: Hub, change: fn(edit Hub, edit Tx)) {
  before = copy hub.surgery
  var tx = Tx.for_test()
  change(edit hub, edit tx)
  endings = before.team.filter_map(was => true_ending(was, before, hub.surgery))
  for listener in copy hub.surgery.team {
    heard = hub.take_output(listener.name).text
    for ending in endings { expect heard.contains(ending) }
    expect ["has filled", "has filed", "abandons"].sum(verb => heard.count(verb)) == endings.size
  }
}

fn act(edit hub: Hub, name: Str, action: Action) {
  check_endings(edit hub, (state, tx) => state.handle(edit tx, name, :act(action)))
}

fn tick(edit hub: Hub) { check_endings(edit hub, (state, tx) => state.tick(edit tx)) }

fn play(edit hub: Hub, name: Str, move: Move) {
  match move {
    :treat(column, ailment) => {
      if hub.surgery.dentist(name).is_outside() { act(edit hub, name, :climb(:c)) }
      while hub.surgery.dentist(name).job is :climbing(_) { tick(edit hub) }
      row = row_at(hub.surgery.dentist(name).depth) else return
      act(edit hub, name, :treat(Trouble { tooth: row.tooth(column), ailment }))
    }
    :climb(row) => act(edit hub, name, :climb(row))
    :out => act(edit hub, name, :climb_out)
    :dismiss => act(edit hub, name, :attend(:dismiss))
    :close => act(edit hub, name, :close_day)
    :reconnect => {
      check_endings(edit hub, (state, tx) => state.disconnect(edit tx, name))
      check_endings(edit hub, (state, tx) => state.join(edit tx, name))
    }
    :await_warning => while hub.surgery.visit?.jaws.phase is :relaxed | :gulping { tick(edit hub) }
  }
}

test "however a treatment ends, everyone is told truly, once, as it ends" (
  seed: u64,
  steps: [Step; 40],
) {
  var hub = Hub { surgery: Surgery(seed) }
  for player in Teammate.all {
    check_endings(edit hub, (state, tx) => state.join(edit tx, player.name))
  }

  for step in steps {
    if hub.surgery.visit is none {
      act(edit hub, "ann", :open_day)
      act(edit hub, "ann", :call_next)
    }

    play(edit hub, step.player.name, step.move)
    for _ in 0..step.gap { tick(edit hub) }
  }
}

test "whatever a tooth's height, the team is told just what a treatment did to it" {
  (row, column) = (each(Row.all), each(0..teeth_per_row))
  var hub = Hub { surgery: Surgery(7) }
  check_endings(edit hub, (state, tx) => state.join(edit tx, "ann"))
  act(edit hub, "ann", :call_next)
  act(edit hub, "ann", :climb(row))
  tick(edit hub)
  for ailment in List.filled(each(0..=2), Ailment.pressure) + [:cavity] {
    play(edit hub, "ann", :treat(column, ailment))
    while hub.surgery.dentist("ann").job is not none { tick(edit hub) }
  }

  expect latest_mouth(hub.surgery).enamel[row.tooth(column)] == :filled
}
