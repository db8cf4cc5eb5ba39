// Examples of the game's rules. Random games are checked against two plain models, in
// surgery/spectator.tests and surgery/clerk.tests.
import ./samples { at, felt, sample_mouth, sample_visit, trouble }
import ./tooth { Row, Tooth, row_of, tooth_count }
import ./mouth
import ./nerve
import ./temper
import ./chart

// Ann and Bob are outside the sample mouth, which gulps at 40 seconds, warns at 52 and shuts at 64.
fn sample_surgery() -> Surgery {
  var surgery = Surgery(0)
  var visit = sample_visit(edit surgery.rng)
  visit.jaws = Jaws(40)
  Surgery { ..surgery, visit, team: [Dentist { name: "ann" }, Dentist { name: "bob" }] }
}

// Ann and Bob are outside, in a game with seed 7, and Ann has just given its first command.
fn begun_with(action: Action) -> Surgery {
  var surgery = Surgery(7)
  for name in ["ann", "bob"] { _ = surgery.join(name) }
  _ = surgery.act("ann", action)
  surgery
}

pub fn in_chair(surgery: Surgery) -> Visit { surgery.visit else panic("the chair is empty") }

fn patience(surgery: Surgery) -> Int { in_chair(surgery).temper.patience }

fn place(surgery: Surgery, number: Number) -> day.Place? { surgery.day?.booking(number).place }

fn wait(edit surgery: Surgery, seconds: Int) -> List<Event> {
  var events = List<Event>()
  for _ in 0..seconds { events += surgery.tick() }
  events
}

fn send_in(edit surgery: Surgery, name: Str, row: Row) {
  _ = surgery.act(name, :climb(row))
  while surgery.dentist(name).job is not none { _ = surgery.tick() }
}

fn treat(edit surgery: Surgery, name: Str, suspect: mouth.Trouble) -> List<Event> {
  var events = surgery.act(name, :treat(suspect))
  while surgery.dentist(name).job is not none { events += surgery.tick() }
  events
}

test "from the back row, there are six seconds to spare and no more" {
  delay = each(0..12)
  var surgery = sample_surgery()
  _ = surgery.act("ann", :climb(:c))
  expect wait(edit surgery, 52).last() == :closing(false)
  _ = wait(edit surgery, delay)
  _ = surgery.act("ann", :climb_out)
  events = wait(edit surgery, 12 - delay)
  expect events.has(:shut) and not events.has(:caught("bob"))
  expect events.has(:caught("ann")) == (delay > 6)
  expect surgery.dentist("ann").is_outside()
}

test "nobody climbs in from the warning until the jaws open" {
  var surgery = sample_surgery()
  _ = wait(edit surgery, 52)
  expect surgery.act("ann", :climb(:a)) fails :jaws_closing
  _ = wait(edit surgery, 12)
  expect surgery.act("ann", :climb(:a)) fails :jaws_shut
  expect wait(edit surgery, 3) == [:opened]
  expect surgery.act("ann", :climb(:a)) == [:began("ann", :climbing(2))]
}

test "a dismissed manticore warns before it frees the chair" {
  var surgery = sample_surgery()
  _ = surgery.act("bob", :attend(:dismiss))
  expect wait(edit surgery, 12) == [:closing(true)]
  expect surgery.act("bob", :call_next) fails :chair_taken
  expect surgery.tick() is [:shut, :departed(_, none)]
  expect surgery.act("ann", :climb(:a)) fails :no_patient
  expect surgery.act("bob", :call_next) is [:arrived(_), ..]
}

test "tools need free hands in the right row" {
  var surgery = sample_surgery()
  expect surgery.act("ann", :attend(:numb(:red))) fails :not_inside
  send_in(edit surgery, "ann", :a)
  expect surgery.act("ann", :attend(:tap(at("b2")))) fails :wrong_row
  expect surgery.act("ann", :treat(trouble("b2", :cavity))) fails :wrong_row
  expect surgery.act("ann", :attend(:tap(at("a1")))) == [:tapped("ann", 0, [felt("b2", :cavity)])]
  _ = surgery.act("ann", :treat(trouble("a2", :cavity)))
  expect surgery.act("ann", :attend(each(event.Care.tap(0), event.Care.numb(:red)))) fails :busy
}

test "someone who is climbing out can't start a treatment" {
  var surgery = sample_surgery()
  send_in(edit surgery, "ann", :c)
  _ = surgery.act("ann", :climb_out)
  expect surgery.act("ann", :treat(trouble("c1", each(mouth.Ailment.all)))) fails :busy
}

test "filing takes 4 seconds and filling 8, and only then does that one tooth change" {
  (ailment, seconds) = each((mouth.Ailment.pressure, 4), (mouth.Ailment.cavity, 8))
  var surgery = sample_surgery(), expected = sample_mouth()
  send_in(edit surgery, "ann", :b)
  _ = surgery.act("ann", :treat(trouble("b3", ailment)))
  expect wait(edit surgery, seconds - 1) == [] and in_chair(surgery).mouth == expected

  expected.bite.heights[at("b3")] = if ailment == :cavity { :proud } else { :low }
  if ailment == :cavity { expected.enamel[at("b3")] = :filled }
  expect surgery.tick() is [:treated("ann", done, is_taller), ..]
    and done == trouble("b3", ailment)
    and is_taller == (ailment == :cavity)
  expect in_chair(surgery).mouth == expected
}

test "a tooth takes one dentist, one filling, and no filing past a stump" {
  var surgery = sample_surgery()
  for name in ["ann", "bob"] { send_in(edit surgery, name, :a) }
  _ = surgery.act("ann", :treat(trouble("a2", :cavity)))
  expect surgery.act("bob", :treat(trouble("a2", :pressure))) fails :tooth_taken
  for _ in 0..2 { _ = treat(edit surgery, "bob", trouble("a1", :pressure)) }
  expect surgery.act("bob", :treat(trouble("a1", :pressure))) fails :only_a_stump
  expect surgery.act("bob", :treat(trouble("a2", :cavity))) fails :already_filled
}

test "climbing to a row drops a job, and a swallow wakes every nerve" {
  var surgery = sample_surgery()
  send_in(edit surgery, "ann", :a)
  _ = surgery.act("ann", :attend(:numb(:red)))
  _ = surgery.act("ann", :treat(trouble("a2", :cavity)))
  _ = surgery.act("ann", :climb(each(Row.all)))
  _ = surgery.act("ann", :climb_out)
  expect not wait(edit surgery, 61).has(:shut) and in_chair(surgery).mouth.is_numb(at("a2"))
  expect surgery.tick() == [:shut] and in_chair(surgery).mouth == sample_mouth()
}

test "a manticore is cured by treatment, and not by numbing" {
  var surgery = sample_surgery()
  send_in(edit surgery, "ann", :a)
  send_in(edit surgery, "bob", :c)
  for trunk in nerve.trunks() { _ = surgery.act("ann", :attend(:numb(trunk))) }
  _ = treat(edit surgery, "ann", trouble("a2", :cavity))
  for name in ["a7", "a7", "a2"] { _ = treat(edit surgery, "ann", trouble(name, :pressure)) }
  expect treat(edit surgery, "bob", trouble("c4", :pressure)) is [_, _, :cured, :closing(true)]
  expect surgery.act("bob", :treat(trouble("c4", :cavity))) fails :leaving
  _ = wait(edit surgery, 12)
  expect surgery.visit is none and surgery.cures == 1
}

test "a colleague's unfinished filling can't spoil a cure" {
  var surgery = sample_surgery()
  send_in(edit surgery, "ann", :a)
  send_in(edit surgery, "bob", :c)
  _ = treat(edit surgery, "ann", trouble("a2", :cavity))
  for name in ["a7", "a7", "a2"] { _ = treat(edit surgery, "ann", trouble(name, :pressure)) }
  _ = surgery.act("ann", :treat(trouble("a1", :cavity)))
  expect treat(edit surgery, "bob", trouble("c4", :pressure)).has(:cured)
  _ = wait(edit surgery, 12)
  expect surgery.cures == 1
}

// Ann and Bob start to file these teeth at the same moment, and both finish.
fn file_together(edit surgery: Surgery, anns: Tooth, bobs: Tooth) {
  send_in(edit surgery, "ann", row_of(anns))
  send_in(edit surgery, "bob", row_of(bobs))
  _ = surgery.act("ann", :treat(Trouble { tooth: anns, ailment: :pressure }))
  _ = treat(edit surgery, "bob", Trouble { tooth: bobs, ailment: :pressure })
}

test "filings that end in the same second leave no trouble from between them on the chart" {
  var surgery = begun_with(:call_next)
  file_together(edit surgery, at("b7"), at("b1"))
  expect in_chair(surgery).chart
    .findings()
    .has(chart.Finding { trouble: trouble("b1", :pressure), verdict: :imagined })
}

test "whichever two teeth are filed together, the chart has what was wrong before and after" {
  for anns in 0..tooth_count {
    for bobs in 0..tooth_count {
      if anns == bobs { continue }
      var surgery = begun_with(:call_next)
      at_first = in_chair(surgery).mouth.troubles()
      file_together(edit surgery, anns, bobs)
      visit = in_chair(surgery)
      expect Set.of(visit.chart.troubles) == Set.of(at_first + visit.mouth.troubles())
    }
  }
}

test "only the comfort that it wants, given from outside, restores patience" {
  comfort = each(temper.Comfort.all)
  var surgery = sample_surgery()
  send_in(edit surgery, "ann", :a)
  [:whim(wanted)] = wait(edit surgery, 33) else panic("no whim")
  _ = surgery.act("ann", :attend(:numb(:red)))
  expect patience(surgery) == 91
  expect surgery.act("ann", :attend(:soothe(comfort))) fails :not_outside
  _ = surgery.act("bob", :attend(:soothe(comfort)))
  expect patience(surgery) == if comfort == wanted { 99 } else { 89 }
  expect surgery.act("bob", :attend(:soothe(wanted))) fails :no_whim
}

test "a colleague's warning is twice as long, and spares patience for that one swallow" {
  var surgery = sample_surgery()
  send_in(edit surgery, "ann", :a)
  expect surgery.act("bob", :attend(:warn)) fails :no_swallow
  expect wait(edit surgery, 38).last() == :gulping
  expect surgery.act("ann", :attend(:warn)) fails :not_outside
  _ = surgery.act("ann", :climb_out)

  var unwarned = copy surgery
  expect surgery.act("bob", :attend(:warn)) == [:warned("bob", 24)]
  expect wait(edit surgery, 130).count(event => event == :shut) == 2
  _ = wait(edit unwarned, 130)
  expect patience(surgery) == patience(unwarned) + 4
}

test "treating a live tooth costs far more than numbing it first" {
  is_numbed = each(true, false)
  var surgery = sample_surgery()
  send_in(edit surgery, "ann", :a)
  if is_numbed { _ = surgery.act("ann", :attend(:numb(:blue))) }
  expect treat(edit surgery, "ann", trouble("a7", :pressure)).has(:howled) != is_numbed
  expect patience(surgery) == if is_numbed { 96 } else { 87 }
}

test "closing on the team costs 15 patience, however many are caught" {
  var surgery = sample_surgery(), careful = sample_surgery()
  for name in ["ann", "bob"].first_items(each(1, 2)) { _ = surgery.act(name, :climb(:a)) }
  expect wait(edit surgery, 67).last() == :opened
  _ = wait(edit careful, 67)
  expect patience(surgery) == patience(careful) - 15
}

test "a manticore that's fed up still gives the whole warning" {
  var surgery = sample_surgery()
  send_in(edit surgery, "ann", :a)
  for _ in 0..20 { _ = surgery.act("ann", :attend(:tap(at("a2")))) }
  expect wait(edit surgery, 12) == [:fed_up, :closing(true)]
  expect surgery.tick() is [:shut, :caught("ann"), :departed(_, none)] and surgery.cures == 0
}

test "once patience has run out, it's too late to soothe" {
  var surgery = sample_surgery()
  send_in(edit surgery, "ann", :a)
  [:whim(wanted)] = wait(edit surgery, 33) else panic("no whim")
  while patience(surgery) > 0 { _ = surgery.act("ann", :attend(:tap(at("a2")))) }
  expect surgery.act("bob", :attend(:soothe(wanted))) fails :leaving
  expect surgery.tick() == [:fed_up, :closing(true)]
}

test "a treatment that's finished after `out` does just what it would have done without" {
  row = each(Row.all)
  suspect = Trouble { tooth: row.tooth(1), ailment: each(mouth.Ailment.all) }
  var going = sample_surgery()
  send_in(edit going, "ann", row)
  if each(true, false) { _ = going.act("ann", :attend(:numb(:red))) }
  _ = going.act("ann", :treat(suspect))
  _ = wait(edit going, each(0..if suspect.ailment == :cavity { 8 } else { 4 }))

  var staying = copy going
  expect going.act("ann", :climb_out) == [:will_finish("ann", suspect.tooth)]
  while staying.dentist("ann").job is not none {
    expect going.act("ann", :climb_out) fails :on_the_way
    var expected = staying.tick()
    if expected is [:treated("ann", done, _), ..] and done == suspect {
      expected.push(:began("ann", :climbing(0)))
    }

    expect going.tick() == expected
  }

  expect wait(edit going, depth_of(row) - 1) == []
  expect going.tick() == [:climbed("ann", 0)]
  _ = wait(edit staying, depth_of(row))
  expect going.visit == staying.visit and staying.dentist("ann").depth == depth_of(row)
}

test "`out` doesn't wait for a treatment once the manticore has got up" {
  var surgery = sample_surgery()
  send_in(edit surgery, "ann", :a)
  _ = surgery.act("ann", :treat(trouble("a2", :cavity)))
  if each(false, true) { _ = surgery.act("ann", :climb_out) }
  _ = surgery.act("bob", :attend(:dismiss))
  expect surgery.act("ann", :climb_out)
    == [:abandoned("ann", at("a2"), :interrupted), :began("ann", :climbing(0))]
}

// Ann has been treating a tooth for `spent` seconds, and the jaws shut in `until_shut`.
fn mid_treatment(row: Row, ailment: mouth.Ailment, spent: Int, until_shut: Int) -> Surgery {
  var surgery = sample_surgery()
  _ = surgery.act("ann", :climb(row))
  _ = wait(edit surgery, 64 - until_shut - spent)
  _ = surgery.act("ann", :treat(Trouble { tooth: row.tooth(0), ailment }))
  _ = wait(edit surgery, spent)
  surgery
}

fn has_treatment(events: [Event]) -> Bool { events.any(event => event is :treated(_, _, _)) }

test "near a swallow, `out` finishes just the treatments that cost nobody their escape" {
  row = each(Row.all)
  (ailment, seconds) = each((mouth.Ailment.pressure, 4), (mouth.Ailment.cavity, 8))
  for spent in 0..seconds {
    for until_shut in 1..=26 {
      var surgery = mid_treatment(row, ailment, spent, until_shut)

      // Play out both choices by hand, to see how each would end.
      var hasty = copy surgery, thorough = copy surgery
      hasty.team[0].job = :climbing(0)
      is_doomed = wait(edit hasty, until_shut).has(:caught("ann"))
      var outcome = wait(edit thorough, seconds - spent)
      if not thorough.dentist("ann").is_outside() { _ = thorough.act("ann", :climb_out) }
      outcome += wait(edit thorough, 6)
      should_finish = has_treatment(outcome) and outcome.has(:caught("ann")) == is_doomed

      reply = surgery.act("ann", :climb_out)
      events = wait(edit surgery, until_shut)
      expect (reply is [:will_finish(_, _)]) == should_finish
      expect has_treatment(events) == should_finish and events.has(:caught("ann")) == is_doomed
      expect surgery.dentist("ann") == Dentist { name: "ann" }
    }
  }
}

test "someone who is finishing escapes, whenever the manticore gets up and for whatever reason" {
  is_dismissed = each(true, false)
  for until_shut in 6..=26 {
    for delay in 0..min(until_shut, 9) {
      var surgery = mid_treatment(:c, :cavity, 0, until_shut)
      var events = surgery.act("ann", :climb_out) + wait(edit surgery, delay)
      if is_dismissed {
        _ = surgery.act("bob", :attend(:dismiss))
      } else if edit surgery.visit is some(visit) {
        visit.temper.patience = 0
      }

      while surgery.visit is not none { events += surgery.tick() }
      expect events.count(event => event == :began("ann", :climbing(0))) == 1
      expect not events.has(:caught("ann"))
    }
  }
}

test "whenever `close` comes, the manticore in the chair does just what `dismiss` would have it do" {
  var closed = begun_with(:open_day)
  _ = closed.act("ann", :call_next)
  _ = closed.act("ann", :climb(:c))
  _ = wait(edit closed, each(0..100))
  if each(true, false) and in_chair(closed).jaws.phase == :gulping {
    _ = closed.act("bob", :attend(:warn))
  }

  var dismissed = copy closed
  expect closed.act("bob", :close_day) == [:closed_early("bob")]
  expect closed.act("bob", :close_day) fails :already_closed
  _ = dismissed.act("bob", :attend(:dismiss))
  while dismissed.visit is not none {
    var expected = dismissed.tick()
    if dismissed.visit is none { expected.push(:day_ended) }
    expect closed.tick() == expected
  }
}

test "during a day, `next` never calls in a practice patient, even with nobody waiting" {
  var surgery = begun_with(:open_day)
  _ = surgery.act("ann", :call_next)
  _ = surgery.act("ann", :close_day)
  expect surgery.act("ann", :call_next) fails :chair_taken
}

test "only someone who is outside and not climbing can mind, and only one that's waiting" {
  var surgery = begun_with(:open_day)
  _ = surgery.act("ann", :call_next)
  expect surgery.act("ann", :mind(1)) fails :not_waiting
  _ = surgery.act("ann", :climb(:a))
  expect surgery.act("ann", :mind(2)) fails :busy
  _ = wait(edit surgery, 2)
  expect surgery.act("ann", :mind(2)) fails :not_outside
}

test "minding outlasts refusals, swallows and other manticores' visits" {
  var surgery = begun_with(:open_day)
  _ = surgery.act("bob", :mind(4))
  expect surgery.act("bob", :climb(:a)) fails :none_called
  _ = surgery.act("bob", :call_next)
  expect surgery.act("bob", :mind(1)) fails :not_waiting
  while not surgery.tick().has(:closing(false)) {}
  expect surgery.act("bob", :climb(:a)) fails :jaws_closing
  expect surgery.act("bob", :attend(:warn)) fails :minding
  expect not wait(edit surgery, 500).has(:caught("bob")) and surgery.visit is none
  expect place(surgery, 4) == :waiting(100)
}

type Parting = out | climb | mind | leave

test "a manticore loses patience again once its last minder has stopped" {
  parting = each(Parting.all)
  var surgery = begun_with(:open_day)
  _ = surgery.act("ann", :call_next)
  for name in ["ann", "bob"] { _ = surgery.act(name, :mind(4)) }
  for (name, left) in [("ann", 100), ("bob", 99)] {
    _ = match parting {
      :out => surgery.act(name, :climb_out)
      :climb => surgery.act(name, :climb(:a))
      :mind => surgery.act(name, :mind(3))
      :leave => surgery.leave(name)
    }

    _ = wait(edit surgery, 8)
    expect place(surgery, 4) == :waiting(left)
  }
}
