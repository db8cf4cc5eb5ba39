import ./samples { sample_mouth }

// Ann and Bob are outside the sample mouth, which gulps at 40 seconds, warns at 52 and shuts at 64.
fn sample_surgery() -> Surgery {
  var surgery = Surgery(0)
  var visit = Visit(patient.Patient { name: "Max", mouth: sample_mouth() }, edit surgery.rng)
  visit.jaws = Jaws(40)
  Surgery { ..surgery, visit, team: [Dentist { name: "ann" }, Dentist { name: "bob" }] }
}

fn wait(edit surgery: Surgery, seconds: Int) -> List<Event> {
  var events = List<Event>()
  for _ in 0..seconds { events += surgery.tick() }
  events
}

test "from the back row, there are six seconds to spare and no more" {
  delay = each(0..12)
  var surgery = sample_surgery()
  _ = surgery.act("ann", :climb(:c))
  expect wait(edit surgery, 52).last() == :closing(false)
  _ = wait(edit surgery, delay)
  _ = surgery.act("ann", :climb_out)
  events = wait(edit surgery, 12 - delay)
  expect events.has(:shut) and not events.has(:caught("bob"))
  expect events.has(:caught("ann")) == (delay > 6)
  expect surgery.dentist("ann").is_outside()
}

test "nobody climbs in from the warning until the jaws open" {
  var surgery = sample_surgery()
  _ = wait(edit surgery, 52)
  expect surgery.act("ann", :climb(:a)) fails :jaws_closing
  _ = wait(edit surgery, 12)
  expect surgery.act("ann", :climb(:a)) fails :jaws_shut
  expect wait(edit surgery, 3) == [:opened]
  expect surgery.act("ann", :climb(:a)) == [:began("ann", :climbing(2))]
}

test "a dismissed manticore warns before it frees the chair" {
  var surgery = sample_surgery()
  _ = surgery.act("bob", :attend(:dismiss))
  expect wait(edit surgery, 12) == [:closing(true)]
  expect surgery.act("bob", :call_next) fails :chair_taken
  expect surgery.tick() is [:shut, :departed(_)]
  expect surgery.act("ann", :climb(:a)) fails :no_patient
  expect surgery.act("bob", :call_next) is [:arrived(_), ..]
}
